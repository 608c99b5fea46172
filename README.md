# Airport Forecast Roll Forward

`rollforward` moves a hand-written airport forecast on to a later start, so that a weather desk doesn't
have to rewrite its outlook as the hours pass.

The forecast is written as a TAF, or Terminal Aerodrome Forecast, which is aviation's standard code for
the weather that's expected at one airport. A TAF gives the period that it covers, called its validity,
then the opening conditions, and then the changes with their times. It names days and hours but no
month, so `3018/0124` runs from 18:00 UTC on the 30th to the end of the 1st.

The file that holds your forecast is the draft. A roll folds its completed changes into the opening
conditions, drops what has passed and clips the periods that are under way. Every remaining hour has
the same weather as before. The draft is edited in place, and keeps your remarks and layout.

## An example

From the project's top folder, build the program, make a draft, and roll it to 00:00 on the 1st:

```sh
stet build -o tmp/rollforward
cd tmp
cat > egll.taf <<'END'
# Night shift: the front is slower than the models have it.
TAF EGLL 301700Z 3018/0124 24010KT 9999 SCT030
  BECMG 3019/3021 20015G25KT  RMK ahead of the front
  TEMPO 3020/3023 6000 -RA
  TEMPO 3022/0104 3000 RA BKN008
  BECMG 3023/0102 7000
  FM010630 30012KT CAVOK=
END
./rollforward egll.taf 0100
```

The roll prints a warning on standard error, and then a summary on standard output:

```text
rollforward: egll.taf:3: check this remark, since what it followed has changed or gone
EGLL 0100/0124: 1 change folded in, 1 spell dropped, 2 periods clipped
```

`cat egll.taf` now shows the result:

```text
# Night shift: the front is slower than the models have it.
TAF EGLL 301700Z 0100/0124 20015G25KT 9999 SCT030
  RMK ahead of the front
  TEMPO 0100/0104 3000 RA BKN008
  BECMG 0100/0102 7000
  FM010630 30012KT CAVOK=
```

The change of wind was complete, so it's now in the opening line, and the warning asks you to check the
remark that it left behind. The first spell of rain was over, so it has gone. The two periods that were
under way now begin at 0100.

## Running it

    rollforward FILE START              # rolls the draft in place
    rollforward --dry-run FILE START    # prints the result, and leaves the file alone

START is a day and an hour, such as `0100`, or a number of hours, such as `+6`. The new start has to be
within the validity, and before its end. It may be the current start.

Hours are a `+` and one to three digits, so `+06` is `+6`. They count from the start of the validity as
it stands in the file, and the issue time and the clock play no part. The roll is the same as if you
had typed the day and hour, so `+6` takes 1506/1612 to 1512/1612, and 1518/1624 to 1600/1624. At a
month's end you'll usually have to type the day and hour (see [Limits](#limits)).

| Exit code | Meaning |
|-|-|
| 0 | The draft was rolled, or the dry run was printed. There may be warnings. |
| 1 | The draft was refused, and is left as it was. The message names the line. |
| 2 | The command line is wrong, the file can't be read or saved, or a dry run can't be printed. |
| 3 | The draft was rolled and saved, but the summary couldn't be printed. |

## The draft

A draft is one forecast, written in capitals. It begins with a heading,
`[TAF] [AMD|COR] AIRPORT [DDHHMMZ] DDHH/DDHH`, whose last two words are the issue time and the validity.
The opening conditions come next. The changes follow, and may share a line or wrap. A final `=` is
optional.

| Change | Meaning | When it has passed |
|-|-|-|
| `FMDDHHMM` | It replaces everything. | It becomes the opening line. |
| `BECMG DDHH/DDHH` | It gradually alters the elements that it names, by the period's end. | Those elements go into the opening line. |
| `TEMPO`, `INTER`, `PROB30` or `PROB30 TEMPO`, then `DDHH/DDHH` | It's a temporary spell. | It's dropped. |

The elements are wind (`24010G25KT`), visibility (`4000`, `1 1/2SM`), weather (`-SHRA BR`, `NSW`),
cloud (`SCT008 BKN015CB`, `NSC`, `SKC`) and wind shear (`WS020/27045KT`). `CAVOK` stands for
visibility, weather and cloud. Wind shear is optional, and lasts until a BECMG replaces it or an FM
leaves it out.

Any number of temperatures (`TX14/1515Z`, `TNM02/1507Z`) may follow the opening conditions or any
change. Each belongs to the whole forecast, and has to be within its validity. A roll drops those whose
time is before the new start, and counts them in the summary. The others stay where they were.

A *group* is one change, one temperature, or the heading and the opening conditions together. A
temperature ends the group before it, so only another temperature, a change or the final `=` may come
next, remarks aside. Any other kind of word, such as one for icing, turbulence or pressure, is refused
unless it's in a remark.

Two kinds of draft can be read two ways. Their roll is refused, and the message says how to settle it:
- A period runs across an FM below it that would be folded in, and the period could still matter.
- The new opening line depends on the month's length. BECMGs that end at 0100 and at 3024 end together
  in a month of 30 days, but not in one of 31.

## Remarks

A remark begins with `RMK` or `#`, and runs to the end of its line, at a CR or an LF. **Begin each line
of a long remark with `RMK` or `#`.** A roll never alters a remark, or any time inside it, and leaves it
where it was, on a line of its own if need be.

### Remarks that get a draft refused

These two refusals don't depend on the new start. They're reported in this order, before any other
mistake in the forecast.

1. **A remark may not hold U+000B, U+000C, U+0085, U+2028 or U+2029.** An editor may show one of those
   as a line break, though it doesn't end the remark. The message names the first one and its line. Put
   an ordinary line break or a space in its place.
2. **A group may not go on below an `RMK` remark,** since that line could be the rest of the remark. So
   once the forecast has begun, the next word after an `RMK` remark, past any blank lines and other
   remarks, has to begin a new change, or be a temperature or the final `=`. `TEMPO` after `PROB30`
   doesn't begin a change, and nor does a word such as `PROBABLY` or `FM1600`. Begin that line with
   `RMK` if it's part of the remark, or else move the remark below the end of the group. A group may go
   on below a `#` remark.

### Remarks that get a warning

A roll can leave a remark beside other weather. Nobody can tell what it's about, so **a remark goes with
the last change that begins before it, or else with the opening conditions.** That holds for `RMK` and
`#`, inside the heading or any other group, and after the final `=`. A remark above the heading goes
with nothing.

A roll warns about a remark just when it does one of these:
- It folds in or drops the remark's change.
- It rewrites the remark's opening conditions. Folding in a change that leaves them as they were doesn't
  count.
- It drops a temperature that stands between the remark and what that goes with.

A clipped period or a new validity alone gives no warning. Each remark gets at most one line on standard
error, in the draft's order, with its line number in the rolled draft.

The warnings come once the roll is saved, even if its summary can't be printed, or once a dry run is
printed. A run that gets to neither gives none. A warning doesn't alter the exit code, even if it can't
be printed.

## Limits

**The program can't tell where you meant a remark to end, or what it's about.**
- A change or a temperature that follows a remark on its line is part of the remark, since remarks often
  quote changes. It isn't rolled, and nothing tells you so.
- A line that has wrapped from a `#` remark is read as forecast, and can become the prevailing weather.
  So can the rest of a wrapped TEMPO, if you strike out only its first line with `#`.
- A line that has wrapped from an `RMK` remark is read as forecast too, if it reads as a whole change or
  a temperature. It's then folded in or dropped like any other, and its day can settle the month's length.
- A remark that's about something other than what it goes with gets no warning when that changes.

**It doesn't know the month.**
- A day before the forecast's first day is in the next month, however long this one is.
- A day that you type is taken on trust. `3100` takes 2818/0124 to 3100/0124 even in February, and a
  mistyped `1418` takes 1518/1424 on by a month, and drops all that's before it.
- Hours are refused if the day that they come to depends on the month's length. `+6` on 3018/0124 could
  be 0100 or 3100, so type the one that you mean. It's only accepted if the draft names the 31st, in its
  validity, a change or a temperature.

**It doesn't judge whether the forecast makes sense.**
- A draft that's cut short between words may still be rolled, since the final `=` is optional.
- Elements aren't checked against each other. A BECMG that omits `NSW` can leave `9999 FG`, and `+TSRA`
  after CAVOK gives `9999 +TSRA NSC`.

**It keeps no record of a roll.**
- The old draft isn't kept, so use `--dry-run` if you're unsure of the start. A roll replaces the file,
  so another hard link to the draft still has the old text.
- Each roll by hours moves the draft on again. If one was interrupted, or couldn't finish saving, look
  at the draft's start before you repeat it.
- Only the roll that makes a change warns of it. If a run was interrupted or couldn't finish saving, and
  the draft has moved on even so, check all of its remarks.

## What's proved, and what's only tested

What's proved holds for every draft, and what's tested has only been tried on many. To check both, run
`stet prove --thorough`, and then `stet test --thorough --scripts`. The claims are beside the code, and
most of their terms are defined in src/meaning.stet, src/reading.stet and src/remark_spec.stet.

### Proved

- **The weather stays the same.** Every remaining minute has the same prevailing conditions, wind shear
  included, and the same spells and gradual changes under way. A spell never supplies any of the opening
  line, and a gradual change that isn't complete stays one, with the same end.
- **The last change to take effect prevails.** In a tie, an FM wins over a BECMG, and otherwise the one
  that's written later wins.
- **Just what has passed goes.** No period begins before the new start. Every temperature from then on
  is kept, unaltered and in its order, and no earlier one.
- **The new opening line is right in every month that has all of the draft's days.** Times are in the
  real calendar's order in each of those months, except that an end such as 3024 counts as earlier than
  0100, though they're the same midnight in a month of 30 days.
- **Hours are counted rightly in each of those months.** The new start is within the validity, and never
  hour 24. The roll gives the same draft and summary as typing that day and hour.
- **Reading loses nothing.** Splitting a draft into words and remarks keeps every byte, and a remark is
  just what runs from `RMK` or `#` to the end of its line. From the validity on, no word is skipped.
  Each change has the kind, the times and just the words of its own group. Each temperature is read
  once, in its order, and none is outside the validity.
- **Neither kind of forbidden remark is ever accepted.**
- **A draft that has been read is refused just when** the new start is outside its validity, when hours
  come to a day that depends on the month's length, or when it can be read in two ways.
- **The right remarks are picked out for a warning,** each once, in order, and at its line in the rolled
  draft. A run only warns once it has saved the roll, or printed it in a dry run.
- **A dry run changes no file,** and any other run only replaces a file whole.

### Checked on every run

Writing the new text isn't proved. So before it's saved, it has to read back as the rolled forecast,
temperatures included, with the same remarks in the same order, and no `RMK` remark inside a group.
Otherwise the run stops, and the draft is left as it was. It's proved that no text comes out of a roll
without meeting this check. The check doesn't compare the heading before the validity, or which change
a remark is beside.

### Only tested

- The proofs stop at the single word. Which element a word describes, whether it's a temperature, and
  which time its digits give, are only tested. So is reading the heading and the command line.
- A well-formed draft is read and not refused, even with `RMK` remarks between its groups or `#` remarks
  inside them. A second wind shear in a group is refused.
- The heading, the layout, and each remark's and temperature's place are kept. So is the written order
  of ends such as 3024 and 0100 that are still to come.
- The summary, the exit codes, and the messages and their line numbers are right, including which
  mistake is reported first. A CR LF counts as one line break, and each warning is printed.
- It's the rolled text that is saved, and a refused draft is left alone.

The tests generate drafts in every form above, which have to be read as what they were made from. Their
rolls, and those of many small drafts around a month's last midnight, are compared with a model that has
its own reader and calendar. The model also counts the hours, and says which rolls must be refused and
which remarks get a warning.

Other tests put forbidden remarks anywhere in those drafts, and follow the advice that an ambiguous
draft gets until it's rolled. They try every character in a remark, and every slip of one character in
each form of word. Simulations check that a crash, a failing disk or a second roll at the same moment
leaves a whole draft, and that two rolls by hours at once add up.
