# Airport Forecast Roll Forward

`rollforward` advances a hand-written airport forecast to a later start. It folds completed changes
into the opening line, drops what has passed and clips the periods under way. It edits the draft in
place, and keeps your remarks and layout.

    stet build -o tmp/rollforward

    tmp/rollforward FILE START              # START is a day and an hour, DDHH
    tmp/rollforward FILE +6                 # or a number of hours after the draft's own start
    tmp/rollforward --dry-run FILE START    # prints the result, and leaves the file alone

If egll.taf holds this:

    # Night shift: the front is slower than the models have it.
    TAF EGLL 301700Z 3018/0124 24010KT 9999 SCT030
      BECMG 3019/3021 20015G25KT  RMK ahead of the front
      TEMPO 3020/3023 6000 -RA
      TEMPO 3022/0104 3000 RA BKN008
      BECMG 3023/0102 7000
      FM010630 30012KT CAVOK=

then `tmp/rollforward egll.taf 0100` prints
`EGLL 0100/0124: 1 change folded in, 1 spell dropped, 2 periods clipped`, and leaves this:

    # Night shift: the front is slower than the models have it.
    TAF EGLL 301700Z 0100/0124 20015G25KT 9999 SCT030
      RMK ahead of the front
      TEMPO 0100/0104 3000 RA BKN008
      BECMG 0100/0102 7000
      FM010630 30012KT CAVOK=

It also warns about the remark on line 3, whose change has been folded in.

It exits with 1 if the draft can't be rolled, and names the line. It exits with 2 for a wrong command
line, a file that can't be read or saved, or a dry run that can't be printed. It exits with 3 if the
draft was rolled and saved, but the summary couldn't be printed.

## A start in hours

START may be a `+` and one to three digits, for that many hours after the start of the validity as it
stands in the file. The issue time and the clock play no part. `+06` is `+6`, and `+0` is the current
start. The roll is the same as if you had typed the day and hour, so `+6` takes 1506/1612 to 1512/1612,
and 1518/1624 to 1600/1624.

The draft is refused and left alone if the hours reach the end of its validity, or if the day that they
come to depends on the month's length. `+6` on 3018/0124 could be 0100 or 3100, so type the one that
you mean. It's only accepted if the draft names the 31st, in its validity, a change or a temperature.

Each run moves the draft on again. So if one was interrupted, or couldn't finish saving, look at the
draft's start before you repeat it.

## The draft

A draft is one forecast, written as a TAF, in capitals. It begins with
`[TAF] [AMD|COR] AIRPORT [DDHHMMZ] DDHH/DDHH` and the opening conditions. The changes follow, and may
share a line or wrap. A final `=` is optional.

| Change | Meaning | When it has passed |
|-|-|-|
| `FMDDHHMM` | Replaces everything. | It becomes the opening line. |
| `BECMG DDHH/DDHH` | Alters the elements that it names, by the period's end. | Those elements go into the opening line. |
| `TEMPO`, `INTER`, `PROB30` or `PROB30 TEMPO`, then `DDHH/DDHH` | A temporary spell. | It's dropped. |

The elements are wind (`24010G25KT`), visibility (`4000`, `1 1/2SM`), weather (`-SHRA BR`, `NSW`),
cloud (`SCT008 BKN015CB`, `NSC`, `SKC`) and wind shear (`WS020/27045KT`). `CAVOK` stands for
visibility, weather and cloud. Wind shear is optional, and lasts until a BECMG replaces it or an FM
leaves it out.

Any number of temperatures (`TX14/1515Z`, `TNM02/1507Z`) may follow the opening conditions or any
change. Each belongs to the whole forecast, and has to be within its validity. A roll drops those whose
time is before the new start, and counts them in the summary. The others stay where they were. A
temperature ends the group before it, so only another temperature, a change or the final `=` may come
next, remarks aside.

Any other word is refused, unless it's in a remark. A remark begins with `RMK` or `#`, and runs to the
end of its line.

**A group may not go on below an `RMK` remark,** since that line could be the rest of the remark. A
group is one change, one temperature, or the heading and the opening conditions together. So once the
forecast has begun, the next word after an `RMK` remark, past any blank lines and other remarks, has to
begin a new change, or be a temperature or the final `=`. `TEMPO` after `PROB30` doesn't begin a change.
Otherwise the draft is refused, whatever the new start. Begin that line with `RMK` if it's part of the
remark, or else move the remark below the end of the group.

A group may go on below a `#` remark. So a wrapped `#` remark is still read as forecast, and so is a
wrapped line of an `RMK` remark that reads as a whole change. A wrapped line that reads as a
temperature is taken for one. Begin each line of a remark with `RMK` or `#`.

**A remark may not hold U+000B, U+000C, U+0085, U+2028 or U+2029.** An editor may show one of those as
a line break, though it doesn't end the remark. The draft is refused, whatever the new start, and the
message names the first one and its line. Put an ordinary line break or a space in its place.

A day before the forecast's first day is in the next month, however long this one is.

Two kinds of draft can be read two ways. Their roll is refused, and the message says how to settle it:
- A period runs across an FM below it that would be folded in, and the period could still matter.
- The new opening line depends on the month's length. BECMGs that end at 0100 and at 3024 end together
  in a month of 30 days, but not in one of 31.

## Remarks to check

A remark stays where it is, so a roll can leave it beside other weather. Nobody can tell what it's
about, so **a remark goes with the last change that begins before it, or else with the opening
conditions.** That holds for `RMK` and `#`, inside a group, and after the final `=`. A remark above the
heading goes with nothing.

A roll warns about a remark just when it folds in or drops its change, rewrites its opening conditions,
or drops a temperature that stands between those and the remark. A clipped period or a new validity
alone gives no warning. Each such remark gets one line on standard error, in the draft's order, in a dry
run too. The number is its line in the rolled draft:

    rollforward: egll.taf:3: check this remark, since what it followed has changed or gone

The exit code is still 0, even if a warning can't be printed. A roll that's refused, or isn't saved,
gives no warnings.

**Only the roll that makes the change warns, and a remark about anything else isn't noticed.** So if a
run was interrupted or couldn't finish saving, and the draft has moved on even so, check all its remarks.

## Other limits

- A draft that's cut short between words may still be rolled, since the final `=` is optional.
- Elements aren't checked against each other, so a BECMG that omits `NSW` can leave `9999 FG`.
- Another hard link to the draft keeps the old text, since a roll replaces the file.

## What's proved, and what's tested

**Proved of reading a draft** (src/layout.stet, and src/draft.stet in the terms of src/reading.stet):
- Splitting it into words and remarks loses no byte. `RMK` or a word that begins with `#` is never
  taken for code, and each remark begins with one of those and runs just to the end of its line.
- From the validity on, no word is skipped. Each change has the kind that its keyword says, the times
  that are written after it, and just the words of its own group.
- The forecast has every temperature that's written outside a remark, once and in its order, and no
  other. None is outside the validity.
- A draft with an `RMK` remark between two words of one group is never accepted.
- Nor is a draft with U+000B, U+000C, U+0085, U+2028 or U+2029 in a remark.

This stops at the single word. Which element a word describes, whether it's a temperature, and which
time its digits give, are only tested. So are the heading, that a second wind shear in a group is
refused, and that a well-formed draft is read and not refused, including one with `RMK` remarks between
its groups or `#` remarks inside them.

**Proved of the roll,** for any forecast that has been read (src/forecast.stet, in the terms of
src/meaning.stet), and any new start within its validity:
- Every remaining minute has the same prevailing conditions as before, and the same spells and
  gradual changes under way. That includes their wind shear.
- If several changes have set an element, the last to take effect prevails. In a tie, an FM wins over
  a BECMG, and otherwise the one that's written later wins.
- Each element of the new opening line comes from the old one, an FM or a completed BECMG, and so
  never from a spell.
- A gradual change that isn't complete stays one, with the same end.
- Nothing that has passed is left, and no period begins before the new start.
- Every temperature from the new start on is kept, unaltered and in its order, and no earlier one.

**Proved of a month's end** (src/times.stet and src/ambiguity.stet):
- The new opening line is right in every month that the draft could be in. That's any month that has
  all the days in its validity, changes and temperatures.
- Times are in the real calendar's order in each of those months, with one exception. An end such as
  3024 counts as earlier than 0100, though they're the same midnight in a month of 30 days.

Where two such ends are still to come, it's only tested that they stay in their written order. A day
that you type as the new start is taken on trust, even if the real month doesn't have it.

**Proved of a start in hours** (src/starts.stet and src/roll.stet):
- The new start is that many hours after the old one on the real calendar, in every month that the
  draft could be in. It's within the validity, and never hour 24.
- The roll gives the same draft and summary as typing that day and hour.

**Proved of the warnings** (src/remarks.stet, src/roll.stet and src/main.stet):
- A roll picks out just the remarks that the rule above does, each once, in order, and at its line in
  the rolled draft. Counting a CR LF as one line break is only tested.
- A run only warns once it has saved the roll, or printed it in a dry run. That it then prints a line
  for each remark that was picked out is only tested.

**Proved of refusing and saving** (src/roll.stet and src/main.stet):
- A draft that has been read is refused just when the new start is outside its validity, when hours
  come to a day that depends on the month's length, or when it can be read in two ways, as above.
- A dry run changes no file, and any other run only replaces a file whole.

**Checked on every run,** before the file is saved: the new text reads back as the rolled forecast,
temperatures included, with the same remarks in the same order, and no `RMK` remark inside a group. It's
proved that no text comes out of a roll without meeting that. Writing the text isn't proved. If it
fails this check, the run stops and the draft is left as it was. The check doesn't compare the heading
before the validity, such as the airport and the issue time, or which change a remark is beside.

**Only tested,** besides:
- Reading the command line, including both forms of START.
- Keeping the heading, the layout, and each remark's and temperature's place.
- The summary, the exit codes, and the messages and their line numbers, including which mistake is
  reported first.
- That it's the rolled text that is saved, and that a refused draft is left alone.

**How it's tested:**
- Drafts are generated in every form above, and have to be read as what they were made from.
- Their rolls, and those of every draft of three changes from a small set around a month's last
  midnight, are compared with a model that has its own reader and calendar. It also says which must
  be refused, and which remarks get a warning.
- Their rolls by hours have to match the roll to the day and hour that the model counts to, or be
  refused if its months disagree or the validity has ended.
- With `RMK` remarks put inside their groups, they have to be refused at the first word that goes on.
- With a remark that hides a line break put anywhere, they have to be refused at that character. Every
  other character is tried in a remark, and has to be kept.
- Doing as the refusal of an ambiguous draft says has to get it rolled.
- Each form of word is tried, with every slip of one character.
- Simulations check that a crash, a failing disk or a second roll at the same moment leaves a whole
  draft, and that two rolls by hours at once add up.
