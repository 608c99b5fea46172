# Airport Forecast Roll Forward

`rollforward` advances a hand-written airport forecast to a later start. It folds completed changes
into the opening line, drops what has passed and clips the periods under way. It edits the draft in
place, and keeps your remarks and layout.

    stet build -o tmp/rollforward

    tmp/rollforward FILE START              # START is a day and an hour, DDHH
    tmp/rollforward --dry-run FILE START    # prints the result, and leaves the file alone

If egll.taf holds this:

    # Night shift: the front is slower than the models have it.
    TAF EGLL 301700Z 3018/0124 24010KT 9999 SCT030
      BECMG 3019/3021 20015G25KT  RMK ahead of the front
      TEMPO 3020/3023 6000 -RA
      TEMPO 3022/0104 3000 RA BKN008
      BECMG 3023/0102 7000
      FM010630 30012KT CAVOK=

then `tmp/rollforward egll.taf 0100` prints
`EGLL 0100/0124: 1 change folded in, 1 spell dropped, 2 periods clipped`, and leaves this:

    # Night shift: the front is slower than the models have it.
    TAF EGLL 301700Z 0100/0124 20015G25KT 9999 SCT030
      RMK ahead of the front
      TEMPO 0100/0104 3000 RA BKN008
      BECMG 0100/0102 7000
      FM010630 30012KT CAVOK=

It exits with 1 if the draft can't be rolled, and names the line. It exits with 2 for a wrong command
line, or a file that can't be read or saved.

## The draft

A draft is one forecast, written as a TAF, in capitals. It begins with
`[TAF] [AMD|COR] AIRPORT [DDHHMMZ] DDHH/DDHH` and the opening conditions. The changes follow, and may
share a line or wrap. A final `=` is optional.

| Change | Meaning | When it has passed |
|-|-|-|
| `FMDDHHMM` | Replaces everything. | It becomes the opening line. |
| `BECMG DDHH/DDHH` | Alters the elements that it names, by the period's end. | Those elements go into the opening line. |
| `TEMPO`, `INTER`, `PROB30` or `PROB30 TEMPO`, then `DDHH/DDHH` | A temporary spell. | It's dropped. |

The elements are wind (`24010G25KT`), visibility (`4000`, `1 1/2SM`), weather (`-SHRA BR`, `NSW`) and
cloud (`SCT008 BKN015CB`, `NSC`, `SKC`), and `CAVOK` stands for the last three. Any other word is
refused, unless it's in a remark. A remark begins with `RMK` or `#`, and runs to the end of its line.

A day before the forecast's first day is in the next month, however long this one is.

## What's proved, and what's tested

**Proved,** for any forecast once it has been read (src/forecast.stet, in the terms of
src/meaning.stet), and any new start within its validity:
- Every remaining minute has the same prevailing conditions as before, and the same spells and
  gradual changes under way.
- Each element of the new opening line comes from the old one, an FM or a completed BECMG, and so
  never from a spell.
- A gradual change that isn't complete stays one, with the same end.
- Nothing that has passed is left, and no period begins before the new start.

It's also proved that whether a time comes after a start agrees with the real calendar, for a month
of any length (src/times.stet).

**Checked on every run,** before the file is saved: the new text reads back as that rolled forecast,
with the same remarks in the same order.

**Only tested:** reading the draft's words and finding its remarks, keeping its layout, refusing a
period that runs across an FM, and the summary. Generated drafts are compared with a model that has
its own reader and calendar. Simulations check that a crash, a failing disk or a second roll at the
same moment leaves a whole draft.
