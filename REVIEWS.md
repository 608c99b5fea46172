# Reviews

## 2027-01-07, at 3a649de

**No bug found.** I tried these on the built program:
- 20,000 random drafts in months of 28 to 31 days, with ties, changes out of order, wrapped groups,
  remarks, temperatures and each kind of line ending. About 15,300 were rolled. In each, a reader and
  calendar of my own found the same weather for every remaining half hour, the same heading and
  remarks, and the right temperatures. Each roll by hours matched the typed one. The others were
  refused for a reason that README.md gives, and left alone.
- `+000`, the last hour of a validity and its end, validities of a month, and 14 malformed starts.
- Two forecasts in one file, and a file that's empty, cut short, missing or not UTF-8.
- Links, the program piped into itself, and 24 rolls by `+1` at once, which added up.
- A draft that's replaced, added to or removed during a roll, and a roll that's killed. Nothing was lost.
- A million changes on one line (2.3 s), and a million remarks (0.3 s).

### For the owner to decide

README.md or NOTES.md allows each of these, but each could hurt a forecaster. The worst is first. In
1 to 4, the lines follow `EGLL 1506/1612 24010KT 9999 SCT030`, and `+6` rolls them with no warning.

1. **A wrapped remark can become the prevailing weather.** This gives an opening line of
   `24010KT 7000 TSRA SCT030`, and the remark loses its last word:

       BECMG 1507/1509 7000 # small risk of
        TSRA

   The same happens if only the first line of a wrapped TEMPO is struck out with `#`. And this gives
   `24010KT 0200 FG SCT030`:

       RMK earlier draft had
        BECMG 1507/1509 0200 FG

   Should a group that goes on below `#` be refused, as it is below `RMK`? That would stop all but the
   last.
2. **A change or a temperature after a remark on its line isn't rolled.** With
   `TEMPO 1507/1509 RA RMK showers FM151000 30030KT 0800 FG`, the opening line for 1512 still says
   `24010KT 9999 SCT030`, and the fog stays in the remark. Should that get a warning?
3. **A dropped change's remark can seem to be about another change.** The mist is dropped here, which
   leaves the remark directly below the thunderstorms. Should the summary point that out?

       TEMPO 1506/1518 TSRA
       TEMPO 1507/1509 BR
       RMK unlikely, ignore for planning

4. **A draft that's cut short between two words is rolled,** since the final `=` is optional. If it
   stops at `FM151000 30010KT 4000`, the new opening line has no weather or cloud.
5. **A mistyped start is trusted.** `3100` takes 2818/0124 to 3100/0124, though February has no such
   day. `1418` takes 1518/1424 on by a month, and drops all that's before it. The old draft isn't kept.
6. **Hours are refused at most months' ends.** `+6` on 3018/0124 exits with 1, and asks for a day and
   an hour. Nothing is lost. This is the open question in NOTES.md.
