# Reviews

## 2027-01-07, at 3a649de

**No bug found.** I tried these on the built program:
- 20,000 random drafts in months of 28 to 31 days, with ties, changes out of order, wrapped groups,
  remarks, temperatures and each kind of line ending. About 15,300 were rolled. In each, a reader and
  calendar of my own found the same weather for every remaining half hour, the same heading and
  remarks, and the right temperatures. Each roll by hours matched the typed one. The others were
  refused for a reason that README.md gives, and left alone.
- `+000`, the last hour of a validity and its end, validities of a month, and 14 malformed starts.
- Two forecasts in one file, and a file that's empty, cut short, missing or not UTF-8.
- Links, the program piped into itself, and 24 rolls by `+1` at once, which added up.
- A draft that's replaced, added to or removed during a roll, and a roll that's killed. Nothing was lost.
- A million changes on one line (2.3 s), and a million remarks (0.3 s).

### For the owner to decide

README.md or NOTES.md allows each of these, but each could hurt a forecaster. The worst is first. In
1 to 4, the lines follow `EGLL 1506/1612 24010KT 9999 SCT030`, and `+6` rolls them with no warning.

1. **A wrapped remark can become the prevailing weather.** This gives an opening line of
   `24010KT 7000 TSRA SCT030`, and the remark loses its last word:

       BECMG 1507/1509 7000 # small risk of
        TSRA

   The same happens if only the first line of a wrapped TEMPO is struck out with `#`. And this gives
   `24010KT 0200 FG SCT030`:

       RMK earlier draft had
        BECMG 1507/1509 0200 FG

   Should a group that goes on below `#` be refused, as it is below `RMK`? That would stop all but the
   last.
2. **A change or a temperature after a remark on its line isn't rolled.** With
   `TEMPO 1507/1509 RA RMK showers FM151000 30030KT 0800 FG`, the opening line for 1512 still says
   `24010KT 9999 SCT030`, and the fog stays in the remark. Should that get a warning?
3. **A dropped change's remark can seem to be about another change.** The mist is dropped here, which
   leaves the remark directly below the thunderstorms. Should the summary point that out?

       TEMPO 1506/1518 TSRA
       TEMPO 1507/1509 BR
       RMK unlikely, ignore for planning

4. **A draft that's cut short between two words is rolled,** since the final `=` is optional. If it
   stops at `FM151000 30010KT 4000`, the new opening line has no weather or cloud.
5. **A mistyped start is trusted.** `3100` takes 2818/0124 to 3100/0124, though February has no such
   day. `1418` takes 1518/1424 on by a month, and drops all that's before it. The old draft isn't kept.
6. **Hours are refused at most months' ends.** `+6` on 3018/0124 exits with 1, and asks for a day and
   an hour. Nothing is lost. This is the open question in NOTES.md.

## 2027-01-07, at 17720cf

**No bug found.** I tried what the review above didn't, on the built program:
- 10,000 random drafts, most at a month's end, each rolled in three steps and in one. About 9,000 got
  through, and gave the same forecast both ways, with every remark. Each summary's counts matched what
  had changed, each dry run matched the saved text, and a further `+0` changed no byte. The others
  were refused as ambiguous, and left alone.
- 60,000 copies of those drafts with a slip or two: a wrong digit, a word that's lost, moved or doubled,
  or a stray `=`, `#`, `RMK`, NUL or non-ASCII character. None caused a panic or lost a remark, and
  each refusal named a line and left the draft alone.
- Airports that begin like a code (TXKF, TNCM, FMMI, WSSS), `1 1/2SM` split in several ways, and a
  `PROB30` before a BECMG or an FM.
- About 30 command lines, with `-n` in each place and misspelt. None that was wrong changed the draft.
- Closed outputs, a limit on file size that's reached while saving, and too few file descriptors. The
  draft stayed whole, and the exit codes were as README.md says.
- A FIFO, a folder, dangling and looping links, and names that are 255 bytes long or not UTF-8. A roll
  keeps the file's owner, group, mode and extended attributes. I only ran it as root, so I didn't see
  what another user can do to a read-only draft.

### For the owner to decide

The six above are still open. README.md or NOTES.md allows these too, and the worst is first. `+6`
rolls each with no warning. Each draft in 7 to 10 begins with `EGLL 1506/1612 24010KT`.

7. **The old opening line's remark ends up on the new weather.** This is like 3, but needs only an
   ordinary draft. It gives `EGLL 1512/1612 30030KT 0200 FG RMK high confidence, no alternate needed`.
   Should the summary point out a remark on an opening line that was rewritten?

       EGLL 1506/1612 24010KT 9999 SCT030 RMK high confidence, no alternate needed
       FM151000 30030KT 0200 FG

8. **A remark's wrapped line is deleted if it reads as a past temperature.** `RMK observed minimum was`
   loses the `TN02/1506Z` below it, and the summary says only `1 temperature dropped`. Such a line can
   settle the month too: a wrapped `TX03/3106Z` lets `+6` take 3018/0124 to 3100/0124.
9. **A folded opening line can contradict itself,** since a BECMG alters only what it names. Should
   these get a warning?

   | Opening conditions | BECMG | New opening conditions |
   |-|-|-|
   | `0200 FG VV001` | `9999 SCT030` | `9999 FG SCT030` |
   | `CAVOK` | `+TSRA` | `9999 +TSRA NSC` |

10. **A change can be in a remark though an editor shows it on the next line.** A form feed, a vertical
    tab, U+0085 or U+2028 doesn't end a remark, and pasted text may have one. If one is between
    `RMK dry` and `FM151000 30030KT 0800 FG`, the fog never reaches the opening line, as in 2.
11. **A hard link keeps the old forecast,** since a roll replaces the file. After `ln a h`, rolling `h`
    leaves `a` at 1506/1612.
