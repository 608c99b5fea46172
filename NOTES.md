# Notes

## Open questions

- **What does a draft look like?** SPEC.md gives no format. Its three kinds of change are those of a
  TAF (FM, BECMG and TEMPO), so a draft is read as one. Does the desk also use groups for temperature,
  wind shear, icing, turbulence or pressure? Those are refused today, unless they're in a remark.
- **Where does a remark end?** It's taken to end with its line, at a CR or an LF, and a group may go on
  below it. If `BECMG 1508/1510 20015KT RMK SMALL RISK OF` wraps, with `TSRA` on the next line, that's
  read as the BECMG's weather, and is folded in with no warning. The other way round, a change that
  follows a remark on its line, even after a form feed or U+2028, is remark and is never rolled. Should
  a group that goes on after an `RMK` be refused?
- **How long may a forecast run?** There's no limit short of a month. So a validity that's mistyped as
  1518/1424, or 1600/1524, is taken to end next month, and any start in those weeks is accepted.
- **Does an FM cut short a period that's written above it, and runs across it?** That can be read both
  ways. A roll that would fold the FM in is refused while that period could still matter, and the
  forecaster is asked to remove it, or to move it below the FM. That goes by times and not by words: a
  spell matters until it ends, and a BECMG until an FM at or after its end is folded in.
- **Should a draft be taken to be in the shortest month that fits it?** It isn't, since an outlook may
  run for days. BECMGs that end at 0100 and, lower down, at 3024 are tied in a month of 30 days, and a
  day apart in one of 31. A roll is refused if that would alter the new opening line, and the draft
  names no later day that settles it. Likewise for 2824 and 2924.
- **Does a gradual change prevail before its period ends?** It's taken not to. Until then the old
  conditions prevail, and the new ones are possible.

## Rules that must always hold

1. For every remaining hour, the draft gives the same prevailing and possible conditions as before.
2. A temporary spell never becomes the prevailing weather.
3. A gradual change that's still under way is kept as a change.
4. Nothing that has passed is left, and no period begins before the new start, even across a
   month's end.
5. None of my remarks is lost or altered.
6. My draft is rolled completely or left as it was. A word that isn't understood is never guessed at.

## Other rules

- The new start has to be within the validity, and before its end. It may be the current start.
- A period includes its start but not its end, so one that ends at the new start has passed.
- Changes take effect by their times, in whatever order they're written: an FM at its minute, and a
  BECMG at its end. An FM overrides a BECMG that ends with it. In any other tie, the lower one wins.
- A change that lies outside the validity, even in part, is refused. A validity that ends at 3024
  admits a change that ends at 0100, unless the draft names the 31st. Likewise for 2824 and 2924.
- An end may be hour 24, and a start may not. A draft names no month, so a day such as the 31st is
  taken on trust.
- The opening line and each FM have to give wind and visibility. Weather or cloud that an FM leaves
  out isn't inherited.
- An element is replaced whole, so a BECMG's cloud replaces every layer.
- The opening conditions are only rewritten if they change, and then on one line, in the usual order.
  CAVOK counts as `9999 NSW NSC`, so `3000 BR` turns it into `3000 BR NSC`, and those three together
  are written as CAVOK.
- The remark of a change that has passed stays where it was, on a line of its own if need be.
- The issue time, and any time inside a remark, are left as they are.
- A draft is UTF-8. Its line endings and any byte-order mark are kept.
