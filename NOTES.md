# Notes

## Rules that must always hold

1. For every remaining hour, the draft gives the same prevailing and possible conditions as before,
   wind shear included.
2. A temporary spell never becomes the prevailing weather.
3. A gradual change that's still under way is kept as a change.
4. No change or temperature that has passed is left, and no period begins before the new start, even
   across a month's end.
5. Every temperature from the new start on is kept, unaltered and in its order, whatever it was
   written after.
6. No remark is lost or altered.
7. A draft is rolled completely or left as it was. A word that isn't understood is never guessed at.
8. A draft is never rolled if a group goes on below an `RMK` remark, or if a remark holds U+000B,
   U+000C, U+0085, U+2028 or U+2029. No roll writes such a draft.
9. A roll warns once about each remark whose change it folds in or drops, whose opening conditions it
   rewrites, or that has a dropped temperature between it and those. It gives the remark's line in the
   rolled draft, and warns about no other.
10. A roll by hours leaves the same draft, and prints the same summary, as typing the day and hour that
    it comes to.

## Other rules

- A draft is a TAF. Groups for icing, turbulence, pressure and the like are refused, unless they're in
  a remark.
- A remark ends with its line, at a CR or an LF. A change that follows it on that line is part of the
  remark, since remarks often quote changes.
- The first of rule 8's characters in a remark is reported before any other mistake, unless the file
  isn't UTF-8, which exits with 2. Outside a remark, one is refused as part of a word that isn't
  understood. That includes one that touches `RMK`, which then begins no remark.
- A word that goes on below an `RMK` remark is reported next, before the draft's other mistakes. That
  includes a word that only looks like a keyword, such as `PROBABLY` or `FM1600`, a malformed
  temperature, and a word that's below a remark after the `=`. A real keyword or temperature begins a
  group, and a mistake in that is reported as usual.
- There's no longest validity, since an outlook may run for weeks. So 1518/1424 ends next month. Its
  first day always means this month's, so it admits neither a change that ends at 1500 nor `TN05/1500Z`.
- The new start has to be within the validity, and before its end. It may be the current start.
- Hours count from the start of the validity as it stands in the file, and midnight is written as hour
  00. A number that reaches the end is refused, and never wraps round to the same day of a later month.
- Hours only cross a month's end if the draft names the 31st. Otherwise they have to stay within the
  28th, or the latest day that it names if that's later. The issue time and remarks don't count.
- A refusal of the hours gives the validity's line. It blames the validity's end if they reach that in
  a month of any length, and otherwise the month's length.
- A period includes its start but not its end, so one that ends at the new start has passed.
- Changes take effect by their times, in whatever order they're written: an FM at its minute, and a
  BECMG at its end. An FM overrides a BECMG that ends with it. In any other tie, the lower one wins.
- A gradual change prevails only from the end of its period. Until then the old conditions prevail,
  and the new ones are possible.
- A roll that would fold in an FM is refused while a period that's written above it, and runs across
  it, could still matter. That goes by times and not by words: a spell matters until it ends, and a
  BECMG until an FM at or after its end is folded in, even if a later BECMG replaces its elements.
- The shortest month is never assumed. BECMGs that end at 0100 and, lower down, at 3024 are tied in a
  month of 30 days, and a day apart in one of 31. A roll is refused if that would alter the new
  opening line, and the draft names no later day that settles it. Likewise for 2824 and 2924.
- A change that lies outside the validity, even in part, is refused. A validity that ends at 3024
  admits a change that ends at 0100, unless the draft names the 31st. Likewise for 2824 and 2924.
- A temperature has to be within the validity, and may be at its very start or end. That end is judged
  as a change's is, so 3024 admits `TN05/0100Z`, unless the draft names the 31st.
- A temperature's day is one that the draft names, even if the roll drops it. So `TX03/3106Z` shows that
  the month has 31 days.
- Temperatures aren't checked against each other, and no new maximum or minimum is worked out.
- A temperature ends the group before it. If that group isn't whole yet, the refusal gives the
  temperature's line. If it is, and goes on, the refusal gives the line of the word that goes on.
- An end may be hour 24, and a start or a temperature may not. A draft names no month, so a day such
  as the 31st is taken on trust.
- The opening line and each FM have to give wind and visibility. Weather, cloud or wind shear that an
  FM leaves out isn't inherited.
- A group gives wind shear at most once. Only an FM ends it: a BECMG that doesn't give it leaves it in
  force, even one that alters the wind or says CAVOK.
- An element is replaced whole, so a BECMG's cloud replaces every layer.
- The opening conditions are only rewritten if they change, and then on one line, in the usual order,
  with wind shear last. CAVOK counts as `9999 NSW NSC`, so `3000 BR` turns it into `3000 BR NSC`, and
  those three together are written as CAVOK.
- A remark or a temperature that follows a change that has passed stays where it was, on a line of its
  own if need be.
- A remark between two words of the heading goes with the opening conditions. A change that's folded in
  but leaves those as they were gives a warning for its own remarks, and not for theirs.
- A roll that's saved gives its warnings even if its summary can't be printed. A dry run that can't be
  printed gives none.
- The summary only mentions temperatures if some were dropped, as in `, 2 temperatures dropped`.
- The issue time, and any time inside a remark, are left as they are.
- A draft is UTF-8. Its line endings and any byte-order mark are kept.
