# Notes

## Rules that must always hold

1. For every remaining hour, the draft gives the same prevailing and possible conditions as before,
   wind shear included.
2. A temporary spell never becomes the prevailing weather.
3. A gradual change that's still under way is kept as a change.
4. No change or temperature that has passed is left, and no period begins before the new start, even
   across a month's end.
5. Every temperature from the new start on is kept, unaltered and in its order, whatever it was
   written after.
6. No remark is lost or altered.
7. A draft is rolled completely or left as it was. A word that isn't understood is never guessed at.
8. A draft is never rolled if a group goes on below an `RMK` remark, or if a remark holds U+000B,
   U+000C, U+0085, U+2028 or U+2029. No roll writes such a draft.
9. A roll warns once about each remark whose change it folds in or drops, whose opening conditions it
   rewrites, or that has a dropped temperature between it and those. It gives the remark's line in the
   rolled draft, and warns about no other.
10. A roll by hours leaves the same draft, and prints the same summary, as typing the day and hour that
    it comes to.

## Other rules

### Reading a draft

- A draft is UTF-8. One that isn't exits with 2, whatever its remarks hold.
- The opening line and each FM have to give wind and visibility. Weather or cloud that an FM leaves out
  isn't inherited.
- A group gives wind shear at most once. A BECMG that doesn't give it leaves it in force, even one that
  alters the wind or says CAVOK.
- Temperatures aren't checked against each other, and no new maximum or minimum is worked out.
- If a temperature ends a group that isn't whole yet, the refusal gives the temperature's line. If the
  group is whole, and goes on, the refusal gives the line of the word that goes on.
- Outside a remark, one of rule 8's characters is refused as part of a word that isn't understood. That
  includes one that touches `RMK`, which then begins no remark.
- Below an `RMK` remark, a malformed temperature or a word after the `=` is refused for going on, if it
  doesn't begin a group. A real keyword or temperature does, and a mistake there is reported as usual.

### Times

- An end may be hour 24, and a start or a temperature may not. A day such as the 31st is taken on trust.
- There's no longest validity, since an outlook may run for weeks. Its first day always means this
  month's, so 1518/1424 admits neither a change that ends at 1500 nor `TN05/1500Z`.
- A change that lies outside the validity, even in part, is refused. A temperature may be at its very
  start or end. A validity that ends at 3024 admits a change that ends at 0100, or `TN05/0100Z`, unless
  the draft names the 31st. Likewise for 2824 and 2924.
- The month has at least 28 days, or as many as the latest day that the draft names, and is never assumed
  to have just that many. A temperature's day counts even if the roll drops it, and the issue time and
  remarks don't count. Hours have to stay within that last day, unless it's the 31st.
- Hours that reach the validity's end never wrap round to the same day of a later month. A refusal of the
  hours gives the validity's line. It blames the validity's end if they reach that in a month of any
  length, and otherwise the month's length.

### Rolling

- A period includes its start but not its end, so one that ends at the new start has passed.
- Changes take effect by their times, in whatever order they're written: an FM at its minute, and a
  BECMG at its end. Until a BECMG ends, the old conditions prevail, and the new ones are possible.
- Whether a period that runs across a folded FM could still matter goes by times and not by words. A
  spell matters until it ends, and a BECMG until an FM at or after its end is folded in, even if a later
  BECMG replaces its elements.
- An element is replaced whole, so a BECMG's cloud replaces every layer.

### Writing the result

- The opening conditions are only rewritten if they change, and then on one line, in the usual order,
  with wind shear last. CAVOK counts as `9999 NSW NSC`, so `3000 BR` turns it into `3000 BR NSC`, and
  those three together are written as CAVOK.
- A temperature that outlasts the change before it gets a line of its own if need be.
- The issue time, the line endings and any byte-order mark are kept.
- The summary only mentions temperatures if some were dropped, as in `, 2 temperatures dropped`.
