# Notes

## Open questions

- **What does a draft look like?** SPEC.md gives no format. Its three kinds of change are those of a
  TAF (FM, BECMG and TEMPO), so a draft is read as one.
- **Does an FM cut short a period that runs across it?** Forecasters read that both ways. When the
  answer would change the rolled draft, the roll is refused, and the forecaster is asked to end the
  period at the FM.
- **Does a gradual change prevail before its period ends?** It's taken not to. Until then the old
  conditions prevail, and the new ones are possible.

## Rules that must always hold

1. For every remaining hour, the draft gives the same prevailing and possible conditions as before.
2. A temporary spell never becomes the prevailing weather.
3. A gradual change that's still under way is kept as a change.
4. Nothing that has passed is left, and no period begins before the new start, even across a
   month's end.
5. None of my remarks is lost or altered.
6. My draft is rolled completely or left as it was. A word that isn't understood is never guessed at.
