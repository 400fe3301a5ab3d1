# Notes

## Open questions
- SPEC.md gives no sizes or thresholds. Those in `Limits` and `Belt` are plausible guesses, which
  a site has to replace with its own.
- SPEC.md doesn't say what "too poorly seen" means. Here a bag is well seen only if the sensors
  also saw the belt all around it, since a part that returns no light looks like no bag at all. So
  a caller must pass whole scans, with the belt's points left in.

## Rules that must always hold
1. The reported box, in whole millimeters, contains every point that was accepted as body.
2. An oversized bag is never sent directly onto the belt, even if what sticks out is thin.
3. A bag that's too poorly seen is never sent directly onto the belt.
4. The order of the points never changes the decision.
5. A round bag, or one with a trailing strap, is never sent directly onto the belt.
6. A bag is only sent to a tub that its body fits in.
7. An ordinary suitcase that's seen well rides the belt, whichever way it's turned.
