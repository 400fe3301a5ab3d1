# Notes

## Rules that must always hold
README.md explains the words, and its limits say where the package is known to fall short of these.

1. The reported box, in whole millimeters, contains every point that was accepted as body.
2. Each point that `add` keeps ends as body, a straggler or a counted speck.
3. The order of the points never changes a decision, or the place of a bag in a stream.
4. An oversized bag never rides, even if what sticks out is thin, and however noisy or fine the
   sensors are. If coarse sensors saw in clean air that it's oversized, no close-up of its lid lets
   it ride.
5. A bag that's too poorly seen never rides. It's well seen only if the belt was seen all around it,
   since a part that returns no light looks like no bag at all. The belt that a fixture hides,
   straight beneath its box, needn't be seen. But unseen belt beneath an overhead box counts against
   any bag that touches it, however tall.
6. A bag with a trailing strap never rides, however noisy or fine the sensors are. On a bag that's
   at least 300 mm wide, that goes for a strap up to 120 mm wide, or several whose widths add up to
   that and that span 200 mm or less.
7. A round bag never rides. A roll is round with any tags, grips or handles that run along a third
   of its length or less. It's round against a rail or a fixture too, for clearances up to 20 mm and
   boxes up to 20 mm larger than their fixtures.
8. A bag is only sent to a tub that its body fits in.
9. An ordinary suitcase that's seen well rides, whichever way it's turned, and under any noise that
   the clearance covers. Under rays 5 mm apart or less, a speck alone never sends any bag by hand as
   `partly_unseen`.
10. Bag by bag, the rules above hold for each bag on its own side of the cuts, except that a good
    one may wait. No bag rides less than `min_gap` behind the one ahead.
11. Nothing is split without a clear strip between its parts, and nothing but specks goes
    unreported.
12. A scan with one bag, clear of both ends, gets the same decision and measurement from both
    inspections, unless it has a dark patch that's large enough to be a bag. Bag by bag, such a
    patch is an unseen area of the bag in its stretch, however far to the side it is. So a black
    case doesn't ride along with a suitcase. `inspect` never says `wait`.
13. A fixture is no bag. What's seen inside its box, to within half a millimeter, isn't body, a
    straggler or a speck. So an empty belt gives no reports when its fixtures and their shadows are
    inside the listed boxes, whatever the color and the width of its rails.
14. A fixture doesn't join two bags or shorten a gap, except by unseen belt that counts beneath an
    overhead box, or by an overhead fixture's shadow outside its box.

## Other rules
### Points and boxes
- A point below the belt, or one that's all zeros or isn't finite, is ignored. It doesn't show that
  the belt is clear.
- A bag is measured as it lies, and from the belt's surface up. Its length is its longer level side.
- The box has the least floor area of those at 1,024 headings. On a tie, the smaller turn is used.
- Gaps of up to two cells are filled in, unless the belt was seen in a cell and all eight around it.
  So two bags that close may be one piece, and sensors whose rays are much farther apart than that
  see nothing solid.
- Nothing is solid that lies flat, which is at most 20 mm above the clearance and at most half as
  high as the body. So even a wide flap is a straggler.
- The root of a straggler in the air counts as body for up to about 30 mm, or 55 mm if it's 50 mm
  wide, or 12 mm on top. So may a speck within 30 mm.
- The tips of a bag's sharp corners are listed as stragglers. They lie in or just outside its box.

### Dust and noise
- A spot off the body is a speck if it has fewer than 3 such spots in the 60 mm cube around it,
  itself included. Dust raises that number: to 4 if the scan has 50 of those specks, 5 at 150, 6 at
  450, 7 at 1,350 and 8 at 4,000. It's never raised past the number of spots in half a cell of the
  body. So in dust, a close-up can hide a cord that another sensor saw with 3 to 7.
- Dust that's thick enough to look solid makes the bag look larger, so the reason for sending it by
  hand may be its size.
- A scan shows noise if 10 or more cells have their highest spot within 1.5 times the clearance of
  the belt, and each has fewer than 3 such cells in the 60 mm cube around it. Its *fringe* is then
  whatever is that near to the belt or a rail's top. Nothing is solid whose top is in the belt's
  fringe.
- Off the body, the spots in the fringe are counted apart from the rest. One is a speck unless its
  cube has 3 of them, and one more for each 10 of those cells, up to 16.
- With rays 2.7 mm apart and the default clearance, plain suitcases start not to ride at about
  2.3 mm of noise, and at 2.5 mm none do. Under coarse rays they may still ride, but a low strap is
  more easily missed.
- The rays are fine if the belt within 100 mm of each side of the overall box averages more than 3
  points to a cell. All the sensors' points count together, up to 4 in a cell, so a frame that's
  added twice may be fine. Shadows are left out, as are the belt beneath a box that isn't overhead
  and a side with under 20 cells in view. With no side left, the rays are coarse.
- Under coarse rays, a speck within 40 mm of the overall box counts toward the possible size, unless
  there are 50 or more farther off. Those in the fringe count for neither. So there, if `max_reach`
  is 40 or less, one speck can make a bag `partly_unseen`.

### Wide straps
- A strap that's wide enough to be body stays in `body`. So it counts toward the bag's size, and a
  tub has to fit it.
- The bag's *trunk* is the part of its body that an octagon 230 mm wide can cover, as seen from
  above. That may cross a dark patch on the lid, but the trunk's box goes no farther than one 150 mm
  wide gets without doing so. If the larger fits nowhere, only parts up to 120 mm wide are straps.
  Each 20 mm of clearance past the first 10, or part of that, widens both by 20 mm.
- If the body reaches over 40 mm past the trunk's box, `straggler_reach` is measured from that box.
  Less is ignored, even if `max_reach` is lower. A strap's root counts as trunk for up to about
  120 mm. So with the default limits, one that trails 200 mm is found, and a pocket or a grip that
  sticks out 50 mm isn't one.
- Arms that are under about 200 mm across don't count toward the 300 mm that a bag needs to have
  such straps. That line isn't sharp, so a bag from about 240 mm wide may have them.

### Roundness
- Roundness is the radius of the sharper shoulder, seen from the front or the side, as a share of
  the radius that a circle of the bag's size would have. So an upright drum isn't round.
- The body is also cut into slices 10 mm thick, each way that its box is at most twice as wide as
  it's high. If a third of those are over 50, it's at least as round as they are.
- A bag that's within about 25 mm of a rail's mask or a fixture's box is also judged as if it went
  on to the rail, or 20 mm into the box.
- Roundness goes by the cells whose highest spot is body. So a shoulder that's hidden by dust or a
  straggler counts as round.
- A roll gets its tub as `straggler` if its tags stand out far enough to be straps, or make it
  300 mm wide, so that its own ends may be.

### Rails and fixtures
- A dark patch that doesn't touch the bag is only near it if it comes within 100 mm, along and
  across the belt, somewhere that's 30 mm or more inside the scanned area, and isn't on a black rail
  or within two cells of one. Rule 12 is the exception.
- A rail is black if fewer than 10 of the cells along its middle were seen, on the bag's own side.
  Bag by bag, black rails are no bag, join no bags and reach no end.
- For its possible size, a bag that comes up to a rail's mask is taken to reach the rail. One that's
  within about 15 mm of a box, as seen from above, is taken to reach 20 mm into it, unless it's
  wholly lower than the box's underside.
- Boxes may overlap, or stick out of the scanned space. A ninth box, or one whose `low` isn't below
  its `high`, is refused as any bad `Belt` setting is, by a compile error or a panic.
- A point on a box's face is inside it. So are the belt's and the rails' points there.
- The belt beneath a box is each cell that the box is over any of. A shadow that goes up to two
  cells farther is filled in, like any gap. A box that's wholly below the belt has none.
- Where unseen belt counts beneath an overhead box, all of its patch does.

### Bag by bag
- A strip is clear if what was seen leaves 115 mm of it free, or 100 mm beside a dark patch that's
  large enough to be a bag.
- Two bags are cut apart in the middle of the longest clear strip between them, or the front one on
  a tie. A cut isn't an end of the scan. A speck that's exactly on one goes with the front bag.
- A report's `start` and `end` take in its body, its stragglers and the dark patches in its stretch,
  rounded outward. Its `gap` is to the bag ahead, whatever is decided for that one. Its `side` is in
  eighths of a millimeter, and is far past the scan's end where there's no cut.
- Clear strips are found with the whole scan's dust and noise, and each bag is judged with those of
  its own side. If that finds stragglers that leave under 100 mm between two bags, they're one.
- A stretch has something solid if that would be solid by itself, however high the other bags are.
  With nothing solid in the scan, the body doesn't limit how far dust raises a speck's company.
- A dark patch is measured along and across the belt, in whole cells. 14 cells count as 150 mm, and
  a bag's start and end take in one cell more than the patch, unless that's within 50 mm of a cut.
  Rays over 12 mm apart may make a patch larger by their spacing.
- For strips and bags, what's unseen in a cell that has any of a rail in it is no dark patch, and
  nor is what's in the outermost 30 mm along a side. In the 30 mm at an end, it's one only if it
  goes farther in or touches a body or straggler.
- A bag reaches an end if anything in its stretch is in the outermost cell there, even a dark patch.
  A stretch that does is a bag if it has a straggler anywhere, but not for a patch under 150 mm.
- A bag that reaches one end is `arriving` or `leaving`, even if it has nothing solid, or also
  reaches a rail's outer edge or the ceiling. The one report of a scan with no bag never is, and its
  start and end take in all that isn't clear.
