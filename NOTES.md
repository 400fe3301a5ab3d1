# Notes

## Rules that must always hold
README.md explains the words, and its limits say where the package is known to fall short of these.

1. The reported box, in whole millimeters, contains every point that was accepted as body.
2. Each point that `add` keeps ends as body, a straggler or a counted speck.
3. The order of the points never changes a decision, or the place of a bag in a stream.
4. An oversized bag never rides, even if what sticks out is thin, and however noisy or fine the
   sensors are. If coarse sensors saw in clean air that it's oversized, no close-up of its lid lets
   it ride.
5. A bag that's too poorly seen never rides. It's well seen only if the belt was seen all around it,
   since a part that returns no light looks like no bag at all. The belt that a fixture hides,
   straight beneath its box, needn't be seen. But unseen belt beneath an overhead box counts against
   any bag that touches it, however tall.
6. A bag with a trailing strap never rides, however noisy or fine the sensors are. On a bag that's
   at least 300 mm wide, that goes for a strap up to 120 mm wide, or several whose widths add up to
   that and that span 200 mm or less.
7. A round bag never rides. A roll is round with any tags, grips or handles that run along a third
   of its length or less. It's round against a rail or a fixture too, for clearances up to 20 mm and
   boxes up to 20 mm larger than their fixtures.
8. A bag is only sent to a tub that its body fits in.
9. An ordinary suitcase that's seen well rides, whichever way it's turned, and under any noise that
   the clearance covers. Under rays 5 mm apart or less, a speck alone never sends any bag by hand as
   `partly_unseen`.
10. Bag by bag, the rules above hold for each bag on its own side of the cuts, except that a good
    one may wait. No bag rides less than `min_gap` behind the one ahead.
11. Nothing is split without a clear strip between its parts, and nothing but specks goes
    unreported.
12. A scan with one bag, clear of both ends, gets the same decision and measurement from both
    inspections, unless it has a dark patch that's large enough to be a bag. Bag by bag, such a
    patch is an unseen area of the bag in its stretch, however far to the side it is. So a black
    case doesn't ride along with a suitcase. `inspect` never says `wait`.
13. A fixture is no bag. What's seen inside its box, to within half a millimeter, isn't body, a
    straggler or a speck. So an empty belt gives no reports when its fixtures and their shadows are
    inside the listed boxes, whatever the color and the width of its rails.
14. A fixture doesn't join two bags or shorten a gap, except by unseen belt that counts beneath an
    overhead box, or by an overhead fixture's shadow outside its box.

## Other rules
- A short strap in the air may be taken for a grip, within the limit that README.md gives.
- A strap that lies alongside the bag, within `max_reach`, may ride.
- A small dark patch on a lid is allowed, up to `min_seen_percent`.
- A bag that's measured within the limits rides, though its tip may fall between the rays.
- A mirrored pose is accepted, since some sensors report a mirrored picture.
- An upright drum isn't round.
- The default sizes and thresholds in `Limits` and `Belt` are each site's to replace.
- "Too noisy" is a share of the points, so a close-up of the body lowers it.
- In dust, a part may need up to 8 points in a 60 mm cube. So there, a close-up can hide a cord that
  another sensor saw with 3 to 7.
- A bag is measured as it lies, and from the belt's surface up. Its length is its longer level side.
- Of two headings whose boxes have the same floor area, the smaller turn is used.
- The root of a straggler in the air counts as body for up to about 30 mm, or 55 mm if it's 50 mm
  wide, or 12 mm on top. So may a speck within 30 mm.
- The root of a strap that's body counts as trunk for up to about 120 mm, so its reach is that much
  less than it trails. One that reaches 40 mm or less is ignored, even if `max_reach` is lower.
- The tips of a bag's sharp corners are listed as stragglers. They lie in or just outside its box.
- Gaps of up to two cells are filled in, unless the belt was seen in a cell and all eight around it.
  So two bags that close may be one piece, and sensors whose rays are much farther apart than that
  see nothing solid.
- A scan shows noise if 10 or more cells have their highest point within 1.5 times the clearance of
  the belt, and each has fewer than 3 such cells in the 60 mm cube around it. Its *fringe* is then
  whatever is that near to the belt or a rail's top.
- Off the body, the points in the fringe are counted apart from the rest. One is a speck unless its
  cube has 3 of them, and one more for each 10 of those cells, up to 16.
- Nothing is solid whose top is in the belt's fringe. Nor is what lies flat, which is at most 20 mm
  above the clearance and at most half as high as the body. So even a wide flap is a straggler.
- Any other point off the body is a speck if it has fewer than 3 such points in the 60 mm cube
  around it, itself included. Dust raises that number: to 4 if the scan has 50 of those specks, 5 at
  150, 6 at 450, 7 at 1,350 and 8 at 4,000. It's never raised past the number of points in half a
  cell of the body.
- Dust that's thick enough to look solid makes the bag look larger, so the reason for sending it by
  hand may be its size.
- Roundness goes by the cells whose highest point is body. So a shoulder that's hidden by dust or a
  straggler counts as round.
- An unseen patch that doesn't touch the bag counts only if it comes within 100 mm of it, along and
  across the belt, somewhere that's 30 mm or more inside the scanned area, and isn't on a black rail
  or within two cells of one. Rule 12 is the exception.
- A rail is black if fewer than 10 of the cells along its middle were seen, on the bag's own side.
  One that's only partly black isn't excused beside a bag, so a good bag near it may go by hand.
- Under coarse rays, a speck within 40 mm of the overall box counts toward the possible size, unless
  there are 50 or more farther off. Those in the fringe count for neither. So there, if `max_reach`
  is 40 or less, one speck can make a bag `partly_unseen`.
- The rays are coarse if no side of the bag has enough belt in view. Five or more sensors with rays
  12 mm apart, or a frame that's added twice, may put enough points on the belt to be fine.
- A bag that comes up to a rail's mask is taken to reach the rail, for its possible size.
- A point below the belt, or one that's all zeros or isn't finite, is ignored. It doesn't show that
  the belt is clear.
- A tub has to fit the body only, since stragglers are tucked in. A strap that's body may be stiff,
  so it has to fit too.

## Other rules, for fixtures
- A point on a box's face is inside it. So are the belt's and the rails' points there.
- The belt beneath a box is each 10 mm cell that the box is over any of. A shadow that goes up to
  two cells farther is filled in, like any gap. A box that's wholly below the belt has none.
- Unseen belt beneath an overhead box counts, with all of its patch, if that patch touches a body or
  a straggler, or is dark outside the boxes too.
- A bag that's within about 15 mm of a box, as seen from above, is taken to reach 20 mm into it, for
  its possible size, unless it's wholly lower than the box's underside.
- The belt beneath a box that comes within the clearance of it doesn't count toward whether the rays
  are fine.

## Other rules, bag by bag
- A strip is clear if what was seen leaves 115 mm of it free, or 100 mm beside a dark patch that's
  large enough to be a bag.
- Clear strips are found with the whole scan's dust and noise, and each bag is judged with those of
  its own side. If that finds stragglers that leave under 100 mm between two bags, they're one.
- With nothing solid in the scan, the body doesn't limit how far dust raises a speck's company.
- A dark patch is measured along and across the belt, in whole cells. 14 cells count as 150 mm, and
  a bag's start and end take in one cell more than the patch, unless that's within 50 mm of a cut.
- For strips and bags, what's unseen in a cell that has any of a rail in it is no dark patch, and
  nor is what's in the outermost 30 mm along a side. In the 30 mm at an end, it's one only if it
  goes farther in or touches a body or straggler.
- A bag reaches an end if anything in its stretch is in the outermost 10 mm cell there, even a dark
  patch. A stretch that does is a bag if it has a straggler anywhere.
- A dark patch under 150 mm is no bag, even at an end.
- A bag that reaches one end is `arriving` or `leaving`, even if it also reaches a rail's outer edge
  or the ceiling.
- A bag that reaches both ends goes by hand, as `no_body`, for its size or as `cut_off`.
- A bag with nothing solid is `arriving` or `leaving` like any other. The one report of a scan with
  no bag never is, and its start and end take in all that isn't clear.
- A speck that's exactly on a cut goes with the front bag.
