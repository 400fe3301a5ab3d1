# Can This Bag Ride
`bagride` is a Stet package. It takes the points from calibrated depth sensors above a conveyor,
measures the bag, and says whether it can ride the belt, needs a tub or must go by hand, and why.
It can also judge each of several bags that follow one another.

## Using it
Add it to your program with `stet add PATH_TO_THIS_FOLDER airport/bagride`.

```stet
import airport/bagride { Belt, Limits, Point, Pose, Scan }

fn main() {
  // This sensor is 2 m above the middle of the belt, and looks straight down.
  pose = Pose.new([[1.0, 0.0, 0.0], [0.0, -1.0, 0.0], [0.0, 0.0, -1.0]], [0.0, 0.0, 2000.0])

  // These stand in for its points: a lid 250 mm high, with the belt all around it.
  var points = List<Point>()
  for x in -800..800 by 5 {
    for y in -530..530 by 5 {
      is_lid = x.abs() <= 300 and y.abs() <= 200
      points.push(Point { x: F32(x), y: F32(y), z: if is_lid { 1750.0 } else { 2000.0 } })
    }
  }

  var scan = Scan.new(Belt { length: 1600, width: 1000 })
  scan.add(pose, points)  // Call this once for each sensor.

  report = bagride.inspect(scan, Limits {})
  Console.print("{report.decision}")  // ride the belt: it's a good size and shape
  if report.measurement is some(bag) {
    Console.print("{bag.box.dimensions()}")  // 602 x 402 x 251 mm
  }
}
```

Lengths are in millimeters. In the belt's frame, x runs along the belt, y across it and z up, from
the middle of the scanned stretch. **Pass every point, including the belt's.** A bag only counts as
well seen if the belt was seen all around it.

| Name | What it is |
|-|-|
| `Pose` | A sensor's rotation and position. `Pose.new` fails if the rotation isn't rigid. It may be mirrored. |
| `Belt` | The size of the scanned stretch and its rails, how much noise to allow for, and its fixtures. |
| `Limits` | Your site's sizes and thresholds. The defaults are guesses, so set your own. |
| `report.decision` | A `handling`, which is `:belt`, `:tub` or `:by_hand`, and a `reason`. Only `inspect_each` says `:wait`. |
| `report.measurement` | The `body` points and their `box`, the `stragglers`, an `overall_box` around both, a `possible_box` that also covers the unseen areas and faint parts beside them, the `speck_count`, and the `findings` that the decision rests on. Its points are in eighths of a millimeter. It's none if nothing solid was seen. |

The first row that applies decides. The numbers are the defaults.

| The bag | Handling | Reason |
|-|-|-|
| Has nothing solid | by hand | `no_body` |
| Has a body over 900 x 700 x 500 | by hand | `too_long`, `too_wide`, `too_tall` |
| Reaches an end of the scan, a rail's outer edge or the ceiling | by hand | `cut_off` |
| Has over 5% of its points in specks | by hand | `too_noisy` |
| Is under 90% seen, or has an unseen area that reaches over 60 past it | by hand | `partly_unseen` |
| Is in several pieces | by hand | `several_pieces` |
| Has a strap or something thin that reaches over 600 | by hand | `long_straggler` |
| Has a strap or something thin that reaches over 60, is round, or is under 250 x 150 x 50 | tub, or by hand if the body is over 800 x 550 x 450 | `straggler`, `round`, `too_small` |
| Is oversized with its wheels and grips | by hand | `too_long`, `too_wide`, `too_tall` |
| Would be oversized if the unseen areas beside it were bag, or under coarse rays in clean air the specks within 40 | by hand | `partly_unseen` |
| Is anything else | belt | `fits` |

`too_noisy` goes by a share of the points, so a close-up of the body lowers it. A scan that was too
noisy without the close-up may ride with it.

## Bag by bag
`inspect` takes all that's in view for one bag. Where bags follow one another, call `inspect_each`.
The belt runs toward +x, and the reports come front first.

```stet
import airport/bagride { Belt, Limits }
import airport/bagride/made_up { Rig, Solid }

fn main() {
  // These stand in for your sensors' scan of three cabin cases. The last is partly out of view.
  cabin_case = Solid { length: 550.0, width: 380.0, height: 220.0, radius: 30.0 }
  rig = Rig { belt: Belt { length: 2400 }, spacing: 5.0 }
  scan = rig.scan([700.0, -50.0, -1200.0].map(x => Solid { ..cabin_case, x }))

  for report in bagride.inspect_each(scan, Limits { min_gap: 300 }) {
    behind = if report.gap is some(gap) { "{gap} mm behind" } else { "first" }
    Console.print("{report.start} to {report.end}, {behind}: {report.decision}")
  }
}
```

It prints this:

    422 to 976, first: ride the belt: it's a good size and shape
    -327 to 227, 195 mm behind: hold it and scan again: it's too close to the bag ahead
    -1200 to -922, 595 mm behind: hold it and scan again: it's still coming into view

Each `BagReport` has a `decision` and a `measurement`, as above, and these:

| Name | What it is |
|-|-|
| `start`, `end` | The x of its rear and its front. They take in its body, its stragglers and the dark patches in its stretch, rounded outward. |
| `gap` | From its front to the rear of the bag ahead, whatever is decided for that one. The first has none. |
| `side` | The cuts behind and ahead of it, in eighths of a millimeter. Where there's no cut, it's far past the scan's end. |

A *clear strip* runs right across the belt, with no body, straggler or dark patch in it. **One of
130 mm always divides the scan, and one under 100 mm never does.** A stretch between them is a bag
if it has something that would be solid by itself, a dark patch of 150 mm both along and across the
belt, or a straggler at an end of the scan. Two bags are cut apart in the middle of the longest
clear strip between them, or the front one on a tie. Everything goes with the bag on its side, even
a loose buckle. With no bag, a clear belt gives no reports, and any other gives one, as `no_body`.

Each bag is measured on its own side of the cuts, which aren't ends of the scan. A dark patch that's
large enough to be a bag is an unseen area of the bag in its stretch, however far to the side it is.
So a suitcase with a black case beside it goes by hand, though `inspect` may let it ride. The first
row that applies decides, and `wait` means to hold the bag and scan it again.

| The bag | Handling | Reason |
|-|-|-|
| Has a body over 900 x 700 x 500 | by hand | `too_long`, `too_wide`, `too_tall` |
| Reaches the -x end, and not the other | wait | `arriving` |
| Reaches the +x end, and not the other. Ignore it if you've already judged it | by hand | `leaving` |
| Reaches both ends | by hand | `no_body`, `cut_off` |
| Would ride by the table above, but has a gap under `min_gap`, which is 300 | wait | `too_close` |
| Is anything else | as above | as above |

**What it can't tell apart**
- Two bags that touch, lie side by side, are under about 115 mm apart along the belt, or are joined
  by a strap, a dark part or a shadow that no sensor sees into. They're one bag. Two small ones that
  touch may ride as one. Now and then, dust or noise makes a straggler that closes a short strip
  too.
- A dark thing's edge from that of its patch, which is what strips and gaps go by. Rays over 12 mm
  apart may make it look larger by their spacing. It may look a cell smaller, or more if the belt is
  seen under a rounded edge.
- Two ends that are joined by something that the sensors miss, such as a strap that lies perfectly
  flat, from two bags. Each end is judged alone, and may ride.
- A loose buckle from a part of the bag on its side, which may be the wrong one. That bag gets a tub
  or goes by hand.
- A black bag with under 150 mm in view from a scrap, which is no bag. It doesn't count for the next
  bag's gap, and **nor does a bag that has left the view.** So a gap is only sure to be checked
  while 450 mm or more of the scan is ahead of the bag, with the default `min_gap`.

## Black rails
Rails may be black, whatever their width and the belt's. They're no bag, join no bags and reach no
end. But a bag may go by hand if it lies against a black rail, or within 100 mm of one that's only
partly black, since that looks like its own black side hanging over the rail.

## Fixtures
Whatever is always in view would be taken for bag, such as a photo eye's bracket, a side guide or an
overhead bar. List up to eight of those in `Belt.fixtures`, each by a box in the belt's frame.

```stet
import airport/bagride { Belt, Fixture, Span }
import airport/bagride/made_up { Rig, Solid }

fn main() {
  // The bracket is at x = 570 to 630, y = 440 to 520 and z = 100 to 160. Its box is 10 mm larger.
  box = Fixture {
    x: Span { low: 560, high: 640 },
    y: Span { low: 430, high: 530 },
    z: Span { low: 90, high: 170 },
  }

  // These stand in for your sensors' scans of that belt.
  rig = Rig { belt: Belt { fixtures: [box] }, spacing: 5.0 }
  bracket = Solid { length: 60.0, width: 80.0, height: 60.0, x: 600.0, y: 480.0, lift: 100.0 }
  suitcase = Solid { length: 700.0, width: 460.0, height: 280.0, radius: 35.0 }

  Console.print("{bagride.inspect_each(rig.scan([bracket])).size} reports")  // 0 reports

  report = bagride.inspect(rig.scan([bracket, suitcase]))
  Console.print("{report.decision}")  // ride the belt: it's a good size and shape
}
```

In both inspections, what's seen inside a box is no body, straggler or speck, and the belt that's
hidden straight beneath it is no dark patch. Any other shadow still counts. Boxes may overlap, or
stick out of the scanned space. A ninth box is refused as any bad `Belt` setting is, by a compile
error or a panic, and so is one whose `low` isn't below its `high`.

**To draw a box**
1. Find the fixture's least and greatest x, y and z, from the middle of the scanned stretch. You can
   read them off `spots` in a scan of the empty belt, which are in eighths of a millimeter.
2. Add 10 mm on every side, or your clearance if that's more, so that its noise is inside too.
3. Scan the empty belt with the box listed. `inspect_each` should give no reports. If it gives one,
   some of the fixture is outside the box, or it casts a shadow that no sensor sees into. Widen an
   overhead box until it's above that shadow. For a low fixture, add a flat box around the shadow,
   from z = -1 to 1.
4. **Keep each box out of the bags' way,** since any part of a bag that's inside it isn't seen. One
   that comes up to a box is taken to reach 20 mm into it, for its possible size, and no farther. So
   don't list a curtain that bags pass through.
5. **Where no part of a bag can get beneath the fixture, you can draw its box down to the belt.**
   Then its shadow counts against no bag. Don't do that if even a strap could get there.

A box is *overhead* if its underside is more than the clearance above the belt, however tall the
bags are. There, a bag's end, side or strap may be hidden, or be black. So **unseen belt beneath an
overhead box still counts if it touches the bag, or is part of a dark patch that goes on outside the
box.** That may shorten a gap, join two bags or send a good one by hand, as it does one that's
partly under a wide hood or that slides along a shelf.

## Round bags
A bag's `roundness` is the radius of its sharper shoulder, seen from the front or the side, as a
share of the radius that a circle of its size would have. The body is also cut into slices 10 mm
thick, both ways. **If a third of those are over 50, it's at least as round as they are.** So a roll
is still round with tags, grips or handles along a third of its length, wherever they sit. That
misses:
- A roll with something on its shoulder along more than half of its length, such as a stiff strap.
- Now and then a roll under 300 mm long, if its grips leave little but its ends bare.
- A roll whose parts make its box more than twice as wide as it's high. That view isn't sliced.

A roll gets its tub as `straggler` if its tags stand out far enough to be straps, or make it 300 mm
wide, so that its own ends may be.

A rail's mask or a fixture's box takes a slice off a bag that lies against it, which makes that
shoulder look square. So a bag that's within about 25 mm of one is **also judged as if it went on
to the rail, or 20 mm into the box.** That misses a thin roll against a box that's over 20 mm larger
than its fixture, which is what a clearance over 20 mm calls for. And a soft bag that has one close
on both sides may look rounder than it is.

## Wide straps
A padded hip belt, or several straps side by side, may be wide enough to be body. **Whatever spans
at most 200 mm, and sticks out sideways from a bag that's at least 300 mm wide, is a strap at any
height,** whether it's solid or has gaps. It stays in `body`, so it counts toward the bag's size and
toward whether it fits a tub.

The bag's *trunk* is the part of its body that an octagon 230 mm wide can cover, as seen from above.
That may cross a dark patch on the lid, but the trunk's box goes no farther than one 150 mm wide
gets without doing so. If the body reaches over 40 mm past the trunk's box, `straggler_reach` is
measured from that box. With the default limits, straps that trail 200 mm are found, and a pocket or
a grip that sticks out 50 mm isn't one.

The lines aren't sharp: a part up to about 250 mm wide may be a strap, and so may one on a bag from
about 240 mm wide, or the body beside a large dark patch at the lid's edge. Each 20 mm of clearance
past the first 10, or part of that, widens both octagons by 20 mm. If the larger fits nowhere, only
parts up to 120 mm wide are straps.

## Fine and coarse rays
Coarse sensors may meet a wheel with only one or two rays, so there a speck beside the bag may be
part of it. Under fine ones it's only dust, and counts toward neither the possible size nor the
unseen reach.

**The rays are fine if the belt within 100 mm of each side of the overall box averages more than 3
points to a 10 mm cell.** All the sensors' points count together, up to 4 in a cell. Shadows are
left out, and so is a side with under 20 cells in view. So one sensor with rays 5 mm apart is fine,
and four with rays 12 mm apart are coarse. The bag's own points don't count, so a close-up of the
lid doesn't make a scan fine.

## Choosing the clearance
Scan the empty belt, and find the standard deviation of your noisiest sensor's depth. **Set
`Belt.clearance` to at least three times that.** The default of 6 mm covers 2 mm of noise. Then at
least 99 plain suitcases in 100 ride, under four sensors whose rays are 2.7 mm or more apart. Finer
sensors let more noise through, so use four times the noise for those, down to 0.7 mm.

If the clearance is too small, the belt's noise looks like part of the bag. Plain suitcases get a
tub for a `straggler` that isn't there, and with more noise they go by hand as `long_straggler`,
`too_noisy`, `cut_off` or `too_long`. With rays 2.7 mm apart and the default clearance, that starts
at about 2.3 mm of noise, and at 2.5 mm none ride. Under coarse sensors, suitcases may still ride,
but a low strap is more easily missed. Don't set it larger than you need either, since a strap that
lies lower than the clearance isn't seen.

## The demo
`stet build demo/main.stet -o tmp/demo && tmp/demo` scans made-up bags with four made-up sensors.
Your own tests can use those too, from the `made_up` module.

    suitcase                652 x 432 x 264 mm   ride the belt: it's a good size and shape
    suitcase, askew         652 x 433 x 264 mm   ride the belt: it's a good size and shape
    trailing strap          657 x 432 x 264 mm   use a tub: a strap or a handle could snag
    raised handle           652 x 432 x 273 mm   use a tub: a strap or a handle could snag
    ball                    350 x 349 x 353 mm   use a tub: it could roll
    duffel                  701 x 352 x 353 mm   use a tub: it could roll
    purse                   222 x 142 x 73 mm    use a tub: it's too small
    ski bag                 1451 x 224 x 154 mm  carry by hand: it's too long
    long, with a black end  620 x 432 x 264 mm   carry by hand: part of it may be unseen
    half out of view        432 x 427 x 264 mm   carry by hand: it runs out of the sensors' view
    all black               -                    carry by hand: nothing solid was seen

## How it works
1. Vector loops move each point into the belt's frame, and mask out the belt, the rails and the
   fixtures. The rest are marked on a height map of 10 mm cells.
2. The body is whatever is at least about 90 mm wide on that map, and doesn't lie flat on the belt
   beside something higher. Other points are stragglers, or specks if they have no more company than
   the scan's dust would. If the scan shows noise just above the belt's mask, the points that low
   are judged apart, against that noise.
3. Only the corners of the body's convex hull can touch a box. A vector loop turns them through
   1,024 headings, in exact integers, to find the box with the least floor area. The trunk's box is
   at the same heading.
4. Patches where neither bag nor belt was seen count as places where the bag may go on, if they come
   within 100 mm of it, and aren't a fixture's doing.

## Speed
A large scan is shared among up to four cores, and the answers are the same on any number. Pass
each sensor's points in one call, since a batch of under 32,768 stays on one core.

bench/check_in.stet times 1,000 bags, each of 1.2 million points from four VGA cameras. On a virtual
machine with four AMD EPYC cores, a bag takes this long from points to decision:

| Cores | AVX-512 | AVX2 |
|-|-|-|
| 4 | 0.6 ms | 0.8 ms |
| 1 | 1.1 ms | 1.7 ms |

Counting the belt's points, to tell fine rays from coarse ones, had made the run about 17% slower on
one core with AVX-512. **Most of that is won back, but not all:** side by side on a noisy machine,
it took 1.05 s before counting, 1.22 s at first and 1.10 s now. On four cores, or with AVX2, it's as
fast as it was before counting.

Slicing a bag for its roundness, and the larger octagon for straps, have since added about 1% on one
core.

Those times are for `inspect`. `inspect_each` takes about 2 ms for two bags in as many points, where
`inspect` takes about 0.3 ms for one.

They're also for a belt with no fixtures. One fixture makes `add` take about a third longer, and
eight make it take three times as long.

The run needs about 6 MB beyond the sensors' points. If other work keeps taking the cores away,
`STET_CORES=1` can be faster. bench/main.stet times other sizes and unusual inputs.

## What's proved
These hold for every call that returns, and for the tuned code itself. A *spot* is a point that
`add` kept, once it has been moved into the belt's frame and rounded. The claims are in
bagride.stet, and on `Scan` and `Measurement`. Their lemmas are in core/proofs/.

**The proofs are about the spots, and not the real bag.** A bag's size leaves out any part that's
black, hidden, or inside a fixture's box or a rail's mask. So the real bag may be larger than its
box, or than the tub that it's sent to.

**The boxes**
- `box` and `overall_box`, whose faces are at whole millimeters, contain every spot of the body,
  with an eighth of a millimeter to spare. `overall_box` contains every straggler too.
- If a bag rides the belt, both boxes are within the size limits, and no straggler reaches more than
  `max_reach` past the body's box. If it gets a tub, its body's box fits the tub.

**No point is lost**
- `add` keeps every point that returned, is in the scanned space, and is outside the fixtures' boxes
  and the masks of the belt and the rails. Within half a millimeter of a mask or the space's edge,
  that's only tested.
- No spot is in a fixture's box, or on its face.
- If there's a measurement, each spot is exactly one of body, a straggler or a speck that's counted
  in `speck_count`. If there's none, the bag goes by hand.

**Order**
- Two scans of one belt with the same points get the same decision, findings, `box` and
  `overall_box`, whatever the order of the points and sensors, and however they're split among
  calls.

**A bag that's seen to be oversized doesn't ride**
- If a bag rides, the spots outside its overall box are scattered: none has 8 of them within 20 mm
  along each axis, itself included. If the scan has under 50 specks, none has 3. So a part that's
  seen more thinly than that may stick out.
- If a bag rides under coarse rays, with under 50 spots outside its overall box, it's within the
  size limits even with those that are under 40 mm from that box. Telling coarse rays from fine ones
  is only tested.
- In a scan that shows noise, both rules leave out the spots within 1.5 times the clearance of the
  belt or a rail's top. Outside the box, none of those has 16 of its own kind within 20 mm.

**A poorly seen bag doesn't ride**
- If a bag rides, its body and stragglers aren't in the outermost cells of the scanned area or
  within 20 mm of the ceiling, and at most `max_speck_percent` of the spots are specks.
- If a bag rides, `possible_box` covers each dark patch that touches its body or a straggler. That
  box is within the size limits, and at most `max_reach` past the overall box. Here a dark patch is
  made of squares of three cells by three, with no spot and no point that was taken for belt or
  rail.
- That proof follows a patch beneath an overhead box, whatever the bag's height. It stops where the
  patch goes beneath a box that isn't overhead, or comes within three cells of the scanned area's
  edge.
- A bag rides exactly when its findings say that it's well seen, in one piece, within the size
  limits and unlikely to jam. Its roundness, its pieces, its wide straps and the percent that was
  seen are only tested, so it isn't proved that a round bag never rides.

**Bag by bag**
- Each report after the first has a gap of at least 100 mm, from its end to the start of the one
  ahead, and one that rides has at least `min_gap`. A report's start and end take in its
  body and stragglers. So a bag that rides is at least `min_gap` behind the body and stragglers of
  the one ahead. **The gap behind a black or hidden bag, or such a part of one, is only tested.**
- Each spot is on the side of exactly one report. If there's no report, the spots are scattered:
  none has 8 within 20 mm along each axis, or 16 for those that could be noise.
- The rules above on boxes, lost points, oversized bags and poorly seen ones hold for each bag, on
  its own side of the cuts. But a bag with good findings needn't ride, and one with no measurement
  may wait.
- A lone report whose start and end are inside the scan has the decision and measurement that
  `inspect` gives, unless a dark patch was found that's large enough to be a bag. Even then it has
  the same body, stragglers, `box` and `overall_box`. `inspect` never says `wait`.
- The order of the points changes no report's decision, start, end, gap, findings, `box` or
  `overall_box`, nor how many there are.

The proofs assume that work on several cores has the result that it would on one. REVIEWS.md has
cases where a rule that's only tested was seen to fail.

## What's only tested
- That a pose moves a point to the right place, and that the eighth of a millimeter covers the
  rounding. So the proofs above are about spots, and not the points before they're rounded.
- That the belt and the rails are masked out, and which cell each of their points is counted in.
- Which spots are body, which of its parts are straps, finding the snuggest heading, a bag's
  roundness, its number of pieces, the percent of it that was seen, the dark patches that are near
  it but don't touch it, the allowance for a rail's mask, and which reason is given. Tests compare
  whole measurements with those of a plain version, in core/plain.tests.
- That the belt beneath a fixture's box is no dark patch, so that an empty belt gives no reports,
  that a patch beneath an overhead box counts if it goes on outside, and the allowance for a bag
  that lies against a box.
- That black rails are no dark patch.
- Bag by bag, which dark patches are large enough to be a bag, and that one counts against the bag
  beside it.
- Whether the rays around a bag are fine, and that a speck is then only dust.
- That an ordinary suitcase rides, and that a round bag or a trailing strap doesn't. Tests check the
  decisions on random made-up bags whose true shapes are known, including oversized ones. The 99 in
  100 is tested on made-up sensors, whose noise is normally distributed.
- Bag by bag, where the clear strips and the cuts are, which stretches are bags, which ends they
  reach, and that a start and an end take in the dark patches and a bag with nothing solid. So the
  true gap behind a black bag is only tested. Tests compare whole streams with a plain version, in
  core/plain_streams.tests, and check that good suitcases ride in one.
- That the answers are the same on any number of cores, and with or without AVX-512.
  test/check_in.sh and test/fixtures.sh run the built code in each way.
- That every call returns, and no input causes a panic. Indexes and sums that aren't proved are
  checked at run time.

It has never been tried on real sensors.

## What it can't see
- Anything within `Belt.clearance` (6 mm) of the belt or a rail, such as a strap that lies perfectly
  flat.
- Anything inside a fixture's box, or black or hidden where a box that isn't overhead excuses the
  belt. Nor can it see a black or hidden thing that's wholly beneath an overhead box, and touches no
  bag.
- A part that returns no light, if it's under about 40 mm across, or the sensors see the belt all
  the way under it or for 100 mm between it and the rest. Nor can it see one that's over a black
  rail, unless its patch touches the bag.
- The part of a black bag that lies over a rail. That doesn't count toward its 150 mm.
- How tall a dark patch is. A small one on a lid is allowed, up to `min_seen_percent`, and **it may
  hide something tall**, such as a black post. If your site won't take that risk, set that limit
  to 100.
- What falls between the rays. A bag that's oversized by less than their spacing may ride, so take
  that much off `Limits.largest` if it matters. Use rays at most 20 mm apart. At 30 mm, about 1
  plain suitcase in 5 doesn't ride, and a roll or a short strap sometimes does.
- A part that's seen so thinly that it looks like dust. That takes fewer than 3 points off the body
  in a 60 mm cube in clean air, and fewer than 8 in the thickest dust. Under coarse rays in clean
  air, those within 40 mm of the bag still count toward its possible size.
- In a scan that shows noise, a part that's both low and faint. Its points within 1.5 times the
  clearance (9 mm) of the belt or a rail's top may not count, unless a 60 mm cube has 16 of them. A
  scan shows noise if it has 10 or more lone points that near to the belt. NOTES.md has the details.
- A short strap in the air. Its root counts as body, so one that trails less than about 120 mm may
  be taken for a grip, or 140 mm if it's over 75 mm wide, or 170 mm if several span over 120 mm.
- A strap in the air that's 75 mm wide or more, or two within 30 mm of each other, on a bag that's
  under 300 mm wide. Arms that are under about 200 mm across don't count toward a bag's width.
- Straps in the air that span over 200 mm, with gaps of under about 30 mm between them, or a wide
  strap that ends in something that wide, such as a pouch. That's more of the trunk.
- A strap that stays near the faces of the box, such as one in the corner of the box around an
  upright drum that's over 600 mm wide.
