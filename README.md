# Can This Bag Ride
Baggage belts jam on round bags, long parcels and trailing straps. `bagride` is a Stet package that
takes the points from calibrated depth sensors above a conveyor, and measures the bag. It says
whether the bag can ride the belt, needs a tub or must go by hand, and why. It takes about a
millisecond for a bag, and can also judge each of several bags that follow one another.

It's proved that the reported box contains every point that was taken for the bag's body, that a
bag never rides if it's measured as oversized or found to be poorly seen, and that the order of the
points never changes the decision. Telling that a bag is round or trails a strap is only tested.
**The package has never been tried on real sensors,** so read its [limits](#limits) before you rely
on it.

## Inspecting a bag
Add the package to your program with `stet add PATH_TO_THIS_FOLDER airport/bagride`. Then put this
in src/main.stet, and run it with `stet run src/main.stet`.

```stet
import airport/bagride { Belt, Limits, Point, Pose, Scan }

fn main() {
  // This sensor is 2 m above the middle of the belt, and looks straight down.
  pose = Pose.new([[1.0, 0.0, 0.0], [0.0, -1.0, 0.0], [0.0, 0.0, -1.0]], [0.0, 0.0, 2000.0])

  // These stand in for its points: a lid 250 mm high, with the belt all around it.
  var points = List<Point>()
  for x in -800..800 by 5 {
    for y in -530..530 by 5 {
      is_lid = x.abs() <= 300 and y.abs() <= 200
      points.push(Point { x: F32(x), y: F32(y), z: if is_lid { 1750.0 } else { 2000.0 } })
    }
  }

  var scan = Scan.new(Belt { length: 1600, width: 1000 })
  scan.add(pose, points)  // Call this once for each sensor.

  report = bagride.inspect(scan, Limits {})
  Console.print("{report.decision}")  // ride the belt: it's a good size and shape
  if report.measurement is some(bag) {
    Console.print("{bag.box.dimensions()}")  // 602 x 402 x 251 mm
  }
}
```

Lengths are in millimeters. In the belt's frame, x runs along the belt, y across it and z up, from
the middle of the scanned stretch. A `Pose` is a sensor's rotation and position in that frame.
`Pose.new` fails if the rotation isn't rigid, though it may be mirrored. A `Belt` describes the
scanned stretch and its rails, and `Limits` holds your site's sizes and thresholds. The defaults of
both are guesses, so set your own.

**Pass every point, including the belt's.** A black part returns no light, so a bag only counts as
well seen if the belt was seen all around it.

## Reading the report
`Scan.add` masks out the points that are within `Belt.clearance` of the belt or a rail. Each point
that it keeps is a *spot*, whose coordinates are rounded to eighths of a millimeter. The spots are
mapped from above in *cells* of 10 mm, and each is one of three kinds:
- The *body* is the solid part of the bag, which is whatever is at least about 90 mm wide.
- A *straggler* is a spot on something thinner, such as a strap, a handle or a pole.
- A *speck* is a spot with so few others near it that it's taken for dust or noise.

A *dark patch* is an area where neither the bag nor the belt was seen. One that touches the bag or
comes within 100 mm of it is an *unseen area*, where the bag may go on. A scan's rays are *fine* if
they're as dense as one sensor's at 5 mm apart, and *coarse* if they're as sparse as four sensors'
at 12 mm. Coarse rays may meet a wheel only once or twice, so under those a speck may be bag. A scan
*shows noise* if it has 10 or more lone spots just above the belt's mask.

`report.measurement` is none if nothing solid was seen. Otherwise it has the `body` and a snug `box`
around it, the `stragglers` and an `overall_box` around both, and a `possible_box` that also covers
wherever more of the bag could be. It also has the `speck_count`, and the `findings` that the
decision rests on.

`report.decision` has a `handling`, which is `:belt`, `:tub` or `:by_hand`, and a `reason`. The
first row that applies decides, and the numbers are the default limits.

| The bag | Handling | Reason |
|-|-|-|
| Has nothing solid | by hand | `no_body` |
| Has a body over 900 x 700 x 500 | by hand | `too_long`, `too_wide`, `too_tall` |
| Reaches an end of the scan, a rail's outer edge or the ceiling | by hand | `cut_off` |
| Has over 5% of its spots in specks | by hand | `too_noisy` |
| Is under 90% seen, or has an unseen area that reaches over 60 past it | by hand | `partly_unseen` |
| Is in several pieces | by hand | `several_pieces` |
| Has a strap or something thin that reaches over 600 | by hand | `long_straggler` |
| Has a strap or something thin that reaches over 60, is round, or is under 250 x 150 x 50 | tub, or by hand if the body is over 800 x 550 x 450 | `straggler`, `round`, `too_small` |
| Is oversized with its wheels and grips | by hand | `too_long`, `too_wide`, `too_tall` |
| Would be oversized if its unseen areas were bag, or under coarse rays in clean air the specks within 40 | by hand | `partly_unseen` |
| Is anything else | belt | `fits` |

A bag is round if its `roundness` is over 65, where a carton's is 0 and a ball's or a roll's is 100.
On a bag that's at least 300 mm wide, whatever sticks out sideways and spans at most 200 mm is a
strap, even if it's wide enough to be body. NOTES.md has the finer rules behind all of this.

## Bag by bag
`inspect` takes all that's in view for one bag. Where bags follow one another, call `inspect_each`.
The belt runs toward +x, and the reports come front first. This example gets its scan from the
`made_up` module, whose bags and sensors your own tests can use too.

```stet
import airport/bagride { Belt, Limits }
import airport/bagride/made_up { Rig, Solid }

fn main() {
  // These stand in for your sensors' scan of three cabin cases. The last is partly out of view.
  cabin_case = Solid { length: 550.0, width: 380.0, height: 220.0, radius: 30.0 }
  rig = Rig { belt: Belt { length: 2400 }, spacing: 5.0 }
  scan = rig.scan([700.0, -50.0, -1200.0].map(x => Solid { ..cabin_case, x }))

  for report in bagride.inspect_each(scan, Limits { min_gap: 300 }) {
    behind = if report.gap is some(gap) { "{gap} mm behind" } else { "first" }
    Console.print("{report.start} to {report.end}, {behind}: {report.decision}")
  }
}
```

It prints this:

    422 to 976, first: ride the belt: it's a good size and shape
    -327 to 227, 195 mm behind: hold it and scan again: it's too close to the bag ahead
    -1200 to -922, 595 mm behind: hold it and scan again: it's still coming into view

A *clear strip* runs right across the belt, with no body, straggler or dark patch in it. One of
130 mm always divides the scan, and one under 100 mm never does. A stretch between strips is a bag
if it has something solid, a dark patch of 150 mm both along and across the belt, or a straggler at
an end of the scan. A *cut* is made between each two bags, and each is measured on its own side of
the cuts. With no bag, a clear belt gives no reports, and any other gives one, as `no_body`.

Besides its `decision` and `measurement`, each report has the bag's `start` and `end` along x, its
`gap` to the bag ahead, and its `side` of the cuts. The first row that applies decides, and `wait`
means to hold the bag and scan it again.

| The bag | Handling | Reason |
|-|-|-|
| Has a body over 900 x 700 x 500 | by hand | `too_long`, `too_wide`, `too_tall` |
| Reaches the -x end, and not the other | wait | `arriving` |
| Reaches the +x end, and not the other. Ignore it if you've already judged it | by hand | `leaving` |
| Reaches both ends | by hand | `no_body`, `cut_off` |
| Would ride by the table above, but has a gap under `min_gap`, which is 300 | wait | `too_close` |
| Is anything else | as above | as above |

A dark patch that's large enough to be a bag is an unseen area of the bag in its stretch, however
far to the side it is. So a suitcase with a black case beside it goes by hand, though `inspect` may
let it ride.

## Setting up a belt
Use rays that are at most 20 mm apart. The rails may be any width, and may be black.

### The clearance
Scan the empty belt, and find the standard deviation of your noisiest sensor's depth. **Set
`Belt.clearance` to at least three times that.** The default of 6 mm covers 2 mm of noise. Then at
least 99 plain suitcases in 100 ride, under four sensors whose rays are 2.7 mm or more apart. For
finer sensors, down to 0.7 mm, use four times the noise.

If the clearance is too small, the belt's noise looks like part of the bag, and plain suitcases get
a tub or go by hand. If it's larger than you need, more low straps are missed.

### Fixtures
Whatever is always in view would be taken for bag, such as a photo eye's bracket, a side guide or an
overhead bar. List up to eight of those *fixtures* in `Belt.fixtures`, each by a box in the belt's
frame. What's seen inside a box is ignored, and so is the belt that's hidden straight beneath it.
Any other shadow still counts.

```stet
import airport/bagride { Belt, Fixture, Span }
import airport/bagride/made_up { Rig, Solid }

fn main() {
  // The bracket is at x = 570 to 630, y = 440 to 520 and z = 100 to 160. Its box is 10 mm larger.
  box = Fixture {
    x: Span { low: 560, high: 640 },
    y: Span { low: 430, high: 530 },
    z: Span { low: 90, high: 170 },
  }

  // These stand in for your sensors' scans of that belt.
  rig = Rig { belt: Belt { fixtures: [box] }, spacing: 5.0 }
  bracket = Solid { length: 60.0, width: 80.0, height: 60.0, x: 600.0, y: 480.0, lift: 100.0 }
  suitcase = Solid { length: 700.0, width: 460.0, height: 280.0, radius: 35.0 }

  Console.print("{bagride.inspect_each(rig.scan([bracket])).size} reports")  // 0 reports

  report = bagride.inspect(rig.scan([bracket, suitcase]))
  Console.print("{report.decision}")  // ride the belt: it's a good size and shape
}
```

A box is *overhead* if its underside is more than the clearance above the belt. Part of a bag could
be under it, so unseen belt beneath an overhead box still counts if it touches a bag, or is part of
a dark patch that goes on outside the box.

1. Find the fixture's least and greatest x, y and z. You can read them off `spots` in a scan of the
   empty belt, in eighths of a millimeter.
2. Add 10 mm on every side, or your clearance if that's more, so that its noise is inside too. **A
   box that's over 20 mm larger than its fixture may let an oversized bag ride.**
3. Scan the empty belt with the box listed. If `inspect_each` gives a report, some of the fixture is
   outside the box, or it casts a shadow that no sensor sees into. Widen an overhead box until it's
   above that shadow. For a low fixture, add a flat box around the shadow, from z = -1 to 1. **A
   widened box or a flat one may hide a black bag, or a bag's black end,** so keep them small.
4. Keep each box out of the bags' way, since any part of a bag that's inside it isn't seen. So don't
   list a curtain that bags pass through.
5. Where no part of a bag can get beneath the fixture, not even a strap, you can draw its box down
   to the belt. Then its shadow counts against no bag.

## What's proved
These hold for every call that returns, and for the tuned code itself. They assume that work on
several cores has the result that it would on one. **The proofs are about the spots, and not the
real bag,** which may have parts that are black, hidden or masked out.

**The boxes**
- `box` and `overall_box`, whose faces are at whole millimeters, contain every spot of the body,
  with an eighth of a millimeter to spare. `overall_box` contains every straggler too.
- If a bag rides, both boxes are within the size limits, and no straggler reaches more than
  `max_reach` past the body's box. If it gets a tub, its body's box fits the tub.

**The points**
- `add` keeps every point that returned, is in the scanned space, and is outside the fixtures' boxes
  and the masks, by half a millimeter for the masks and the space. No spot is in a fixture's box.
- If there's a measurement, each spot is exactly one of body, a straggler or a counted speck. If
  there's none, the bag goes by hand.
- Two scans of one belt with the same points get the same decision, findings, `box` and
  `overall_box`, whatever the order of the points and sensors, and however they're split among
  calls.

**A bag that's seen to be oversized doesn't ride**
- If a bag rides, the spots outside its overall box are scattered: none has 8 of them within 20 mm
  along each axis, itself included. If the scan has under 50 specks, none has 3.
- If a bag rides under rays that were found to be coarse, with under 50 spots outside its overall
  box, it's within the size limits even with those that are under 40 mm from that box.
- In a scan that shows noise, both rules leave out the spots within 1.5 times the clearance of the
  belt or a rail's top. Outside the box, none of those has 16 of its own kind within 20 mm.

**A poorly seen bag doesn't ride**
- If a bag rides, its body and stragglers aren't in the outermost cells of the scanned area or
  within 20 mm of the ceiling, and at most `max_speck_percent` of the spots are specks.
- If a bag rides, `possible_box` covers each dark patch that touches its body or a straggler, is
  within the size limits, and is at most `max_reach` past the overall box. Here a patch is made of
  blank squares of three cells by three. The proof follows one beneath an overhead box, and stops at
  any other box, or within three cells of the scanned area's edge.
- A bag rides exactly when its findings say that it's well seen, in one piece, within the size
  limits and unlikely to jam.

**Bag by bag**
- Each report after the first has a gap of at least 100 mm. A bag that rides is at least `min_gap`
  behind the report ahead, whose start and end take in its body and stragglers.
- Each spot is on the side of exactly one report. If there's no report, the spots are scattered:
  none has 8 within 20 mm along each axis, or 16 for those that could be noise.
- The rules above hold for each bag, on its own side of the cuts. But a bag with good findings
  needn't ride, and one with no measurement may wait. The order of the points doesn't change the
  reports' number, starts, ends or gaps either.
- A lone report whose start and end are inside the scan has the decision and measurement that
  `inspect` gives, unless a dark patch was found that's large enough to be a bag. Even then it has
  the same body, stragglers, `box` and `overall_box`. `inspect` never says `wait`.

## What's only tested
The tests scan random made-up bags of known shape, with normally distributed noise, and compare
whole measurements and streams with those of a slow, plain version. Only they check these:
- An ordinary suitcase rides, and a round bag or one with a trailing strap doesn't.
- A pose moves a point to the right place, an eighth of a millimeter covers the rounding, and the
  belt and the rails are masked out and mapped.
- The right spots are taken for body, and the snuggest heading is found. So are a bag's wide straps,
  its roundness, its pieces, the percent that was seen, the dark patches that don't touch it,
  whether its rays are fine, how far it may go into a rail's mask or a box, and the reason to give.
- Black rails and the belt beneath a box are no dark patch, but a patch beneath an overhead box
  counts if it goes on outside.
- Bag by bag, the strips and the cuts are in the right places, the right stretches and dark patches
  are taken for bags, and the ends that they reach are found. So **the gap behind a black or hidden
  bag, or such a part of one, is only tested.**
- The answers are the same on any number of cores, and with or without AVX-512.
- Every call returns, and no input causes a panic.

## Limits
**A bag may ride with a part that the sensors miss.**
- Nothing is seen within the clearance of the belt or a rail, such as a strap that lies perfectly
  flat. Two ends that are joined only by such a strap are judged as two bags.
- A bag that's oversized by less than the rays' spacing may ride, so take that much off
  `Limits.largest` if it matters. With rays 30 mm apart, a roll or a short strap sometimes rides,
  and about 1 plain suitcase in 5 doesn't.
- A part looks like dust if it has under 3 spots in a 60 mm cube, or under 8 in the thickest dust.
  In a scan that shows noise, one within 1.5 times the clearance of the belt or a rail may need 16.
- A black part is missed if it's under about 40 mm across, or if the belt is seen all the way under
  it or for 100 mm between it and the rest. So is one over a black rail, unless its patch touches
  the bag.
- A small dark patch on a lid is allowed, and may hide something tall, such as a black post. If your
  site won't take that risk, set `min_seen_percent` to 100.
- A close-up of the body lowers the share of specks, so a scan that was too noisy may ride with one.

**A fixture's box may hide part of a bag.**
- A bag is taken to reach only 20 mm into a box. So one that's over 20 mm larger than its fixture,
  as a clearance over 20 mm calls for, may let an oversized bag or a thin roll ride.
- A black or hidden thing is missed beneath a box that isn't overhead, such as a flat one. It's also
  missed if it's wholly beneath an overhead box and touches no bag. So a widened overhead box or a
  flat one may hide a black bag, or a bag's black end.

**Some straps and rolls may ride.**
- A strap in the air may be taken for a grip if it trails less than about 120 mm, or 140 mm if it's
  over 75 mm wide, or 170 mm if several span over 120 mm.
- On a bag under 300 mm wide, a strap in the air is missed if it's 75 mm wide or more, or is within
  30 mm of another. On any bag, so are straps that span over 200 mm with gaps of under about 30 mm,
  and a wide strap that ends in something that wide, such as a pouch.
- A strap may ride if it stays near the box's faces, as it does alongside the bag, or in the corner
  of the box around an upright drum that's over 600 mm wide.
- A roll may ride if something such as a stiff strap is on its shoulder along more than half of its
  length, or if its parts make its box more than twice as wide as it's high. Now and then, so may
  one under 300 mm long whose grips leave little but its ends bare.

**A tub only has to fit the body that was seen.** A bag against a guide may get a tub that it's a
little too wide for. Nor need a tub fit a black side or a stiff pole.

**Bags may be taken for one, or ride too close.**
- Two bags are one if they lie side by side, are under about 115 mm apart along the belt, or are
  joined by a strap, a dark part, a shadow or, now and then, dust or noise. Two small ones that
  touch may ride as one.
- A bag may ride too close behind a short black case with a light strap around it, a round black bag
  or a narrow black parcel. A black bag isn't one until 150 mm of it are in view both ways, between
  the rails, and its patch may be a cell or more smaller than it is.
- A bag that has left the view doesn't count for the next one's gap. So with the default `min_gap`,
  a gap is only sure to be checked while 450 mm or more of the scan is ahead of the bag.

**A good bag may get a tub, wait or go by hand.**
- A large bag that's arriving askew may go by hand as `too_long`.
- A full pocket on a lid may look round, and so may a soft bag with a rail or a box close on both
  sides. A part up to about 250 mm wide may look like a strap, as may the body beside a large dark
  patch at the lid's edge.
- Frames that are added three times turn dust into stragglers.
- A bag may go by hand if it lies against a black rail, or within 100 mm of one that's only partly
  black, since that looks like its own black side hanging over the rail.
- Unseen belt beneath an overhead box, or its fixture's shadow outside it, may shorten a gap, join
  two bags or send one by hand, as it does a bag that's partly under a hood or slides along a shelf.
- A loose buckle goes with the bag on its side of the cut, which may be the wrong one.

## Speed
bench/check_in.stet times 1,000 bags, each of 1.2 million points from four VGA cameras. On a virtual
machine with four Intel Xeon cores, a bag takes about this long from points to `inspect`'s decision:

| Cores | AVX-512 | AVX2 |
|-|-|-|
| 4 | 0.8 ms | 1.0 ms |
| 1 | 2.0 ms | 2.5 ms |

Of that, `inspect` takes about 0.4 ms, where `inspect_each` takes about 2 ms for two bags. One
fixture makes `add` take about a quarter longer, and eight make it take nearly three times as long.
The run needs about 6 MB beyond the sensors' points.

Pass each sensor's points in one call, since a batch of under 32,768 stays on one core. If other
work keeps taking the cores away, `STET_CORES=1` can be faster.

## Working on the package
`stet build demo/main.stet -o tmp/demo && tmp/demo` scans some made-up bags, and prints this:

    suitcase                652 x 432 x 264 mm   ride the belt: it's a good size and shape
    suitcase, askew         652 x 433 x 264 mm   ride the belt: it's a good size and shape
    trailing strap          657 x 432 x 264 mm   use a tub: a strap or a handle could snag
    raised handle           652 x 432 x 273 mm   use a tub: a strap or a handle could snag
    ball                    350 x 349 x 353 mm   use a tub: it could roll
    duffel                  701 x 352 x 353 mm   use a tub: it could roll
    purse                   222 x 142 x 73 mm    use a tub: it's too small
    ski bag                 1451 x 224 x 154 mm  carry by hand: it's too long
    long, with a black end  620 x 432 x 264 mm   carry by hand: part of it may be unseen
    half out of view        432 x 427 x 264 mm   carry by hand: it runs out of the sensors' view
    all black               -                    carry by hand: nothing solid was seen

Start at bagride.stet, which has both inspections and their claims. The rest is in core/, with the
lemmas in core/proofs/.
1. `scans` and `sieves` move each point into the belt's frame in vector loops, and mask it.
2. `views` maps the spots and finds what's solid, and `parts` sorts the spots by that map.
3. `measurements` finds the boxes. It has `snug` try 1,024 headings, `trunks` find wide straps,
   `shapes` find the roundness, and `sight` find the unseen areas that `excuses` leaves.
4. `things`, `stretches` and `streams` tell bags apart, and `decisions` decides for each.

Check a change with `stet prove --thorough` and `stet test --thorough --scripts`. tests/ has a file
for each subject. core/plain.tests and core/plain_streams.tests are slow, plain versions that other
tests compare whole answers with, so never share their code with the rest.
