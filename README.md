# Can This Bag Ride
`bagride` is a Stet package. It takes the points from calibrated depth sensors above a conveyor,
measures the bag, and says whether it can ride the belt, needs a tub or must go by hand, and why.

## Using it
Add it to your program with `stet add PATH_TO_THIS_FOLDER airport/bagride`.

```stet
import airport/bagride { Belt, Limits, Point, Pose, Scan }

fn main() {
  // This sensor is 2 m above the middle of the belt, and looks straight down.
  pose = Pose.new([[1.0, 0.0, 0.0], [0.0, -1.0, 0.0], [0.0, 0.0, -1.0]], [0.0, 0.0, 2000.0])

  // These stand in for its points: a lid 250 mm high, with the belt all around it.
  var points = List<Point>()
  for x in -800..800 by 5 {
    for y in -530..530 by 5 {
      is_lid = x.abs() <= 300 and y.abs() <= 200
      points.push(Point { x: F32(x), y: F32(y), z: if is_lid { 1750.0 } else { 2000.0 } })
    }
  }

  var scan = Scan.new(Belt { length: 1600, width: 1000 })
  scan.add(pose, points)  // Call this once for each sensor.

  report = bagride.inspect(scan, Limits {})
  Console.print("{report.decision}")  // ride the belt: it's a good size and shape
  if report.measurement is some(bag) {
    Console.print("{bag.box.dimensions()}")  // 602 x 402 x 251 mm
  }
}
```

Lengths are in millimeters. In the belt's frame, x runs along the belt, y across it and z up, from
the middle of the scanned stretch. **Pass every point, including the belt's.** A bag only counts as
well seen if the belt was seen all around it.

| Name | What it is |
|-|-|
| `Pose` | A sensor's rotation and position. `Pose.new` fails if the rotation isn't rigid. |
| `Belt` | The size of the scanned stretch and its rails, and how much noise to allow for. |
| `Limits` | Your site's sizes and thresholds. The defaults are guesses, so set your own. |
| `report.decision` | A `handling`, which is `:belt`, `:tub` or `:by_hand`, and a `reason`. |
| `report.measurement` | The `body` points and their `box`, the `stragglers`, an `overall_box` around both, and the `findings` that the decision rests on. Its points are in eighths of a millimeter. It's none if nothing solid was seen. |

The first row that applies decides. The numbers are the defaults.

| The bag | Handling | Reason |
|-|-|-|
| Has nothing solid | by hand | `no_body` |
| Has a body over 900 x 700 x 500 | by hand | `too_long`, `too_wide`, `too_tall` |
| Reaches an end of the scan, a rail's outer edge or the ceiling | by hand | `cut_off` |
| Has over 5% of its points in specks | by hand | `too_noisy` |
| Is under 90% seen, or has an unseen area that reaches over 60 past it | by hand | `partly_unseen` |
| Is in several pieces | by hand | `several_pieces` |
| Has something thin that reaches over 600 | by hand | `long_straggler` |
| Has something thin that reaches over 60, is round, or is under 250 x 150 x 50 | tub, or by hand if the body is over 800 x 550 x 450 | `straggler`, `round`, `too_small` |
| Is oversized with its wheels and grips | by hand | `too_long`, `too_wide`, `too_tall` |
| Would be oversized if the unseen areas beside it were bag | by hand | `partly_unseen` |
| Is anything else | belt | `fits` |

## The demo
`stet build demo/main.stet -o tmp/demo && tmp/demo` scans made-up bags with four made-up sensors.
Your own tests can use those too, from the `made_up` module.

    suitcase                652 x 432 x 264 mm   ride the belt: it's a good size and shape
    suitcase, askew         652 x 433 x 264 mm   ride the belt: it's a good size and shape
    trailing strap          659 x 432 x 264 mm   use a tub: a strap or a handle could snag
    raised handle           652 x 432 x 273 mm   use a tub: a strap or a handle could snag
    ball                    350 x 349 x 353 mm   use a tub: it could roll
    duffel                  701 x 352 x 353 mm   use a tub: it could roll
    purse                   222 x 142 x 73 mm    use a tub: it's too small
    ski bag                 1451 x 224 x 154 mm  carry by hand: it's too long
    long, with a black end  620 x 432 x 264 mm   carry by hand: part of it may be unseen
    half out of view        432 x 427 x 264 mm   carry by hand: it runs out of the sensors' view
    all black               -                    carry by hand: nothing solid was seen

## How it works
1. Vector loops move each point into the belt's frame, and mask out the belt and the rails. The
   rest are marked on a height map of 10 mm cells.
2. The body is whatever is at least about 90 mm wide on that map. Other points are stragglers, or
   specks if they're alone.
3. Only the corners of the body's convex hull can touch a box. A vector loop turns them through
   1,024 headings, in exact integers, to find the box with the least floor area.
4. Patches beside the bag where neither bag nor belt was seen count as places where it may go on.

## Speed
A large scan is shared among up to four cores, and the answers are the same on any number. Pass
each sensor's points in one call, since a batch of under 32,768 stays on one core.

bench/check_in.stet times 1,000 bags, each of 1.2 million points from four VGA cameras. On a virtual
machine with four AMD EPYC cores, a bag takes this long from points to decision:

| Cores | AVX-512 | AVX2 |
|-|-|-|
| 4 | 0.6 ms | 0.8 ms |
| 1 | 1.1 ms | 1.7 ms |

The run needs about 6 MB beyond the sensors' points. If other work keeps taking the cores away,
`STET_CORES=1` can be faster. bench/main.stet times other sizes and unusual inputs.

## What's proved
These hold for every call that returns.
- The overall box, whose faces are at whole millimeters, contains every straggler, with an eighth
  of a millimeter to spare.
- If a bag rides the belt, its body's box and its overall box are both within the size limits. If
  it gets a tub, its body's box fits the tub.
- A bag rides exactly when its findings say that it's well seen, in one piece, within the size
  limits and unlikely to jam. So one that's found to be poorly seen never rides. A scan with no
  measurement goes by hand.

## What's only tested
- That both boxes contain every point accepted as body, which depends on finding the hull. It's
  stated in two `tested` claims, on `Measurement` and `inspect`.
- The order of the points and sensors never changes the decision, the boxes or the findings. Each
  step only counts points or takes their least or greatest, and tests shuffle random scans.
- Moving and masking the points, and that the eighth of a millimeter covers their rounding.
- Telling body, stragglers and specks apart, finding the snuggest heading, working out how round
  and how well seen a bag is, and which reason is given. Tests compare whole measurements with
  those of a plain version, in core/plain.tests, and check the decisions on random made-up bags
  whose true shapes are known.
- That the answers are the same on any number of cores, and with or without AVX-512.
  test/check_in.sh runs the built code in each way.
- That no input causes a panic. Indexes and sums that aren't proved are checked at run time.

It has never been tried on real sensors.

## What it can't see
- Anything within `Belt.clearance` (6 mm) of the belt, such as a strap that lies perfectly flat.
- A part that returns no light, if it's under about 40 mm across or the sensors see the belt all
  the way under it. It also can't tell how tall a dark patch is, which `min_seen_percent` limits.
