import ../tests/helpers/scenes { identity_pose }
import ./poses { Point }

// The fringe of a scan that has these points, in the belt's frame.
fn fringe_for(points: [Point], belt: Belt = Belt {}) -> Fringe {
  var scan = Scan(belt)
  scan.add(identity_pose(), points)
  fringe_of(scan.heights(), belt)
}

fn line(count: Size, spacing: Int, z: F32) -> List<Point> {
  List.filled_by(count, k => Point { x: F32(k * spacing - 700), y: 0.0, z })
}

fn has_fringe(points: [Point]) -> Bool { fringe_for(points) != Fringe {} }

test "ten lonely points just above the belt's mask show noise" {
  expect has_fringe(line(10, 100, 9.0))
  expect not has_fringe(line(9, 100, 9.0))
  expect not has_fringe(line(10, 100, 9.125))
}

test "each ten lonely points raise the company that's needed, up to 16" {
  (count, needed) = each((10, 4), (19, 4), (20, 5), (129, 15), (130, 16), (150, 16))
  points = List.filled_by(count, k => Point {
    x: F32(k % 15 * 100 - 700),
    y: F32(k / 15 * 90 - 450),
    z: 7.0,
  })

  expect fringe_for(points).more_than_noise == needed
}

test "a low cord isn't noise, even if its points are two cells apart" {
  expect not has_fringe(line(60, each(1, 10, 20), 8.0))
}

test "the fringe is half a clearance thick, on the belt and on the rails" {
  fringe = fringe_for(line(10, 100, 12.0), Belt { clearance: 10 })
  (y, top) = each((0, 15), (489, 15), (490, 115), (-490, 115), (-529, 115))
  spot = Spot { x: 0, y: i16(8 * y), z: i16(8 * top) }
  expect fringe.has(spot) and not fringe.has(Spot { ..spot, z: spot.z + 1 })
}

const noisy = Fringe { belt_top: 72, rail_top: 872, belt_half_width: 3952, more_than_noise: 16 }
const low = Spot { x: 0, y: 0, z: 72 }
const high = Spot { x: 0, y: 0, z: 73 }

test "a spot in the fringe needs more company than noise has, however coarse the sensors" {
  body_like = each(0, 1000)
  expect noisy.without_specks(List.filled(16, low), body_like).size == 16
  expect noisy.without_specks(List.filled(15, low), body_like).is_empty()
  expect Fringe {}.without_specks(List.filled(3, low), body_like).size == 3
}

test "noise is no company for a speck above it" {
  expect noisy.without_specks(List.filled(15, low) + [high, high], 1000).is_empty()
}

test "noise doesn't count as dust" {
  noise = List.filled_by(5000, k => Spot { ..low, x: i16(k % 99 * 320), y: i16(k / 99 * 320) })
  expect noisy.without_specks(noise + [high, high, high], 1000) == [high, high, high]
}
