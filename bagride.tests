import ./made_up { Rig, Solid, placed }
import ./tests/helpers/scenes { identity_pose }
import ./tests/helpers/verdicts { verdict_of }

const suitcase = Solid { length: 650.0, width: 430.0, height: 260.0, radius: 35.0 }
const strap = Solid { length: 350.0, width: 30.0, height: 12.0, x: 480.0 }
const ball = Solid { length: 350.0, width: 350.0, height: 350.0, radius: 175.0 }

fn verdict(bag: [Solid], rig: Rig = Rig {}) -> (Handling, Reason) {
  verdict_of(inspect(rig.scan(bag)).decision)
}

// The verdict at each of a few headings.
fn turned(bag: [Solid]) -> (Handling, Reason) { verdict(placed(bag, each(0.0, 20.0, 185.0))) }

expect turned([suitcase]) == (:belt, :fits)
expect turned([suitcase, Solid { ..strap, x: 340.0, length: 40.0, height: 50.0 }]) == (:belt, :fits)

expect turned([suitcase, strap]) == (:tub, :straggler)
expect turned([suitcase, Solid { ..strap, width: 50.0 }]) == (:tub, :straggler)

expect turned([suitcase, Solid { ..strap, x: 0.0, lift: 260.0, height: 150.0 }])
  == (:tub, :straggler)

expect turned([ball]) == (:tub, :round)
expect turned([Solid { ..ball, length: 700.0 }]) == (:tub, :round)
expect turned([Solid { length: 200.0, width: 140.0, height: 60.0 }]) == (:tub, :too_small)

expect turned([Solid { ..suitcase, length: 1300.0 }]) == (:by_hand, :too_long)
expect turned([Solid { ..suitcase, length: 800.0, width: 720.0 }]) == (:by_hand, :too_wide)
expect turned([Solid { ..suitcase, height: 600.0 }]) == (:by_hand, :too_tall)
expect turned([Solid { ..ball, length: 870.0 }]) == (:by_hand, :round)

expect turned([Solid { ..ball, x: 250.0 }, Solid { ..ball, x: -250.0 }])
  == (:by_hand, :several_pieces)

test "a strap that lies on the belt is a straggler, even if it's wide or short" {
  (trailing, width) = each((200.0, 100.0), (80.0, 50.0))
  flat = Solid { ..strap, length: trailing, width, x: (suitcase.length + trailing) / 2.0 }
  expect turned([suitcase, flat]) == (:tub, :straggler)
}

test "fine sensors find a short, wide strap in the air, as coarse ones do" {
  tab = Solid { length: 100.0, width: 50.0, height: 12.0, x: 375.0, lift: 80.0 }
  rig = Rig { spacing: each(12.0, 2.7), dust: 0.0 }
  expect verdict(placed([suitcase, tab], each(40.0, 42.0, 44.0, 46.0)), rig) == (:tub, :straggler)
}

test "a parcel that's flat all over is still a body" {
  parcel = Solid { length: 400.0, width: 300.0, height: each(10.0, 25.0, 45.0) }
  expect turned([parcel]) == (:tub, :too_small)
}

test "a flap doesn't make a roll look flat" {
  roll = Solid { length: 600.0, width: 200.0, height: 200.0, radius: 100.0 }
  flap = Solid { length: 150.0, width: 230.0, height: 12.0, y: 115.0 }
  expect turned([roll, flap]) == (:tub, :straggler)
}

test "a rod that sticks out a long way goes by hand" {
  rod = Solid { length: 800.0, width: 20.0, height: 20.0, x: 700.0, lift: 150.0 }
  expect verdict(placed([suitcase, rod], 0.0, x: -400.0)) == (:by_hand, :long_straggler)
}

test "wheels count toward the size" {
  wheel = Solid { length: 50.0, width: 20.0, height: 50.0, x: 460.0 }
  expect verdict([Solid { ..suitcase, length: 870.0 }]) == (:belt, :fits)
  expect verdict([Solid { ..suitcase, length: 870.0 }, wheel]) == (:by_hand, :too_long)
}

test "nothing solid goes by hand" {
  expect verdict([]) == (:by_hand, :no_body)
  expect verdict([strap]) == (:by_hand, :no_body)
  expect verdict([Solid { ..suitcase, is_dark: true }]) == (:by_hand, :no_body)
  expect verdict([suitcase], Rig { spacing: 100.0 }) == (:by_hand, :no_body)
  expect inspect(Scan()).measurement is none
}

test "a poor view goes by hand" {
  dark_end = Solid { ..suitcase, length: 400.0, x: 450.0, is_dark: true }
  expect verdict([suitcase, dark_end]) == (:by_hand, :partly_unseen)
  expect verdict([Solid { ..suitcase, x: 600.0 }]) == (:by_hand, :cut_off)
  expect verdict([suitcase], Rig { dust: 0.03 }) == (:by_hand, :too_noisy)
  expect verdict([suitcase], Rig { belt: Belt { ceiling: 270 } }) == (:by_hand, :cut_off)
}

test "a bag with a dark, round part goes by hand, though the belt is seen between the two" {
  dark_ball = Solid { ..ball, x: (suitcase.length + ball.length) / 2.0, is_dark: true }
  bag = placed([suitcase, dark_ball], 60.0, x: -100.0, y: -100.0)
  expect verdict(bag) == (:by_hand, :partly_unseen)
}

test "a small dark patch may hide something tall, unless all of the bag has to be seen" {
  post = Solid { length: 110.0, width: 110.0, height: 400.0, lift: 260.0, is_dark: true }
  (rig, strict) =
    (Rig { spacing: each(5.0, 12.0), seed: each(0..5) }, Limits { min_seen_percent: 100 })
  expect verdict([suitcase, post], rig) == (:belt, :fits)
  expect inspect(rig.scan([suitcase, post]), strict).decision.reason == :partly_unseen
  expect inspect(rig.scan([suitcase]), strict).decision.reason == :fits
}

test "an upright drum isn't round" {
  drum = List.filled_by(24, k => Solid {
    length: 400.0,
    width: 52.0,
    height: 400.0,
    degrees: 7.5 * F64(k),
  })

  expect verdict(drum) == (:belt, :fits)
}

test "a strap that lies alongside the bag may ride" {
  expect verdict([suitcase, Solid { ..strap, x: 0.0, y: 245.0 }]) == (:belt, :fits)
}

test "a scan without the belt's points goes by hand" {
  var scan = Scan()
  for frame in Rig {}.frames([suitcase]) {
    scan.add(frame.pose, frame.points.filter(point => frame.pose.place(point).z > 100))
  }

  expect inspect(scan).decision.handling == :by_hand
}

test "the limits are the caller's" {
  limits = Limits { largest: Dimensions { length: 600, width: 600, height: 600 } }
  expect inspect(Rig {}.scan([suitcase]), limits).decision.reason == :too_long
}

test "a bag isn't shortened by what the rail's mask takes off it" {
  rig = Rig { belt: Belt { clearance: 20 } }
  crosswise = Solid {
    length: 910.0,
    width: 400.0,
    height: 90.0,
    degrees: 90.0,
    y: each(45.0, -45.0),
  }

  expect verdict([crosswise], rig) == (:by_hand, :partly_unseen)
  expect verdict([Solid { ..crosswise, length: 880.0, y: crosswise.y * 4.0 / 3.0 }], rig)
    == (:belt, :fits)
}

test "fine sensors see more dust, and can still tell it from a cord" {
  rig = Rig { spacing: 3.0, dust: 0.001 }
  expect verdict([suitcase], rig) == (:belt, :fits)
  expect verdict([suitcase, Solid { ..strap, width: 4.0 }], rig) == (:tub, :straggler)
}

test "a thin roll is still round in the dust that fine sensors see" {
  roll = Solid { length: 600.0, width: 150.0, height: 150.0, radius: 75.0 }
  rig = Rig { spacing: 2.7, dust: 0.002, seed: each(0..10) }
  expect verdict(placed([roll], 30.0), rig).0 != :belt
}

// Points in a level rectangle, in the belt's frame.
fn sheet(x: (Int, Int), y: (Int, Int), z: Int, spacing: Int) -> List<Point> {
  var points = List<Point>()
  for across in y.0..=y.1 by spacing {
    for along in x.0..=x.1 by spacing {
      points.push(Point { x: F32(along), y: F32(across), z: F32(z) })
    }
  }

  points
}

fn report_on(batches: [List<Point>]) -> Report {
  var scan = Scan()
  for points in batches { scan.add(identity_pose(), points) }
  inspect(scan)
}

fn verdict_on(batches: [List<Point>]) -> (Handling, Reason) {
  verdict_of(report_on(batches).decision)
}

fn lid(spacing: Int) -> List<Point> { sheet((-300, 300), (-200, 200), 250, spacing) }

fn bare_belt(spacing: Int) -> List<Point> { sheet((-800, 800), (-530, 530), 0, spacing) }

test "a wheel counts toward the size, even if only two rays meet it" {
  long_lid = sheet((-440, 440), (-200, 200), 250, 20)
  wheel = sheet((475, 475), (0, 20), 50, 20)
  expect verdict_on([bare_belt(20), long_lid]) == (:belt, :fits)
  expect verdict_on([bare_belt(20), long_lid, wheel]) == (:by_hand, :partly_unseen)

  close_up = sheet((-440, 440), (-200, 200), 250, 2)
  expect verdict_on([bare_belt(20), long_lid, wheel, close_up]) == (:by_hand, :partly_unseen)
}

test "two points by a bag are only dust if one sensor's rays are 5 mm apart, but not if 6" {
  (spacing, reason) = each((5, Reason.fits), (6, Reason.partly_unseen), (12, Reason.partly_unseen))
  long_lid = sheet((-440, 440), (-200, 200), 250, spacing)
  belt = bare_belt(spacing).filter(point => point.x.abs() > 440.0 or point.y.abs() > 200.0)
  expect verdict_on([belt, long_lid, sheet((475, 475), (0, 20), 50, 20)]).1 == reason
}

test "rays are only fine if they are around the bag, on every side of it" {
  bag = sheet((-440, 440), (-200, 200), 250, 5) + sheet((475, 475), (0, 20), 50, 20)
  expect verdict_on([bare_belt(20), bag, sheet((-550, 550), (-310, 310), 0, 5)]).1 == :fits

  elsewhere = each(sheet((-800, 440), (-530, 530), 0, 2), sheet((560, 800), (-530, 530), 0, 1))
  expect verdict_on([bare_belt(20), bag, elsewhere]).1 == :partly_unseen
}

test "a close-up of the lid doesn't turn a rod into specks" {
  (spacing, width) = each((10, 20), (10, 0), (20, 0))
  rod = sheet((300, 700), (0, width), 100, spacing)
  expect verdict_on([bare_belt(spacing), lid(spacing), rod]) == (:tub, :straggler)
  expect verdict_on([bare_belt(spacing), lid(spacing), rod, lid(1)]) == (:tub, :straggler)
  expect verdict_on([bare_belt(spacing), lid(spacing), lid(1)]) == (:belt, :fits)
}

test "a close-up of the lid doesn't leave a rod out of the overall box" {
  report = report_on([bare_belt(10), lid(10), sheet((300, 700), (-10, 10), 100, 10), lid(1)])
  expect report.decision == Decision { handling: :tub, reason: :straggler }
  expect report.measurement?.findings.overall
    == Dimensions { length: 1002, width: 402, height: 251 }
}

test "a close-up of the lid doesn't hide a rod in the thickest dust" {
  var dust = List<Point>()
  for z in 310..970 by 40 { dust.append(sheet((-700, 700), (-440, 440), z, 60)) }
  rod = sheet((300, 700), (0, 10), 100, 10)
  expect dust.size > 5000
  expect verdict_on([bare_belt(10), lid(1), dust, rod]) == (:tub, :straggler)
  expect verdict_on([bare_belt(10), lid(1), dust]) == (:belt, :fits)
}

const noise = sheet((-720, 720), (-400, 400), 7, 160)

test "a noisy belt doesn't hide a rod, a low strap or a cord in the air" {
  thin = each(
    sheet((300, 700), (-10, 10), 100, 10),
    sheet((300, 700), (-10, 10), 8, 10),
    sheet((300, 700), (0, 0), 10, 20),
  )

  body = lid(each(10, 1))
  expect verdict_on([bare_belt(10), noise, body, thin]) == (:tub, :straggler)
  expect verdict_on([bare_belt(10), noise, body]) == (:belt, :fits)
}

test "a cord that's as low and as faint as noise is found if the scan has no noise" {
  cord = sheet((300, 700), (0, 0), 8, 20)
  expect verdict_on([bare_belt(10), lid(each(10, 1)), cord]) == (:tub, :straggler)
}

test "a wide flap that's as low as the noise is a straggler, and counts toward the overall box" {
  report = report_on([bare_belt(10), noise, lid(10), sheet((300, 660), (-100, 100), 8, 10)])
  expect report.decision == Decision { handling: :tub, reason: :straggler }
  expect report.measurement?.findings.overall.length == 962
}

test "a close-up doesn't make up for a dark end, or for an end that's out of view" {
  lit_belt = bare_belt(10).filter(point => not (300.0 < point.x < 700.0 and point.y.abs() <= 20.0))
  beyond = sheet((300, 900), (-200, 200), 250, 10)
  spacing = each(10, 1)
  expect verdict_on([lit_belt, lid(spacing)]) == (:by_hand, :partly_unseen)

  near_end = lid(spacing).map(point => Point { ..point, x: point.x + 450.0 })
  expect verdict_on([bare_belt(10), near_end]) == (:belt, :fits)
  expect verdict_on([bare_belt(10), near_end, beyond]) == (:by_hand, :cut_off)
}
