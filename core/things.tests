import ../made_up { Rig, Solid }
import ../tests/helpers/scenes { black_rails, fine_rig }

const block = Solid { length: 300.0, width: 200.0, height: 200.0 }

// Where the things of a kind start and end, taken together.
fn place_of(kind: Kind, scan: Scan) -> (Int, Int)? {
  spans = things_in(scan).filter(thing => thing.kind == kind).map(thing => thing.span)
  (try spans.map(span => span.low).min(), try spans.map(span => span.high).max())
}

test "a spot's span has a tick to spare, as a box does" (spot: Spot) {
  expect things_on(marks_of([spot]), :solid)
    == [Thing { kind: :solid, span: boxes.enclose([spot], boxes.Heading(0)).along }]
}

test "an empty belt shows nothing, under coarse rays, in noise or in dust" {
  sensors = each(
    fine_rig,
    Rig { spacing: 20.0, belt: Belt { length: 1601, width: 1001 } },
    Rig { spacing: 2.7, noise: 2.0 },
    Rig { spacing: 3.0, dust: 0.001 },
  )

  expect things_in(Rig { ..sensors, seed: each(0..5) }.scan([])) == []
}

test "black rails are no dark patch" {
  expect things_in(fine_rig.scan(black_rails(fine_rig.belt))) == []
}

test "a flat parcel is solid, though something higher is in view" {
  scan = fine_rig.scan([Solid { ..block, x: -400.0 }, Solid { ..block, height: 20.0, x: 400.0 }])
  expect place_of(:solid, scan) is some((low, high)) and -553 <= low <= -550 and 550 <= high <= 553
}

test "a dark patch is large if it's 150 mm both ways, wherever it lies" {
  (length, width, kind) = each(
    (150.0, 150.0, Kind.large_patch),
    (130.0, 400.0, Kind.small_patch),
    (400.0, 130.0, Kind.small_patch),
  )

  at = each(0.0, 2.0, 5.0)
  scan = fine_rig.scan([Solid { length, width, height: 100.0, x: at, y: at, is_dark: true }])
  expect things_in(scan).map(thing => thing.kind) == [kind]
}

test "a thing in an outermost cell goes up to that end" {
  odd = Rig { ..fine_rig, belt: Belt { length: 1605 } }
  expect place_of(:bag_at_end, odd.scan([Solid { ..block, x: -920.0 }])) is some((-803, _))
  expect place_of(:bag_at_end, odd.scan([Solid { ..block, x: 920.0 }])) is some((_, 803))
}

test "a scan with no points is one dark patch, however small it is" {
  belt = each(Belt {}, Belt { length: 1, width: 1, rail_width: 0 }, Belt { length: 41 })
  expect things_in(Scan(belt)).map(thing => thing.span) == [span_of(belt)]
}
