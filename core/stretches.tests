import ./things { Kind }

fn thing(kind: Kind, low: Int, high: Int) -> Thing { Thing { kind, span: Span { low, high } } }

// In millimeters.
fn cuts_among(things: [Thing]) -> List<Int> {
  cuts_between(stretches_of(things), Belt {}).map(cut => cut / ticks_per_mm)
}

const ahead = thing(:solid, 400, 700)

test "bags are cut apart where 115 mm is clear" {
  expect cuts_among([thing(:solid, 0, 286), ahead]) == []
  expect cuts_among([thing(:solid, 0, 285), ahead]) == [342]
  expect cuts_among([thing(:large_patch, -700, -400), ahead, thing(:solid, -200, 100)])
    == [250, -300]
}

test "bags are cut apart where 100 mm is clear beside a large dark patch" {
  expect cuts_among([thing(:large_patch, 0, 301), ahead]) == []
  expect cuts_among([thing(:large_patch, 0, 300), ahead]) == [350]
  expect cuts_among([thing(:small_patch, 200, 300), thing(:solid, 0, 200), ahead]) == []
}

test "anything at all between two bags joins them, as does being side by side" {
  expect cuts_among([ahead, thing(each(Kind.all), 99, 301), thing(:solid, -300, 0)]) == []
  expect cuts_among([thing(:solid, -300, 700), ahead, thing(:solid, -300, 0)]) == []
}

test "the cut is in the longest strip, or the front one of two" {
  (behind, kind) = (thing(:solid, -700, -400), each(Kind.straggler, Kind.small_patch))
  expect cuts_among([ahead, thing(kind, -20, 20), behind]) == [210]
  expect cuts_among([ahead, thing(kind, -18, 20), behind]) == [-209]
}

test "a strip that isn't between two bags has no cut" {
  expect cuts_among([
    thing(:straggler, 700, 720),
    thing(:solid, 0, 300),
    thing(:small_patch, -400, -300),
  ]) == []
}

test "a straggler at an end is a bag, and a small dark patch there isn't" {
  expect cuts_among([ahead, thing(:straggler, -800, -760)]) == [-180]
  expect cuts_among([ahead, thing(:straggler, -790, -760)]) == []
  expect cuts_among([ahead, thing(:small_patch, -800, -760)]) == []
}

test "any of a bag in an outermost column is a bag" {
  expect cuts_among([ahead, thing(:bag_at_end, -800, -790)]) == [-195]
}
