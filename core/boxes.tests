test "faces are rounded outward, and the box stands on the belt" {
  // These are at (-10.5, 2.25, 20.125) and (30.5, 7.875, 50.5) mm.
  spots = [Spot { x: -84, y: 18, z: 161 }, Spot { x: 244, y: 63, z: 404 }]
  box = enclose(spots, Heading(0))
  expect box.along == Span { low: -11, high: 31 }
  expect box.across == Span { low: 2, high: 8 }
  expect box.up == Span { low: 0, high: 51 }
  expect "{box.dimensions()}" == "42 x 6 x 51 mm"
}

test "the length is the longer side, whichever way that lies" {
  spots = [Spot { x: 4, y: 4, z: 4 }, Spot { x: 76, y: 796, z: 4 }]
  expect enclose(spots, Heading(0)).dimensions() == Dimensions { length: 100, width: 10, height: 1 }
}

test "headings cover a quarter turn in small steps" {
  expect Heading(0).degrees() == 0.0
  expect Heading(heading_count - 1).degrees() > 89.9
  for index in 1..heading_count {
    expect 0.0 < Heading(index).degrees() - Heading(index - 1).degrees() < 0.12
  }
}

fn is_snug(span: Span, positions: [F64]) -> Bool {
  positions.all(at => F64(span.low) + 0.12 < at < F64(span.high) - 0.12)
    and positions.any(at => at < F64(span.low) + 1.13)
    and positions.any(at => at > F64(span.high) - 1.13)
}

test "a box agrees with trigonometry" (first: Spot, others: List<Spot>, index: HeadingIndex) {
  spots = others + [first]
  box = enclose(spots, Heading(index))
  angle = box.heading.degrees().to_radians()
  (cosine, sine) = (angle.cos() / 8.0, angle.sin() / 8.0)
  expect is_snug(box.along, spots.map(spot => F64(spot.x) * cosine + F64(spot.y) * sine))
  expect is_snug(box.across, spots.map(spot => F64(spot.y) * cosine - F64(spot.x) * sine))
}
