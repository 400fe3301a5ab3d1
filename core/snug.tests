import ./outlines { Outline }

fn box_around(spots: [Spot]) -> Bounds {
  var outline = Outline(i16.min_value(), i16.max_value())
  for spot in spots { outline.add(spot.x, spot.y) }
  snug_box(outline.hull(spots.map(spot => spot.z).max() else panic("there are spots")))
}

// Turns every spot through every heading.
fn plain_heading(spots: [Spot]) -> Heading {
  headings = List.filled_by(heading_count, index => Heading(index))
  headings.min_by(heading => {
    along = spots.map(spot => spot.x * heading.cosine + spot.y * heading.sine)
    across = spots.map(spot => spot.y * heading.cosine - spot.x * heading.sine)
    spread(along) / F64(heading.scale) * (spread(across) / F64(heading.scale))
  }) else panic("there are headings")
}

fn spread(positions: [Int]) -> F64 {
  F64((positions.max() else panic("empty")) - (positions.min() else panic("empty")))
}

test "the outline gives the same heading and sides as all of the spots" (
  first: Spot,
  others: List<Spot>,
) {
  spots = others + [first]
  (box, plain_box) = (box_around(spots), boxes.enclose(spots, plain_heading(spots)))
  expect box.heading == plain_box.heading
  expect box.along == plain_box.along and box.across == plain_box.across
}

test "a rectangle is measured to within 4 mm, however it's turned" {
  degrees = each(0.0, 0.05, 7.3, 30.0, 45.0, 61.7, 89.97, 90.0, 133.0)
  angle = degrees.to_radians()
  var spots = List<Spot>()
  for along in -350..=350 by 50 {
    for across in -200..=200 by 50 {
      x = F64(along) * angle.cos() - F64(across) * angle.sin() + 123.4
      y = F64(along) * angle.sin() + F64(across) * angle.cos() - 56.7
      spots.push(Spot { x: to_ticks(x), y: to_ticks(y), z: 1999 })
    }
  }

  size = box_around(spots).dimensions()
  expect 700 <= size.length <= 704 and 400 <= size.width <= 404 and size.height == 250
}

fn to_ticks(mm: F64) -> i16 { i16((mm * 8.0).round().to_int() else panic("it's finite")) }

test "one spot, a line and the farthest corners all get a box" {
  spot = Spot { x: 4, y: 4, z: 4 }
  expect "{box_around([spot, spot]).dimensions()}" == "1 x 1 x 1 mm"
  expect "{box_around([spot, Spot { ..spot, y: 804 }]).dimensions()}" == "101 x 1 x 1 mm"

  var corners = List<Spot>()
  for x in [i16.min_value(), i16.max_value()] {
    for y in [i16.min_value(), i16.max_value()] { corners.push(Spot { x, y, z: 4 }) }
  }

  expect "{box_around(corners).dimensions()}" == "8193 x 8193 x 1 mm"
}
