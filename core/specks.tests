import ./plain

test "three spots in neighboring cubes are company, and two aren't" {
  spots = [Spot { x: -1, y: 0, z: 900 }, Spot { x: 0, y: 0, z: 900 }, Spot { x: 0, y: 160, z: 900 }]
  expect without_specks(spots, 3).size == 3 and without_specks(spots[1..], 3).is_empty()
}

data Nearby { x: i8, y: i8, z: i8 }

test "specks agree with a plain count" (far: List<Spot>, near: List<Nearby>, least: u8) {
  spots = far + near.map(at => Spot { x: 3 * i16(at.x), y: 3 * i16(at.y), z: 5 * i16(at.z) })
  expect without_specks(spots, least % 8) == plain.without_specks(spots, least % 8)
}
