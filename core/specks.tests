import ./plain

test "three spots in neighboring cubes are company, and two aren't" {
  spots = [Spot { x: -1, y: 0, z: 900 }, Spot { x: 0, y: 0, z: 900 }, Spot { x: 0, y: 160, z: 900 }]
  expect without_specks(spots, 3).size == 3 and without_specks(spots[1..], 3).is_empty()
}

data Nearby { x: i8, y: i8, z: i8 }

test "specks agree with a plain count" (far: List<Spot>, near: List<Nearby>, least: u8) {
  spots = far + near.map(at => Spot { x: 3 * i16(at.x), y: 3 * i16(at.y), z: 5 * i16(at.z) })
  expect without_specks(spots, least % 8) == plain.without_specks(spots, least % 8)
}

test "dust raises the company that a spot needs, as far as the body's density allows" {
  (lonely_count, needed) = each(
    (49, 3),
    (50, 4),
    (149, 4),
    (150, 5),
    (449, 5),
    (450, 6),
    (1349, 6),
    (1350, 7),
    (3999, 7),
    (4000, 8),
    (9000, 8),
  )

  dust =
    List.filled_by(lonely_count, k => Spot { x: i16(k % 99 * 320), y: i16(k / 99 * 320), z: 9 })
  clump = List.filled(needed, Spot { x: 0, y: 0, z: 900 })
  expect without_specks(dust + clump, 1000) == clump
  expect without_specks(dust + clump[1..], 1000).is_empty()
  expect without_specks(dust + clump[..3], 3) == clump[..3]
}
