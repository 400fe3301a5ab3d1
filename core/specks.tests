test "three spots in neighboring cubes are company, and two aren't" {
  spots = [Spot { x: -1, y: 0, z: 900 }, Spot { x: 0, y: 0, z: 900 }, Spot { x: 0, y: 160, z: 900 }]
  expect without_specks(spots, 3).size == 3 and without_specks(spots[1..], 3).is_empty()
}
