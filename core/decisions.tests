fn sized(length: Int, width: Int, height: Int) -> Findings {
  size = Dimensions { length, width, height }
  Findings {
    body: size,
    overall: size,
    possible: size,
    straggler_reach: 0,
    unseen_reach: 0,
    seen_percent: 100,
    speck_percent: 0,
    roundness: 10,
    piece_count: 1,
    is_cut_off: false,
  }
}

const plain = sized(600, 400, 250)

fn verdict(found: Findings) -> (Handling, Reason) {
  decision = decide(found, Limits {})
  (decision.handling, decision.reason)
}

test "a bag that's exactly at every limit rides" {
  expect verdict(sized(250, 150, 50)) == (:belt, :fits)
  expect verdict(Findings {
    ..sized(900, 700, 500),
    straggler_reach: 60,
    unseen_reach: 60,
    seen_percent: 90,
    speck_percent: 5,
    roundness: 65,
  }) == (:belt, :fits)
}

test "a bag that's one millimeter over a limit is oversized" {
  expect verdict(sized(901, 700, 500)) == (:by_hand, :too_long)
  expect verdict(sized(900, 701, 500)) == (:by_hand, :too_wide)
  expect verdict(sized(900, 700, 501)) == (:by_hand, :too_tall)

  long = sized(901, 400, 250).body
  expect verdict(Findings { ..plain, overall: long, possible: long }) == (:by_hand, :too_long)
  expect verdict(Findings { ..plain, possible: long }) == (:by_hand, :partly_unseen)
}

test "a doubtful scan goes by hand" {
  expect verdict(Findings { ..plain, is_cut_off: true }) == (:by_hand, :cut_off)
  expect verdict(Findings { ..plain, speck_percent: 6 }) == (:by_hand, :too_noisy)
  expect verdict(Findings { ..plain, seen_percent: 89 }) == (:by_hand, :partly_unseen)
  expect verdict(Findings { ..plain, unseen_reach: 61 }) == (:by_hand, :partly_unseen)
  expect verdict(Findings { ..plain, piece_count: 2 }) == (:by_hand, :several_pieces)
  expect verdict(Findings { ..sized(901, 400, 250), is_cut_off: true }) == (:by_hand, :too_long)
}

test "a bag that could jam gets a tub, if it fits in one" {
  expect verdict(Findings { ..plain, straggler_reach: each(61, 600) }) == (:tub, :straggler)
  expect verdict(Findings { ..plain, straggler_reach: 601 }) == (:by_hand, :long_straggler)
  expect verdict(Findings { ..sized(800, 550, 450), roundness: 66 }) == (:tub, :round)
  expect verdict(Findings { ..sized(801, 550, 450), roundness: 66 }) == (:by_hand, :round)
  expect verdict(sized(600, 400, 49)) == (:tub, :too_small)
}

expect "{decide(plain, Limits {})}" == "ride the belt: it's a good size and shape"

fn in_stream(found: Findings?, ends: Ends, gap: Int?) -> (Handling, Reason) {
  decision = decide_in_stream(found, ends, gap, Limits {})
  (decision.handling, decision.reason)
}

test "a good bag waits if its gap is under the limit" {
  expect in_stream(plain, :neither, each(none, some(300))) == (:belt, :fits)
  expect in_stream(plain, :neither, 299) == (:wait, :too_close)
}

test "a bag that wouldn't ride is told what it needs, whatever its gap" {
  expect in_stream(Findings { ..plain, roundness: 66 }, :neither, 100) == (:tub, :round)
  expect in_stream(Findings { ..plain, is_cut_off: true }, :neither, 100) == (:by_hand, :cut_off)
  expect in_stream(none, :neither, 100) == (:by_hand, :no_body)
}

test "a bag at one end is arriving or leaving, unless its body is already oversized" {
  found = each(none, some(Findings { ..plain, is_cut_off: true, roundness: 100 }))
  expect in_stream(found, :rear, 100) == (:wait, :arriving)
  expect in_stream(found, :front, none) == (:by_hand, :leaving)
  expect in_stream(sized(600, 400, 501), each(Ends.all), none) == (:by_hand, :too_tall)
}

test "a bag at both ends goes by hand" {
  expect in_stream(plain, :both, none) == (:by_hand, :cut_off)
  expect in_stream(none, :both, none) == (:by_hand, :no_body)
}
