// Decides how a bag is handled, from what was measured.

import ./boxes { Dimensions }
import ./percents { Percent }

// A site's rules. Lengths are in millimeters, and a bag that's exactly at a limit passes.
pub data Limits {
  largest: Dimensions = Dimensions { length: 900, width: 700, height: 500 },
  // A smaller bag could fall between two belts.
  smallest: Dimensions = Dimensions { length: 250, width: 150, height: 50 },
  // The largest body that a tub takes.
  tub: Dimensions = Dimensions { length: 800, width: 550, height: 450 },
  // How far a straggler may reach past the body's box on the belt. This allows for wheels and
  // grips.
  max_reach: Int = 60,
  // The longest reach that can be tucked into a tub.
  max_tucked_reach: Int = 600,
  max_roundness: Percent = 65,
  min_seen_percent: Percent = 90,
  max_speck_percent: Percent = 5,
  // The room that the sorter needs between a bag and the one ahead.
  min_gap: Int = 300,
}

// The facts that a decision rests on. Lengths are in millimeters.
pub data Findings {
  body: Dimensions,
  // The body and its stragglers.
  overall: Dimensions,
  // What `overall` would be if the unseen areas beside the bag were part of it, and under coarse
  // rays in clean air the specks there.
  possible: Dimensions,
  // The farthest that a straggler reaches past a face of the body's box. If part of the body is a
  // strap, it's the farthest that either reaches past a box around the rest.
  straggler_reach: Int,
  // The farthest that the unseen areas and specks in `possible` reach past a face of the box around
  // the body and its stragglers.
  unseen_reach: Int,
  // The bag's floor area, as a share of that and the unseen areas. It's rounded down.
  seen_percent: Percent,
  // Specks, as a share of the points that aren't belt or rail. It's rounded up.
  speck_percent: Percent,
  // 0 for a carton, and 100 for a ball or a roll.
  roundness: Percent,
  // The number of solid pieces that don't touch each other.
  piece_count: Int,
  // Whether the bag comes to the edge of the scanned space, and so may go on past it.
  is_cut_off: Bool,
}

pub table Handling | words: Str {
  belt             | "ride the belt"
  tub              | "use a tub"
  by_hand          | "carry by hand"
  wait             | "hold it and scan again"
}

pub table Reason | words: Str {
  fits           | "it's a good size and shape"
  too_long       | "it's too long"
  too_wide       | "it's too wide"
  too_tall       | "it's too tall"
  no_body        | "nothing solid was seen"
  cut_off        | "it runs out of the sensors' view"
  too_noisy      | "the scan has too many specks"
  partly_unseen  | "part of it may be unseen"
  several_pieces | "there's more than one piece"
  long_straggler | "something thin sticks out too far to tuck in"
  straggler      | "a strap or a handle could snag"
  round          | "it could roll"
  too_small      | "it's too small"
  arriving       | "it's still coming into view"
  leaving        | "it's passing out of view"
  too_close      | "it's too close to the bag ahead"
}

pub data Decision { handling: Handling, reason: Reason }

Decision is Shown {
  fn text(self) -> Text { "{@handling.words}: {@reason.words}" }
}

pub spec fn is_within(size: Dimensions, limit: Dimensions) -> Bool {
  size.length <= limit.length and size.width <= limit.width and size.height <= limit.height
}

pub spec fn is_well_seen(found: Findings, limits: Limits) -> Bool {
  not found.is_cut_off
    and found.speck_percent <= limits.max_speck_percent
    and found.seen_percent >= limits.min_seen_percent
    and found.unseen_reach <= limits.max_reach
}

pub spec fn could_jam(found: Findings, limits: Limits) -> Bool {
  found.straggler_reach > min(limits.max_reach, limits.max_tucked_reach)
    or found.roundness > limits.max_roundness
    or not is_within(limits.smallest, found.body)
}

pub spec fn may_ride(found: Findings, limits: Limits) -> Bool {
  is_within(found.body, limits.largest)
    and is_within(found.overall, limits.largest)
    and is_within(found.possible, limits.largest)
    and is_well_seen(found, limits)
    and found.piece_count <= 1
    and not could_jam(found, limits)
}

pub spec fn needs_tub(found: Findings, limits: Limits) -> Bool {
  could_jam(found, limits)
    and is_within(found.body, limits.tub)
    and is_within(found.body, limits.largest)
    and is_well_seen(found, limits)
    and found.piece_count <= 1
    and found.straggler_reach <= limits.max_tucked_reach
}

// If several reasons apply, this gives the first that it tests.
pub fn decide(found: Findings, limits: Limits) -> Decision {
  claim (result.handling is :belt) == may_ride(found, limits)
  claim (result.handling is :tub) == needs_tub(found, limits)
  claim (result.handling is :belt) == (result.reason is :fits)
  claim result.handling is not :wait

  // A body that's oversized in a poor scan would be oversized in a good one too.
  if excess(found.body, limits.largest) is some(reason) { return by_hand(reason) }
  if doubt(found, limits) is some(reason) { return by_hand(reason) }
  if found.piece_count > 1 { return by_hand(:several_pieces) }
  if found.straggler_reach > limits.max_tucked_reach { return by_hand(:long_straggler) }
  if hazard(found, limits) is some(reason) {
    fits_tub = excess(found.body, limits.tub) is none
    return Decision { handling: if fits_tub { :tub } else { :by_hand }, reason }
  }

  // Nobody tucks anything in on the belt, so there everything counts toward the size.
  if excess(found.overall, limits.largest) is some(reason) { return by_hand(reason) }
  if excess(found.possible, limits.largest) is not none { return by_hand(:partly_unseen) }
  Decision { handling: :belt, reason: :fits }
}

// Which ends of the scan a bag reaches. The belt runs from the rear to the front, toward +x.
pub type Ends = neither | rear | front | both

// Decides for one bag of a stream. It has no findings if nothing solid was seen, and no gap if it's
// the first.
pub fn decide_in_stream(found: Findings?, ends: Ends, gap: Int?, limits: Limits) -> Decision {
  spec has_room = not (gap is some(mm) and mm < limits.min_gap)
  spec is_good = ends is :neither and found is some(bag) and may_ride(bag, limits)
  spec is_oversized = found is some(bag) and not is_within(bag.body, limits.largest)
  claim (result.handling is :belt) == (is_good and has_room)
  claim (result.handling is :tub)
    == (ends is :neither and found is some(bag) and needs_tub(bag, limits))
  claim (result.handling is :wait)
    == ((is_good and not has_room) or (ends is :rear and not is_oversized))

  if found is some(bag) and excess(bag.body, limits.largest) is some(reason) {
    return by_hand(reason)
  }

  if ends is :rear { return wait(:arriving) }
  if ends is :front { return by_hand(:leaving) }
  findings = found else return by_hand(:no_body)
  if ends is :both { return by_hand(:cut_off) }

  decision = decide(findings, limits)
  is_too_close = gap is some(mm) and mm < limits.min_gap
  if decision.handling is :belt and is_too_close { wait(:too_close) } else { decision }
}

pub fn by_hand(reason: Reason) -> Decision { Decision { handling: :by_hand, reason } }

fn wait(reason: Reason) -> Decision { Decision { handling: :wait, reason } }

fn excess(size: Dimensions, limit: Dimensions) -> Reason? {
  if size.length > limit.length { return :too_long }
  if size.width > limit.width { return :too_wide }
  if size.height > limit.height { return :too_tall }
  none
}

// A reason not to trust the measurements.
fn doubt(found: Findings, limits: Limits) -> Reason? {
  if found.is_cut_off { return :cut_off }
  if found.speck_percent > limits.max_speck_percent { return :too_noisy }
  if found.seen_percent < limits.min_seen_percent { return :partly_unseen }

  // There could be a strap there.
  if found.unseen_reach > limits.max_reach { return :partly_unseen }
  none
}

// A reason that a tub would do away with.
fn hazard(found: Findings, limits: Limits) -> Reason? {
  if found.straggler_reach > limits.max_reach { return :straggler }
  if found.roundness > limits.max_roundness { return :round }
  if excess(limits.smallest, found.body) is not none { return :too_small }
  none
}
