part of streams

spec fn have_dark_bag(stretches: [Stretch]) -> Bool {
  any stretch in stretches {
    any thing in stretch.things { thing.kind is :large_patch }
  }
}

// The order of the points.

spec fn Bag.is_placed(self, stretches: List<Stretch>, belt: Belt) -> Bool {
  opaque
  if not (place_on(@side, stretches, belt) returns _) { return false }
  (span, ends) = place_on(@side, stretches, belt)
  @ends == ends
    and has_dark_bag_on(@side, stretches) returns _
    and @has_dark_bag == has_dark_bag_on(@side, stretches)
    and with_parts(span, @measurement) returns _
    and @span == with_parts(span, @measurement)
}

// Says that the loop in `bags_in` goes from these cuts to those bags.
spec fn settle_on(cuts: List<Cut>, stretches: List<Stretch>, scan: Scan, last: [Bag]) -> Bool {
  decreases cuts.size

  if not (bags_between(cuts, stretches, scan) returns _) { return false }
  bags = bags_between(cuts, stretches, scan)
  if not (spans_of(bags) returns _ and clear_cuts(cuts, spans_of(bags)) returns _) { return false }
  clear = clear_cuts(cuts, spans_of(bags))
  if clear.size >= cuts.size { last == bags } else { settle_on(clear, stretches, scan, last) }
}

// Says that the bags are what the steps of `bags_in` give, and that each of them returns.
pub spec fn are_bags_in(scan: Scan, bags: [Bag]) -> Bool {
  opaque
  if not (things_in(scan) returns _ and stretches_of(things_in(scan)) returns _) { return false }
  stretches = stretches_of(things_in(scan))
  if stretches.is_empty() { return bags.is_empty() }
  cuts_between(stretches, scan.belt) returns _
    and settle_on(cuts_between(stretches, scan.belt), stretches, scan, bags)
}

spec fn are_twins(bag: Bag, twin: Bag) -> Bool {
  bag.side == twin.side
    and bag.span == twin.span
    and bag.ends == twin.ends
    and bag.measurement?.findings == twin.measurement?.findings
    and bag.measurement?.box == twin.measurement?.box
    and bag.measurement?.overall_box == twin.measurement?.overall_box
}

pub spec fn are_alike(bags: [Bag], twins: [Bag]) -> Bool {
  bags.size == twins.size and (every i, bag in bags { are_twins(bag, twins[i]) })
}

proof fn span_ignores_order(span: Span, a: List<Spot>, b: List<Spot>) {
  require is_permutation(a, b)
  claim if with_spots(span, a) returns one and with_spots(span, b) returns other { one == other }

  permutation_has_same_items(a, b)
  permutation_size(a, b)
}

proof fn bag_ignores_order(a: Scan, b: Scan, stretches: List<Stretch>, bag: Bag, twin: Bag) {
  require a.belt == b.belt, is_permutation(a.rays, b.rays), bag.side == twin.side
  require bag.is_in(a), bag.is_placed(stretches, a.belt)
  require twin.is_in(b), twin.is_placed(stretches, a.belt)
  claim are_twins(bag, twin)

  side = bag.side
  scans.side_ignores_order(a, b, side)
  measurements.outcome_ignores_order(
    within(a, side),
    within(b, side),
    side,
    bag.has_dark_bag,
    bag.measurement,
    twin.measurement,
  )

  if bag.measurement is some(one) and twin.measurement is some(other) {
    span = place_on(side, stretches, a.belt).0
    span_ignores_order(span, one.body, other.body)
    span_ignores_order(with_spots(span, one.body), one.stragglers, other.stragglers)
  }
}

proof fn loop_ignores_order(
  a: Scan,
  b: Scan,
  cuts: List<Cut>,
  stretches: List<Stretch>,
  one: [Bag],
  other: [Bag],
) {
  require a.belt == b.belt, is_permutation(a.rays, b.rays)
  require settle_on(cuts, stretches, a, one), settle_on(cuts, stretches, b, other)
  claim are_alike(one, other)
  decreases cuts.size

  (bags, twins) = (bags_between(cuts, stretches, a), bags_between(cuts, stretches, b))
  prove every i, bag in bags { are_twins(bag, twins[i]) } by {
    bag_ignores_order(a, b, stretches, bag, twins[i])
  }

  clear = clear_cuts(cuts, spans_of(bags))
  prove spans_of(bags) == spans_of(twins)
  if clear.size < cuts.size { loop_ignores_order(a, b, clear, stretches, one, other) }
}

pub proof fn bags_ignore_order(a: Scan, b: Scan, one: [Bag], other: [Bag]) {
  require a.belt == b.belt, is_permutation(a.rays, b.rays)
  require are_bags_in(a, one), are_bags_in(b, other)
  claim are_alike(one, other)

  things.things_ignore_order(a, b, things_in(a), things_in(b))
  stretches = stretches_of(things_in(a))
  if not stretches.is_empty() {
    loop_ignores_order(a, b, cuts_between(stretches, a.belt), stretches, one, other)
  }
}
