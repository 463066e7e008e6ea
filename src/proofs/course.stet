// Facts about a run's course.
part of course

// A stray counts toward the furthest of any run that begins that way, from then on.
pub proof fn stray_counts(start: [Int], run: [Int], delivered: Int, proportions: Proportions) {
  require start.is_prefix_of(run), delivered >= start.size
  claim stray_of(start, proportions) <= furthest_by(run, delivered, proportions)
}

pub proof fn furthest_grows(
  start: [Int],
  run: [Int],
  sooner: Int,
  later: Int,
  proportions: Proportions,
) {
  require start.is_prefix_of(run), sooner <= later
  claim furthest_by(start, sooner, proportions) <= furthest_by(run, later, proportions)
}

pub proof fn surpluses_add_up(first: [Int], second: [Int], proportions: Proportions) {
  claim every cup in 0..proportions.parts.size {
    surplus_of(first + second, cup, proportions)
      == surplus_of(first, cup, proportions) + surplus_of(second, cup, proportions)
  }
}

pub proof fn cups_add_up(cups: [Int], landings: [Int]) {
  require hold(cups, landings), every cup in landings { 0 <= cup < cups.size }
  decreases landings.size
  claim cups.sum() == landings.size

  if landings.last() is some(cup) {
    cups_add_up(cups.with_item_at(cup, cups[cup] - 1), landings[..landings.size - 1])
  }
}
