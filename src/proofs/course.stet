// Facts about a run's course.
part of course

// A stray counts toward the furthest of any run that begins that way, from then on.
pub proof fn stray_counts(start: [Int], run: [Int], delivered: Int, proportions: Proportions) {
  require start.is_prefix_of(run), delivered >= start.size
  claim stray_of(start, proportions) <= furthest_by(run, delivered, proportions)
}

pub proof fn furthest_grows(
  start: [Int],
  run: [Int],
  sooner: Int,
  later: Int,
  proportions: Proportions,
) {
  require start.is_prefix_of(run), sooner <= later
  claim furthest_by(start, sooner, proportions) <= furthest_by(run, later, proportions)
}
