// Why no moment of a run slips between the suspects and the readings.
part of suspects

spec fn are_shown(suspects: [Suspect], readings: [Reading], run: [Int], design: Design) -> Bool {
  every suspect in suspects { suspect.is_shown(readings, run, design) }
}

spec fn have_risen(was: [Reading], now: [Reading]) -> Bool {
  now.size == was.size and every at in 0..now.size {
    now[at].delivered == was[at].delivered and now[at].furthest >= was[at].furthest
  }
}

proof fn they_stay_shown(
  suspects: [Suspect],
  was: [Reading],
  now: [Reading],
  run: [Int],
  design: Design,
) {
  require have_risen(was, now), are_shown(suspects, was, run, design)
  claim are_shown(suspects, now, run, design)
}

proof fn all_groups_are_shown(
  groups: [List<Suspect>],
  readings: [Reading],
  run: [Int],
  design: Design,
) {
  require every group in groups { are_shown(group, readings, run, design) }
  claim are_shown(groups.flat_map(group => group), readings, run, design)

  if groups.size > 0 {
    all_groups_are_shown(groups[..groups.size - 1], readings, run, design)
  }
}

proof fn lane_comes_next(lanes: [List<Int>], k: Int, run: [Int], start: Int) {
  require 0 <= k < lanes.size

  spec all = joined(lanes, 0, lanes.size)

  require 0 <= start <= run.size - all.size, run[start..start + all.size] == all

  spec first = start + joined(lanes, 0, k).size
  claim first + lanes[k].size <= run.size and run[first..first + lanes[k].size] == lanes[k]

  prove every end in k + 1..=lanes.size {
    joined(lanes, 0, k + 1).is_prefix_of(joined(lanes, 0, end))
  }
}

pub proof fn the_run_goes_on(
  suspects: [Suspect],
  readings: [Reading],
  start: [Int],
  run: [Int],
  design: Design,
) {
  require start.is_prefix_of(run), are_open(suspects, readings, start, design)
  claim are_open(suspects, readings, run, design)
  claim every time in 0..=start.size {
    if is_covered(time, suspects, readings, start, design) {
      is_covered(time, suspects, readings, run, design)
    }
  }
}
