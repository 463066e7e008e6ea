// Why no moment of a run slips between the suspects and the readings.
part of suspects

spec fn are_shown(suspects: [Suspect], readings: [Reading], run: [Int], design: Design) -> Bool {
  every suspect in suspects { suspect.is_shown(readings, run, design) }
}

spec fn have_risen(was: [Reading], now: [Reading]) -> Bool {
  now.size == was.size and every at in 0..now.size {
    now[at].delivered == was[at].delivered and now[at].furthest >= was[at].furthest
  }
}

proof fn shows_still(was: [Reading], now: [Reading], run: [Int], design: Design) {
  require have_risen(was, now)
  claim every time in 0..=run.size {
    if show(was, run[..time], design.proportions) { show(now, run[..time], design.proportions) }
  }
}

proof fn they_stay_shown(
  suspects: [Suspect],
  was: [Reading],
  now: [Reading],
  run: [Int],
  design: Design,
) {
  require have_risen(was, now), are_shown(suspects, was, run, design)
  claim are_shown(suspects, now, run, design)

  shows_still(was, now, run, design)
}

proof fn all_groups_are_shown(
  groups: [List<Suspect>],
  readings: [Reading],
  run: [Int],
  design: Design,
) {
  require every group in groups { are_shown(group, readings, run, design) }
  claim are_shown(groups.flat_map(group => group), readings, run, design)

  if groups.size > 0 {
    all_groups_are_shown(groups[..groups.size - 1], readings, run, design)
  }
}

proof fn nothing_is_lost(
  suspects: [Suspect],
  was: [Reading],
  now: [Reading],
  run: [Int],
  design: Design,
) {
  require are_updated(was, now, run, design.proportions), are_open(suspects, was, run, design)
  claim are_open(suspects, now, run, design)
  claim every time in 0..=run.size {
    if account_for(time, suspects, was, run, design) {
      account_for(time, suspects, now, run, design)
    }
  }

  shows_still(was, now, run, design)
}

proof fn settled(suspects: [Suspect], was: [Reading], now: [Reading], run: [Int], design: Design) {
  require have_risen(was, now), are_shown(suspects, now, run, design)
  claim every time in 0..=run.size {
    if account_for(time, suspects, was, run, design) { show(now, run[..time], design.proportions) }
  }

  shows_still(was, now, run, design)
}

proof fn lane_comes_next(lanes: [List<Int>], k: Int, run: [Int], start: Int) {
  require 0 <= k < lanes.size

  spec all = joined(lanes, 0, lanes.size)

  require 0 <= start <= run.size - all.size, run[start..start + all.size] == all

  spec first = start + joined(lanes, 0, k).size
  claim first + lanes[k].size <= run.size and run[first..first + lanes[k].size] == lanes[k]

  prove every end in k + 1..=lanes.size {
    joined(lanes, 0, k + 1).is_prefix_of(joined(lanes, 0, end))
  }

  prove joined(lanes, 0, k + 1) == joined(lanes, 0, k) + lanes[k]
}

pub proof fn the_run_goes_on(
  suspects: [Suspect],
  readings: [Reading],
  start: [Int],
  run: [Int],
  design: Design,
) {
  require start.is_prefix_of(run), are_open(suspects, readings, start, design)
  claim are_open(suspects, readings, run, design)
  claim every time in 0..=start.size {
    if account_for(time, suspects, readings, start, design) {
      account_for(time, suspects, readings, run, design)
    }
  }

  prove every time in 0..=start.size { start[..time] == run[..time] }
  prove every suspect in suspects { suspect.is_open(readings, run, design) } by {
    prove run[suspect.start.delivered..suspect.end(design)]
      == start[suspect.start.delivered..suspect.end(design)]
  }
}
