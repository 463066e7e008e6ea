// Why the meter misses nothing, and how readings are put together.
part of stray

// `furthest` is a real stray. It covers every surplus so far, and every shortfall but those that
// are still growing.
spec fn Meter.has_kept_up(self) -> Bool {
  landings = @history.landings
  0 <= @history.start <= @delivered
    and @delivered == landings.size
    and are_updated(@history.known, @readings, landings, @proportions)
    and 0 <= @furthest <= furthest_by(landings, @delivered, @proportions)
    and show(@history.known, landings[..@history.start], @proportions)
    and every time in @history.start..=@delivered {
      every cup in 0..@proportions.parts.size {
        surplus = surplus_of(landings[..time], cup, @proportions)
        min(-@furthest, surplus_of(landings, cup, @proportions)) <= surplus
          and surplus <= max(@furthest, @stray_at_start())
      }
    }
}

spec fn Meter.stray_at_start(self) -> Int {
  require 0 <= @history.start <= @history.landings.size

  stray_of(@history.landings[..@history.start], @proportions)
}

spec fn Meter.has_taken(self, reading: Reading) -> Bool {
  reading.delivered <= @history.landings.size
    and every time in max(@history.start, 0)..=reading.delivered {
      stray_of(@history.landings[..time], @proportions) <= reading.furthest
    }
}

proof fn one_cup_is_enough(was: Meter, now: Meter, cup: Int) {
  require was.has_kept_up() and 0 <= cup < was.proportions.parts.size
  require now.proportions == was.proportions and now.readings == was.readings
  require now.history == History { ..was.history, landings: was.history.landings + [cup] }
  require now.delivered == was.delivered + 1
  require now.furthest == max(
    was.furthest,
    max(
      surplus_of(now.history.landings, cup, was.proportions),
      -surplus_of(was.history.landings, cup, was.proportions),
    ),
  )
  claim now.has_kept_up()
  claim every reading in was.readings {
    if was.has_taken(reading) { now.has_taken(reading) }
  }

  p = was.proportions
  before = was.history.landings
  landings = now.history.landings
  prove every time in 0..=before.size { landings[..time] == before[..time] }
  prove every other in 0..p.parts.size {
    surplus_of(landings, other, p)
      == surplus_of(before, other, p) - p.parts[other] + if other == cup { p.total } else { 0 }
  }

  prove every reading in was.readings {
    furthest_by(before, reading.delivered, p) <= furthest_by(landings, reading.delivered, p)
  } by {
    furthest_grows(before, landings, reading.delivered, reading.delivered, p)
  }

  stray_counts(before, landings, now.delivered, p)
  stray_counts(landings, landings, now.delivered, p)
}

// Readings that miss nothing and make nothing up are exact.
pub proof fn readings_are_exact(
  known: [Reading],
  readings: [Reading],
  run: [Int],
  marbles: Int,
  proportions: Proportions,
) {
  require are_true(known, run, marbles, proportions), are_updated(known, readings, run, proportions)
  require show_all(readings, run, 0, proportions)
  claim span(readings, marbles) and are_exact(readings, run, proportions)

  prove every at in 0..readings.size {
    furthest_by(run, readings[at].delivered, proportions) <= readings[at].furthest
  }
}

pub proof fn a_longer_run_allows_it(
  was: [Reading],
  now: [Reading],
  start: [Int],
  run: [Int],
  proportions: Proportions,
) {
  require start.is_prefix_of(run), are_updated(was, now, start, proportions)
  claim are_updated(was, now, run, proportions)

  prove every reading in now {
    furthest_by(start, reading.delivered, proportions)
      <= furthest_by(run, reading.delivered, proportions)
  } by {
    furthest_grows(start, run, reading.delivered, reading.delivered, proportions)
  }
}

pub proof fn readings_stay_true(
  readings: [Reading],
  start: [Int],
  run: [Int],
  marbles: Int,
  proportions: Proportions,
) {
  require start.is_prefix_of(run), are_true(readings, start, marbles, proportions)
  claim are_true(readings, run, marbles, proportions)

  prove every reading in readings {
    furthest_by(start, reading.delivered, proportions)
      <= furthest_by(run, reading.delivered, proportions)
  } by {
    furthest_grows(start, run, reading.delivered, reading.delivered, proportions)
  }
}
