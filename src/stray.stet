// Measures how far a run strays: the most that any cup has been above or below its ideal share.
//
// Looking at the cups now and then would flatter the rotors, which are exact at regular intervals.
// So every marble counts. A cup's surplus only peaks as a marble lands in it, and its shortfall
// just before, so between readings the meter needs to look at that one cup.
part proofs/stray

import ./course { furthest_by, furthest_grows, hold, stray_counts, stray_of, surplus_of }
import ./proportions { Proportions }

pub const reading_count = 61

// `furthest` is the worst stray up to this point, in the unit of `Proportions.surplus`.
pub data Reading { delivered: Int, furthest: Int }

// Each reading has the furthest that any cup had strayed after any marble up to then.
pub spec fn are_exact(readings: [Reading], run: [Int], proportions: Proportions) -> Bool {
  every reading in readings {
    reading.furthest == furthest_by(run, reading.delivered, proportions)
  }
}

// The readings are in order, and go up to the last marble.
pub spec fn span(readings: [Reading], marbles: Int) -> Bool {
  are_in_order(readings)
    and readings.size == 61
    and readings[0].delivered == 1
    and readings[60].delivered == marbles
}

pub spec fn are_blank(readings: [Reading], marbles: Int) -> Bool {
  span(readings, marbles) and every reading in readings { reading.furthest == 0 }
}

// No reading is above what had happened in the run by then.
pub spec fn are_true(
  readings: [Reading],
  run: [Int],
  marbles: Int,
  proportions: Proportions,
) -> Bool {
  span(readings, marbles) and every reading in readings {
    0 <= reading.furthest <= furthest_by(run, reading.delivered, proportions)
  }
}

pub spec fn are_in_order(readings: [Reading]) -> Bool {
  every later in 0..readings.size {
    every sooner in 0..later {
      readings[sooner].delivered <= readings[later].delivered
        and readings[sooner].furthest <= readings[later].furthest
    }
  }
}

// No reading has moved or fallen, and none has been raised above what happened in the run.
pub spec fn are_updated(
  was: [Reading],
  now: [Reading],
  run: [Int],
  proportions: Proportions,
) -> Bool {
  are_in_order(now) and now.size == was.size and every at in 0..now.size {
    now[at].delivered == was[at].delivered
      and was[at].furthest <= now[at].furthest
      and now[at].furthest
        <= max(was[at].furthest, furthest_by(run, now[at].delivered, proportions))
  }
}

// The stray after these landings is in every reading from then on.
pub spec fn show(readings: [Reading], landings: [Int], proportions: Proportions) -> Bool {
  every reading in readings {
    if reading.delivered >= landings.size { reading.furthest >= stray_of(landings, proportions) }
  }
}

// The readings miss no moment of the run from when `start` marbles had landed.
pub spec fn show_all(
  readings: [Reading],
  run: [Int],
  start: Int,
  proportions: Proportions,
) -> Bool {
  every time in max(start, 0)..=run.size { show(readings, run[..time], proportions) }
}

// Makes the readings for a run of this many marbles, with no stray noted yet. They're evenly spaced
// on a log scale, from the first marble to the last, so in a short run some of them repeat.
pub fn blank_readings(marbles: Int) -> List<Reading> {
  claim are_blank(result, marbles)

  // These come from floating point, so they're checked and not proved.
  times = List.filled_by(reading_count, index => reading_time(index, marbles))
  if not (times.is_sorted() and times[0] == 1 and times[reading_count - 1] == marbles) {
    panic("the readings go from the first marble to the last")
  }

  times.map(delivered => Reading { delivered, furthest: 0 })
}

// Notes a stray that had happened by the time this many marbles were delivered.
pub fn note(edit readings: [Reading], delivered: Int, stray: Int) {
  claim readings.size == (old readings).size and every at, was in old readings {
    readings[at].delivered == was.delivered
      and readings[at].furthest
        == if was.delivered >= delivered { max(was.furthest, stray) } else { was.furthest }
  }

  for edit reading in readings {
    if reading.delivered >= delivered { reading.furthest = max(reading.furthest, stray) }
  }
}

pub fn next_reading(readings: [Reading], delivered: Int) -> Reading? {
  claim if result is some(next) { next.delivered > delivered }
  claim if are_in_order(readings) {
    every reading in readings {
      if reading.delivered > delivered {
        result is some(next)
          and next.delivered <= reading.delivered
          and next.furthest <= reading.furthest
      }
    }
  }

  readings.get(readings.partition_point(reading => reading.delivered <= delivered))
}

// What a meter has been through: it began with the `known` readings, after `start` of the landings.
pub spec data History { known: List<Reading>, start: Int, landings: List<Int> }

pub type Meter {
  pub readonly proportions: read Proportions,
  readings: List<Reading>,
  delivered: Int,
  furthest: Int = 0,
  next_reading_at: Int,
  pub readonly history: ProofOnly<History>,
}

// The meter has missed nothing so far: each reading has been taken, or will be in time.
pub spec fn Meter.is_tracking(self) -> Bool {
  opaque

  @has_kept_up() and every reading in @readings {
    @has_taken(reading) or @delivered < @next_reading_at <= reading.delivered
  }
}

pub fn Meter.new(proportions: Proportions, marbles: Int) -> Meter {
  claim result.is_tracking() and result.proportions == proportions
  claim are_blank(result.history.known, marbles)
  claim result.history.start == 0 and result.history.landings == []

  Meter.resume(proportions, blank_readings(marbles), 0, proof_only([]))
}

// Makes a meter that starts partway through a run, and adds to these readings. They have to have
// the stray at that point, since the meter never looks at a surplus that's on its way down.
pub fn Meter.resume(
  proportions: Proportions,
  known: [Reading],
  delivered: Int,
  landings: ProofOnly<List<Int>>,
) -> Meter {
  proved require delivered == landings.size
  proved require are_in_order(known) and show(known, landings, proportions)
  claim result.is_tracking() and result.proportions == proportions
  claim result.history == History { known, start: delivered, landings }

  Meter {
    proportions,
    readings: known,
    delivered,
    next_reading_at: delivered + 1,
    history: proof_only(History { known, start: delivered, landings }),
  }
}

// Call this after each marble has landed, with its cup and what all the cups now hold.
pub inline fn Meter.record(edit self, cup: Int, cups: [Int]) {
  proved require @is_tracking() and cups.size == @proportions.parts.size
  proved require hold(cups, @history.landings + [cup])
  claim @is_tracking() and @proportions == old @proportions
  claim @history == History { ..old @history, landings: old @history.landings + [cup] }

  @delivered += 1
  @history = proof_only(History { ..@history, landings: @history.landings + [cup] })
  part = @proportions.parts[cup]
  surplus = @proportions.surplus(part, cups[cup], @delivered)
  shortfall_before = @proportions.surplus(part, 1, 1) - surplus  // This undoes the one marble.
  @furthest = max(@furthest, max(surplus, shortfall_before))
  proof one_cup_is_enough(old self, self, cup)
  if @delivered == @next_reading_at { @take_readings(cups) }
}

// The meter may stop before the run does. The later readings then have the furthest that it saw.
pub fn Meter.finish(edit self, cups: [Int]) -> List<Reading> {
  proved require @is_tracking() and cups.size == @proportions.parts.size
  proved require hold(cups, @history.landings)

  // No stray is missed, at whichever marble it happened, and none is made up.
  claim show_all(result, old @history.landings, old @history.start, old @proportions)
  claim are_updated(old @history.known, result, old @history.landings, old @proportions)

  @take_readings(cups)
  @readings
}

fn Meter.take_readings(edit self, cups: [Int]) {
  proved require @has_kept_up() and cups.size == @proportions.parts.size
  proved require hold(cups, @history.landings)
  proved require every reading in @readings {
    @has_taken(reading) or reading.delivered >= @delivered
  }

  claim @is_tracking() and @proportions == old @proportions and @history == old @history
  claim show_all(@readings, @history.landings, @history.start, @proportions)
  claim are_updated(@history.known, @readings, @history.landings, @proportions)

  // A cup that's still waiting for its next marble may be further behind than any has been.
  var lowest = 0
  for cup, part in @proportions.parts {
    invariant -stray_of(@history.landings, @proportions) <= lowest <= 0
    invariant every other in 0..cup { lowest <= surplus_of(@history.landings, other, @proportions) }

    lowest = min(lowest, @proportions.surplus(part, cups[cup], @delivered))
  }

  @furthest = max(@furthest, -lowest)

  prove every time in @history.start..=@delivered {
    stray_of(@history.landings[..time], @proportions) <= max(@furthest, @stray_at_start())
  }

  proof stray_counts(@history.landings, @history.landings, @delivered, @proportions)
  prove every reading in @readings {
    if reading.delivered >= @delivered {
      @furthest <= furthest_by(@history.landings, reading.delivered, @proportions)
    }
  } by {
    furthest_grows(
      @history.landings, @history.landings, @delivered, reading.delivered, @proportions,
    )
  }

  note(edit @readings, @delivered, @furthest)
  if next_reading(@readings, @delivered) is some(next) { @next_reading_at = next.delivered }
}

fn reading_time(index: Int, marbles: Int) -> Int {
  exponent = F64(index) / F64(reading_count - 1)
  F64(marbles).pow(exponent).round().to_int(1, marbles) else panic("the exponent is from 0 to 1")
}
