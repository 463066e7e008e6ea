// Measures how far a run strays: the most that any cup has been above or below its ideal share.
//
// Looking at the cups now and then would flatter the rotors, which are exact at regular intervals.
// So every marble counts. A cup's surplus only peaks as a marble lands in it, and its shortfall
// just before, so between readings the meter needs to look at that one cup.
import ./proportions { Proportions }

pub const reading_count = 61

// `furthest` is the worst stray up to this point, in marbles times the proportions' total, which
// makes it a whole number.
pub data Reading { delivered: Int, furthest: Int }

// Makes the readings for a run of this many marbles, with no stray noted yet. They're evenly spaced
// on a log scale, from the first marble to the last, so in a short run some of them repeat.
pub fn blank_readings(marbles: Int) -> List<Reading> {
  List.filled_by(reading_count, index => {
    Reading { delivered: reading_time(index, marbles), furthest: 0 }
  })
}

// Notes a stray that had happened by the time this many marbles were delivered.
pub fn note(edit readings: [Reading], delivered: Int, stray: Int) {
  for edit reading in readings {
    if reading.delivered >= delivered { reading.furthest = max(reading.furthest, stray) }
  }
}

pub fn next_reading(readings: [Reading], delivered: Int) -> Reading? {
  readings.get(readings.partition_point(reading => reading.delivered <= delivered))
}

pub type Meter {
  proportions: read Proportions,
  readings: List<Reading>,
  delivered: Int = 0,
  furthest: Int = 0,
  next_reading_at: Int = 1,
}

pub fn Meter.new(proportions: Proportions, marbles: Int) -> Meter {
  Meter { proportions, readings: blank_readings(marbles) }
}

// Makes a meter that starts partway through a run, and adds to these readings.
pub fn Meter.resume(proportions: Proportions, readings: [Reading], delivered: Int) -> Meter {
  Meter { proportions, readings, delivered, next_reading_at: delivered + 1 }
}

// Call this after each marble has landed, with its cup and what all the cups now hold.
pub inline fn Meter.record(edit self, cup: Int, cups: [Int]) {
  @delivered += 1
  part = @proportions.parts[cup]
  surplus = cups[cup] * @proportions.total - @delivered * part
  shortfall_before = @proportions.total - part - surplus
  @furthest = max(@furthest, max(surplus, shortfall_before))
  if @delivered == @next_reading_at { @take_readings(cups) }
}

// The meter may stop before the run does. The later readings then have the furthest that it saw.
pub fn Meter.finish(edit self, cups: [Int]) -> List<Reading> {
  @take_readings(cups)
  @readings
}

fn Meter.take_readings(edit self, cups: [Int]) {
  // A cup that's still waiting for its next marble may be further behind than any has been.
  for cup, part in @proportions.parts {
    @furthest = max(@furthest, @delivered * part - cups[cup] * @proportions.total)
  }

  note(edit @readings, @delivered, @furthest)
  if next_reading(@readings, @delivered) is some(next) { @next_reading_at = next.delivered }
}

fn reading_time(index: Int, marbles: Int) -> Int {
  exponent = F64(index) / F64(reading_count - 1)
  F64(marbles).pow(exponent).round().to_int(1, marbles) else panic("the exponent is from 0 to 1")
}
