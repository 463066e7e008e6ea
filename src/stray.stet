// Measures how far a run strays: the most that any cup has been above or below its ideal share.
//
// Looking at the cups now and then would flatter the rotors, which are exact at regular intervals.
// So every marble counts. A cup's surplus only peaks as a marble lands in it, and its shortfall
// just before, so between readings the meter needs to look at that one cup.
import ./proportions { Proportions }

pub const reading_count = 61

// `furthest` is the worst stray up to this point, in marbles times the proportions' total, which
// makes it a whole number.
pub data Reading { delivered: Int, furthest: Int }

pub type Meter {
  proportions: read Proportions,
  marbles: Int,
  delivered: Int = 0,
  furthest: Int = 0,
  next_reading_at: Int = 1,
  pub readonly readings: List<Reading> = [],
}

// Makes a meter for a run of this many marbles. Its readings are evenly spaced on a log scale, from
// the first marble to the last, so in a short run some of them repeat.
pub fn Meter.new(proportions: Proportions, marbles: Int) -> Meter { Meter { proportions, marbles } }

// Call this after each marble has landed, with its cup and what all the cups now hold.
pub inline fn Meter.record(edit self, cup: Int, cups: [Int]) {
  @delivered += 1
  part = @proportions.parts[cup]
  surplus = cups[cup] * @proportions.total - @delivered * part
  shortfall_before = @proportions.total - part - surplus
  @furthest = max(@furthest, max(surplus, shortfall_before))
  if @delivered == @next_reading_at { @take_readings(cups) }
}

fn Meter.take_readings(edit self, cups: [Int]) {
  // A cup that's still waiting for its next marble may be further behind than any has been.
  for cup, part in @proportions.parts {
    @furthest = max(@furthest, @delivered * part - cups[cup] * @proportions.total)
  }

  for index in @readings.size..reading_count {
    @next_reading_at = reading_time(index, @marbles)
    if @next_reading_at > @delivered { return }
    @readings.push(Reading { delivered: @delivered, furthest: @furthest })
  }
}

fn reading_time(index: Int, marbles: Int) -> Int {
  exponent = F64(index) / F64(reading_count - 1)
  F64(marbles).pow(exponent).round().to_int(1, marbles) else panic("the exponent is from 0 to 1")
}
