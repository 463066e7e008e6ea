// Rolls launches in order, with a meter on every marble.
import ./flips { Flips }
import ../stray { Meter, Reading }
import ./outlets { Outlets }

const batch_size = 256

pub type Roller { outlets: read Outlets, flips: Flips, meter: Meter, pub readonly cups: List<Int> }

pub fn Roller.new(outlets: Outlets, flips: Flips, take meter: Meter) -> Roller {
  Roller { outlets, flips, meter, cups: List.filled(outlets.design.cup_count(), 0) }
}

// Returns how many of the launches landed.
pub inline fn Roller.roll(edit self, launches: Int, on_outlet: fn(Int)) -> Int {
  var landings = [u16(0); batch_size], left = launches, delivered = 0
  while left > 0 {
    var landed = 0
    for _ in 0..min(left, batch_size) {
      outlet = @outlets.find(@flips.next())
      on_outlet(outlet)
      cup = @outlets.cup_of(outlet)
      landings[landed] = cup
      landed += Int(cup < @cups.size)
    }

    for cup in landings[..landed] {
      @cups[cup] += 1
      @meter.record(cup, @cups)
    }

    delivered += landed
    left -= batch_size
  }

  delivered
}

pub fn Roller.readings(edit self) -> List<Reading> { @meter.finish(@cups) }
