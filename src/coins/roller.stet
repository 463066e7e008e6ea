// Rolls launches in order, with a meter on every marble.
import ./flips { Flips }
import ../stray { Meter, Reading }
import ./gauge { Position }
import ./outlets { Outlets }

const batch_size = 256

pub type Roller { outlets: read Outlets, flips: Flips, meter: Meter, pub readonly cups: List<Int> }

// Takes up a run at this position, with the strays that are known so far.
pub fn Roller.new(outlets: Outlets, flips: Flips, position: Position, known: [Reading]) -> Roller {
  meter = Meter.resume(outlets.design.proportions, known, position.delivered, proof_only([]))
  Roller { outlets, flips, meter, cups: position.cups }
}

// Returns how many of the launches landed.
pub inline fn Roller.roll(edit self, launches: Int, on_outlet: fn(Int)) -> Int {
  var landings = [u16(0); batch_size], flips = @flips, left = launches, delivered = 0
  outlets = @outlets
  cup_count = @cups.size
  while left > 0 {
    var landed = 0
    for _ in 0..min(left, batch_size) {
      outlet = outlets.find(flips.next())
      on_outlet(outlet)
      cup = outlets.cup_of(outlet)
      landings[landed] = cup
      landed += Int(cup < cup_count)
    }

    @land(landings[..landed])
    delivered += landed
    left -= batch_size
  }

  @flips = flips
  delivered
}

fn Roller.land(edit self, landings: [u16]) {
  for cup in landings {
    @cups[cup] += 1
    @meter.record(cup, @cups)
  }
}

pub fn Roller.readings(edit self) -> List<Reading> { @meter.finish(@cups) }
