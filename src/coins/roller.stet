// Rolls launches in order, with a meter on every marble.
import ./flips { Flips, steps_add_up }
import ../course { hold }
import ../stray { History, Meter, Reading, are_in_order, are_updated, show, show_all }
import ./gauge { Position }
import ./model { landed, launches_add_up }
import ./outlets { Outlets }

const batch_size = 256

pub type Roller {
  pub readonly outlets: read Outlets,
  pub readonly flips: Flips,
  pub readonly meter: Meter,
  pub readonly cups: List<Int>,
}

pub spec fn Roller.is_tracking(self) -> Bool {
  @meter.is_tracking()
    and @meter.proportions == @outlets.design.proportions
    and @cups.size == @meter.proportions.parts.size
    and hold(@cups, @meter.history.landings)
}

// It's the earlier roller, once these marbles have landed too.
pub spec fn Roller.follows(self, earlier: Roller, landings: [Int]) -> Bool {
  history = earlier.meter.history
  @is_tracking()
    and @outlets == earlier.outlets
    and @meter.history == History { ..history, landings: history.landings + landings }
}

// Takes up a run at this position, with the strays that are known so far.
pub fn Roller.new(
  outlets: Outlets,
  flips: Flips,
  position: Position,
  known: [Reading],
  landings: ProofOnly<List<Int>>,
) -> Roller {
  proved require position.is_after(landings, outlets.design.proportions)
  proved require are_in_order(known) and show(known, landings, outlets.design.proportions)
  claim result.is_tracking() and result.outlets == outlets and result.flips == flips
  claim result.meter.history == History { known, start: position.delivered, landings }

  meter = Meter.resume(outlets.design.proportions, known, position.delivered, landings)
  Roller { outlets, flips, meter, cups: position.cups }
}

// Returns how many of the launches landed.
pub inline fn Roller.roll(edit self, launches: Size, on_outlet: fn(Int)) -> Int {
  spec design = old @outlets.design
  proved require @is_tracking()
  claim @follows(old self, landed(design, old @flips, launches))
  claim result == landed(design, old @flips, launches).size
    and @flips == (old @flips).after(launches)

  var landings = [u16(0); batch_size], flips = @flips, left = Int(launches), delivered = 0
  outlets = @outlets
  cup_count = @cups.size
  while left > 0 {
    spec done = launches - max(left, 0)

    invariant left <= launches and flips == (old @flips).after(done)
    invariant @follows(old self, landed(design, old @flips, done))
      and delivered == landed(design, old @flips, done).size

    spec start = flips
    var in_cups = 0
    for launch in 0..min(left, batch_size) {
      invariant flips == start.after(launch) and in_cups == landed(design, start, launch).size
      invariant every at in 0..in_cups { landings[at] == landed(design, start, launch)[at] }

      proof steps_add_up(start, launch, 0)
      outlet = outlets.find(flips.next())
      on_outlet(outlet)
      cup = outlets.cup_of(outlet)
      landings[in_cups] = cup
      in_cups += Int(cup < cup_count)
    }

    proof launches_add_up(design, old @flips, done, min(left, batch_size))
    @land(landings[..in_cups])
    delivered += in_cups
    left -= batch_size
  }

  @flips = flips
  delivered
}

fn Roller.land(edit self, landings: [u16]) {
  proved require @is_tracking()
  claim @follows(old self, landings)

  for cup in landings {
    @cups[cup] += 1
    @meter.record(cup, @cups)
  }
}

pub fn Roller.readings(edit self) -> List<Reading> {
  spec history = old @meter.history
  proved require @is_tracking()
  claim @cups == old @cups
  claim show_all(result, history.landings, history.start, @outlets.design.proportions)
  claim are_updated(history.known, result, history.landings, @outlets.design.proportions)

  @meter.finish(@cups)
}
