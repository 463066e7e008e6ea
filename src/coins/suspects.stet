// Finds the exact strays in the chunks that may have gone further than any other.
//
// The claims are about a `run`, which has the landings up to the end of these chunks, or further.
part proofs/suspects

import parallel
import ../course { furthest_by, stray_counts, stray_of }
import ../design { Design }
import ../stray {
  Reading, a_longer_run_allows_it, are_in_order, are_updated, next_reading, note, show, show_all,
}
import ./flips { Flips, lane_count, lane_order, max_order }
import ./gauge { Position, Stretch, joined }
import ./model { landed }
import ./roller { Roller }
import ./tally { Counted, Tally }

// These 2^order launches may change a reading. They're a chunk, or one of a suspect's lanes.
pub type Suspect { flips: Flips, order: SuspectOrder, start: Position, ceiling: Int }
pub type SuspectOrder = Int where 0 <= it <= max_order

spec fn Suspect.end(self, design: Design) -> Int {
  @start.delivered + landed(design, @flips, 1 << @order).size
}

// These landings come next in the run.
pub spec fn come_next(landings: [Int], position: Position, run: [Int], design: Design) -> Bool {
  start = position.delivered
  0 <= start <= run.size - landings.size
    and position.is_after(run[..start], design.proportions)
    and run[start..start + landings.size] == landings
}

// Its launches are part of the run, no cup passed its ceiling, and the stray at its start is known.
pub spec fn Suspect.is_open(self, readings: [Reading], run: [Int], design: Design) -> Bool {
  come_next(landed(design, @flips, 1 << @order), @start, run, design)
    and show(readings, run[..@start.delivered], design.proportions)
    and every time in @start.delivered..=@end(design) {
      stray_of(run[..time], design.proportions) <= @ceiling
    }
}

// The readings have the stray after each of its marbles.
pub spec fn Suspect.is_shown(self, readings: [Reading], run: [Int], design: Design) -> Bool {
  every time in 0..=run.size {
    if @start.delivered <= time <= @end(design) { show(readings, run[..time], design.proportions) }
  }
}

pub spec fn are_open(suspects: [Suspect], readings: [Reading], run: [Int], design: Design) -> Bool {
  are_in_order(readings) and every suspect in suspects { suspect.is_open(readings, run, design) }
}

// The stray at this time is in the readings, or else a suspect has it.
pub spec fn is_covered(
  time: Int,
  suspects: [Suspect],
  readings: [Reading],
  run: [Int],
  design: Design,
) -> Bool {
  require 0 <= time <= run.size

  show(readings, run[..time], design.proportions)
    or any suspect in suspects { suspect.start.delivered <= time <= suspect.end(design) }
}

// Puts the stretch on the end of the run so far, and adds its launches to the suspects if they may
// matter.
pub fn append(
  flips: Flips,
  order: SuspectOrder,
  stretch: Stretch,
  design: Design,
  edit position: Position,
  edit readings: [Reading],
  edit suspects: List<Suspect>,
  run: ProofOnly<List<Int>>,
) {
  spec landings = landed(design, flips, 1 << order)
  proved require stretch.describes(landings, design.proportions)
    and come_next(landings, position, run, design)
  proved require are_open(suspects, readings, run, design)
    and show(readings, run[..position.delivered], design.proportions)
  claim position.delivered == old position.delivered + landings.size
  claim position.is_after(run[..position.delivered], design.proportions)
  claim are_open(suspects, readings, run, design)
    and show(readings, run[..position.delivered], design.proportions)
  claim are_updated(old readings, readings, run, design.proportions)
  claim every time in 0..=position.delivered {
    if time >= old position.delivered or is_covered(time, old suspects, old readings, run, design) {
      is_covered(time, suspects, readings, run, design)
    }
  }

  spec start = position.delivered
  spec so_far = run[..start + landings.size]
  ceiling = position.ceiling_in(stretch, design.proportions, proof_only(so_far))

  if would_matter(ceiling, position, readings) {
    suspects.push(Suspect { flips, order, start: position, ceiling })
  }

  stray = position.advance(stretch, design.proportions, proof_only(so_far))
  note(edit readings, position.delivered, stray)
  prove every reading in readings {
    if reading.delivered >= so_far.size {
      stray <= furthest_by(run, reading.delivered, design.proportions)
    }
  } by {
    stray_counts(so_far, run, reading.delivered, design.proportions)
  }
}

// Would a stray this far, just after this position, change any reading?
fn would_matter(stray: Int, position: Position, readings: [Reading]) -> Bool {
  claim if not result and are_in_order(readings) {
    every reading in readings {
      reading.delivered <= position.delivered or reading.furthest >= stray
    }
  }

  next_reading(readings, position.delivered) is some(next) and stray > next.furthest
}

fn Suspect.is_cleared(
  self,
  readings: [Reading],
  run: ProofOnly<List<Int>>,
  design: ProofOnly<Design>,
) -> Bool {
  // A suspect is only let go if no stray in it could have changed a reading.
  claim if result and are_in_order(readings) and @is_open(readings, run, design) {
    @is_shown(readings, run, design)
  }

  not would_matter(@ceiling, @start, readings)
}

pub fn drop_cleared(
  edit suspects: List<Suspect>,
  readings: [Reading],
  run: ProofOnly<List<Int>>,
  design: ProofOnly<Design>,
) {
  proved require are_open(suspects, readings, run, design)
  claim are_open(suspects, readings, run, design)
  claim every time in 0..=run.size {
    if is_covered(time, old suspects, readings, run, design) {
      is_covered(time, suspects, readings, run, design)
    }
  }

  suspects.retain(suspect => not suspect.is_cleared(readings, run, design))
}

// Brings the readings up to date with all that happened in these chunks, which are in order.
pub fn settle(
  suspects: [Suspect],
  tally: Tally,
  edit readings: [Reading],
  run: ProofOnly<List<Int>>,
) {
  spec design = tally.outlets.design
  proved require are_open(suspects, readings, run, design)
  claim are_updated(old readings, readings, run, design.proportions)
  claim every time in 0..=run.size {
    if is_covered(time, suspects, old readings, run, design) {
      show(readings, run[..time], design.proportions)
    }
  }

  // Suspects that come before the same reading compete to set it, so what's found in one can clear
  // the others. Each such group is examined on one core.
  groups = suspects.chunks_by(suspect => next_reading(readings, suspect.start.delivered)?.delivered)
  prove identical(groups.flat_map(group => group), suspects)

  // Later groups tend to have longer chunks. Starting with them leaves the quick ones to fill the
  // cores at the end. The order can't change the answer, since each reading takes the highest.
  latest_first = groups.reversed()
  prove every group in latest_first { are_open(group, readings, run, design) }
  known = copy readings
  all_found = parallel.map(latest_first, group => examined(group, tally, known, run))
  for done, found in all_found {
    invariant every earlier in 0..done { are_shown(latest_first[earlier], readings, run, design) }

    spec before = readings
    for at, reading in found {
      invariant every other in 0..readings.size {
        readings[other].delivered == before[other].delivered
          and readings[other].furthest
            == if other < at {
              max(before[other].furthest, found[other].furthest)
            } else {
              before[other].furthest
            }
      }

      readings[at].furthest = max(readings[at].furthest, reading.furthest)
    }

    proof they_stay_shown(latest_first[done], found, readings, run, design)
  }

  prove every at, group in groups { are_shown(group, readings, run, design) } by {
    prove identical(group, latest_first[groups.size - 1 - at])
  }

  proof all_groups_are_shown(groups, readings, run, design)
}

fn examined(
  suspects: [Suspect],
  tally: Tally,
  known: [Reading],
  run: ProofOnly<List<Int>>,
) -> List<Reading> {
  spec design = tally.outlets.design
  proved require are_open(suspects, known, run, design)
  claim are_updated(known, result, run, design.proportions)
    and are_shown(suspects, result, run, design)

  var found = copy known
  examine_all(suspects, tally, edit found, run)
  found
}

// What's found in the one with the highest ceiling often clears the rest.
fn examine_all(
  suspects: [Suspect],
  tally: Tally,
  edit readings: List<Reading>,
  run: ProofOnly<List<Int>>,
) {
  spec design = tally.outlets.design
  proved require are_open(suspects, readings, run, design)
  claim are_updated(old readings, readings, run, design.proportions)
    and are_shown(suspects, readings, run, design)

  order = List.filled_by(suspects.size, at => at).sorted_by(at => -suspects[at].ceiling)
  prove every at in 0..suspects.size { order.has(at) }
  for done, at in order {
    invariant are_updated(old readings, readings, run, design.proportions)
    invariant every earlier in 0..done { suspects[order[earlier]].is_shown(readings, run, design) }

    suspects[at].examine(tally, edit readings, run)
  }
}

fn Suspect.examine(self, tally: Tally, edit readings: List<Reading>, run: ProofOnly<List<Int>>) {
  spec design = tally.outlets.design
  proved require are_in_order(readings) and @is_open(readings, run, design)
  claim are_updated(old readings, readings, run, design.proportions)
    and @is_shown(readings, run, design)

  if @is_cleared(readings, run, proof_only(design)) { return }
  if tally.is_worth_a_chunk(@order - lane_order) {
    lanes = @lanes(tally, edit readings, run)
    examine_all(lanes, tally, edit readings, run)
  } else {
    var roller =
      Roller(tally.outlets, @flips, @start, readings, proof_only(run[..@start.delivered]))
    _ = roller.roll(1 << @order, _ => {})
    spec rolled = run[..@end(design)]
    prove roller.meter.history.landings == rolled
    readings = roller.readings()
    proof a_longer_run_allows_it(old readings, readings, rolled, run, design.proportions)
  }
}

// Tallies the launches as a chunk, and returns the lanes that are under suspicion.
fn Suspect.lanes(
  self,
  tally: Tally,
  edit readings: [Reading],
  run: ProofOnly<List<Int>>,
) -> List<Suspect> {
  spec design = tally.outlets.design
  proved require are_in_order(readings) and @is_open(readings, run, design)
  claim are_updated(old readings, readings, run, design.proportions)
    and are_open(result, readings, run, design)
  claim every time in @start.delivered..=@end(design) {
    is_covered(time, result, readings, run, design)
  }

  chunk = tally.chunk(@flips, @order - lane_order)
  Counted { gauge, starts, .. } = tally.count(chunk)
  prove joined(gauge.lanes, 0, lane_count) == landed(design, @flips, 1 << @order)
  var position = copy @start, suspects = List<Suspect>()
  for k in 0..lane_count {
    invariant position.delivered == @start.delivered + joined(gauge.lanes, 0, k).size <= run.size
    invariant position.is_after(run[..position.delivered], design.proportions)
    invariant every time in @start.delivered..=position.delivered {
      is_covered(time, suspects, readings, run, design)
    }

    proof lane_comes_next(gauge.lanes, k, run, @start.delivered)
    prove joined(gauge.lanes, k, k + 1) == gauge.lanes[k]
    stretch = gauge.stretch(k, k + 1)
    append(
      starts.lane(k),
      chunk.order,
      stretch,
      tally.outlets.design,
      edit position,
      edit readings,
      edit suspects,
      run,
    )
  }

  suspects
}
