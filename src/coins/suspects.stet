// Finds the exact strays in the chunks that may have gone further than any other.
import parallel
import ../proportions { Proportions }
import ../stray { Reading, next_reading, note }
import ./flips { Flips, lane_count, lane_order }
import ./gauge { Position, Stretch }
import ./roller { Roller }
import ./tally { Counted, Tally }

// These 2^order launches may change a reading. They're a chunk, or one of a suspect's lanes.
pub type Suspect { flips: Flips, order: Int, start: Position, ceiling: Int }

// Puts the stretch on the end of the run. Returns its launches if they're under suspicion.
pub fn append(
  flips: Flips,
  order: Int,
  stretch: Stretch,
  proportions: Proportions,
  edit position: Position,
  edit readings: [Reading],
) -> Suspect? {
  ceiling = position.ceiling_in(stretch, proportions, proof_only([]))
  var suspect: Suspect? = none
  if would_matter(ceiling, position, readings) {
    suspect = Suspect { flips, order, start: position, ceiling }
  }

  stray = position.advance(stretch, proportions, proof_only([]))
  note(edit readings, position.delivered, stray)
  suspect
}

// Would a stray this far, just after this position, change any reading?
fn would_matter(stray: Int, position: Position, readings: [Reading]) -> Bool {
  next_reading(readings, position.delivered) is some(next) and stray > next.furthest
}

pub fn Suspect.is_cleared(self, readings: [Reading]) -> Bool {
  not would_matter(@ceiling, @start, readings)
}

// Brings the readings up to date with all that happened in these chunks, which are in order.
pub fn settle(suspects: [Suspect], tally: Tally, edit readings: [Reading]) {
  rivals =
    suspects.chunks_by(suspect => next_reading(readings, suspect.start.delivered)?.delivered).list()
  known = copy readings
  all_found = parallel.map(rivals.reversed(), group => {
    var found = copy known
    examine_all(group, tally, edit found)
    found
  })

  for found in all_found {
    for at, reading in found {
      readings[at].furthest = max(readings[at].furthest, reading.furthest)
    }
  }
}

// What's found in the one with the highest ceiling often clears the rest.
fn examine_all(suspects: [Suspect], tally: Tally, edit readings: List<Reading>) {
  for at in List.filled_by(suspects.size, at => at).sorted_by(at => -suspects[at].ceiling) {
    suspect = suspects[at]
    if suspect.is_cleared(readings) { continue }
    if tally.is_worth_a_chunk(suspect.order - lane_order) {
      examine_all(suspect.lanes(tally, edit readings), tally, edit readings)
    } else {
      var roller = Roller(tally.outlets, suspect.flips, suspect.start, readings)
      _ = roller.roll(1 << suspect.order, _ => {})
      readings = roller.readings()
    }
  }
}

// Tallies the launches as a chunk, and returns the lanes that are under suspicion.
fn Suspect.lanes(self, tally: Tally, edit readings: [Reading]) -> List<Suspect> {
  chunk = tally.chunk(@flips, @order - lane_order)
  proportions = tally.outlets.design.proportions
  Counted { gauge, starts, .. } = tally.count(chunk)
  var position = copy @start, suspects = List<Suspect>()
  for k in 0..lane_count {
    stretch = gauge.stretch(k, k + 1)
    found = append(starts.lane(k), chunk.order, stretch, proportions, edit position, edit readings)
    if found is some(suspect) { suspects.push(suspect) }
  }

  suspects
}
