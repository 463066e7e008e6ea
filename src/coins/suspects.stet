// Finds the exact strays in the chunks that may have gone further than any other.
import parallel
import ../proportions { Proportions }
import ../stray { Reading, next_reading, note }
import ./chunk { Chunk }
import ./flips { Flips, lane_count }
import ./gauge { Position, Stretch }
import ./roller { Roller }
import ./tally { Tally }

// Launches that may change a reading. They're a chunk, or one of its lanes.
pub type Suspect<T> { launches: T, start: Position, ceiling: Int }

// Puts the stretch on the end of the run. Returns its launches if they're under suspicion.
pub fn append<T: Plain>(
  launches: T,
  stretch: Stretch,
  proportions: Proportions,
  edit position: Position,
  edit readings: [Reading],
) -> Suspect<T>? {
  ceiling = position.ceiling_in(stretch, proportions)
  var suspect: Suspect<T>? = none
  if would_matter(ceiling, position, readings) {
    suspect = Suspect { launches, start: position, ceiling }
  }

  stray = position.advance(stretch, proportions)
  note(edit readings, position.delivered, stray)
  suspect
}

// Would a stray this far, just after this position, change any reading?
fn would_matter(stray: Int, position: Position, readings: [Reading]) -> Bool {
  next_reading(readings, position.delivered) is some(next) and stray > next.furthest
}

pub fn Suspect.is_cleared<T>(self, readings: [Reading]) -> Bool {
  not would_matter(@ceiling, @start, readings)
}

// Brings the readings up to date with all that happened in these chunks, which are in order.
pub fn settle(suspects: [Suspect<Chunk>], tally: Tally, edit readings: [Reading]) {
  rivals =
    suspects.chunks_by(suspect => next_reading(readings, suspect.start.delivered)?.delivered).list()
  known = copy readings
  all_found = parallel.map(rivals.reversed(), group => {
    var found = copy known
    examine_likeliest_first(group, edit found, (suspect, edit so_far) => {
      examine_chunk(suspect, tally, edit so_far)
    })

    found
  })

  for found in all_found {
    for at, reading in found {
      readings[at].furthest = max(readings[at].furthest, reading.furthest)
    }
  }
}

// What's found in the one with the highest ceiling often clears the rest.
fn examine_likeliest_first<T>(
  suspects: [Suspect<T>],
  edit readings: List<Reading>,
  examine: fn(Suspect<T>, edit List<Reading>),
) {
  for at in List.filled_by(suspects.size, at => at).sorted_by(at => -suspects[at].ceiling) {
    if not suspects[at].is_cleared(readings) { examine(suspects[at], edit readings) }
  }
}

// Tallies the chunk again, to find the lanes that are under suspicion, and rolls those.
fn examine_chunk(suspect: Suspect<Chunk>, tally: Tally, edit readings: List<Reading>) {
  chunk = suspect.launches
  proportions = tally.outlets.design.proportions
  (gauge, _) = tally.count(chunk)
  lanes = chunk.lanes()
  var position = copy suspect.start, in_lanes = List<Suspect<Flips>>()
  for k in 0..lane_count {
    stretch = gauge.stretch(k, k + 1)
    if append(lanes.lane(k), stretch, proportions, edit position, edit readings) is some(lane) {
      in_lanes.push(lane)
    }
  }

  examine_likeliest_first(in_lanes, edit readings, (lane, edit so_far) => {
    var roller = Roller(tally.outlets, lane.launches, lane.start, so_far)
    _ = roller.roll(chunk.steps(), _ => {})
    so_far = roller.readings()
  })
}
