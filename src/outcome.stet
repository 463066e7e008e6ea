// What a run leaves behind, whichever kind of junction it had.
import ./proportions { Proportions }
import ./stray { Reading }

pub data Outcome {
  cups: List<Int>,          // How many marbles each cup holds.
  exit_uses: List<Int>,     // How often each of the design's exits was taken.
  readings: List<Reading>,  // How far the cups had strayed, at points along the way.
}

// A run's column in the report's summary.
pub data Summary { furthest_stray: Int, launches: Int, widest_gap_at_end: Int }

pub fn Outcome.summary(self) -> Summary {
  Summary {
    furthest_stray: @furthest_stray(),
    launches: @launches(),
    widest_gap_at_end: @widest_gap_at_end(),
  }
}

// Every launch goes through the top junction once.
pub fn Outcome.launches(self) -> Int { @exit_uses[..4].sum() }

pub fn Outcome.furthest_stray(self) -> Int { @readings[@readings.size - 1].furthest }

// This is for the claims, which mustn't share `Proportions.surplus` with the code that they check.
pub spec fn Outcome.off_by(self, cup: Int, proportions: Proportions) -> Int {
  require 0 <= cup < @cups.size, @cups.size == proportions.parts.size

  (@cups[cup] * proportions.total - @cups.sum() * proportions.parts[cup]).abs()
}

// Returns how far the furthest cup is from its ideal at the last marble.
pub fn Outcome.last_stray(self, proportions: Proportions) -> Int {
  require @cups.size == proportions.parts.size
  claim every cup in 0..proportions.parts.size { @off_by(cup, proportions) <= result }
  claim any cup in 0..proportions.parts.size { @off_by(cup, proportions) == result }

  delivered = @cups.sum()
  var most = 0
  for cup, part in proportions.parts {
    invariant (cup == 0 and most == 0)
      or any other in 0..cup { @off_by(other, proportions) == most }

    most = max(most, proportions.surplus(part, @cups[cup], delivered).abs())
  }

  most
}

// Returns the largest difference in use between two exits of one junction, at the last marble. It
// may have been larger before.
pub fn Outcome.widest_gap_at_end(self) -> Int {
  var widest = 0
  for first in 0..@exit_uses.size by 4 {
    four = @exit_uses[first..first + 4]
    for a in four {
      for b in four { widest = max(widest, a - b) }
    }
  }

  widest
}

test "exits are only compared within a junction" {
  outcome = Outcome { cups: [], exit_uses: [90, 91, 90, 92, 1, 4, 0, 3], readings: [] }
  expect outcome.widest_gap_at_end() == 4 and outcome.launches() == 363
}

test "the last stray is the furthest cup's, whether that's above or below" {
  (cups, thirds) = each(([3, 3, 3], 0), ([2, 5, 2], 6), ([4, 4, 1], 6), ([1, 0, 0], 2))
  outcome = Outcome { cups, exit_uses: [], readings: [] }
  expect outcome.last_stray(Proportions([1, 1, 1])) == thirds
}
