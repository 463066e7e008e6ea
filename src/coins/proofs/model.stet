// Facts about the launches of a run with coins.
part of model

pub proof fn launches_add_up(design: Design, flips: Flips, first: Int, more: Int) {
  require first >= 0, more >= 0
  claim flips.after(first + more) == flips.after(first).after(more)
  claim landed(design, flips, first + more)
    == landed(design, flips, first) + landed(design, flips.after(first), more)

  steps_add_up(flips, first, more)
  if more > 0 { launches_add_up(design, flips, first, more - 1) }
}

pub proof fn an_outlet_is_the_end(design: Design, flips: u64, levels: Int, more_levels: Int) {
  require 1 <= levels <= more_levels
  require design.exits[exit_within(design, flips, levels)].route is not :junction(_)
  claim exit_within(design, flips, more_levels) == exit_within(design, flips, levels)
}

// Flips that make the same turns go the same way.
pub proof fn only_the_turns_matter(design: Design, one: u64, other: u64, levels: Int) {
  require levels >= 1, every level in 0..levels { turn_at(one, level) == turn_at(other, level) }
  claim exit_within(design, one, levels) == exit_within(design, other, levels)
}
