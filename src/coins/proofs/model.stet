// Facts about the launches of a run with coins.
part of model

pub proof fn launches_add_up(design: Design, flips: Flips, first: Int, more: Int) {
  require first >= 0, more >= 0
  claim flips.after(first + more) == flips.after(first).after(more)
  claim landed(design, flips, first + more)
    == landed(design, flips, first) + landed(design, flips.after(first), more)

  steps_add_up(flips, first, more)
  if more > 0 { launches_add_up(design, flips, first, more - 1) }
}

pub proof fn an_outlet_is_the_end(design: Design, flips: u64, levels: Int, more_levels: Int) {
  require 1 <= levels <= more_levels
  require design.exits[exit_within(design, flips, levels)].route is not :junction(_)
  claim exit_within(design, flips, more_levels) == exit_within(design, flips, levels)
}

// Flips that make the same turns go the same way.
pub proof fn only_the_turns_matter(design: Design, one: u64, other: u64, levels: Int) {
  require levels >= 1, every level in 0..levels { turn_at(one, level) == turn_at(other, level) }
  claim exit_within(design, one, levels) == exit_within(design, other, levels)
}

// Each level has a quarter of the share of the one above.
proof fn shares_shrink(design: Design, flips: u64, levels: Int) {
  require levels >= 1

  spec exit = design.exits[exit_within(design, flips, levels)]
  claim if exit.route is :junction(_) {
    exit.share >= 4 and exit.share << (2 * levels) == design.round
  }

  if levels > 1 {
    shares_shrink(design, flips, levels - 1)
    if design.exits[exit_within(design, flips, levels - 1)].route is :junction(above) {
      prove design.way_into(above) == exit_within(design, flips, levels - 1)
    }
  }

  if exit.route is :junction(next) {
    prove design.way_into(next) == exit_within(design, flips, levels)
  }
}

// A design of up to eight levels only uses 16 flips.
pub proof fn low_flips_decide(design: Design, flips: u64) {
  require design.round <= 65_536
  claim outlet_of(design, flips) == outlet_of(design, u64(u16.wrap(flips)))

  low = u64(u16.wrap(flips))
  only_the_turns_matter(design, flips, low, 8)
  shares_shrink(design, flips, 8)
  an_outlet_is_the_end(design, flips, 8, 32)
  an_outlet_is_the_end(design, low, 8, 32)
}

// A launch takes an exit if it gets to that junction and makes that turn.
pub spec fn takes(design: Design, flips: u64, exit: Int) -> Bool {
  require 0 <= exit < design.exits.size
  decreases exit

  junction = exit / 4
  (junction == 0 or takes(design, flips, design.way_into(junction)))
    and turn_at(flips, level_of(design, junction)) == exit % 4
}

pub proof fn takes_just_its_outlet(design: Design, flips: u64, exit: Int) {
  require 0 <= exit < design.exits.size, design.exits[exit].route is not :junction(_)
  require level_of(design, exit / 4) < 32
  claim takes(design, flips, exit) == (outlet_of(design, flips) == exit)

  takes_each_exit_on_its_way(design, flips, 32)
  if takes(design, flips, exit) {
    takes_no_other_exit(design, flips, exit)
    an_outlet_is_the_end(design, flips, level_of(design, exit / 4) + 1, 32)
  }
}

proof fn takes_each_exit_on_its_way(design: Design, flips: u64, levels: Int) {
  require levels >= 1

  spec exit = exit_within(design, flips, levels)
  claim takes(design, flips, exit)
  claim if design.exits[exit].route is :junction(_) { level_of(design, exit / 4) == levels - 1 }

  if levels > 1 {
    takes_each_exit_on_its_way(design, flips, levels - 1)
    if design.exits[exit_within(design, flips, levels - 1)].route is :junction(next) {
      prove design.way_into(next) == exit_within(design, flips, levels - 1)
    }
  }
}

proof fn takes_no_other_exit(design: Design, flips: u64, exit: Int) {
  require 0 <= exit < design.exits.size, takes(design, flips, exit)
  decreases exit
  claim exit_within(design, flips, level_of(design, exit / 4) + 1) == exit

  if exit >= 4 {
    takes_no_other_exit(design, flips, design.way_into(exit / 4))
  }
}
