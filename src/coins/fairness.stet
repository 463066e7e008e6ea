// Why the coins give each cup its share on average. None of this is built into the program.
//
// A launch takes an exit if its lowest flips spell the turns on the way there. Each level takes two
// more flips, so it leaves a quarter as many ways for them to fall, and has a quarter of the share.
import ../design { Design, cup_place, level_of, share_into, shares_follow_levels }
import ./model { cup_at, outlet_of, takes, takes_just_its_outlet, turn_at }

// Of the first `ways` that a launch's flips can fall, this many deliver to the cup.
pub spec fn ways_into_cup(cup: Int, ways: Int, design: Design) -> Int {
  require ways <= 1 << 64

  if ways <= 0 { return 0 }
  ways_into_cup(cup, ways - 1, design)
    + Int(cup_at(design, outlet_of(design, u64(ways - 1))) == cup)
}

// Of all the ways that 64 flips can fall, each cup has just its multiplied part in every `round`.
pub proof fn each_cup_has_its_share(design: Design, cup: Int) {
  require 0 <= cup < design.proportions.parts.size
  claim ways_into_cup(cup, 1 << 64, design) * design.round
    == (design.multiplier * design.proportions.parts[cup]) << 64

  exits_add_up(cup, 1 << 64, design)
  shares_add_up(cup, design.exits.size, design)
}

// How many ways the flips can fall on the way to this exit and there.
spec fn spellings(exit: Int, design: Design) -> Int {
  require 0 <= exit < design.exits.size
  claim result >= 4

  4 << (2 * level_of(design, exit / 4))
}

// The one of those that takes it.
spec fn spelling(exit: Int, design: Design) -> Int {
  require 0 <= exit < design.exits.size
  decreases exit
  claim 0 <= result < spellings(exit, design)

  if exit < 4 { return exit }
  way = design.way_into(exit / 4)
  prove spellings(exit, design) == 4 * spellings(way, design)
  prove exit % 4 * spellings(way, design) <= 3 * spellings(way, design)
  spelling(way, design) + exit % 4 * spellings(way, design)
}

proof fn shares_are_chances(exit: Int, design: Design) {
  require 0 <= exit < design.exits.size
  claim design.exits[exit].share * spellings(exit, design) == design.round
  claim level_of(design, exit / 4) < 31

  shares_follow_levels(exit / 4, design)
}

proof fn flips_spell_the_way(exit: Int, flips: u64, design: Design) {
  require 0 <= exit < design.exits.size
  decreases exit
  claim takes(design, flips, exit)
    == (Int(flips) % spellings(exit, design) == spelling(exit, design))

  shares_are_chances(exit, design)
  if exit >= 4 {
    way = design.way_into(exit / 4)
    flips_spell_the_way(way, flips, design)
    one_more_turn(flips, level_of(design, exit / 4), spelling(way, design), exit % 4)
  }
}

proof fn one_more_turn(flips: u64, level: Int, so_far: Int, turn: Int) {
  require 1 <= level < 31, 0 <= so_far < 1 << (2 * level), 0 <= turn < 4
  claim (Int(flips) % (4 << (2 * level)) == so_far + turn * (1 << (2 * level)))
    == (Int(flips) % (1 << (2 * level)) == so_far and turn_at(flips, level) == turn)
}

spec fn ways_out_by(exit: Int, ways: Int, design: Design) -> Int {
  require ways <= 1 << 64

  if ways <= 0 { return 0 }
  ways_out_by(exit, ways - 1, design) + Int(outlet_of(design, u64(ways - 1)) == exit)
}

proof fn ways_come_around(exit: Int, ways: Int, design: Design) {
  require 0 <= exit < design.exits.size,
    design.exits[exit].route is not :junction(_),
    0 <= ways <= 1 << 64
  decreases ways

  spec period = spellings(exit, design)
  claim ways_out_by(exit, ways, design)
    == ways / period + Int(ways % period > spelling(exit, design))

  if ways > 0 {
    ways_come_around(exit, ways - 1, design)
    shares_are_chances(exit, design)
    takes_just_its_outlet(design, u64(ways - 1), exit)
    flips_spell_the_way(exit, u64(ways - 1), design)
  }
}

proof fn each_outlet_has_its_share(exit: Int, design: Design) {
  require 0 <= exit < design.exits.size, design.exits[exit].route is not :junction(_)
  claim ways_out_by(exit, 1 << 64, design) * design.round == design.exits[exit].share << 64

  ways_come_around(exit, 1 << 64, design)
  shares_are_chances(exit, design)
  divides_the_ways(level_of(design, exit / 4))
}

proof fn divides_the_ways(level: Int) {
  require 0 <= level < 31
  claim (1 << 64) % (4 << (2 * level)) == 0
}

// This only counts the design's first few exits.
spec fn ways_by_exits(cup: Int, ways: Int, exits: Int, design: Design) -> Int {
  require ways <= 1 << 64, exits <= design.exits.size
  claim if ways <= 0 { result == 0 }

  if exits <= 0 { return 0 }
  ways_by_exits(cup, ways, exits - 1, design)
    + if cup_at(design, exits - 1) == cup { ways_out_by(exits - 1, ways, design) } else { 0 }
}

proof fn one_more_way(cup: Int, ways: Int, exits: Int, design: Design) {
  require 0 < ways <= 1 << 64, 0 <= exits <= design.exits.size
  decreases exits

  spec outlet = outlet_of(design, u64(ways - 1))
  claim ways_by_exits(cup, ways, exits, design)
    == ways_by_exits(cup, ways - 1, exits, design)
      + Int(outlet < exits and cup_at(design, outlet) == cup)

  if exits > 0 { one_more_way(cup, ways, exits - 1, design) }
}

proof fn exits_add_up(cup: Int, ways: Int, design: Design) {
  require 0 <= ways <= 1 << 64
  decreases ways
  claim ways_into_cup(cup, ways, design) == ways_by_exits(cup, ways, design.exits.size, design)

  if ways > 0 {
    exits_add_up(cup, ways - 1, design)
    one_more_way(cup, ways, design.exits.size, design)
  }
}

proof fn shares_add_up(cup: Int, exits: Int, design: Design) {
  require 0 <= cup < design.proportions.parts.size, 0 <= exits <= design.exits.size
  decreases exits
  claim ways_by_exits(cup, 1 << 64, exits, design) * design.round
    == share_into(design.exits[..exits], cup_place(cup)) << 64

  if exits > 0 {
    shares_add_up(cup, exits - 1, design)
    if cup_at(design, exits - 1) == cup { each_outlet_has_its_share(exits - 1, design) }
  }
}
