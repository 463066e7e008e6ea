// Designs the tree of junctions.
//
// A round is a number of launches from the top: the least power of four that's enough for the
// proportions' sum. Each exit of the top junction takes a quarter of a round, each exit one level
// down takes a sixteenth, and so on. A cup is given outlets whose shares add up to its part times
// the design's multiplier, and the rest of the round goes back to the top. A cup's outlets come out
// as the digits of that amount in base four, which is Knuth and Yao's tree for rolling a loaded
// die.
//
// The multiplier is the largest that fits the round, so 3:2 is laid out as 9:6. But that's only
// sure to be exact after 15 marbles, and it has to be after 5 and 10 too. 3:2 is, while 2:3 as 6:9
// holds 5 and 5 after ten. Proportions like that keep a multiplier of 1.
import ./exactness { ever_deals, is_exact_within_round }
import ./proportions { Proportions, Total }

// Where an exit leads. Junctions and cups are numbered from 0.
pub type Route = junction(u32) | cup(u32) | top

// `share` is how many of a round's launches leave by this exit.
pub data Exit { route: Route, share: Int }

pub type Design {
  pub readonly proportions: Proportions,  // These are in lowest terms.
  pub readonly multiplier: Int,           // A round delivers the proportions this many times.
  pub readonly round: Int,
  pub readonly exits: List<Exit>,  // Junction j has the four from 4 * j. Junction 0 is at the top.
}
  claim is_wired(@exits, @proportions.parts.size) and 4 * @exits[0].share == @round

  // The outlets that lead to a cup add up to its multiplied part.
  claim @multiplier >= 1
  claim every cup in 0..@proportions.parts.size {
    share_into(@exits, cup_place(cup)) == @multiplier * @proportions.parts[cup]
  }

  // The rest lead back to the top, and no smaller round would be enough for the total.
  claim share_into(@exits, place(:top)) == @round - @multiplier * @proportions.total
  claim is_power_of_four(@round) and (@round == 4 or @round / 4 < @proportions.total)

  claim splits_evenly(@exits)
  claim forms_a_tree(@exits)

  // Rotors hold the proportions at each multiple of the total within a round.
  claim every multiple in 1..@multiplier { ever_deals(@exits, multiple, @proportions) }

// Proofs give one number to each place that an exit can lead to. A junction has its own number, so
// the top is 0, and the cups are negative.
pub spec fn place(route: Route) -> Int {
  match route {
    :junction(junction) => junction
    :top => 0
    :cup(cup) => cup_place(cup)
  }
}

pub spec fn cup_place(cup: Int) -> Int { -1 - cup }

pub spec fn share_into(exits: [Exit], to: Int) -> Int {
  exits.sum(exit => if place(exit.route) == to { exit.share } else { 0 })
}

// Every junction has four exits with equal shares, and each leads to a real cup, a later junction
// or the top.
pub spec fn is_wired(exits: [Exit], cup_count: Int) -> Bool {
  exits.size >= 4 and exits.size % 4 == 0 and every at in 0..exits.size {
    exits[at].share >= 1 and exits[at].share == exits[at / 4 * 4].share and match exits[at].route {
      :junction(next) => at / 4 < next < exits.size / 4
      :cup(cup) => cup < cup_count
      :top => true
    }
  }
}

// Each exit of a junction below the top takes a quarter of what arrives there.
pub spec fn splits_evenly(exits: [Exit]) -> Bool {
  every junction in 1..exits.size / 4 {
    share_into(exits, junction) == 4 * exits[4 * junction].share
  }
}

// Just one exit leads to each junction below the top, and is_wired says that it's an earlier one's.
pub spec fn forms_a_tree(exits: [Exit]) -> Bool {
  every junction in 1..exits.size / 4 { ways_into(exits, junction) == 1 }
}

// The exit that leads to a junction below the top.
pub spec fn Design.way_into(self, junction: Int) -> Int {
  opaque

  require 1 <= junction < @exits.size / 4
  claim 0 <= result < 4 * junction and @exits[result].share == 4 * @exits[4 * junction].share
  claim every at, exit in @exits { (place(exit.route) == junction) == (at == result) }

  found = @exits.find_where(exit => place(exit.route) == junction) else 0
  proof the_only_way(@exits, junction, found)
  found
}

proof fn the_only_way(exits: [Exit], to: Int, way: Int) {
  require ways_into(exits, to) == 1, 0 <= way < exits.size, place(exits[way].route) == to
  claim every at, exit in exits {
    if place(exit.route) == to { at == way }
  }

  claim share_into(exits, to) == exits[way].share
}

pub spec fn ways_into(exits: [Exit], to: Int) -> Int {
  exits.count(exit => place(exit.route) == to)
}

spec fn open_share(exits: [Exit], from: Int) -> Int { exits[from..].sum(exit => exit.share) }

spec fn is_power_of_four(n: Int) -> Bool {
  n == 1 or (n > 1 and n % 4 == 0 and is_power_of_four(n / 4))
}

pub fn Design.new(asked: Proportions) -> Design {
  claim asked.is_multiple_of(result.proportions)

  // If it's multiplied at all, there's no room to multiply it further.
  claim result.multiplier == 1 or share_into(result.exits, place(:top)) < result.proportions.total

  proportions = asked.in_lowest_terms()
  round = round_for(proportions.total)
  multiplier = round / proportions.total
  exits = lay_out(proportions, multiplier, round)
  if is_exact_within_round(exits, proportions, multiplier) {
    Design { proportions, multiplier, round, exits }
  } else {
    Design { proportions, multiplier: 1, round, exits: lay_out(proportions, 1, round) }
  }
}

// Gives each cup outlets for `multiplier` times its part, and sends the rest of the round back.
fn lay_out(proportions: Proportions, multiplier: Int, round: Int) -> List<Exit> {
  proved require round >= 4 and is_power_of_four(round)
  require multiplier >= 1, multiplier * proportions.total <= round
  claim is_wired(result, proportions.parts.size) and 4 * result[0].share == round
  claim splits_evenly(result) and forms_a_tree(result)
  claim every cup, part in proportions.parts {
    share_into(result, cup_place(cup)) == multiplier * part
  }

  claim share_into(result, place(:top)) == round - multiplier * proportions.total

  var owed = proportions.parts.map(part => multiplier * part)
  var spare = round - multiplier * proportions.total
  var exits = List<Exit>(), at = 0
  add_junction(edit exits, round)

  // New exits go at the end, so the larger shares are always handed out first.
  while at < exits.size {
    invariant is_wired(exits, owed.size) and 4 * exits[0].share == round
    invariant splits_evenly(exits) and forms_a_tree(exits)
    invariant every exit in exits { is_power_of_four(exit.share) }

    // The exits that haven't been reached are still open.
    invariant every later in at..exits.size { exits[later].route is :top }
    invariant spare >= 0 and every amount in owed { amount >= 0 }
    invariant every each_cup in 0..owed.size {
      owed[each_cup] + share_into(exits, cup_place(each_cup))
        == multiplier * proportions.parts[each_cup]
    }

    // The exits that are still open have just enough for what's owed.
    invariant owed.sum() + spare == open_share(exits, at)
    invariant share_into(exits, place(:top)) == owed.sum() + round - multiplier * proportions.total

    share = exits[at].share
    cup = most_owed(owed)
    if owed[cup] >= share {
      owed[cup] -= share
      connect(edit exits, at, :cup(u32(cup)))
    } else if spare >= share {
      spare -= share
    } else {
      prove share > 1 and share % 4 == 0
      prove share_into(exits, exits.size / 4) == 0 and ways_into(exits, exits.size / 4) == 0
      connect(edit exits, at, :junction(u32(exits.size / 4)))
      add_junction(edit exits, share)
    }

    at += 1
  }

  exits
}

pub fn Design.junction_count(self) -> Int { @exits.size / 4 }

pub fn Design.cup_count(self) -> Int { @proportions.parts.size }

// These count the launches in a round that land in a cup, and those that go back to the top.
pub fn Design.marbles_per_round(self) -> Int { @multiplier * @proportions.total }

pub fn Design.returns_per_round(self) -> Int {
  claim result == @exits.sum(exit => if exit.route is :top { exit.share } else { 0 })
  claim result <= @round - @proportions.total

  @round - @marbles_per_round()
}

// Counts the junctions on the longest way down.
pub fn Design.levels(self) -> Int { @round.trailing_zeros() / 2 }

// The top junction is on level 0.
pub spec fn level_of(design: Design, junction: Int) -> Int {
  require 0 <= junction < design.exits.size / 4
  decreases junction
  claim result >= 0

  if junction == 0 { 0 } else { level_of(design, design.way_into(junction) / 4) + 1 }
}

// No junction is deeper than the total needs: the levels above it have too few paths between them.
pub proof fn no_level_is_spare(junction: Int, design: Design) {
  require 1 <= junction < design.exits.size / 4
  claim 1 << (2 * level_of(design, junction)) < design.proportions.total

  shares_follow_levels(junction, design)
}

pub proof fn shares_follow_levels(junction: Int, design: Design) {
  require 0 <= junction < design.exits.size / 4
  decreases junction
  claim design.exits[4 * junction].share * (4 << (2 * level_of(design, junction))) == design.round
  claim level_of(design, junction) < 31

  if junction > 0 { shares_follow_levels(design.way_into(junction) / 4, design) }
}

fn round_for(total: Total) -> Int {
  claim result >= max(4, total) and is_power_of_four(result)
  claim result == 4 or result / 4 < total

  var round = 4
  while round < total { round *= 4 }
  round
}

// The new junction's exits lead back to the top until they're given another route.
fn add_junction(edit exits: List<Exit>, arrivals: Int) {
  claim every to: Int {
    share_into(exits, to) == share_into(old exits, to) + if to == 0 { arrivals / 4 * 4 } else { 0 }
  }

  claim every to: Int {
    if to != 0 { ways_into(exits, to) == ways_into(old exits, to) }
  }

  claim every from in 0..=(old exits).size {
    open_share(exits, from) == open_share(old exits, from) + arrivals / 4 * 4
  }

  exits.grow_by(4, Exit { route: :top, share: arrivals / 4 })
}

fn connect(edit exits: List<Exit>, at: Int, route: Route) {
  require 0 <= at < exits.size, exits[at].route is :top
  claim every to: Int {
    if to != 0 {
      share_into(exits, to)
        == share_into(old exits, to) + if place(route) == to { (old exits)[at].share } else { 0 }
    }
  }

  claim every to: Int {
    if to != 0 {
      ways_into(exits, to) == ways_into(old exits, to) + Int(place(route) == to)
    }
  }

  claim if place(route) != 0 {
    share_into(exits, 0) == share_into(old exits, 0) - (old exits)[at].share
  }

  claim open_share(exits, at + 1) == open_share(old exits, at + 1)

  exits[at].route = route
}

fn most_owed(owed: [Int]) -> Int {
  require owed.size > 0
  claim 0 <= result < owed.size and every amount in owed { amount <= owed[result] }

  var most = 0
  for cup in 1..owed.size {
    if owed[cup] > owed[most] { most = cup }
  }

  most
}
