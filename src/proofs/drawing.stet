// Why a walk down the tree meets each outlet once.
part of drawing

// Is the exit on the way from the top to this one?
spec fn is_on_the_way(exit: Int, to: Int, design: Design) -> Bool {
  require 0 <= to < design.exits.size
  decreases to
  claim if result { exit <= to }

  exit == to or (to >= 4 and is_on_the_way(exit, design.way_into(to / 4), design))
}

spec fn exits_on_the_way(junction: Int, turns: Int, to: Int, design: Design) -> Int {
  require 0 <= to < design.exits.size

  Int(turns > 0 and is_on_the_way(4 * junction, to, design))
    + Int(turns > 1 and is_on_the_way(4 * junction + 1, to, design))
    + Int(turns > 2 and is_on_the_way(4 * junction + 2, to, design))
    + Int(turns > 3 and is_on_the_way(4 * junction + 3, to, design))
}

// A way that goes on past an exit takes just one of the next junction's.
proof fn the_way_goes_on(exit: Int, to: Int, design: Design) {
  require 0 <= exit < design.exits.size, 0 <= to < design.exits.size
  decreases to
  claim exits_on_the_way(0, 4, to, design) == 1
  claim Int(is_on_the_way(exit, to, design))
    == Int(exit == to)
      + if design.exits[exit].route is :junction(next) {
        exits_on_the_way(next, 4, to, design)
      } else {
        0
      }

  if to >= 4 { the_way_goes_on(exit, design.way_into(to / 4), design) }
}

proof fn is_met_by_its_way(junction: Int, turns: Int, to: Int, design: Design) {
  require 0 <= junction < design.exits.size / 4, 0 <= turns <= 4, 0 <= to < design.exits.size
  decreases (design.exits.size - junction, turns)
  claim outlets_below(junction, turns, design).count_of(to)
    == if design.exits[to].route is :junction(_) {
      0
    } else {
      exits_on_the_way(junction, turns, to, design)
    }

  if turns > 0 {
    exit = 4 * junction + turns - 1
    is_met_by_its_way(junction, turns - 1, to, design)
    the_way_goes_on(exit, to, design)
    if design.exits[exit].route is :junction(next) { is_met_by_its_way(next, 4, to, design) }
  }
}

proof fn each_outlet_is_met_once(exit: Int, design: Design) {
  require 0 <= exit < design.exits.size
  claim outlets_below(0, 4, design).count_of(exit)
    == Int(design.exits[exit].route is not :junction(_))

  is_met_by_its_way(0, 4, exit, design)
  the_way_goes_on(0, exit, design)
}
