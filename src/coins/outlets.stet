// Finds where a launch leaves the tree, without visiting each junction on its way.
import ../design { Design }
import ./model {
  an_outlet_is_the_end, cup_at, exit_within, only_the_turns_matter, outlet_of, turn_at,
}

// A table for this many levels takes 32 KB. Few launches go deeper, even with the most cups.
const max_table_levels = 7

pub type Outlets {
  pub readonly design: read Design,
  table_levels: Int,
  table: List<u16>,  // The last exit that each sequence of flips takes within the table's levels.
  cups: List<u16>,   // The cup that each exit leads to, or the number of cups if there's none.
}
  claim is_table(@table, @table_levels, @design)
  claim @cups.size == @design.exits.size
    and every exit, cup in @cups { cup == cup_at(@design, exit) }

spec fn is_table(table: [u16], levels: Int, design: Design) -> Bool {
  1 <= levels <= max_table_levels
    and table.size == 1 << (2 * levels)
    and every flips in 0..table.size { table[flips] == exit_within(design, u64(flips), levels) }
}

pub fn Outlets.new(design: Design) -> Outlets {
  claim result.design == design

  table_levels = min(design.levels(), max_table_levels)
  cups = design.exits.map(exit => {
    u16(if exit.route is :cup(cup) { Int(cup) } else { design.cup_count() })
  })

  Outlets { design, table_levels, table: make_table(design, table_levels), cups }
}

// Each level makes the table four times as long, with a quarter for each of its turns.
fn make_table(design: Design, levels: Int) -> List<u16> {
  require 1 <= levels <= max_table_levels
  claim is_table(result, levels, design)

  var table: List<u16> = [0, 1, 2, 3]
  table.reserve(1 << (2 * levels))
  for level in 1..levels { add_level(design, level, edit table) }

  table
}

fn add_level(design: Design, level: Int, edit table: List<u16>) {
  proved require level < max_table_levels and is_table(table, level, design)
  claim is_table(table, level + 1, design)

  size = table.size
  table.grow_to(4 * size, 0)
  for low in 0..size {
    invariant table.size == 4 * size
      and every flips in low..size { table[flips] == (old table)[flips] }
    invariant every turn in 0..4 {
      every flips in turn * size..turn * size + low {
        table[flips] == exit_within(design, u64(flips), level + 1)
      }
    }

    exit = table[low]
    (first, step) = if design.exits[exit].route is :junction(next) {
      (u16(4 * next), u16(1))
    } else {
      (exit, u16(0))
    }

    table[low] = first
    table[low + size] = first + step
    table[low + 2 * size] = first + 2 * step
    table[low + 3 * size] = first + 3 * step
    prove every turn in 0..4 {
      exit_within(design, u64(low + turn * size), level + 1) == first + turn * step
    } by {
      has_low_turns(design, u64(low + turn * size), u64(low), level)
      prove turn_at(u64(low + turn * size), level) == turn
    }
  }
}

proof fn has_low_turns(design: Design, flips: u64, low: u64, levels: Int) {
  require 1 <= levels <= 8, low == flips % (1 << (2 * levels))
  claim exit_within(design, flips, levels) == exit_within(design, low, levels)
}

// Returns the last exit that a launch takes. Each junction uses up two bits of `flips`, from the
// lowest. That's enough for 32 levels, and a design has at most 15.
pub inline fn Outlets.find(self, flips: u64) -> Int {
  claim result == outlet_of(@design, flips)

  proof has_low_turns(@design, flips, flips & u64(@table.size - 1), @table_levels)
  var exit = Int(@table[Int(flips & u64(@table.size - 1))]), used = 2 * @table_levels
  while @design.exits[exit].route is :junction(next) {
    invariant 2 <= used <= 64 and used % 2 == 0 and exit == exit_within(@design, flips, used / 2)

    exit = 4 * next + Int((flips >> used) & 3)
    used += 2
  }

  proof an_outlet_is_the_end(@design, flips, used / 2, 32)
  exit
}

// Returns the number of cups if the outlet leads back to the top. That saves a branch which nothing
// could predict.
pub inline fn Outlets.cup_of(self, outlet: Int) -> u16 {
  claim 0 <= outlet < @design.exits.size and result == cup_at(@design, outlet)

  @cups[outlet]
}

// Given the uses of the outlets, fills in those of the exits that lead to junctions.
pub fn add_up_junctions(design: Design, edit exit_uses: [Int]) {
  for at in reverse 0..design.exits.size {
    if design.exits[at].route is :junction(next) {
      exit_uses[at] = exit_uses[4 * next..4 * next + 4].sum()
    }
  }
}
