// Finds where a launch leaves the tree, without visiting each junction on its way.
import ../design { Design }

// A table for this many levels takes 32 KB. Few launches go deeper, even with the most cups.
const max_table_levels = 7

pub type Outlets {
  pub readonly design: read Design,
  table_levels: Int,
  table: List<u16>,  // The last exit that each sequence of flips takes within the table's levels.
  cups: List<u16>,   // The cup that each exit leads to, or the number of cups if there's none.
}

pub fn Outlets.new(design: Design) -> Outlets {
  table_levels = min(design.levels(), max_table_levels)
  var table = List.filled(1 << (2 * table_levels), u16(0))
  fill_table(design, 0, 0, 1, edit table)
  cups = design.exits.map(exit => {
    u16(if exit.route is :cup(cup) { Int(cup) } else { design.cup_count() })
  })

  Outlets { design, table_levels, table, cups }
}

// The flips that reach this junction are `first`, `first + stride` and so on.
fn fill_table(design: Design, junction: Int, first: Int, stride: Int, edit table: [u16]) {
  for turn in 0..4 {
    exit = 4 * junction + turn
    var at = first + turn * stride
    if design.exits[exit].route is :junction(next) and 4 * stride < table.size {
      fill_table(design, next, at, 4 * stride, edit table)
      continue
    }

    while at < table.size {
      table[at] = u16(exit)
      at += 4 * stride
    }
  }
}

// Returns the last exit that a launch takes. Each junction uses up two bits of `flips`, from the
// lowest. That's enough for 32 levels, and a design has at most 15.
pub inline fn Outlets.find(self, flips: u64) -> Int {
  var exit = Int(@table[Int(flips & u64(@table.size - 1))]), used = 2 * @table_levels
  while @design.exits[exit].route is :junction(next) {
    exit = 4 * next + Int((flips >> used) & 3)
    used += 2
  }

  exit
}

// Returns the number of cups if the outlet leads back to the top. That saves a branch which nothing
// could predict.
pub inline fn Outlets.cup_of(self, outlet: Int) -> u16 { @cups[outlet] }

// Given the uses of the outlets, fills in those of the exits that lead to junctions.
pub fn add_up_junctions(design: Design, edit exit_uses: [Int]) {
  for at in reverse 0..design.exits.size {
    if design.exits[at].route is :junction(next) {
      exit_uses[at] = exit_uses[4 * next..4 * next + 4].sum()
    }
  }
}
