import ./coins
import ./proportions { Part }
import ./rotors
import ./samples { SmallParts }

// A cell without decimals has to be exact, and any other within half a hundredth.
fn expect_shown(cell: Str, numerator: Int, denominator: Int) {
  digits = cell.replace(",", "").replace(".", "").to_int() else panic("the cell has a number")
  expect cell.starts_with("-") == (numerator < 0)
  if cell.cut('.').1 is some(decimals) {
    expect decimals.size == 2 and numerator % denominator != 0
    expect 2 * (digits * denominator - 100 * numerator).abs() <= denominator
  } else {
    expect digits * denominator == numerator
  }
}

// With a common factor, the sum that was asked for differs from the design's.
test "each cup's row has its ideal, its marbles and how far they're off" (
  parts: SmallParts,
  factor: u8,
  extra: u8,
  seed: u64,
) {
  asked = Proportions(parts.map(part => Part(part * (1 + Int(factor)))))
  design = Design(asked)
  marbles = Marbles(1 + 7 * Int(extra))
  by_rotors = rotors.run(design, marbles)
  by_coins = coins.run(design, marbles, seed)
  text = compare_cups(asked, design, marbles, by_rotors, by_coins)
  lines = text.lines()
  total = parts.sum()
  for cup, part in parts {
    cells = lines[3 + cup].words().list()
    expect cells.size == 7 and cells[0] == drawing.cup_name(cup)
    expect_shown(cells[1], asked.parts[cup], 1)
    expect_shown(cells[2], marbles * part, total)
    for (column, held) in [(3, by_rotors.cups[cup]), (5, by_coins.cups[cup])] {
      expect_shown(cells[column], held, 1)
      expect_shown(cells[column + 1], held * total - marbles * part, total)
    }
  }
}
