import ./coins
import ./proportions { Part }
import ./rotors
import ./samples { Parts, SmallParts, proportions_of }

// Reads the report as a class would. With the parts not multiplied, all but their sum would go
// back, and the longest way down would have a junction for each factor of four in the round.
fn expect_returns_add_up(asked: Proportions) {
  total = asked.in_lowest_terms().total
  var levels = 1
  while 4.pow(levels) < total { levels += 1 }
  round = 4.pow(levels)

  text = describe_design(asked, Design(asked))
  var returning = 0
  for line in text.lines() {
    (branch, some(outlet)) = line.cut_text("── ") else continue
    expect (branch.char_count() - 5) / 4 <= levels
    share = outlet.strip_prefix("back to top") else continue
    returning += share.trim().trim_suffix("/{round}").to_int() else panic("it's a share of a round")
  }

  expect returning <= round - total
  said = if returning == 0 { "None" } else { "In all, {returning}/{round}" }
  expect text.contains(". {said} of them go back")
}

test "the share that goes back is the drawing's, and multiplying adds no returns or levels" (
  small: SmallParts,
  large: Parts,
) {
  expect_returns_add_up(proportions_of(small))
  expect_returns_add_up(Proportions(large + [1]))
}

// A cell without decimals has to be exact, and any other within half a hundredth.
fn expect_shown(cell: Str, numerator: Int, denominator: Int) {
  digits = cell.replace(",", "").replace(".", "").to_int() else panic("the cell has a number")
  expect cell.starts_with("-") == (numerator < 0)
  if cell.cut('.').1 is some(decimals) {
    expect decimals.size == 2 and numerator % denominator != 0
    expect 2 * (digits * denominator - 100 * numerator).abs() <= denominator
  } else {
    expect digits * denominator == numerator
  }
}

// With a common factor, the sum that was asked for differs from the design's.
test "each cup's row has its ideal, its marbles and how far they're off" (
  parts: SmallParts,
  factor: u8,
  extra: u8,
  seed: u64,
) {
  asked = Proportions(parts.map(part => Part(part * (1 + Int(factor)))))
  design = Design(asked)
  marbles = Marbles(1 + 7 * Int(extra))
  by_rotors = rotors.run(design, marbles)
  by_coins = coins.run(design, marbles, seed)
  text = compare_single(asked, design, marbles, by_rotors, by_coins)
  lines = text.lines()
  total = parts.sum()
  for cup, part in parts {
    cells = lines[3 + cup].words().list()
    expect cells.size == 7 and cells[0] == drawing.cup_name(cup)
    expect_shown(cells[1], asked.parts[cup], 1)
    expect_shown(cells[2], marbles * part, total)
    for (column, held) in [(3, by_rotors.cups[cup]), (5, by_coins.cups[cup])] {
      expect_shown(cells[column], held, 1)
      expect_shown(cells[column + 1], held * total - marbles * part, total)
    }
  }
}

// Returns the numbers in the row that has this label.
fn cells_after(text: Str, label: Str) -> List<Text> {
  rest = text.cut_text("\n{label}  ").1 else panic("a row has that label")
  rest.cut('\n').0.words().map(cell => "{cell}")
}

// Runs each seed alone, and works out the three tables by hand.
fn expect_same_as_by_hand(asked: Proportions, marbles: Marbles, seed: u64, count: Int) {
  design = Design(asked)
  by_rotors = rotors.run(design, marbles)
  together = series.run(design, marbles, seed, ranges.RunCount(count))
  text = compare_series(asked, design, marbles, by_rotors, together)
  alone = List.filled_by(count, at => coins.run(design, marbles, seed +% u64(at)))
  for cup, part in asked.parts {
    cells = cells_after(text, drawing.cup_name(cup))
    held = alone.map(run => run.cups[cup]).sorted()
    expect cells.size == 7
    expect_shown(cells[0], part, 1)
    expect_shown(cells[1], marbles * part, asked.total)
    expect_shown(cells[2], by_rotors.cups[cup], 1)
    expect_shown(cells[3], by_rotors.cups[cup] * asked.total - marbles * part, asked.total)
    expect_shown(cells[4], held[0], 1)
    expect_shown(cells[5], held.sum(), count)
    expect_shown(cells[6], held[count - 1], 1)
  }

  ranked = List.filled_by(count, at => (alone[at].furthest_stray(), at)).sorted()
  strays = cells_after(text, "furthest a cup ever strayed, in marbles")
  launches = cells_after(text, "launches from the top")
  gaps = cells_after(text, "widest gap in use of exits, at the end")
  for column, place in [1, count.ceil_div(2), count] {
    (stray, at) = ranked[place - 1]
    expect_shown(strays[1 + column], stray, design.proportions.total)
    expect_shown(launches[1 + column], alone[at].launches(), 1)
    expect_shown(gaps[1 + column], alone[at].widest_gap_at_end(), 1)
    expect cells_after(text, "seed")[column].to_u64() == seed +% u64(at)
  }

  expect_score(text, "at their furthest", by_rotors, alone, run => run.furthest_stray())
  expect_score(text, "at the last marble", by_rotors, alone, run => {
    offs =
      List.filled_by(run.cups.size, cup => run.cups[cup] * asked.total - marbles * asked.parts[cup])
    offs.map(off => off.abs()).max() else panic("there's a cup")
  })
}

fn expect_score(
  text: Str,
  label: Str,
  by_rotors: Outcome,
  alone: [Outcome],
  stray: fn(Outcome) -> Int,
) {
  signs = alone.map(run => (stray(run) - stray(by_rotors)).sign())
  expect cells_after(text, label)
    == [-1, 0, 1].map(wanted => "{signs.count(sign => sign == wanted)}")
}

test "a series' tables are what its seeds give alone" (
  parts: SmallParts,
  factor: u8,
  extra: u8,
  seed: u64,
  runs: u8,
) {
  asked = Proportions(parts.map(part => Part(part * (1 + Int(factor)))))
  expect_same_as_by_hand(asked, Marbles(1 + Int(extra)), seed, 2 + Int(runs) % 40)
}

// After one marble, every stray here is printed as 0.50, but those in cup B are a little less.
test "strays that are printed alike are still ranked and scored apart" {
  expect_same_as_by_hand(Proportions([999_999, 1_000_000]), Marbles(each(1..=4)), 1, 20)
}

test "with one cup, every run ties" { expect_same_as_by_hand(Proportions([7]), 5, 1, 6) }

// Returns each row of a single run's summary, as its label and its two figures.
fn summary_after(asked: Proportions, marbles: Marbles, seed: u64) -> List<(Text, List<F64>)> {
  design = Design(asked)
  by_coins = coins.run(design, marbles, seed)
  text = compare_single(asked, design, marbles, rotors.run(design, marbles), by_coins)
  table_text = text.split_text("\n\n").last() else panic("the summary comes last")
  table_text.lines()[1..].map(row => {
    label = row.cut_text("  ").0
    figures = cells_after(text, label).map(cell => {
      cell.replace(",", "").to_float() else panic("the cell has a number")
    })

    ("{label}", figures)
  })
}

// A longer run begins with the same marbles, so a total or a record can only grow.
test "a figure that can fall with more marbles is labeled as being at the end" (
  parts: SmallParts,
  first: u8,
  more: u8,
  seed: u64,
) {
  asked = proportions_of(parts)
  sooner = summary_after(asked, Marbles(1 + Int(first)), seed)
  later = summary_after(asked, Marbles(2 + Int(first) + Int(more)), seed)
  expect sooner.size == 3
  for row, (label, figures) in sooner {
    for column, figure in figures {
      expect later[row].1[column] >= figure or label.ends_with("at the end")
    }
  }
}
