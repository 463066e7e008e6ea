import ./coins
import ./design { Design }
import ./proportions { Proportions }
import ./rotors
import ./samples { Parts }

test short_number {
  1             => "1"
  9000          => "9k"
  9001          => "9,001"
  1_500_000     => "1,500,000"
  10_000_000    => "10M"
  1_000_000_000 => "1B"
}

test "a stray is drawn beside its own label" {
  scale = Scale(1000.0)
  (stray, label) = each((0.0, "≤ 0.1"), (1.0, "1"), (10.0, "10"), (1000.0, "1,000"))
  expect scale.margin(scale.row_of(stray)).trim() == "{label} ┤"
}

test "the label for a far stray leaves its mark in its column" {
  near = [Reading { delivered: 1_000_000_000, furthest: 0 }]
  far = single_run([Reading { delivered: 1_000_000_000, furthest: 68_129_207 }])
  expect plot(near, far, 1).lines()[0] == "    100M ┤x"
  expect plot(near, far, 100).lines()[0] == "      1M ┤x"
}

test "the axis leaves out a label that would run into the last one" {
  delivered = List.filled(10, 1) + List.filled(10, 10) + List.filled(5, 100) + [1234]
  expect marble_axis(delivered).lines().map(line => line.trim())
    == ["└┬─────────┬──────────────┬", "1         10         1,234"]
}

test "each column has one mark for each run, and fits a terminal" (
  parts: Parts,
  extra: u8,
  seed: u64,
) {
  design = Design(Proportions(parts + [1]))
  marbles = 1 + Int(extra)
  picture = plot(
    rotors.run(design, marbles).readings,
    single_run(coins.run(design, marbles, seed).readings),
    design.proportions.total,
  )
  expect picture.count("o") + picture.count("*") == 61
  expect picture.count("x") + picture.count("*") == 61
  expect not picture.contains("·")
  expect picture.lines().all(line => line.char_count() <= 80)
}

// The rows' heights are read from the labels alone: the top one, and the tenth at the bottom.
test "each mark is in the row that's nearest to its own run's stray" (
  by_rotors: u16,
  by_coins: [u32; 6],
  total: u8,
) {
  sum = 1 + Int(total)
  strays = by_coins.map(stray => Int(stray)).sorted()
  times = [1, 10, 100, 1000, 10_000, 100_000]
  rotor_readings = times.map(delivered => Reading { delivered, furthest: by_rotors })
  coin_readings = List.filled_by(6, at => Reading { delivered: times[at], furthest: strays[at] })
  lines = plot(rotor_readings, single_run(coin_readings), sum).lines().map(line => "{line}")
  bottom = lines.size - 3
  label = lines[0].cut_text("┤").0.trim().replace(",", "").replace("M", "e6").replace("B", "e9")
  top = label.to_float() else panic("the top row has a label")
  rows_per_decade = F64(bottom) / (top.log10() + 1.0)
  for (mark, readings) in [('o', rotor_readings), ('x', coin_readings)] {
    for column, reading in readings {
      row = lines.find_where(line => {
        line.char_list().get(label_width + 2 + column) is some(found)
          and (found == Char(mark) or found == '*')
      })

      height = F64(bottom - (row else panic("each reading has a mark")))
      stray = max(F64(reading.furthest) / F64(sum), 0.1)
      expect (height - (stray.log10() + 1.0) * rows_per_decade).abs() <= 0.5001
    }
  }
}

// Returns the marks in a chart of one column, from the bottom row up.
fn column_of(by_rotors: Int, by_coins: [Int], total: Int) -> Text {
  picture = plot([Reading { delivered: 1, furthest: by_rotors }], [Spread.of(by_coins)], total)
  lines = picture.lines()
  var marks = ""
  for line in reverse lines[..lines.size - 2] {
    marks.push_char(line.char_list().get(label_width + 2) else ' ')
  }

  marks
}

// These strays are in tenths of a marble.
test column_of {
  1, [10, 32, 100], 10   => "o       ····x····"
  10, [0, 32, 56], 10    => "········o···x··  "
  32, [10, 32, 56], 10   => "        ····*··  "
  100, [3, 3, 6, 10], 10 => "    x····       o"
  1, [10, 10, 1000], 10  => "o    x··········"
}
