import ./coins
import ./design { Design }
import ./proportions { Proportions }
import ./rotors
import ./samples { Parts }

test short_number {
  1             => "1"
  9000          => "9k"
  9001          => "9,001"
  1_500_000     => "1,500,000"
  10_000_000    => "10M"
  1_000_000_000 => "1B"
}

test "a stray is drawn beside its own label" {
  scale = Scale(1000.0)
  (stray, label) = each((0.0, "≤ 0.1"), (1.0, "1"), (10.0, "10"), (1000.0, "1,000"))
  expect scale.margin(scale.row_of(stray)).trim() == "{label} ┤"
}

test "the axis leaves out a label that would run into the last one" {
  delivered = List.filled(10, 1) + List.filled(10, 10) + List.filled(5, 100) + [1234]
  expect marble_axis(delivered).lines().map(line => line.trim())
    == ["└┬─────────┬──────────────┬", "1         10         1,234"]
}

test "each column has one mark for each run, and fits a terminal" (
  parts: Parts,
  extra: u8,
  seed: u64,
) {
  design = Design(Proportions(parts + [1]))
  marbles = 1 + Int(extra)
  picture = plot(
    rotors.run(design, marbles).readings,
    coins.run(design, marbles, seed).readings,
    design.proportions.total,
  )
  expect picture.count("o") + picture.count("*") == 61
  expect picture.count("x") + picture.count("*") == 61
  expect picture.lines().all(line => line.char_count() <= 80)
}
