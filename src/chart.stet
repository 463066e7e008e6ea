// Charts how far the runs strayed, with a column for each reading. Both axes are logarithmic, since
// the coins can end up thousands of times further out than the rotors.
import ./ranking { Spread }
import ./stray { Reading }

const label_width = 8

// The bottom row is for a tenth of a marble or less, and the top one for a power of ten.
type Scale { decades: Int, rows_per_decade: Int }

// A single run's range is all under its own marks, so it gets no dots.
pub fn single_run(readings: [Reading]) -> List<Spread> {
  readings.map(reading => Spread.of([reading.furthest]))
}

// `total` is the proportions' sum. Dividing a stray by it gives marbles.
pub fn plot(rotors: [Reading], coins: [Spread], total: Int) -> Text {
  require rotors.size == coins.size, rotors.size > 0

  last = rotors.size - 1
  scale = Scale(F64(max(rotors[last].furthest, coins[last].highest)) / F64(total))
  rotor_rows = rotors.map(reading => scale.row_of(F64(reading.furthest) / F64(total)))
  coin_rows = coins.map(spread => scale.row_of(F64(spread.median) / F64(total)))
  lowest_rows = coins.map(spread => scale.row_of(F64(spread.lowest) / F64(total)))
  highest_rows = coins.map(spread => scale.row_of(F64(spread.highest) / F64(total)))

  var text = ""
  for row in reverse 0..scale.row_count() {
    var line = scale.margin(row)
    for column in 0..=last {
      is_in_range = lowest_rows[column] <= row <= highest_rows[column]
      line.add(mark(rotor_rows[column] == row, coin_rows[column] == row, is_in_range))
    }

    text.add("{line.trim_end()}\n")
  }

  text + marble_axis(rotors.map(reading => reading.delivered))
}

table mark(has_rotors: Bool, has_coins: Bool, is_in_range: Bool) -> Str {
  true  | true  | _     => "*"
  true  | false | _     => "o"
  false | true  | _     => "x"
  false | false | true  => "·"
  false | false | false => " "
}

pub const legend = under_marks("o rotors   x coins   * both        marbles delivered (log scales)")

pub const range_legend =
  under_marks("The x is the coin runs' median, and the dots are their range.")

// Makes a line that starts below the first column of marks, past the labels, a space and the axis.
fn under_marks(text: Str) -> Text { " ".repeat(label_width + 2) + text + "\n" }

fn Scale.new(highest: F64) -> Scale {
  var decades = 1
  while F64(10.pow(decades - 1)) < highest { decades += 1 }
  Scale { decades, rows_per_decade: max(3, 16 / decades) }
}

fn Scale.row_count(self) -> Int { @decades * @rows_per_decade + 1 }

fn Scale.row_of(self, stray: F64) -> Int {
  if stray <= 0.1 { return 0 }
  height = (stray.log10() + 1.0) * F64(@rows_per_decade)
  height.round().to_int(0, @row_count() - 1) else panic("the scale fits the highest stray")
}

fn Scale.margin(self, row: Int) -> Text {
  if row % @rows_per_decade != 0 { return " ".repeat(label_width) + " │" }
  label = if row == 0 { "≤ 0.1" } else { stray_label(10.pow(row / @rows_per_decade - 1)) }
  label.pad_start(label_width) + " ┤"
}

// A label that's too wide would push its row's marks out of their columns.
fn stray_label(marbles: Int) -> Text {
  in_full = marbles.with_commas()
  if in_full.size <= label_width { in_full } else { short_number(marbles) }
}

// Has a tick for the last marble, and for each power of ten whose label has room before it.
fn marble_axis(delivered: [Int]) -> Text {
  last = delivered.size - 1
  last_label = short_number(delivered[last])
  last_label_at = last + 1 - last_label.size
  var ticks = List.filled(delivered.size, "─"), labels = "", power = 1
  while power < delivered[last] {
    column = delivered.partition_point(marbles => marbles < power)
    label = short_number(power)
    if column + label.size < last_label_at {
      ticks[column] = "┬"
      labels = labels.pad_end(column) + label
    }

    power *= 10
  }

  ticks[last] = "┬"
  axis = " ".repeat(label_width) + " └{ticks.join("")}\n"
  axis + under_marks(labels.pad_end(last_label_at) + last_label)
}

// Shortens a number only if that loses nothing.
fn short_number(n: Int) -> Text {
  for (unit, suffix) in [(1_000_000_000, "B"), (1_000_000, "M"), (1000, "k")] {
    if n % unit == 0 and n / unit < 1000 { return "{n / unit}{suffix}" }
  }

  n.with_commas()
}
