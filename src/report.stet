// Puts what the program prints into words.
import unicode
import ./chart
import ./design { Design }
import ./drawing
import ./outcome { Marbles, Outcome }
import ./proportions { Proportions, Total }

pub fn describe_design(asked: Proportions, design: Design) -> Text {
  goal = if asked.text().size <= 40 { asked.text() } else { asked.parts.size.with_noun("cup") }
  junctions = design.junction_count().with_noun("junction")
  returning = design.round - design.proportions.total
  returns = if returning == 0 { "None" } else { "In all, {returning}/{design.round}" }

  """
    A marble run for {goal}, with {junctions}

    {drawing.draw(design)}
    Each ○ is a junction with four exits. Beside each outlet is its share of the
    launches from the top. {returns} of them go back to be launched again.

    """
}

// Lists what each cup should hold beside what it got, and then sums up the two runs.
pub fn compare_cups(
  asked: Proportions,
  design: Design,
  marbles: Marbles,
  rotors: Outcome,
  coins: Outcome,
) -> Text {
  var rows: List<List<Text>> = [["cup", "part", "ideal", "rotors", "off by", "coins", "off by"]]
  for cup, part in asked.parts {
    ideal = marbles * part
    rows.push([
      drawing.cup_name(cup),
      part.with_commas(),
      fraction(ideal, asked.total),
      rotors.cups[cup].with_commas(),
      signed_fraction(rotors.cups[cup] * asked.total - ideal, asked.total),
      coins.cups[cup].with_commas(),
      signed_fraction(coins.cups[cup] * asked.total - ideal, asked.total),
    ])
  }

  summary: List<List<Text>> = [
    ["", "rotors", "coins"],
    [
      "furthest that a cup ever strayed, in marbles",
      fraction(rotors.furthest_stray(), design.proportions.total),
      fraction(coins.furthest_stray(), design.proportions.total),
    ],
    ["launches from the top", rotors.launches().with_commas(), coins.launches().with_commas()],
    [
      "widest gap in use between a junction's exits",
      rotors.widest_gap().with_commas(),
      coins.widest_gap().with_commas(),
    ],
  ]

  """
    After {marbles.with_noun("marble")}

    {labeled_rows(rows)}
    {labeled_rows(summary)}
    """
}

pub fn chart_strays(design: Design, rotors: Outcome, coins: Outcome) -> Text {
  """
    The furthest that any cup had strayed from its ideal, in marbles

    {chart.plot(rotors.readings, chart.single_run(coins.readings), design.proportions.total)}
              {chart.legend}        marbles delivered (log scales)

    """
}

// Each row has a label, and then numbers.
fn labeled_rows(rows: [List<Text>]) -> Text {
  unicode.format_table(rows, [unicode.Align.left] + List.filled(rows[0].size, unicode.Align.right))
}

// Only an exact whole number is written without decimals, so that a near miss can't pass for one.
fn fraction(numerator: Int, denominator: Total) -> Text {
  require numerator >= 0

  if numerator % denominator == 0 { return (numerator / denominator).with_commas() }
  hundredths = numerator.mul_div(100, denominator, :half_up) else panic("it's a count of marbles")
  "{(hundredths / 100).with_commas()}.{(hundredths % 100).zero_pad(2)}"
}

fn signed_fraction(numerator: Int, denominator: Total) -> Text {
  sign = if numerator > 0 { "+" } else if numerator < 0 { "-" } else { "" }
  sign + fraction(numerator.abs(), denominator)
}

test signed_fraction {
  0, 9                                   => "0"
  -18, 9                                 => "-2"
  5, 9                                   => "+0.56"
  -1, 1000                               => "-0.00"
  999_999, 1000                          => "+1,000.00"
  999_999_999_999_999_999, 1_000_000_000 => "+1,000,000,000.00"
}
