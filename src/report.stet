// Puts what the program prints into words.
import unicode
import ./chart
import ./design { Design }
import ./drawing
import ./outcome { Outcome, Summary }
import ./proportions { Proportions, Total }
import ./ranges { Marbles }
import ./ranking { Ranking, Score, Spread, rank, score }
import ./series { Series }

pub fn describe_design(asked: Proportions, design: Design) -> Text {
  goal = if asked.text().size <= 40 { asked.text() } else { asked.parts.size.with_noun("cup") }
  junctions = design.junction_count().with_noun("junction")
  returning = design.returns_per_round()
  returns = if returning == 0 { "None" } else { "In all, {returning}/{design.round}" }

  """
    A marble run for {goal}, with {junctions}

    {drawing.draw(design)}
    Each ○ is a junction with four exits. Beside each outlet is its share of the
    launches from the top. {returns} of them go back to be launched again.

    """
}

// All that follows the design, when the coins are run once.
pub fn describe_single(
  asked: Proportions,
  design: Design,
  marbles: Marbles,
  rotors: Outcome,
  coins: Outcome,
  seed: u64,
) -> Text {
  """

    {compare_single(asked, design, marbles, rotors, coins)}
    {chart_single(design, rotors, coins)}
    {how_to_repeat(seed)}
    """
}

// All that follows the design, when the coins are run many times.
pub fn describe_series(
  asked: Proportions,
  design: Design,
  marbles: Marbles,
  rotors: Outcome,
  coins: Series,
  seed: u64,
) -> Text {
  """

    {compare_series(asked, design, marbles, rotors, coins)}
    {chart_series(design, rotors, coins)}
    To see one run alone, give its seed and leave out --runs
    {how_to_repeat(seed)}
    """
}

fn how_to_repeat(seed: u64) -> Text { "To flip the same coins again, add --seed {seed}\n" }

// Lists what each cup should hold beside what it got, and then sums up the two runs.
fn compare_single(
  asked: Proportions,
  design: Design,
  marbles: Marbles,
  rotors: Outcome,
  coins: Outcome,
) -> Text {
  cups = cup_rows(asked, marbles, rotors, ["coins", "off by"], cup => {
    count_cells(asked, marbles, cup, coins)
  })

  var summary: List<List<Text>> = [["", "rotors", "coins"]]
  summary += summary_rows(design, [rotors.summary(), coins.summary()])

  """
    After {marbles.with_noun("marble")}

    {labeled_rows(cups)}
    {labeled_rows(summary)}
    """
}

// Does the same for many runs with coins, and scores them against the rotors.
fn compare_series(
  asked: Proportions,
  design: Design,
  marbles: Marbles,
  rotors: Outcome,
  coins: Series,
) -> Text {
  at_furthest = score(coins.runs.map(run => run.summary.furthest_stray), rotors.furthest_stray())
  at_last = score(coins.runs.map(run => run.last_stray), rotors.last_stray(design.proportions))

  """
    After {marbles.with_noun("marble")}, with the coins run {coins.runs.size.with_noun("time")}

    {cup_ranges(asked, marbles, rotors, coins)}
    {three_runs(design, rotors, coins)}
    {scores(at_furthest, at_last)}{advice(at_furthest)}
    """
}

fn cup_ranges(asked: Proportions, marbles: Marbles, rotors: Outcome, coins: Series) -> Text {
  var rows: List<List<Text>> = [["", "", "", "", "", "coins", "coins", "coins"]]
  rows += cup_rows(asked, marbles, rotors, ["lowest", "average", "highest"], cup => {
    counts = coins.cups[cup]
    average = fraction(counts.sum, Total(coins.runs.size))
    [counts.lowest.with_commas(), average, counts.highest.with_commas()]
  })

  labeled_rows(rows)
}

fn three_runs(design: Design, rotors: Outcome, coins: Series) -> Text {
  Ranking { best, median, worst } = rank(coins.runs.map(run => run.summary.furthest_stray))
  three = [coins.runs[best], coins.runs[median], coins.runs[worst]]
  var rows: List<List<Text>> = [
    ["", "", "coins", "coins", "coins"],
    ["", "rotors", "best", "median", "worst"],
  ]

  rows += summary_rows(design, [rotors.summary()] + three.map(run => run.summary))
  rows.push(["seed", ""] + three.map(run => "{run.seed}"))  // Commas couldn't be typed back in.
  labeled_rows(rows)
}

fn scores(at_furthest: Score, at_last: Score) -> Text {
  labeled_rows([
    ["coin runs that strayed", "less than the rotors", "as far", "further"],
    score_row("at their furthest", at_furthest),
    score_row("at the last marble", at_last),
  ])
}

fn score_row(label: Str, runs: Score) -> List<Text> {
  [label, runs.less.with_commas(), runs.as_far.with_commas(), runs.further.with_commas()]
}

// There's only advice if the coins have won.
fn advice(at_furthest: Score) -> Str {
  if at_furthest.less <= at_furthest.further { return "" }
  "\nChance can beat taking turns for a while. Try more marbles.\n"
}

// Returns the headings and a row for each cup. The caller gives the last columns, for the coins.
fn cup_rows(
  asked: Proportions,
  marbles: Marbles,
  rotors: Outcome,
  coin_headings: List<Text>,
  coin_cells: fn(Size) -> List<Text>,
) -> List<List<Text>> {
  var rows: List<List<Text>> = [["cup", "part", "ideal", "rotors", "off by"] + coin_headings]
  for cup, part in asked.parts {
    ideal = fraction(marbles * part, asked.total)
    rows.push(
      [drawing.cup_name(cup), part.with_commas(), ideal]
        + count_cells(asked, marbles, cup, rotors)
        + coin_cells(cup)
    )
  }

  rows
}

// Returns what a cup holds, and how far that's off.
fn count_cells(asked: Proportions, marbles: Marbles, cup: Size, outcome: Outcome) -> List<Text> {
  held = outcome.cups[cup]
  surplus = asked.surplus(asked.parts[cup], held, marbles)
  [held.with_commas(), signed_fraction(surplus, asked.total)]
}

fn summary_rows(design: Design, runs: [Summary]) -> List<List<Text>> {
  strays = runs.map(run => fraction(run.furthest_stray, design.proportions.total))
  launches = runs.map(run => run.launches.with_commas())
  gaps = runs.map(run => run.widest_gap_at_end.with_commas())
  [
    ["furthest a cup ever strayed, in marbles"] + strays,
    ["launches from the top"] + launches,
    ["widest gap in use of exits, at the end"] + gaps,
  ]
}

fn chart_single(design: Design, rotors: Outcome, coins: Outcome) -> Text {
  titled_chart(design, rotors, chart.single_run(coins.readings))
}

fn chart_series(design: Design, rotors: Outcome, coins: Series) -> Text {
  titled_chart(design, rotors, coins.spreads()) + chart.range_legend
}

fn titled_chart(design: Design, rotors: Outcome, coins: [Spread]) -> Text {
  """
    The furthest that any cup had strayed from its ideal, in marbles

    {chart.plot(rotors.readings, coins, design.proportions.total)}
    {chart.legend}
    """
}

// Each row has a label, and then numbers.
fn labeled_rows(rows: [List<Text>]) -> Text {
  unicode.format_table(rows, [unicode.Align.left] + List.filled(rows[0].size, unicode.Align.right))
}

// Only an exact whole number is written without decimals, so that a near miss can't pass for one.
fn fraction(numerator: Int, denominator: Total) -> Text {
  require numerator >= 0

  if numerator % denominator == 0 { return (numerator / denominator).with_commas() }
  hundredths = numerator.mul_div(100, denominator, :half_up) else panic("it's a count of marbles")
  "{(hundredths / 100).with_commas()}.{(hundredths % 100).zero_pad(2)}"
}

fn signed_fraction(numerator: Int, denominator: Total) -> Text {
  sign = if numerator > 0 { "+" } else if numerator < 0 { "-" } else { "" }
  sign + fraction(numerator.abs(), denominator)
}

test signed_fraction {
  0, 9                                   => "0"
  -18, 9                                 => "-2"
  5, 9                                   => "+0.56"
  -1, 1000                               => "-0.00"
  999_999, 1000                          => "+1,000.00"
  999_999_999_999_999_999, 1_000_000_000 => "+1,000,000,000.00"
}
