import unicode
import ./proportions { Proportions }
import ./samples { Parts }

test cup_name {
  0   => "A"
  25  => "Z"
  26  => "AA"
  701 => "ZZ"
  702 => "AAA"
}

test "5:3:1" {
  expect draw(Design(Proportions([5, 3, 1]))) == """
    top ──○─┬── cup A            4/16
            ├── back to top      4/16
            ├─○─┬── cup B        1/16
            │   ├── cup B        1/16
            │   ├── cup A        1/16
            │   └── cup B        1/16
            └─○─┬── cup C        1/16
                ├── back to top  1/16
                ├── back to top  1/16
                └── back to top  1/16

    """
}

// Reads the picture as a person would: an outlet takes a quarter as much for each step to the
// right.
test "the picture alone gives each cup its part" (parts: Parts) {
  asked = Proportions(parts + [1])
  design = Design(asked)
  picture = draw(design)
  var dealt = Map<Text, Int>()
  for line in picture.lines() {
    (branch, some(label)) = line.cut_text("── ") else panic("each line ends in an outlet")
    share = design.round / 4.pow((branch.char_count() - 5) / 4)
    expect label.ends_with(" {share}/{design.round}")
    dealt.get_or_insert(label.cut_text("  ").0, 0) += share
  }

  expect picture.count("○") == design.junction_count()
  for cup, part in asked.parts {
    expect (dealt.get("cup {cup_name(cup)}") else 0) == design.multiplier * part
  }
}

// The plain version has the library line up the columns.
fn plain_draw(design: Design) -> Text {
  var rows = List<List<Text>>()
  add_rows(design, 0, "top ─", "     ", edit rows)
  unicode.format_table(rows, [:left, :right])
}

// The junction's first line begins with `lead`, and its other lines with `margin`.
fn add_rows(design: Design, junction: Int, lead: Str, margin: Str, edit rows: List<List<Text>>) {
  for turn, exit in design.exits[4 * junction..4 * junction + 4] {
    branch = match turn {
      0 => "{lead}─○─┬"
      3 => "{margin}   └"
      else => "{margin}   ├"
    }

    share = "{exit.share}/{design.round}"
    match exit.route {
      :cup(cup) => rows.push(["{branch}── cup {cup_name(cup)}", share])
      :top => rows.push(["{branch}── back to top", share])
      :junction(next) => {
        rail = if turn == 3 { " " } else { "│" }
        add_rows(design, next, branch, "{margin}   {rail}", edit rows)
      }
    }
  }
}

test "it agrees with the plain version" (parts: Parts) {
  design = Design(Proportions(parts + [1]))
  expect draw(design) == plain_draw(design)
}

// Reads a junction back from the lines that are left, by its glyphs alone, and expects it to be
// this one. Its own glyphs are four columns wide, and start at `column`.
fn expect_junction(design: Design, junction: Int, column: Int, edit lines: Deque<Text>) {
  for turn, fork in ["─○─┬", "   ├", "   ├", "   └"] {
    line = lines.first() else panic("every exit has a line")
    expect columns(line, column, 4) == fork
    rest = columns(line, column + 4, 80)
    match design.exits[4 * junction + turn].route {
      :cup(cup) => expect rest.starts_with("── cup {cup_name(cup)}  ")
      :top => expect rest.starts_with("── back to top  ")
      :junction(next) => {
        expect_junction(design, next, column + 4, edit lines)
        continue
      }
    }

    _ = lines.pop_front()
  }
}

fn columns(line: Str, first: Int, count: Int) -> Text {
  var found = ""
  for char in line.char_list()[first..].first_items(count) { found.push_char(char) }
  found
}

test "each junction can be read back from the picture, exit by exit" (parts: Parts) {
  design = Design(Proportions(parts + [1]))
  var lines = Deque<Text>()
  for line in draw(design).lines() { lines.push_back(line) }
  expect_junction(design, 0, 5, edit lines)
  expect lines.size == 0
}
