// Draws a design as a tree on its side, with one line for each outlet.
import unicode
import ./design { Design }

// Names the cups as a spreadsheet names its columns: A to Z, then AA, AB and so on.
pub fn cup_name(cup: Int) -> Text {
  require cup >= 0

  letter = "{Char(u8('A' + cup % 26))}"
  if cup < 26 { letter } else { cup_name(cup / 26 - 1) + letter }
}

pub fn draw(design: Design) -> Text {
  var rows = List<List<Text>>()
  add_junction(design, 0, "top ─", "     ", edit rows)
  unicode.format_table(rows, [:left, :right])
}

// The junction's first line begins with `lead`, and its other lines with `margin`.
fn add_junction(
  design: Design,
  junction: Int,
  lead: Str,
  margin: Str,
  edit rows: List<List<Text>>,
) {
  for turn, exit in design.exits[4 * junction..4 * junction + 4] {
    branch = match turn {
      0 => "{lead}─○─┬"
      3 => "{margin}   └"
      else => "{margin}   ├"
    }

    share = "{exit.share}/{design.round}"
    match exit.route {
      :cup(cup) => rows.push(["{branch}── cup {cup_name(cup)}", share])
      :top => rows.push(["{branch}── back to top", share])
      :junction(next) => {
        rail = if turn == 3 { " " } else { "│" }
        add_junction(design, next, branch, "{margin}   {rail}", edit rows)
      }
    }
  }
}
