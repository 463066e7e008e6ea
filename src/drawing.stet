// Draws a design as a tree on its side, with one line for each outlet.
import ./design { Design, Route }

// Names the cups as a spreadsheet names its columns: A to Z, then AA, AB and so on.
pub fn cup_name(cup: Int) -> Text {
  require cup >= 0

  letter = "{Char(u8('A' + cup % 26))}"
  if cup < 26 { letter } else { cup_name(cup / 26 - 1) + letter }
}

type Picture {
  design: read Design,
  line_width: Int,  // This leaves out what every line has: the lead, two spaces and "/round".
  text: Text = "",
}

// Each level takes this many columns.
const indent = 4

pub fn draw(design: Design) -> Text {
  var label_end = 0, share_width = 0
  for exit in design.exits {
    if exit.route is :junction(_) { continue }
    level = (design.round / exit.share).trailing_zeros() / 2
    label_end = max(label_end, indent * level + label(exit.route).size)
    share_width = max(share_width, digit_count(exit.share))
  }

  var picture = Picture { design, line_width: label_end + share_width }
  picture.add_junction(0, 1, "top ─", "     ")
  picture.text
}

fn label(outlet: Route) -> Text {
  if outlet is :cup(cup) { "cup {cup_name(cup)}" } else { "back to top" }
}

fn digit_count(share: Int) -> Int { u64(share).ilog10() + 1 }

// The junction's first line begins with `lead`, and its other lines with `margin`.
fn Picture.add_junction(edit self, junction: Int, level: Int, lead: Str, margin: Str) {
  for turn in 0..4 {
    exit = @design.exits[4 * junction + turn]
    (start, fork) = match turn {
      0 => (lead, "─○─┬")
      3 => (margin, "   └")
      else => (margin, "   ├")
    }

    if exit.route is :junction(next) {
      rail = if turn == 3 { " " } else { "│" }
      @add_junction(next, level + 1, "{start}{fork}", "{margin}   {rail}")
      continue
    }

    name = label(exit.route)
    padding = " ".repeat(@line_width - indent * level - name.size - digit_count(exit.share))
    @text.add("{start}{fork}── {name}  {padding}{exit.share}/{@design.round}\n")
  }
}
