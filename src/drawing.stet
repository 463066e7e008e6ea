// Draws a design as a tree on its side, with one line for each outlet.
part proofs/drawing

import ./design { Design, Route }

// The claims describe a picture by its lines. `gap` is the padding that lines up the shares.
pub spec data Line { outlet: Int, gap: Int }
pub spec data Lines { all: List<Line> }

pub spec fn text_of(lines: [Line], design: Design) -> [u8] {
  line = lines.last() else return []
  earlier = text_of(lines[..lines.size - 1], design)
  exit = design.exits.get(line.outlet) else return earlier
  earlier
    + branch_to(line.outlet, design)
    + "── "
    + spelled_label(exit.route)
    + "  "
    + repeated_byte(' ', max(line.gap, 0))
    + signed_decimal(exit.share)
    + "/"
    + signed_decimal(design.round)
    + "\n"
}

// A junction is drawn on the line of its first exit, which goes on from the exit that leads to it.
spec fn branch_to(exit: Int, design: Design) -> [u8] {
  require 0 <= exit < design.exits.size
  decreases exit

  if exit == 0 { return "top ──○─┬" }
  match exit % 4 {
    0 => branch_to(design.way_into(exit / 4), design) + "─○─┬"
    3 => rails_beside(exit / 4, design) + "   └"
    else => rails_beside(exit / 4, design) + "   ├"
  }
}

// A rail passes this junction for each one above it that has exits still to come.
spec fn rails_beside(junction: Int, design: Design) -> [u8] {
  require 0 <= junction < design.exits.size / 4
  decreases junction

  if junction == 0 { return "     " }
  way = design.way_into(junction)
  rails_beside(way / 4, design) + if way % 4 == 3 { "    " } else { "   │" }
}

spec fn spelled_label(route: Route) -> [u8] {
  if route is :cup(cup) { "cup " + spelled_name(cup) } else { "back to top" }
}

spec fn spelled_name(cup: Int) -> [u8] {
  require cup >= 0

  (if cup < 26 { [] } else { spelled_name(cup / 26 - 1) }) + [u8('A' + cup % 26)]
}

// The outlets beyond a junction's first few exits, from the top of the picture down.
pub spec fn outlets_below(junction: Int, turns: Int, design: Design) -> [Int] {
  require 0 <= junction < design.exits.size / 4, turns <= 4
  decreases (design.exits.size - junction, turns)

  if turns <= 0 { return [] }
  exit = 4 * junction + turns - 1
  outlets_below(junction, turns - 1, design)
    + if design.exits[exit].route is :junction(next) {
      outlets_below(next, 4, design)
    } else {
      [exit]
    }
}

// Names the cups as a spreadsheet names its columns: A to Z, then AA, AB and so on.
pub fn cup_name(cup: Int) -> Text {
  require cup >= 0
  claim result == spelled_name(cup)

  letter = "{Char(u8('A' + cup % 26))}"
  if cup < 26 { letter } else { cup_name(cup / 26 - 1) + letter }
}

type Picture {
  design: read Design,
  line_width: Int,  // This leaves out what every line has: the lead, two spaces and "/round".
  text: Text = "",
  lines: ProofOnly<List<Line>> = proof_only([]),
}
  claim @text == text_of(@lines, @design)

spec fn Picture.outlets(self) -> [Int] { @lines.map(line => line.outlet) }

// Each level takes this many columns.
const indent = 4

pub fn draw(design: Design) -> Text {
  // The lines are the tree's outlets, in order, and no outlet is left out or drawn twice.
  claim any lines: Lines {
    outlets = lines.all.map(line => line.outlet)
    result == text_of(lines.all, design)
      and outlets == outlets_below(0, 4, design)
      and every at, exit in design.exits {
        outlets.count_of(at) == Int(exit.route is not :junction(_))
      }
  }

  var label_end = 0, share_width = 0
  for exit in design.exits {
    if exit.route is :junction(_) { continue }
    level = (design.round / exit.share).trailing_zeros() / 2
    label_end = max(label_end, indent * level + label(exit.route).size)
    share_width = max(share_width, digit_count(exit.share))
  }

  var picture = Picture { design, line_width: label_end + share_width }
  picture.add_junction(0, 1, "top ─", "     ")
  prove every at, exit in design.exits {
    outlets_below(0, 4, design).count_of(at) == Int(exit.route is not :junction(_))
  } by {
    each_outlet_is_met_once(at, design)
  }

  picture.text
}

fn label(outlet: Route) -> Text {
  claim result == spelled_label(outlet)

  if outlet is :cup(cup) { "cup {cup_name(cup)}" } else { "back to top" }
}

fn digit_count(share: Int) -> Int { u64(share).ilog10() + 1 }

// The junction's first line begins with `lead`, and its other lines with `margin`.
fn Picture.add_junction(edit self, junction: Int, level: Int, lead: Str, margin: Str) {
  proved require 0 <= junction < @design.exits.size / 4
  proved require lead + "─○─┬" == branch_to(4 * junction, @design)
    and margin == rails_beside(junction, @design)
  claim @design == old @design
    and @outlets() == (old self).outlets() + outlets_below(junction, 4, @design)

  for turn in 0..4 {
    invariant @design == old @design
      and @outlets() == (old self).outlets() + outlets_below(junction, turn, @design)

    exit = @design.exits[4 * junction + turn]
    (start, fork) = match turn {
      0 => (lead, "─○─┬")
      3 => (margin, "   └")
      else => (margin, "   ├")
    }

    prove start + fork == branch_to(4 * junction + turn, @design)
    if exit.route is :junction(next) {
      rail = if turn == 3 { " " } else { "│" }
      @add_junction(next, level + 1, "{start}{fork}", "{margin}   {rail}")
      continue
    }

    name = label(exit.route)
    padding = " ".repeat(@line_width - indent * level - name.size - digit_count(exit.share))
    @text.add("{start}{fork}── {name}  {padding}{exit.share}/{@design.round}\n")
    @lines = proof_only(@lines + [Line { outlet: 4 * junction + turn, gap: padding.size }])
  }
}
