// The proportions in which the cups should be filled, such as 5:3:1.

pub const max_cups = 1000
pub const max_part = 1_000_000

// One cup's number in the proportions.
pub type Part = Int where 0 <= it <= max_part
pub type Total = Int where 1 <= it <= max_cups * max_part

// Cup number i should get parts[i] of every `total` marbles.
pub type Proportions { pub readonly parts: List<Part>, pub readonly total: Total }
  claim @parts.size <= max_cups and @total == @parts.sum()

pub type Problem = bad_part(Text) | too_many_cups | nothing_to_fill

pub fn Problem.message(self) -> Text {
  match self {
    :bad_part(text) => "\"{text}\" isn't a whole number from 0 to {max_part.with_commas()}"
    :too_many_cups => "a run can have at most {max_cups.with_commas()} cups"
    :nothing_to_fill => "give at least one proportion above 0, as in 5:3:1"
  }
}

pub fn Proportions.new(parts: [Part]) -> Proportions {
  claim succeeds == (parts.size <= 1000 and parts.sum() > 0)
  claim if succeeds { result.parts == parts }

  if parts.size > max_cups { fail Problem.too_many_cups }
  total = parts.sum()
  if total == 0 { fail Problem.nothing_to_fill }
  Proportions { parts, total }
}

// Reads words such as "5" and "3:1".
pub fn Proportions.parse(words: [Text]) -> Proportions {
  var parts = List<Part>()
  for word in words {
    for text in word.split(':') {
      parts.push(parse_part(text) else fail Problem.bad_part(text))
    }
  }

  Proportions(parts)
}

fn parse_part(text: Str) -> Part? { Part.of(try text.parse_digits(10)) }

// Returns how far a cup with this part is above its ideal share of the marbles delivered. It's
// negative if the cup is below it.
//
// The unit is marbles times the total, which keeps it a whole number: with 5:3:1, a surplus of 9 is
// one marble. A stray is the size of a surplus, so it has this unit too, until it's printed.
pub inline fn Proportions.surplus(self, part: Part, held: Int, delivered: Int) -> Int {
  held * @total - delivered * part
}

// Divides out the parts' common factor, so that 50:30:10 becomes 5:3:1.
pub fn Proportions.in_lowest_terms(self) -> Proportions {
  claim @is_multiple_of(result)

  factor = common_factor(@parts, @total)
  parts = @parts.map(part => Part(part / factor))
  proof sum_scaled(@parts, factor, part => part / factor, part => part)
  prove parts.sum() == @parts.sum(part => part / factor)
  total = Total(parts.sum())
  Proportions { parts, total }
}

// Says that one whole number multiplies each of the other's parts to give these.
pub spec fn Proportions.is_multiple_of(self, other: Proportions) -> Bool {
  factor = @total / other.total
  @total == factor * other.total
    and @parts.size == other.parts.size
    and every cup in 0..@parts.size { @parts[cup] == factor * other.parts[cup] }
}

fn common_factor(parts: [Part], total: Total) -> Int {
  claim result >= 1 and every part in parts { part % result == 0 }

  var factor = Int(total)
  for part in parts { factor = factor.gcd(part) }
  factor
}

pub fn Proportions.text(self) -> Text { @parts.map(part => "{part}").join(":") }
