// The limits on the options that take a number, and what to say of a number that's outside them.

const min_marbles = 1
const min_runs = 1
const max_runs = 10_000

// It also limits the runs times the marbles. That rule's message, on Options in src/main.stet,
// spells it as "a billion", since a `where`'s message can't name a constant.
pub const max_marbles = 1_000_000_000

// How many marbles to deliver to the cups, and how many times to run the coins.
//
// A user sees `complaint`'s words in place of these types' messages. But they have to have one, or
// --help would add their ranges to its text.
pub type Marbles = Int where min_marbles <= it <= max_marbles, "is outside its range"
pub type RunCount = Int where min_runs <= it <= max_runs, "is outside its range"

data Range { lowest: u64, highest: u64 }

// These are named as they are on Options in src/main.stet.
table NumberOption | short_name: Str? | range: Range {
  marbles          | "-n"             | Range { lowest: min_marbles, highest: max_marbles }
  runs             | none             | Range { lowest: min_runs, highest: max_runs }
  seed             | none             | Range { lowest: 0, highest: u64.max_value() }
}

// Gives the option's range, if the argument has a whole number that's outside it.
pub fn complaint(long_name: Str, argument: Str) -> Text? {
  option = try NumberOption.from_name(try long_name.strip_prefix("--"))
  range = option.range
  if not range.excludes(option.value_in(argument)) { return none }
  "{long_name}: has to be from {range.lowest} to {range.highest}"
}

// A value may stand alone, or be joined to one of its option's names, as in --marbles=5 and -n5.
fn NumberOption.value_in(self, argument: Str) -> Str {
  if argument.strip_prefix("--{@name}=") is some(value) { return value }
  if @short_name is some(short_name) { argument.trim_prefix(short_name) } else { argument }
}

// Says whether the text is a whole number, of any length and sign, that's outside the range.
fn Range.excludes(self, text: Str) -> Bool {
  claim result == (parsed_int(text) is some(number) and not @lowest <= number <= @highest)

  is_negative = text.starts_with("-")
  digits = if is_negative or text.starts_with("+") { text[1..] } else { text }
  if digits.is_empty() or not digits.bytes.all(byte => byte.is_digit()) { return false }
  magnitude = digits.to_u64() else return true
  (is_negative and magnitude > 0) or not @lowest <= magnitude <= @highest
}
