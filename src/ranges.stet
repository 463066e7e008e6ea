// Words the refusal of a number that's outside its option's range. The message on a type's `where`
// isn't enough, since that's never tried on a number that's too large for the type.
import ./outcome { max_marbles }
import ./series { max_runs }

data Range { lowest: u64, highest: u64 }

table range_of(option: Str) -> Range? {
  "--marbles" => Range { lowest: 1, highest: max_marbles }
  "--runs"    => Range { lowest: 1, highest: max_runs }
  "--seed"    => Range { lowest: 0, highest: u64.max_value() }
  else        => none
}

// `option` is the long name. `argument` is its value, which may be joined to either of its names.
pub fn complaint(option: Str, argument: Str) -> Text? {
  range = try range_of(option)
  value = argument.strip_prefix("{option}=") else argument.trim_prefix("-n")
  if not range.excludes(value) { return none }
  "{option}: has to be from {range.lowest} to {range.highest}"
}

// Says whether the text is a whole number, of any length and sign, that's outside the range.
fn Range.excludes(self, text: Str) -> Bool {
  claim result == (parsed_int(text) is some(number) and not @lowest <= number <= @highest)

  is_negative = text.starts_with("-")
  digits = if is_negative or text.starts_with("+") { text[1..] } else { text }
  if digits.is_empty() or not digits.bytes.all(byte => byte.is_digit()) { return false }
  magnitude = digits.to_u64() else return true
  (is_negative and magnitude > 0) or not @lowest <= magnitude <= @highest
}
