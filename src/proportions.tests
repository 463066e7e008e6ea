test "parts are separate words, or joined by colons" {
  expect Proportions.parse(["5", "3", "1"]).parts == [5, 3, 1]
  expect Proportions.parse(["5:3", "0:1"]).parts == [5, 3, 0, 1]
  expect Proportions.parse(["5:3:1"]).total == 9
}

test "a part is a whole number within the limit" {
  text = each("", "x", "-1", "+1", "1.5", "1 2", "1000001", "99999999999999999999999")
  expect Proportions.parse(["2:{text}"]) fails :bad_part(_)
}

test "some cup has to want marbles" {
  expect Proportions.parse([]) fails :nothing_to_fill
  expect Proportions.parse(["0:0"]) fails :nothing_to_fill
}

test "the limits themselves are accepted" {
  expect Proportions(List.filled(1000, Part(1_000_000))).total == 1_000_000_000
  expect Proportions(List.filled(1001, Part(1))) fails :too_many_cups
}

test "lowest terms" {
  expect Proportions([50, 30, 10]).in_lowest_terms().text() == "5:3:1"
  expect Proportions([6, 10, 15]).in_lowest_terms().text() == "6:10:15"
  expect Proportions([0, 7]).in_lowest_terms().text() == "0:1"
}
