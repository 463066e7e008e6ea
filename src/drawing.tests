import ./proportions { Proportions }
import ./samples { Parts }

test cup_name {
  0   => "A"
  25  => "Z"
  26  => "AA"
  701 => "ZZ"
  702 => "AAA"
}

test "5:3:1" {
  expect draw(Design(Proportions([5, 3, 1]))) == """
    top ──○─┬── cup A            4/16
            ├── back to top      4/16
            ├─○─┬── cup B        1/16
            │   ├── cup B        1/16
            │   ├── cup A        1/16
            │   └── cup B        1/16
            └─○─┬── cup C        1/16
                ├── back to top  1/16
                ├── back to top  1/16
                └── back to top  1/16

    """
}

// Reads the picture as a person would: an outlet takes a quarter as much for each step to the
// right.
test "the picture alone gives each cup its part" (parts: Parts) {
  asked = Proportions(parts + [1])
  design = Design(asked)
  picture = draw(design)
  var dealt = Map<Text, Int>()
  for line in picture.lines() {
    (branch, some(label)) = line.cut_text("── ") else panic("each line ends in an outlet")
    share = design.round / 4.pow((branch.char_count() - 5) / 4)
    expect label.ends_with(" {share}/{design.round}")
    dealt.get_or_insert(label.cut_text("  ").0, 0) += share
  }

  expect picture.count("○") == design.junction_count()
  for cup, part in asked.parts { expect (dealt.get("cup {cup_name(cup)}") else 0) == part }
}
