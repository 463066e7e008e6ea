// Why counting in planes gives each outlet its own launches.
//
// Each place in a plane stands for one of 64 launches, the same one in every plane. So what's true
// of a launch's bits is true of that place, and counting a plane's ones counts launches.
part of planes

spec fn width_for(levels: Int) -> Int {
  if 1 <= levels <= 2 { 4 } else if 3 <= levels <= 4 { 8 } else { 16 }
}

spec fn is_width(width: Int) -> Bool { width == 4 or width == 8 or width == 16 }

spec fn launch_at(place: Int, width: Int) -> Int {
  require is_width(width)

  place % width * (64 / width) + place / width
}

// At this place, the planes have the number's low bits.
spec fn has_bits(planes: [Row], k: Int, place: Int, number: u64) -> Bool {
  require 0 <= k < lane_count

  every bit in 0..planes.size { has_bit(planes[bit][k], place) == has_bit(number, bit) }
}

spec fn carry_plane(planes: [Row], k: Int, bit: Int) -> u64 {
  require 0 <= k < lane_count, bit <= planes.size

  if bit <= 3 { return 0 }
  (a, b) = (planes[bit - 1][k], planes[bit - 4][k])
  (a & b) | (carry_plane(planes, k, bit - 1) & (a | b))
}

spec fn sum_plane(planes: [Row], k: Int, bit: Int) -> u64 {
  require 0 <= k < lane_count, 0 <= bit < planes.size

  if bit < 3 {
    planes[bit][k]
  } else {
    planes[bit][k] ^ planes[bit - 3][k] ^ carry_plane(planes, k, bit)
  }
}

spec fn carries_into(bit: Int, number: u64) -> Bool {
  opaque

  has_bit((number *% 9) ^ number ^ (number <<% 3), bit)
}

proof fn nine_times_a_number(number: u64, bit: Int) {
  require 0 <= bit < 16

  spec a = has_bit(number, bit)
  spec b = has_bit(number, bit - 3)
  claim bit > 3 or not carries_into(bit, number)
  claim has_bit(number *% 9, bit) == ((a != b) != carries_into(bit, number))
  claim carries_into(bit + 1, number) == ((a and b) or (carries_into(bit, number) and (a or b)))
}

proof fn nine_times_the_planes(planes: [Row], k: Int, place: Int, number: u64, bit: Int) {
  require 0 <= k < lane_count, 0 <= bit < planes.size <= 16, has_bits(planes, k, place, number)
  decreases bit
  claim has_bit(carry_plane(planes, k, bit + 1), place) == carries_into(bit + 1, number)
  claim has_bit(sum_plane(planes, k, bit), place) == has_bit(number *% 9, bit)

  nine_times_a_number(number, bit)
  if bit >= 3 { nine_times_the_planes(planes, k, place, number, bit - 1) }
}

proof fn planes_have_the_flips(
  packed: [Row],
  scrambled: [Row],
  planes: [Row],
  k: Int,
  place: Int,
  flips: Flips,
) {
  spec width = planes.size

  require is_width(width),
    packed.size == width,
    scrambled.size == width,
    0 <= k < lane_count,
    0 <= place < 64
  require is_packed(
    packed[place % width][k],
    width,
    64 / width,
    flips.after(place % width * (64 / width)),
  )
  require every bit in 0..width {
    has_bit(scrambled[bit][k], place)
        == has_bit(packed[place % width][k], place - place % width + bit)
      and planes[bit][k] == sum_plane(scrambled, k, bit)
  }

  claim has_bits(planes, k, place, flips.at(launch_at(place, width)))

  number = flips.scrambled_at(launch_at(place, width))
  steps_add_up(flips, place % width * (64 / width), place / width)
  prove every bit in 0..width { has_bit(scrambled[bit][k], place) == has_bit(number, bit) } by {
    prove (place - place % width + bit) / width == place / width
      and (place - place % width + bit) % width == bit
  }

  prove every bit in 0..width { has_bit(planes[bit][k], place) == has_bit(number *% 9, bit) } by {
    nine_times_the_planes(scrambled, k, place, number, bit)
  }
}

// The plane has those of the next 64 launches that would make this turn.
spec fn is_plane(plane: u64, turn: Int, flips: Flips, width: Int) -> Bool {
  opaque

  require is_width(width)

  every place in 0..64 {
    has_bit(plane, place) == (turn_at(flips.at(launch_at(place, width)), turn / 4) == turn % 4)
  }
}

proof fn two_planes_make_a_turn(planes: [Row], k: Int, turn: Int, plane: u64, flips: Flips) {
  require is_width(planes.size), 0 <= k < lane_count, 0 <= turn < 2 * planes.size
  require every place in 0..64 {
    has_bits(planes, k, place, flips.at(launch_at(place, planes.size)))
  }

  require plane == both_match(planes[turn / 4 * 2][k], planes[turn / 4 * 2 + 1][k], turn % 4)
  claim is_plane(plane, turn, flips, planes.size)

  prove every place in 0..64 {
    has_bit(plane, place)
      == (turn_at(flips.at(launch_at(place, planes.size)), turn / 4) == turn % 4)
  } by {
    two_bits_make_a_turn(
      planes[turn / 4 * 2][k],
      planes[turn / 4 * 2 + 1][k],
      place,
      flips.at(launch_at(place, planes.size)),
      turn / 4,
      turn % 4,
    )
  }
}

spec fn both_match(low: u64, high: u64, turn: Int) -> u64 {
  (if turn % 2 == 1 { low } else { ~low }) & (if turn >= 2 { high } else { ~high })
}

proof fn two_bits_make_a_turn(low: u64, high: u64, place: Int, flips: u64, level: Int, turn: Int) {
  require 0 <= place < 64, 0 <= level < max_levels, 0 <= turn < 4
  require has_bit(low, place) == has_bit(flips, 2 * level),
    has_bit(high, place) == has_bit(flips, 2 * level + 1)
  claim has_bit(both_match(low, high, turn), place) == (turn_at(flips, level) == turn)
}

// The group's first words have this turn's planes.
spec fn is_turn(group: Group, turn: Int, starts: Lanes, width: Int, words: Int) -> Bool {
  require is_width(width), words <= group_size

  every word in 0..words {
    every k in 0..lane_count {
      is_plane(group[word][k], turn, starts.lane(k).after(64 * word), width)
    }
  }
}

spec fn are_turns(turns: Turns, levels: Int, starts: Lanes, words: Int) -> Bool {
  require words <= group_size

  every turn in 0..4 * min(levels, max_levels) {
    is_turn(turns[turn], turn, starts, width_for(levels), words)
  }
}

spec fn is_full(group: Group) -> Bool {
  every word in 0..group_size {
    every k in 0..lane_count { group[word][k] == u64.max_value() }
  }
}

spec fn gets_to(junction: Int, design: Design, flips: u64) -> Bool {
  require 0 <= junction < design.exits.size / 4

  junction == 0 or takes(design, flips, design.way_into(junction))
}

// The group has the launches that get to this junction.
spec fn are_arrivals(
  group: Group,
  junction: Int,
  design: Design,
  starts: Lanes,
  width: Int,
) -> Bool {
  opaque

  require is_width(width), 0 <= junction < design.exits.size / 4

  every word in 0..group_size {
    every k in 0..lane_count {
      every place in 0..64 {
        has_bit(group[word][k], place)
          == gets_to(junction, design, starts.lane(k).after(64 * word).at(launch_at(place, width)))
      }
    }
  }
}

proof fn all_get_to_the_top(group: Group, design: Design, starts: Lanes, width: Int) {
  require is_width(width), is_full(group)
  claim are_arrivals(group, 0, design, starts, width)
}

// The two groups are for this exit's junction and its turn.
spec fn are_for(
  exit: Int,
  arrivals: Group,
  turns: Group,
  design: Design,
  starts: Lanes,
  width: Int,
) -> Bool {
  is_width(width)
    and 0 <= exit < design.exits.size
    and are_arrivals(arrivals, exit / 4, design, starts, width)
    and is_turn(turns, 4 * level_of(design, exit / 4) + exit % 4, starts, width, group_size)
}

proof fn both_take_the_exit(
  exit: Int,
  arrivals: Group,
  turns: Group,
  design: Design,
  starts: Lanes,
  width: Int,
  word: Int,
  k: Int,
  place: Int,
) {
  require are_for(exit, arrivals, turns, design, starts, width),
    0 <= word < group_size,
    0 <= k < lane_count,
    0 <= place < 64

  spec flips = starts.lane(k).after(64 * word)
  claim has_bit(arrivals[word][k] & turns[word][k], place)
    == takes(design, flips.at(launch_at(place, width)), exit)
}

proof fn arrivals_follow(
  above: Group,
  turns: Group,
  below: Group,
  junction: Int,
  design: Design,
  starts: Lanes,
  width: Int,
) {
  require 1 <= junction < design.exits.size / 4,
    are_for(design.way_into(junction), above, turns, design, starts, width)
  require every word in 0..group_size {
    every k in 0..lane_count { below[word][k] == above[word][k] & turns[word][k] }
  }

  claim are_arrivals(below, junction, design, starts, width)

  prove every word in 0..group_size {
    every k in 0..lane_count {
      every place in 0..64 {
        has_bit(below[word][k], place)
          == gets_to(junction, design, starts.lane(k).after(64 * word).at(launch_at(place, width)))
      }
    }
  } by {
    both_take_the_exit(
      design.way_into(junction),
      above,
      turns,
      design,
      starts,
      width,
      word,
      k,
      place,
    )
  }
}

spec fn in_both(a: Group, b: Group, k: Int) -> Int {
  require 0 <= k < lane_count

  (a[0][k] & b[0][k]).count_ones()
    + (a[1][k] & b[1][k]).count_ones()
    + (a[2][k] & b[2][k]).count_ones()
    + (a[3][k] & b[3][k]).count_ones()
}

spec fn shuffled_uses(outlet: Int, design: Design, flips: Flips, width: Int, places: Int) -> Int {
  require is_width(width)

  if places <= 0 { return 0 }
  shuffled_uses(outlet, design, flips, width, places - 1)
    + Int(outlet_of(design, flips.at(launch_at(places - 1, width))) == outlet)
}

// The 64 places have each of the 64 launches once.
proof fn shuffling_loses_none(outlet: Int, design: Design, flips: Flips, width: Int) {
  require is_width(width)
  claim shuffled_uses(outlet, design, flips, width, 64) == uses_of(outlet, design, flips, 64)

  prove every places in 0..=64 {
    shuffled_uses(outlet, design, flips, width, places)
      == uses_by_row(outlet, design, flips, width, places, width)
  } by {
    if places > 0 {
      one_more_place(outlet, design, flips, width, places - 1, width)
    }
  }
}

// The launches were packed in rows, and the places go down the columns. This counts a row at a
// time.
spec fn uses_by_row(
  outlet: Int,
  design: Design,
  flips: Flips,
  width: Int,
  places: Int,
  rows: Int,
) -> Int {
  require is_width(width)
  claim if places == 0 { result == 0 }
  claim if places == 64 and rows >= 0 {
    result == uses_of(outlet, design, flips, rows * (64 / width))
  }

  if rows <= 0 { return 0 }
  first = (rows - 1) * (64 / width)
  end = first + places_in(rows - 1, places, width)
  uses_by_row(outlet, design, flips, width, places, rows - 1)
    + uses_of(outlet, design, flips, end)
    - uses_of(outlet, design, flips, first)
}

spec fn places_in(row: Int, places: Int, width: Int) -> Int {
  require is_width(width)

  places / width + Int(row < places % width)
}

proof fn one_more_place(
  outlet: Int,
  design: Design,
  flips: Flips,
  width: Int,
  place: Int,
  rows: Int,
) {
  require is_width(width), 0 <= place < 64, 0 <= rows <= width
  decreases rows
  claim uses_by_row(outlet, design, flips, width, place + 1, rows)
    == uses_by_row(outlet, design, flips, width, place, rows)
      + Int(place % width < rows and outlet_of(design, flips.at(launch_at(place, width))) == outlet)

  if rows > 0 {
    row = rows - 1
    one_more_place(outlet, design, flips, width, place, row)
  }
}

proof fn ones_are_counted(plane: u64) {
  claim plane.count_ones() == range_list(0, 64).count(place => has_bit(plane, place))
}

proof fn ones_are_uses(
  plane: u64,
  outlet: Int,
  design: Design,
  flips: Flips,
  width: Int,
  places: Int,
) {
  require is_width(width), 0 <= places <= 64
  require every place in 0..64 {
    has_bit(plane, place) == (outlet_of(design, flips.at(launch_at(place, width))) == outlet)
  }

  claim range_list(0, places).count(place => has_bit(plane, place))
    == shuffled_uses(outlet, design, flips, width, places)

  if places > 0 {
    ones_are_uses(plane, outlet, design, flips, width, places - 1)
  }
}

proof fn uses_go_on(outlet: Int, design: Design, flips: Flips, first: Int, more: Int) {
  require first >= 0, more >= 0
  claim uses_of(outlet, design, flips, first + more)
    == uses_of(outlet, design, flips, first) + uses_of(outlet, design, flips.after(first), more)

  if more > 0 {
    uses_go_on(outlet, design, flips, first, more - 1)
    steps_add_up(flips, first, more - 1)
  }
}

proof fn word_has_the_uses(
  arrivals: Group,
  turns: Group,
  outlet: Int,
  design: Design,
  starts: Lanes,
  width: Int,
  k: Int,
  word: Int,
) {
  require are_for(outlet, arrivals, turns, design, starts, width),
    0 <= k < lane_count,
    0 <= word < group_size
  require design.exits[outlet].route is not :junction(_), level_of(design, outlet / 4) < max_levels

  spec plane = arrivals[word][k] & turns[word][k]
  claim uses_of(outlet, design, starts.lane(k), 64 * word + 64)
    == uses_of(outlet, design, starts.lane(k), 64 * word) + plane.count_ones()

  flips = starts.lane(k).after(64 * word)
  prove every place in 0..64 {
    has_bit(plane, place) == (outlet_of(design, flips.at(launch_at(place, width))) == outlet)
  } by {
    both_take_the_exit(outlet, arrivals, turns, design, starts, width, word, k, place)
    takes_just_its_outlet(design, flips.at(launch_at(place, width)), outlet)
  }

  ones_are_counted(plane)
  ones_are_uses(plane, outlet, design, flips, width, 64)
  shuffling_loses_none(outlet, design, flips, width)
  uses_go_on(outlet, design, starts.lane(k), 64 * word, 64)
}

proof fn group_has_the_uses(
  arrivals: Group,
  turns: Group,
  outlet: Int,
  design: Design,
  starts: Lanes,
  width: Int,
  k: Int,
) {
  require are_for(outlet, arrivals, turns, design, starts, width), 0 <= k < lane_count
  require design.exits[outlet].route is not :junction(_), level_of(design, outlet / 4) < max_levels
  claim in_both(arrivals, turns, k) == uses_of(outlet, design, starts.lane(k), group_steps)

  word_has_the_uses(arrivals, turns, outlet, design, starts, width, k, 0)
  word_has_the_uses(arrivals, turns, outlet, design, starts, width, k, 1)
  word_has_the_uses(arrivals, turns, outlet, design, starts, width, k, 2)
  word_has_the_uses(arrivals, turns, outlet, design, starts, width, k, 3)
}
