// Facts about the generator's steps, and about packing its flips.
part of flips

pub proof fn steps_add_up(flips: Flips, first: Int, more: Int) {
  require first >= 0, more >= 0
  claim flips.after(first + more) == flips.after(first).after(more)
  claim flips.at(first + more) == flips.after(first).at(more)
  claim flips.scrambled_at(first + more) == flips.after(first).scrambled_at(more)
}

proof fn one_more_field(was: u64, now: u64, width: Int, field: Int, flips: Flips) {
  require width == 4 or width == 8 or width == 16, 0 <= field < 64 / width
  require is_packed(was, width, field, flips)

  spec s1 = flips.after(field).s1

  require now == was | field_from((s1 <<% 2) +% s1, width, width * field)

  claim is_packed(now, width, field + 1, flips)

  prove every place in 0..64 {
    has_bit(now, place)
      == (has_bit(was, place)
        or (place / width == field and has_bit(flips.scrambled_at(field), place % width)))
  } by {
    field_has_its_bits(was, s1 *% 5, width, width * field, place)
  }
}

spec fn field_from(number: u64, width: Int, first: Int) -> u64 {
  require 0 < width <= 16, 0 <= first <= 64 - width

  number.rotate_left((7 + first) % 64) & (((u64(1) << width) - 1) <<% first)
}

proof fn field_has_its_bits(was: u64, number: u64, width: Int, first: Int, place: Int) {
  require 0 < width <= 16, 0 <= first <= 64 - width, 0 <= place < 64
  claim has_bit(was | field_from(number, width, first), place)
    == (has_bit(was, place)
      or (first <= place < first + width and has_bit(number.rotate_left(7), place - first))) by bits
}
