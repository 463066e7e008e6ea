import ./samples { SmallParts, proportions_of }

test "the readings go from the first marble to the last, in order" {
  marbles = each(1, 2, 9, 60, 61, 10_000, 999_999_999, 1_000_000_000)
  times = List.filled_by(reading_count, index => reading_time(index, marbles))
  expect times[0] == 1 and times.last() == marbles and times.is_sorted()
}

// The plain version looks at every cup after every marble. The marbles land anywhere at all.
test "it agrees with the plain version" (parts: SmallParts, landings: List<u8>) {
  proportions = proportions_of(parts)
  total = parts.sum()
  var meter = Meter(proportions, landings.size + 1), cups = List.filled(parts.size, 0)
  var furthest_by: List<Int> = [0]
  for before, landing in landings + [0] {
    landed_in = Int(landing) % parts.size
    cups[landed_in] += 1
    meter.record(landed_in, cups)
    var furthest = furthest_by[before]
    for cup, part in parts {
      furthest = max(furthest, (cups[cup] * total - (before + 1) * part).abs())
    }

    furthest_by.push(furthest)
  }

  expect meter.readings.size == reading_count
  for reading in meter.readings { expect reading.furthest == furthest_by[reading.delivered] }
}

// The last two readings are at 8,577 and 10,000 marbles, and the cups have recovered by then.
test "a stray between two readings isn't missed" {
  (lead, follow) = each(("AA", "BC"), ("BC", "AA"))
  landings = "ABAC".repeat(2300) + lead.repeat(200) + follow.repeat(200)
  proportions = Proportions([2, 1, 1])
  var meter = Meter(proportions, 10_000), cups = [0; 3]
  for letter in landings.bytes {
    cup = Int(letter - 'A')
    cups[cup] += 1
    meter.record(cup, cups)
  }

  expect cups == [5000, 2500, 2500]
  expect meter.readings.last() == Reading { delivered: 10_000, furthest: 200 * 4 }
}
