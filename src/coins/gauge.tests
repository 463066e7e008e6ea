import ../samples { SmallParts, proportions_of }

// These are the marbles that land in each lane between two checks.
type Block = [[u8; 3]; lane_count]
type Blocks = List<Block> where it.size <= 6

fn plain_stray(position: Position, proportions: Proportions) -> Int {
  var furthest = 0
  for cup, part in proportions.parts {
    surplus = position.cups[cup] * proportions.total - position.delivered * part
    furthest = max(furthest, surplus.abs())
  }

  furthest
}

test "no cup passes the ceiling, which is at most a block away" (
  parts: SmallParts,
  held: [u8; 8],
  blocks: Blocks,
) {
  proportions = proportions_of(parts)
  var gauge = Gauge(proportions), landed = List.filled(parts.size, [u16(0); lane_count])
  for block in blocks {
    for k, landings in block {
      for landing in landings { landed[Int(landing) % parts.size][k] += 1 }
    }

    gauge.check(landed, List.filled_by(parts.size, cup => List.filled(1, u16(cup))), proof_only([]))
  }

  (first_lane, end_lane) = each((0, 8), (0, 1), (5, 6))
  cups = held[..parts.size].map(count => Int(count))
  var start = Position { cups, delivered: cups.sum() }, plain = copy start
  var ever = plain_stray(plain, proportions)
  for k in first_lane..end_lane {
    for block in blocks {
      for landing in block[k] {
        plain.cups[Int(landing) % parts.size] += 1
        plain.delivered += 1
        ever = max(ever, plain_stray(plain, proportions))
      }
    }
  }

  stretch = gauge.stretch(first_lane, end_lane)
  ceiling = start.ceiling_in(stretch, proportions, proof_only([]))
  stray = start.advance(stretch, proportions, proof_only([]))
  expect ever <= ceiling <= ever + 2 * proportions.total
  expect stray == plain_stray(plain, proportions)
  expect start == plain
}
