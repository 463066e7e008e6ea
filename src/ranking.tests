test rank {
  [7]             => Ranking { best: 0, median: 0, worst: 0 }
  [9, 4]          => Ranking { best: 1, median: 1, worst: 0 }
  [5, 9, 1]       => Ranking { best: 2, median: 0, worst: 1 }
  [3, 3, 3, 3]    => Ranking { best: 0, median: 1, worst: 3 }
  [2, 1, 2, 1, 1] => Ranking { best: 1, median: 4, worst: 2 }
}

// With only four strays to choose from, most runs tie with another.
test "each of the three has the right number of runs ahead of it" (first: u8, others: List<u8>) {
  strays = ([first] + others).map(stray => Int(stray) % 4)
  Ranking { best, median, worst } = rank(strays)
  for (run, place) in [(best, 1), (median, strays.size.ceil_div(2)), (worst, strays.size)] {
    better = strays.count(stray => stray < strays[run])
    expect better + strays[..run].count(stray => stray == strays[run]) == place - 1
  }
}

test "ten thousand runs keep their order when they tie" {
  expect rank(List.filled_by(10_000, run => run % 2))
    == Ranking { best: 0, median: 9998, worst: 9999 }
}

test score {
  [4, 5, 6, 6, 5, 7], 5 => Score { less: 1, as_far: 2, further: 3 }
  [0, 0], 0             => Score { less: 0, as_far: 2, further: 0 }
}
