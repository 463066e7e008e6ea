import ./design { Design, Route }
import ./ranges { Marbles }
import ./rotors
import ./samples { Parts }

test "it works out the cups and the launches that rolling gives" (parts: Parts, extra: u16) {
  design = Design(Proportions(parts + [1]))
  marbles = Marbles(1 + Int(extra) % design.marbles_per_round())
  rolled = rotors.run(design, marbles)
  expect launches_to_deliver(design.exits, design.cup_count(), marbles) == rolled.launches()
  expect cups_after(design.exits, design.cup_count(), rolled.launches()) == rolled.cups
}

fn one_junction(cups: [u32]) -> List<Exit> {
  cups.map(cup => Exit { route: Route.cup(cup), share: 1 })
}

test "2:2 is only exact after two marbles if they go to different cups" {
  halves = Proportions([1, 1])
  expect is_exact_within_round(one_junction([0, 1, 0, 1]), halves, 2)
  expect is_exact_within_round(one_junction([1, 0, 0, 1]), halves, 2)
  expect not is_exact_within_round(one_junction([0, 0, 1, 1]), halves, 2)
}
