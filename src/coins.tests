import random
import ./stray { Meter }
import ./proportions { Part, Proportions }
import ./samples { Parts, SmallParts, proportions_of }

// The plain version rolls each marble through each junction in turn.
type Machine { design: read Design, exit_uses: List<Int>, cups: List<Int> }

fn plain_run(design: Design, marbles: Marbles, seed: u64) -> Outcome {
  var machine = Machine(design), rng = random.new(seed)
  var meter = Meter(design.proportions, marbles)
  for _ in 0..marbles {
    cup = machine.deliver(edit rng)
    meter.record(cup, machine.cups)
  }

  readings = meter.finish(machine.cups)
  Outcome { cups: machine.cups, exit_uses: machine.exit_uses, readings }
}

fn Machine.new(design: Design) -> Machine {
  Machine {
    design,
    exit_uses: List.filled(design.exits.size, 0),
    cups: List.filled(design.cup_count(), 0),
  }
}

// Launches one marble until it lands, and returns its cup.
fn Machine.deliver(edit self, edit rng: random.Rng) -> Int {
  loop {
    if @launch(rng.next()) is some(cup) { return cup }
  }
}

// Rolls a marble from the top to an outlet. Returns its cup, or none if it has to go back.
// Each junction uses up two bits of `flips`. That's enough for 32 levels, and a design has at
// most 15.
fn Machine.launch(edit self, flips: u64) -> Int? {
  var junction = 0, unused = flips
  loop {
    exit = 4 * junction + Int(unused & 3)
    unused >>= 2
    @exit_uses[exit] += 1
    match @design.exits[exit].route {
      :junction(next) => junction = next
      :top => return none
      :cup(cup) => {
        @cups[cup] += 1
        return cup
      }
    }
  }
}

test "it agrees with the plain version" (parts: Parts, extra: u8, seed: u64) {
  design = Design(Proportions(parts + [1]))
  marbles = Marbles(1 + 5 * Int(extra))
  expect run(design, marbles, seed) == plain_run(design, marbles, seed)
}

// At this pace, a short run has several waves, and settles its suspects along the way.
const hurried = Pace { min_order: 8, max_chunks_per_wave: 3, max_suspects: 2 }

test "a run of several waves agrees with the plain version" (parts: Parts, extra: u8, seed: u64) {
  design = Design(Proportions(parts + [1]))
  marbles = Marbles(2048 + 40 * Int(extra))
  expect run(design, marbles, seed, hurried) == plain_run(design, marbles, seed)
}

// These are long enough for chunks with several checks, and for most chunks to be cleared.
test "a long run agrees with the plain version" {
  set_time_limit(120s)
  parts = each(
    [Part(5), 3, 1].map(part => part),
    [Part(1), 10, 45, 120, 210, 252, 210, 120, 45, 10, 1].map(part => part),
    List.filled_by(250, cup => Part(cup + 1)),
    List.filled_by(30, cup => Part(1_000_000 - cup)),
  )
  design = Design(Proportions(parts))
  plain = plain_run(design, 400_000, 1)
  expect run(design, 400_000, 1) == plain

  // With short waves the chunks soon grow, so a suspect's lanes are tallied as chunks too.
  expect run(design, 400_000, 1, hurried) == plain
}

// One large cup among small ones has the loosest ceilings.
test "a lopsided run agrees with the plain version" (parts: SmallParts, large: u16, seed: u64) {
  set_time_limit(120s)
  design = Design(Proportions(proportions_of(parts).parts + [Part(large)]))
  expect run(design, 20_000, seed, hurried) == plain_run(design, 20_000, seed)
}

test "a cup that takes every marble never strays" {
  outcome = run(Design(Proportions([0, 7, 0])), 30_000, 1)
  expect outcome.cups == [0, 30_000, 0] and outcome.furthest_stray() == 0
}

test "every way that the coins can fall, taken once, gives each cup its part" (parts: SmallParts) {
  design = Design(proportions_of(parts))
  outlets = Outlets(design)
  var cups = List.filled(design.cup_count() + 1, 0)
  for flips in 0..design.round { cups[outlets.cup_of(outlets.find(u64(flips)))] += 1 }
  expect cups[..design.cup_count()]
    == design.proportions.parts.map(part => design.multiplier * part)
}

test "the largest sum needs no more flips than a launch has" {
  expect Design(Proportions(List.filled(999, Part(1_000_000)) + [999_999])).round == 4.pow(15)
}

test "every marble ends in one cup" (parts: Parts, extra: u8, seed: u64) {
  marbles = Marbles(1 + Int(extra))
  expect run(Design(Proportions(parts + [1])), marbles, seed).cups.sum() == marbles
}

test "a seed repeats its run, and another seed doesn't" {
  design = Design(Proportions([5, 3, 1]))
  expect run(design, 900, 1) == run(design, 900, 1)
  expect run(design, 900, 1) != run(design, 900, 2)
}

// With independent flips, the first cup's count is binomial. Its mean is 900 * 5/9 = 500, and its
// variance is 900 * 5/9 * 4/9 = 222. The bounds allow four standard errors over 400 runs.
test "the counts have the mean and the spread of true chance" {
  design = Design(Proportions([5, 3, 1]))
  errors = List.filled_by(400, seed => run(design, 900, u64(seed)).cups[0] - 500)
  expect errors.sum().abs() <= 3 * 400
  expect 159 <= errors.sum(error => error * error) / 400 <= 285
}
