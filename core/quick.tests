import random { Rng }
import ../tests/plain
import ../tests/simulation { Fault, Observation, observe }
import ./chains
import ./general { Matrix }
import ./measurement

fn quickly(seen: Observation, options: Options = Options {}) -> SolverReport? {
  exact = sums.add_up(seen.measurements, seen.prediction())
  examine(exact, Coarse.of(exact), options)
}

fn in_turn(seen: Observation, reference: Int = 0) -> Fit {
  (prediction, count) = (seen.prediction(), seen.dishes.size)
  linked = chains.follow(measurement.usable(seen.measurements, prediction), count, reference)
  matrix = Matrix.of(sums.add_up(seen.measurements, prediction), count)
  matrix.fit(linked.dishes, Effort { tolerance: 1e-12, max_rounds: 200, max_misfit: 1.0 })
}

fn scale_dish(edit seen: Observation, dish: Int, factor: F64) {
  for edit each in seen.measurements {
    if each.first == dish or each.second == dish { each.value = each.value.scaled(factor) }
  }
}

test "a full array is fitted, with each gain within the tolerance" (seed: u32) {
  var rng = random.new(seed)
  var seen = observe(edit rng, rng.between(20, 35), noise: 0.5)
  seen.flag_where((first, second) => first == 3 or second == 3 or rng.chance(0.1))
  (reference, tolerance) = (rng.between(4, 19), each(1e-9, 1e-11))
  :fit(found) = quickly(seen, Options { reference, tolerance }) else panic("it gave up")
  best = in_turn(seen, reference)
  expect found.dishes[0] == reference and found.dishes.sorted() == best.dishes.sorted()

  turn = plain.polar(1.0, found.solutions[0].gain.phase() - best.solutions[0].gain.phase())
  for at, solution in found.solutions {
    expected = best.solutions[best.dishes.find(found.dishes[at]) else panic("not linked")]
    expect simulation.is_near(solution.gain, expected.gain.times(turn), tolerance)
    expect (solution.misfit - expected.misfit).abs() < 1e-9
  }
}

test "a clearly faulty dish is found from a rough fit, with its misfit" {
  var rng = random.new(each(1, 2, 3))
  var seen = observe(edit rng, 33, noise: 0.5)
  seen.break_dish(edit rng, 20, each(Fault.only_hiss, :loud_hiss, :drifting_phase))
  :culprit(found) = quickly(seen) else panic("it found no culprit")
  worst = in_turn(seen).solutions.map(each => each.misfit).max() else panic("no dishes")
  expect found.dish == 20 and found.linked_count == 33 and (found.misfit - worst).abs() < 1e-7
}

test "it gives up on an island, a thin link, no odd loop, or a reference with no pairs" {
  var rng = random.new(4)
  var seen = observe(edit rng, 32)
  shape = each(0..5)
  seen.flag_where((first, second) => match shape {
    0 => first < 29 and second >= 29
    1 => first < 16 and second >= 16 and (first, second) != (5, 20)
    2 => first % 2 == second % 2
    3 => first < 24 and second >= 24 and (first, second) != (0, 30)
    else => first == 0
  })

  expect quickly(seen) is none
}

test "it doesn't start unless the reference's partners reach a sixteenth of each dish's pairs" {
  var rng = random.new(6)
  var seen = observe(edit rng, 64, 1)
  partner_count = each(4, 5)
  seen.flag_where((first, second) => first == 0 and second > partner_count)
  expect (quickly(seen) is none) == (partner_count == 4)
}

// The coarse matrix alone would leave up to 2e-7.
test "a perfect fit's misfits come from the exact sums" {
  var rng = random.new(each(60..70))
  var seen = observe(edit rng, 20)
  seen.flag_where((_, _) => rng.chance(0.2))
  :fit(found) = quickly(seen) else panic("it gave up")
  expect found.solutions.all(each => each.misfit < 1e-7)
}

test "it gives up on a wild value, and on numbers that 32-bit floats can't hold" {
  var rng = random.new(5)
  var seen = observe(edit rng, 20, noise: 0.2), scaled = copy seen
  seen.measurements[50].value.re = each(1e4, 1e12)
  expect quickly(seen) is none
  scale_dish(edit scaled, 7, each(1e-30, 1e-21, 1e21))
  expect quickly(scaled) is none
}
