import random
import ../tests/simulation { Observation, observe }

fn consensus_of(seen: Observation, max_residual: F64) -> Consensus {
  dishes: List<Size> = List.filled_by(seen.dishes.size, dish => dish)
  Consensus(dishes, seen.measurements, seen.prediction(), max_residual)
}

fn suspects_of(seen: Observation, max_residual: F64) -> List<Int> {
  consensus_of(seen, max_residual).suspects.map(place => Int(place)).sorted()
}

test "just the hit measurements are suspects, whatever units each dish has" (seed: u32) {
  var rng = random.new(seed)
  var seen = observe(edit rng, 30, 1)
  for edit gain in seen.gains { gain = gain.scaled(F64(10).pow(60.0 * rng.float() - 30.0)) }
  noise = each(1e-8, 0.2)
  seen.measure(edit rng, noise)
  hit = seen.interfere(edit rng, 0.05, 10.0, each(100.0, 1e80))
  expect suspects_of(seen, 8.0 * noise) == hit
}

// These need searches from several dishes, since one from dish 0 gets stuck on a fifth of them.
test "one wild value among five dishes is found, however low the limit" (seed: u32) {
  var rng = random.new(seed)
  var seen = observe(edit rng, 5, 1)
  at = each(0..10)
  seen.hit(edit rng, at, each(30.0, 1e6, 1e150))
  expect suspects_of(seen, each(1.0, 1e-6)) == [at]
}

test "a ring without noise has no suspects, however low the limit" (seed: u32) {
  var rng = random.new(seed)
  var seen = observe(edit rng, 41, 1)
  seen.measurements.retain(each => each.second - each.first is 1 | 40)
  expect suspects_of(seen, 1e-9) == []
}

test "a dish that starts at the opposite phase crosses over" (seed: u32) {
  var rng = random.new(seed)
  var seen = observe(edit rng, 10, 1, noise: 0.1)
  seen.measurements[4].value = seen.measurements[4].value.scaled(-1.0)
  expect suspects_of(seen, 1.0) == [4]
}

test "many copies of a pair don't tie its dishes to a wrong start" {
  var rng = random.new(1)
  var seen = observe(edit rng, 9, 1)
  seen.hit(edit rng, 0, 1000.0)
  seen.measurements += List.filled(30, seen.measurements[8])
  expect suspects_of(seen, 1.0) == [0]
}

test "a misfit counts a wild value, however large" {
  var rng = random.new(1)
  var seen = observe(edit rng, 9, 1)
  seen.hit(edit rng, 4, each(1e12, 1e153))
  expect consensus_of(seen, 1.0).misfit(5).is_near(F64(7.0 / 8.0).sqrt(), 1e-9)
}
