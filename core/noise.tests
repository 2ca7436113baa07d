import random
import ../tests/extended
import ../tests/simulation { Fault, Observation }

fn noise_in(seen: Observation) -> F64? {
  prediction = seen.prediction()
  estimate(sums.add_up(seen.measurements, prediction), prediction, seen.dishes.map(_ => true))
}

test "it's right within a factor of two, with a broken dish and most pairs under the noise" {
  var rng = random.new(each(0..5))
  var seen = extended.ring(64, 3000.0)
  noise = each(1e-6, 1.0)
  extended.roughen(edit rng, edit seen, noise)
  seen.break_dish(edit rng, rng.below(64), each(Fault.all))
  expect noise_in(seen) is some(found) and 0.5 * noise < found < 2.0 * noise
}

test "a full array needs twelve dishes, and then one broken dish isn't taken for noise" {
  var rng = random.new(1)
  dish_count = each(11, 12)
  var seen = simulation.observe(edit rng, dish_count)
  seen.break_dish(edit rng, each(0..11), :only_hiss)
  match noise_in(seen) {
    some(found) => expect dish_count == 12 and found < 1e-9
    none => expect dish_count == 11
  }
}
