import random
import ./tests/simulation { frequency }

// Generated lists seldom agree in their unflagged measurements, so this makes some that do.
test "flagged measurements are ignored" (seed: u32) {
  var rng = random.new(seed)
  var seen = simulation.observe(edit rng, rng.between(4, 26), noise: 0.2)
  seen.flag_where((_, _) => rng.chance(0.1))
  prediction = dishcal.predict(seen.dishes, seen.sources, frequency)
  kept = seen.measurements.filter(each => each.flags == 0)
  proof flagged_measurements_are_ignored(prediction, seen.measurements, kept, Options {})
}
