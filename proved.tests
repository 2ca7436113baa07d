import random
import ./tests/simulation

// Generated lists seldom agree in their unflagged measurements, so this makes some that do.
test "flagged measurements are ignored" (seed: u32, junk: F64) {
  var rng = random.new(seed)
  var seen = simulation.observe(edit rng, rng.between(4, 26), noise: 0.2)
  seen.flag_where((_, _) => rng.chance(0.1))
  for edit each in seen.measurements {
    if each.flags != 0 {
      each.value.re = [each.value.re, junk, F64.nan()][rng.below(3)]
    }
  }

  prediction = seen.prediction()
  kept = seen.measurements.filter(each => each.flags == 0)
  options = Options { max_rounds: each(3, 100_000), choose_reference: each(false, true) }
  expected = calibrate(prediction, kept, options) catch problem {
    expect calibrate(prediction, seen.measurements, options) fails other and other == problem
    return
  }

  expect calibrate(prediction, seen.measurements, options).dishes == expected.dishes
}
