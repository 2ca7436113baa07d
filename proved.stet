// Rules that compare two calls. This file is only here for its claims.

import ./core/rules { power, product }
import ./dishcal { Measurement, Options, Prediction, Solution, calibrate }

spec fn unflagged(measurements: [Measurement]) -> [Measurement] {
  measurements.filter(each => each.flags == 0)
}

// Changing, adding or removing flagged measurements changes no verdict and no gain, by even a bit.
pub proof fn flagged_measurements_are_ignored(
  prediction: Prediction,
  a: [Measurement],
  b: [Measurement],
  options: Options,
) {
  require identical(unflagged(a), unflagged(b))

  tested claim if calibrate(prediction, a, options) returns from_a
      and calibrate(prediction, b, options) returns from_b {
    identical(from_a.dishes, from_b.dishes)
  }
}

// calibrate's claims give a formula for a correction. This says that it does undo the gain.
pub proof fn a_correction_undoes_its_gain(solution: Solution) {
  spec gain = solution.gain

  require gain.re.abs() <= 1e12, gain.im.abs() <= 1e12, power(gain) >= 1e-24

  spec left = product(gain, solution.correction())
  claim (left.re - 1.0).abs() <= 1e-14
  claim left.im.abs() <= 1e-14
}
