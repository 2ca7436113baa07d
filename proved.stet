// Rules that compare two calls. This file is only here for its claims.

import ./dishcal { Measurement, Options, Prediction, calibrate }

spec fn unflagged(measurements: [Measurement]) -> [Measurement] {
  measurements.filter(each => each.flags == 0)
}

// Changing, adding or removing flagged measurements changes no verdict and no gain, by even a bit.
pub proof fn flagged_measurements_are_ignored(
  prediction: Prediction,
  a: [Measurement],
  b: [Measurement],
  options: Options,
) {
  require identical(unflagged(a), unflagged(b))

  tested claim if calibrate(prediction, a, options) returns from_a
      and calibrate(prediction, b, options) returns from_b {
    identical(from_a.dishes, from_b.dishes)
  }
}
