// Rules that compare two calls. This file is only here for its proofs.

import ./dishcal { Measurement, Options, Prediction, calibrate }

spec fn unflagged(measurements: [Measurement]) -> [Measurement] {
  measurements.filter(each => each.flags == 0)
}

// Changing, adding or removing flagged measurements changes no verdict and no gain, by even a bit.
pub proof fn flagged_measurements_are_ignored(
  prediction: Prediction,
  a: [Measurement],
  b: [Measurement],
  options: Options,
) {
  require identical(unflagged(a), unflagged(b))

  claim if calibrate(prediction, a, options) returns from_a
      and calibrate(prediction, b, options) returns from_b {
    identical(from_a.dishes, from_b.dishes)
  }

  only_unflagged_are_usable(prediction, a)
  only_unflagged_are_usable(prediction, b)
}

proof fn only_unflagged_are_usable(prediction: Prediction, all: [Measurement]) {
  claim identical(
    all.filter(each => each.is_usable(prediction)),
    unflagged(all).filter(each => each.is_usable(prediction)),
  )

  if all.size > 0 { only_unflagged_are_usable(prediction, all[..all.size - 1]) }
}
