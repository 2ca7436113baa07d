// Applies the dishes' corrections to the measurements.

import ./complex { Complex }
import ./measurement { Measurement }
import ./rows { ComplexRow, lanes }
import ./rules
import ./sky { Prediction }
import ./verdicts { Verdict }

// One measurement after calibration. Its dishes and its flags are just as they were given.
pub data Calibrated {
  first: Int,
  second: Int,
  flags: u32,

  // Whether it was left out of the fit because of `max_residual`.
  is_outlier: Bool = false,

  // This is none unless both dishes were solved. An outlier is corrected like any other value, and
  // so is a flagged one, in case its flag is lifted later.
  corrected: Corrected?,
}

// The residual is the error that remains, which is the corrected value minus the predicted one.
pub data Corrected { value: Complex, residual: Complex }

// A corrected value comes from its own measurement and its own two dishes' gains, and its residual
// from its own pair's prediction.
pub spec fn Corrected.comes_from(
  self,
  given: Measurement,
  verdicts: [Verdict],
  prediction: Prediction,
) -> Bool {
  rules.has_real_dishes(given, min(verdicts.size, prediction.dish_count))
    and verdicts[given.first] is :solved(first)
    and verdicts[given.second] is :solved(second)
    and identical(@value, rules.without_gains(given.value, first.gain, second.gain))
    and identical(@residual, rules.difference(@value, prediction.at(given.first, given.second)))
}

// All that correcting needs to know about a dish. It's worked out once, and not for each pair.
type Dish { is_solved: Bool, correction: Complex, predictions: [ComplexRow] }

pub simd fn correct(
  measurements: [Measurement],
  verdicts: [Verdict],
  prediction: Prediction,
) -> List<Calibrated> {
  proved require verdicts.size == prediction.dish_count
  proved require every each in measurements { rules.has_real_dishes(each, prediction.dish_count) }

  claim never panics
  claim terminates

  dishes = List.filled_by(verdicts.size, dish => Dish {
    is_solved: verdicts[dish] is :solved(_),
    correction: verdicts[dish].correction() else Complex { re: 0.0, im: 0.0 },
    predictions: prediction.row(dish),
  })

  // proved.stet needs this to show that the call returns.
  prove every dish, own in dishes {
    own.predictions.size == prediction.dish_count.ceil_div(lanes) - dish / lanes
  }

  measurements.map(each => Calibrated {
    first: each.first,
    second: each.second,
    flags: each.flags,
    corrected: corrected(each, dishes[each.first], dishes[each.second]),
  })
}

inline fn corrected(pair: Measurement, first: Dish, second: Dish) -> Corrected? {
  if not (first.is_solved and second.is_solved) { return none }
  value = fused_product(fused_product(first.correction, pair.value), second.correction.conjugate())
  predicted = if pair.first <= pair.second {
    rows.complex_at(first.predictions, pair.first, pair.second)
  } else {
    rows.complex_at(second.predictions, pair.second, pair.first).conjugate()
  }

  Corrected { value, residual: value.minus(predicted) }
}

inline fn fused_product(a: Complex, b: Complex) -> Complex {
  Complex { re: (-b.im).mul_add(a.im, a.re * b.re), im: a.re.mul_add(b.im, a.im * b.re) }
}
