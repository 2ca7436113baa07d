// Applies the dishes' corrections to the measurements.

import ./complex { Complex }
import ./measurement { Measurement }
import ./sky { Prediction }
import ./verdicts { Verdict }

// One measurement after calibration. Its dishes and its flags are just as they were given.
pub data Calibrated {
  first: Int,
  second: Int,
  flags: u32,

  // This is none unless both dishes were solved. A flagged value is corrected like any other, in
  // case its flag is lifted later.
  corrected: Corrected?,
}

// The residual is the error that remains, which is the corrected value minus the predicted one.
pub data Corrected { value: Complex, residual: Complex }

pub fn correct(
  measurements: [Measurement],
  verdicts: [Verdict],
  prediction: Prediction,
) -> List<Calibrated> {
  corrections = verdicts.map(verdict => verdict.correction())
  measurements.map(each => Calibrated {
    first: each.first,
    second: each.second,
    flags: each.flags,
    corrected: corrected(each, corrections, prediction),
  })
}

fn corrected(
  measurement: Measurement,
  corrections: [Complex?],
  prediction: Prediction,
) -> Corrected? {
  first = try corrections[measurement.first]
  second = try corrections[measurement.second]
  value = first.times(measurement.value).times(second.conjugate())
  Corrected { value, residual: value.minus(prediction.at(measurement.first, measurement.second)) }
}
