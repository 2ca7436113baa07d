// Settles which dish is the reference, and judges the dishes against it.

import ./measurement { Measurement }
import ./ranking
import ./sifting { Judgment }
import ./sky { Prediction }
import ./verdicts { Options }

// What comes of taking one dish as the reference. Without `max_residual`, the judgment has no
// marks.
pub data Attempt { reference: Int, judgment: Judgment }

fn Attempt.is_solved(self) -> Bool { @judgment.dishes[@reference] is :solved(_) }

// Returns the attempt whose reference was named or chosen.
pub fn judge(measurements: [Measurement], prediction: Prediction, options: Options) -> Attempt {
  if not options.choose_reference {
    return attempt(options.reference, measurements, prediction, options)
  }

  // No attempt sees the caller's `reference`. As in any call, a bad measurement is reported first.
  options.check(prediction.dish_count) catch problem {
    measurement.check(measurements, prediction.dish_count)
    fail problem
  }

  candidates = ranking.candidates(measurements, prediction.dish_count)
  first = attempt(candidates[0], measurements, prediction, options)
  if first.is_solved() { return first }
  for dish in candidates[1..] {
    later = attempt(dish, measurements, prediction, options)
    if later.is_solved() { return later }
  }

  first
}

fn attempt(
  reference: Int,
  measurements: [Measurement],
  prediction: Prediction,
  options: Options,
) -> Attempt {
  named = Options { ..options, reference, choose_reference: false }
  judgment = if options.max_residual == F64.infinity() {
    Judgment { dishes: verdicts.judge(measurements, prediction, named), is_outlier: [] }
  } else {
    sifting.judge(measurements, prediction, named)
  }

  Attempt { reference, judgment }
}
