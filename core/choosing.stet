// Settles which dish is the reference, and judges the dishes against it.

import ./judging
import ./judgments { Judgment }
import ./measurement { Measurement }
import ./options { Options }
import ./ranking
import ./rules
import ./sifting
import ./sifting_rules
import ./sky { Prediction }

// What comes of taking one dish as the reference. Without `max_residual`, the judgment has no
// marks.
pub data Attempt { reference: Int, judgment: Judgment }

fn Attempt.is_solved(self) -> Bool { @judgment.dishes[@reference] is :solved(_) }

// Returns the attempt whose reference was named or chosen.
pub fn final_attempt(
  measurements: [Measurement],
  prediction: Prediction,
  options: Options,
) -> Attempt {
  claim if succeeds {
    attempt(result.reference, measurements, prediction, options) returns _
      and identical(attempt(result.reference, measurements, prediction, options), result)
  }

  claim if succeeds { result.judgment.dishes.size == prediction.dish_count }
  claim if succeeds and options.max_residual != F64.infinity() {
    sifting_rules.is_sifted(
      result.judgment,
      rules.usable(measurements, prediction),
      prediction,
      rules.naming(result.reference, options),
    )
  }

  claim if succeeds {
    options.choose_reference or result.reference == options.reference
  }

  claim if succeeds {
    rules.is_good_input(measurements, options, prediction.dish_count)
  }

  claim if fails found {
    rules.is_fair(found, measurements, options, prediction.dish_count)
  }

  if not options.choose_reference {
    return attempt(options.reference, measurements, prediction, options)
  }

  // No attempt sees the caller's `reference`. As in any call, a bad measurement is reported first.
  options.check(prediction.dish_count) catch problem {
    measurement.check(measurements, prediction.dish_count)
    fail problem
  }

  candidates = ranking.candidates(measurements, prediction)
  choose(candidates, measurements, prediction, options)
}

// The first of the candidates' attempts that's solved, or else the first of all.
pub fn choose(
  candidates: [Int],
  measurements: [Measurement],
  prediction: Prediction,
  options: Options,
) -> Attempt {
  claim if succeeds {
    attempt(result.reference, measurements, prediction, options) returns _
      and identical(attempt(result.reference, measurements, prediction, options), result)
  }

  claim if succeeds and result.is_solved() {
    any at, dish in candidates {
      dish == result.reference
        and are_passed_over(candidates[..at], measurements, prediction, options)
    }
  }

  claim if succeeds and not result.is_solved() {
    candidates.first() == result.reference
      and are_passed_over(candidates, measurements, prediction, options)
  }

  claim if fails found {
    any at, dish in candidates {
      attempt(dish, measurements, prediction, options) fails own
        and own == found
        and are_passed_over(candidates[..at], measurements, prediction, options)
    }
  }

  first = attempt(candidates[0], measurements, prediction, options)
  if first.is_solved() { return first }
  for at in 1..candidates.size {
    // Each earlier candidate has had its try.
    invariant are_passed_over(candidates[..at], measurements, prediction, options)

    later = attempt(candidates[at], measurements, prediction, options)
    if later.is_solved() { return later }
  }

  first
}

// Whether each dish's attempt succeeds, but doesn't solve that dish.
pub spec fn are_passed_over(
  dishes: [Int],
  measurements: [Measurement],
  prediction: Prediction,
  options: Options,
) -> Bool {
  measurements.size <= Size.max_items() and every dish in dishes {
    0 <= dish < prediction.dish_count
      and attempt(dish, measurements, prediction, options) returns _
      and not attempt(dish, measurements, prediction, options).is_solved()
  }
}

pub fn attempt(
  reference: Int,
  measurements: [Measurement],
  prediction: Prediction,
  options: Options,
) -> Attempt {
  claim if succeeds {
    result.reference == reference
      and 0 <= reference < prediction.dish_count
      and result.judgment.dishes.size == prediction.dish_count
  }

  named = Options { ..options, reference, choose_reference: false }
  judgment = if options.max_residual == F64.infinity() {
    Judgment { dishes: judging.judge_dishes(measurements, prediction, named), is_outlier: [] }
  } else {
    sifting.judge_with_outliers(measurements, prediction, named)
  }

  Attempt { reference, judgment }
}
