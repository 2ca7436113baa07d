// Works out each radio dish's gain and phase error from the signals of all dish pairs, and isolates
// the faulty dishes.

pub module

import ./core/chain_rules
import ./core/choosing { Attempt }
import ./core/complex
import ./core/correcting
import ./core/fits
import ./core/measurement
import ./core/options
import ./core/problem
import ./core/rules
import ./core/sifting_rules
import ./core/sky
import ./core/verdicts

pub type Complex = complex.Complex
pub type Problem = problem.Problem
pub type Position = sky.Position
pub type Source = sky.Source
pub type Prediction = sky.Prediction
pub type Measurement = measurement.Measurement
pub type Options = options.Options
pub type OptionName = problem.OptionName
pub type Verdict = verdicts.Verdict
pub type Reason = verdicts.Reason
pub type Solution = fits.Solution
pub type Calibrated = correcting.Calibrated
pub type Corrected = correcting.Corrected

pub data Calibration {
  // A verdict on each dish, in the order that the dishes were given.
  dishes: List<Verdict>,

  // Each measurement, in the order that they were given.
  measurements: List<Calibrated>,

  // The dish that was the reference, whether or not it was solved.
  reference: Int,
}

// Predicts what every pair of dishes should see of the sources, at a frequency in hertz.
pub fn predict(dishes: [Position], sources: [Source], frequency: F64) -> Prediction fails Problem {
  sky.predict(dishes, sources, frequency)
}

// Solves for the dishes' gains, and corrects the measurements. The measurements may come in any
// order, and a pair may be missing, swapped or repeated.
pub fn calibrate(
  prediction: Prediction,
  measurements: [Measurement],
  options: Options = Options {},
) -> Calibration fails Problem {
  claim if succeeds {
    result.dishes.size == prediction.dish_count and result.measurements.size == measurements.size
  }

  // The reference exists, and is never switched unasked. proved.stet says which one is chosen.
  claim if succeeds {
    0 <= result.reference < prediction.dish_count
      and (options.choose_reference or result.reference == options.reference)
  }

  // Each measurement comes back in its place, with its own dishes and flags.
  claim if succeeds {
    every at, given in measurements {
      result.measurements[at].first == given.first
        and result.measurements[at].second == given.second
        and result.measurements[at].flags == given.flags
    }
  }

  // It has a corrected value exactly when both of its dishes were solved.
  claim if succeeds {
    every at, given in measurements {
      (result.measurements[at].corrected is not none)
        == (result.dishes[given.first] is :solved(_) and result.dishes[given.second] is :solved(_))
    }
  }

  // That comes from its own value and its own two dishes' gains, and its residual from its own
  // pair's prediction.
  claim if succeeds {
    every at, given in measurements {
      if result.measurements[at].corrected is some(corrected) {
        corrected.comes_from(given, result.dishes, prediction)
      }
    }
  }

  // A dish with no chain of usable pairs to the reference is unsolved, and no other is said to lack
  // one.
  spec usable = rules.usable(measurements, prediction)
  claim if succeeds {
    chain_rules.leaves_islands_unsolved(result.dishes, usable, result.reference)
  }

  // From here on, an outlier counts as missing.
  claim if succeeds {
    chain_rules.follows_every_chain(
      result.dishes,
      rules.trusted(measurements, result.measurements, prediction),
      result.reference,
    )
  }

  // A chain through a faulty dish doesn't count.
  claim if succeeds {
    chain_rules.skips_faulty_dishes(
      result.dishes,
      rules.trusted(measurements, result.measurements, prediction),
      result.reference,
    )
  }

  // A linked dish is ambiguous only if the pairs can't determine its gain, and is otherwise solved.
  claim if succeeds {
    chain_rules.solves_what_is_determined(
      result.dishes,
      rules.trusted(measurements, result.measurements, prediction),
    )
  }

  // Just the dishes that have to be are left out, and the rest are fitted if they're still linked.
  claim if succeeds {
    chain_rules.follows_min_partners(
      result.dishes,
      rules.trusted(measurements, result.measurements, prediction),
      rules.naming(result.reference, options),
    )
  }

  claim if succeeds and options.min_partners == 0 { chain_rules.leaves_none_out(result.dishes) }

  // Every solved dish has at least `min_partners` solved partners.
  claim if succeeds {
    rules.all_have_partners(
      rules.solved_group(result.dishes),
      rules.trusted(measurements, result.measurements, prediction),
      options.min_partners,
    )
  }

  // A dish that fits too badly gets no correction, and one that fits isn't called faulty, unless
  // `max_residual` may be the reason.
  spec has_limit = options.max_residual != F64.infinity()
  claim if succeeds {
    every verdict in result.dishes {
      verdict.is_earned(options.max_misfit) or (has_limit and verdict is :faulty(_))
    }
  }

  // Only a usable measurement with no faulty dish can be an outlier, and none can without a limit.
  claim if succeeds {
    every at, given in measurements {
      if result.measurements[at].is_outlier {
        has_limit and rules.may_be_an_outlier(given, result.dishes, prediction)
      }
    }
  }

  // Any other usable measurement between solved dishes has a residual within the limit.
  claim if succeeds and has_limit {
    every pair in rules.trusted(measurements, result.measurements, prediction) {
      not rules.is_over(pair, result.dishes, prediction, options.max_residual)
    }
  }

  // No dish is rescued by throwing away more than a quarter of what it measured.
  claim if succeeds {
    rules.keep_their_quarters(
      result.dishes,
      rules.outliers(measurements, result.measurements),
      usable,
    )
  }

  // Bad input is always refused, and a refusal blames only what's really bad.
  claim if succeeds {
    rules.is_good_input(measurements, options, prediction.dish_count)
  }

  claim if fails found {
    rules.is_fair(found, measurements, options, prediction.dish_count)
  }

  claim terminates

  Attempt { reference, judgment } = choosing.final_attempt(measurements, prediction, options)
  var calibrated = correcting.correct(measurements, judgment.dishes, prediction)
  if options.max_residual == F64.infinity() {
    proof sifting_rules.without_outliers_all_are_trusted(measurements, calibrated, prediction)
  } else {
    judgment.mark_outliers(edit calibrated, measurements, prediction)
    proof sifting_rules.a_sifted_call_keeps_the_rules(
      calibrated,
      judgment,
      measurements,
      prediction,
      rules.naming(reference, options),
    )
  }

  Calibration { dishes: judgment.dishes, measurements: calibrated, reference }
}

// The places of the measurements that were set aside as outliers, in rising order.
pub fn Calibration.outliers(self) -> List<Int> {
  claim every at, each in @measurements { result.has(at) == each.is_outlier }
  claim every at in result { 0 <= at < @measurements.size }
  claim every at in 1..result.size { result[at - 1] < result[at] }

  var places = List<Int>()
  for at, each in @measurements {
    if each.is_outlier { places.push(at) }
  }

  places
}

// The dishes that fit too badly to trust, in rising order.
pub fn Calibration.faulty(self) -> List<Int> {
  claim every dish, verdict in @dishes { result.has(dish) == (verdict is :faulty(_)) }

  @dishes_where(verdict => verdict is :faulty(_))
}

// The dishes whose gains couldn't be worked out, in rising order.
pub fn Calibration.unsolved(self) -> List<Int> {
  claim every dish, verdict in @dishes { result.has(dish) == (verdict is :unsolved(_)) }

  @dishes_where(verdict => verdict is :unsolved(_))
}

fn Calibration.dishes_where(self, matches: fn(Verdict) -> Bool) -> List<Int> {
  var found = List<Int>()
  for dish, verdict in @dishes {
    if matches(verdict) { found.push(dish) }
  }

  found
}
