// Checks a result against the rules for outliers, using only what a caller can see.

import dishcal { Calibration, Measurement, Options, Prediction, Source }
import ./plain
import ./simulation { Observation, is_same_verdict }

pub type Breach =
  | needless_outlier(Int)
  | missed_outlier(Int)
  | barred_outlier(Int)
  | over_its_quarter(Int)
  | changed_by_flagging(Int)

// The first rule that the result breaks, if any.
pub fn breach(seen: Observation, options: Options, result: Calibration) -> Breach? {
  prediction = seen.prediction()
  faulty = result.faulty()
  var flagged = copy seen, counts = List.filled(seen.dishes.size, 0), lost = copy counts
  var borderline = List<Int>()
  for at, each in result.measurements {
    has_fault = faulty.has(each.first) or faulty.has(each.second)
    if each.is_outlier or has_fault { flagged.measurements[at].flags = 1 }
    if has_fault
        or faulty.has(result.reference)
        or not is_usable(seen.measurements[at], prediction, seen.sources) {
      if each.is_outlier { return :barred_outlier(at) }
      continue
    }

    size = residual_size(result, at) else continue
    if not each.is_outlier and not (size <= options.max_residual) { return :missed_outlier(at) }
    if each.is_outlier and size <= options.max_residual { borderline.push(at) }
    for dish in [each.first, each.second] {
      counts[dish] += 1
      if each.is_outlier { lost[dish] += 1 }
    }
  }

  without_limit = Options {
    ..options,
    reference: result.reference,
    choose_reference: false,
    max_residual: F64.infinity(),
  }

  again = flagged.calibrate(without_limit)
  for dish, verdict in result.dishes {
    if 4 * lost[dish] > counts[dish] { return :over_its_quarter(dish) }
    is_same = match verdict {
      :faulty(_) => again.dishes[dish] is :unsolved(_)
      else => is_same_verdict(verdict, again.dishes[dish])
    }

    if not is_same { return :changed_by_flagging(dish) }
  }

  // An outlier that's within the limit has to be over it once it's let back in.
  for at in borderline {
    flagged.measurements[at].flags = 0
    if residual_size(flagged.calibrate(without_limit), at) is some(size)
        and size <= options.max_residual {
      return :needless_outlier(at)
    }

    flagged.measurements[at].flags = 1
  }

  none
}

// The size of the largest residual that a usable measurement has, if any has one.
pub fn largest_residual(seen: Observation, result: Calibration) -> F64? {
  prediction = seen.prediction()
  places = List.filled_by(seen.measurements.size, at => at)
  usable = places.filter(at => is_usable(seen.measurements[at], prediction, seen.sources))
  usable.filter_map(at => residual_size(result, at)).max()
}

fn residual_size(result: Calibration, at: Int) -> F64? {
  residual = try result.measurements[at].corrected?.residual
  residual.re.hypot(residual.im)
}

fn is_usable(pair: Measurement, prediction: Prediction, sources: [Source]) -> Bool {
  pair.flags == 0
    and pair.first != pair.second
    and plain.square(pair.value) >= F64.smallest_normal()
    and plain.square(prediction.at(pair.first, pair.second)).sqrt()
      > 1e-4 * sources.sum(source => source.flux.abs())
}
