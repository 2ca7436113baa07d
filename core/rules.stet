// What the words in SPEC.md and NOTES.md mean, for claims to use. A slip in a helper that these
// shared with the code would change the claims too, so they call only the public `Prediction.at`.

import ./complex { Complex }
import ./correcting { Calibrated }
import ./measurement { Measurement }
import ./options { Options }
import ./problem { OptionName, Problem }
import ./sky { Prediction, Source }
import ./verdicts { Verdict }

pub spec fn power(value: Complex) -> F64 { value.re * value.re + value.im * value.im }

// A pair should see something if its predicted power is over this.
pub spec fn faintest_power(sources: [Source]) -> F64 {
  amplitude = sources.sum(source => source.flux.abs() * 1e-4)
  max(amplitude * amplitude, F64.smallest_normal())
}

pub spec fn has_real_dishes(pair: Measurement, dish_count: Int) -> Bool {
  0 <= pair.first < dish_count and 0 <= pair.second < dish_count
}

// Whether a call has to accept the measurement. A flagged one may hold anything.
pub spec fn is_valid(pair: Measurement, dish_count: Int) -> Bool {
  has_real_dishes(pair, dish_count) and (pair.flags != 0 or power(pair.value).is_finite())
}

pub spec fn is_in_range(name: OptionName, options: Options, dish_count: Int) -> Bool {
  match name {
    :reference => 0 <= options.reference < dish_count
    :max_misfit => 0.0 < options.max_misfit <= 1.0
    :tolerance => 0.0 < options.tolerance < 1.0
    :max_rounds => options.max_rounds >= 1
    :min_partners => options.min_partners >= 0
    :max_residual => options.max_residual > 0.0
  }
}

pub spec fn is_good_input(measurements: [Measurement], options: Options, dish_count: Int) -> Bool {
  (every each in measurements { is_valid(each, dish_count) })
    and every name: OptionName { is_in_range(name, options, dish_count) }
}

// Whether the problem names a measurement that isn't valid, and says what's wrong with it.
pub spec fn blames_a_bad_one(found: Problem, measurements: [Measurement], dish_count: Int) -> Bool {
  match found {
    :no_such_dish(at) => measurements.get(at) is some(bad) and not has_real_dishes(bad, dish_count)
    :bad_measurement(at) => measurements.get(at) is some(bad)
      and has_real_dishes(bad, dish_count)
      and not is_valid(bad, dish_count)
    else => false
  }
}

// Whether calibrate may fail in this way. A search can fail on input that's valid.
pub spec fn is_fair(
  found: Problem,
  measurements: [Measurement],
  options: Options,
  dish_count: Int,
) -> Bool {
  found is :poor_fit | :not_settled | :out_of_range
    or (found is :bad_option(name) and not is_in_range(name, options, dish_count))
    or blames_a_bad_one(found, measurements, dish_count)
}

// It isn't flagged, joins two different dishes, measured something, and should see something.
pub spec fn is_usable(pair: Measurement, prediction: Prediction) -> Bool {
  pair.flags == 0
    and has_real_dishes(pair, prediction.dish_count)
    and pair.first != pair.second
    and power(pair.value) >= F64.smallest_normal()
    and power(prediction.at(pair.first, pair.second)) > prediction.faintest_power
}

pub spec fn unflagged(measurements: [Measurement]) -> [Measurement] {
  measurements.filter(each => each.flags == 0)
}

pub spec fn usable(measurements: [Measurement], prediction: Prediction) -> [Measurement] {
  measurements.filter(each => is_usable(each, prediction))
}

spec fn is_outlier(returned: [Calibrated], at: Int) -> Bool {
  0 <= at < returned.size and returned[at].is_outlier
}

// The measurements that came back as outliers.
pub spec fn outliers(all: [Measurement], returned: [Calibrated]) -> [Measurement] {
  last = all.last() else return []
  rest = outliers(all[..all.size - 1], returned)
  if is_outlier(returned, all.size - 1) { rest + [last] } else { rest }
}

// The usable measurements that didn't.
pub spec fn trusted(
  all: [Measurement],
  returned: [Calibrated],
  prediction: Prediction,
) -> [Measurement] {
  claim result.size <= all.size
  claim every pair in result {
    is_usable(pair, prediction) and any each in all { identical(pair, each) }
  }

  last = all.last() else return []
  rest = trusted(all[..all.size - 1], returned, prediction)
  if is_usable(last, prediction) and not is_outlier(returned, all.size - 1) {
    rest + [last]
  } else {
    rest
  }
}

pub spec fn may_be_an_outlier(
  pair: Measurement,
  verdicts: [Verdict],
  prediction: Prediction,
) -> Bool {
  is_usable(pair, prediction)
    and not is_faulty(verdicts, pair.first)
    and not is_faulty(verdicts, pair.second)
}

// Whether both of the pair's dishes are solved, and its residual is NaN or over the limit. A
// residual is within the limit if its amplitude is, or the sum of its parts' sizes, which is no
// less.
pub spec fn is_over(
  pair: Measurement,
  verdicts: [Verdict],
  prediction: Prediction,
  limit: F64,
) -> Bool {
  if not has_real_dishes(pair, min(verdicts.size, prediction.dish_count)) { return false }
  (:solved(first), :solved(second)) =
    (verdicts[pair.first], verdicts[pair.second]) else return false
  Complex { re, im } = difference(
    without_gains(pair.value, first.gain, second.gain),
    prediction.at(pair.first, pair.second),
  )
  not (re.hypot(im) <= limit or re.abs() + im.abs() <= limit)
}

pub spec fn measurement_count(dish: Int, pairs: [Measurement]) -> Int {
  pairs.count(pair => pair.first == dish or pair.second == dish)
}

pub spec fn outranks(dish: Int, other: Int, pairs: [Measurement]) -> Bool {
  (own, theirs) = (measurement_count(dish, pairs), measurement_count(other, pairs))
  own > theirs or (own == theirs and dish < other)
}

// Whether these are the five dishes that rank highest, in order, or all of them if there are fewer.
pub spec fn are_the_candidates(dishes: [Int], pairs: [Measurement], dish_count: Int) -> Bool {
  dishes.size == min(5, dish_count)
    and (every dish in dishes { 0 <= dish < dish_count })
    and (every at in 1..dishes.size { outranks(dishes[at - 1], dishes[at], pairs) })
    and every other in 0..dish_count {
      dishes.has(other) or every dish in dishes { outranks(dish, other, pairs) }
    }
}

// The options of a call that names its reference.
pub spec fn naming(reference: Int, options: Options) -> Options {
  require Int.min_value() <= reference <= Int.max_value()

  Options { ..options, reference, choose_reference: false }
}

// Whether at most a quarter of each solved dish's pairs with solved dishes are lost.
pub spec fn keep_their_quarters(
  verdicts: [Verdict],
  lost: [Measurement],
  pairs: [Measurement],
) -> Bool {
  solved = solved_group(verdicts)
  every dish, is_solved in solved {
    if is_solved {
      4 * measurement_count(dish, pairs_among(lost, solved))
        <= measurement_count(dish, pairs_among(pairs, solved))
    }
  }
}

pub spec fn has_pair(pairs: [Measurement], a: Int, b: Int) -> Bool {
  any pair in pairs {
    (pair.first == a and pair.second == b) or (pair.first == b and pair.second == a)
  }
}

pub spec fn is_faulty(verdicts: [Verdict], dish: Int) -> Bool {
  0 <= dish < verdicts.size and verdicts[dish] is :faulty(_)
}

// The pairs that have no faulty dish.
pub spec fn sound_pairs(pairs: [Measurement], verdicts: [Verdict]) -> [Measurement] {
  pairs.filter(pair => not is_faulty(verdicts, pair.first) and not is_faulty(verdicts, pair.second))
}

// A group has a Bool for each dish, which says whether it's a member.
pub spec fn is_in(group: [Bool], dish: Int) -> Bool { 0 <= dish < group.size and group[dish] }

pub spec fn is_part_of(part: [Bool], group: [Bool]) -> Bool {
  part.size == group.size and every dish, is_member in part { not is_member or group[dish] }
}

pub spec fn pairs_among(pairs: [Measurement], group: [Bool]) -> [Measurement] {
  pairs.filter(pair => is_in(group, pair.first) and is_in(group, pair.second))
}

// How many of the group's members share one of the pairs with the dish.
pub spec fn partner_count(dish: Int, group: [Bool], pairs: [Measurement]) -> Int {
  claim result >= 0

  if group.is_empty() { return 0 }
  last = group.size - 1
  is_partner = group[last] and has_pair(pairs, dish, last)
  partner_count(dish, group[..last], pairs) + (if is_partner { 1 } else { 0 })
}

// Whether each member of the group has at least so many partners in it.
pub spec fn all_have_partners(group: [Bool], pairs: [Measurement], min_partners: Int) -> Bool {
  every dish, is_member in group {
    if is_member { partner_count(dish, group, pairs) >= min_partners }
  }
}

pub spec fn sound_group(verdicts: [Verdict]) -> [Bool] {
  verdicts.map(verdict => verdict is not :faulty(_))
}

pub spec fn solved_group(verdicts: [Verdict]) -> [Bool] {
  verdicts.map(verdict => verdict is :solved(_))
}

pub spec fn conjugate(value: Complex) -> Complex { Complex { re: value.re, im: -value.im } }

pub spec fn difference(a: Complex, b: Complex) -> Complex {
  Complex { re: a.re - b.re, im: a.im - b.im }
}

pub spec fn product(a: Complex, b: Complex) -> Complex {
  Complex { re: (-b.im).mul_add(a.im, a.re * b.re), im: a.re.mul_add(b.im, a.im * b.re) }
}

pub spec fn inverse(gain: Complex) -> Complex {
  Complex { re: gain.re * (1.0 / power(gain)), im: -gain.im * (1.0 / power(gain)) }
}

// value / (first_gain * conjugate(second_gain)), with each of its roundings.
pub spec fn without_gains(value: Complex, first_gain: Complex, second_gain: Complex) -> Complex {
  product(product(inverse(first_gain), value), conjugate(inverse(second_gain)))
}
