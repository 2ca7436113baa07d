// Adds up the usable measurements of each pair. The solvers see no others, and only these sums.

import ./measurement { Measurement }
import ./rows { ComplexRow, Row, Triangle, lanes, plus_totals, row_of, total }
import ./rules
import ./sky { Prediction }
import ./totals { are_sums_of, square_ignores_sign, totals_in }

// Totals over one dish's measurements with a group of dishes, which have a lane each.
pub data Block {
  cross_re: Row,  // The cross term is measured * conjugate(predicted).
  cross_im: Row,
  predicted_power: Row,
  measured_power: Row,
}

pub const empty_block = Block {
  cross_re: [0.0; lanes],
  cross_im: [0.0; lanes],
  predicted_power: [0.0; lanes],
  measured_power: [0.0; lanes],
}

// A pair is in the row of its earlier dish. All else is zero, as is a pair with no usable
// measurement.
pub type Sums = Triangle<Block>

// What a group of dishes brings to the others' updates: weight * gain, and weight * |gain|^2. It's
// zero for a dish that's left out.
pub data Votes<T: Plain> { re: [T; lanes], im: [T; lanes], power: [T; lanes] }

// The two sides of each dish's least-squares equation, pull = stiffness * gain.
pub data Pulls<T: Plain> { re: [T; lanes], im: [T; lanes], stiffness: [T; lanes] }

pub const no_pulls = Pulls { re: [0.0; lanes], im: [0.0; lanes], stiffness: [0.0; lanes] }

// For each dish, the total predicted power of its pairs with the dishes that have a weight, and the
// total of their measured power times that weight.
pub data Powers { predicted: Row, measured: Row }

pub const no_powers = Powers { predicted: [0.0; lanes], measured: [0.0; lanes] }

// Fails as `measurement.check` does.
//
// A correlator usually lists a dish's pairs with each later dish in turn. The measurements that
// fill a block in that way are a run, and are added at once. Any others are added one by one. Both
// ways have to round alike, or leaving out a flagged measurement could change a gain's last bit.
pub simd fn add_up(measurements: [Measurement], prediction: Prediction) -> Sums {
  claim succeeds == every each in measurements { rules.is_valid(each, prediction.dish_count) }
  claim if fails found {
    rules.blames_a_bad_one(found, measurements, prediction.dish_count)
  }

  claim if succeeds { are_sums_of(result, measurements, prediction) }
  claim never panics
  claim terminates

  dish_count = prediction.dish_count
  var sums = Triangle.filled(dish_count.ceil_div(lanes), empty_block)
  var total_power = [0.0; lanes], at: Size = 0
  while at < measurements.size {
    decreases measurements.size - at
    invariant are_sums_of(sums, measurements[..at], prediction)

    // This is why `measurement.check` is seldom needed at the end.
    invariant are_valid_if_finite(measurements[..at], dish_count, total_power)

    each = measurements[at]
    if not each.is_within(dish_count) { break }
    start = at
    if each.first < each.second and may_start_run(measurements, at) {
      (first, skipped) = (each.first, each.second / lanes - each.first / lanes)
      edit blocks = sums.row(first)[skipped..]
      var second: Size = each.second
      for offset, predicted in prediction.row(first)[skipped..] {
        invariant first < second <= dish_count
        invariant second
          == if offset == 0 {
            each.second
          } else {
            min(dish_count, (each.second / lanes + offset) * lanes)
          }

        invariant are_sums_of(sums, measurements[..at], prediction)
        invariant are_valid_if_finite(measurements[..at], dish_count, total_power)

        lead = second % lanes
        end = min(lanes, dish_count - second + lead)
        window = measurements.slice(at - lead, at - lead + lanes) else break
        if not is_run(window, lead, end, first, second - lead) { break }
        spec before = sums
        spec power_before = total_power
        power = blocks[offset].add_run(window, lead, end, predicted, prediction.faintest_power)
        for k in 0..lanes { total_power[k] += power[k] }

        // The run keeps both of the outer loop's invariants.
        proof totals.run_is_added(
          before, sums, measurements, prediction, at, end, first, second, predicted,
        )
        prove every k in 0..lanes {
          if total_power[k].is_finite() { power_before[k].is_finite() and power[k].is_finite() }
        }

        prove every k in lead..end {
          if power[k].is_finite() { rules.is_valid(window[k], dish_count) }
        }

        prove every i in at..at + end - lead { identical(measurements[i], window[i - at + lead]) }
        at += end - lead
        second += end - lead
      }
    }

    if at == start {
      if each.flags == 0 and not each.value.power().is_finite() { break }
      add_one(edit sums, each, prediction)
      at += 1
    }
  }

  if at < measurements.size or not total(total_power).is_finite() {
    measurement.check(measurements, dish_count)
  }

  sums
}

// A run's values aren't tested one by one, since a bad one would show in the total of their powers.
spec fn are_valid_if_finite(
  measurements: [Measurement],
  dish_count: Int,
  total_power: Row,
) -> Bool {
  (any power in total_power { not power.is_finite() })
    or every each in measurements { rules.is_valid(each, dish_count) }
}

// A cheap first look, so that a list in some other order doesn't pay for a search at every step.
inline fn may_start_run(measurements: [Measurement], at: Size) -> Bool {
  measurements.get(at + 1) is some(next) and next.first == measurements[at].first
}

// Whether each lane k from `lead` up to `end` has the pair of `first` with `group_start + k`.
inline fn is_run(
  window: [Measurement],
  lead: Size,
  end: Int,
  first: Int,
  group_start: Size,
) -> Bool {
  require window.size == lanes, end <= lanes

  claim if result {
    every k in lead..end {
      window[k].first == first and window[k].second == group_start + k
    }
  }

  var differences = 0
  if end - lead == lanes {
    for k in 0..lanes {
      differences |= (window[k].first ^ first) | (window[k].second ^ (group_start + k))
    }
  } else {
    for k in lead..end {
      differences |= (window[k].first ^ first) | (window[k].second ^ (group_start + k))
    }
  }

  differences == 0
}

const lane_numbers = [0, 1, 2, 3, 4, 5, 6, 7]

// Adds the usable measurements of a run, and returns the powers of its unflagged ones.
inline fn Block.add_run(
  edit self,
  window: [Measurement],
  lead: Size,
  end: Int,
  predicted: ComplexRow,
  faintest_power: F64,
) -> Row {
  require window.size == lanes

  claim every k in lead..min(end, lanes) {
    if window[k].flags == 0 { identical(result[k], rules.power(window[k].value)) }
  }

  claim totals.has_run_added(self, old self, window, lead, end, predicted, faintest_power)

  var re = [0.0; lanes], im = [0.0; lanes], power = [0.0; lanes]
  var flags = [u32(0); lanes], wide_flags = [0; lanes]
  for k in 0..lanes { re[k] = window[k].value.re }
  for k in 0..lanes { im[k] = window[k].value.im }
  for k in 0..lanes { flags[k] = window[k].flags }
  for k in 0..lanes { wide_flags[k] = Int(flags[k]) }
  for k in 0..lanes {
    is_wanted = (lane_numbers[k] >= lead) & (lane_numbers[k] < end) & (wide_flags[k] == 0)
    power[k] = if is_wanted { re[k] * re[k] + im[k] * im[k] } else { 0.0 }
  }

  (seen_re, seen_im) = (predicted.re, predicted.im)
  var cross_re = @cross_re, cross_im = @cross_im
  var predicted_power = @predicted_power, measured_power = @measured_power
  for k in 0..lanes {
    seen_power = seen_re[k] * seen_re[k] + seen_im[k] * seen_im[k]
    is_usable = (power[k] >= F64.smallest_normal()) & (seen_power > faintest_power)

    // An unusable lane keeps its very bits, which adding zero doesn't always do.
    new_re = cross_re[k] + (re[k] * seen_re[k] + im[k] * seen_im[k])
    new_im = cross_im[k] + (im[k] * seen_re[k] - re[k] * seen_im[k])
    cross_re[k] = if is_usable { new_re } else { cross_re[k] }
    cross_im[k] = if is_usable { new_im } else { cross_im[k] }
    predicted_power[k] = if is_usable {
      predicted_power[k] + seen_power
    } else {
      predicted_power[k]
    }

    measured_power[k] = if is_usable { measured_power[k] + power[k] } else { measured_power[k] }
  }

  (@cross_re, @cross_im) = (cross_re, cross_im)
  (@predicted_power, @measured_power) = (predicted_power, measured_power)
  power
}

// Adds a measurement if it's usable.
inline fn add_one(edit sums: Sums, pair: Measurement, prediction: Prediction) {
  proved require rules.is_valid(pair, prediction.dish_count)
  proved require sums.group_count == prediction.dish_count.ceil_div(lanes)

  claim sums.group_count == (old sums).group_count and sums.blocks.size == (old sums).blocks.size
  claim every place, block in sums.blocks {
    every lane in 0..lanes {
      identical(
        totals_in(block, lane),
        totals_in((old sums).blocks[place], lane).after(pair, prediction, place, lane),
      )
    }
  }

  (first, second) = (min(pair.first, pair.second), max(pair.first, pair.second))
  value = if pair.first < pair.second { pair.value } else { pair.value.conjugate() }
  predicted = rows.complex_at(prediction.row(first), first, second)

  // Swapping a pair's dishes doesn't change its predicted power.
  proof square_ignores_sign(predicted.im)
  prove identical(predicted, prediction.at(first, second))
  prove identical(predicted.power(), rules.power(prediction.at(pair.first, pair.second)))
  if pair.flags != 0 or first == second or value.power() < F64.smallest_normal() { return }
  if not (predicted.power() > prediction.faintest_power) { return }

  cross = value.times(predicted.conjugate())
  edit block = sums.block(first, second)
  block.cross_re[second % lanes] += cross.re
  block.cross_im[second % lanes] += cross.im
  block.predicted_power[second % lanes] += predicted.power()
  block.measured_power[second % lanes] += value.power()
}

// Whether two dishes share a usable pair.
pub inline fn are_paired(sums: Sums, a: Size, b: Size) -> Bool {
  (first, second) = (min(a, b), max(a, b))
  sums.block(first, second).measured_power[second % lanes] > 0.0
}

// All of a dish's pairs with a group of dishes, from its own side, whichever rows they're in.
pub inline fn pairs_of(sums: Sums, dish: Size, group: Size) -> Block {
  if group > dish / lanes { return sums.block(dish, group * lanes) }
  own = if group == dish / lanes { sums.block(dish, dish) } else { empty_block }
  var re = [0.0; lanes], im = [0.0; lanes], predicted = [0.0; lanes], measured = [0.0; lanes]
  for k in 0..lanes {
    (theirs, lane) = (sums.block(group * lanes + k, dish), dish % lanes)
    (re[k], im[k]) = (theirs.cross_re[lane], theirs.cross_im[lane])
    (predicted[k], measured[k]) = (theirs.predicted_power[lane], theirs.measured_power[lane])
  }

  Block {
    cross_re: row_of(k => own.cross_re[k] + re[k]),
    cross_im: row_of(k => own.cross_im[k] - im[k]),
    predicted_power: row_of(k => own.predicted_power[k] + predicted[k]),
    measured_power: row_of(k => own.measured_power[k] + measured[k]),
  }
}

pub simd fn weigh_powers(sums: Sums, weights: [Row]) -> List<Powers> {
  var powers = List.filled(sums.group_count, no_powers)
  var all_predicted = [[0.0; lanes]; lanes], all_measured = copy all_predicted
  for dish in 0..sums.group_count * lanes {
    (group, lane) = (dish / lanes, dish % lanes)
    weight = weights[group][lane]
    presence = if weight == 0.0 { 0.0 } else { 1.0 }

    // Each block counts for its row's dish, and for each of its lanes' dishes.
    var predicted = [0.0; lanes], measured = [0.0; lanes]
    for offset, block in sums.row(dish) {
      (theirs, before) = (weights[group + offset], powers[group + offset])
      predicted =
        row_of(k => predicted[k] + (if theirs[k] == 0.0 { 0.0 } else { block.predicted_power[k] }))
      measured = row_of(k => block.measured_power[k].mul_add(theirs[k], measured[k]))
      powers[group + offset] = Powers {
        predicted: row_of(k => block.predicted_power[k].mul_add(presence, before.predicted[k])),
        measured: row_of(k => block.measured_power[k].mul_add(weight, before.measured[k])),
      }
    }

    (all_predicted[lane], all_measured[lane]) = (predicted, measured)
    if lane == lanes - 1 {
      powers[group] = Powers {
        predicted: plus_totals(powers[group].predicted, all_predicted),
        measured: plus_totals(powers[group].measured, all_measured),
      }
    }
  }

  powers
}

pub simd fn weigh_votes(sums: Sums, votes: [Votes<F64>]) -> List<Pulls<F64>> {
  var pulls = List.filled(sums.group_count, no_pulls)
  var all_re = [[0.0; lanes]; lanes], all_im = copy all_re, all_stiffness = copy all_re
  for dish in 0..sums.group_count * lanes {
    (group, lane) = (dish / lanes, dish % lanes)
    (own_re, own_im, own_power) =
      (votes[group].re[lane], votes[group].im[lane], votes[group].power[lane])
    var re = [0.0; lanes], im = [0.0; lanes], stiffness = [0.0; lanes]
    for offset, block in sums.row(dish) {
      (theirs, before) = (votes[group + offset], pulls[group + offset])
      (a, b, power) = (block.cross_re, block.cross_im, block.predicted_power)
      re = row_of(k => a[k].mul_add(theirs.re[k], (-b[k]).mul_add(theirs.im[k], re[k])))
      im = row_of(k => a[k].mul_add(theirs.im[k], b[k].mul_add(theirs.re[k], im[k])))
      stiffness = row_of(k => power[k].mul_add(theirs.power[k], stiffness[k]))
      pulls[group + offset] = Pulls {
        re: row_of(k => a[k].mul_add(own_re, b[k].mul_add(own_im, before.re[k]))),
        im: row_of(k => a[k].mul_add(own_im, (-b[k]).mul_add(own_re, before.im[k]))),
        stiffness: row_of(k => power[k].mul_add(own_power, before.stiffness[k])),
      }
    }

    (all_re[lane], all_im[lane], all_stiffness[lane]) = (re, im, stiffness)
    if lane == lanes - 1 {
      pulls[group] = Pulls {
        re: plus_totals(pulls[group].re, all_re),
        im: plus_totals(pulls[group].im, all_im),
        stiffness: plus_totals(pulls[group].stiffness, all_stiffness),
      }
    }
  }

  pulls
}
