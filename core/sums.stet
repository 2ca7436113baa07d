// Adds up the usable measurements of each pair. The solvers see no others, and only these sums.

import ./measurement { Measurement }
import ./rows { ComplexRow, Row, Triangle, lanes, plus_totals, row_of, total }
import ./sky { Prediction }

// Totals over one dish's measurements with a group of dishes, which have a lane each.
pub data Block {
  cross_re: Row,  // The cross term is measured * conjugate(predicted).
  cross_im: Row,
  predicted_power: Row,
  measured_power: Row,
}

pub const empty_block = Block {
  cross_re: [0.0; lanes],
  cross_im: [0.0; lanes],
  predicted_power: [0.0; lanes],
  measured_power: [0.0; lanes],
}

// A pair is in the row of its earlier dish. All else is zero, as is a pair with no usable
// measurement.
pub type Sums = Triangle<Block>

// What a group of dishes brings to the others' updates: weight * gain, and weight * |gain|^2. It's
// zero for a dish that's left out.
pub data Votes<T: Plain> { re: [T; lanes], im: [T; lanes], power: [T; lanes] }

// The two sides of each dish's least-squares equation, pull = stiffness * gain.
pub data Pulls<T: Plain> { re: [T; lanes], im: [T; lanes], stiffness: [T; lanes] }

pub const no_pulls = Pulls { re: [0.0; lanes], im: [0.0; lanes], stiffness: [0.0; lanes] }

// For each dish, the total predicted power of its pairs with the dishes that have a weight, and the
// total of their measured power times that weight.
pub data Powers { predicted: Row, measured: Row }

pub const no_powers = Powers { predicted: [0.0; lanes], measured: [0.0; lanes] }

// Fails as `measurement.check` does.
//
// A correlator usually lists a dish's pairs with each later dish in turn. The measurements that
// fill a block in that way are a run, and are added at once. Any others are added one by one. Both
// ways have to round alike, or leaving out a flagged measurement could change a gain's last bit.
pub simd fn add_up(measurements: [Measurement], prediction: Prediction) -> Sums {
  dish_count = prediction.dish_count
  var sums = Triangle.filled(dish_count.ceil_div(lanes), empty_block)
  var total_power = [0.0; lanes], at: Size = 0
  while at < measurements.size {
    decreases measurements.size - at

    each = measurements[at]
    if not each.is_within(dish_count) { break }
    start = at
    if each.first < each.second and may_start_run(measurements, at) {
      (first, skipped) = (each.first, each.second / lanes - each.first / lanes)
      edit blocks = sums.row(first)[skipped..]
      var second: Size = each.second
      for offset, predicted in prediction.row(first)[skipped..] {
        lead = second % lanes
        end = min(lanes, dish_count - second + lead)
        window = measurements.slice(at - lead, at - lead + lanes) else break
        if not is_run(window, lead, end, first, second - lead) { break }
        power = blocks[offset].add_run(window, lead, end, predicted, prediction.faintest_power)
        for k in 0..lanes { total_power[k] += power[k] }
        at += end - lead
        second += end - lead
      }
    }

    if at == start {
      if each.flags == 0 and not each.value.power().is_finite() { break }
      add_one(edit sums, each, prediction)
      at += 1
    }
  }

  if at < measurements.size or not total(total_power).is_finite() {
    measurement.check(measurements, dish_count)
  }

  sums
}

// A cheap first look, so that a list in some other order doesn't pay for a search at every step.
inline fn may_start_run(measurements: [Measurement], at: Size) -> Bool {
  measurements.get(at + 1) is some(next) and next.first == measurements[at].first
}

// Whether each lane k from `lead` up to `end` has the pair of `first` with `group_start + k`.
inline fn is_run(
  window: [Measurement],
  lead: Size,
  end: Int,
  first: Int,
  group_start: Size,
) -> Bool {
  require window.size == lanes, end <= lanes

  var differences = 0
  if end - lead == lanes {
    for k in 0..lanes {
      differences |= (window[k].first ^ first) | (window[k].second ^ (group_start + k))
    }
  } else {
    for k in lead..end {
      differences |= (window[k].first ^ first) | (window[k].second ^ (group_start + k))
    }
  }

  differences == 0
}

const lane_numbers = [0, 1, 2, 3, 4, 5, 6, 7]

// Adds the usable measurements of a run, and returns the powers of its unflagged ones.
inline fn Block.add_run(
  edit self,
  window: [Measurement],
  lead: Size,
  end: Int,
  predicted: ComplexRow,
  faintest_power: F64,
) -> Row {
  require window.size == lanes

  var re = [0.0; lanes], im = [0.0; lanes], power = [0.0; lanes]
  var flags = [u32(0); lanes], wide_flags = [0; lanes]
  for k in 0..lanes { re[k] = window[k].value.re }
  for k in 0..lanes { im[k] = window[k].value.im }
  for k in 0..lanes { flags[k] = window[k].flags }
  for k in 0..lanes { wide_flags[k] = Int(flags[k]) }
  for k in 0..lanes {
    is_wanted = (lane_numbers[k] >= lead) & (lane_numbers[k] < end) & (wide_flags[k] == 0)
    power[k] = if is_wanted { re[k] * re[k] + im[k] * im[k] } else { 0.0 }
  }

  (seen_re, seen_im) = (predicted.re, predicted.im)
  var cross_re = @cross_re, cross_im = @cross_im
  var predicted_power = @predicted_power, measured_power = @measured_power
  for k in 0..lanes {
    seen_power = seen_re[k] * seen_re[k] + seen_im[k] * seen_im[k]
    is_usable = (power[k] >= F64.smallest_normal()) & (seen_power > faintest_power)
    cross_re[k] += if is_usable { re[k] * seen_re[k] + im[k] * seen_im[k] } else { 0.0 }
    cross_im[k] += if is_usable { im[k] * seen_re[k] - re[k] * seen_im[k] } else { 0.0 }
    predicted_power[k] += if is_usable { seen_power } else { 0.0 }
    measured_power[k] += if is_usable { power[k] } else { 0.0 }
  }

  (@cross_re, @cross_im) = (cross_re, cross_im)
  (@predicted_power, @measured_power) = (predicted_power, measured_power)
  power
}

// Adds a measurement if it's usable.
inline fn add_one(edit sums: Sums, pair: Measurement, prediction: Prediction) {
  (first, second) = (min(pair.first, pair.second), max(pair.first, pair.second))
  value = if pair.first < pair.second { pair.value } else { pair.value.conjugate() }
  predicted = rows.complex_at(prediction.row(first), first, second)
  if pair.flags != 0 or first == second or value.power() < F64.smallest_normal() { return }
  if not (predicted.power() > prediction.faintest_power) { return }

  cross = value.times(predicted.conjugate())
  edit block = sums.block(first, second)
  block.cross_re[second % lanes] += cross.re
  block.cross_im[second % lanes] += cross.im
  block.predicted_power[second % lanes] += predicted.power()
  block.measured_power[second % lanes] += value.power()
}

// All of a dish's pairs with a group of dishes, from its own side, whichever rows they're in.
pub inline fn pairs_of(sums: Sums, dish: Size, group: Size) -> Block {
  if group > dish / lanes { return sums.block(dish, group * lanes) }
  own = if group == dish / lanes { sums.block(dish, dish) } else { empty_block }
  var re = [0.0; lanes], im = [0.0; lanes], predicted = [0.0; lanes], measured = [0.0; lanes]
  for k in 0..lanes {
    (theirs, lane) = (sums.block(group * lanes + k, dish), dish % lanes)
    (re[k], im[k]) = (theirs.cross_re[lane], theirs.cross_im[lane])
    (predicted[k], measured[k]) = (theirs.predicted_power[lane], theirs.measured_power[lane])
  }

  Block {
    cross_re: row_of(k => own.cross_re[k] + re[k]),
    cross_im: row_of(k => own.cross_im[k] - im[k]),
    predicted_power: row_of(k => own.predicted_power[k] + predicted[k]),
    measured_power: row_of(k => own.measured_power[k] + measured[k]),
  }
}

pub simd fn weigh_powers(sums: Sums, weights: [Row]) -> List<Powers> {
  var powers = List.filled(sums.group_count, no_powers)
  var all_predicted = [[0.0; lanes]; lanes], all_measured = copy all_predicted
  for dish in 0..sums.group_count * lanes {
    (group, lane) = (dish / lanes, dish % lanes)
    weight = weights[group][lane]
    presence = if weight == 0.0 { 0.0 } else { 1.0 }

    // Each block counts for its row's dish, and for each of its lanes' dishes.
    var predicted = [0.0; lanes], measured = [0.0; lanes]
    for offset, block in sums.row(dish) {
      (theirs, before) = (weights[group + offset], powers[group + offset])
      predicted =
        row_of(k => predicted[k] + (if theirs[k] == 0.0 { 0.0 } else { block.predicted_power[k] }))
      measured = row_of(k => block.measured_power[k].mul_add(theirs[k], measured[k]))
      powers[group + offset] = Powers {
        predicted: row_of(k => block.predicted_power[k].mul_add(presence, before.predicted[k])),
        measured: row_of(k => block.measured_power[k].mul_add(weight, before.measured[k])),
      }
    }

    (all_predicted[lane], all_measured[lane]) = (predicted, measured)
    if lane == lanes - 1 {
      powers[group] = Powers {
        predicted: plus_totals(powers[group].predicted, all_predicted),
        measured: plus_totals(powers[group].measured, all_measured),
      }
    }
  }

  powers
}

pub simd fn weigh_votes(sums: Sums, votes: [Votes<F64>]) -> List<Pulls<F64>> {
  var pulls = List.filled(sums.group_count, no_pulls)
  var all_re = [[0.0; lanes]; lanes], all_im = copy all_re, all_stiffness = copy all_re
  for dish in 0..sums.group_count * lanes {
    (group, lane) = (dish / lanes, dish % lanes)
    (own_re, own_im, own_power) =
      (votes[group].re[lane], votes[group].im[lane], votes[group].power[lane])
    var re = [0.0; lanes], im = [0.0; lanes], stiffness = [0.0; lanes]
    for offset, block in sums.row(dish) {
      (theirs, before) = (votes[group + offset], pulls[group + offset])
      (a, b, power) = (block.cross_re, block.cross_im, block.predicted_power)
      re = row_of(k => a[k].mul_add(theirs.re[k], (-b[k]).mul_add(theirs.im[k], re[k])))
      im = row_of(k => a[k].mul_add(theirs.im[k], b[k].mul_add(theirs.re[k], im[k])))
      stiffness = row_of(k => power[k].mul_add(theirs.power[k], stiffness[k]))
      pulls[group + offset] = Pulls {
        re: row_of(k => a[k].mul_add(own_re, b[k].mul_add(own_im, before.re[k]))),
        im: row_of(k => a[k].mul_add(own_im, (-b[k]).mul_add(own_re, before.im[k]))),
        stiffness: row_of(k => power[k].mul_add(own_power, before.stiffness[k])),
      }
    }

    (all_re[lane], all_im[lane], all_stiffness[lane]) = (re, im, stiffness)
    if lane == lanes - 1 {
      pulls[group] = Pulls {
        re: plus_totals(pulls[group].re, all_re),
        im: plus_totals(pulls[group].im, all_im),
        stiffness: plus_totals(pulls[group].stiffness, all_stiffness),
      }
    }
  }

  pulls
}
