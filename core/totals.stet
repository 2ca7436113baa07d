// Says what the sums should hold, one pair and one measurement at a time. Only claims use this.

import ./complex { Complex }
import ./measurement { Measurement }
import ./rows { ComplexRow, lanes, place_of }
import ./rules { power }
import ./sky { Prediction }
import ./sums { Block, Sums }

// What one lane of a block holds.
pub spec data Totals {
  cross_re: F64 = 0.0,
  cross_im: F64 = 0.0,
  predicted_power: F64 = 0.0,
  measured_power: F64 = 0.0,
}

pub spec fn totals_in(block: Block, lane: Int) -> Totals {
  require 0 <= lane < lanes

  Totals {
    cross_re: block.cross_re[lane],
    cross_im: block.cross_im[lane],
    predicted_power: block.predicted_power[lane],
    measured_power: block.measured_power[lane],
  }
}

pub spec fn Totals.plus(self, value: Complex, predicted: Complex) -> Totals {
  Totals {
    cross_re: @cross_re + (value.re * predicted.re + value.im * predicted.im),
    cross_im: @cross_im + (value.im * predicted.re - value.re * predicted.im),
    predicted_power: @predicted_power + power(predicted),
    measured_power: @measured_power + power(value),
  }
}

// Whether a measurement counts toward a lane of the block at some place.
pub spec fn counts_toward(
  pair: Measurement,
  prediction: Prediction,
  place: Int,
  lane: Int,
) -> Bool {
  (first, second) = (min(pair.first, pair.second), max(pair.first, pair.second))
  rules.is_usable(pair, prediction)
    and place == place_of(prediction.dish_count.ceil_div(lanes), first, second)
    and lane == second % lanes
}

// A lane's totals after one more measurement, which is taken from the side of its earlier dish.
pub spec fn Totals.after(
  self,
  pair: Measurement,
  prediction: Prediction,
  place: Int,
  lane: Int,
) -> Totals {
  if not counts_toward(pair, prediction, place, lane) { return self }
  if pair.first < pair.second {
    return @plus(pair.value, prediction.at(pair.first, pair.second))
  }

  @plus(Complex { re: pair.value.re, im: -pair.value.im }, prediction.at(pair.second, pair.first))
}

pub spec fn totals_of(
  measurements: [Measurement],
  prediction: Prediction,
  place: Int,
  lane: Int,
) -> Totals {
  last = measurements.last() else return Totals {}
  totals_of(measurements[..measurements.size - 1], prediction, place, lane)
    .after(last, prediction, place, lane)
}

pub spec fn are_sums_of(sums: Sums, measurements: [Measurement], prediction: Prediction) -> Bool {
  sums.group_count == prediction.dish_count.ceil_div(lanes) and every place, block in sums.blocks {
    every lane in 0..lanes {
      identical(totals_in(block, lane), totals_of(measurements, prediction, place, lane))
    }
  }
}

// Whether each lane from `lead` up to `end` has had its measurement added, if that's usable.
pub spec fn has_run_added(
  block: Block,
  before: Block,
  window: [Measurement],
  lead: Int,
  end: Int,
  predicted: ComplexRow,
  faintest_power: F64,
) -> Bool {
  window.size == lanes and every k in 0..lanes {
    (start, value) = (totals_in(before, k), window[k].value)
    seen = Complex { re: predicted.re[k], im: predicted.im[k] }
    is_added = lead <= k < end
      and window[k].flags == 0
      and power(value) >= F64.smallest_normal()
      and power(seen) > faintest_power
    identical(totals_in(block, k), if is_added { start.plus(value, seen) } else { start })
  }
}

// Adding a run at once comes to the same as adding its measurements in turn.
pub proof fn run_is_added(
  before: Sums,
  sums: Sums,
  measurements: [Measurement],
  prediction: Prediction,
  at: Int,
  end: Int,
  first: Int,
  second: Int,
  predicted: ComplexRow,
) {
  spec lead = second % lanes
  spec own = place_of(before.group_count, first, second)

  require 0 <= first < second, lead < end <= lanes, second - lead + end <= prediction.dish_count
  require 0 <= at - lead <= measurements.size - lanes

  spec window = measurements[at - lead..at - lead + lanes]

  require every k in lead..end {
    window[k].first == first and window[k].second == second - lead + k
  }

  require every k in lead..end {
    identical(prediction.at(first, second - lead + k), Complex {
      re: predicted.re[k],
      im: predicted.im[k],
    })
  }

  require are_sums_of(before, measurements[..at], prediction)
  require sums.group_count == before.group_count,
    0 <= own < before.blocks.size,
    sums.blocks.size == before.blocks.size
  require every place, block in sums.blocks {
    place == own or identical(block, before.blocks[place])
  }

  require has_run_added(
    sums.blocks[own],
    before.blocks[own],
    window,
    lead,
    end,
    predicted,
    prediction.faintest_power,
  )

  claim are_sums_of(sums, measurements[..at + end - lead], prediction)

  prove every place, block in sums.blocks {
    every lane in 0..lanes {
      identical(
        totals_in(block, lane),
        totals_of(measurements[..at + end - lead], prediction, place, lane),
      )
    }
  } by {
    run_meets_a_lane_once(measurements, prediction, at, end - lead, first, second, place, lane)
  }
}

proof fn run_meets_a_lane_once(
  measurements: [Measurement],
  prediction: Prediction,
  at: Int,
  count: Int,
  first: Int,
  second: Int,
  place: Int,
  lane: Int,
) {
  spec lead = second % lanes

  require 0 <= first < second, 0 <= count <= lanes - lead, 0 <= at <= measurements.size - count
  require every i in at..at + count {
    measurements[i].first == first and measurements[i].second == second + i - at
  }

  decreases count

  spec start = totals_of(measurements[..at], prediction, place, lane)
  spec is_met = place == place_of(prediction.dish_count.ceil_div(lanes), first, second)
    and lead <= lane < lead + count
  claim identical(
    totals_of(measurements[..at + count], prediction, place, lane),
    if is_met {
      start.after(measurements[at + lane - lead], prediction, place, lane)
    } else {
      start
    },
  )

  if count > 0 {
    run_meets_a_lane_once(measurements, prediction, at, count - 1, first, second, place, lane)
  }
}

// Lists that differ only in their flagged measurements have the same sums, to the bit.
pub proof fn sums_ignore_flagged(
  a: [Measurement],
  b: [Measurement],
  of_a: Sums,
  of_b: Sums,
  prediction: Prediction,
) {
  require identical(rules.unflagged(a), rules.unflagged(b))
  require are_sums_of(of_a, a, prediction), are_sums_of(of_b, b, prediction)

  claim identical(of_a, of_b)

  prove every place, block in of_a.blocks {
    every lane in 0..lanes {
      identical(totals_in(block, lane), totals_in(of_b.blocks[place], lane))
    }
  } by {
    // Each list has the totals of its unflagged measurements.
    totals_ignore_flagged(a, prediction, place, lane)
    totals_ignore_flagged(b, prediction, place, lane)
  }
}

proof fn totals_ignore_flagged(all: [Measurement], prediction: Prediction, place: Int, lane: Int) {
  claim identical(
    totals_of(all, prediction, place, lane),
    totals_of(rules.unflagged(all), prediction, place, lane),
  )

  if all.size > 0 {
    totals_ignore_flagged(all[..all.size - 1], prediction, place, lane)
  }
}

// Whether two dishes' lane has some measured power exactly when they're one of the pairs.
pub spec fn shows_pairs(sums: Sums, pairs: [Measurement], dish_count: Int) -> Bool {
  sums.group_count == dish_count.ceil_div(lanes)
    and (every pair in pairs { rules.has_real_dishes(pair, dish_count) })
    and every second in 0..dish_count {
      every first in 0..second + 1 {
        has_power(sums, first, second) == rules.has_pair(pairs, first, second)
      }
    }
}

pub spec fn has_power(sums: Sums, first: Int, second: Int) -> Bool {
  second >= 0
    and sums.blocks.get(place_of(sums.group_count, first, second)) is some(block)
    and block.measured_power[second % lanes] > 0.0
}

pub proof fn sums_show_pairs(sums: Sums, all: [Measurement], prediction: Prediction) {
  require are_sums_of(sums, all, prediction)

  claim shows_pairs(sums, rules.usable(all, prediction), prediction.dish_count)

  prove every second in 0..prediction.dish_count {
    every first in 0..second + 1 {
      has_power(sums, first, second) == rules.has_pair(rules.usable(all, prediction), first, second)
    }
  } by {
    rows.places_are_inside(sums.group_count, first, second)
    totals_show_a_pair(all, prediction, first, second)
  }
}

proof fn totals_show_a_pair(all: [Measurement], prediction: Prediction, first: Int, second: Int) {
  require 0 <= first <= second < prediction.dish_count

  spec group_count = prediction.dish_count.ceil_div(lanes)
  spec total =
    totals_of(all, prediction, place_of(group_count, first, second), second % lanes).measured_power
  claim total >= 0.0
  claim (total > 0.0) == rules.has_pair(rules.usable(all, prediction), first, second)

  if all.last() is some(last) {
    rest = all[..all.size - 1]
    totals_show_a_pair(rest, prediction, first, second)
    (place, lane) = (place_of(group_count, first, second), second % lanes)
    a_pair_leaves_power(totals_of(rest, prediction, place, lane), last, prediction, place, lane)
    if rules.is_usable(last, prediction) {
      rows.places_differ(
        group_count,
        first,
        second,
        min(last.first, last.second),
        max(last.first, last.second),
      )
    }
  }
}

proof fn a_pair_leaves_power(
  start: Totals,
  pair: Measurement,
  prediction: Prediction,
  place: Int,
  lane: Int,
) {
  require start.measured_power >= 0.0

  claim if counts_toward(pair, prediction, place, lane) {
    start.after(pair, prediction, place, lane).measured_power > 0.0
  }

  square_ignores_sign(pair.value.im)
}

pub proof fn square_ignores_sign(x: F64) { claim identical(-x * -x, x * x) }
