// Small arrays with stray interference, whose right answers can be seen by eye.

import dishcal { Complex, Measurement, Options }
import ./by_hand { all_pairs, array_with, calibrate, has_gain, letters, pair, place_of }
import ./simulation { is_near }

const strict = Options { max_residual: 1.0 }

test "a wild value is set aside, and no longer costs a dish" {
  wild = each(1000.0, 1e12, -10.0, 0.001)
  pairs = array_with(9, [pair(0, 5, wild)])
  result = calibrate(9, pairs, strict)
  expect letters(result) == "111111111" and result.outliers() == [4]
  expect result.measurements[4].is_outlier and result.measurements[4].flags == 0
  expect result.measurements[4].corrected is some(corrected)
    and is_near(corrected.value, Complex { re: wild, im: 0.0 }, 1e-8)
    and is_near(corrected.residual, Complex { re: wild - 10.0, im: 0.0 }, 1e-8)

  without = calibrate(9, pairs, Options {})
  expect letters(without) == "11111f111" and without.outliers() == []
}

test "max_residual draws the line" {
  pairs = array_with(9, [pair(2, 5, 13.0)])
  result = calibrate(9, pairs, strict)
  expect letters(result) == "111111111" and result.outliers() == [place_of(pairs, 2, 5)]

  lenient = calibrate(9, pairs, Options { max_residual: each(4.0, F64.max_value()) })
  expect lenient == calibrate(9, pairs, Options {}) and lenient.outliers() == []
  for dish, verdict in lenient.dishes {
    gain = Complex { re: if dish is 2 | 5 { 1.036 } else { 0.995 }, im: 0.0 }
    expect verdict is :solved(own) and is_near(own.gain, gain, 1e-3)
  }
}

test "a max_residual that isn't over zero is refused by name" {
  max_residual = each(0.0, -1.0, F64.nan(), -F64.infinity())
  expect calibrate(9, all_pairs(0, 8), Options { max_residual }) fails problem
    and problem == :bad_option(:max_residual)
    and "{problem}" == "the option max_residual is outside its range"
}

test "a wild copy of a pair goes by itself, and what's unusable is never an outlier" {
  var pairs = by_hand.with_dish_3_turned() + [pair(6, 3, 500.0), pair(4, 4, 1e6)]
  pairs[place_of(pairs, 1, 2)] = Measurement { ..pair(1, 2, 1e9), flags: 4 }
  result = calibrate(9, pairs, strict)
  expect letters(result) == "111s11111" and result.outliers() == [36]
  expect has_gain(result, 3, 0.0, 2.0)
  expect result.measurements[36].corrected is some(corrected)
    and is_near(corrected.value, Complex { re: 0.0, im: 250.0 }, 1e-8)
  expect calibrate(9, [pair(1, 7, 0.0)] + pairs, strict).outliers() == [37]
}

test "a dish may lose a quarter of its measurements, and no more" {
  pairs = array_with(9, [pair(1, 8, 100.0), pair(2, 8, 100.0)])
  result = calibrate(9, pairs, strict)
  expect letters(result) == "111111111"
  expect result.outliers() == [place_of(pairs, 1, 8), place_of(pairs, 2, 8)]

  worse = calibrate(9, array_with(9, [1, 2, 3].map(dish => pair(dish, 8, 100.0))), strict)
  expect letters(worse) == "11111111f" and worse.outliers() == []
}

fn alternating(dish: Int, even: F64, odd: F64) -> List<Measurement> {
  List.filled_by(dish, other => pair(other, dish, if other % 2 == 0 { even } else { odd }))
}

test "a dish that would lose more is faulty, even with a misfit under max_misfit" {
  pairs = array_with(9, alternating(8, 12.0, 8.0))
  result = calibrate(9, pairs, strict)
  expect letters(result) == "11111111f" and result.outliers() == []
  expect result.dishes[8] is :faulty(misfit) and 0.17 < misfit < 0.2
  expect letters(calibrate(9, pairs, Options {})) == "sssssssss"
}

test "a faulty dish's measurements aren't outliers, and a faulty reference leaves none" {
  pairs = array_with(10, alternating(9, 10.0, -10.0) + [pair(0, 5, 1000.0)])
  result = calibrate(10, pairs, strict)
  expect letters(result) == "111111111f" and result.outliers() == [4]

  lost = calibrate(10, pairs, Options { ..strict, reference: 9 })
  expect letters(lost) == "nnnnnnnnnf" and lost.outliers() == []
}

test "an outlier is no partner, and stays an outlier if that leaves its dish out" {
  pairs = all_pairs(0, 8) + [0, 1, 2, 3].map(dish => pair(dish, 9)) + [pair(4, 9, 100.0)]
  enough = calibrate(10, pairs, Options { ..strict, min_partners: 4 })
  expect letters(enough) == "1111111111" and enough.outliers() == [40]

  too_few = calibrate(10, pairs, Options { ..strict, min_partners: 5 })
  expect letters(too_few) == "111111111t" and too_few.outliers() == [40]
  expect too_few.measurements[40].corrected is none
}

test "a broken dish goes before the sound one that it pushed over its quarter" {
  pairs = array_with(10, alternating(9, 13.0, 7.0) + [pair(1, 2, 1e6), pair(1, 4, -1e6)])
  result = calibrate(10, pairs, strict)
  expect letters(result) == "111111111f"
  expect result.outliers() == [place_of(pairs, 1, 2), place_of(pairs, 1, 4)]
}

// While it's in, it shrinks its dishes' gains, and that takes its residual from 20 to over 21.
test "a measurement that would keep going in and out stays out" {
  pairs = array_with(9, [pair(0, 5, -10.0)])
  result = calibrate(9, pairs, Options { max_residual: 21.0, max_misfit: 1.0 })
  expect letters(result) == "111111111" and result.outliers() == [4]
}

test "a dish that only just fits isn't lost to a wild value elsewhere" {
  pairs = array_with(9, alternating(8, 10.9, 9.1) + [pair(0, 5, 1000.0)])
  result = calibrate(9, pairs, strict)
  expect letters(result) == "sssssssss" and result.outliers() == [4]
}

test "outliers make no chain" {
  pairs = all_pairs(0, 4) + all_pairs(5, 9) + [pair(1, 5, 13.0), pair(2, 6, 7.0)]
  result = calibrate(10, pairs, Options { max_residual: 0.5 })
  expect letters(result) == "11111nnnnn" and result.outliers() == [20, 21]
}

fn odd_with_even() -> List<Measurement> {
  all_pairs(0, 9).filter(each => each.first % 2 != each.second % 2)
}

test "an outlier can cost the only odd loops" {
  pairs = odd_with_even() + [0, 1, 2, 3].map(dish => pair(dish, 10)) + [pair(4, 10, 100.0)]
  result = calibrate(11, pairs, Options { ..strict, min_partners: 5 })
  expect letters(result) == "aaaaaaaaaat" and result.outliers() == [29]
}

test "of two odd loops that disagree, one may be believed" {
  result = calibrate(10, odd_with_even() + [pair(1, 3, 13.0), pair(5, 7, 7.0)], strict)
  expect letters(result) == "ssssssssss" and result.outliers() == [26]
}

test "with too few pairs to show what's wild, a dish goes, but not the reference" {
  pairs = all_pairs(0, 4) + [pair(1, 5), pair(2, 5), pair(0, 5, 100.0)]
  result = calibrate(6, pairs, strict)
  expect letters(result) == "11111f" and result.outliers() == []
}

test "a poor fit names max_residual among its suspects" {
  pairs = array_with(4, [pair(1, 2, 10.0, 1.0), pair(2, 3, 10.0, 1.0), pair(1, 3, 10.0, -1.0)])
  expect letters(calibrate(4, pairs, Options {})) == "1111"
  expect calibrate(4, pairs, Options { max_residual: 0.1 }) fails problem
    and problem == :poor_fit
    and "{problem}"
      == "half of the dishes would be faulty, so suspect the sources, the noise, max_misfit or max_residual"
}
