// Small arrays whose right reference can be seen by eye.

import dishcal { Calibration, Complex, Measurement, Options, Position, Source }
import ./by_hand { all_pairs, array_with, calibrate, has_gain, letters, pair, with_dish_3_turned }
import ./extended

const choosing = Options { choose_reference: true }

fn is_referred_to_dish_3(result: Calibration) -> Bool {
  result.reference == 3
    and has_gain(result, 3, 2.0, 0.0)
    and [0, 1, 2, 4, 5, 6, 7, 8].all(dish => has_gain(result, dish, 0.0, -1.0))
}

fn faults_of_dish_0() -> List<Measurement> { [6, 7, 8].map(dish => pair(0, dish, -10.0)) }

test "a result names the reference that it was given, even a faulty one" {
  expect is_referred_to_dish_3(calibrate(9, with_dish_3_turned(), Options { reference: 3 }))

  lost = calibrate(9, array_with(9, faults_of_dish_0()), Options {})
  expect lost.reference == 0 and letters(lost) == "fnnnnnnnn"
}

test "in a tie the lowest number is chosen, whatever reference says" {
  result = calibrate(9, with_dish_3_turned(), Options { ..choosing, reference: each(0..9) })
  expect result.reference == 0 and letters(result) == "111s11111" and has_gain(result, 3, 0.0, 2.0)
}

test "bad input is refused in the same way with the option on or off" {
  good = Options { choose_reference: each(true, false) }
  bad = Options { ..good, reference: each(9, -1) }
  pairs = with_dish_3_turned()
  expect calibrate(9, pairs, bad) fails :bad_option(:reference)
  expect calibrate(9, pairs, Options { ..bad, max_rounds: 0 }) fails :bad_option(:reference)
  expect calibrate(9, pairs, Options { ..good, max_rounds: 0 }) fails :bad_option(:max_rounds)
  expect calibrate(0, [], good) fails :bad_option(:reference)

  options = each(good, bad)
  expect calibrate(9, pairs + [pair(0, each(9, -1))], options) fails :no_such_dish(36)
  expect calibrate(9, pairs + [pair(0, 1, F64.nan())], options) fails :bad_measurement(36)
}

test "a repeated pair raises its dishes' ranks, and a dish with itself doesn't" {
  pairs = with_dish_3_turned() + [pair(3, 5, 0.0, 20.0), pair(7, 7), pair(7, 7)]
  expect is_referred_to_dish_3(calibrate(9, pairs, choosing))
}

test "a flagged measurement has no say in the choice" {
  flagged = Measurement { ..pair(3, 5, 0.0, 20.0), flags: 4 }
  result = calibrate(9, with_dish_3_turned() + [flagged], choosing)
  expect result.reference == 0
  expect result.dishes == calibrate(9, with_dish_3_turned(), choosing).dishes
}

test "dishes that give only zeros don't use up the tries" {
  var pairs = all_pairs(0, 63)
  for edit each in pairs {
    if each.second >= 59 { each.value.re = 0.0 }
    if each.first <= 57 and each.second == each.first + 1 { each.flags = 1 }
  }

  result = calibrate(64, pairs, choosing)
  expect result.reference == 0 and letters(result) == "1".repeat(59) + "nnnnn"
}

test "pairs that should see nothing don't raise a rank" {
  dishes = [1, 3, 5, 0, 2, 4, 6, 8, 10].map(u => Position { u: F64(u), v: 0.0, w: 0.0 })
  var seen = extended.perfect(dishes, [0.0, 0.5].map(l => Source { l, m: 0.0, flux: 1.0 }))
  for edit each in seen.measurements { each.value = Complex { re: 2.0, im: 0.0 } }
  result = seen.calibrate(choosing)
  expect result.reference == 3 and letters(result) == "nnn111111"
  expect seen.matches_plain(choosing)
}

test "a faulty dish is passed over" {
  result = calibrate(9, array_with(9, faults_of_dish_0()), choosing)
  expect result.reference == 1 and letters(result) == "f11111111"
}

test "the larger of two full clusters is chosen" {
  result = calibrate(9, all_pairs(0, 2) + all_pairs(3, 8), choosing)
  expect result.reference == 3 and letters(result) == "nnn111111"
}

fn star() -> List<Measurement> { [1, 2, 3, 4, 5].map(dish => pair(0, dish)) }

test "a dish that would be ambiguous or left out is passed over" {
  result = calibrate(9, star() + all_pairs(6, 8), Options { ..choosing, min_partners: each(0, 2) })
  expect result.reference == 6 and letters(result) == "nnnnnn111"
}

fn ring(size: Size) -> List<Measurement> {
  List.filled_by(size, dish => pair(dish, (dish + 1) % size))
}

test "a fifth dish is tried, and if none is solved the first is chosen" {
  fifth = calibrate(9, ring(4) + all_pairs(6, 8), choosing)
  expect fifth.reference == 6 and letters(fifth) == "nnnnnn111"

  first = calibrate(9, ring(6) + all_pairs(6, 8), choosing)
  expect first.reference == 0 and letters(first) == "aaaaaannn"
}

test "a sixth dish isn't tried" {
  result = calibrate(9, ring(4) + [pair(1, 4), pair(3, 4)] + all_pairs(6, 8), choosing)
  expect result.reference == 1 and letters(result) == "aaaaannnn"
}

test "with no measurements, dish 0 is chosen from however few" {
  dish_count = each(1..7)
  result = calibrate(dish_count, [], Options { ..choosing, reference: dish_count - 1 })
  expect result == calibrate(dish_count, [], Options {})
}

test "each try looks for outliers afresh" {
  pairs = array_with(10, faults_of_dish_0() + [pair(1, 5, 1000.0)])
  result = calibrate(10, pairs, Options { ..choosing, max_residual: 1.0 })
  expect result.reference == 1 and letters(result) == "f111111111"
  expect result.outliers() == [by_hand.place_of(pairs, 1, 5)]
}

// No three of dishes 6 to 9 agree. Dish 10 is the third candidate, or the fourth after the star's
// hub.
test "a try that fails fails the call, though a later dish would be solved" {
  unsound = [pair(6, 7, -10.0), pair(6, 7, -10.0), pair(8, 9, -10.0)][..]
    + [pair(6, 8), pair(6, 9), pair(7, 8), pair(7, 9)]
  pairs = each([], star()) + unsound + all_pairs(10, 14)
  expect calibrate(15, pairs, Options { reference: 6 }) fails :poor_fit
  expect letters(calibrate(15, pairs, Options { reference: 10 })) == "nnnnnnnnnn11111"
  expect calibrate(15, pairs, choosing) fails :poor_fit
}
