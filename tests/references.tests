// Small arrays whose right reference can be seen by eye.

import dishcal { Calibration, Complex, Measurement, Options }
import ./by_hand { array_with, calibrate, letters, pair }
import ./simulation { is_near }

// Dish 3 has twice the gain of the others, and is a quarter of a turn ahead of them.
fn with_dish_3_turned() -> List<Measurement> {
  before = [0, 1, 2].map(dish => pair(dish, 3, 0.0, -20.0))
  array_with(9, before + [4, 5, 6, 7, 8].map(dish => pair(3, dish, 0.0, 20.0)))
}

fn has_gain(result: Calibration, dish: Int, re: F64, im: F64) -> Bool {
  result.dishes[dish] is :solved(own) and is_near(own.gain, Complex { re, im }, 1e-8)
}

fn is_referred_to_dish_3(result: Calibration) -> Bool {
  result.reference == 3
    and has_gain(result, 3, 2.0, 0.0)
    and [0, 1, 2, 4, 5, 6, 7, 8].all(dish => has_gain(result, dish, 0.0, -1.0))
}

fn faults_of_dish_0() -> List<Measurement> { [6, 7, 8].map(dish => pair(0, dish, -10.0)) }

test "a result names the reference that it was given, even a faulty one" {
  expect is_referred_to_dish_3(calibrate(9, with_dish_3_turned(), Options { reference: 3 }))

  lost = calibrate(9, array_with(9, faults_of_dish_0()), Options {})
  expect lost.reference == 0 and letters(lost) == "fnnnnnnnn"
}
