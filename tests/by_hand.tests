// Helpers for tests whose measurements are written out by hand.

import dishcal { Calibration, Complex, Measurement, Options, Position, Source }
import ./extended
import ./simulation { Observation, has_unit_gain, is_near }

pub fn pair(first: Int, second: Int, re: F64 = 10.0, im: F64 = 0.0) -> Measurement {
  Measurement { first, second, value: Complex { re, im } }
}

pub fn all_pairs(lowest: Int, highest: Int) -> List<Measurement> {
  var pairs = List<Measurement>()
  for first in lowest..highest {
    for second in first + 1..=highest { pairs.push(pair(first, second)) }
  }

  pairs
}

// Each pair of the dishes measures 10, apart from the changed ones.
pub fn array_with(dish_count: Size, changed: [Measurement]) -> List<Measurement> {
  var pairs = all_pairs(0, dish_count - 1)
  for each in changed { pairs[place_of(pairs, each.first, each.second)] = each }
  pairs
}

// Dish 3 has twice the gain of the others, and is a quarter of a turn ahead of them.
pub fn with_dish_3_turned() -> List<Measurement> {
  before = [0, 1, 2].map(dish => pair(dish, 3, 0.0, -20.0))
  array_with(9, before + [4, 5, 6, 7, 8].map(dish => pair(3, dish, 0.0, 20.0)))
}

pub fn place_of(pairs: [Measurement], first: Int, second: Int) -> Int {
  pairs.find_where(each => each.first == first and each.second == second) else panic("no such pair")
}

// Dishes in a row under one point source, so that each pair measures just its flux.
pub fn flat(dish_count: Size, flux: F64 = 10.0) -> Observation {
  dishes = List.filled_by(dish_count, dish => Position { u: 100.0 * F64(dish), v: 0.0, w: 0.0 })
  extended.perfect(dishes, [Source { l: 0.0, m: 0.0, flux }])
}

// Every pair should see 10.
pub fn calibrate(dish_count: Size, pairs: [Measurement], options: Options) -> Calibration {
  dishcal.calibrate(flat(dish_count).prediction(), pairs, options)
}

pub fn has_gain(result: Calibration, dish: Int, re: F64, im: F64) -> Bool {
  result.dishes[dish] is :solved(own) and is_near(own.gain, Complex { re, im }, 1e-8)
}

// A letter for each dish: 1 for a gain of 1, and otherwise the first of its verdict or reason.
pub fn letters(result: Calibration) -> Text {
  var text = ""
  for verdict in result.dishes {
    text.add(match verdict {
      :solved(_) => if has_unit_gain(verdict) { "1" } else { "s" }
      :faulty(_) => "f"
      :unsolved(:no_chain) => "n"
      :unsolved(:ambiguous) => "a"
      :unsolved(:too_few_partners) => "t"
    })
  }

  text
}
