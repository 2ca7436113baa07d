// Helpers for tests whose measurements are written out by hand.

import dishcal { Calibration, Complex, Measurement, Options, Position, Source }
import ./simulation { frequency, has_unit_gain }

pub fn pair(first: Int, second: Int, re: F64 = 10.0, im: F64 = 0.0) -> Measurement {
  Measurement { first, second, value: Complex { re, im } }
}

pub fn all_pairs(lowest: Int, highest: Int) -> List<Measurement> {
  var pairs = List<Measurement>()
  for first in lowest..highest {
    for second in first + 1..=highest { pairs.push(pair(first, second)) }
  }

  pairs
}

// Each pair of the dishes measures 10, apart from the changed ones.
pub fn array_with(dish_count: Size, changed: [Measurement]) -> List<Measurement> {
  var pairs = all_pairs(0, dish_count - 1)
  for each in changed { pairs[place_of(pairs, each.first, each.second)] = each }
  pairs
}

pub fn place_of(pairs: [Measurement], first: Int, second: Int) -> Int {
  pairs.find_where(each => each.first == first and each.second == second) else panic("no such pair")
}

// Every pair should see 10.
pub fn calibrate(dish_count: Size, pairs: [Measurement], options: Options) -> Calibration {
  dishes = List.filled_by(dish_count, dish => Position { u: 30.0 * F64(dish), v: 0.0, w: 0.0 })
  sources = [Source { l: 0.0, m: 0.0, flux: 10.0 }]
  dishcal.calibrate(dishcal.predict(dishes, sources, frequency), pairs, options)
}

// A letter for each dish: 1 for a gain of 1, and otherwise the first of its verdict or reason.
pub fn letters(result: Calibration) -> Text {
  var text = ""
  for verdict in result.dishes {
    text.add(match verdict {
      :solved(_) => if has_unit_gain(verdict) { "1" } else { "s" }
      :faulty(_) => "f"
      :unsolved(:no_chain) => "n"
      :unsolved(:ambiguous) => "a"
      :unsolved(:too_few_partners) => "t"
    })
  }

  text
}
