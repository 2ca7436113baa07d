// Dishes that have too few partners for anything to check them.

import dishcal { Calibration, Complex, Measurement, Options, Position, Source }
import ./simulation { frequency, has_unit_gain }

fn pair(first: Int, second: Int, re: F64 = 10.0, im: F64 = 0.0) -> Measurement {
  Measurement { first, second, value: Complex { re, im } }
}

fn all_pairs(lowest: Int, highest: Int) -> List<Measurement> {
  var pairs = List<Measurement>()
  for first in lowest..highest {
    for second in first + 1..=highest { pairs.push(pair(first, second)) }
  }

  pairs
}

// Every pair should see 10.
fn calibrate(dish_count: Size, pairs: [Measurement], options: Options) -> Calibration {
  dishes = List.filled_by(dish_count, dish => Position { u: 30.0 * F64(dish), v: 0.0, w: 0.0 })
  sources = [Source { l: 0.0, m: 0.0, flux: 10.0 }]
  dishcal.calibrate(dishcal.predict(dishes, sources, frequency), pairs, options)
}

// A letter for each dish: 1 for a gain of 1, and otherwise the first of its verdict or reason.
fn letters(result: Calibration) -> Text {
  var text = ""
  for verdict in result.dishes {
    text.add(match verdict {
      :solved(_) => if has_unit_gain(verdict) { "1" } else { "s" }
      :faulty(_) => "f"
      :unsolved(:no_chain) => "n"
      :unsolved(:ambiguous) => "a"
      :unsolved(:too_few_partners) => "t"
    })
  }

  text
}

// Dish 5 is dead, and has one pair left, which comes four times. Dish 6 has none.
fn with_dead_dish() -> List<Measurement> {
  all_pairs(0, 4)
    + List.filled(4, pair(0, 5, 0.3, 0.4))
    + [1, 2, 3, 4].map(dish => Measurement { ..pair(dish, 5), flags: u32(dish) })
}

test "a dead dish with one partner is trusted unless more are asked for" {
  result = calibrate(7, with_dead_dish(), each(Options {}, Options { min_partners: 1 }))
  expect letters(result) == "11111sn"
  expect result.dishes[5] is :solved(own) and own.gain.amplitude().is_near(0.05, 1e-9)
}

test "a dish with too few partners gets no correction, however often its pair is repeated" {
  var pairs = with_dead_dish()
  if each(false, true) { pairs.push(pair(5, 0, 0.3, -0.4)) }
  result = calibrate(7, pairs, Options { min_partners: each(2, 4) })
  expect letters(result) == "11111tn" and result.unsolved() == [5, 6]
  for at, given in pairs {
    expect result.measurements[at].flags == given.flags
    expect (result.measurements[at].corrected is none) == (given.first == 5 or given.second == 5)
  }
}

test "a negative min_partners is refused by name" {
  expect calibrate(7, with_dead_dish(), Options { min_partners: -1 }) fails problem
    and problem == :bad_option(:min_partners)
    and "{problem}" == "the option min_partners is outside its range"
}
