// Dishes that have too few partners for anything to check them.

import dishcal { Measurement, Options }
import random { Rng }
import ./by_hand { all_pairs, calibrate, letters, pair }
import ./simulation { Fault, Observation, observe }

// Dish 5 is dead, and has one pair left, which comes four times. Dish 6 has none.
fn with_dead_dish() -> List<Measurement> {
  all_pairs(0, 4)
    + List.filled(4, pair(0, 5, 0.3, 0.4))
    + [1, 2, 3, 4].map(dish => Measurement { ..pair(dish, 5), flags: u32(dish) })
}

test "a dead dish with one partner is trusted unless more are asked for" {
  result = calibrate(7, with_dead_dish(), each(Options {}, Options { min_partners: 1 }))
  expect letters(result) == "11111sn"
  expect result.dishes[5] is :solved(own) and own.gain.amplitude().is_near(0.05, 1e-9)
}

test "a dish with too few partners gets no correction, however often its pair is repeated" {
  var pairs = with_dead_dish()
  if each(false, true) { pairs.push(pair(5, 0, 0.3, -0.4)) }
  result = calibrate(7, pairs, Options { min_partners: each(2, 4) })
  expect letters(result) == "11111tn" and result.unsolved() == [5, 6]
  for at, given in pairs {
    expect result.measurements[at].flags == given.flags
    expect (result.measurements[at].corrected is none) == (given.first == 5 or given.second == 5)
  }
}

test "a negative min_partners is refused by name" {
  expect calibrate(7, with_dead_dish(), Options { min_partners: -1 }) fails problem
    and problem == :bad_option(:min_partners)
    and "{problem}" == "the option min_partners is outside its range"
}

test "every dish may be left out, and the reference gets no exception" {
  (reference, min_partners) = each((0, 5), (5, 2), (0, Int.max_value()))
  expect letters(calibrate(7, with_dead_dish(), Options { reference, min_partners })) == "ttttttn"
  expect letters(calibrate(7, with_dead_dish(), Options { reference: 6, min_partners }))
    == "nnnnnnt"
}

test "leaving out one dish can leave another with too few partners" {
  pairs = all_pairs(0, 3) + [pair(0, 4), pair(1, 4), pair(4, 5), pair(2, 5)]
  expect letters(calibrate(6, pairs, Options { min_partners: 2 })) == "111111"
  expect letters(calibrate(6, pairs, Options { min_partners: 3 })) == "1111tt"
}

test "dishes that are only linked through a left-out one have too few partners too" {
  pairs = all_pairs(0, 3) + all_pairs(5, 8) + [pair(3, 4), pair(4, 5)]
  expect letters(calibrate(9, pairs, Options { min_partners: 3 })) == "1111ttttt"
}

test "a faulty dish is nobody's partner" {
  pairs = all_pairs(0, 7)
    + [pair(0, 9), pair(1, 9), pair(8, 9)]
    + List.filled_by(8, dish => pair(dish, 8, if dish % 2 == 0 { 10.0 } else { -10.0 }))
  expect letters(calibrate(10, pairs, Options { min_partners: 2 })) == "11111111f1"
  expect letters(calibrate(10, pairs, Options { min_partners: 3 })) == "11111111ft"

  // Dish 10 is left out at the start, and only later loses its chain.
  with_tail = pairs + [pair(8, 10)]
  expect letters(calibrate(11, with_tail, Options { min_partners: 2 })) == "11111111f1n"
  expect letters(calibrate(11, with_tail, Options { reference: 8, min_partners: 2 }))
    == "nnnnnnnnfnn"
}

test "an odd loop through a left-out dish doesn't count" {
  pairs =
    all_pairs(0, 5).filter(each => each.first % 2 != each.second % 2) + [pair(0, 6), pair(1, 6)]
  expect letters(calibrate(7, pairs, Options { min_partners: 2 })) == "1111111"
  expect letters(calibrate(7, pairs, Options { min_partners: 3 })) == "aaaaaat"
}

test "what a left-out dish measured plays no part, even if its total overflows" {
  (last, options) = (each(5, 20), Options { min_partners: 2 })
  pairs = all_pairs(0, last - 1)
  expected = calibrate(last + 1, pairs + [pair(1, last)], options)
  wild = pair(1, last, each(1e-100, 1e30))
  expect calibrate(last + 1, pairs + [wild], options).dishes == expected.dishes

  // The quick solver hands this one to the general solver, which rounds in its own way.
  overflowing = List.filled(3, pair(1, last, 1e154))
  expect letters(calibrate(last + 1, pairs + overflowing, options)) == letters(expected)
}

test "left-out dishes count neither as faulty nor toward the half that may be" {
  var rng = random.new(5)
  var seen = observe(edit rng, 30)
  seen.flag_where((first, second) => second >= 20 and first != 0)
  for dish in 11..20 { seen.break_dish(edit rng, dish, :only_hiss) }
  expect seen.calibrate(Options { min_partners: 2 }).faulty().size == 9
  seen.break_dish(edit rng, 10, :only_hiss)
  expect seen.calibrate(Options { min_partners: 2 }) fails :poor_fit
}

// An array for either solver, in which some dishes have lost most of their pairs.
fn frayed_array(edit rng: Rng, faults: [Fault]) -> Observation {
  var seen = observe(edit rng, rng.between(4, 30), 1, noise: 0.2)
  (count, frayed_share) = (seen.dishes.size, rng.float().powi(2))
  kept_shares =
    List.filled_by(count, _ => if rng.chance(frayed_share) { 0.4 * rng.float() } else { 1.0 })
  seen.flag_where((first, second) => not rng.chance(min(kept_shares[first], kept_shares[second])))
  for _ in 0..rng.below(2 * count) {
    again = seen.measurements[rng.below(seen.measurements.size)]
    swapped = Measurement {
      ..again,
      first: again.second,
      second: again.first,
      value: again.value.conjugate(),
    }

    seen.measurements.push(if rng.chance(0.5) { again } else { swapped })
  }

  for fault in faults { seen.break_dish(edit rng, rng.below(count), fault) }
  seen
}

test "it matches the plain version for any min_partners, with any flags and faults" (
  seed: u32,
  faults: List<Fault>,
) {
  var rng = random.new(seed)
  seen = frayed_array(edit rng, faults.first_items(3))
  (reference, min_partners) = (rng.below(seen.dishes.size), rng.below(7))
  expect seen.matches_plain(Options { reference, min_partners, max_rounds: 500 })
}
