import random { Rng }
import ../tests/simulation { meter_waves }
import ./complex { Complex }
import ./sky { Position, Source }

// The two sources cancel for dishes whose numbers differ by 4, 12 and so on.
fn line_of_dishes(count: Size) -> Prediction {
  sky.predict(
    List.filled_by(count, dish => Position { u: 0.25 * F64(dish), v: 0.0, w: 0.0 }),
    [0.0, 0.5].map(l => Source { l, m: 0.0, flux: 1.0 }),
    meter_waves,
  )
}

// Every pair in a correlator's order, with some of each kind that isn't usable.
fn all_pairs(edit rng: Rng, dish_count: Size) -> List<Measurement> {
  var pairs = List<Measurement>()
  for first in 0..dish_count {
    for second in first + rng.below(2)..dish_count {
      flags = if rng.chance(0.2) { u32(1) << rng.below(32) } else { 0 }
      odd_size = if flags == 0 { 1e-160 } else { F64.nan() }
      size = if rng.chance(0.1) { odd_size } else { 1.0 }
      value = Complex { re: rng.normal(), im: rng.normal() }.scaled(size)
      pairs.push(Measurement { first, second, value, flags })
    }
  }

  pairs
}

test "runs add up, to the bit, as their measurements do one by one" (seed: u32) {
  var rng = random.new(seed)
  prediction = line_of_dishes(rng.between(2, 26))
  var pairs = all_pairs(edit rng, prediction.dish_count)
  if rng.chance(0.3) { pairs.append(all_pairs(edit rng, prediction.dish_count)) }
  for _ in 0..rng.below(4) {
    pairs.swap(rng.below(pairs.size), rng.below(pairs.size))
    edit turned = pairs[rng.below(pairs.size)]
    swap(edit turned.first, edit turned.second)
  }

  var expected = Triangle.filled(prediction.dish_count.ceil_div(lanes), empty_block)
  for pair in measurement.usable(pairs, prediction) { add_one(edit expected, pair, prediction) }
  found = add_up(pairs, prediction)
  expect found == expected
  for Measurement { first, second, .. } in measurement.usable(pairs, prediction) {
    later = max(first, second)
    expect found.block(min(first, second), later).predicted_power[later % lanes] > 0.0
  }
}

test "the first bad measurement is the one that's reported, in a run or not" (seed: u32) {
  var rng = random.new(seed)
  var pairs = all_pairs(edit rng, 19)
  (bad_value, bad_dish) = (rng.below(pairs.size), rng.below(2 * pairs.size))
  pairs[bad_value].value.im = each(F64.nan(), 1e200)
  pairs[bad_value].flags = 0
  if bad_dish < pairs.size { pairs[bad_dish].second = each(-1, 19, Int.max_value()) }
  if bad_dish <= bad_value {
    expect add_up(pairs, line_of_dishes(19)) fails :no_such_dish(at) and at == bad_dish
  } else {
    expect add_up(pairs, line_of_dishes(19)) fails :bad_measurement(at) and at == bad_value
  }
}

test "values aren't refused just because their total is too large" {
  var rng = random.new(1)
  pairs = all_pairs(edit rng, 19)
    .map(pair => Measurement { ..pair, value: Complex { re: 1e154, im: 0.0 } })
  expect add_up(pairs, line_of_dishes(19)) succeeds
}
