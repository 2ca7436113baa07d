import ./complex { Complex }
import ./sky { Position, Source }

fn pair(first: Int, second: Int, re: F64 = 1.0, flags: u32 = 0) -> Measurement {
  Measurement { first, second, value: Complex { re, im: 0.0 }, flags }
}

// Every pair should see 1.
fn ranked(pairs: [Measurement], dish_count: Size) -> List<Int> {
  dishes = List.filled(dish_count, Position { u: 0.0, v: 0.0, w: 0.0 })
  candidates(pairs, sky.predict(dishes, [Source { l: 0.0, m: 0.0, flux: 1.0 }], 1e9))
}

test "the dishes with the most measurements come first, and then those with lower numbers" {
  expect ranked([pair(2, 7), pair(7, 4), pair(6, 7), pair(4, 6)], 9) == [7, 4, 6, 2, 0]
}

test "there are five candidates, or as many as there are dishes" {
  dish_count = each(0, 1, 4, 5, 6, 300)
  expect ranked([], dish_count) == [0, 1, 2, 3, 4].first_items(dish_count)
}

test "each copy of a pair counts, either way round" {
  expect ranked([pair(0, 1), pair(2, 3), each(pair(2, 3), pair(3, 2))], 4) == [2, 3, 0, 1]
}

test "a flagged measurement doesn't count, nor does a dish with itself or with no real dish" {
  ignored =
    each(pair(2, 3, flags: 1), pair(2, 3, flags: 1 << 31), pair(3, 3), pair(3, 4), pair(-1, 3))
  expect ranked([ignored], 4) == [0, 1, 2, 3]
}

test "a zero doesn't count, nor does a value that's too small to square" {
  expect ranked([pair(2, 3, each(0.0, 1e-160))], 4) == [0, 1, 2, 3]
}
