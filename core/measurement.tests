import ../tests/simulation { meter_waves }
import ./sky { Position, Source }

const good = Measurement { first: 0, second: 1, value: Complex { re: 1.0, im: 0.0 } }

// The two sources cancel for dishes 0 and 2, which are half a wave apart.
fn three_dishes() -> Prediction {
  sky.predict(
    [0.0, 0.25, 1.0].map(u => Position { u, v: 0.0, w: 0.0 }),
    [0.0, 0.5].map(l => Source { l, m: 0.0, flux: 1.0 }),
    meter_waves,
  )
}

test "any flag bit makes a measurement unusable" {
  expect good.is_usable(three_dishes())
  expect not Measurement { ..good, flags: u32(1) << each(0..32) }.is_usable(three_dishes())
}

test "a zero, a dish with itself and a pair that should see nothing are unusable" {
  prediction = three_dishes()
  expect not Measurement { ..good, value: Complex { re: 0.0, im: -0.0 } }.is_usable(prediction)
  expect not Measurement { ..good, second: 0 }.is_usable(prediction)
  expect not Measurement { ..good, second: 2 }.is_usable(prediction)
}

test "a value or a prediction that's too small to square is unusable" {
  expect Measurement { ..good, value: Complex { re: 1e-153, im: 0.0 } }.is_usable(three_dishes())
  expect not Measurement { ..good, value: Complex { re: 1e-160, im: 0.0 } }.is_usable(
    three_dishes()
  )

  here = Position { u: 0.0, v: 0.0, w: 0.0 }
  expect not good.is_usable(
    sky.predict([here, here], [Source { l: 0.0, m: 0.0, flux: 1e-160 }], 1e9)
  )
}

test "a dish that doesn't exist is refused, flagged or not" {
  (dish, flags) = (each(-1, 3), each(u32(0), 1))
  expect check([good, Measurement { ..good, first: dish, flags }], 3) fails :no_such_dish(1)
  expect check([good, Measurement { ..good, second: dish, flags }], 3) fails :no_such_dish(1)
}

test "a value that can't be squared is refused unless it's flagged" {
  value = Complex { re: 1.0, im: each(F64.nan(), F64.infinity(), 1e200) }
  expect check([good, Measurement { ..good, value }], 3) fails :bad_measurement(1)
  expect check([good, Measurement { ..good, value, flags: 4 }], 3) succeeds
}
