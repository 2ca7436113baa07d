import dishcal { Complex, Measurement }
import random
import ./plain
import ./simulation { observe }

test "corrected values are what perfect dishes would have seen, flagged or not" {
  var rng = random.new(1)
  var seen = observe(edit rng, 9)
  seen.flag_where((first, second) => first + second == 7)
  for each in seen.calibrate().measurements {
    ideal = seen.predict_plainly(each.first, each.second)
    expect each.corrected is some(corrected)
      and plain.distance(corrected.value, ideal) < 1e-8
      and plain.square(corrected.residual).sqrt() < 1e-8
  }
}

test "values and residuals match the plain version on noisy data" {
  var rng = random.new(2)
  seen = observe(edit rng, 7, noise: 0.3)
  gains = seen.calibrate_plainly()
    .filter_map(verdict => if verdict is :solved(own) { some(own.gain) } else { none })
  result = seen.calibrate()
  for at, Measurement { first, second, value, .. } in seen.measurements {
    expected = plain.divide(value, plain.multiply(gains[first], plain.mirror(gains[second])))
    ideal = seen.predict_plainly(first, second)
    expect result.measurements[at].corrected is some(corrected)
      and plain.distance(corrected.value, expected) < 1e-6
      and plain.distance(plain.add(ideal, corrected.residual), expected) < 1e-6
  }
}

test "a pair with an unsolved dish has no value, and gets no new flag" {
  var rng = random.new(3)
  var seen = observe(edit rng, 6)
  seen.flag_where((first, second) => first < 4 and second >= 4)
  result = seen.calibrate()
  expect result.measurements.all(each => (each.corrected is none) == (each.second >= 4))
  expect result.measurements.last()?.flags == 0
}

test "flags come back exactly, and flagged values change nothing" (
  seed: u32,
  marks: List<(u32, F64)>,
) {
  var rng = random.new(seed)
  var seen = observe(edit rng, 9, noise: 0.2), spoiled = copy seen
  for (flags, junk) in marks.first_items(15) {
    at = rng.below(seen.measurements.size)
    seen.measurements[at].flags |= flags
    spoiled.measurements[at].flags |= flags
    if flags != 0 {
      spoiled.measurements[at].value = Complex {
        re: junk,
        im: rng.choice([F64.nan(), F64.infinity(), 1e300, 1.0]) else 0.0,
      }
    }
  }

  result = spoiled.calibrate()
  expect result.measurements.map(each => (each.first, each.second, each.flags))
    == seen.measurements.map(each => (each.first, each.second, each.flags))
  expect result.dishes == seen.calibrate().dishes
  seen.measurements.retain(each => each.flags == 0)
  expect result.dishes == seen.calibrate().dishes
}

test "the gains turn each corrected value back, for pairs that are swapped or of one dish too" {
  var rng = random.new(4)
  var seen = observe(edit rng, each(6, 19), noise: 0.3)
  for edit pair in seen.measurements {
    if rng.chance(0.5) {
      pair = Measurement { first: pair.second, second: pair.first, value: plain.mirror(pair.value) }
    }
  }

  seen.measurements.push(Measurement { first: 5, second: 5, value: Complex { re: 90.0, im: 0.0 } })
  rng.shuffle(edit seen.measurements)
  result = seen.calibrate()
  for at, Measurement { first, second, value, .. } in seen.measurements {
    ideal = seen.predict_plainly(first, second)
    expect result.dishes[first] is :solved(a)
      and result.dishes[second] is :solved(b)
      and result.measurements[at].corrected is some(corrected)
      and simulation.is_near(plain.distort(a.gain, b.gain, corrected.value), value, 1e-14)
      and plain.distance(plain.add(ideal, corrected.residual), corrected.value) < 1e-8
  }
}
