import dishcal { Complex, Measurement, Options, Position, Source, Verdict }
import random
import ./by_hand { flat, has_gain, letters }
import ./plain { Method }
import ./simulation { Observation, agree, observe }

test "it finds the true gains, with a dish or two on either side of a full vector" {
  var rng = random.new(1)
  seen = observe(edit rng, each(3, 7, 8, 9, 17))
  reference = each(0, seen.dishes.size - 1)
  result = seen.calibrate(Options { reference })
  expect result.unsolved() == []
  expect seen.is_recovered(result.dishes, 1e-9, reference)
  expect result.dishes[reference] is :solved(own) and own.gain.im == 0.0 and own.gain.re > 0.0
}

test "a negative flux isn't taken for a phase error" {
  var seen = flat(4, flux: -10.0)
  for edit each in seen.measurements {
    if each.second == 3 { each.value = Complex { re: 0.0, im: -20.0 } }
  }

  result = seen.calibrate()
  expect letters(result) == "111s" and has_gain(result, 3, 0.0, -2.0)
}

test "it matches the plain version on noisy data with flags" (seed: u32) {
  var rng = random.new(seed)
  var seen = observe(edit rng, rng.between(1, 14), rng.between(1, 6), noise: 0.3)
  flagged_share = 0.4 * rng.float()
  seen.flag_where((_, _) => rng.chance(flagged_share))
  reference = rng.below(seen.dishes.size)
  expect seen.matches_plain(Options { reference }, each(Method.all))
}

// The only odd loop has a faint pair that's mostly noise, so the fit keeps improving as some gains
// grow and their partners' shrink.
test "neither version gives an answer where there's no best one" {
  var rng = random.new(4_285_241_691)
  var seen = observe(edit rng, rng.between(1, 14), rng.between(1, 6), noise: 0.3)
  flagged_share = 0.4 * rng.float()
  seen.flag_where((_, _) => rng.chance(flagged_share))
  options = Options { reference: 1, max_rounds: 5000 }
  expect seen.calibrate(options) fails :not_settled
  expect seen.calibrate_plainly(options, each(Method.all)) fails :not_settled
}

test "a search that creeps along a thin chain still ends within the tolerance" {
  var rng = random.new(10)
  var seen = observe(edit rng, 24, 1, noise: 0.3)
  seen.flag_where((first, second) => second - first != 1 and second != 2)
  rough = seen.calibrate(Options { tolerance: 1e-5 })
  for dish, verdict in seen.calibrate().dishes {
    expect verdict is :solved(best)
      and rough.dishes[dish] is :solved(found)
      and simulation.is_near(found.gain, best.gain, 1e-5)
  }
}

test "pairs may be shuffled, swapped, repeated, or of a dish with itself" {
  var rng = random.new(2)
  var seen = observe(edit rng, 9, noise: 0.3)
  for old_one in copy seen.measurements[..20] {
    value = plain.add(plain.mirror(old_one.value), simulation.hiss(edit rng, 0.3))
    seen.measurements.push(Measurement { first: old_one.second, second: old_one.first, value })
  }

  seen.measurements.push(Measurement { first: 4, second: 4, value: Complex { re: 900.0, im: 0.0 } })
  rng.shuffle(edit seen.measurements)
  result = seen.calibrate()
  expect result.unsolved() == []
  expect agree(result.dishes, seen.calibrate_plainly(method: each(Method.all)))
}

test "the units don't matter, even if each dish has its own" (seed: u32) {
  var rng = random.new(seed)
  var seen = observe(edit rng, 6)
  factors = List.filled_by(6, _ => F64(10).pow(60.0 * rng.float() - 30.0))
  for dish, edit gain in seen.gains { gain = plain.scale(gain, factors[dish]) }
  for edit each in seen.measurements {
    each.value = plain.scale(each.value, factors[each.first] * factors[each.second])
  }

  result = seen.calibrate()
  expect result.unsolved() == []
  expect seen.is_recovered(result.dishes, 1e-8)
}

test "a ring of dishes doesn't get stuck with an extra turn of phase" (seed: u32) {
  var rng = random.new(seed)
  var seen = observe(edit rng, 11, 1)
  seen.flag_where((first, second) => second - first != 1 and second - first != 10)
  result = seen.calibrate()
  expect result.unsolved() == []
  expect seen.is_recovered(result.dishes, 1e-8)
}

// A search that starts every phase at zero gets stuck on these.
test "it matches the plain version on a noisy ring" {
  var rng = random.new(each(11, 29, 53))
  dish_count = rng.between(5, 25)
  var seen = observe(edit rng, dish_count, rng.between(1, 5), noise: 0.2)
  seen.flag_where((first, second) => second - first != 1 and second - first != dish_count - 1)
  expect seen.calibrate().unsolved() == []
  expect seen.matches_plain(method: each(Method.all))
}

test "an island of dishes is unsolved, however well its own pairs fit" {
  var rng = random.new(3)
  var seen = observe(edit rng, 9)
  seen.flag_where((first, second) => first < 4 and second >= 4)
  expect seen.calibrate().unsolved() == [4, 5, 6, 7, 8]
  result = seen.calibrate(Options { reference: 6 })
  expect result.unsolved() == [0, 1, 2, 3] and result.dishes[0] == :unsolved(:no_chain)
  expect seen.is_recovered(result.dishes, 1e-9, 6)
}

test "a chain can't pass through a dish that only gives zeros" {
  var rng = random.new(4)
  var seen = observe(edit rng, 6)
  seen.flag_where((first, second) => second == 5 and first != 4)
  for edit each in seen.measurements {
    if each.first == 4 or each.second == 4 { each.value = Complex { re: 0.0, im: 0.0 } }
  }

  expect seen.calibrate().unsolved() == [4, 5]
}

test "a star of pairs doesn't settle the amplitudes, and one more pair does" {
  var rng = random.new(5)
  var seen = observe(edit rng, 5)
  seen.flag_where((first, _) => first != 0)
  expect seen.calibrate().dishes == List.filled(5, Verdict.unsolved(:ambiguous))
  seen.measurements[9].flags = 0
  expect seen.calibrate().unsolved() == []
  expect seen.is_recovered(seen.calibrate().dishes, 1e-8)
}

test "with no sources or no measurements, nothing is solved" {
  var rng = random.new(6)
  var seen = observe(edit rng, 4)
  if each(true, false) { seen.sources.clear() } else { seen.measurements.clear() }
  expect seen.calibrate().unsolved() == [0, 1, 2, 3]
}

test "gains that are still moving aren't returned" {
  var rng = random.new(7)
  expect observe(edit rng, 8, noise: 0.3).calibrate(Options { max_rounds: 3 }) fails :not_settled
}

test "gains that a float can't hold aren't returned" {
  var rng = random.new(8)
  var seen = observe(edit rng, 4)
  for edit each in seen.measurements {
    each.value = plain.scale(each.value, if each.first == 0 { 1e150 } else { 1e-150 })
  }

  expect seen.calibrate() fails :out_of_range
}

test "bad options and measurements are refused" {
  var rng = random.new(9)
  var seen = observe(edit rng, 4)
  expect seen.calibrate(Options { reference: each(-1, 4) }) fails :bad_option(:reference)
  expect seen.calibrate(Options { tolerance: each(0.0, 1.0, F64.nan()) }) fails :bad_option(
    :tolerance
  )
  expect seen.calibrate(Options { max_rounds: 0 }) fails :bad_option(:max_rounds)
  seen.measurements[2].value.re = F64.nan()
  expect seen.calibrate() fails :bad_measurement(2)
}

test "a placeholder for the position of a flagged first dish changes no gain" {
  var rng = random.new(11)
  var seen = observe(edit rng, 8, 1)
  seen.dishes[0].u = 1e30
  seen.flag_where((first, _) => first == 0)
  result = seen.calibrate(Options { reference: 1 })
  expect result.unsolved() == [0] and result.faulty() == []
  expect seen.is_recovered(result.dishes, 1e-8, 1)
}

test "absent dishes change no gain, however many there are and wherever they're listed" {
  (absent_count, far, are_first) = (each(3, 4, 60), each(1e30, 1e12), each(false, true))
  present = [0.0, 30.0, 110.0, 250.0].map(u => Position { u, v: 0.0, w: 0.0 })
  absent = List.filled(absent_count, Position { u: far, v: far, w: far })
  var seen = Observation {
    dishes: if are_first { absent + present } else { present + absent },
    sources: [Source { l: 0.0, m: 0.0, flux: 10.0 }, Source { l: 0.01, m: 0.0, flux: 5.0 }],
    gains: List.filled(absent_count + 4, Complex { re: 1.0, im: 0.0 }),
    measurements: [],
  }

  reference = if are_first { absent_count } else { 0 }
  var rng = random.new(1)
  seen.measure(edit rng)
  seen.measurements.retain(each => each.first >= reference and each.second < reference + 4)
  result = seen.calibrate(Options { reference })
  expect seen.is_recovered(result.dishes, 1e-9, reference)
  for dish, verdict in result.dishes {
    is_present = reference <= dish < reference + 4
    expect if is_present { verdict is :solved(_) } else { verdict is :unsolved(:no_chain) }
  }
}
