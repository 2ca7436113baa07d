// Arrays with enough dishes for the quick solver, which has to keep every rule of the general one.

import dishcal { Complex, Options }
import random
import ./plain
import ./simulation { Fault, Observation, observe }

test "it matches the plain version with any flags, faults, order and reference" (
  seed: u32,
  faults: List<Fault>,
) {
  var rng = random.new(seed)
  var seen = observe(edit rng, rng.between(16, 34), rng.between(1, 5), noise: rng.float())
  count = seen.dishes.size
  for fault in faults.first_items(3) { seen.break_dish(edit rng, rng.below(count), fault) }
  (flagged_share, silent) = (0.5 * rng.float(), rng.below(2 * count))
  seen.flag_where(
    (first, second) => first == silent or second == silent or rng.chance(flagged_share)
  )
  if rng.chance(0.3) { rng.shuffle(edit seen.measurements) }
  expect seen.matches_plain(Options { reference: rng.below(count), max_rounds: 2000 })
}

// An array that's noisy and damaged, and also has a wild value or a sky with no bright source.
fn hard_case(seed: Int, has_wild_value: Bool) -> (Observation, Options) {
  var rng = random.new(seed)
  count = if rng.chance(0.6) { rng.between(16, 26) } else { rng.between(16, 70) }
  source_count = rng.between(1, 6)
  noise = if rng.chance(0.15) { 0.0 } else { 2.0 * rng.float() }
  var seen = observe(edit rng, count, source_count, noise)
  if not has_wild_value {
    for edit source in seen.sources { source.flux = 5.0 * rng.normal() }
  }

  for _ in 0..rng.below(4) {
    (dish, fault) = (rng.below(count), Fault.all[rng.below(4)])
    seen.break_dish(edit rng, dish, fault)
  }

  (flagged_share, silent) = (0.7 * rng.float() * rng.float(), rng.below(2 * count))
  seen.flag_where(
    (first, second) => first == silent or second == silent or rng.chance(flagged_share)
  )
  if has_wild_value {
    seen.measurements[rng.below(seen.measurements.size)].value.re =
      F64(10).pow(1.0 + 6.0 * rng.float())
  }

  max_misfit = if has_wild_value { 0.3 } else { 0.02 + 0.98 * rng.float() }
  (seen, Options { reference: rng.below(count), max_rounds: 3000, max_misfit })
}

// The quick solver's search can end at another best fit on the first two, stop too soon on the
// third, and break a tie the other way on the last.
test "it matches the plain version where the quick solver could go astray" {
  (seed, has_wild_value) = each((49, false), (609, false), (21_573, true), (35_473, true))
  (seen, options) = hard_case(seed, has_wild_value)
  expect seen.matches_plain(options)
}

test "perfect measurements give the true gains, in any units" {
  var rng = random.new(1)
  var seen = observe(edit rng, 20)
  (flux_unit, gain_unit) = (each(1e-26, 1e-8, 1.0, 1e20), each(1e-12, 1e-7, 1.0, 1e6, 1e12))
  for edit source in seen.sources { source.flux *= flux_unit }
  for edit gain in seen.gains { gain = plain.scale(gain, gain_unit) }
  for edit each in seen.measurements {
    each.value = plain.scale(each.value, flux_unit * gain_unit * gain_unit)
  }

  result = seen.calibrate()
  expect result.dishes.all(verdict => verdict is :solved(own) and own.misfit < 1e-6)
  expect seen.is_recovered(result.dishes, 1e-9)
}

test "in a large array, max_misfit draws the line" {
  var rng = random.new(2)
  var seen = observe(edit rng, 24, noise: 0.2)
  seen.break_dish(edit rng, 3, :drifting_phase)
  :solved(own) = seen.calibrate(Options { max_misfit: 1.0 }).dishes[3] else panic("not solved")
  expect seen.calibrate(Options { max_misfit: own.misfit }).dishes[3] == :faulty(own.misfit)
  expect seen.calibrate(Options { max_misfit: own.misfit + 1e-9 }).faulty() == []
}

test "once a wild value's dish is set aside, the rest come out as if it had been flagged" {
  var rng = random.new(3)
  var seen = observe(edit rng, 20, noise: 0.2)
  seen.measurements[50].value = Complex { re: each(1e4, 1e30), im: 0.0 }
  options = Options { max_rounds: 500 }
  result = seen.calibrate(options)
  [dish] = result.faulty() else panic("one dish should be faulty")
  seen.flag_where((first, second) => first == dish or second == dish)
  expect result.dishes.map(each => each.correction())
    == seen.calibrate(options).dishes.map(each => each.correction())
}

test "in a large array, a chain can't pass through a faulty dish" {
  var rng = random.new(4)
  var seen = observe(edit rng, 24)
  seen.break_dish(edit rng, 4, :drifting_phase)
  seen.flag_where((first, second) => second == 23 and first != 4)
  result = seen.calibrate()
  expect result.faulty() == [4] and result.unsolved() == [23]
}

test "in a large array, gains that are still moving aren't returned" {
  var rng = random.new(5)
  expect observe(edit rng, 20, noise: 0.3).calibrate(Options { max_rounds: 3 }) fails :not_settled
}

test "a tolerance near the limit of 64-bit floats is left to the general solver" {
  var rng = random.new(6)
  seen = observe(edit rng, 20, noise: 0.3)
  general = seen.calibrate(Options { tolerance: 1e-13, max_rounds: 199 })
  expect seen.calibrate(Options { tolerance: 1e-13 }).dishes == general.dishes
}

// Without noise or a second source, a wild value's two dishes fit exactly as badly as each other.
test "a dish that was set aside has no say in which of two tied dishes is blamed" {
  var rng = random.new(each(0..6))
  var seen = observe(edit rng, 24, 1)
  seen.measurements[100].value = plain.multiply(seen.measurements[100].value, plain.polar(1.5, 2.5))
  seen.break_dish(edit rng, 1, :only_hiss)
  expect seen.matches_plain()
}

test "rounding has no say in which of a huge value's two dishes is blamed" {
  var rng = random.new(each(0..20))
  var seen = observe(edit rng, 17, 1, noise: 0.2)
  seen.measurements[69].value = simulation.hiss(edit rng, 1e25)
  (first, second) = (seen.measurements[69].first, seen.measurements[69].second)
  (reference, blamed) = each((second, first), (first, second), (0, first))
  options = Options { reference, max_rounds: 2000 }
  expect seen.matches_plain(options)
  expect seen.calibrate(options).faulty() == [blamed]
}

test "it matches the plain version with wild values of any size, and other faults" (
  seed: u32,
  fault: Fault?,
) {
  var rng = random.new(seed)
  noise = if rng.chance(0.5) { 0.0 } else { 0.2 }
  var seen = observe(edit rng, rng.between(12, 24), rng.between(1, 2), noise)
  if fault is some(kind) { seen.break_dish(edit rng, 1, kind) }
  var reference = rng.below(seen.dishes.size)
  for _ in 0..rng.between(1, 3) {
    edit wild = seen.measurements[rng.below(seen.measurements.size)]
    wild.value = simulation.hiss(edit rng, F64(10).pow(1.0 + 30.0 * rng.float().powi(3)))
    if rng.chance(0.3) { reference = wild.second }
  }

  expect seen.matches_plain(Options { reference, max_rounds: 500 })
}
