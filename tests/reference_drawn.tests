// Drawn arrays whose reference is left to the package.

import dishcal { Complex, Measurement, Options }
import random { Rng }
import ./audit
import ./simulation { Observation, observe }

// Up to five dishes are broken, and have some pairs repeated, so that they tend to be tried first.
fn observe_with_bad_favorites(edit rng: Rng) -> (Observation, Options) {
  var seen = observe(edit rng, rng.between(5, 24), rng.between(1, 4), noise: 0.14)
  flagged_share = 0.8 * rng.float().powi(2)
  seen.flag_where((_, _) => rng.chance(flagged_share))
  for _ in 0..rng.below(6) {
    dish = rng.below(seen.dishes.size)
    own = seen.measurements.filter(each => each.first == dish or each.second == dish)
    seen.measurements.extend(rng.sample(own, 4))
    seen.break_dish(edit rng, dish, :drifting_phase)
  }

  var options = Options {
    reference: rng.below(seen.dishes.size),
    max_rounds: 1000,
    min_partners: rng.below(5),
    choose_reference: true,
  }

  if rng.chance(0.5) {
    options.max_residual = 1.0
    _ = seen.interfere(edit rng, 0.03, 10.0, 1e6)
  }

  (seen, options)
}

test "the result is exactly that of a call that names the chosen dish" (seed: u32) {
  var rng = random.new(seed)
  (seen, options) = observe_with_bad_favorites(edit rng)
  result = seen.calibrate(options) catch :poor_fit | :not_settled { return }
  named = Options { ..options, reference: result.reference, choose_reference: false }
  expect result == seen.calibrate(named)
}

// On about one seed in 13,000, such as 23484, rounding parts the two versions as README.md allows.
// The rough gains never come to rest, so a faulty dish's misfit moves by about 1e-5.
test "it makes the plain version's choice, or fails as that does" (seed: u32) {
  var rng = random.new(seed)
  (seen, options) = observe_with_bad_favorites(edit rng)
  expect seen.matches_plain(options)
}

test "the rules for outliers hold with a chosen reference" (seed: u32) {
  var rng = random.new(seed)
  var (seen, options) = simulation.observe_through_interference(edit rng)
  options.choose_reference = true
  result = seen.calibrate(options) catch :poor_fit | :not_settled { return }
  expect audit.breach(seen, options, result) is none
}

test "adding or removing flagged measurements changes neither the choice nor a verdict" (
  seed: u32,
  junk: F64,
) {
  var rng = random.new(seed)
  var (seen, options) = observe_with_bad_favorites(edit rng)
  result = seen.calibrate(options) catch :poor_fit | :not_settled { return }
  seen.measurements.retain(each => each.flags == 0)
  for _ in 0..rng.below(50) {
    (first, second) = (rng.below(seen.dishes.size), rng.below(seen.dishes.size))
    seen.measurements.push(Measurement {
      first,
      second,
      value: Complex { re: junk, im: 0.0 },
      flags: 2,
    })
  }

  again = seen.calibrate(options)
  expect again.reference == result.reference and again.dishes == result.dishes
}

test "64 dishes are solved though the first four are dead, but not if the first five are" {
  var rng = random.new(1)
  var seen = observe(edit rng, 64, noise: 0.1)
  options = Options { choose_reference: true }
  for dish in 0..4 { seen.break_dish(edit rng, dish, :only_hiss) }
  result = seen.calibrate(options)
  expect result.reference == 4 and result.faulty() == [0, 1, 2, 3] and result.unsolved() == []
  expect seen.is_recovered(result.dishes, 0.02, reference: 4)

  seen.break_dish(edit rng, 4, :only_hiss)
  lost = seen.calibrate(options)
  expect lost == seen.calibrate() and lost.reference == 0 and lost.faulty().has(0)
}
