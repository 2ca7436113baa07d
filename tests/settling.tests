// A gain that's returned has to be the best one, on the arrays where a search could stop too soon.

import dishcal { Calibration, Options }
import random
import ./plain
import ./simulation { Fault, Observation, observe, observe_double }

test "however few rounds are allowed, a call fails or gives the settled gains" {
  var rng = random.new(each(0..6))
  var seen = observe(edit rng, 9, noise: 0.3)
  seen.flag_where((_, _) => rng.chance(0.3))
  best = seen.calibrate().dishes
  for max_rounds in 1..100 {
    result = seen.calibrate(Options { max_rounds }) catch problem {
      expect problem == :not_settled
      continue
    }

    expect result.dishes == best
  }
}

// An array on the edge of what the quick solver can take. It has two clusters with few pairs
// between them or few inside them, or numbers near the limits of 32-bit floats.
fn marginal_array(seed: u32) -> Observation {
  var rng = random.new(seed)
  noise = if rng.chance(0.2) { 0.0 } else { 1.5 * rng.float() }
  var seen = observe(edit rng, rng.between(16, 28), rng.between(1, 3), noise)
  (split, kept_share, shape) =
    (rng.below(seen.dishes.size), rng.float() * rng.float(), rng.below(4))
  if shape < 2 {
    seen.flag_where(
      (first, second) => ((first < split) == (second < split)) == (shape == 0)
        and not rng.chance(kept_share)
    )
  }

  if rng.chance(0.3) { seen.break_dish(edit rng, 1, :drifting_phase) }
  flux_unit = if shape == 2 { F64(10).pow(-24.0 * rng.float()) } else { 1.0 }
  gain_unit = if shape == 3 { F64(10).pow(-13.0 * rng.float()) } else { 1.0 }
  for edit source in seen.sources { source.flux *= flux_unit }
  for edit each in seen.measurements {
    each.value = plain.scale(each.value, flux_unit.sqrt())
    for dish in [each.first, each.second] {
      if dish >= split { each.value = plain.scale(each.value, gain_unit) }
    }
  }

  seen
}

test "it matches the plain version on marginal arrays" (seed: u32) {
  expect marginal_array(seed).matches_plain(Options { max_rounds: 500 })
}

// The quick solver has to give up on these. Its rough search doesn't settle on the first two, the
// next two have values that are too small for it, and the last two have fluxes that are.
test "gains are within the tolerance where the quick solver's wouldn't be" {
  seen = marginal_array(each(1489, 4774, 122, 241, 1712, 2064))
  found = seen.calibrate(Options { max_rounds: 500 }).dishes
  best = seen.calibrate_plainly(Options { tolerance: 1e-11, max_rounds: 5000 })
  expect simulation.agree(found, best, gain_share: 1e-9)
}

// Only the faint pairs say whether the even dishes are loud and the odd ones quiet, or the reverse.
test "gains that move too slowly to see aren't returned, by either solver" {
  var rng = random.new(1)
  seen = observe_double(edit rng, each(3, 20), alike: 1.1e-4, unlike: 1.0)
  expect seen.calibrate(Options { tolerance: each(1e-9, 1e-6), max_rounds: 500 }) fails :not_settled
}

test "a loose tolerance is met where a single pair makes all of the odd loops" {
  var rng = random.new(1)
  var seen = observe(edit rng, 64)
  seen.flag_where((first, second) => first % 2 == second % 2 and (first, second) != (0, 2))
  result = seen.calibrate(Options { tolerance: 0.01 })
  expect result.unsolved() == [] and result.faulty() == []
  expect seen.is_recovered(result.dishes, 0.01)
}

// Returns none if the call says that the gains didn't settle. No dish is blamed for the noise.
fn settled(seen: Observation, tolerance: F64) -> Calibration? {
  seen.calibrate(Options { tolerance, max_misfit: 1.0, max_rounds: 2000 }) catch :not_settled {
    return none
  }
}

test "however faint some pairs are, perfect measurements give the true gains or none" (seed: u32) {
  var rng = random.new(seed)
  faint = F64(10).pow(-5.9 * rng.float())
  tolerance = F64(10).pow(-1.0 - 8.0 * rng.float())
  (alike, unlike) = if rng.chance(0.5) { (faint, 1.0) } else { (1.0, faint) }
  seen = observe_double(edit rng, rng.between(3, 26), alike, unlike)

  // If the faint pairs are unusable, that leaves no odd loop, or else cuts off the odd dishes.
  all = List.filled_by(seen.dishes.size, dish => dish)
  lost = all.filter(dish => faint <= 1e-4 and (alike == faint or all.size < 5 or dish % 2 == 1))
  match settled(seen, tolerance) {
    some(result) => {
      expect result.unsolved() == lost and result.faulty() == []
      expect seen.is_recovered(result.dishes, tolerance)
    }
    none => expect 1e-4 < faint < 0.2
  }
}

// Turning one cluster changes no other pair, so the best fit leaves no phase error in the bridge.
test "however faint the pair that bridges two noisy clusters, its phase is fitted" (seed: u32) {
  var rng = random.new(seed)
  faint = F64(10).pow(-5.9 * rng.float())
  tolerance = F64(10).pow(-1.0 - 8.0 * rng.float())
  var seen = observe_double(edit rng, rng.between(6, 12), alike: 1.0, unlike: faint)
  seen.flag_where((first, second) => first % 2 != second % 2 and (first, second) != (0, 1))
  for edit each in seen.measurements {
    each.value = plain.multiply(each.value, plain.polar(1.0, 0.1 * rng.normal()))
  }

  match settled(seen, tolerance) {
    some(result) if faint <= 1e-4 => expect result.dishes[1] is :unsolved(:no_chain)
    some(result) => {
      expect result.measurements[0].corrected is some(bridge)
        and bridge.value.phase().abs() <= tolerance
    }
    none => expect 1e-4 < faint < 0.5
  }
}

test "a search that's cut short doesn't blame sound dishes for a loud one" {
  var rng = random.new(1)
  var seen = observe(edit rng, 19, noise: 0.3)
  seen.break_dish(edit rng, 2, :loud_hiss)
  expect seen.calibrate().faulty() == [2]
  expect seen.calibrate(Options { max_rounds: each(1..6) }) fails :not_settled
}

test "however few rounds are allowed, only a dish with a bad measurement is blamed" (
  seed: u32,
  faults: [Fault; 2],
) {
  var rng = random.new(seed)
  var seen = observe(edit rng, rng.between(16, 22), noise: 0.2)
  var suspects = rng.sample(List.filled_by(seen.dishes.size, dish => dish), rng.below(3))
  for at, dish in suspects { seen.break_dish(edit rng, dish, faults[at]) }
  if rng.chance(0.5) {
    edit wild = seen.measurements[rng.below(seen.measurements.size)]
    wild.value.re = F64(10).pow(2.0 + 10.0 * rng.float())
    suspects.extend([wild.first, wild.second])
  }

  for max_rounds in 1..20 {
    result = seen.calibrate(Options { max_rounds }) catch :not_settled { continue }
    expect result.faulty().all(dish => suspects.has(dish))
  }
}
