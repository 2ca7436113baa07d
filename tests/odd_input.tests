// Input that a simulated telescope seldom gives.

import dishcal { Complex, Measurement, Options, Position, Source }
import random { Rng }
import ./plain
import ./simulation { Observation, frequency, observe }

// The claims and the plain version define chains and odd loops in quite different ways.
test "every way to pair five dishes gets the plain version's verdicts" {
  set_time_limit(120s)
  var rng = random.new(1)
  var seen = observe(edit rng, 5, 1)
  options = Options { reference: 2, min_partners: each(0..=4) }
  for pattern in 0..1024 {
    for at, edit each in seen.measurements { each.flags = u32((pattern >> at) & 1) }
    found = seen.calibrate(options).dishes
    expect simulation.agree(found, seen.calibrate_plainly(options))
    expect seen.is_recovered(found, 1e-8, options.reference)
  }
}

// These are near the limits of 32-bit and 64-bit floats, once they're squared.
const sizes = [0.0, 1e-160, 1.5e-154, 1e-77, 1e-23, 1e-19, 1e-8, 1e8, 1e19, 1e20, 1e77, 1.3e154]

fn any_size(edit rng: Rng) -> F64 { sizes[rng.below(sizes.size)] }

test "values of any size give sound corrections or an honest failure" (seed: u32) {
  var rng = random.new(seed)
  var seen = observe(edit rng, rng.between(2, 26), 2, noise: 0.2)
  (odd_dish, odd_size) = (rng.below(2 * seen.dishes.size), any_size(edit rng))
  for edit each in seen.measurements {
    if each.first == odd_dish or each.second == odd_dish {
      each.value = plain.scale(each.value, 0.01 * odd_size)
    }
  }

  for _ in 0..rng.below(3) {
    pair = seen.measurements[rng.below(seen.measurements.size)]
    wild = Measurement { ..pair, value: Complex { re: any_size(edit rng), im: 0.0 } }
    for _ in 0..rng.between(1, 3) { seen.measurements.push(wild) }
  }

  options = Options { reference: rng.below(seen.dishes.size), max_rounds: 200 }
  result = seen.calibrate(options) catch problem {
    expect problem is :poor_fit | :not_settled | :out_of_range
    return
  }

  for verdict in result.dishes {
    if verdict is :faulty(misfit) { expect 0.3 <= misfit <= 1.0 }
    if verdict is :solved(own) {
      expect 0.0 <= own.misfit < 0.3
      expect simulation.is_near(
        plain.multiply(own.gain, own.correction()),
        Complex { re: 1.0, im: 0.0 },
        1e-12,
      )
    }
  }

  // This goes by what the caller gets, and not by the misfit that a solver reports.
  var errors = List.filled(seen.dishes.size, 0.0), powers = copy errors
  for at, given in seen.measurements {
    corrected = result.measurements[at].corrected else continue
    is_missing = plain.square(given.value) < F64.smallest_normal()
    if is_missing { continue }
    for dish in [given.first, given.second] {
      errors[dish] += plain.square(corrected.residual)
      powers[dish] += plain.square(corrected.value)
    }
  }

  for dish, verdict in result.dishes {
    if verdict is :solved(_) { expect (errors[dish] / powers[dish]).sqrt() < 0.4 }
  }
}

// Perfect measurements, where dish 3 has a scale of its own.
fn with_one_odd_gain(edit rng: Rng, flux_unit: F64, own: F64, others: F64) -> Observation {
  var seen = observe(edit rng, rng.between(5, 20))
  for edit source in seen.sources { source.flux *= flux_unit }
  for dish, edit gain in seen.gains {
    gain = plain.scale(gain, if dish == 3 { own } else { others })
  }

  seen.measure(edit rng)
  seen
}

test "a sound dish that's too quiet for 64-bit floats isn't called faulty" {
  var rng = random.new(each(0..60))
  seen = with_one_odd_gain(edit rng, flux_unit: 1e-20, own: 1e-143, others: 1e10)
  expect seen.calibrate() fails :out_of_range
}

test "at the ends of the floats, perfect measurements give the true gains or :out_of_range" (
  seed: u32,
) {
  var rng = random.new(seed)
  flux_unit = F64(10).pow(100.0 * rng.float() - 50.0)

  // A gain times a flux is what the solver squares.
  edge = each(-166.0, 146.0) + 16.0 * rng.float()
  own = F64(10).pow(edge) / flux_unit
  seen = with_one_odd_gain(edit rng, flux_unit, own, others: F64(10).pow(-edge / 4.0))
  result = seen.calibrate() catch :out_of_range { return }
  expect result.dishes.all(verdict => verdict is :solved(solution) and solution.misfit < 1e-6)
  expect seen.is_recovered(result.dishes, 1e-8)
}
