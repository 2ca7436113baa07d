// Under an extended source, short pairs see far more than long ones, and the faintest mostly noise.

import dishcal { Options, Position, Source }
import random { Rng }
import ./by_hand { letters }
import ./extended { Layout, core, ring, sound_array, with_damage }
import ./plain
import ./simulation { Fault, Observation, is_right }

test "a ring's phases are right with any reference, and the measurements either way round" {
  var seen = ring(32, 3000.0, 0.1)
  if each(false, true) { seen.measurements.reverse() }
  for reference in 0..32 {
    expect is_right(seen.calibrate(Options { reference }), seen, 0.02)
  }
}

test "a ring is solved though most of its pairs should see less than the noise" {
  seen = ring(64, 3000.0, 1.0)
  expect is_right(seen.calibrate(), seen, 0.05)
}

test "a sound array's gains are near the true ones, whatever the reference and order" (seed: u32) {
  var rng = random.new(seed)
  (seen, noise) = sound_array(edit rng, each(Layout.all), rng.between(24, 40))
  reference = rng.below(seen.dishes.size)
  expect is_right(seen.calibrate(Options { reference }), seen, 0.5 * noise)
}

test "a dish with scrambled phases can't hide behind its one bright pair" {
  seen = with_damage(core(64, 2, each(0.29, 0.99)), 1, :scrambled)
  expect is_right(seen.calibrate(), seen, 1e-8, faulty: [1])
}

test "a dead dish in a core costs no other dish" {
  (core_size, flux, reference) = each((48, 0.49, 0), (48, 0.49, 63), (32, 0.29, 0), (3, 0.49, 0))
  seen = with_damage(core(64, core_size, flux), 1, :dead)
  expect is_right(seen.calibrate(Options { reference }), seen, 1e-8, faulty: [1])
}

test "twelve dishes are enough to level a scrambled dish's pairs" {
  result = with_damage(core(12, 2, 0.99), 1, :scrambled).calibrate()
  expect letters(result) == "1f1111111111"
  expect result.dishes[1] is :faulty(misfit) and (misfit - 0.9674).abs() <= 1e-4
}

test "a scrambled dish is faulty though its one bright pair is flagged and holds NaN" {
  var seen = with_damage(core(16, 2, 0.99), 1, :scrambled)
  seen.measurements[0].value.re = F64.nan()
  seen.measurements[0].flags = 1 << 31
  result = seen.calibrate()
  expect letters(result) == "1f11111111111111"
  expect result.dishes[1] is :faulty(misfit) and (misfit - 0.9458).abs() <= 1e-4
  expect result.measurements[0].flags == 1 << 31 and result.measurements[0].corrected is none
}

test "a dead dish in a core is passed over as the reference" {
  seen = with_damage(core(16, 8, 0.49), 0, :dead)
  result = seen.calibrate(Options { choose_reference: true, min_partners: 4 })
  expect result.reference == 1 and letters(result) == "f111111111111111"
  expect result.dishes[0] is :faulty(misfit) and (misfit - 0.9130).abs() <= 1e-4
}

type Shape = one_core | small_clusters | scattered

// Every pair should see about 1 or more, and the brightest up to 100. The noise is at most 0.05.
fn clear_array(edit rng: Rng, shape: Shape, count: Size) -> Observation {
  var seen = match shape {
    :one_core => {
      size = rng.between(4, count - 1)
      core(count, size, rng.float())
    }
    :small_clusters => {
      size = rng.between(2, 6)
      extended.clustered(List.filled_by(count, dish => dish / size), 0.5 * rng.float())
    }
    :scattered => {
      dishes = List.filled_by(count, _ => {
        reach = if rng.chance(0.7) { 500.0 } else { 4000.0 }
        Position { u: reach * rng.normal(), v: reach * rng.normal(), w: 0.0 }
      })

      extended.perfect(dishes, extended.patch() + [Source { l: 0.0, m: 0.0, flux: 1.0 }])
    }
  }

  noise = if rng.chance(0.2) { 0.0 } else { 0.05 * rng.float() }
  extended.roughen(edit rng, edit seen, noise)
  seen
}

test "with every pair well above the noise, a broken dish is faulty and no other is" (
  seed: u32,
  shape: Shape,
  fault: Fault,
) {
  var rng = random.new(seed)
  var seen = clear_array(edit rng, shape, rng.between(32, 48))
  all = List.filled_by(seen.dishes.size, dish => dish)
  [broken, reference] = rng.sample(all, 2) else panic("too few dishes")
  seen.break_dish(edit rng, broken, fault)
  expect is_right(seen.calibrate(Options { reference }), seen, 0.05, faulty: [broken])
}

test "where each pair should see the same, a misfit is the plain share of error" {
  var seen = core(64, 64, 0.29)
  for edit each in seen.measurements {
    if each.second == 63 and each.first < 21 { each.value = plain.scale(each.value, -1.0) }
  }

  // A gain of a third explains a ninth of the power.
  expect seen.calibrate().dishes[63] is :faulty(misfit)
    and misfit.is_near(F64(8.0 / 9.0).sqrt(), 0.003)
}

test "it matches the plain version with any flags, copies and fault" (
  seed: u32,
  fault: Fault?,
  shape: Shape?,
) {
  var rng = random.new(seed)
  var seen = if shape is some(kind) {
    clear_array(edit rng, kind, rng.between(12, 24))
  } else {
    sound_array(edit rng, Layout.all[rng.below(3)], rng.between(12, 24)).0
  }

  if fault is some(kind) { seen.break_dish(edit rng, rng.below(seen.dishes.size), kind) }
  seen.measurements.extend(rng.sample(seen.measurements, rng.below(20)))
  flagged_share = 0.2 * rng.float()
  seen.flag_where((_, _) => rng.chance(flagged_share))
  expect seen.matches_plain(Options { reference: rng.below(seen.dishes.size), max_rounds: 2000 })
}
