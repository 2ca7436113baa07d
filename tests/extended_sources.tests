// Under an extended source, short pairs see far more than long ones, and the faintest mostly noise.

import dishcal { Calibration, Complex, Options, Position, Source }
import random { Rng }
import ./audit
import ./by_hand
import ./extended { Layout, core, ring }
import ./plain
import ./simulation { Fault, Observation }

// Whether just these dishes are faulty, and the rest have gains within a share of the true ones.
fn is_right(result: Calibration, seen: Observation, share: F64, faulty: [Int] = []) -> Bool {
  result.faulty() == faulty
    and result.unsolved() == []
    and seen.is_recovered(result.dishes, share, result.reference)
}

test "a ring's phases are right with any reference, and the measurements either way round" {
  var seen = ring(32, 3000.0, 0.1)
  if each(false, true) { seen.measurements.reverse() }
  for reference in 0..32 {
    expect is_right(seen.calibrate(Options { reference }), seen, 0.02)
  }
}

test "a ring is solved though most of its pairs should see less than the noise" {
  seen = ring(64, 3000.0, 1.0)
  expect is_right(seen.calibrate(), seen, 0.05)
}

// Neighbors should see from 30 to 50, and the noise, which is returned too, is from 0.01 to 1.
fn sound_array(edit rng: Rng, layout: Layout, count: Size) -> (Observation, F64) {
  var seen = extended.laid_out(edit rng, layout, count, 250.0 + 350.0 * rng.float())
  noise = F64(0.01).pow(rng.float())
  extended.roughen(edit rng, edit seen, noise)
  if rng.chance(0.5) { rng.shuffle(edit seen.measurements) }
  (seen, noise)
}

test "a sound array's gains are near the true ones, whatever the reference and order" (seed: u32) {
  var rng = random.new(seed)
  (seen, noise) = sound_array(edit rng, each(Layout.all), rng.between(24, 40))
  reference = rng.below(seen.dishes.size)
  expect is_right(seen.calibrate(Options { reference }), seen, 0.5 * noise)
}

// Dish 1's pair with dish x is turned by x squared radians. If it's dead, that pair's size is 1.
fn with_dish_1_broken(take seen: Observation, is_dead: Bool) -> Observation {
  for edit each in seen.measurements {
    if each.first != 1 and each.second != 1 { continue }
    turn = plain.polar(1.0, F64((each.first + each.second - 1).pow(2)))
    each.value = if is_dead { turn } else { plain.multiply(each.value, turn) }
  }

  seen
}

test "a dish with scrambled phases can't hide behind its one bright pair" {
  seen = with_dish_1_broken(core(2, each(0.29, 0.99)), is_dead: false)
  expect is_right(seen.calibrate(), seen, 1e-8, faulty: [1])
}

test "a dead dish in a core costs no other dish" {
  (core_size, flux, reference) = each((48, 0.49, 0), (48, 0.49, 63), (32, 0.29, 0), (3, 0.49, 0))
  seen = with_dish_1_broken(core(core_size, flux), is_dead: true)
  expect is_right(seen.calibrate(Options { reference }), seen, 1e-8, faulty: [1])
}

type Shape = one_core | small_clusters | scattered

// Every pair should see about 1 or more, and the brightest up to 100. The noise is at most 0.05.
fn clear_array(edit rng: Rng, shape: Shape, count: Size) -> Observation {
  var seen = match shape {
    :one_core => {
      size = rng.between(4, count - 1)
      extended.clustered(List.filled_by(count, dish => max(dish - size + 1, 0)), rng.float())
    }
    :small_clusters => {
      size = rng.between(2, 6)
      extended.clustered(List.filled_by(count, dish => dish / size), 0.5 * rng.float())
    }
    :scattered => {
      dishes = List.filled_by(count, _ => {
        reach = if rng.chance(0.7) { 500.0 } else { 4000.0 }
        Position { u: reach * rng.normal(), v: reach * rng.normal(), w: 0.0 }
      })

      extended.perfect(dishes, extended.patch() + [Source { l: 0.0, m: 0.0, flux: 1.0 }])
    }
  }

  noise = if rng.chance(0.2) { 0.0 } else { 0.05 * rng.float() }
  extended.roughen(edit rng, edit seen, noise)
  seen
}

test "with every pair well above the noise, a broken dish is faulty and no other is" (
  seed: u32,
  shape: Shape,
  fault: Fault,
) {
  var rng = random.new(seed)
  var seen = clear_array(edit rng, shape, rng.between(32, 48))
  all = List.filled_by(seen.dishes.size, dish => dish)
  [broken, reference] = rng.sample(all, 2) else panic("too few dishes")
  seen.break_dish(edit rng, broken, fault)
  expect is_right(seen.calibrate(Options { reference }), seen, 0.05, faulty: [broken])
}

test "where each pair should see the same, a misfit is the plain share of error" {
  var seen = core(64, 0.29)
  for edit each in seen.measurements {
    if each.second == 63 and each.first < 21 { each.value = plain.scale(each.value, -1.0) }
  }

  // A gain of a third explains a ninth of the power.
  expect seen.calibrate().dishes[63] is :faulty(misfit)
    and misfit.is_near(F64(8.0 / 9.0).sqrt(), 0.003)
}

test "it matches the plain version with any flags, copies and fault" (
  seed: u32,
  fault: Fault?,
  shape: Shape?,
) {
  var rng = random.new(seed)
  var seen = if shape is some(kind) {
    clear_array(edit rng, kind, rng.between(12, 24))
  } else {
    sound_array(edit rng, Layout.all[rng.below(3)], rng.between(12, 24)).0
  }

  if fault is some(kind) { seen.break_dish(edit rng, rng.below(seen.dishes.size), kind) }
  seen.measurements.extend(rng.sample(seen.measurements, rng.below(20)))
  flagged_share = 0.2 * rng.float()
  seen.flag_where((_, _) => rng.chance(flagged_share))
  expect seen.matches_plain(Options { reference: rng.below(seen.dishes.size), max_rounds: 2000 })
}

test "the advised max_residual changes nothing in a clean ring" {
  (dish_count, radius, noise, share) = each(
    (64, 4000.0, 0.01, 0.004),
    (32, 4000.0, 0.01, 0.004),
    (128, 10_000.0, 0.01, 0.004),
    (32, 3000.0, 0.1, 0.02),
  )

  seen = ring(dish_count, radius, noise)
  result = seen.calibrate(Options { max_residual: 5.0 * noise })
  expect is_right(result, seen, share) and result.outliers() == []
  expect result == seen.calibrate()
}

test "a wild value in a ring is its only outlier" {
  var seen = ring(64, 4000.0, 0.01)
  wild = by_hand.place_of(seen.measurements, 5, 7)
  seen.measurements[wild].value = Complex { re: 1000.0, im: 0.0 }
  result = seen.calibrate(Options { max_residual: 0.05 })
  expect is_right(result, seen, 0.004) and result.outliers() == [wild]
}

test "a max_residual that's just over every residual changes nothing" (seed: u32, layout: Layout?) {
  var rng = random.new(seed)
  seen = if layout is some(kind) {
    sound_array(edit rng, kind, rng.between(16, 32)).0
  } else {
    // A thin band is slow to settle even under point sources.
    var band = simulation.observe(edit rng, 30, 2, noise: 0.2)
    band.flag_where((first, second) => second - first > 2)
    band
  }

  reference = rng.below(seen.dishes.size)
  expected = seen.calibrate(Options { reference })
  expect expected.faulty() == []
  largest = audit.largest_residual(seen, expected) else panic("nothing was solved")
  result = seen.calibrate(Options { reference, max_residual: 1.0001 * largest })
  expect simulation.agree(result.dishes, expected.dishes) and result.outliers() == []
}

// A long random search found these, whose dishes have few pairs and units of their own. Rough gains
// make a good value look large in the first three, and 200 rounds make the last look faulty.
test "a max_residual over every residual changes nothing where a first look misleads" {
  seed = each(2259, 3104, 5574, 3139)
  var rng = random.new(seed)
  layout = Layout.all[seed % 3]
  _ = sound_array(edit rng, layout, rng.between(12, 40))  // That search drew this first.
  var seen = extended.laid_out(edit rng, layout, rng.between(12, 40), 600.0 + 700.0 * rng.float())
  extended.roughen(edit rng, edit seen, F64(seed % 17) * 0.03)
  flagged_share = 0.6 * rng.float()
  seen.flag_where((_, _) => rng.chance(flagged_share))
  span = [0.0, 4.0, 30.0][rng.below(3)]
  units = seen.dishes.map(_ => F64(10).pow(span * (rng.float() - 0.5)))
  for edit each in seen.measurements {
    each.value = plain.scale(each.value, units[each.first] * units[each.second])
  }

  expected = seen.calibrate()
  largest = audit.largest_residual(seen, expected) else panic("nothing was solved")
  expect seen.calibrate(Options { max_residual: 1.0001 * largest }) == expected
}

// The rest are mostly at the end of an arm, where too few bright pairs are left to outvote it.
test "a wild value on any bright pair of a sound array is its only outlier, in 99 runs of 100" {
  set_time_limit(120s)
  var right_count = 0
  for seed in 0..300 {
    var rng = random.new(seed)
    var (seen, noise) = sound_array(edit rng, Layout.all[seed % 3], rng.between(24, 32))
    wild = hit_a_bright_pair(edit rng, edit seen)
    options = Options { reference: rng.below(seen.dishes.size), max_residual: 5.0 * noise }
    result = seen.calibrate(options)
    expect audit.breach(seen, options, result) is none
    if is_right(result, seen, noise) and result.outliers() == [wild] { right_count += 1 }
  }

  expect right_count >= 297
}

test "it finds the plain version's outliers" (seed: u32, layout: Layout) {
  var rng = random.new(seed)
  var (seen, noise) = sound_array(edit rng, layout, rng.between(12, 20))
  for _ in 0..rng.between(1, 3) { _ = hit_a_bright_pair(edit rng, edit seen) }
  expect seen.matches_plain(Options { max_residual: 5.0 * noise, max_rounds: 2000 })
}

// Returns the place of the measurement.
fn hit_a_bright_pair(edit rng: Rng, edit seen: Observation) -> Int {
  places = List.filled_by(seen.measurements.size, at => at)
  prediction = seen.prediction()
  sizes = seen.measurements.map(each => prediction.at(each.first, each.second).amplitude())
  bright = places.filter(at => sizes[at] > 1.0)
  place = bright[rng.below(bright.size)]
  size = F64(10).pow(3.0 + 3.0 * rng.float())
  seen.hit(edit rng, place, size)
  place
}
