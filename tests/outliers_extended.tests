// Outliers under an extended source, where a clean fit is slow to settle and most pairs are faint.

import dishcal { Complex, Options }
import random { Rng }
import ./audit
import ./by_hand
import ./extended { Layout, core, ring, sound_array, with_damage }
import ./plain
import ./simulation { Observation, is_right }

test "the advised max_residual changes nothing in a clean ring" {
  (dish_count, radius, noise, share) = each(
    (64, 4000.0, 0.01, 0.004),
    (32, 4000.0, 0.01, 0.004),
    (128, 10_000.0, 0.01, 0.004),
    (32, 3000.0, 0.1, 0.02),
  )

  seen = ring(dish_count, radius, noise)
  result = seen.calibrate(Options { max_residual: 5.0 * noise })
  expect is_right(result, seen, share) and result.outliers() == []
  expect result == seen.calibrate()
}

test "a wild value in a ring is its only outlier" {
  var seen = ring(64, 4000.0, 0.01)
  wild = by_hand.place_of(seen.measurements, 5, 7)
  seen.measurements[wild].value = Complex { re: 1000.0, im: 0.0 }
  result = seen.calibrate(Options { max_residual: 0.05 })
  expect is_right(result, seen, 0.004) and result.outliers() == [wild]
}

test "a wild value is told from a dead dish in a core" {
  var seen = with_damage(core(16, 8, 0.49), 1, :dead)
  wild = by_hand.place_of(seen.measurements, 9, 12)
  seen.measurements[wild].value = Complex { re: 1000.0, im: 0.0 }
  result = seen.calibrate(Options { max_residual: 0.1 })
  expect by_hand.letters(result) == "1f11111111111111" and result.outliers() == [wild]
}

test "a max_residual that's just over every residual changes nothing" (seed: u32, layout: Layout?) {
  var rng = random.new(seed)
  seen = if layout is some(kind) {
    sound_array(edit rng, kind, rng.between(16, 32)).0
  } else {
    // A thin band is slow to settle even under point sources.
    var band = simulation.observe(edit rng, 30, 2, noise: 0.2)
    band.flag_where((first, second) => second - first > 2)
    band
  }

  reference = rng.below(seen.dishes.size)
  expected = seen.calibrate(Options { reference })
  expect expected.faulty() == []
  largest = audit.largest_residual(seen, expected) else panic("nothing was solved")
  result = seen.calibrate(Options { reference, max_residual: 1.0001 * largest })
  expect simulation.agree(result.dishes, expected.dishes) and result.outliers() == []
}

// These dishes have few pairs, and units of their own. Rough gains make a good value look large in
// the first three arrays, and 200 rounds make a dish look faulty in the last.
test "a max_residual over every residual changes nothing where a first look misleads" {
  // Each array starts part of the way through its seed's numbers.
  (seed, start) = each((2259, 593), (3104, 1044), (5574, 294), (3139, 1362))
  var rng = random.new(seed)
  for _ in 0..start { _ = rng.next() }

  layout = Layout.all[seed % 3]
  var seen = extended.laid_out(edit rng, layout, rng.between(12, 40), 600.0 + 700.0 * rng.float())
  extended.roughen(edit rng, edit seen, F64(seed % 17) * 0.03)
  flagged_share = 0.6 * rng.float()
  seen.flag_where((_, _) => rng.chance(flagged_share))
  span = [0.0, 4.0, 30.0][rng.below(3)]
  units = seen.dishes.map(_ => F64(10).pow(span * (rng.float() - 0.5)))
  for edit each in seen.measurements {
    each.value = plain.scale(each.value, units[each.first] * units[each.second])
  }

  expected = seen.calibrate()
  largest = audit.largest_residual(seen, expected) else panic("nothing was solved")
  expect seen.calibrate(Options { max_residual: 1.0001 * largest }) == expected
}

// The rest are mostly at the end of an arm, where too few bright pairs are left to outvote it.
test "a wild value on any bright pair of a sound array is its only outlier, in 99 runs of 100" {
  set_time_limit(120s)
  var right_count = 0
  for seed in 0..300 {
    var rng = random.new(seed)
    var (seen, noise) = sound_array(edit rng, Layout.all[seed % 3], rng.between(24, 32))
    wild = hit_a_bright_pair(edit rng, edit seen)
    options = Options { reference: rng.below(seen.dishes.size), max_residual: 5.0 * noise }
    result = seen.calibrate(options)
    expect audit.breach(seen, options, result) is none
    if is_right(result, seen, noise) and result.outliers() == [wild] { right_count += 1 }
  }

  expect right_count >= 297
}

test "it finds the plain version's outliers" (seed: u32, layout: Layout) {
  var rng = random.new(seed)
  var (seen, noise) = sound_array(edit rng, layout, rng.between(12, 20))
  for _ in 0..rng.between(1, 3) { _ = hit_a_bright_pair(edit rng, edit seen) }
  expect seen.matches_plain(Options { max_residual: 5.0 * noise, max_rounds: 2000 })
}

// Returns the place of the measurement.
fn hit_a_bright_pair(edit rng: Rng, edit seen: Observation) -> Int {
  places = List.filled_by(seen.measurements.size, at => at)
  prediction = seen.prediction()
  sizes = seen.measurements.map(each => prediction.at(each.first, each.second).amplitude())
  bright = places.filter(at => sizes[at] > 1.0)
  place = bright[rng.below(bright.size)]
  size = F64(10).pow(3.0 + 3.0 * rng.float())
  seen.hit(edit rng, place, size)
  place
}
