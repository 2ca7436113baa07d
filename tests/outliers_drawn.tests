// Drawn arrays with stray interference.

import dishcal { Complex, Options }
import random
import ./audit
import ./simulation { observe }

test "with 64 dishes, just the hits and the two dead dishes go, in 99 runs of 100" {
  set_time_limit(120s)
  var right_count = 0
  for seed in 0..100 {
    var rng = random.new(u32(seed))
    var seen = observe(edit rng, 64, 1)
    dead = rng.sample(List.filled_by(63, at => at + 1), 2).sorted()
    (seen.sources[0].l, seen.sources[0].m) = (0.0, 0.0)
    for edit each in seen.measurements {
      signal = if dead.has(each.first) or dead.has(each.second) { 0.0 } else { 10.0 }
      noisy = Complex { re: signal, im: 0.0 }.minus(simulation.hiss(edit rng, F64(0.125).sqrt()))
      each.value = seen.gains[each.first].times(noisy).times(seen.gains[each.second].conjugate())
    }

    hit = seen.interfere(edit rng, 0.05, 10.0, 1e6).filter(
      at => not (dead.has(seen.measurements[at].first) or dead.has(seen.measurements[at].second))
    )
    result = seen.calibrate(Options { max_residual: 2.5 })
    if result.faulty() == dead and result.unsolved() == [] and result.outliers() == hit {
      right_count += 1
    }
  }

  expect right_count >= 99
}

test "the rules for outliers hold with any limit, flags, faults and repeated pairs" (seed: u32) {
  var rng = random.new(seed)
  (seen, options) = simulation.observe_through_interference(edit rng)
  result = seen.calibrate(options) catch :poor_fit | :not_settled { return }
  expect audit.breach(seen, options, result) is none
}

test "it finds the plain version's outliers and verdicts" (seed: u32) {
  var rng = random.new(seed)
  (seen, options) = simulation.observe_through_interference(edit rng)
  expect seen.matches_plain(options)
}

// Round numbers give exact ties, which rounding mustn't be left to break.
test "it makes the plain version's choice where few pairs leave several answers" (seed: u32) {
  var rng = random.new(seed)
  var seen = observe(edit rng, rng.between(4, 9), 1)
  (seen.sources[0].l, seen.sources[0].m) = (0.0, 0.0)
  for edit each in seen.measurements {
    re = if rng.chance(0.15) { [13.0, 100.0, -10.0, 0.5][rng.below(4)] } else { 10.0 }
    each.value = Complex { re, im: 0.0 }
  }

  seen.flag_where((_, _) => rng.chance(0.15))
  expect seen.matches_plain(Options { max_residual: 1.0, max_rounds: 1000 })
}

test "the rest are judged just as if the faulty dishes had been flagged" (seed: u32) {
  var rng = random.new(seed)
  var (seen, options) = simulation.observe_through_interference(edit rng)
  result = seen.calibrate(options) catch :poor_fit | :not_settled { return }
  faulty = result.faulty()
  seen.flag_where((first, second) => faulty.has(first) or faulty.has(second))
  again = seen.calibrate(options)
  expect again.outliers() == result.outliers()
  expect again.dishes.map(each => each.correction()) == result.dishes.map(each => each.correction())
}

test "what's in a flagged measurement changes no outlier" (seed: u32, junk: F64) {
  var rng = random.new(seed)
  var (seen, options) = simulation.observe_through_interference(edit rng)
  result = seen.calibrate(options) catch :poor_fit | :not_settled { return }
  for edit each in seen.measurements {
    if each.flags != 0 { each.value.re = [junk, F64.nan(), 1e300][rng.below(3)] }
  }

  spoiled = seen.calibrate(options)
  expect spoiled.outliers() == result.outliers() and spoiled.dishes == result.dishes
}

test "the limit changes nothing in a clean array, however thin" (seed: u32) {
  var rng = random.new(seed)
  var seen = observe(edit rng, 21, 1, noise: 0.1)
  reach = each(1, 2, 10)
  seen.flag_where((first, second) => reach < second - first < 21 - reach)
  expect seen.calibrate(Options { max_residual: 0.7 }) == seen.calibrate()
}

test "a limit under the noise gives no corrections" (seed: u32) {
  var rng = random.new(seed)
  seen = observe(edit rng, 20, 1, noise: 0.2)
  result = seen.calibrate(Options { max_residual: each(0.05, 5e-324) }) catch :poor_fit { return }
  expect result.faulty().has(0) and result.outliers() == []
  expect result.dishes.all(verdict => verdict.correction() is none)
}

test "just under half of the dishes may be faulty, whichever limit shows it" {
  var rng = random.new(5)
  var seen = observe(edit rng, 30)
  seen.flag_where((first, second) => second >= 20 and first != 0)
  for dish in 11..20 { seen.break_dish(edit rng, dish, :only_hiss) }
  seen.hit(edit rng, 0, 1e6)
  options = Options { max_residual: each(1.0, 1000.0), min_partners: 2 }
  expect seen.calibrate(options).faulty() == [11, 12, 13, 14, 15, 16, 17, 18, 19]
  expect seen.calibrate(options).outliers() == [0]
  seen.break_dish(edit rng, 10, :only_hiss)
  expect seen.calibrate(options) fails :poor_fit
}

test "values and limits of any size give a result that keeps the rules, or an honest failure" (
  seed: u32,
) {
  var rng = random.new(seed)
  var seen = observe(edit rng, rng.between(2, 20), 2, noise: 0.2)
  for _ in 0..rng.below(8) {
    size = F64(10).pow(314.0 * rng.float() - 160.0)
    at = rng.below(seen.measurements.size)
    seen.measurements[at].value = Complex { re: size, im: 0.0 }
  }

  options = Options { max_residual: each(1e-200, 2.0, 1e6, 1e200), max_rounds: 200 }
  result = seen.calibrate(options) catch :poor_fit | :not_settled | :out_of_range { return }
  expect audit.breach(seen, options, result) is none
  for verdict in result.dishes {
    if verdict is :faulty(misfit) { expect 0.0 <= misfit <= 1.0 }
  }
}
