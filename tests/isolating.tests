import dishcal { Complex, Options }
import random
import ./by_hand { flat, letters }
import ./plain
import ./simulation { Fault, Observation, observe }

test "faulty dishes are found, and the rest come out just as if those had been flagged" (
  seed: u32,
  faults: [Fault; 3],
) {
  var rng = random.new(seed)
  var seen = observe(edit rng, 20, noise: 0.1)
  broken = rng.sample(List.filled_by(19, at => at + 1), rng.between(1, 3)).sorted()
  for at, dish in broken { seen.break_dish(edit rng, dish, faults[at]) }
  result = seen.calibrate()
  expect result.faulty() == broken and result.unsolved() == []
  expect seen.is_recovered(result.dishes, 0.03)
  expect result.measurements.all(each => each.flags == 0)
  expect result.measurements.all(
    each => (each.corrected is none) == (broken.has(each.first) or broken.has(each.second))
  )

  seen.flag_where((first, second) => broken.has(first) or broken.has(second))
  expect result.dishes.map(each => each.correction())
    == seen.calibrate().dishes.map(each => each.correction())
}

test "it sets aside the same dishes as the plain version" (seed: u32, faults: [Fault; 2]) {
  var rng = random.new(seed)
  var seen = observe(edit rng, 12, noise: 0.2)
  for fault in faults { seen.break_dish(edit rng, rng.below(12), fault) }
  seen.flag_where((_, _) => rng.chance(0.1))
  expect seen.matches_plain()
}

// An array of 5 to 25 dishes, with up to two of them broken and many pairs flagged.
fn battered_array(seed: u32) -> Observation {
  var rng = random.new(seed)
  var seen = observe(edit rng, rng.between(5, 25), rng.between(1, 5), noise: 0.2)
  for _ in 0..2 {
    (dish, fault) = (rng.below(seen.dishes.size), Fault.all[rng.below(Fault.all.size)])
    seen.break_dish(edit rng, dish, fault)
  }

  seen.flag_where((_, _) => rng.chance(0.3))
  seen
}

// The method decides the answer on each of these, and StEFCal ends elsewhere.
test "it matches the plain version where faults leave several best fits, or none" {
  seen = battered_array(each(133, 179, 443, 598, 748))
  expect seen.matches_plain(Options { max_rounds: 2000 })
}

test "a dish that's only loud or quiet isn't faulty" {
  var rng = random.new(1)
  var seen = observe(edit rng, 8, noise: 0.2)
  factor = each(1e-6, 1e6)
  for edit each in seen.measurements {
    if each.second == 7 { each.value = plain.scale(each.value, factor) }
  }

  expect seen.calibrate().dishes.all(verdict => verdict is :solved(_))
}

test "a burst of interference that nobody flagged costs one of its two dishes, and no more" {
  var rng = random.new(2)
  var seen = observe(edit rng, 10, each(1, 3))
  burst = seen.measurements[20]
  seen.measurements[20].value = Complex { re: each(1e2, 1e4, 1e12), im: 0.0 }
  result = seen.calibrate(Options { max_rounds: 2000 })
  expect result.faulty() == [burst.first] or result.faulty() == [burst.second]
  expect result.unsolved() == [] and seen.is_recovered(result.dishes, 1e-8)
}

test "a chain can't pass through a faulty dish" {
  var rng = random.new(3)
  var seen = observe(edit rng, 10)
  seen.break_dish(edit rng, 4, :drifting_phase)
  seen.flag_where((first, second) => second == 9 and first != 4)
  result = seen.calibrate()
  expect result.faulty() == [4] and result.dishes[9] == :unsolved(:no_chain)
}

test "a faulty reference leaves the rest unsolved, and another reference mends that" {
  var rng = random.new(4)
  var seen = observe(edit rng, 8)
  seen.break_dish(edit rng, 0, each(Fault.all))
  expect seen.calibrate().faulty() == [0] and seen.calibrate().unsolved() == [1, 2, 3, 4, 5, 6, 7]
  result = seen.calibrate(Options { reference: 1 })
  expect result.faulty() == [0] and result.unsolved() == []
  expect seen.is_recovered(result.dishes, 1e-8, 1)
}

test "measurements that are all noise give no corrections" (seed: u32) {
  var rng = random.new(seed)
  var seen = observe(edit rng, 12)
  for edit each in seen.measurements { each.value = simulation.hiss(edit rng, 5.0) }
  result = seen.calibrate() catch e {
    expect e == :poor_fit
    return
  }

  expect result.faulty().has(0) and result.dishes.all(verdict => verdict.correction() is none)
}

test "just under half of the dishes may be faulty" {
  var rng = random.new(5)
  var seen = observe(edit rng, 20)
  for dish in 11..20 { seen.break_dish(edit rng, dish, :only_hiss) }
  expect seen.calibrate().faulty() == [11, 12, 13, 14, 15, 16, 17, 18, 19]
  seen.break_dish(edit rng, 10, :only_hiss)
  expect seen.calibrate() fails :poor_fit
}

// Of 13 dishes, all but the first few have phases that no gain explains.
fn partly_scrambled(sound_count: Int) -> Observation {
  var seen = flat(13)
  for edit each in seen.measurements {
    phase = F64(each.first * (each.first.pow(2) + each.second.pow(3)))
    if each.second >= sound_count { each.value = plain.polar(10.0, phase) }
  }

  seen
}

test "six of 13 dishes may be faulty and seven may not, with or without max_residual" {
  options = each(Options {}, Options { max_residual: 1.0 })
  expect letters(partly_scrambled(7).calibrate(options)) == "1111111ffffff"
  expect partly_scrambled(6).calibrate(options) fails :poor_fit
}

test "max_misfit draws the line" {
  var rng = random.new(6)
  var seen = observe(edit rng, 10)
  seen.break_dish(edit rng, 3, :drifting_phase)
  :solved(own) = seen.calibrate(Options { max_misfit: 1.0 }).dishes[3] else panic("not solved")
  expect seen.calibrate(Options { max_misfit: own.misfit }).dishes[3] == :faulty(own.misfit)
  expect seen.calibrate(Options { max_misfit: own.misfit + 1e-9 }).faulty() == []
  expect seen.calibrate(Options { max_misfit: each(0.0, 1.1, F64.nan()) }) fails :bad_option(
    :max_misfit
  )
}

test "dishes with no chain don't count toward the half that may be faulty" {
  var rng = random.new(5)
  var seen = observe(edit rng, 30)
  seen.flag_where((_, second) => second >= 20)
  for dish in 11..20 { seen.break_dish(edit rng, dish, :only_hiss) }
  expect seen.calibrate().faulty().size == 9
  seen.break_dish(edit rng, 10, :only_hiss)
  expect seen.calibrate() fails :poor_fit
}
