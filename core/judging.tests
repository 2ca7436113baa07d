import random
import ../tests/simulation { observe }

// If its reports were all turned down, every claim would still hold, and calls would only be slow.
test "the quick solver finishes a full array by itself, with flags and faults" {
  var rng = random.new(1)
  var seen = observe(edit rng, 41, 1, noise: 0.5)
  seen.break_dish(edit rng, 5, :only_hiss)
  seen.break_dish(edit rng, 30, :drifting_phase)
  flagged_share = each(0.0, 0.3)
  seen.flag_where((first, second) => first == 17 or second == 17 or rng.chance(flagged_share))

  prediction = seen.prediction()
  exact = sums.add_up(seen.measurements, prediction)
  usable: ProofOnly<List<Measurement>> = proof_only(rules.usable(seen.measurements, prediction))
  var inquiry = Inquiry.start(exact, prediction, Options { reference: each(0, 22, 40) }, usable)
  var quick = QuickSolver(inquiry, exact)
  go_on_quickly(edit inquiry, edit quick, exact)
  expect inquiry.is_over and inquiry.verdicts.count(verdict => verdict is :solved(_)) == 38
}

test "the quick solver goes on by itself when dishes are left out, at the start or later" {
  var rng = random.new(1)
  var seen = observe(edit rng, 41, 1, noise: 0.5)
  seen.break_dish(edit rng, 3, :only_hiss)
  seen.flag_where((first, second) => (second == 39 and first > 0) or (second == 40 and first > 3))

  prediction = seen.prediction()
  exact = sums.add_up(seen.measurements, prediction)
  usable: ProofOnly<List<Measurement>> = proof_only(rules.usable(seen.measurements, prediction))
  var inquiry = Inquiry.start(exact, prediction, Options { min_partners: 4 }, usable)
  var quick = QuickSolver(inquiry, exact)
  go_on_quickly(edit inquiry, edit quick, exact)
  expect inquiry.is_over and inquiry.verdicts.count(verdict => verdict is :solved(_)) == 38
}

test "one look finds the faulty dish, or else all of the verdicts, with either solver" {
  var rng = random.new(1)
  var seen = observe(edit rng, each(9, 41), 1, noise: 0.5)
  is_broken = each(false, true)
  if is_broken { seen.break_dish(edit rng, 3, :only_hiss) }
  seen.flag_where((first, second) => first == 8 or (second == 8 and first > 0))

  (prediction, options) = (seen.prediction(), Options { min_partners: 2 })
  expected = judge_dishes(seen.measurements, prediction, options)
  pairs = measurement.usable(seen.measurements, prediction)
  match look_once(pairs, sums.add_up(pairs, prediction), prediction, options) {
    :culprit(culprit) => expect culprit.dish == 3 and expected[3] == :faulty(culprit.misfit)
    :cleared(found) => expect not is_broken and found == expected
  }
}
