// Runs an inquiry, and chooses the solver for each of its looks. The quick one is always asked
// first, and the general one takes each look that it gives up on.

import ./blame { Ruling }
import ./chain_rules
import ./chains { has_chain }
import ./inquiry { Inquiry }
import ./measurement { Measurement }
import ./options { Options }
import ./rules { pairs_among }
import ./sifting_rules { are_a_sound_fit }
import ./sky { Prediction }
import ./solvers { GeneralSolver, QuickSolver }
import ./sums { Sums }
import ./totals { shows_pairs }
import ./verdicts { Verdict }

// The solvers are given only the sums and the usable pairs, so they never see a flagged value.
pub fn judge_dishes(
  measurements: [Measurement],
  prediction: Prediction,
  options: Options,
) -> List<Verdict> {
  claim if succeeds { result.size == prediction.dish_count }
  claim if succeeds {
    every verdict in result { verdict.is_earned(options.max_misfit) }
  }

  claim if succeeds {
    chain_rules.all_hold(result, rules.usable(measurements, prediction), options)
  }

  claim if succeeds {
    rules.is_good_input(measurements, options, prediction.dish_count)
  }

  claim if fails found {
    rules.is_fair(found, measurements, options, prediction.dish_count)
  }

  exact = sums.add_up(measurements, prediction)
  proof totals.sums_show_pairs(exact, measurements, prediction)
  usable: ProofOnly<List<Measurement>> = proof_only(rules.usable(measurements, prediction))
  var inquiry = Inquiry.start(exact, prediction, options, usable)
  var quick = QuickSolver(inquiry, exact)
  go_on_quickly(edit inquiry, edit quick, exact)
  if not inquiry.is_over {
    finish(edit inquiry, edit quick, measurement.usable(measurements, prediction), exact)
  }

  inquiry.final_verdicts(exact)
}

// The first dish that `judge_dishes` would set aside, or its verdicts if there's none.
internal fn look_once(
  pairs: [Measurement],
  exact: Sums,
  prediction: Prediction,
  options: Options,
) -> Ruling<List<Verdict>> {
  proved require shows_pairs(exact, pairs, prediction.dish_count)
  proved require rules.is_good_input(pairs, options, prediction.dish_count)

  claim if succeeds {
    match result {
      :culprit(culprit) => has_chain(culprit.dish, pairs, options.reference)
      :cleared(found) =>
        found.size == prediction.dish_count and are_a_sound_fit(found, pairs, options)
    }
  }

  claim if fails found { found is :not_settled | :out_of_range }

  var inquiry = Inquiry.start(exact, prediction, options, proof_only(pairs))
  if not inquiry.is_over {
    var quick = QuickSolver(inquiry, exact)
    report = quick.report(inquiry, exact) else {
      GeneralSolver(inquiry, exact).report(inquiry, inquiry.roster.kept_pairs(pairs), exact)
    }

    if inquiry.conclude_or_blame(report) is some(culprit) { return :culprit(culprit) }
  }

  prove inquiry.faults.count == 0
  :cleared(inquiry.final_verdicts(exact))
}

// Goes on until the inquiry is over, or the quick solver gives up.
fn go_on_quickly(edit inquiry: Inquiry, edit quick: QuickSolver, exact: Sums) {
  proved require shows_pairs(exact, inquiry.usable, inquiry.verdicts.size)

  claim inquiry.continues(old inquiry)
  claim if fails found { found is :poor_fit | :not_settled | :out_of_range }
  claim if succeeds { inquiry.looks_left() <= (old inquiry).looks_left() }

  while not inquiry.is_over {
    decreases inquiry.looks_left()

    report = quick.report(inquiry, exact) else return
    inquiry.act_on(report, exact)
  }
}

// Goes on to the end, from a look that the quick solver gave up on.
fn finish(
  edit inquiry: Inquiry,
  edit quick: QuickSolver,
  take pairs: List<Measurement>,
  exact: Sums,
) {
  proved require identical(pairs, inquiry.usable)
  proved require shows_pairs(exact, inquiry.usable, inquiry.verdicts.size)

  claim inquiry.continues(old inquiry)
  claim if succeeds { inquiry.is_over }
  claim if fails found { found is :poor_fit | :not_settled | :out_of_range }

  general = GeneralSolver(inquiry, exact)
  while not inquiry.is_over {
    decreases inquiry.looks_left()
    invariant inquiry.continues(old inquiry)
    invariant every pair in pairs { rules.has_real_dishes(pair, inquiry.verdicts.size) }
    invariant identical(
      pairs_among(pairs, inquiry.roster.is_kept),
      pairs_among(inquiry.usable, inquiry.roster.is_kept),
    )

    spec earlier = pairs
    spec before = inquiry.roster.is_kept
    is_kept = inquiry.roster.is_kept
    if is_kept.has(false) {
      pairs.retain(pair => is_kept[pair.first] and is_kept[pair.second])
    }

    prove identical(pairs, pairs_among(earlier, is_kept))
    report = general.report(inquiry, pairs, exact)
    inquiry.act_on(report, exact)
    go_on_quickly(edit inquiry, edit quick, exact)
    proof chain_rules.kept_pairs_only_shrink(inquiry.usable, before, inquiry.roster.is_kept)
  }
}
