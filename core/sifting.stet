// Reaches a verdict on each dish, and sets aside the measurements that are over `max_residual`.
//
// Every fit is an ordinary one, of a list that lacks the outliers and the faulty dishes' pairs.

import ./blame { FaultTally, Ruling }
import ./chain_rules
import ./chains { has_chain }
import ./consensus { Consensus }
import ./correcting { Calibrated }
import ./judging { look_once }
import ./judgments { Judgment, is_sound }
import ./losses { LossCheck }
import ./measurement { Measurement }
import ./options { Options }
import ./partners { Roster }
import ./rules { sound_pairs }
import ./sifting_rules { are_a_sound_fit, are_usable, is_a_sound_ruling, is_sifted, marked }
import ./sky { Prediction }
import ./sums { Sums }
import ./totals { shows_pairs }
import ./verdicts { Verdict }

// Wild values can keep a fit of all the measurements creeping for very long, so it gets no more
// rounds than this until the rough gains have shown that there are none.
const brief_rounds = 200

// A measurement that has been let back in this often is borderline, and stays out the next time.
const most_returns: u8 = 2

// Whether a fit of all of the pairs keeps to both limits. More rounds may tell, if it's undecided.
type Cleanliness = clean(Judgment) | spoiled | undecided

// Only the sums and the usable pairs are passed on, so nothing else here sees a flagged value.
pub fn judge_with_outliers(
  measurements: [Measurement],
  prediction: Prediction,
  options: Options,
) -> Judgment {
  claim if succeeds {
    is_sifted(result, rules.usable(measurements, prediction), prediction, options)
  }

  claim if succeeds {
    rules.is_good_input(measurements, options, prediction.dish_count)
  }

  claim if fails found {
    rules.is_fair(found, measurements, options, prediction.dish_count)
  }

  exact = sums.add_up(measurements, prediction)
  proof totals.sums_show_pairs(exact, measurements, prediction)
  options.check(prediction.dish_count)
  sift_until_cleared(measurement.usable(measurements, prediction), exact, prediction, options)
}

// Sets aside one faulty dish at a time, and sifts the others' pairs afresh.
fn sift_until_cleared(
  take pairs: List<Measurement>,
  take exact: Sums,
  prediction: Prediction,
  options: Options,
) -> Judgment {
  proved require are_ready(pairs, exact, prediction, options)

  claim if succeeds { is_sifted(result, old pairs, prediction, options) }
  claim if fails found { found is :poor_fit | :not_settled | :out_of_range }

  spec usable = pairs
  var dishes = List.filled(prediction.dish_count, Verdict.unsolved(:no_chain))
  var faults = FaultTally()
  loop {
    decreases (Int(faults.count == 0), faults.linked_at_first - faults.count)
    invariant faults.count <= faults.linked_at_first
    invariant are_ready(pairs, exact, prediction, options)
    invariant identical(pairs, sound_pairs(usable, dishes))
    invariant sifting_rules.faults_have_chains(dishes, usable, options.reference)

    spec before = dishes
    match sift(pairs, exact, prediction, options) {
      :cleared(found) => {
        for dish, edit verdict in dishes {
          if verdict is not :faulty(_) { verdict = found.dishes[dish] }
        }

        spec fitted = found
        judgment = Judgment { dishes, is_outlier: found.is_outlier }
        proof chain_rules.same_faults_keep_the_same_pairs(before, judgment.dishes, usable)
        proof sifting_rules.faults_change_no_limit(fitted, judgment, usable, prediction, options)
        return judgment
      }
      :culprit(culprit) => {
        faults.add(culprit)
        dishes[culprit.dish] = :faulty(culprit.misfit)
        proof sifting_rules.more_pairs_keep_a_chain(culprit.dish, pairs, usable, options.reference)
        proof sifting_rules.one_more_fault(usable, before, dishes)
        pairs.retain(pair => is_sound(pair, dishes))
        exact = add_up_usable(pairs, prediction)
      }
    }
  }
}

// Whether the options are good, and these are the sums of usable pairs.
spec fn are_ready(
  pairs: [Measurement],
  exact: Sums,
  prediction: Prediction,
  options: Options,
) -> Bool {
  are_usable(pairs, prediction)
    and rules.is_good_input(pairs, options, prediction.dish_count)
    and shows_pairs(exact, pairs, prediction.dish_count)
}

fn add_up_usable(pairs: [Measurement], prediction: Prediction) -> Sums {
  proved require are_usable(pairs, prediction)

  claim succeeds and shows_pairs(result, pairs, prediction.dish_count)

  exact = sums.add_up(pairs, prediction)
  proof totals.sums_show_pairs(exact, pairs, prediction)
  prove identical(rules.usable(pairs, prediction), pairs)
  exact
}

// Finds the worst faulty dish, or else the outliers and the verdicts without them. A fit of all of
// the pairs stands if it's clean, and otherwise rough gains show which pairs to suspect.
fn sift(
  pairs: [Measurement],
  exact: Sums,
  prediction: Prediction,
  options: Options,
) -> Ruling<Judgment> {
  proved require are_ready(pairs, exact, prediction, options)

  claim if succeeds { is_a_sound_ruling(result, pairs, prediction, options) }
  claim if fails found { found is :not_settled | :out_of_range }

  briefly = Options { ..options, max_rounds: min(options.max_rounds, brief_rounds) }
  brief = fit_all(pairs, exact, prediction, briefly)
  if brief is :clean(judgment) { return :cleared(judgment) }

  linked = linked_dishes(pairs, exact, prediction.dish_count, options)
  rough = Consensus(linked, pairs, prediction, options.max_residual)
  if brief is :undecided and deserves_all_rounds(rough, options.max_residual) {
    if fit_all(pairs, exact, prediction, options) is :clean(judgment) { return :cleared(judgment) }
  }

  sift_suspects(pairs, linked, rough, prediction, options)
}

// Whether to make an undecided fit of all of the pairs again, with all of `max_rounds`. A clean
// array can be slow to settle too, and mustn't lose what only rough gains suspect.
fn deserves_all_rounds(rough: Consensus, max_residual: F64) -> Bool {
  // With no suspects, that's the first fit that `sift_suspects` makes anyway.
  if rough.suspects.is_empty() { return false }

  // This is the one exception to the rule that a limit over every residual changes nothing. A wild
  // value would use up all of the rounds, so the rough gains are believed if they show one.
  not rough.has_wild_value(max_residual)
}

// Takes the suspects as the first outliers, and lets fits without them decide the rest.
fn sift_suspects(
  pairs: [Measurement],
  linked: [Size],
  rough: Consensus,
  prediction: Prediction,
  options: Options,
) -> Ruling<Judgment> {
  proved require are_usable(pairs, prediction)
  proved require rules.is_good_input(pairs, options, prediction.dish_count)
  proved require every dish in linked { has_chain(dish, pairs, options.reference) }
  proved require sifting_rules.covers_any_fit(linked, prediction.dish_count, pairs, options)

  claim if succeeds { is_a_sound_ruling(result, pairs, prediction, options) }
  claim if fails found { found is :not_settled | :out_of_range }

  var is_outlier = List.filled(pairs.size, false)
  for place in rough.suspects { is_outlier[place] = true }

  check = LossCheck(pairs, linked, rough, prediction.dish_count)
  if check.beyond_saving(is_outlier) is some(culprit) { return :culprit(culprit) }

  match settle(pairs, edit is_outlier, prediction, options) {
    :culprit(culprit) => :culprit(check.with_outliers_counted(culprit, is_outlier))
    :cleared(dishes) => {
      spec trusted = marked(pairs, is_outlier, false)
      proof sifting_rules.solved_dishes_are_linked(linked, dishes, trusted, pairs, options)
      if check.over_its_quarter(dishes, is_outlier) is some(culprit) { return :culprit(culprit) }
      :cleared(Judgment { dishes, is_outlier })
    }
  }
}

fn fit_all(
  pairs: [Measurement],
  exact: Sums,
  prediction: Prediction,
  options: Options,
) -> Cleanliness {
  proved require are_ready(pairs, exact, prediction, options)

  claim if succeeds and result is :clean(judgment) {
    is_a_sound_ruling(:cleared(judgment), pairs, prediction, options)
      and identical(marked(pairs, judgment.is_outlier, false), pairs)
  }

  claim never fails

  look = look_once(pairs, exact, prediction, options) catch problem {
    return if problem is :not_settled { :undecided } else { :spoiled }
  }

  match look {
    :culprit(culprit) => if culprit.has_settled { :spoiled } else { :undecided }
    :cleared(dishes) => {
      calibrated = correcting.correct(pairs, dishes, prediction)
      if calibrated.any(each => is_over(each, options.max_residual)) { return :spoiled }
      is_outlier = List.filled(pairs.size, false)
      proof sifting_rules.without_marks_all_are_kept(pairs, is_outlier)
      :clean(Judgment { dishes, is_outlier })
    }
  }
}

// The dishes that a fit of all of the pairs takes in. The reference comes first.
fn linked_dishes(
  pairs: [Measurement],
  exact: Sums,
  dish_count: Size,
  options: Options,
) -> List<Size> {
  proved require shows_pairs(exact, pairs, dish_count)

  claim every dish in result { has_chain(dish, pairs, options.reference) }
  claim sifting_rules.covers_any_fit(result, dish_count, pairs, options)

  var roster = Roster(dish_count, proof_only(pairs))
  roster.thin_out(options.min_partners, exact)
  chains.follow(roster.kept_pairs(pairs), dish_count, options.reference).dishes
}

// Fits without the outliers, and judges each pair of solved dishes by that fit, until none changes
// sides or a dish fits too badly.
fn settle(
  pairs: [Measurement],
  edit is_outlier: [Bool],
  prediction: Prediction,
  options: Options,
) -> Ruling<List<Verdict>> {
  proved require are_usable(pairs, prediction), is_outlier.size == pairs.size
  proved require rules.is_good_input(pairs, options, prediction.dish_count)

  claim if succeeds {
    match result {
      :culprit(culprit) => has_chain(culprit.dish, pairs, options.reference)
      :cleared(dishes) => dishes.size == prediction.dish_count
        and are_a_sound_fit(dishes, marked(pairs, is_outlier, false), options)
        and every at, pair in pairs {
          is_outlier[at] or not rules.is_over(pair, dishes, prediction, options.max_residual)
        }
    }
  }

  claim if fails found { found is :not_settled | :out_of_range }

  var returns_left = List.filled(pairs.size, most_returns)
  loop {
    decreases moves_left(is_outlier, returns_left)

    trusted = without_outliers(pairs, is_outlier)
    look = look_once(trusted, add_up_usable(trusted, prediction), prediction, options)
    :cleared(dishes) = look else return look
    calibrated = correcting.correct(pairs, dishes, prediction)
    if not reconsider(calibrated, options.max_residual, edit is_outlier, edit returns_left) {
      return look
    }
  }
}

fn without_outliers(pairs: [Measurement], is_outlier: [Bool]) -> List<Measurement> {
  claim identical(result, marked(pairs, is_outlier, false))

  var trusted = List<Measurement>()
  for at, pair in pairs {
    if not is_outlier[at] { trusted.push(pair) }
  }

  trusted
}

// Moves each corrected pair to the side that its residual calls for, and returns whether any moved.
fn reconsider(
  calibrated: [Calibrated],
  max_residual: F64,
  edit is_outlier: [Bool],
  edit returns_left: [u8],
) -> Bool {
  require is_outlier.size == calibrated.size, returns_left.size == calibrated.size

  spec moves_before = moves_left(old is_outlier, old returns_left)
  claim every at, each in calibrated { is_outlier[at] or not is_over(each, max_residual) }
  claim if result {
    moves_left(is_outlier, returns_left) < moves_before
  } else {
    identical(is_outlier, old is_outlier)
  }

  var has_any_moved = false
  for at, each in calibrated {
    invariant moves_left(is_outlier, returns_left) + Int(has_any_moved) <= moves_before

    if each.corrected is none or is_over(each, max_residual) == is_outlier[at] { continue }
    if is_outlier[at] {
      if returns_left[at] == 0 { continue }
      returns_left[at] -= 1
    }

    is_outlier[at] = not is_outlier[at]
    has_any_moved = true
  }

  has_any_moved
}

spec fn moves_left(is_outlier: [Bool], returns_left: [u8]) -> Int {
  is_outlier.count(is_out => not is_out) + 2 * returns_left.sum()
}

// A residual that has overflowed to NaN is over any limit. The sum of its parts is at least its
// amplitude, and much quicker to find.
inline fn is_over(pair: Calibrated, max_residual: F64) -> Bool {
  residual = pair.corrected?.residual else return false
  not (residual.re.abs() + residual.im.abs() <= max_residual
    or residual.amplitude() <= max_residual)
}
