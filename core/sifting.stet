// Reaches a verdict on each dish, and sets aside the measurements that are over `max_residual`.
//
// Every fit is an ordinary one, of a list that lacks the outliers and the faulty dishes' pairs.

import ./consensus { Consensus }
import ./correcting { Calibrated }
import ./losses
import ./measurement { Measurement }
import ./partners { Roster }
import ./problem { Problem }
import ./sky { Prediction }
import ./sums { Sums }
import ./chains
import ./coarse { Coarse }
import ./verdicts { Culprit, Options, Verdict, look_once }

// Wild values can keep a fit of all the measurements creeping for very long, so it gets no more
// rounds than this.
const trial_rounds = 200

// A measurement that has been let back in this often is borderline, and stays out the next time.
const most_returns = 2

// `is_outlier` has an item for each usable measurement that has no faulty dish.
pub data Judgment { dishes: List<Verdict>, is_outlier: List<Bool> }

type Sifted = culprit(Culprit) | judgment(Judgment)

// Only the sums and the usable pairs are passed on, so nothing else here sees a flagged value.
pub fn judge(measurements: [Measurement], prediction: Prediction, options: Options) -> Judgment {
  exact = sums.add_up(measurements, prediction)
  options.check(prediction.dish_count)
  judge_usable(measurement.usable(measurements, prediction), exact, prediction, options)
}

// Sets aside one faulty dish at a time, and sifts the others' pairs afresh.
fn judge_usable(
  take pairs: List<Measurement>,
  take exact: Sums,
  prediction: Prediction,
  options: Options,
) -> Judgment {
  var culprits = List<Culprit>()
  loop {
    match sift(pairs, exact, prediction, options) {
      :judgment(found) => {
        var judgment = found
        for culprit in culprits { judgment.dishes[culprit.dish] = :faulty(culprit.misfit) }
        return judgment
      }
      :culprit(culprit) => {
        culprits.push(culprit)
        if 2 * culprits.size >= culprits[0].linked_count { fail Problem.poor_fit }
        pairs.retain(pair => pair.first != culprit.dish and pair.second != culprit.dish)
        exact = sums.add_up(pairs, prediction)
      }
    }
  }
}

// Finds the worst faulty dish, or else the outliers and the verdicts without them.
fn sift(pairs: [Measurement], exact: Sums, prediction: Prediction, options: Options) -> Sifted {
  var is_outlier = List.filled(pairs.size, false)
  if fit_all(pairs, exact, prediction, options) is some(dishes) {
    return :judgment(Judgment { dishes, is_outlier })
  }

  linked = linked_dishes(pairs, exact, prediction.dish_count, options)
  rough = Consensus(linked, pairs, prediction, options.max_residual)
  for place in rough.suspects { is_outlier[place] = true }

  // A dish that disagrees with most of its pairs is beyond saving, and would only slow the fits.
  var is_linked = List.filled(prediction.dish_count, false)
  for dish in linked { is_linked[dish] = true }
  suspected = losses.within(is_linked, pairs, is_outlier)
  if losses.worst_of(linked, suspected, rough) is some(culprit)
      and suspected[culprit.dish].is_most() {
    return :culprit(culprit)
  }

  match settle(pairs, edit is_outlier, prediction, options) {
    :culprit(Culprit { dish, misfit, .. }) => {
      has_lost_any = losses.within(is_linked, pairs, is_outlier)[dish].outliers > 0
      whole_misfit = if has_lost_any { max(misfit, rough.misfit(dish)) } else { misfit }
      :culprit(Culprit { dish, misfit: whole_misfit, linked_count: linked.size })
    }
    :verdicts(dishes) => {
      // A dish can't escape its quarter by losing so much that it's unsolved.
      var lost = losses.within(is_linked, pairs, is_outlier)
      is_solved = dishes.map(verdict => verdict is :solved(_))
      for dish, loss in losses.within(is_solved, pairs, is_outlier) {
        if is_solved[dish] { lost[dish] = loss }
      }

      if losses.worst_of(linked, lost, rough) is some(culprit) { return :culprit(culprit) }
      :judgment(Judgment { dishes, is_outlier })
    }
  }
}

// The verdicts from a fit of all of the pairs, if it soon shows that nothing needs to be set aside.
fn fit_all(
  pairs: [Measurement],
  exact: Sums,
  prediction: Prediction,
  options: Options,
) -> List<Verdict>? {
  brief = Options { ..options, max_rounds: min(options.max_rounds, trial_rounds) }
  look = look_once(pairs, exact, prediction, brief) catch :not_settled | :out_of_range {
    return none
  }

  :verdicts(dishes) = look else return none
  calibrated = correcting.correct(pairs, dishes, prediction)
  if calibrated.any(each => is_over(each, options.max_residual)) { none } else { dishes }
}

// The dishes that a fit of all of the pairs takes in. The reference comes first.
fn linked_dishes(
  pairs: [Measurement],
  exact: Sums,
  dish_count: Size,
  options: Options,
) -> List<Size> {
  var roster = Roster(dish_count, proof_only(pairs)), no_matrix: Coarse? = none
  roster.thin_out(options.min_partners, edit no_matrix, exact)
  chains.follow(roster.kept_pairs(pairs), dish_count, options.reference).dishes
}

// Fits without the outliers, and judges each pair of solved dishes by that fit, until none changes
// sides or a dish fits too badly.
fn settle(
  pairs: [Measurement],
  edit is_outlier: [Bool],
  prediction: Prediction,
  options: Options,
) -> verdicts.FirstLook {
  var returns_left = List.filled(pairs.size, most_returns)
  loop {
    var trusted = List<Measurement>()
    for at, pair in pairs {
      if not is_outlier[at] { trusted.push(pair) }
    }

    look = look_once(trusted, sums.add_up(trusted, prediction), prediction, options)
    :verdicts(dishes) = look else return look
    var has_changed = false
    for at, each in correcting.correct(pairs, dishes, prediction) {
      if each.corrected is none or is_over(each, options.max_residual) == is_outlier[at] {
        continue
      }

      if is_outlier[at] {
        if returns_left[at] == 0 { continue }
        returns_left[at] -= 1
      }

      is_outlier[at] = not is_outlier[at]
      has_changed = true
    }

    if not has_changed { return look }
  }
}

// A residual that has overflowed to NaN is over any limit. The sum of its parts is at least its
// amplitude, and much quicker to find.
inline fn is_over(pair: Calibrated, max_residual: F64) -> Bool {
  residual = pair.corrected?.residual else return false
  not (residual.re.abs() + residual.im.abs() <= max_residual
    or residual.amplitude() <= max_residual)
}

// Marks the outliers among the calibrated versions of the measurements that were judged.
pub fn Judgment.mark(
  self,
  edit calibrated: [Calibrated],
  measurements: [Measurement],
  prediction: Prediction,
) {
  if not @is_outlier.has(true) { return }
  var judged_count = 0
  for at, each in measurements {
    if not each.is_usable(prediction) { continue }
    if @dishes[each.first] is :faulty(_) or @dishes[each.second] is :faulty(_) { continue }
    calibrated[at].is_outlier = @is_outlier[judged_count]
    judged_count += 1
  }
}
