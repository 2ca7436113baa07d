// Gets a report from either solver on the dishes that an inquiry still keeps.

import ./chains
import ./coarse { Coarse }
import ./fits { Effort }
import ./general { Matrix }
import ./inquiry { Inquiry }
import ./leveling
import ./links
import ./measurement { Measurement }
import ./options { Options }
import ./quick
import ./reports { SolverReport }
import ./rules { pairs_among }
import ./sums { Sums }
import ./totals { shows_pairs }

// The matrix is none if this solver isn't worth trying. `has_dish` says which dishes are still in
// it.
internal type QuickSolver { matrix: Coarse?, has_dish: List<Bool> }

internal fn QuickSolver.new(inquiry: Inquiry, exact: Sums) -> QuickSolver {
  if not quick.is_worth_trying(inquiry.prediction, inquiry.options.effort()) {
    return QuickSolver { matrix: none, has_dish: [] }
  }

  QuickSolver { matrix: Coarse.of(exact), has_dish: List.filled(inquiry.verdicts.size, true) }
}

// Returns none if the solver gives up, or its word on which dishes are linked can't be confirmed.
internal fn QuickSolver.report(edit self, inquiry: Inquiry, exact: Sums) -> SolverReport? {
  proved require not inquiry.is_over, shows_pairs(exact, inquiry.usable, inquiry.verdicts.size)

  claim if result is some(found) {
    found.suits(pairs_among(inquiry.usable, inquiry.roster.is_kept), inquiry.options.reference)
  }

  claim if result is some(:culprit(culprit)) { culprit.misfit >= inquiry.options.max_misfit }

  edit matrix = @matrix else return none
  options = inquiry.options
  is_kept = inquiry.roster.is_kept
  for dish, edit is_in in @has_dish {
    if is_in and not is_kept[dish] {
      matrix.set_aside(dish)
      is_in = false
    }
  }

  report = match leveling.level(exact, inquiry.prediction, is_kept) {
    some(leveled) => try examine_both(leveled, exact, matrix, options)
    none => try quick.examine(exact, matrix, options)
  }

  if not links.confirms(report, exact, is_kept, options.reference, inquiry.usable) { return none }
  report
}

// The leveled fit comes first, since a faulty dish can make the ordinary one blame sound dishes.
fn examine_both(leveled: Sums, exact: Sums, matrix: Coarse, options: Options) -> SolverReport? {
  claim if result is some(:culprit(culprit)) { culprit.misfit >= options.max_misfit }

  first = try quick.examine(leveled, Coarse.of(leveled), options)
  :fit(leveled_fit) = first else return first
  if not leveled_fit.is_within(options.max_misfit) { return first }
  second = try quick.examine(exact, matrix, options)
  :fit(fit) = second else return second
  :fit(fit.with_worse_misfits(leveled_fit))
}

// The matrix lacks the dishes that had gone when it was made.
internal type GeneralSolver { matrix: Matrix }

internal fn GeneralSolver.new(inquiry: Inquiry, exact: Sums) -> GeneralSolver {
  var matrix = Matrix.of(exact, inquiry.verdicts.size)
  for dish, is_kept in inquiry.roster.is_kept {
    if not is_kept { matrix.leave_out(dish) }
  }

  GeneralSolver { matrix }
}

// Takes the usable pairs among the kept dishes.
internal fn GeneralSolver.report(
  self,
  inquiry: Inquiry,
  pairs: [Measurement],
  exact: Sums,
) -> SolverReport {
  proved require every pair in pairs { rules.has_real_dishes(pair, inquiry.verdicts.size) }

  claim if succeeds {
    result.suits(pairs, inquiry.options.reference) and result is not :culprit(_)
  }

  claim if fails found { found is :not_settled | :out_of_range }

  (dish_count, effort) = (inquiry.verdicts.size, inquiry.options.effort())
  linked = chains.follow(pairs, dish_count, inquiry.options.reference)
  if not linked.has_odd_loop { return :ambiguous(linked.dishes) }

  var is_linked = List.filled(dish_count, false)
  for dish in linked.dishes { is_linked[dish] = true }
  leveled = leveling.level(exact, inquiry.prediction, is_linked)
    else return :fit(@matrix.fit(linked.dishes, effort))

  // Only this fit's misfits are used, so it never has to wait for gains that are barely tied down.
  leveled_fit =
    Matrix.of(leveled, dish_count).fit(linked.dishes, Effort { ..effort, max_misfit: 0.0 })
  if not leveled_fit.is_within(effort.max_misfit) { return :fit(leveled_fit) }
  :fit(@matrix.fit(linked.dishes, effort).with_worse_misfits(leveled_fit))
}
