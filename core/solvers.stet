// Gets a report from either solver on the dishes that an inquiry still keeps.

import ./chains
import ./coarse { Coarse }
import ./fits { Effort }
import ./general { Matrix }
import ./inquiry { Inquiry }
import ./leveling
import ./links
import ./measurement { Measurement }
import ./options { Options }
import ./quick
import ./reports { SolverReport }
import ./rules { pairs_among }
import ./sums { Sums }
import ./totals { shows_pairs }

// The matrix is none if this solver isn't worth trying. `has_dish` says which dishes are still in
// it.
internal type QuickSolver { matrix: Coarse?, has_dish: List<Bool> }

internal fn QuickSolver.new(inquiry: Inquiry, exact: Sums) -> QuickSolver {
  if not quick.is_worth_trying(inquiry.prediction, inquiry.options.effort()) {
    return QuickSolver { matrix: none, has_dish: [] }
  }

  QuickSolver { matrix: Coarse.of(exact), has_dish: List.filled(inquiry.verdicts.size, true) }
}

// Returns none if the solver gives up, or its word on which dishes are linked can't be confirmed.
internal fn QuickSolver.report(edit self, inquiry: Inquiry, exact: Sums) -> SolverReport? {
  proved require not inquiry.is_over, shows_pairs(exact, inquiry.usable, inquiry.verdicts.size)

  claim if result is some(found) {
    found.suits(pairs_among(inquiry.usable, inquiry.roster.is_kept), inquiry.options.reference)
  }

  claim if result is some(:culprit(culprit)) { culprit.misfit >= inquiry.options.max_misfit }

  edit matrix = @matrix else return none
  options = inquiry.options
  is_kept = inquiry.roster.is_kept
  for dish, edit is_in in @has_dish {
    if is_in and not is_kept[dish] {
      matrix.set_aside(dish)
      is_in = false
    }
  }

  report = leveled_first(
    leveling.level(exact, inquiry.prediction, is_kept),
    options.max_misfit,
    leveled => examine_quickly(leveled, Coarse.of(leveled), options),
    () => examine_quickly(exact, matrix, options),
  ) catch GaveUp {} {
    return none
  }

  if not links.confirms(report, exact, is_kept, options.reference, inquiry.usable) { return none }
  report
}

// As a failure, giving up passes straight through `leveled_first`.
type GaveUp {}

fn examine_quickly(pair_sums: Sums, matrix: Coarse, options: Options) -> SolverReport {
  quick.examine(pair_sums, matrix, options) else fail GaveUp {}
}

// The matrix lacks the dishes that had gone when it was made.
internal type GeneralSolver { matrix: Matrix }

internal fn GeneralSolver.new(inquiry: Inquiry, exact: Sums) -> GeneralSolver {
  var matrix = Matrix.of(exact, inquiry.verdicts.size)
  for dish, is_kept in inquiry.roster.is_kept {
    if not is_kept { matrix.leave_out(dish) }
  }

  GeneralSolver { matrix }
}

// Takes the usable pairs among the kept dishes.
internal fn GeneralSolver.report(
  self,
  inquiry: Inquiry,
  pairs: [Measurement],
  exact: Sums,
) -> SolverReport {
  proved require every pair in pairs { rules.has_real_dishes(pair, inquiry.verdicts.size) }

  claim if succeeds {
    result.suits(pairs, inquiry.options.reference) and result is not :culprit(_)
  }

  claim if succeeds and result is :fit(fit) {
    identical(
      fit.dishes,
      chains.follow(pairs, inquiry.verdicts.size, inquiry.options.reference).dishes,
    )
  }

  claim if fails found { found is :not_settled | :out_of_range }

  (dish_count, effort) = (inquiry.verdicts.size, inquiry.options.effort())
  linked = chains.follow(pairs, dish_count, inquiry.options.reference)
  if not linked.has_odd_loop { return :ambiguous(linked.dishes) }

  var is_linked = List.filled(dish_count, false)
  for dish in linked.dishes { is_linked[dish] = true }
  for_misfits = Effort { ..effort, needs_gains: false }
  leveled_first(
    leveling.level(exact, inquiry.prediction, is_linked),
    effort.max_misfit,
    leveled => :fit(Matrix.of(leveled, dish_count).fit(linked.dishes, for_misfits)),
    () => :fit(@matrix.fit(linked.dishes, effort)),
  )
}

// If there are leveled sums, their fit comes first, since a faulty dish can make the ordinary one
// blame sound dishes. If that clears them all, the ordinary fit gives the gains, and each dish gets
// the worse of its two misfits.
inline fn leveled_first<E>(
  leveled_sums: Sums?,
  max_misfit: F64,
  fit_leveled: fn(Sums) -> SolverReport fails E,
  fit_ordinary: fn() -> SolverReport fails E,
) -> SolverReport fails E {
  leveled = leveled_sums else return fit_ordinary()
  first = fit_leveled(leveled)
  :fit(leveled_fit) = first else return first
  if not leveled_fit.is_within(max_misfit) { return first }
  second = fit_ordinary()
  :fit(fit) = second else return second
  :fit(fit.with_worse_misfits(leveled_fit))
}
