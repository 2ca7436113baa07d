// Decides which dish a bad fit is blamed on, and when too many have been blamed.

import ./fits { Fit, Solution }
import ./problem { Problem }

// The dish that fits worst, and the number of linked dishes that it's the worst of. If the search
// hadn't settled, a longer one might have cleared it.
internal data Culprit { dish: Size, misfit: F64, linked_count: Size, has_settled: Bool = true }

// What comes of judging a fit. Either one dish has to go, or they're all cleared and there's an
// answer.
internal type Ruling<Answer> = culprit(Culprit) | cleared(Answer)

// Misfits that are this close count as equal, or rounding would choose between them.
internal const tie_margin = 1e-6

// Returns none if every dish fits well enough. Of dishes that tie, as a wild value's two can, this
// picks the one with the lowest number, but spares the reference, which all the others need.
internal fn worst_of(fit: Fit, max_misfit: F64) -> Culprit? {
  claim if succeeds {
    match result {
      some(culprit) => fit.dishes.has(culprit.dish) and culprit.misfit >= max_misfit
      none => every each in fit.solutions { each.misfit < max_misfit }
    }
  }

  claim if fails found { found is :out_of_range }

  if not fit.solutions.all(each => each.misfit.is_finite()) { fail Problem.out_of_range }
  worst = fit.solutions.max_by(each => each.misfit) else panic("the reference is linked")
  if worst.misfit < max_misfit { return none }

  var tied = List<Culprit>()
  for at, Solution { misfit, .. } in fit.solutions {
    if misfit >= max_misfit and misfit >= worst.misfit - tie_margin {
      tied.push(Culprit {
        dish: fit.dishes[at],
        misfit,
        linked_count: fit.dishes.size,
        has_settled: fit.has_settled,
      })
    }
  }

  tied.min_by(each => (each.dish == fit.dishes[0], each.dish)) else panic("the worst is among them")
}

// How many dishes have been found faulty, out of how many were in the first fit.
internal type FaultTally { internal readonly count: Size, internal readonly linked_at_first: Size }

internal fn FaultTally.new() -> FaultTally { FaultTally { count: 0, linked_at_first: 0 } }

// Fails if that would make half of the dishes faulty. A few dishes will fit almost anything, so
// going on would end by trusting nonsense.
internal fn FaultTally.add(edit self, culprit: Culprit) {
  if @count == 0 { @linked_at_first = culprit.linked_count }
  if 2 * (@count + 1) >= @linked_at_first { fail Problem.poor_fit }
  @count += 1
}
