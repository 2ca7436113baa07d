// What a solver has to say of the dishes that are linked to the reference.

import ./blame { Culprit }
import ./chains { are_the_linked, has_chain, has_odd_loop_among }
import ./fits { Fit }
import ./measurement { Measurement }

// `fit`: each of them has a gain and a misfit, which hasn't been judged yet.
// `culprit`: one is so clearly faulty that the fit wasn't finished.
// `ambiguous`: their pairs have no odd loop, so no fit was made.
internal type SolverReport = fit(Fit) | culprit(Culprit) | ambiguous(List<Size>)

// Whether it's right about which dishes these pairs link to the reference, and about their odd
// loops.
internal spec fn SolverReport.suits(self, pairs: [Measurement], reference: Int) -> Bool {
  match self {
    :fit(fit) =>
      are_the_linked(fit.dishes, pairs, reference) and has_odd_loop_among(fit.dishes, pairs)
    :culprit(culprit) => has_chain(culprit.dish, pairs, reference)
    :ambiguous(dishes) =>
      are_the_linked(dishes, pairs, reference) and not has_odd_loop_among(dishes, pairs)
  }
}
