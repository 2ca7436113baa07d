// What a caller is told about each dish.

import ./complex { Complex }
import ./fits { Solution }
import ./rules

// A faulty dish comes with the misfit that it had when it was set aside.
pub type Verdict = solved(Solution) | faulty(F64) | unsolved(Reason)

// `no_chain`: no chain of usable pairs leads to the reference dish.
// `ambiguous`: one does, but those pairs have no odd loop, so they fit many amplitudes equally
// well.
// `too_few_partners`: one does, but `min_partners` leaves out this dish, or a dish on each chain.
pub type Reason = no_chain | ambiguous | too_few_partners

// What to multiply the dish's signal by, or none if it wasn't solved.
pub fn Verdict.correction(self) -> Complex? {
  claim identical(result, if self is :solved(own) { some(rules.inverse(own.gain)) } else { none })

  if self is :solved(solution) { solution.correction() } else { none }
}

// A solved dish fits within the limit and has a gain that can be divided by, and a faulty one
// doesn't fit.
pub spec fn Verdict.is_earned(self, max_misfit: F64) -> Bool {
  match self {
    :solved(solution) =>
      solution.misfit < max_misfit and 0.0 < solution.gain.power() < F64.infinity()
    :faulty(misfit) => misfit >= max_misfit
    :unsolved(_) => true
  }
}
