// What both solvers are asked for, and what they find.

import ./complex { Complex }
import ./problem { Problem }
import ./rules

// How long to search.
internal data Effort {
  tolerance: F64,
  max_rounds: Int,
  max_misfit: F64,

  // A fit whose misfits are all that's used needn't wait for gains that are barely tied down.
  needs_gains: Bool = true,
}

// The largest relative step that counts as settled. A slow search is still far from its end when
// its steps are small, so the tolerance has to cover as many rounds again.
internal fn Effort.settled_step(self, round: Int) -> F64 { @tolerance / F64(round + 1) }

// A dish's misfit is the root-mean-square error of its pairs as a share of their own size. It's 0
// if the gains explain them fully, and 1 if they explain nothing. Where some pairs should see far
// more than others, it's also taken with the pairs leveled, and the larger one counts.
pub data Solution { gain: Complex, misfit: F64 }

// What to multiply the dish's signal by, which is 1 / gain.
pub fn Solution.correction(self) -> Complex {
  claim identical(result, rules.inverse(@gain))

  @gain.conjugate().scaled(1.0 / @gain.power())
}

// Rounding can take a perfect fit's unexplained share of power just below zero.
internal inline fn misfit_of(unexplained: F64) -> F64 {
  if unexplained < 0.0 { 0.0 } else { unexplained.sqrt() }
}

// There's a solution for each of the dishes, in the same order. The reference comes first.
internal data Fit { dishes: List<Size>, solutions: List<Solution>, has_settled: Bool }

internal fn Fit.is_within(self, max_misfit: F64) -> Bool {
  @solutions.all(each => each.misfit < max_misfit)
}

// Gives each dish its misfit from another fit of the same dishes, where that's larger.
internal fn Fit.with_worse_misfits(self, other: Fit) -> Fit {
  require other.dishes == @dishes

  claim identical(result.dishes, @dishes)

  var solutions = copy @solutions
  for at, Solution { misfit, .. } in other.solutions {
    if misfit > solutions[at].misfit { solutions[at].misfit = misfit }
  }

  Fit { ..self, solutions }
}

// Turns all the gains together until the first, which is the reference's, has no phase.
internal fn Fit.referenced(self) -> List<Solution> {
  reference = @solutions[0].gain
  amplitude = reference.amplitude()
  turn = reference.conjugate().scaled(1.0 / amplitude)
  var solutions = @solutions.map(each => Solution { ..each, gain: each.gain.times(turn) })
  solutions[0].gain = Complex { re: amplitude, im: 0.0 }
  if not solutions.all(each => is_invertible(each.gain)) { fail Problem.out_of_range }
  if not @has_settled { fail Problem.not_settled }
  solutions
}

fn is_invertible(gain: Complex) -> Bool { F64.smallest_normal() <= gain.power() <= F64.max_value() }
