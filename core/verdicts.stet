// Reaches a verdict on each dish.

import ./chains
import ./complex { Complex }
import ./measurement { Measurement }
import ./problem { Problem }
import ./sky { Prediction }
import ./solver { Effort, Fit, Solution, Sums }

pub data Options {
  // The dish whose phase is taken to be zero.
  reference: Int = 0,

  // Solving stops when a round changes no gain by more than about this share of itself.
  tolerance: F64 = 1e-10,

  // A full array needs about 15 rounds, and a long thin chain of pairs can need many thousands.
  max_rounds: Int = 100_000,
}

pub type Verdict = solved(Solution) | unsolved(Reason)

// `no_chain`: no chain of usable pairs leads to the reference dish.
// `ambiguous`: one does, but those pairs have no odd loop, so they fit many amplitudes equally
// well.
pub type Reason = no_chain | ambiguous

// What to multiply the dish's signal by, or none if it wasn't solved.
pub fn Verdict.correction(self) -> Complex? {
  if self is :solved(solution) { solution.correction() } else { none }
}

// All of the pairs have to be usable.
pub fn judge(pairs: [Measurement], prediction: Prediction, options: Options) -> List<Verdict> {
  options.check(prediction.dish_count)
  var verdicts = List.filled(prediction.dish_count, Verdict.unsolved(:no_chain))
  linked = chains.follow(pairs, prediction.dish_count, options.reference)
  if not linked.has_odd_loop {
    for dish in linked.dishes { verdicts[dish] = :unsolved(:ambiguous) }
    return verdicts
  }

  effort = Effort { tolerance: options.tolerance, max_rounds: options.max_rounds }
  fit = Sums.of(pairs, prediction).fit(linked.dishes, effort)
  for at, solution in referenced(fit) { verdicts[linked.dishes[at]] = :solved(solution) }
  verdicts
}

fn Options.check(self, dish_count: Size) {
  if not (0 <= @reference < dish_count) { fail Problem.bad_option(:reference) }
  if not (0.0 < @tolerance < 1.0) { fail Problem.bad_option(:tolerance) }
  if @max_rounds < 1 { fail Problem.bad_option(:max_rounds) }
}

// Turns all the gains together until the first, which is the reference's, has no phase.
fn referenced(fit: Fit) -> List<Solution> {
  reference = fit.solutions[0].gain
  amplitude = reference.amplitude()
  turn = reference.conjugate().scaled(1.0 / amplitude)
  var solutions = fit.solutions.map(each => Solution { ..each, gain: each.gain.times(turn) })
  solutions[0].gain = Complex { re: amplitude, im: 0.0 }
  if not solutions.all(each => is_invertible(each.gain)) { fail Problem.out_of_range }
  if not fit.has_settled { fail Problem.not_settled }
  solutions
}

fn is_invertible(gain: Complex) -> Bool { F64.smallest_normal() <= gain.power() <= F64.max_value() }
