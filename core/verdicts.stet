// Reaches a verdict on each dish.

import ./chains
import ./complex { Complex }
import ./measurement { Measurement }
import ./problem { Problem }
import ./sky { Prediction }
import ./solver { Effort, Fit, Matrix, Solution }
import ./sums { Sums }

pub data Options {
  // The dish whose phase is taken to be zero.
  reference: Int = 0,

  // A dish is faulty if its misfit is this or more. Noise alone gives a misfit of about the noise's
  // share of a measurement, so set this above that. It can be at most 1.
  max_misfit: F64 = 0.3,

  // Solving stops when each gain is estimated to be within this share of its best value.
  tolerance: F64 = 1e-9,

  // A full array needs about 20 rounds, and a long thin chain of pairs can need many thousands.
  max_rounds: Int = 100_000,
}

// A faulty dish comes with the misfit that it had when it was set aside.
pub type Verdict = solved(Solution) | faulty(F64) | unsolved(Reason)

// `no_chain`: no chain of usable pairs leads to the reference dish.
// `ambiguous`: one does, but those pairs have no odd loop, so they fit many amplitudes equally
// well.
pub type Reason = no_chain | ambiguous

// What to multiply the dish's signal by, or none if it wasn't solved.
pub fn Verdict.correction(self) -> Complex? {
  if self is :solved(solution) { solution.correction() } else { none }
}

// All of the pairs have to be usable. A faulty dish makes its partners fit badly too, so only the
// worst dish is set aside each time, and the rest are then solved afresh.
pub fn judge(
  take pairs: List<Measurement>,
  totals: Sums,
  prediction: Prediction,
  options: Options,
) -> List<Verdict> {
  proved require every pair in pairs { pair.is_within(prediction.dish_count) }

  claim if succeeds { result.size == prediction.dish_count }
  claim if succeeds {
    every verdict in result { verdict.is_earned(options.max_misfit) }
  }

  claim if succeeds { follows_every_chain(result, old pairs, options.reference) }
  claim if succeeds {
    leaves_islands_unsolved(result, old pairs, options.reference)
  }

  options.check(prediction.dish_count)
  effort = Effort { tolerance: options.tolerance, max_rounds: options.max_rounds }
  matrix = Matrix.of(totals, prediction.dish_count)
  var verdicts = List.filled(prediction.dish_count, Verdict.unsolved(:no_chain))
  var linked = chains.follow(pairs, prediction.dish_count, options.reference)
  var faulty_count = 0
  linked_at_first = linked.dishes.size

  while linked.has_odd_loop {
    decreases linked_at_first - faulty_count
    invariant every verdict in verdicts { verdict.is_earned(options.max_misfit) }
    invariant every verdict in verdicts { verdict is :faulty(_) | :unsolved(:no_chain) }
    invariant every pair in old pairs {
      verdicts[pair.first] is :faulty(_)
        or verdicts[pair.second] is :faulty(_)
        or any kept in pairs { identical(pair, kept) }
    }

    invariant linked.dishes.has(options.reference)
    invariant every dish in linked.dishes {
      dish < verdicts.size and verdicts[dish] is not :faulty(_)
    }

    invariant every pair in pairs {
      verdicts[pair.first] is not :faulty(_) and verdicts[pair.second] is not :faulty(_)
    }

    invariant every pair in pairs {
      linked.dishes.has(pair.first) == linked.dishes.has(pair.second)
    }

    invariant leaves_islands_unsolved(verdicts, old pairs, options.reference)
    invariant every pair in pairs {
      any given in old pairs { identical(pair, given) }
    }

    invariant every island: Set<Int> {
      if chains.is_cut_off(island, old pairs, options.reference) {
        every dish in linked.dishes { not island.has(dish) }
      }
    }

    fit = matrix.fit(linked.dishes, effort)
    if not fit.solutions.all(each => each.misfit.is_finite()) { fail Problem.out_of_range }
    worst = fit.solutions.find_max_by(each => each.misfit) else panic("the reference is linked")
    if fit.solutions[worst].misfit < options.max_misfit {
      record(edit verdicts, linked.dishes, referenced(fit).map(each => Verdict.solved(each)))
      return verdicts
    }

    // A few dishes will fit almost anything, so going on would end by trusting nonsense.
    faulty_count += 1
    if 2 * faulty_count >= linked_at_first { fail Problem.poor_fit }

    dish = linked.dishes[worst]
    verdicts[dish] = :faulty(fit.solutions[worst].misfit)
    if dish == options.reference { return verdicts }
    pairs.retain(pair => pair.first != dish and pair.second != dish)
    linked = chains.follow(pairs, prediction.dish_count, options.reference)
  }

  record(edit verdicts, linked.dishes, linked.dishes.map(_ => Verdict.unsolved(:ambiguous)))
  verdicts
}

// Gives each of the dishes the verdict that's at the same position in `reached`.
fn record(edit verdicts: [Verdict], dishes: [Size], reached: [Verdict]) {
  require reached.size == dishes.size

  claim every dish, verdict in verdicts {
    if dishes.has(dish) {
      any each in reached { identical(verdict, each) }
    } else {
      identical(verdict, (old verdicts)[dish])
    }
  }

  for at, dish in dishes { verdicts[dish] = reached[at] }
}

fn Options.check(self, dish_count: Size) {
  if not (0 <= @reference < dish_count) { fail Problem.bad_option(:reference) }
  if not (0.0 < @max_misfit <= 1.0) { fail Problem.bad_option(:max_misfit) }
  if not (0.0 < @tolerance < 1.0) { fail Problem.bad_option(:tolerance) }
  if @max_rounds < 1 { fail Problem.bad_option(:max_rounds) }
}

// Turns all the gains together until the first, which is the reference's, has no phase.
fn referenced(fit: Fit) -> List<Solution> {
  reference = fit.solutions[0].gain
  amplitude = reference.amplitude()
  turn = reference.conjugate().scaled(1.0 / amplitude)
  var solutions = fit.solutions.map(each => Solution { ..each, gain: each.gain.times(turn) })
  solutions[0].gain = Complex { re: amplitude, im: 0.0 }
  if not solutions.all(each => is_invertible(each.gain)) { fail Problem.out_of_range }
  if not fit.has_settled { fail Problem.not_settled }
  solutions
}

fn is_invertible(gain: Complex) -> Bool { F64.smallest_normal() <= gain.power() <= F64.max_value() }

// A solved dish fits within the limit and has a gain that can be divided by, and a faulty one
// doesn't fit.
pub spec fn Verdict.is_earned(self, max_misfit: F64) -> Bool {
  match self {
    :solved(solution) =>
      solution.misfit < max_misfit and 0.0 < solution.gain.power() < F64.infinity()
    :faulty(misfit) => misfit >= max_misfit
    :unsolved(_) => true
  }
}

pub spec fn leaves_islands_unsolved(
  verdicts: [Verdict],
  pairs: [Measurement],
  reference: Int,
) -> Bool {
  every island: Set<Int> {
    if chains.is_cut_off(island, pairs, reference) {
      every dish, verdict in verdicts {
        if island.has(dish) { verdict is :unsolved(:no_chain) }
      }
    }
  }
}

// Unless the reference is faulty, it has a chain, and a pair of sound dishes passes a chain on.
pub spec fn follows_every_chain(verdicts: [Verdict], pairs: [Measurement], reference: Int) -> Bool {
  verdicts[reference] is :faulty(_)
    or (verdicts[reference] is not :unsolved(:no_chain) and every pair in pairs {
      verdicts[pair.first] is :faulty(_)
        or verdicts[pair.second] is :faulty(_)
        or (verdicts[pair.first] is :unsolved(:no_chain))
          == (verdicts[pair.second] is :unsolved(:no_chain))
    })
}
