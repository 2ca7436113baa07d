// Fits a gain to each dish, so that gain[p] * predicted * conjugate(gain[q]) is as near as it can
// be to what each pair (p, q) measured, by weighted least squares.
//
// A pair's weight is weight[p] * weight[q]. Those are chosen first, so that each dish's weighted
// pairs hold as much power as its predictions do. Without them, one loud and broken dish would
// outvote all the others, and be the only one that seemed to fit.
//
// This is the general solver, which takes any array that quick.stet gives up on.
//
// Both searches visit the dishes in turn, and give each its best value for the others' latest ones.
// That never makes the fit worse, so it needs no damping.

import random
import ./brightness { rounding_margin }
import ./complex { Complex }
import ./fits { Effort, Fit, Solution, misfit_of }
import ./problem { Problem }
import ./rows { Row, lanes, total }
import ./sums { Block, Sums, Votes }

// The whole dish-by-dish matrix, which has each pair in the rows of both of its dishes.
internal type Matrix { group_count: Size, blocks: List<Block> }

// The gains so far, in the order of the dishes that are being fitted, and the votes that they cast.
type Guess { gains: List<Complex>, votes: List<Votes<F64>> }

// How far apart two searches start, and how near they have to come, as shares of a gain.
const nudge = 3e-4
const meeting_gap = 1e-9

// A search that has run out of rounds can still blame a dish, if its steps are under this share. A
// wild value can keep the weights creeping for very long, while the same two dishes fit worst.
const creeping_step = 0.01

internal simd fn Matrix.of(halves: Sums, dish_count: Size) -> Matrix {
  group_count = halves.group_count
  var blocks = List<Block>()
  blocks.reserve_exact(dish_count * group_count)
  for dish in 0..dish_count {
    for group in 0..group_count { blocks.push(sums.pairs_of(halves, dish, group)) }
  }

  Matrix { group_count, blocks }
}

// A fit ignores the other dishes by giving them no weight, but that doesn't cancel a total that has
// overflowed. So this takes a dish out of the others' rows.
internal fn Matrix.leave_out(edit self, dish: Size) {
  lane = dish % lanes
  for at in dish / lanes..@blocks.size by @group_count {
    edit block = @blocks[at]
    (block.cross_re[lane], block.cross_im[lane]) = (0.0, 0.0)
    (block.predicted_power[lane], block.measured_power[lane]) = (0.0, 0.0)
  }
}

inline fn Matrix.row(self, dish: Size) -> [Block] { @blocks[dish * @group_count..][..@group_count] }

// Fits the given dishes to the pairs among them, and ignores all other pairs. Those pairs have to
// link them all. This fails if the rounds run out so soon that even the misfits mean nothing.
internal simd fn Matrix.fit(self, dishes: [Size], effort: Effort) -> Fit {
  claim if fails found { found is :not_settled | :out_of_range }

  var weights = List.filled(@group_count, [0.0; lanes])
  have_weights_settled = @balance(dishes, edit weights, effort)
  var guess = @first_guess(dishes, weights)
  have_gains_settled = @refine(dishes, weights, edit guess, effort)
  Fit {
    dishes,
    solutions: @solutions(dishes, weights, guess),
    has_settled: have_weights_settled and have_gains_settled,
  }
}

simd fn Matrix.solutions(self, dishes: [Size], weights: [Row], guess: Guess) -> List<Solution> {
  claim if fails found { found is :out_of_range }

  var solutions = List<Solution>()
  for at, dish in dishes {
    (pull, stiffness) = weigh_votes(@row(dish), guess.votes)
    explained = best_gain(pull, stiffness).times(pull.conjugate()).re
    unexplained = 1.0 - explained / measured_power(@row(dish), weights)
    solutions.push(Solution { gain: guess.gains[at], misfit: misfit_of(unexplained) })
  }

  solutions
}

// Finds the weights, which start at zero, and returns whether they settled.
simd fn Matrix.balance(self, dishes: [Size], edit weights: [Row], effort: Effort) -> Bool {
  claim if fails found { found is :not_settled | :out_of_range }

  var ones = copy weights
  for dish in dishes { ones[dish / lanes][dish % lanes] = 1.0 }
  var targets = List<F64>()
  for dish in dishes {
    target = predicted_power(@row(dish), ones)
    weights[dish / lanes][dish % lanes] = target.sqrt() / measured_power(@row(dish), ones).sqrt()
    targets.push(target)
  }

  var largest = 0.0
  for round in 0..effort.max_rounds {
    largest = 0.0
    for at, dish in dishes {
      weight = targets[at] / measured_power(@row(dish), weights)
      step = (weight - replace(edit weights[dish / lanes][dish % lanes], weight)).abs() / weight
      if step > largest { largest = step }
    }

    if largest <= effort.settled_step(round) { return true }
  }

  if largest > creeping_step { fail Problem.not_settled }
  false
}

// Takes each amplitude from the dish's weight, and each phase from the dishes before it. That's
// exact for data without noise. Starting all the phases at zero could leave a ring of dishes stuck
// with a whole extra turn spread around it.
simd fn Matrix.first_guess(self, dishes: [Size], weights: [Row]) -> Guess {
  var votes =
    List.filled(@group_count, Votes { re: [0.0; lanes], im: [0.0; lanes], power: [0.0; lanes] })
  var gains = List.filled(dishes.size, Complex { re: 0.0, im: 0.0 })
  for at in @firmest_first(dishes) {
    dish = dishes[at]
    weight = weights[dish / lanes][dish % lanes]
    (pull, stiffness) = weigh_votes(@row(dish), votes)
    toward = best_gain(pull, stiffness)
    direction = if toward.power() > 0.0 { toward } else { Complex { re: 1.0, im: 0.0 } }
    gain = direction.scaled(1.0 / (direction.power() * weight).sqrt())
    cast_vote(edit votes, dish, weight, gain)
    gains[at] = gain
  }

  Guess { gains, votes }
}

// The dishes' places in the list, ordered so that each is the one that should see the most with
// those before it. A phase that came from faint pairs could be mere noise, and a few of those can
// put an extra turn into a ring too.
simd fn Matrix.firmest_first(self, dishes: [Size]) -> List<Size> {
  var waiting: List<Size> = List.filled_by(dishes.size, at => at), order = List<Size>()
  var powers = List.filled(dishes.size, 0.0), most = 0.0
  for _ in dishes {
    next =
      waiting.find_where(at => powers[at] * rounding_margin >= most) else panic("one has the most")
    placed = waiting.remove(next)
    order.push(placed)
    row = @row(dishes[placed])
    most = 0.0
    for at in waiting {
      powers[at] += row[dishes[at] / lanes].predicted_power[dishes[at] % lanes]
      if powers[at] > most { most = powers[at] }
    }
  }

  order
}

// Improves the gains, and returns whether they settled.
//
// Small steps don't show that by themselves. Gains that only faint pairs tie down barely move,
// however wrong they are. So a twin search starts from nudged gains, and the two have to meet.
simd fn Matrix.refine(
  self,
  dishes: [Size],
  weights: [Row],
  edit guess: Guess,
  effort: Effort,
) -> Bool {
  claim if fails found { found is :not_settled | :out_of_range }

  var twin = guess.nudged(dishes, weights), are_apart = true, step = 0.0
  for round in 0..effort.max_rounds {
    step = @improve(dishes, weights, edit guess)
    if are_apart {
      _ = @improve(dishes, weights, edit twin)
      are_apart = guess.is_apart_from(twin, dishes, weights)
    }

    if step > effort.settled_step(round) { continue }
    if not are_apart or not effort.needs_gains { return true }

    // Gains that will only be used to blame a dish needn't wait, since the misfits barely change.
    if @solutions(dishes, weights, guess).any(each => each.misfit >= effort.max_misfit) {
      return true
    }
  }

  if step > creeping_step { fail Problem.not_settled }
  false
}

// Does one round, and returns its largest relative step.
inline fn Matrix.improve(self, dishes: [Size], weights: [Row], edit guess: Guess) -> F64 {
  var largest = 0.0
  for at, dish in dishes {
    weight = weights[dish / lanes][dish % lanes]
    (pull, stiffness) = weigh_votes(@row(dish), guess.votes)
    gain = best_gain(pull, stiffness)
    cast_vote(edit guess.votes, dish, weight, gain)

    // A dish that fits has weight * |gain|^2 near 1, so this measures a relative step.
    step = gain.minus(replace(edit guess.gains[at], gain)).power() * weight
    if step > largest { largest = step }
  }

  largest.sqrt()
}

// The nudges are the same on every call. They're random so that they don't cancel in any cluster.
fn Guess.nudged(self, dishes: [Size], weights: [Row]) -> Guess {
  var twin = copy self, rng = random.new(1)
  for at, dish in dishes {
    factor = Complex { re: 1.0 + nudge * rng.float(), im: nudge * rng.float() }
    twin.gains[at] = @gains[at].times(factor)
    cast_vote(edit twin.votes, dish, weights[dish / lanes][dish % lanes], twin.gains[at])
  }

  twin
}

// Turning all the gains together changes no pair, so that doesn't count as a difference.
fn Guess.is_apart_from(self, twin: Guess, dishes: [Size], weights: [Row]) -> Bool {
  offset = @gains[0].times(twin.gains[0].conjugate())
  turn = offset.scaled(1.0 / offset.amplitude())
  for at, dish in dishes {
    gap = @gains[at].minus(twin.gains[at].times(turn))
    if gap.power() * weights[dish / lanes][dish % lanes] > meeting_gap * meeting_gap { return true }
  }

  false
}

// With no votes, nothing pulls the gain away from zero.
inline fn best_gain(pull: Complex, stiffness: F64) -> Complex {
  pull.scaled(if stiffness == 0.0 { 0.0 } else { 1.0 / stiffness })
}

inline fn cast_vote(edit votes: [Votes<F64>], dish: Size, weight: F64, gain: Complex) {
  edit group = votes[dish / lanes]
  group.re[dish % lanes] = weight * gain.re
  group.im[dish % lanes] = weight * gain.im
  group.power[dish % lanes] = weight * gain.power()
}

// Returns the two sides of one dish's least-squares equation, pull = stiffness * gain.
inline fn weigh_votes(row: [Block], votes: [Votes<F64>]) -> (Complex, F64) {
  require votes.size == row.size

  var re = [0.0; lanes], im = [0.0; lanes], stiffness = [0.0; lanes]
  for at, block in row {
    vote = votes[at]
    for k in 0..lanes {
      re[k] += block.cross_re[k].mul_add(vote.re[k], -block.cross_im[k] * vote.im[k])
      im[k] += block.cross_re[k].mul_add(vote.im[k], block.cross_im[k] * vote.re[k])
      stiffness[k] += block.predicted_power[k] * vote.power[k]
    }
  }

  (Complex { re: total(re), im: total(im) }, total(stiffness))
}

// Fails where a float would lose digits, since the rounding would pass for a step or a misfit.
inline fn measured_power(row: [Block], weights: [Row]) -> F64 {
  require weights.size == row.size

  var power = [0.0; lanes]
  for at, block in row {
    for k in 0..lanes { power[k] += block.measured_power[k] * weights[at][k] }
  }

  sum = total(power)
  if not (F64.smallest_normal() <= sum <= F64.max_value()) { fail Problem.out_of_range }
  sum
}

inline fn predicted_power(row: [Block], weights: [Row]) -> F64 {
  require weights.size == row.size

  var power = [0.0; lanes]
  for at, block in row {
    for k in 0..lanes { power[k] += block.predicted_power[k] * weights[at][k] }
  }

  total(power)
}
