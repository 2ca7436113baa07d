// Finds the same fit as general.stet does, many times faster, for an array that has most of its
// pairs. It gives up on any other, and that one is left to general.stet.
//
// All the dishes move at once, so a round is a product of the matrix with a vector. Where a dish
// has many partners their errors average out, and a round gains about a digit. The one error that
// doesn't is in the scale of the whole array, which would swing back and forth, so each round mends
// that by itself.
//
// The rounds use the coarse matrix. Once they've got as near as that allows, one exact product is
// taken as an anchor. Later rounds use the coarse matrix only for the small change since the
// anchor, so its rounding no longer matters.

import random
import ./blame { Culprit }
import ./coarse { Coarse, CoarseRow }
import ./complex { Complex }
import ./fits { Effort, Fit, Solution, misfit_of }
import ./options { Options }
import ./reports { SolverReport }
import ./rows { ComplexRow, Lane, Row, lanes, row_of, total }
import ./sky { Prediction }
import ./sums { Pulls, Sums, Votes, no_pulls }

const least_dishes = 16

// A search that needs more rounds than this isn't averaging its errors out.
const patience = 40

// How near the coarse matrix alone can get, as a root-mean-square share.
const rough_tolerance = 4e-7

// Two rough searches have met when their weights differ by less than this share.
const meeting_gap = 1e-5

// Squared misfits that differ by less than this are too close to call from a rough fit.
const rough_margin = 1e-4

// A 32-bit float starts to lose digits at 1e-38.
const least_power = 1e-30

const zeros = [0.0; lanes]
const coarse_zeros = [F32(0); lanes]

// With very few rounds or a very tight tolerance, the answer may be that the gains don't settle,
// and general.stet decides that.
internal fn is_worth_trying(prediction: Prediction, effort: Effort) -> Bool {
  prediction.dish_count >= least_dishes
    and prediction.faintest_power >= least_power
    and effort.max_rounds >= 5 * patience
    and effort.tolerance >= 1e-12
}

// Fits all the dishes that have a pair in the coarse matrix, or returns none. A rough fit is enough
// to show that a dish is clearly faulty.
internal fn examine(exact: Sums, matrix: Coarse, options: Options) -> SolverReport? {
  claim if result is some(:culprit(culprit)) { culprit.misfit >= options.max_misfit }

  // Nothing comes of a search that didn't settle. No test has an array on which only the last
  // fails.
  claim if result is not none {
    Balance.settle never returned false and Search.settle never returned false
  }

  var balance = Balance.start(matrix, exact.group_count)
  if balance.dish_count < least_dishes { return none }

  // The searches measure the root of the sum of all the dishes' squared errors.
  root_of_count = F64(balance.dish_count).sqrt()
  if not balance.settle(matrix, rough_tolerance * root_of_count) { return none }
  if not balance.is_in_range() { return none }
  var search = try Search.start(balance, matrix, options.reference)
  if not search.settle(balance, matrix, rough_tolerance * root_of_count) { return none }

  // Where noise outweighs the signal there are several locally best fits, and the two solvers may
  // end at different ones.
  survey = search.survey(balance)
  if not (survey.mean < 1.0 / 3.0) { return none }

  limit = options.max_misfit * options.max_misfit
  if survey.worst > max(survey.next, limit) + rough_margin {
    misfit = search.exact_misfit(balance, exact, survey.worst_dish)
    if not (misfit >= options.max_misfit) { return none }
    return :culprit(Culprit { dish: survey.worst_dish, misfit, linked_count: balance.dish_count })
  }

  if not balance.is_firm(matrix) { return none }

  // A gain also takes on the reference's error, and one that explains little is small for its
  // weight. The weights add about a misfit times their root-mean-square error.
  tolerance = 0.5 * options.tolerance * (1.0 - survey.worst).sqrt()
  balance.anchor(exact)
  if not balance.settle(matrix, tolerance * root_of_count) { return none }
  balance.weigh(matrix)
  search.anchor(balance, exact)
  if not search.settle(balance, matrix, tolerance) { return none }

  // A misfit is a square root, so near zero it would magnify what's left of the coarse rounding.
  if survey.best < rough_margin {
    balance.anchor(exact)
    search.anchor(balance, exact)
  }

  :fit(search.fit(balance, options.reference))
}

// How fast a search is closing in, from the sums of its rounds' squared relative steps.
type Pace { step: F64 = F64.infinity(), ratio: F64 = 0.0 }

inline fn Pace.record(edit self, step: F64) { (@step, @ratio) = (step, step / @step) }

// If each step is `rate` times the last, those that are left add up to rate / (1 - rate) of this
// one. A rate is never taken to be under a fifth, in case a slower error is hidden behind a faster
// one.
inline fn Pace.is_within(self, tolerance: F64) -> Bool {
  rate = max(@ratio.sqrt(), 0.2)
  @step.sqrt() * rate <= tolerance * (1.0 - rate)
}

inline fn narrowed(number_in: fn(Lane) -> F64) -> CoarseRow {
  row = row_of(number_in)
  var narrow = coarse_zeros
  for k in 0..lanes { narrow[k] = F32(row[k]) }
  narrow
}

inline fn widened(change: CoarseRow, start: Row) -> Row {
  wide = row_of(k => F64(change[k]))
  row_of(k => start[k] + wide[k])
}

// A dish with no pairs has zero for everything, and this keeps it so.
inline fn over(dividend: F64, divisor: F64) -> F64 {
  if divisor == 0.0 { 0.0 } else { dividend / divisor }
}

// The search for the weights, which ends when weight * power = target for each dish.
type Balance {
  dish_count: Size,
  groups: List<Weights>,
  changes: List<CoarseRow>,
  products: List<CoarseRow>,
}

type Weights {
  target: Row = zeros,
  weight: Row = zeros,
  power: Row = zeros,
  anchor_weight: Row = zeros,
  anchor_power: Row = zeros,
}

simd fn Balance.start(matrix: Coarse, group_count: Size) -> Balance {
  ones = List.filled(group_count, [F32(1); lanes])
  var targets = List.filled(group_count, coarse_zeros), powers = copy targets
  matrix.weigh_predicted(ones, edit targets)
  matrix.weigh_measured(ones, edit powers)

  var groups = List.filled(group_count, Weights {}), counts = zeros
  for at, edit group in groups {
    target = widened(targets[at], zeros)
    weight = row_of(k => if target[k] == 0.0 { 0.0 } else { 1.0 })
    (group.target, group.weight, group.power) = (target, weight, widened(powers[at], zeros))
    counts = row_of(k => counts[k] + weight[k])
  }

  dish_count = total(counts).to_int() else panic("a count is a whole number")
  Balance { dish_count, groups, changes: targets, products: powers }
}

// Returns whether the weights settled. The powers have to be up to date, and are left a round
// behind.
simd fn Balance.settle(edit self, matrix: Coarse, tolerance: F64) -> Bool {
  var pace = Pace {}
  for _ in 0..patience {
    pace.record(@step())
    if pace.is_within(tolerance) { return true }
    if pace.step.is_nan() { break }
    @weigh(matrix)
  }

  false
}

// Returns the sum of the squared relative steps.
inline fn Balance.step(edit self) -> F64 {
  var held = zeros, wanted = zeros, steps = zeros
  for group in @groups {
    held = row_of(k => group.weight[k].mul_add(group.power[k], held[k]))
    wanted = row_of(k => wanted[k] + group.target[k])
  }

  scale = (total(held) / total(wanted)).sqrt()
  for edit group in @groups {
    weight = group.weight
    best = row_of(k => over(group.target[k], group.power[k]) * scale)
    step = row_of(k => (best[k] - weight[k]) * over(1.0, weight[k]))
    steps = row_of(k => step[k].mul_add(step[k], steps[k]))
    group.weight = best
  }

  total(steps)
}

simd fn Balance.weigh(edit self, matrix: Coarse) {
  for at, group in @groups {
    @changes[at] = narrowed(k => group.weight[k] - group.anchor_weight[k])
  }

  matrix.weigh_measured(@changes, edit @products)
  for at, edit group in @groups { group.power = widened(@products[at], group.anchor_power) }
}

simd fn Balance.anchor(edit self, exact: Sums) {
  powers = sums.weigh_powers(exact, @groups.map(group => group.weight))
  for at, edit group in @groups {
    // The exact sums still have the pairs of the dishes that were set aside.
    group.target = row_of(k => group.weight[k].sign() * powers[at].predicted[k])
    group.power = powers[at].measured
    (group.anchor_weight, group.anchor_power) = (group.weight, powers[at].measured)
  }
}

// Whether all that's too small for the coarse matrix is too small to matter, with these weights.
// What's too large for it is infinite, and then nothing settles.
simd fn Balance.is_in_range(self) -> Bool {
  var misses = zeros
  for Weights { target, weight, .. } in @groups {
    misses = row_of(k => {
      fits = (weight[k] >= least_power) & (weight[k] * weight[k] * least_power <= target[k])
      if fits | (target[k] == 0.0) { misses[k] } else { 1.0 }
    })
  }

  total(misses) == 0.0
}

// Whether the weights soon come back after a random nudge. If they don't, only faint pairs tie some
// dishes down, and their gains would move too slowly for the steps to show how wrong they are.
simd fn Balance.is_firm(self, matrix: Coarse) -> Bool {
  var twin = copy self, rng = random.new(1)
  for edit group in twin.groups {
    for edit weight in group.weight { weight *= 0.5 + rng.float() }
  }

  for _ in 0..patience {
    twin.weigh(matrix)
    _ = twin.step()
    var misses = zeros
    for at, group in @groups {
      (own, theirs) = (group.weight, twin.groups[at].weight)
      misses = row_of(k => if (theirs[k] - own[k]).abs() <= meeting_gap * own[k] {
        misses[k]
      } else {
        1.0
      })
    }

    if total(misses) == 0.0 { return true }
  }

  false
}

// The search for the gains.
type Search {
  groups: List<Gains>,
  changes: List<Votes<F32>>,
  products: List<Pulls<F32>>,
  is_backward: Bool = false,
}

type Gains {
  gain: ComplexRow = ComplexRow { re: zeros, im: zeros },
  pulls: Pulls<F64> = no_pulls,
  anchor_votes: Votes<F64> = Votes { re: zeros, im: zeros, power: zeros },
  anchor_pulls: Pulls<F64> = no_pulls,
}

inline fn Gains.votes(self, weight: Row) -> Votes<F64> {
  re = row_of(k => weight[k] * @gain.re[k])
  im = row_of(k => weight[k] * @gain.im[k])
  Votes { re, im, power: row_of(k => re[k].mul_add(@gain.re[k], im[k] * @gain.im[k])) }
}

// At first only the reference's partners vote, each with the phase of its pair with the reference.
//
// This returns none unless those votes reach a good share of each dish's pairs. That gives each
// dish a chain to the reference, and each of its partners a loop of three pairs. It also rules out
// a cluster that's so thinly linked that its drift would be too slow to see.
simd fn Search.start(balance: Balance, matrix: Coarse, reference: Size) -> Search? {
  count = balance.groups.size
  var search = Search {
    groups: List.filled(count, Gains {}),
    changes: List.filled(count, Votes { re: coarse_zeros, im: coarse_zeros, power: coarse_zeros }),
    products: List.filled(count, Pulls {
      re: coarse_zeros,
      im: coarse_zeros,
      stiffness: coarse_zeros,
    }),
  }

  for at, edit group in search.groups {
    (narrow_re, narrow_im) = matrix.cross_terms(reference, at)
    (re, im) = (widened(narrow_re, zeros), widened(narrow_im, zeros))
    weight = balance.groups[at].weight
    factor = row_of(k => over(1.0, (weight[k] * (re[k] * re[k] + im[k] * im[k])).sqrt()))
    group.gain = ComplexRow {
      re: row_of(k => re[k] * factor[k]),
      im: row_of(k => -im[k] * factor[k]),
    }
  }

  search.weigh(balance, matrix)
  var misses = zeros
  for at, group in search.groups {
    target = balance.groups[at].target
    misses = row_of(k => if 16.0 * group.pulls.stiffness[k] >= target[k] { misses[k] } else { 1.0 })
  }

  if total(misses) == 0.0 { search } else { none }
}

// Returns whether the gains settled. The pulls have to be up to date, and are left a round behind.
simd fn Search.settle(edit self, balance: Balance, matrix: Coarse, tolerance: F64) -> Bool {
  var pace = Pace {}
  for _ in 0..patience {
    pace.record(@step(balance))
    if pace.is_within(tolerance) { return true }
    if pace.step.is_nan() { break }
    @weigh(balance, matrix)
  }

  false
}

// Returns the sum of the squared relative steps.
inline fn Search.step(edit self, balance: Balance) -> F64 {
  var modeled = zeros, matched = zeros, steps = zeros
  for at, group in @groups {
    (votes, pulls) = (group.votes(balance.groups[at].weight), group.pulls)
    modeled = row_of(k => votes.power[k].mul_add(pulls.stiffness[k], modeled[k]))
    matched = row_of(k => matched[k] + votes.re[k].mul_add(pulls.re[k], votes.im[k] * pulls.im[k]))
  }

  scale = (total(modeled) / total(matched)).sqrt()
  for at, edit group in @groups {
    (re, im, weight) = (group.gain.re, group.gain.im, balance.groups[at].weight)
    factor = row_of(k => over(1.0, group.pulls.stiffness[k]) * scale)
    best_re = row_of(k => group.pulls.re[k] * factor[k])
    best_im = row_of(k => group.pulls.im[k] * factor[k])

    // A dish that fits has weight * |gain|^2 near 1, so this measures a relative step.
    steps = row_of(k => {
      (step_re, step_im) = (best_re[k] - re[k], best_im[k] - im[k])
      step_re.mul_add(step_re, step_im * step_im).mul_add(weight[k], steps[k])
    })

    (group.gain.re, group.gain.im) = (best_re, best_im)
  }

  total(steps)
}

simd fn Search.weigh(edit self, balance: Balance, matrix: Coarse) {
  for at, group in @groups {
    (votes, anchor) = (group.votes(balance.groups[at].weight), group.anchor_votes)
    edit change = @changes[at]
    change.re = narrowed(k => votes.re[k] - anchor.re[k])
    change.im = narrowed(k => votes.im[k] - anchor.im[k])
    change.power = narrowed(k => votes.power[k] - anchor.power[k])
  }

  matrix.weigh_votes(@changes, edit @products, @is_backward)
  @is_backward = not @is_backward
  for at, edit group in @groups {
    change = @products[at]
    group.pulls.re = widened(change.re, group.anchor_pulls.re)
    group.pulls.im = widened(change.im, group.anchor_pulls.im)
    group.pulls.stiffness = widened(change.stiffness, group.anchor_pulls.stiffness)
  }
}

simd fn Search.anchor(edit self, balance: Balance, exact: Sums) {
  for at, edit group in @groups { group.anchor_votes = group.votes(balance.groups[at].weight) }
  pulls = sums.weigh_votes(exact, @groups.map(group => group.anchor_votes))
  for at, edit group in @groups { (group.pulls, group.anchor_pulls) = (pulls[at], pulls[at]) }
}

// The squares of a group's misfits. They're zero for dishes with no pairs.
inline fn Gains.unexplained(self, power: Row) -> Row {
  row_of(k => {
    (re, im) = (@pulls.re[k], @pulls.im[k])
    over(power[k] - over(re * re + im * im, @pulls.stiffness[k]), power[k])
  })
}

// The squares of the dishes' misfits, where `next` is the second worst.
type Survey { worst_dish: Size, worst: F64, next: F64, best: F64, mean: F64 }

// This has to come before any anchor, which gives a misfit to the dishes that were set aside too.
simd fn Search.survey(self, balance: Balance) -> Survey {
  var worst = zeros, next = zeros, best = [1.0; lanes], sum = zeros, worst_group = [0; lanes]
  for at, group in @groups {
    power = balance.groups[at].power
    share = group.unexplained(power)
    for k in 0..lanes {
      worst_group[k] = if share[k] > worst[k] { at } else { worst_group[k] }
    }

    next = row_of(k => max(next[k], min(worst[k], share[k])))
    worst = row_of(k => max(worst[k], share[k]))
    best = row_of(k => if power[k] == 0.0 { best[k] } else { min(best[k], share[k]) })
    sum = row_of(k => sum[k] + share[k])
  }

  lane = worst.find_max_by(share => share) else panic("a row has lanes")
  others = row_of(k => if k == lane { next[k] } else { worst[k] })
  Survey {
    worst_dish: worst_group[lane] * lanes + lane,
    worst: worst[lane],
    next: others.max() else panic("a row has lanes"),
    best: best.min() else panic("a row has lanes"),
    mean: total(sum) / F64(balance.dish_count),
  }
}

simd fn Search.exact_misfit(self, balance: Balance, exact: Sums, dish: Size) -> F64 {
  var re = zeros, im = zeros, stiffness = zeros, power = zeros
  for at, group in @groups {
    weight = balance.groups[at].weight
    (pairs, votes) = (sums.pairs_of(exact, dish, at), group.votes(weight))
    re = row_of(k => re[k] + pairs.cross_re[k] * votes.re[k] - pairs.cross_im[k] * votes.im[k])
    im = row_of(k => im[k] + pairs.cross_re[k] * votes.im[k] + pairs.cross_im[k] * votes.re[k])
    stiffness = row_of(k => stiffness[k] + pairs.predicted_power[k] * votes.power[k])
    power = row_of(k => power[k] + pairs.measured_power[k] * weight[k])
  }

  pull = Complex { re: total(re), im: total(im) }
  misfit_of(1.0 - pull.power() / (total(stiffness) * total(power)))
}

simd fn Search.fit(self, balance: Balance, reference: Size) -> Fit {
  var dishes = List<Size>(), solutions = List<Solution>()
  dishes.reserve(balance.dish_count)
  solutions.reserve(balance.dish_count)
  for at, group in @groups {
    unexplained = group.unexplained(balance.groups[at].power)
    misfits = row_of(k => misfit_of(unexplained[k]))
    for k, weight in balance.groups[at].weight {
      if weight == 0.0 { continue }
      dishes.push(at * lanes + k)
      gain = Complex { re: group.gain.re[k], im: group.gain.im[k] }
      solutions.push(Solution { gain, misfit: misfits[k] })
    }
  }

  place = dishes.find(reference) else panic("the reference has pairs, or nothing would have voted")
  dishes.swap(0, place)
  solutions.swap(0, place)
  Fit { dishes, solutions, has_settled: true }
}
