// The plain version, which follows the textbook formulas. It shares the package's data types, and
// must call none of its code, not even its complex arithmetic.

part plain_leveling, plain_outliers

import dishcal { Complex, Measurement, Options, Position, Problem, Solution, Source, Verdict }
import math { tau }
import random

pub fn polar(amplitude: F64, phase: F64) -> Complex {
  Complex { re: amplitude * phase.cos(), im: amplitude * phase.sin() }
}

pub fn add(a: Complex, b: Complex) -> Complex { Complex { re: a.re + b.re, im: a.im + b.im } }

pub fn multiply(a: Complex, b: Complex) -> Complex {
  Complex { re: a.re * b.re - a.im * b.im, im: a.re * b.im + a.im * b.re }
}

pub fn divide(a: Complex, b: Complex) -> Complex { scale(multiply(a, mirror(b)), 1.0 / square(b)) }

pub fn scale(a: Complex, factor: F64) -> Complex {
  Complex { re: a.re * factor, im: a.im * factor }
}

pub fn mirror(a: Complex) -> Complex { Complex { re: a.re, im: -a.im } }

pub fn square(a: Complex) -> F64 { a.re * a.re + a.im * a.im }

fn angle(a: Complex) -> F64 { a.im.atan2(a.re) }

// What a pair measures, given its dishes' gains and what it should see.
pub fn distort(first: Complex, second: Complex, predicted: Complex) -> Complex {
  multiply(multiply(first, predicted), mirror(second))
}

pub fn distance(a: Complex, b: Complex) -> F64 { (a.re - b.re).hypot(a.im - b.im) }

// What one pair should see.
pub fn predict(first: Position, second: Position, sources: [Source], frequency: F64) -> Complex {
  wavelength = 299_792_458.0 / frequency
  (u, v, w) = (first.u - second.u, first.v - second.v, first.w - second.w)
  var total = Complex { re: 0.0, im: 0.0 }
  for source in sources {
    n = (1.0 - (source.l * source.l + source.m * source.m)).sqrt()
    path = u * source.l + v * source.m + w * (n - 1.0)
    total = add(total, polar(source.flux, -tau * path / wavelength))
  }

  total
}

// A usable measurement, from the side of one of its two dishes.
data Link { place: Int, dish: Int, other: Int, measured: Complex, predicted: Complex }

// `in_turn` is the general solver's method, which gives one dish after another its best value.
// `stefcal` (Salvini and Wijnholds, 2014) moves them all at once, half of the way. It ends at the
// same gains unless there are several locally best fits or none, as a faulty dish can cause.
pub type Method = in_turn | stefcal

// The input has to be valid.
pub fn calibrate(
  dishes: [Position],
  sources: [Source],
  frequency: F64,
  measurements: [Measurement],
  options: Options,
  method: Method,
) -> Answer {
  links = usable_links(dishes, sources, frequency, measurements)
  if not options.choose_reference { return calibrate_links(links, dishes.size, options, method) }

  var tried = List<Answer>()
  for reference in ranked(dishes.size, links).first_items(5) {
    answer = calibrate_links(links, dishes.size, Options { ..options, reference }, method)
    if answer.verdicts[reference] is :solved(_) { return answer }
    tried.push(answer)
  }

  tried[0]
}

fn ranked(dish_count: Size, links: [Link]) -> List<Int> {
  all = List.filled_by(dish_count, dish => Int(dish))
  all.sorted_by(dish => (-links.count(link => link.dish == dish), dish))
}

fn calibrate_links(
  take links: List<Link>,
  dish_count: Size,
  options: Options,
  method: Method,
) -> Answer {
  if options.max_residual.is_finite() {
    return calibrate_with_limit(links, dish_count, options, method)
  }

  var (verdicts, has_settled) = judge(links, dish_count, options, method)
  var faulty = Map<Int, F64>()
  first_fit_size = verdicts.count(verdict => verdict is :solved(_))
  while worst_misfit(verdicts, options) is some((worst, misfit)) {
    faulty[worst] = misfit
    if 2 * faulty.size >= first_fit_size { fail Problem.poor_fit }
    links.retain(link => link.dish != worst and link.other != worst)
    (verdicts, has_settled) = judge(links, dish_count, options, method)
  }

  if not has_settled { fail Problem.not_settled }
  for dish, misfit in faulty { verdicts[dish] = :faulty(misfit) }
  Answer { verdicts, outliers: [], reference: options.reference }
}

// The dish to blame and its misfit, if any fits too badly.
fn worst_misfit(verdicts: [Verdict], options: Options) -> (Int, F64)? {
  misfits =
    verdicts.map(verdict => if verdict is :solved(solution) { solution.misfit } else { 0.0 })
  largest = misfits.max() else panic("there are no dishes")
  if largest < options.max_misfit { return none }

  // Of dishes that tie, the first is blamed, unless it's the reference.
  var worst = options.reference
  for dish, misfit in reverse misfits {
    is_tied = misfit >= max(largest - 1e-6, options.max_misfit)
    if is_tied and dish != options.reference { worst = dish }
  }

  (worst, misfits[worst])
}

// Solves every dish that can be solved, however badly it fits, and says whether the search settled.
fn judge(
  sound_links: [Link],
  dish_count: Size,
  options: Options,
  method: Method,
) -> (List<Verdict>, Bool) {
  var verdicts = List.filled(dish_count, Verdict.unsolved(:no_chain))
  for dish in linked_to(options.reference, sound_links) {
    verdicts[dish] = :unsolved(:too_few_partners)
  }

  left_out = with_too_few_partners(sound_links, dish_count, options.min_partners)
  if left_out.has(options.reference) { return (verdicts, true) }
  links = sound_links.filter(link => not left_out.has(link.dish) and not left_out.has(link.other))
  linked = linked_to(options.reference, links)
  for dish in linked { verdicts[dish] = :unsolved(:ambiguous) }
  if not walks_from(options.reference, links).has((options.reference, true)) {
    return (verdicts, true)
  }

  links_of = List.filled_by(dish_count, dish => links.filter(link => link.dish == dish))
  var leveled_misfits = List.filled(dish_count, 0.0)
  if leveled(linked, links_of) is some(scaled) {
    // Nothing waits for these gains.
    search = Search {
      linked,
      links_of: scaled,
      options: Options { ..options, max_misfit: 0.0 },
      method,
    }

    (solutions, has_settled) = search.solutions()
    for at, dish in linked {
      verdicts[dish] = :solved(solutions[at])
      leveled_misfits[dish] = solutions[at].misfit
    }

    if worst_misfit(verdicts, options) is not none { return (verdicts, has_settled) }
  }

  (solutions, has_settled) = Search { linked, links_of, options, method }.solutions()
  for at, dish in linked {
    misfit = max(solutions[at].misfit, leveled_misfits[dish])
    verdicts[dish] = :solved(Solution { ..solutions[at], misfit })
  }

  (verdicts, has_settled)
}

fn with_too_few_partners(links: [Link], dish_count: Size, min_partners: Int) -> Set<Int> {
  var left_out = Set<Int>()
  loop {
    var partners = List.filled(dish_count, Set<Int>())
    for link in links {
      if not left_out.has(link.other) { partners[link.dish].add(link.other) }
    }

    size_before = left_out.size
    for dish, own in partners {
      if own.size < min_partners { left_out.add(dish) }
    }

    if left_out.size == size_before { return left_out }
  }
}

fn usable_links(
  dishes: [Position],
  sources: [Source],
  frequency: F64,
  measurements: [Measurement],
) -> List<Link> {
  faintest = max(1e-4 * sources.sum(source => source.flux.abs()), F64.smallest_normal().sqrt())
  var links = List<Link>()
  for place, Measurement { first, second, value, flags } in measurements {
    if flags != 0 or first == second or square(value) < F64.smallest_normal() { continue }
    predicted = predict(dishes[first], dishes[second], sources, frequency)
    if square(predicted).sqrt() <= faintest { continue }
    links.push(Link { place, dish: first, other: second, measured: value, predicted })
    links.push(Link {
      place,
      dish: second,
      other: first,
      measured: mirror(value),
      predicted: mirror(predicted),
    })
  }

  links
}

// Each dish where a walk from the start can end, and whether that walk has an odd number of steps.
fn walks_from(start: Int, links: [Link]) -> Set<(Int, Bool)> {
  var ends = Set.of([(start, false)])
  loop {
    size_before = ends.size
    for link in links {
      for is_odd in [false, true] {
        if ends.has((link.dish, is_odd)) { ends.add((link.other, not is_odd)) }
      }
    }

    if ends.size == size_before { return ends }
  }
}

// The dishes that have a chain to the start, in the order that the links reach them.
fn linked_to(start: Int, links: [Link]) -> List<Int> {
  var linked = Set.of([start])
  loop {
    size_before = linked.size
    for link in links {
      if linked.has(link.dish) { linked.add(link.other) }
    }

    if linked.size == size_before { return linked.keys() }
  }
}

type Search { linked: List<Int>, links_of: List<List<Link>>, options: Options, method: Method }

// A solution for each linked dish, and whether the search settled.
fn Search.solutions(self) -> (List<Solution>, Bool) {
  (weights, have_weights_settled) = @balanced_weights()
  (gains, have_gains_settled) = @best_gains(weights)
  turn = polar(1.0, -angle(gains[@options.reference]))
  solutions = @linked.map(dish => Solution {
    gain: multiply(gains[dish], turn),
    misfit: misfit_of(@links_of[dish], weights, gains),
  })

  (solutions, have_weights_settled and have_gains_settled)
}

// The weights with which each dish's measurements hold as much power as its predictions.
fn Search.balanced_weights(self) -> (List<F64>, Bool) {
  ones = List.filled(@links_of.size, 1.0)
  var weights = copy ones
  for dish in @linked { weights[dish] = best_weight(@links_of[dish], ones).sqrt() }
  var largest = 0.0
  for round in 1..=@options.max_rounds {
    before = copy weights
    largest = 0.0
    for dish in @linked {
      best = best_weight(@links_of[dish], if @method is :in_turn { weights } else { before })
      step = (before[dish] / best - 1.0).abs()
      if step > largest { largest = step }
      weights[dish] = if @method is :in_turn { best } else { (before[dish] * best).sqrt() }
    }

    if largest * F64(round) <= @options.tolerance { return (weights, true) }
  }

  if largest > 0.01 { fail Problem.not_settled }
  (weights, false)
}

// Takes the links of one dish, as best_gain and misfit_of do.
fn best_weight(links: [Link], weights: [F64]) -> F64 {
  links.sum(link => square(link.predicted))
    / links.sum(link => square(link.measured) * weights[link.other])
}

fn power_with_started(links: [Link], gains: [Complex]) -> F64 {
  links.sum(link => if square(gains[link.other]) > 0.0 { square(link.predicted) } else { 0.0 })
}

// Each dish starts at the phase that suits the dishes before it. The next to start is always the
// one that should see the most with those.
fn Search.best_gains(self, weights: [F64]) -> (List<Complex>, Bool) {
  var gains = List.filled(weights.size, Complex { re: 0.0, im: 0.0 })
  var waiting = copy @linked
  while not waiting.is_empty() {
    powers = waiting.map(dish => power_with_started(@links_of[dish], gains))
    most = powers.max() else panic("a dish is waiting")
    next = powers.find_where(power => 1.000001 * power >= most) else panic("one has the most")
    dish = waiting.remove(next)
    phase = angle(best_gain(@links_of[dish], weights, gains))
    gains[dish] = polar(1.0 / weights[dish].sqrt(), phase)
  }

  // The gains haven't settled until a search from nudged ones has met them.
  var twin = copy gains, rng = random.new(1), are_apart = true, step = 0.0
  for dish in @linked {
    twin[dish] =
      multiply(gains[dish], Complex { re: 1.0 + 3e-4 * rng.float(), im: 3e-4 * rng.float() })
  }

  for round in 1..=@options.max_rounds {
    step = @improve(weights, edit gains)
    if are_apart {
      _ = @improve(weights, edit twin)
      turn = polar(1.0, angle(gains[@options.reference]) - angle(twin[@options.reference]))
      are_apart = @linked.any(
        dish => distance(gains[dish], multiply(twin[dish], turn)) * weights[dish].sqrt() > 1e-9
      )
    }

    if step * F64(round) > @options.tolerance { continue }
    if not are_apart
        or @linked.any(dish => misfit_of(@links_of[dish], weights, gains) >= @options.max_misfit) {
      return (gains, true)
    }
  }

  if step > 0.01 { fail Problem.not_settled }
  (gains, false)
}

// Does one round, and returns its largest relative step.
fn Search.improve(self, weights: [F64], edit gains: [Complex]) -> F64 {
  before = copy gains
  var largest = 0.0
  for dish in @linked {
    best = best_gain(@links_of[dish], weights, if @method is :in_turn { gains } else { before })
    step = distance(best, before[dish]) * weights[dish].sqrt()
    if step > largest { largest = step }
    gains[dish] = if @method is :in_turn { best } else { scale(add(before[dish], best), 0.5) }
  }

  largest
}

// A dish's least-squares gain, given its partners'. It's zero while all of theirs are.
fn best_gain(links: [Link], weights: [F64], gains: [Complex]) -> Complex {
  var pull = Complex { re: 0.0, im: 0.0 }, stiffness = 0.0
  for link in links {
    seen = multiply(link.predicted, mirror(gains[link.other]))
    pull = add(pull, scale(multiply(link.measured, mirror(seen)), weights[link.other]))
    stiffness += square(seen) * weights[link.other]
  }

  if stiffness == 0.0 { pull } else { scale(pull, 1.0 / stiffness) }
}

// What's left unexplained when a dish has its best gain.
fn misfit_of(links: [Link], weights: [F64], gains: [Complex]) -> F64 {
  gain = best_gain(links, weights, gains)
  var errors = 0.0, powers = 0.0
  for link in links {
    error = distance(link.measured, distort(gain, gains[link.other], link.predicted))
    errors += error * error * weights[link.other]
    powers += square(link.measured) * weights[link.other]
  }

  (errors / powers).sqrt()
}
