// The plain version, which follows the textbook formulas. It shares the package's data types, and
// must call none of its code, not even its complex arithmetic.

import dishcal { Complex, Measurement, Options, Position, Problem, Solution, Source, Verdict }
import math { tau }

pub fn polar(amplitude: F64, phase: F64) -> Complex {
  Complex { re: amplitude * phase.cos(), im: amplitude * phase.sin() }
}

pub fn add(a: Complex, b: Complex) -> Complex { Complex { re: a.re + b.re, im: a.im + b.im } }

pub fn multiply(a: Complex, b: Complex) -> Complex {
  Complex { re: a.re * b.re - a.im * b.im, im: a.re * b.im + a.im * b.re }
}

pub fn divide(a: Complex, b: Complex) -> Complex { scale(multiply(a, mirror(b)), 1.0 / square(b)) }

pub fn scale(a: Complex, factor: F64) -> Complex {
  Complex { re: a.re * factor, im: a.im * factor }
}

pub fn mirror(a: Complex) -> Complex { Complex { re: a.re, im: -a.im } }

pub fn square(a: Complex) -> F64 { a.re * a.re + a.im * a.im }

// What a pair measures, given its dishes' gains and what it should see.
pub fn distort(first: Complex, second: Complex, predicted: Complex) -> Complex {
  multiply(multiply(first, predicted), mirror(second))
}

pub fn distance(a: Complex, b: Complex) -> F64 { (a.re - b.re).hypot(a.im - b.im) }

// What one pair should see.
pub fn predict(first: Position, second: Position, sources: [Source], frequency: F64) -> Complex {
  wavelength = 299_792_458.0 / frequency
  (u, v, w) = (first.u - second.u, first.v - second.v, first.w - second.w)
  var total = Complex { re: 0.0, im: 0.0 }
  for source in sources {
    n = (1.0 - (source.l * source.l + source.m * source.m)).sqrt()
    path = u * source.l + v * source.m + w * (n - 1.0)
    total = add(total, polar(source.flux, -tau * path / wavelength))
  }

  total
}

// A usable measurement, from the side of one of its two dishes.
data Link { dish: Int, other: Int, measured: Complex, predicted: Complex }

// The input has to be valid.
pub fn calibrate(
  dishes: [Position],
  sources: [Source],
  frequency: F64,
  measurements: [Measurement],
  options: Options,
) -> List<Verdict> {
  var links = usable_links(dishes, sources, frequency, measurements)
  var (verdicts, has_settled) = judge(links, dishes.size, options)
  var faulty = Map<Int, F64>()
  linked_count = verdicts.count(verdict => verdict is not :unsolved(:no_chain))
  loop {
    misfits =
      verdicts.map(verdict => if verdict is :solved(solution) { solution.misfit } else { 0.0 })
    worst = misfits.find_max_by(misfit => misfit) else panic("there are no dishes")
    if misfits[worst] < options.max_misfit {
      if not has_settled { fail Problem.not_settled }
      for dish, misfit in faulty { verdicts[dish] = :faulty(misfit) }
      return verdicts
    }

    faulty[worst] = misfits[worst]
    if 2 * faulty.size >= linked_count { fail Problem.poor_fit }
    links.retain(link => link.dish != worst and link.other != worst)
    (verdicts, has_settled) = judge(links, dishes.size, options)
  }
}

// Solves every dish that can be solved, however badly it fits, and says whether the search settled.
fn judge(links: [Link], dish_count: Size, options: Options) -> (List<Verdict>, Bool) {
  walks = walks_from(options.reference, links)
  linked = List.filled_by(dish_count, dish => walks.has((dish, true)) or walks.has((dish, false)))
  var verdicts =
    linked.map(is_linked => Verdict.unsolved(if is_linked { :ambiguous } else { :no_chain }))
  if not walks.has((options.reference, true)) { return (verdicts, true) }

  own_links = links.filter(link => linked[link.dish])
  (weights, have_weights_settled) = balanced_weights(own_links, dish_count, options)
  (gains, have_gains_settled) = best_gains(own_links, weights, options)
  turn = polar(1.0, -gains[options.reference].im.atan2(gains[options.reference].re))
  for dish, gain in gains {
    if not linked[dish] { continue }
    verdicts[dish] = :solved(Solution {
      gain: multiply(gain, turn),
      misfit: misfit_of(dish, own_links, weights, gains),
    })
  }

  (verdicts, have_weights_settled and have_gains_settled)
}

fn usable_links(
  dishes: [Position],
  sources: [Source],
  frequency: F64,
  measurements: [Measurement],
) -> List<Link> {
  faintest = max(1e-6 * sources.sum(source => source.flux.abs()), F64.smallest_normal().sqrt())
  var links = List<Link>()
  for Measurement { first, second, value, flags } in measurements {
    if flags != 0 or first == second or square(value) < F64.smallest_normal() { continue }
    predicted = predict(dishes[first], dishes[second], sources, frequency)
    if square(predicted).sqrt() <= faintest { continue }
    links.push(Link { dish: first, other: second, measured: value, predicted })
    links.push(Link {
      dish: second,
      other: first,
      measured: mirror(value),
      predicted: mirror(predicted),
    })
  }

  links
}

// Each dish where a walk from the start can end, and whether that walk has an odd number of steps.
fn walks_from(start: Int, links: [Link]) -> Set<(Int, Bool)> {
  var ends = Set.of([(start, false)])
  loop {
    size_before = ends.size
    for link in links {
      for is_odd in [false, true] {
        if ends.has((link.dish, is_odd)) { ends.add((link.other, not is_odd)) }
      }
    }

    if ends.size == size_before { return ends }
  }
}

// StEFCal (Salvini and Wijnholds, 2014): update all the dishes at once, and go half of the way.
fn best_gains(links: [Link], weights: [F64], options: Options) -> (List<Complex>, Bool) {
  dish_count = weights.size
  var gains = weights.map(weight => Complex { re: 1.0 / weight.sqrt(), im: 0.0 })
  for round in 1..=options.max_rounds {
    var pulls = List.filled(dish_count, Complex { re: 0.0, im: 0.0 })
    var stiffnesses = List.filled(dish_count, 0.0)
    for link in links {
      seen = multiply(link.predicted, mirror(gains[link.other]))
      pull = scale(multiply(link.measured, mirror(seen)), weights[link.other])
      pulls[link.dish] = add(pulls[link.dish], pull)
      stiffnesses[link.dish] += square(seen) * weights[link.other]
    }

    var has_moved = false
    for dish, edit gain in gains {
      if stiffnesses[dish] == 0.0 { continue }
      best = scale(pulls[dish], 1.0 / stiffnesses[dish])
      if distance(best, gain) * weights[dish].sqrt() * F64(round) > options.tolerance {
        has_moved = true
      }

      gain = scale(add(gain, best), 0.5)
    }

    if not has_moved { return (gains, true) }
  }

  (gains, false)
}

fn misfit_of(dish: Int, links: [Link], weights: [F64], gains: [Complex]) -> F64 {
  var errors = 0.0, powers = 0.0
  for link in links {
    if link.dish != dish { continue }
    error = distance(link.measured, distort(gains[dish], gains[link.other], link.predicted))
    errors += error * error * weights[link.other]
    powers += square(link.measured) * weights[link.other]
  }

  (errors / powers).sqrt()
}

// The weights with which each dish's measurements hold as much power as its predictions.
fn balanced_weights(links: [Link], dish_count: Size, options: Options) -> (List<F64>, Bool) {
  var weights = List.filled(dish_count, 1.0)
  for round in 1..=options.max_rounds {
    var measured = List.filled(dish_count, 0.0), predicted = List.filled(dish_count, 0.0)
    for link in links {
      measured[link.dish] += square(link.measured) * weights[link.dish] * weights[link.other]
      predicted[link.dish] += square(link.predicted)
    }

    var has_moved = false
    for dish, edit weight in weights {
      if predicted[dish] == 0.0 { continue }
      ratio = predicted[dish] / measured[dish]
      if (ratio - 1.0).abs() * F64(round) > options.tolerance { has_moved = true }
      weight *= ratio.sqrt()
    }

    if not has_moved { return (weights, true) }
  }

  (weights, false)
}
