// The plain version, which follows the textbook formulas. It shares the package's data types, and
// must call none of its code, not even its complex arithmetic.

import dishcal { Complex, Measurement, Position, Solution, Source, Verdict }
import math { tau }

const most_rounds = 100_000
const tolerance = 1e-11

pub fn polar(amplitude: F64, phase: F64) -> Complex {
  Complex { re: amplitude * phase.cos(), im: amplitude * phase.sin() }
}

pub fn add(a: Complex, b: Complex) -> Complex { Complex { re: a.re + b.re, im: a.im + b.im } }

pub fn multiply(a: Complex, b: Complex) -> Complex {
  Complex { re: a.re * b.re - a.im * b.im, im: a.re * b.im + a.im * b.re }
}

pub fn divide(a: Complex, b: Complex) -> Complex { scale(multiply(a, mirror(b)), 1.0 / square(b)) }

pub fn scale(a: Complex, factor: F64) -> Complex {
  Complex { re: a.re * factor, im: a.im * factor }
}

pub fn mirror(a: Complex) -> Complex { Complex { re: a.re, im: -a.im } }

pub fn square(a: Complex) -> F64 { a.re * a.re + a.im * a.im }

// What a pair measures, given its dishes' gains and what it should see.
pub fn distort(first: Complex, second: Complex, predicted: Complex) -> Complex {
  multiply(multiply(first, predicted), mirror(second))
}

pub fn distance(a: Complex, b: Complex) -> F64 { (a.re - b.re).hypot(a.im - b.im) }

// What one pair should see.
pub fn predict(first: Position, second: Position, sources: [Source], frequency: F64) -> Complex {
  wavelength = 299_792_458.0 / frequency
  (u, v, w) = (first.u - second.u, first.v - second.v, first.w - second.w)
  var total = Complex { re: 0.0, im: 0.0 }
  for source in sources {
    n = (1.0 - (source.l * source.l + source.m * source.m)).sqrt()
    path = u * source.l + v * source.m + w * (n - 1.0)
    total = add(total, polar(source.flux, -tau * path / wavelength))
  }

  total
}

// A usable measurement, from the side of one of its two dishes.
data Link { dish: Int, other: Int, measured: Complex, predicted: Complex }

// Returns none if half of the linked dishes are faulty.
pub fn calibrate(
  dishes: [Position],
  sources: [Source],
  frequency: F64,
  measurements: [Measurement],
  reference: Int = 0,
  max_misfit: F64 = 0.3,
) -> List<Verdict>? {
  var links = usable_links(dishes, sources, frequency, measurements)
  var verdicts = judge(links, dishes.size, reference), faulty = Map<Int, F64>()
  linked_count = verdicts.count(verdict => verdict is not :unsolved(:no_chain))
  loop {
    misfits =
      verdicts.map(verdict => if verdict is :solved(solution) { solution.misfit } else { 0.0 })
    worst = try misfits.find_max_by(misfit => misfit)
    if misfits[worst] < max_misfit {
      for dish, misfit in faulty { verdicts[dish] = :faulty(misfit) }
      return verdicts
    }

    faulty[worst] = misfits[worst]
    if 2 * faulty.size >= linked_count { return none }
    links.retain(link => link.dish != worst and link.other != worst)
    verdicts = judge(links, dishes.size, reference)
  }
}

// Solves every dish that can be solved, however badly it fits.
fn judge(links: [Link], dish_count: Size, reference: Int) -> List<Verdict> {
  walks = walks_from(reference, links)
  linked = List.filled_by(dish_count, dish => walks.has((dish, true)) or walks.has((dish, false)))
  if not walks.has((reference, true)) {
    return linked.map(is_linked => Verdict.unsolved(if is_linked { :ambiguous } else { :no_chain }))
  }

  solutions = solve(links.filter(link => linked[link.dish]), dish_count, reference)
  List.filled_by(dish_count, dish => {
    if linked[dish] { Verdict.solved(solutions[dish]) } else { :unsolved(:no_chain) }
  })
}

fn usable_links(
  dishes: [Position],
  sources: [Source],
  frequency: F64,
  measurements: [Measurement],
) -> List<Link> {
  faintest = 1e-6 * sources.sum(source => source.flux.abs())
  var links = List<Link>()
  for Measurement { first, second, value, flags } in measurements {
    if flags != 0 or first == second or square(value) == 0.0 { continue }
    predicted = predict(dishes[first], dishes[second], sources, frequency)
    if square(predicted).sqrt() <= faintest { continue }
    links.push(Link { dish: first, other: second, measured: value, predicted })
    links.push(Link {
      dish: second,
      other: first,
      measured: mirror(value),
      predicted: mirror(predicted),
    })
  }

  links
}

// Each dish where a walk from the start can end, and whether that walk has an odd number of steps.
fn walks_from(start: Int, links: [Link]) -> Set<(Int, Bool)> {
  var ends = Set.of([(start, false)])
  loop {
    size_before = ends.size
    for link in links {
      for is_odd in [false, true] {
        if ends.has((link.dish, is_odd)) { ends.add((link.other, not is_odd)) }
      }
    }

    if ends.size == size_before { return ends }
  }
}

// StEFCal (Salvini and Wijnholds, 2014): update all the dishes at once, and go half of the way.
// What it returns for a dish that has no links means nothing.
fn solve(links: [Link], dish_count: Size, reference: Int) -> List<Solution> {
  weights = balanced_weights(links, dish_count)
  var gains = weights.map(weight => Complex { re: 1.0 / weight.sqrt(), im: 0.0 })
  for _ in 0..most_rounds {
    var pulls = List.filled(dish_count, Complex { re: 0.0, im: 0.0 })
    var stiffnesses = List.filled(dish_count, 0.0)
    for link in links {
      seen = multiply(link.predicted, mirror(gains[link.other]))
      pull = scale(multiply(link.measured, mirror(seen)), weights[link.other])
      pulls[link.dish] = add(pulls[link.dish], pull)
      stiffnesses[link.dish] += square(seen) * weights[link.other]
    }

    var has_moved = false
    for dish, edit gain in gains {
      if stiffnesses[dish] == 0.0 { continue }
      best = scale(pulls[dish], 1.0 / stiffnesses[dish])
      if distance(best, gain) * weights[dish].sqrt() > tolerance { has_moved = true }
      gain = scale(add(gain, best), 0.5)
    }

    if not has_moved { break }
  }

  var errors = List.filled(dish_count, 0.0), powers = List.filled(dish_count, 0.0)
  for link in links {
    error = distance(link.measured, distort(gains[link.dish], gains[link.other], link.predicted))
    errors[link.dish] += error * error * weights[link.other]
    powers[link.dish] += square(link.measured) * weights[link.other]
  }

  turn = polar(1.0, -gains[reference].im.atan2(gains[reference].re))
  List.filled_by(dish_count, dish => Solution {
    gain: multiply(gains[dish], turn),
    misfit: (errors[dish] / powers[dish]).sqrt(),
  })
}

// The weights with which each dish's measurements hold as much power as its predictions.
fn balanced_weights(links: [Link], dish_count: Size) -> List<F64> {
  var weights = List.filled(dish_count, 1.0)
  for _ in 0..most_rounds {
    var measured = List.filled(dish_count, 0.0), predicted = List.filled(dish_count, 0.0)
    for link in links {
      measured[link.dish] += square(link.measured) * weights[link.dish] * weights[link.other]
      predicted[link.dish] += square(link.predicted)
    }

    var has_moved = false
    for dish, edit weight in weights {
      if predicted[dish] == 0.0 { continue }
      ratio = predicted[dish] / measured[dish]
      if (ratio - 1.0).abs() > tolerance { has_moved = true }
      weight *= ratio.sqrt()
    }

    if not has_moved { break }
  }

  weights
}
