// Made-up telescopes and skies, for the tests and the benchmark.

import dishcal { Calibration, Complex, Measurement, Options, Position, Prediction, Source, Verdict }
import math { pi }
import random { Rng }
import ./plain { Method }

pub const frequency = 1.4e9

// At this frequency a wavelength is one meter.
pub const meter_waves = 299_792_458.0

fn within(edit rng: Rng, limit: F64) -> F64 { (2.0 * rng.float() - 1.0) * limit }

// Dishes that are spread over 8 km, as MeerKAT's are.
pub fn dishes(edit rng: Rng, count: Size) -> List<Position> {
  List.filled_by(count, _ => Position {
    u: within(edit rng, 4000.0),
    v: within(edit rng, 4000.0),
    w: within(edit rng, 1000.0),
  })
}

// A few bright sources and many faint ones, within about a degree of the center.
pub fn sources(edit rng: Rng, count: Size) -> List<Source> {
  List.filled_by(count, rank => Source {
    l: within(edit rng, 0.015),
    m: within(edit rng, 0.015),
    flux: 10.0 / F64(rank + 1),
  })
}

// What a telescope measured, and the true gains that calibration should find.
pub data Observation {
  dishes: List<Position>,
  sources: List<Source>,
  gains: List<Complex>,
  measurements: List<Measurement>,
  frequency: F64 = frequency,
}

// Makes up the dishes, their gains and the sky, and measures each pair.
pub fn observe(
  edit rng: Rng,
  dish_count: Size,
  source_count: Size = 3,
  noise: F64 = 0.0,
) -> Observation {
  positions = dishes(edit rng, dish_count)
  sky = sources(edit rng, source_count)
  gains =
    List.filled_by(dish_count, _ => plain.polar(within(edit rng, 1.0).exp2(), within(edit rng, pi)))
  var seen = Observation { dishes: positions, sources: sky, gains, measurements: [] }
  seen.measure(edit rng, noise)
  seen
}

// Measures each pair once, afresh. The noise is in the units of flux, and comes before the gains.
pub fn Observation.measure(edit self, edit rng: Rng, noise: F64 = 0.0) {
  @measurements.clear()
  for first in 0..@dishes.size {
    for second in first + 1..@dishes.size {
      clean = @predict_plainly(first, second)
      noisy = plain.add(clean, hiss(edit rng, noise))
      @measurements.push(Measurement {
        first,
        second,
        value: plain.distort(@gains[first], @gains[second], noisy),
      })
    }
  }
}

// Dishes in a row under two sources. Two even dishes or two odd ones should see a flux of `alike`,
// and an even one with an odd one should see `unlike`.
pub fn observe_double(
  edit rng: Rng,
  dish_count: Size,
  alike: F64,
  unlike: F64,
  noise: F64 = 0.0,
) -> Observation {
  (l, wavelength) = (0.01, meter_waves / frequency)
  var seen = observe(edit rng, dish_count)
  for at, edit dish in seen.dishes {
    dish = Position { u: F64(at) * wavelength / (2.0 * l), v: 0.0, w: 0.0 }
  }

  seen.sources = [
    Source { l: 0.0, m: 0.0, flux: (alike + unlike) / 2.0 },
    Source { l, m: 0.0, flux: (alike - unlike) / 2.0 },
  ]

  seen.measure(edit rng, noise)
  seen
}

pub fn hiss(edit rng: Rng, size: F64) -> Complex {
  Complex { re: size * rng.normal(), im: size * rng.normal() }
}

pub fn Observation.flag_where(edit self, matches: fn(Int, Int) -> Bool) {
  for edit measurement in @measurements {
    if matches(measurement.first, measurement.second) { measurement.flags = 1 }
  }
}

// What can go wrong with a dish, beyond what a gain describes.
pub type Fault = only_hiss | loud_hiss | quiet_hiss | drifting_phase

pub fn Observation.break_dish(edit self, edit rng: Rng, dish: Int, fault: Fault) {
  for edit measurement in @measurements {
    if measurement.first != dish and measurement.second != dish { continue }
    measurement.value = match fault {
      :only_hiss => hiss(edit rng, 5.0)
      :loud_hiss => hiss(edit rng, 1e7)
      :quiet_hiss => hiss(edit rng, 1e-7)
      :drifting_phase => plain.multiply(measurement.value, plain.polar(1.0, within(edit rng, 2.0)))
    }
  }
}

// Adds interference of any phase to one measurement. Like the noise, it comes before the gains.
pub fn Observation.hit(edit self, edit rng: Rng, at: Int, size: F64) {
  edit pair = @measurements[at]
  burst = plain.polar(size, within(edit rng, pi))
  pair.value = plain.add(pair.value, plain.distort(@gains[pair.first], @gains[pair.second], burst))
}

// Hits a share of the measurements, with sizes that are spread evenly in their logarithm, and
// returns their places.
pub fn Observation.interfere(
  edit self,
  edit rng: Rng,
  share: F64,
  least: F64,
  most: F64,
) -> List<Int> {
  var places = List<Int>()
  for at in 0..@measurements.size {
    if not rng.chance(share) { continue }
    size = least * (most / least).pow(rng.float())
    @hit(edit rng, at, size)
    places.push(at)
  }

  places
}

// An array for either solver with a little of every trouble, and options for it. The limit may be
// too low for the noise, or so high that only misfits show the faults.
pub fn observe_through_interference(edit rng: Rng) -> (Observation, Options) {
  var seen = observe(edit rng, rng.between(3, 24), rng.between(1, 4), noise: 0.14)
  for _ in 0..rng.below(10) {
    Measurement { first, second, value, .. } = seen.measurements[rng.below(seen.measurements.size)]
    again =
      plain.add(value, plain.distort(seen.gains[first], seen.gains[second], hiss(edit rng, 0.1)))
    seen.measurements.push(Measurement { first: second, second: first, value: plain.mirror(again) })
  }

  flagged_share = 0.7 * rng.float().powi(2)
  seen.flag_where((_, _) => rng.chance(flagged_share))
  for _ in 0..rng.below(3) {
    seen.break_dish(edit rng, rng.below(seen.dishes.size), Fault.all[rng.below(Fault.all.size)])
  }

  _ = seen.interfere(edit rng, 0.1 * rng.float(), 0.5, [3.0, 1e6][rng.below(2)])
  options = Options {
    reference: rng.below(seen.dishes.size),
    max_rounds: 1000,
    min_partners: rng.below(6),
    max_residual: [0.35, 0.5, 1.0, 1.0, 3.0, 20.0][rng.below(6)],
  }

  (seen, options)
}

pub fn Observation.prediction(self) -> Prediction { dishcal.predict(@dishes, @sources, @frequency) }

// What the plain version says that a pair should see.
pub fn Observation.predict_plainly(self, first: Int, second: Int) -> Complex {
  plain.predict(@dishes[first], @dishes[second], @sources, @frequency)
}

pub fn Observation.calibrate(self, options: Options = Options {}) -> Calibration {
  dishcal.calibrate(@prediction(), @measurements, options)
}

pub fn Observation.calibrate_plainly(
  self,
  options: Options = Options {},
  method: Method = :in_turn,
) -> List<Verdict> {
  @plain_answer(options, method).verdicts
}

fn Observation.plain_answer(self, options: Options, method: Method) -> plain.Answer {
  plain.calibrate(@dishes, @sources, @frequency, @measurements, options, method)
}

// Whether both versions reach the same reference, verdicts and outliers, or both fail in the same
// way. StEFCal takes more rounds, so it gets more when it has an answer to match.
pub fn Observation.matches_plain(
  self,
  options: Options = Options {},
  method: Method = :in_turn,
) -> Bool {
  result = @calibrate(options) catch problem {
    _ = @calibrate_plainly(options, method) catch plain_problem { return problem == plain_problem }
    return false
  }

  max_rounds = if method is :stefcal { 30 * options.max_rounds } else { options.max_rounds }
  expected = @plain_answer(Options { ..options, max_rounds }, method)
  agree(result.dishes, expected.verdicts)
    and result.outliers() == expected.outliers
    and result.reference == expected.reference
}

// Whether each solved dish's gain is within some share of its true one.
pub fn Observation.is_recovered(self, verdicts: [Verdict], share: F64, reference: Int = 0) -> Bool {
  turn = plain.polar(1.0, -@gains[reference].im.atan2(@gains[reference].re))
  for dish, verdict in verdicts {
    if verdict is :solved(solution)
        and not is_near(solution.gain, plain.multiply(@gains[dish], turn), share) {
      return false
    }
  }

  true
}

// Whether just these dishes are faulty, and the rest have gains within a share of the true ones.
pub fn is_right(result: Calibration, seen: Observation, share: F64, faulty: [Int] = []) -> Bool {
  result.faulty() == faulty
    and result.unsolved() == []
    and seen.is_recovered(result.dishes, share, result.reference)
}

pub fn is_near(found: Complex, expected: Complex, share: F64) -> Bool {
  plain.distance(found, expected) <= share * plain.square(expected).sqrt()
}

pub fn has_unit_gain(verdict: Verdict) -> Bool {
  verdict is :solved(solution) and is_near(solution.gain, Complex { re: 1.0, im: 0.0 }, 1e-8)
}

// Whether two lists have the same verdict on each dish.
pub fn agree(found: [Verdict], expected: [Verdict], gain_share: F64 = 1e-6) -> Bool {
  if found.size != expected.size { return false }
  for dish, verdict in found {
    if not is_same_verdict(verdict, expected[dish], gain_share) { return false }
  }

  true
}

// Corrections and misfits have to be within the tolerance that README.md states, and gains within
// `gain_share`.
pub fn is_same_verdict(found: Verdict, expected: Verdict, gain_share: F64 = 1e-6) -> Bool {
  match (found, expected) {
    (:solved(a), :solved(b)) => is_near(a.gain, b.gain, gain_share)
      and is_near(a.correction(), plain.divide(Complex { re: 1.0, im: 0.0 }, b.gain), 1e-6)
      and a.misfit.is_near(b.misfit, 1e-6)
    (:faulty(a), :faulty(b)) => a.is_near(b, 1e-6)
    else => found == expected
  }
}
