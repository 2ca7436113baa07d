// Times the package on two whole observations, as an ordinary caller would run them. Making up the
// measurements stands in for reading them from a correlator, and isn't counted.

import dishcal { Calibration, Complex, Measurement, Prediction, Source }
import math { tau }
import random { Rng }
import ../tests/plain
import ../tests/simulation

const sets_per_frequency = 8
const bright_flux = 10.0
const hissing_dish = 5
const flagged_dish = 17
const drifting_dish = 41

// One bright source, and faint ones within a degree and a half of it along each axis.
fn sky(edit rng: Rng, count: Size) -> List<Source> {
  var sources = List.filled_by(count, _ => Source {
    l: 0.05 * (rng.float() - 0.5),
    m: 0.05 * (rng.float() - 0.5),
    flux: 0.05 * rng.float(),
  })

  sources[0] = Source { l: 0.0, m: 0.0, flux: bright_flux }
  sources
}

// The random numbers for one measurement.
type Draw { noise: Complex, drift: Complex, luck: F64 }

// Fresh random numbers would take longer than calibration does, so each set of measurements starts
// somewhere new in one long list of them.
type Correlator { rng: Rng, gains: List<Complex>, draws: List<Draw> }

fn Correlator.new(take rng: Rng, dish_count: Size) -> Correlator {
  gains = List.filled_by(dish_count, _ => plain.polar(0.5 + 1.5 * rng.float(), tau * rng.float()))
  draws = List.filled_by(dish_count * dish_count / 2 + 4096, _ => Draw {
    noise: simulation.hiss(edit rng, 0.1 * bright_flux * F64(0.5).sqrt()),
    drift: plain.polar(1.0, 4.0 * rng.float() - 2.0),
    luck: rng.float(),
  })

  Correlator { rng, gains, draws }
}

fn Correlator.measure(
  edit self,
  prediction: Prediction,
  flagged_share: F64,
  edit measurements: List<Measurement>,
) {
  start = @rng.below(4096)
  measurements.clear()
  for first, gain in @gains {
    for second in first + 1..@gains.size {
      draw = @draws[start + measurements.size]
      var signal = prediction.at(first, second)
      if first == drifting_dish or second == drifting_dish { signal = signal.times(draw.drift) }
      if first == hissing_dish or second == hissing_dish { signal = signal.scaled(0.0) }
      is_flagged = (draw.luck < flagged_share) | (first == flagged_dish) | (second == flagged_dish)
      value = plain.distort(gain, @gains[second], plain.add(signal, draw.noise))
      measurements.push(Measurement { first, second, value, flags: u32(Int(is_flagged)) })
    }
  }
}

// Totals of all that the caller reads, by which two builds can be compared.
type Tally {
  solved: Int = 0,
  faulty: Int = 0,
  unsolved: Int = 0,
  misfit: F64 = 0.0,
  gain_power: F64 = 0.0,
  value_power: F64 = 0.0,
  residual_power: F64 = 0.0,
}

fn Tally.read(edit self, result: Calibration) {
  for verdict in result.dishes {
    match verdict {
      :solved(solution) => {
        @solved += 1
        @misfit += solution.misfit
        @gain_power += solution.gain.power()
      }
      :faulty(misfit) => {
        @faulty += 1
        @misfit += misfit
      }
      :unsolved(_) => @unsolved += 1
    }
  }

  var value_power = 0.0, residual_power = 0.0
  for measurement in result.measurements {
    if measurement.corrected is some(corrected) {
      value_power += corrected.value.power()
      residual_power += corrected.residual.power()
    }
  }

  @value_power += value_power
  @residual_power += residual_power
}

fn Tally.print(self) {
  misfit = @misfit / F64(@solved + @faulty)
  gain = (@gain_power / F64(@solved)).sqrt()
  residual = (@residual_power / @value_power).sqrt()
  Console.print("{@solved} solved, {@faulty} faulty and {@unsolved} unsolved")
  Console.print(
    "gain {gain.to_fixed(9)}, misfit {misfit.to_fixed(9)}, residual {residual.to_fixed(9)}"
  )
}

fn observe(dish_count: Size, source_count: Size, frequency_count: Size) {
  var rng = random.new(1)
  dishes = simulation.dishes(edit rng, dish_count)
  sources = sky(edit rng, source_count)
  var correlator = Correlator(rng, dish_count), measurements = List<Measurement>()
  var tally = Tally {}, predicting = 0s, calibrating = 0s, reading = 0s

  for channel in 0..frequency_count {
    frequency = 856e6 * (1.0 + F64(channel) / F64(frequency_count - 1))
    prediction = timed(edit predicting, () => dishcal.predict(dishes, sources, frequency))
    for _ in 0..sets_per_frequency {
      correlator.measure(prediction, if channel % 5 == 4 { 0.5 } else { 0.1 }, edit measurements)
      result = timed(edit calibrating, () => dishcal.calibrate(prediction, measurements))
      timed(edit reading, () => tally.read(result))
    }
  }

  tally.print()
  Log.line(
    "{dish_count} dishes: predict {predicting.ms()} ms, calibrate {calibrating.ms()} ms, read {reading.ms()} ms"
  )
}

fn timed<T, E>(edit total: Duration, work: fn() -> T fails E) -> T fails E {
  start = Clock.monotonic()
  answer = work()
  total += Clock.monotonic() - start
  answer
}

// The argument, if there is one, is how many times to run both observations.
fn main() {
  repeats = Env.args().first()?.to_int() else 1
  for _ in 0..repeats {
    observe(64, 1000, 4096)
    observe(197, 10_000, 128)
  }
}
