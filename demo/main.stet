// Makes up an observation by eight dishes, and calibrates it. Dish 5's receiver gives only noise,
// and all of dish 7's measurements are flagged.

import dishcal { Complex, Measurement, Position, Prediction, Source, Verdict }
import random

const sources = [
  Source { l: 0.0, m: 0.0, flux: 15.0 },
  Source { l: 0.004, m: -0.002, flux: 2.5 },
  Source { l: -0.007, m: 0.009, flux: 0.8 },
]

// What calibration should find. Each dish adds 0.1 to the gain and 20 degrees to the phase.
fn true_gain(dish: Int) -> Complex {
  phase = (20.0 * F64(dish)).to_radians()
  Complex { re: phase.cos(), im: phase.sin() }.scaled(1.0 + 0.1 * F64(dish))
}

// A real program would read these from the correlator.
fn measure(prediction: Prediction) -> List<Measurement> {
  var rng = random.new(1), measurements = List<Measurement>()
  for first in 0..prediction.dish_count {
    for second in first + 1..prediction.dish_count {
      noise = Complex { re: rng.normal(), im: rng.normal() }.scaled(0.1)
      signal =
        true_gain(first).times(prediction.at(first, second)).times(true_gain(second).conjugate())
      value = if first == 5 or second == 5 { noise } else { signal.minus(noise) }
      measurements.push(Measurement {
        first,
        second,
        value,
        flags: if second == 7 { 1 } else { 0 },
      })
    }
  }

  measurements
}

fn describe(verdict: Verdict) -> Text {
  match verdict {
    :solved(solution) => {
      (gain, phase) = (solution.gain.amplitude(), solution.gain.phase().to_degrees())
      "gain {gain.to_fixed(2)}, phase {phase.to_fixed(0)} degrees, misfit {solution.misfit.to_fixed(3)}"
    }
    :faulty(misfit) => "faulty, misfit {misfit.to_fixed(3)}"
    :unsolved(:no_chain) => "unsolved, with no chain to the reference"
    :unsolved(:ambiguous) => "unsolved, with too few pairs to tell its gain"
    :unsolved(:too_few_partners) => "unsolved, with too few partners to check it"
  }
}

fn main() {
  dishes = List.filled_by(8, dish => Position {
    u: 37.0 * F64(dish * dish),
    v: -90.0 * F64(dish),
    w: 4.0 * F64(dish),
  })

  prediction = dishcal.predict(dishes, sources, 1.4e9)
  result = dishcal.calibrate(prediction, measure(prediction))

  for dish, verdict in result.dishes { Console.print("dish {dish}: {describe(verdict)}") }

  errors = result.measurements
    .filter_map(each => each.corrected?.residual)
    .map(residual => residual.amplitude())
  Console.print("{errors.size} of {result.measurements.size} measurements were corrected")
  if errors.max() is some(worst) {
    Console.print("the largest remaining error is {worst.to_fixed(2)} Jy")
  }
}
