// Works out each radio dish's gain and phase error from the signals of all dish pairs, and isolates
// the faulty dishes.

pub module

import ./core/complex
import ./core/problem
import ./core/sky

pub type Complex = complex.Complex
pub type Problem = problem.Problem
pub type Position = sky.Position
pub type Source = sky.Source
pub type Prediction = sky.Prediction

// Predicts what every pair of dishes should see of the sources, at a frequency in hertz.
pub fn predict(dishes: [Position], sources: [Source], frequency: F64) -> Prediction fails Problem {
  sky.predict(dishes, sources, frequency)
}
