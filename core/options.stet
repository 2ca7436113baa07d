// What a caller can choose, and the range of each choice.

import ./fits { Effort }
import ./problem { OptionName, Problem }
import ./rules

pub data Options {
  // The dish whose phase is taken to be zero. It has to exist, even with `choose_reference`.
  reference: Int = 0,

  // A dish is faulty if its misfit is this or more. Noise alone gives a misfit of about the noise's
  // share of a measurement, so set this above that. It can be at most 1.
  max_misfit: F64 = 0.3,

  // Solving stops when each gain is estimated to be within this share of its best value.
  tolerance: F64 = 1e-9,

  // A full array needs about 20 rounds, and a long thin chain of pairs can need many thousands.
  max_rounds: Int = 100_000,

  // A dish with few partners fits whatever it measures, so one with fewer than this is left out.
  // Its partners are the dishes that it shares a usable pair with, unless they're faulty or left
  // out.
  min_partners: Int = 0,

  // A measurement whose residual is larger than this, in the fluxes' units, is set aside as an
  // outlier. About five times the noise of a corrected measurement suits most arrays.
  max_residual: F64 = F64.infinity(),

  // Whether to choose the reference, in place of `reference`. Up to five dishes are tried, starting
  // with those that have the most usable measurements, until one comes out solved.
  choose_reference: Bool = false,
}

internal fn Options.check(self, dish_count: Size) {
  claim if succeeds {
    every name: OptionName { rules.is_in_range(name, self, dish_count) }
  }

  if not (0 <= @reference < dish_count) { fail Problem.bad_option(:reference) }
  if not (0.0 < @max_misfit <= 1.0) { fail Problem.bad_option(:max_misfit) }
  if not (0.0 < @tolerance < 1.0) { fail Problem.bad_option(:tolerance) }
  if @max_rounds < 1 { fail Problem.bad_option(:max_rounds) }
  if @min_partners < 0 { fail Problem.bad_option(:min_partners) }
  if not (@max_residual > 0.0) { fail Problem.bad_option(:max_residual) }
}

internal fn Options.effort(self) -> Effort {
  Effort { tolerance: @tolerance, max_rounds: @max_rounds, max_misfit: @max_misfit }
}
