// Made-up telescopes and skies, for the tests and the benchmark.

import dishcal { Position, Source }
import random { Rng }

pub const frequency = 1.4e9

fn within(edit rng: Rng, limit: F64) -> F64 { (2.0 * rng.float() - 1.0) * limit }

// Dishes that are spread over 8 km, as MeerKAT's are.
pub fn dishes(edit rng: Rng, count: Size) -> List<Position> {
  List.filled_by(count, _ => Position {
    u: within(edit rng, 4000.0),
    v: within(edit rng, 4000.0),
    w: within(edit rng, 1000.0),
  })
}

// A few bright sources and many faint ones, within about a degree of the center.
pub fn sources(edit rng: Rng, count: Size) -> List<Source> {
  List.filled_by(count, rank => Source {
    l: within(edit rng, 0.015),
    m: within(edit rng, 0.015),
    flux: 10.0 / F64(rank + 1),
  })
}
