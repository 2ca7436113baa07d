// Works out the phase at which each source reaches each dish, as a complex number.

import math { tau }
import ./rows { Row, lanes }
import ./sky { Source }

// Sources are taken in threes, which suits the matrix product, and a batch of those at a time,
// which suits the cache.
pub const trios_per_batch = 16
pub const batch_size = 3 * trios_per_batch

pub type TrioCount = Int where 0 <= it <= trios_per_batch

// The positions of a group of dishes, in wavelengths.
pub data Group { u: Row, v: Row, w: Row }

// A source's amplitude is the square root of its flux's size, and both dishes of a pair bring one.
pub type Batch {
  pub readonly trio_count: TrioCount,
  l: [F64; batch_size],
  m: [F64; batch_size],
  n_minus_one: [F64; batch_size],
  amplitude: [F64; batch_size],
}

// A row for each source of a batch, with a lane for each dish of a group.
pub type Panel = [[Row; 3]; trios_per_batch]

pub data Phasors { re: Panel, im: Panel, re_plus_im: Panel }

// The last trio is filled up with sources that have no flux.
pub simd fn Batch.of(sources: [Source]) -> Batch {
  require sources.size <= batch_size

  var l = [0.0; batch_size], m = l, n_minus_one = l, amplitude = l
  for at, source in sources {
    (l[at], m[at], amplitude[at]) = (source.l, source.m, source.flux)
  }

  for at in 0..sources.size {
    offset = l[at] * l[at] + m[at] * m[at]
    n_minus_one[at] = -offset / (1.0 + (1.0 - offset).sqrt())
    amplitude[at] = amplitude[at].abs().sqrt()
  }

  Batch { trio_count: (sources.size + 2) / 3, l, m, n_minus_one, amplitude }
}

pub simd fn Phasors.find(edit self, group: Group, sky: Batch) {
  (u, v, w) = (group.u, group.v, group.w)
  for trio in 0..sky.trio_count {
    for member in 0..3 {
      at = 3 * trio + member
      (l, m, n_minus_one) = (sky.l[at], sky.m[at], sky.n_minus_one[at])
      amplitude = sky.amplitude[at]
      var re = [0.0; lanes], im = [0.0; lanes]
      for k in 0..lanes {
        (re[k], im[k]) = phasor(u[k].mul_add(l, v[k].mul_add(m, w[k] * n_minus_one)), amplitude)
      }

      for k in 0..lanes { @re[trio][member][k] = re[k] }
      for k in 0..lanes { @im[trio][member][k] = im[k] }
      for k in 0..lanes { @re_plus_im[trio][member][k] = re[k] + im[k] }
    }
  }
}

// Returns amplitude * exp(-2 pi i turns).
inline fn phasor(turns: F64, amplitude: F64) -> (F64, F64) {
  (cosine, sine) = cosine_and_sine(-turns)
  (amplitude * cosine, amplitude * sine)
}

// Takes an angle in turns, and is right to within 1e-12. A quarter of the angle is small enough for
// a short Taylor series, and is then doubled twice, so no lane needs a branch.
inline fn cosine_and_sine(turns: F64) -> (F64, F64) {
  angle = (turns - turns.round_half_even()) * (tau / 4.0)
  square = angle * angle
  var cosine = cosine_series[0], sine = sine_series[0]
  for term in 1..cosine_series.size { cosine = cosine.mul_add(square, cosine_series[term]) }
  for term in 1..sine_series.size { sine = sine.mul_add(square, sine_series[term]) }
  sine *= angle
  for _ in 0..2 {
    (cosine, sine) = ((-2.0 * sine).mul_add(sine, 1.0), 2.0 * sine * cosine)
  }

  (cosine, sine)
}

// The highest power comes first.
const cosine_series = [
  -1.0 / 87_178_291_200.0,
  1.0 / 479_001_600.0,
  -1.0 / 3_628_800.0,
  1.0 / 40_320.0,
  -1.0 / 720.0,
  1.0 / 24.0,
  -1.0 / 2.0,
  1.0,
]

const sine_series = [
  1.0 / 6_227_020_800.0,
  -1.0 / 39_916_800.0,
  1.0 / 362_880.0,
  -1.0 / 5040.0,
  1.0 / 120.0,
  -1.0 / 6.0,
  1.0,
]
