// Works out the phase at which each source reaches each dish, as a complex number.

import ./rows { ComplexRow, Row, lanes, row_of }
import ./sky { Source }

// Sources are taken in threes, which suits the matrix product, and a batch of those at a time,
// which suits the cache.
const trios_per_batch = 16
pub const batch_size = 3 * trios_per_batch

pub type TrioCount = Int where 0 <= it <= trios_per_batch

// The positions of a group of dishes, in wavelengths.
pub data Group { u: Row, v: Row, w: Row }

// A source's amplitude is the square root of its flux's size, and both dishes of a pair bring one.
pub type Batch {
  pub readonly trio_count: TrioCount,
  l: [F64; batch_size],
  m: [F64; batch_size],
  n_minus_one: [F64; batch_size],
  amplitude: [F64; batch_size],
}

// A row for each source of a batch, with a lane for each dish of a group.
pub type Panel = [[Row; 3]; trios_per_batch]

pub data Phasors { re: Panel, im: Panel, re_plus_im: Panel }

const no_panel = [[[0.0; lanes]; 3]; trios_per_batch]
pub const no_phasors = Phasors { re: no_panel, im: no_panel, re_plus_im: no_panel }

// The last trio is filled up with sources that have no flux.
pub simd fn Batch.of(sources: [Source]) -> Batch {
  require sources.size <= batch_size

  var l = [0.0; batch_size], m = l, n_minus_one = l, amplitude = l
  for at, source in sources {
    (l[at], m[at], amplitude[at]) = (source.l, source.m, source.flux)
  }

  for at in 0..sources.size {
    offset = l[at] * l[at] + m[at] * m[at]
    n_minus_one[at] = -offset / (1.0 + (1.0 - offset).sqrt())
    amplitude[at] = amplitude[at].abs().sqrt()
  }

  Batch { trio_count: (sources.size + 2) / 3, l, m, n_minus_one, amplitude }
}

// A phasor is amplitude * exp(-2 pi i turns), and is right to within 3e-13 of its amplitude. A
// quarter of the angle is small enough for a short series, and is then doubled twice, so no lane
// needs a branch.
//
// Each step waits for the one before, so two trios go through the steps side by side.
pub simd fn Phasors.find(edit self, group: Group, sky: Batch) {
  (u, v, w) = (group.u, group.v, group.w)
  for pass in 0..(sky.trio_count + 1) / 2 {
    var angle = [[0.0; lanes]; 6], square = [[0.0; lanes]; 6]
    for j in 0..6 {
      at = 6 * pass + j
      (l, m, n_minus_one) = (sky.l[at], sky.m[at], sky.n_minus_one[at])
      for k in 0..lanes {
        turns = u[k].mul_add(l, v[k].mul_add(m, w[k] * n_minus_one))
        angle[j][k] = turns.round_half_even() - turns
        square[j][k] = angle[j][k] * angle[j][k]
      }
    }

    (sine, cosine) = (sum_series(sine_series, square), sum_series(cosine_series, square))
    for j in 0..6 {
      amplitude = sky.amplitude[6 * pass + j]
      var re = [0.0; lanes], im = [0.0; lanes], re_plus_im = [0.0; lanes]
      for k in 0..lanes {
        (re[k], im[k]) = quadrupled(cosine[j][k], sine[j][k] * angle[j][k], amplitude)
        re_plus_im[k] = re[k] + im[k]
      }

      trio = 2 * pass + j / 3
      (@re[trio][j % 3], @im[trio][j % 3], @re_plus_im[trio][j % 3]) = (re, im, re_plus_im)
    }
  }
}

// For each lane, adds up flux * exp(-2 pi i turns) over the sources.
pub simd fn sum_fluxes(groups: [Group], sources: [Source]) -> List<ComplexRow> {
  var totals = List.filled(groups.size, ComplexRow { re: [0.0; lanes], im: [0.0; lanes] })
  var found = no_phasors
  for some_sources in sources.chunks(batch_size) {
    sky = Batch.of(some_sources)
    for group, edit total in totals {
      found.find(groups[group], sky)
      var re = total.re, im = total.im
      for at, source in some_sources {
        factor = sky.amplitude[at].copysign(source.flux)
        re = row_of(k => found.re[at / 3][at % 3][k].mul_add(factor, re[k]))
        im = row_of(k => found.im[at / 3][at % 3][k].mul_add(factor, im[k]))
      }

      total = ComplexRow { re, im }
    }
  }

  totals
}

// Takes the cosine and the sine of an angle, each times sqrt(2), which saves two multiplications.
// Returns those of four times the angle, each times the amplitude.
inline fn quadrupled(cosine: F64, sine: F64, amplitude: F64) -> (F64, F64) {
  (doubled_cosine, doubled_sine) = ((-sine).mul_add(sine, 1.0), sine * cosine)
  factor = (amplitude + amplitude) * doubled_sine
  ((-factor).mul_add(doubled_sine, amplitude), factor * doubled_cosine)
}

inline fn sum_series(series: [F64; 6], x: [Row; 6]) -> [Row; 6] {
  var sums = [[series[0]; lanes]; 6]
  for term in 1..series.size {
    for j in 0..6 {
      for k in 0..lanes { sums[j][k] = sums[j][k].mul_add(x[j][k], series[term]) }
    }
  }

  sums
}

// The polynomials in x^2 that are nearest, by Remez's method, to sqrt(2) * cos(pi x / 2) and to
// sqrt(2) * sin(pi x / 2) / x, for x from -1/2 to 1/2. The highest power comes first.
const cosine_series = [
  -3.510565035497182e-5, 0.0012998642310057497, -0.029505392714018388, 0.3587428566449466,
  -1.7447160498543677, 1.4142135623726073,
]

const sine_series = [
  -5.024517260823732e-6, 0.0002268778236591864, -0.0066209971557518585, 0.11270239263708505,
  -0.9135311874925155, 2.2214414690791213,
]
