// Predicts what each pair of dishes should see.
//
// A pair's phase is the difference of its two dishes' phases. So a sine and a cosine are needed
// only for each dish and source, and the sum over sources for all pairs is then a matrix product.

import math { tau }
import ./complex { Complex }
import ./problem { Problem }

const speed_of_light = 299_792_458.0

// Where sources cancel to less than this share of their total flux, the phase of what's left is
// mostly rounding error.
const faintest_share = 1e-6

// A tile of pairs is `lanes` dishes by `lanes` dishes, and is given `batch` sources at a time.
const lanes = 8
const batch = 32

// Where a dish is, in meters from any origin. The w axis points at the center of the field, and u
// and v point east and north on the sky.
pub data Position { u: F64, v: F64, w: F64 }

// An unresolved source. l and m are its direction cosines along u and v.
pub data Source { l: F64, m: F64, flux: F64 }

// What every pair would measure if the dishes were perfect.
pub type Prediction { pub readonly dish_count: Size, values: List<Complex>, faintest_power: F64 }
  where values.size == dish_count * dish_count

type Row = [F64; lanes]

// A row for each source of a batch, with a lane for each dish of a group.
type Rows = [Row; batch]

// The positions of a group of dishes, in wavelengths.
type Group { u: Row, v: Row, w: Row }

type Batch { l: [F64; batch], m: [F64; batch], n_minus_one: [F64; batch], flux: [F64; batch] }

// The phases at which a batch of sources reaches a group of dishes, as complex numbers.
type Phasors { re: Rows, im: Rows, re_plus_im: Rows }

// The totals for all pairs of one group's dishes with another's.
type Tile { re: [Row; lanes], im: [Row; lanes] }

// Predicts every pair at a frequency in hertz. The pair (first, second) sees the sum, over sources,
// of flux * exp(-2 pi i (u l + v m + w (n - 1))). There (u, v, w) is first's position minus
// second's in wavelengths, and n is sqrt(1 - l^2 - m^2).
pub fn predict(dishes: [Position], sources: [Source], frequency: F64) -> Prediction {
  if not (frequency.is_finite() and frequency > 0.0) { fail Problem.bad_frequency }
  if dishes.find_where(dish => not dish.is_valid()) is some(at) { fail Problem.bad_position(at) }
  if sources.find_where(source => not source.is_valid()) is some(at) { fail Problem.bad_source(at) }

  tiles = sum_sources(grouped(dishes, frequency), sources)
  values = untiled(tiles, dishes.size)
  if values.any(value => not value.power().is_finite()) { fail Problem.out_of_range }
  faintest = sources.sum(source => source.flux.abs() * faintest_share)
  Prediction {
    dish_count: dishes.size,
    values,
    faintest_power: max(faintest * faintest, F64.smallest_normal()),
  }
}

// What one pair should see. Swapping the dishes gives the conjugate.
pub fn Prediction.at(self, first: Int, second: Int) -> Complex {
  require 0 <= first < @dish_count, 0 <= second < @dish_count

  @values[first * @dish_count + second]
}

// Whether the pair should see enough of the sources to tell anything about its dishes.
internal fn Prediction.has_signal(self, first: Int, second: Int) -> Bool {
  require 0 <= first < @dish_count, 0 <= second < @dish_count

  @at(first, second).power() > @faintest_power
}

fn Position.is_valid(self) -> Bool { @u.is_finite() and @v.is_finite() and @w.is_finite() }

fn Source.is_valid(self) -> Bool { @l * @l + @m * @m <= 1.0 and @flux.is_finite() }

// Positions are taken from the first dish, since a distant origin, such as the center of the Earth,
// would use up the phases' digits. Spare lanes sit at that dish, and their totals are never read.
fn grouped(dishes: [Position], frequency: F64) -> List<Group> {
  empty = Group { u: [0.0; lanes], v: [0.0; lanes], w: [0.0; lanes] }
  waves_per_meter = frequency / speed_of_light
  var groups = List.filled(dishes.size.ceil_div(lanes), empty)
  for at, dish in dishes {
    edit group = groups[at / lanes]
    group.u[at % lanes] = (dish.u - dishes[0].u) * waves_per_meter
    group.v[at % lanes] = (dish.v - dishes[0].v) * waves_per_meter
    group.w[at % lanes] = (dish.w - dishes[0].w) * waves_per_meter
  }

  groups
}

// Returns a triangle of tiles, with one for each group against itself and each earlier group.
//
// This mustn't be a `simd fn`. `Tile.add` would then be inlined, and each number of `with_flux`
// spread over a vector before the loop. Those overflow the cache, and a prediction takes twice as
// long.
fn sum_sources(groups: [Group], sources: [Source]) -> List<List<Tile>> {
  empty_tile = Tile { re: [[0.0; lanes]; lanes], im: [[0.0; lanes]; lanes] }
  no_rows = [[0.0; lanes]; batch]
  var tiles = List.filled_by(groups.size, at => List.filled(at + 1, empty_tile))
  var with_flux = Phasors { re: no_rows, im: no_rows, re_plus_im: no_rows }
  var phasors = List.filled(groups.size, with_flux)

  for start in 0..sources.size by batch {
    sky = Batch.of(sources[start..].first_items(batch))
    for first, group in groups {
      find_phasors(group, sky, edit phasors[first], edit with_flux)
      for second, edit tile in tiles[first] { tile.add(with_flux, phasors[second]) }
    }
  }

  tiles
}

// A short batch is filled up with sources that have no flux.
simd fn Batch.of(sources: [Source]) -> Batch {
  require sources.size <= batch

  zeros = [0.0; batch]
  var sky = Batch { l: zeros, m: zeros, n_minus_one: zeros, flux: zeros }
  for at, source in sources {
    offset = source.l * source.l + source.m * source.m
    (sky.l[at], sky.m[at], sky.flux[at]) = (source.l, source.m, source.flux)
    sky.n_minus_one[at] = -offset / (1.0 + (1.0 - offset).sqrt())
  }

  sky
}

simd fn find_phasors(group: Group, sky: Batch, edit phasors: Phasors, edit with_flux: Phasors) {
  for at in 0..batch {
    (l, m, n_minus_one) = (sky.l[at], sky.m[at], sky.n_minus_one[at])
    var re = [0.0; lanes], im = [0.0; lanes]
    for k in 0..lanes {
      turns = group.u[k].mul_add(l, group.v[k].mul_add(m, group.w[k] * n_minus_one))
      (re[k], im[k]) = cosine_and_sine(-turns)
    }

    phasors.set(at, re, im, 1.0)
    with_flux.set(at, re, im, sky.flux[at])
  }
}

inline fn Phasors.set(edit self, at: Int, re: Row, im: Row, factor: F64) {
  require 0 <= at < batch

  for k in 0..lanes { @re[at][k] = re[k] * factor }
  for k in 0..lanes { @im[at][k] = im[k] * factor }
  for k in 0..lanes { @re_plus_im[at][k] = (re[k] + im[k]) * factor }
}

// Takes an angle in turns, and is right to within 1e-12. A quarter of the angle is small enough for
// a short Taylor series, and is then doubled twice, so no lane needs a branch.
inline fn cosine_and_sine(turns: F64) -> (F64, F64) {
  angle = (turns - turns.round_half_even()) * (tau / 4.0)
  square = angle * angle
  var cosine = cosine_series[0], sine = sine_series[0]
  for term in 1..cosine_series.size { cosine = cosine.mul_add(square, cosine_series[term]) }
  for term in 1..sine_series.size { sine = sine.mul_add(square, sine_series[term]) }
  sine *= angle
  for _ in 0..2 {
    (cosine, sine) = ((-2.0 * sine).mul_add(sine, 1.0), 2.0 * sine * cosine)
  }

  (cosine, sine)
}

// The highest power comes first.
const cosine_series = [
  -1.0 / 87_178_291_200.0,
  1.0 / 479_001_600.0,
  -1.0 / 3_628_800.0,
  1.0 / 40_320.0,
  -1.0 / 720.0,
  1.0 / 24.0,
  -1.0 / 2.0,
  1.0,
]

const sine_series = [
  1.0 / 6_227_020_800.0,
  -1.0 / 39_916_800.0,
  1.0 / 362_880.0,
  -1.0 / 5040.0,
  1.0 / 120.0,
  -1.0 / 6.0,
  1.0,
]

// Adds `first` times the conjugate of `second`, by three real products in place of the usual four.
simd fn Tile.add(edit self, first: Phasors, second: Phasors) {
  re_im = product(first.re, second.im)
  im_re = product(first.im, second.re)
  all_four = product(first.re_plus_im, second.re_plus_im)
  for i in 0..lanes {
    for k in 0..lanes { @re[i][k] += all_four[i][k] - re_im[i][k] - im_re[i][k] }
    for k in 0..lanes { @im[i][k] += im_re[i][k] - re_im[i][k] }
  }
}

// For each lane of `first` and each lane of `second`, adds up their products over the batch.
inline fn product(first: Rows, second: Rows) -> [Row; lanes] {
  var totals = [[0.0; lanes]; lanes]
  for at in 0..batch {
    row = second[at]
    for i in 0..lanes {
      factor = first[at][i]
      for k in 0..lanes { totals[i][k] = factor.mul_add(row[k], totals[i][k]) }
    }
  }

  totals
}

// Spreads the triangle over a square, with a row for each first dish.
fn untiled(tiles: [List<Tile>], dish_count: Size) -> List<Complex> {
  var values = List.filled(dish_count * dish_count, Complex { re: 0.0, im: 0.0 })
  for first in 0..dish_count {
    for second in 0..=first {
      tile = tiles[first / lanes][second / lanes]
      re = tile.re[first % lanes][second % lanes]
      im = if first == second { 0.0 } else { tile.im[first % lanes][second % lanes] }
      values[second * dish_count + first] = Complex { re, im: -im }
      values[first * dish_count + second] = Complex { re, im }
    }
  }

  values
}
