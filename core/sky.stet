// Predicts what each pair of dishes should see.

import ./baselines
import ./complex { Complex }
import ./problem { Problem }
import ./rows { ComplexRow, Triangle, lanes }
import ./rules

const speed_of_light = 299_792_458.0

// Where sources cancel to less than this share of their total flux, rounding in what's left could
// move a gain by over one part in a million.
const faintest_share = 1e-4

// Where a dish is, in meters from any origin. The w axis points at the center of the field, and u
// and v point east and north on the sky.
pub data Position { u: F64, v: F64, w: F64 }

// An unresolved source. l and m are its direction cosines along u and v.
pub data Source { l: F64, m: F64, flux: F64 }

// What every pair would measure if the dishes were perfect.
pub type Prediction {
  pub readonly dish_count: Size,
  values: Triangle<ComplexRow>,
  internal readonly faintest_power: F64,
} where values.group_count == dish_count.ceil_div(lanes)

// Predicts every pair at a frequency in hertz. The pair (first, second) sees the sum, over sources,
// of flux * exp(-2 pi i (u l + v m + w (n - 1))). There (u, v, w) is first's position minus
// second's in wavelengths, and n is sqrt(1 - l^2 - m^2).
pub fn predict(dishes: [Position], sources: [Source], frequency: F64) -> Prediction {
  claim if succeeds {
    result.dish_count == dishes.size
      and identical(result.faintest_power, rules.faintest_power(sources))
  }

  if not (frequency.is_finite() and frequency > 0.0) { fail Problem.bad_frequency }
  if dishes.find_where(dish => not dish.is_valid()) is some(at) { fail Problem.bad_position(at) }
  if sources.find_where(source => not source.is_valid()) is some(at) { fail Problem.bad_source(at) }

  faintest = sources.sum(source => source.flux.abs() * faintest_share)
  faintest_power = max(faintest * faintest, F64.smallest_normal())
  values = baselines.predict_pairs(dishes, sources, frequency / speed_of_light, faintest_power)
  if not can_all_be_squared(values, dishes.size) { fail Problem.out_of_range }
  Prediction { dish_count: dishes.size, values, faintest_power }
}

// What one pair should see. Swapping the dishes gives the conjugate.
pub fn Prediction.at(self, first: Int, second: Int) -> Complex {
  require 0 <= first < @dish_count, 0 <= second < @dish_count

  claim never panics

  if first <= second { return rows.complex_at(@row(first), first, second) }
  rows.complex_at(@row(second), second, first).conjugate()
}

// What a dish should see with its own group of dishes, and with each later group.
internal inline fn Prediction.row(self, dish: Size) -> [ComplexRow] { @values.row(dish) }

// Whether the pair should see enough of the sources to tell anything about its dishes.
internal fn Prediction.has_signal(self, first: Int, second: Int) -> Bool {
  require 0 <= first < @dish_count, 0 <= second < @dish_count

  @at(first, second).power() > @faintest_power
}

fn Position.is_valid(self) -> Bool { @u.is_finite() and @v.is_finite() and @w.is_finite() }

fn Source.is_valid(self) -> Bool { @l * @l + @m * @m <= 1.0 and @flux.is_finite() }

simd fn can_all_be_squared(values: Triangle<ComplexRow>, dish_count: Size) -> Bool {
  // Zero times a power is zero, unless the power isn't finite.
  var zeros = [0.0; lanes]
  for dish in 0..dish_count {
    for block in values.row(dish) {
      for k in 0..lanes {
        zeros[k] += 0.0 * (block.re[k] * block.re[k] + block.im[k] * block.im[k])
      }
    }
  }

  zeros.all(zero => zero == 0.0)
}
