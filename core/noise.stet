// Tells the noise of a corrected measurement without a fit, which a broken dish could spoil.
//
// Around a loop of four dishes the gains cancel, so whatever is left is noise.

import ./brightness { rounding_margin }
import ./complex { Complex }
import ./rows { lanes }
import ./sky { Prediction }
import ./sums { Sums, are_paired }

// A broken dish is in up to four of the loops, and they have to be outvoted.
const least_loops = 9

// The root-mean-square noise of the pairs among the kept dishes, or none if they have too few
// loops.
internal fn estimate(exact: Sums, prediction: Prediction, is_kept: [Bool]) -> F64? {
  line = lined_up(exact, prediction, is_kept)
  var errors = List<F64>()
  for end in 4..=line.size {
    if error_around(line[end - 4..end], exact, prediction) is some(error) { errors.push(error) }
  }

  if errors.size < least_loops { return none }

  // The median size of normal noise is this share of its root-mean-square size.
  errors.sorted()[errors.size / 2] / F64(2).ln().sqrt()
}

// The kept dishes, each followed by its brightest partner among the rest. A loop only tells the
// noise if three of its pairs stand above it.
fn lined_up(exact: Sums, prediction: Prediction, is_kept: [Bool]) -> List<Size> {
  var waiting = List<Size>(), line = List<Size>(), next = 0
  for dish, is_in in is_kept {
    if is_in { waiting.push(dish) }
  }

  for _ in 0..waiting.size {
    last = waiting.remove(next)
    line.push(last)
    var most = 0.0
    next = 0
    for at, dish in waiting {
      power = prediction.at(last, dish).power()
      if power > most * rounding_margin and are_paired(exact, last, dish) {
        (next, most) = (at, power)
      }
    }
  }

  line
}

// How much noise each pair would need to explain the loop. This is none if one of the pairs is
// missing, or so wild that the answer overflows.
fn error_around(dishes: [Size], exact: Sums, prediction: Prediction) -> F64? {
  require dishes.size == 4

  one = Complex { re: 1.0, im: 0.0 }
  var product = one, spread = 0.0
  for at, dish in dishes {
    next = dishes[(at + 1) % 4]
    if not are_paired(exact, dish, next) { return none }
    gains = gains_of(dish, next, exact)
    product = product.times(if at % 2 == 1 { gains } else { gains.scaled(1.0 / gains.power()) })
    spread += 1.0 / prediction.at(dish, next).power()
  }

  error = product.minus(one).amplitude() / spread.sqrt()
  if error.is_finite() { error } else { none }
}

// What a pair says that gain[dish] * conjugate(gain[other]) is.
fn gains_of(dish: Size, other: Size, exact: Sums) -> Complex {
  (block, lane) = (exact.block(min(dish, other), max(dish, other)), max(dish, other) % lanes)
  cross = Complex { re: block.cross_re[lane], im: block.cross_im[lane] }
  (if dish < other { cross } else { cross.conjugate() }).scaled(1.0 / block.predicted_power[lane])
}
