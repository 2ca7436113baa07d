// Scales the pairs so that each has the same say, for a fit that's only used to judge the dishes.
//
// In the ordinary fit, a pair's say is its predicted power. Under an extended source, a broken dish
// can then hide behind one bright pair, which any gain explains. And a dead dish gets the weight
// that its bright pairs call for, with which its noise drowns its partners' faint ones.

import ./brightness { contrast, rounding_margin }
import ./noise
import ./rows { Row, Triangle, lanes, row_of, total }
import ./sky { Prediction }
import ./sums { Block, Sums, empty_block }

// A pair has a full say if it should see this many times the noise. That leaves room for sound
// dishes that are a few times noisier than the rest.
const clearance = 20.0

const zeros = [0.0; lanes]

// The usable pairs among the kept dishes. `presence` is 1 for those dishes, and 0 for the others.
type Pairs { exact: read Sums, prediction: read Prediction, presence: List<Row> }

// The leveled sums of the pairs among the kept dishes. This is none if those pairs are even enough
// already, or too few to tell the noise by.
internal fn level(exact: Sums, prediction: Prediction, is_kept: [Bool]) -> Sums? {
  var presence = List.filled(exact.group_count, zeros)
  for dish, is_in in is_kept {
    if is_in { presence[dish / lanes][dish % lanes] = 1.0 }
  }

  pairs = Pairs { exact, prediction, presence }
  if not pairs.are_uneven() { return none }
  clear = clearance * (try noise.estimate(exact, prediction, is_kept))
  pairs.leveled(pairs.full_powers(clear * clear))
}

// Visits each block of a dish's row, with its group and the power that each of its pairs should
// see. That's for one copy of the pair, and is zero unless it's one of these pairs.
inline fn Pairs.visit(self, dish: Size, action: fn(Size, Row)) {
  own = dish / lanes
  if @presence[own][dish % lanes] == 0.0 { return }
  (predicted, presence) = (@prediction.row(dish), @presence[own..])
  for at, block in @exact.row(dish) {
    (re, im, present) = (predicted[at].re, predicted[at].im, presence[at])
    power = row_of(k => (re[k] * re[k] + im[k] * im[k]) * present[k])
    action(own + at, row_of(k => if block.predicted_power[k] > 0.0 { power[k] } else { 0.0 }))
  }
}

// Whether most of some dish's pairs are faint beside the brightest of all.
simd fn Pairs.are_uneven(self) -> Bool {
  var most = zeros, least = [F64.infinity(); lanes]
  for dish in 0..@prediction.dish_count {
    @visit(dish, (_, power) => {
      counted = row_of(k => if power[k] > 0.0 { power[k] } else { F64.infinity() })
      most = row_of(k => if power[k] > most[k] { power[k] } else { most[k] })
      least = row_of(k => if counted[k] < least[k] { counted[k] } else { least[k] })
    })
  }

  faint = largest(most) / (contrast * contrast * rounding_margin)
  least.any(power => power < faint) and @has_dish_mostly_under(faint)
}

simd fn Pairs.has_dish_mostly_under(self, faint: F64) -> Bool {
  // How many more of each dish's pairs with earlier dishes are faint than aren't.
  var leads = List.filled(@presence.size, zeros)
  for dish in 0..@prediction.dish_count {
    var own = zeros
    @visit(dish, (group, power) => {
      counted = row_of(k => if power[k] > 0.0 { 1.0 } else { 0.0 })
      vote = row_of(k => if power[k] < faint { counted[k] } else { -1.0 })
      own = row_of(k => own[k] + vote[k])
      leads[group] = row_of(k => leads[group][k] + vote[k])
    })

    if leads[dish / lanes][dish % lanes] + total(own) > 0.0 { return true }
  }

  false
}

// For each dish, the power from which its pairs have a full say. Its brightest always has, or a
// dead partner could still drown it.
simd fn Pairs.full_powers(self, clear_power: F64) -> List<Row> {
  var peaks = List.filled(@presence.size, zeros)
  for dish in 0..@prediction.dish_count {
    var own = [peaks[dish / lanes][dish % lanes]; lanes]
    @visit(dish, (group, power) => {
      own = row_of(k => max(own[k], power[k]))
      peaks[group] = row_of(k => max(peaks[group][k], power[k]))
    })

    peaks[dish / lanes][dish % lanes] = largest(own)
  }

  // Without noise, every usable pair has a full say.
  peaks.map(peak => row_of(k => max(min(peak[k], clear_power), @prediction.faintest_power)))
}

// Pairs with a full say are turned down to the faintest usable power, so nothing overflows. Another
// pair's say is the square of its share of the full power, which keeps many noisy pairs from adding
// up.
simd fn Pairs.leveled(self, full_powers: [Row]) -> Sums {
  var leveled = Triangle.filled(@exact.group_count, empty_block)
  for dish in 0..@prediction.dish_count {
    own = full_powers[dish / lanes][dish % lanes]
    @visit(dish, (group, power) => {
      full = row_of(k => min(own, full_powers[group][k]))
      share = row_of(k => min(power[k] / full[k], 1.0))
      factor = row_of(k => share[k] * (@prediction.faintest_power / max(power[k], full[k])))
      block = @exact.block(dish, group * lanes)
      leveled.block(dish, group * lanes) = Block {
        cross_re: scaled(block.cross_re, factor),
        cross_im: scaled(block.cross_im, factor),
        predicted_power: scaled(block.predicted_power, factor),
        measured_power: scaled(block.measured_power, factor),
      }
    })
  }

  leveled
}

// A factor of zero cancels even a total that has overflowed.
inline fn scaled(totals: Row, factor: Row) -> Row {
  row_of(k => if factor[k] == 0.0 { 0.0 } else { totals[k] * factor[k] })
}

inline fn largest(row: Row) -> F64 { row.max() else panic("a row has lanes") }
