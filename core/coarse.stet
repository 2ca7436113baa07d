// The whole dish-by-dish matrix in 32-bit floats, which take half of the room in a vector and in
// the cache. Its products are right to about one part in ten million.

import ./rows { Row, lanes }
import ./sums { Block, Pulls, Sums, Votes, empty_block }

pub type CoarseRow = [F32; lanes]

// A strip is two groups of dishes.
const strip_lanes = 2 * lanes

type StripRow = [F32; strip_lanes]

// A row for each dish of one strip, with a lane for each dish of another.
type Tile = [StripRow; strip_lanes]

const zeros = [F32(0); strip_lanes]

// Each list has every dish's row with the first strip, then with the second, and so on. So a
// product reads it from start to end.
pub type Coarse {
  strip_count: Size,
  cross_re: List<StripRow>,
  cross_im: List<StripRow>,
  predicted_power: List<StripRow>,
  measured_power: List<StripRow>,
}

pub simd fn Coarse.of(exact: Sums) -> Coarse {
  strip_count = exact.group_count.ceil_div(2)
  size = strip_count * strip_count * strip_lanes
  var coarse = Coarse {
    strip_count,
    cross_re: List.filled(size, zeros),
    cross_im: List.filled(size, zeros),
    predicted_power: List.filled(size, zeros),
    measured_power: List.filled(size, zeros),
  }

  for strip in 0..strip_count {
    for dish in strip * strip_lanes..min((strip + 1) * strip_lanes, exact.group_count * lanes) {
      coarse.set_row(dish, exact.row(dish))
    }

    for later in strip..strip_count {
      (from, to) = (later * strip_count + strip, strip * strip_count + later)
      mirror(edit coarse.cross_re, from, to, 1.0)
      mirror(edit coarse.cross_im, from, to, -1.0)
      mirror(edit coarse.predicted_power, from, to, 1.0)
      mirror(edit coarse.measured_power, from, to, 1.0)
    }
  }

  coarse
}

inline fn Coarse.set_row(edit self, dish: Size, blocks: [Block]) {
  group = dish / lanes
  var strip = group / 2, at = 0
  if group % 2 == 1 {
    @set(dish, strip, empty_block, blocks[0])
    (strip, at) = (strip + 1, 1)
  }

  while at + 1 < blocks.size {
    @set(dish, strip, blocks[at], blocks[at + 1])
    (strip, at) = (strip + 1, at + 2)
  }

  if at < blocks.size { @set(dish, strip, blocks[at], empty_block) }
}

inline fn Coarse.set(edit self, dish: Size, strip: Size, low: Block, high: Block) {
  at = strip * @strip_count * strip_lanes + dish
  @cross_re[at] = joined(low.cross_re, high.cross_re)
  @cross_im[at] = joined(low.cross_im, high.cross_im)
  @predicted_power[at] = joined(low.predicted_power, high.predicted_power)
  @measured_power[at] = joined(low.measured_power, high.measured_power)
}

inline fn joined(low: Row, high: Row) -> StripRow {
  var a = [F32(0); lanes], b = [F32(0); lanes], both = [F32(0); strip_lanes]
  for k in 0..lanes { a[k] = F32(low[k]) }
  for k in 0..lanes { b[k] = F32(high[k]) }
  for k in 0..strip_lanes {
    both[k] = if k < lanes { a[k % lanes] } else { b[k % lanes] }
  }

  both
}

// Turns one tile over its diagonal, and adds it to another or to itself.
simd fn mirror(edit all_rows: [StripRow], from: Size, to: Size, sign: F32) {
  var tile: Tile = [zeros; strip_lanes], turned: Tile = [zeros; strip_lanes]
  source = all_rows.chunk(from, strip_lanes)
  for i in 0..strip_lanes { tile[i] = source[i] }
  for i in 0..strip_lanes {
    for k in 0..strip_lanes { turned[i][k] = tile[k][i] }
  }

  edit target = all_rows.chunk(to, strip_lanes)
  for i in 0..strip_lanes {
    for k in 0..strip_lanes { target[i][k] = turned[i][k].mul_add(sign, target[i][k]) }
  }
}

// Leaves the matrix just as if all of the dish's measurements had been flagged.
pub simd fn Coarse.set_aside(edit self, dish: Size) {
  for strip in 0..@strip_count { @set(dish, strip, empty_block, empty_block) }
  (strip, lane, size) = (dish / strip_lanes, dish % strip_lanes, @strip_count * strip_lanes)
  for edit row in @cross_re.chunk(strip, size) { row[lane] = 0.0 }
  for edit row in @cross_im.chunk(strip, size) { row[lane] = 0.0 }
  for edit row in @predicted_power.chunk(strip, size) { row[lane] = 0.0 }
  for edit row in @measured_power.chunk(strip, size) { row[lane] = 0.0 }
}

// The cross terms of one dish's pairs with a group of dishes, as real and imaginary parts.
pub inline fn Coarse.cross_terms(self, dish: Size, group: Size) -> (CoarseRow, CoarseRow) {
  at = group / 2 * @strip_count * strip_lanes + dish
  (half(@cross_re[at], group % 2), half(@cross_im[at], group % 2))
}

// For each dish, adds up its pairs' predicted power times its partners' weights.
pub fn Coarse.weigh_predicted(self, weights: [CoarseRow], edit totals: [CoarseRow]) {
  weigh_powers(@predicted_power, @strip_count, weights, edit totals)
}

pub fn Coarse.weigh_measured(self, weights: [CoarseRow], edit totals: [CoarseRow]) {
  weigh_powers(@measured_power, @strip_count, weights, edit totals)
}

// Two strips at a time share the loads of the weights, and an odd last strip is done twice.
simd fn weigh_powers(
  powers: [StripRow],
  strip_count: Size,
  weights: [CoarseRow],
  edit totals: [CoarseRow],
) {
  size = weights.size * lanes
  for left in 0..strip_count by 2 {
    right = min(left + 1, strip_count - 1)
    on_left = powers[left * strip_count * strip_lanes..][..size]
    on_right = powers[right * strip_count * strip_lanes..][..size]

    // With a single sum for each strip, each addition would wait for the last.
    var a = [zeros; 4], b = [zeros; 4]
    for group, weight in weights {
      for i in 0..lanes {
        add_times(edit a[i % 4], on_left[group * lanes + i], weight[i])
        add_times(edit b[i % 4], on_right[group * lanes + i], weight[i])
      }
    }

    store_totals(edit totals, left, a)
    store_totals(edit totals, right, b)
  }
}

inline fn store_totals(edit totals: [CoarseRow], strip: Size, parts: [StripRow; 4]) {
  sum = plus(plus(parts[0], parts[1]), plus(parts[2], parts[3]))
  totals[2 * strip] = half(sum, 0)
  if 2 * strip + 1 < totals.size { totals[2 * strip + 1] = half(sum, 1) }
}

// Works out the two sides of each dish's least-squares equation. The direction doesn't change them,
// but a product that starts where the last one ended finds much of the matrix still in the cache.
pub simd fn Coarse.weigh_votes(
  self,
  votes: [Votes<F32>],
  edit pulls: [Pulls<F32>],
  is_backward: Bool = false,
) {
  pass_count = @strip_count.ceil_div(2)
  for pass in 0..pass_count {
    left = 2 * (if is_backward { pass_count - 1 - pass } else { pass })
    right = min(left + 1, @strip_count - 1)
    (on_left, on_right) = (@strip(left, votes.size * lanes), @strip(right, votes.size * lanes))
    var a = [zeros; 5], b = [zeros; 5]
    for group, vote in votes {
      for i in 0..lanes {
        on_left.add_vote(edit a, group * lanes + i, vote.re[i], vote.im[i], vote.power[i])
        on_right.add_vote(edit b, group * lanes + i, vote.re[i], vote.im[i], vote.power[i])
      }
    }

    store_pulls(edit pulls, left, a)
    store_pulls(edit pulls, right, b)
  }
}

// Each dish's row with one strip.
type Strip { cross_re: [StripRow], cross_im: [StripRow], predicted_power: [StripRow] }

inline fn Coarse.strip(self, strip: Size, dish_count: Size) -> Strip {
  start = strip * @strip_count * strip_lanes
  Strip {
    cross_re: @cross_re[start..][..dish_count],
    cross_im: @cross_im[start..][..dish_count],
    predicted_power: @predicted_power[start..][..dish_count],
  }
}

inline fn Strip.add_vote(
  self,
  edit parts: [StripRow; 5],
  dish: Size,
  re: F32,
  im: F32,
  power: F32,
) {
  add_times(edit parts[0], @cross_re[dish], re)
  add_times(edit parts[1], @cross_im[dish], im)
  add_times(edit parts[2], @cross_re[dish], im)
  add_times(edit parts[3], @cross_im[dish], re)
  add_times(edit parts[4], @predicted_power[dish], power)
}

// The rows were the voters', so their cross terms are the conjugates of the lanes' own.
inline fn store_pulls(edit pulls: [Pulls<F32>], strip: Size, parts: [StripRow; 5]) {
  re = plus(parts[0], parts[1])
  var im = zeros
  for k in 0..strip_lanes { im[k] = parts[2][k] - parts[3][k] }
  pulls[2 * strip] = Pulls { re: half(re, 0), im: half(im, 0), stiffness: half(parts[4], 0) }
  if 2 * strip + 1 < pulls.size {
    pulls[2 * strip + 1] = Pulls { re: half(re, 1), im: half(im, 1), stiffness: half(parts[4], 1) }
  }
}

inline fn add_times(edit sum: StripRow, row: StripRow, factor: F32) {
  for k in 0..strip_lanes { sum[k] = row[k].mul_add(factor, sum[k]) }
}

inline fn plus(a: StripRow, b: StripRow) -> StripRow {
  var sum = zeros
  for k in 0..strip_lanes { sum[k] = a[k] + b[k] }
  sum
}

inline fn half(row: StripRow, which: Int) -> CoarseRow {
  require 0 <= which <= 1

  var part = [F32(0); lanes]
  for k in 0..lanes { part[k] = row[which * lanes + k] }
  part
}
