// The whole dish-by-dish matrix in 32-bit floats, which take half of the room in a vector and in
// the cache. Its products are right to about one part in ten million.

import ./rows { Row, lanes }
import ./sums { Block, Pulls, Sums, Votes, empty_block }

pub type CoarseRow = [F32; lanes]

// A strip is two groups of dishes.
const strip_lanes = 2 * lanes

type StripRow = [F32; strip_lanes]

// A row for each dish of one strip, with a lane for each dish of another.
type Tile = [StripRow; strip_lanes]

const zeros = [F32(0); strip_lanes]

// Each list has every dish's row with the first strip, then with the second, and so on. So a
// product reads it from start to end.
pub type Coarse {
  strip_count: Size,
  cross_re: List<StripRow>,
  cross_im: List<StripRow>,
  predicted_power: List<StripRow>,
  measured_power: List<StripRow>,
}

pub simd fn Coarse.of(exact: Sums) -> Coarse {
  strip_count = exact.group_count.ceil_div(2)
  size = strip_count * strip_count * strip_lanes
  var coarse = Coarse {
    strip_count,
    cross_re: List.filled(size, zeros),
    cross_im: List.filled(size, zeros),
    predicted_power: List.filled(size, zeros),
    measured_power: List.filled(size, zeros),
  }

  for strip in 0..strip_count {
    for dish in strip * strip_lanes..min((strip + 1) * strip_lanes, exact.group_count * lanes) {
      coarse.set_row(dish, exact.row(dish))
    }

    for later in strip..strip_count {
      (from, to) = (later * strip_count + strip, strip * strip_count + later)
      mirror(edit coarse.cross_re, from, to, 1.0)
      mirror(edit coarse.cross_im, from, to, -1.0)
      mirror(edit coarse.predicted_power, from, to, 1.0)
      mirror(edit coarse.measured_power, from, to, 1.0)
    }
  }

  coarse
}

inline fn Coarse.set_row(edit self, dish: Size, blocks: [Block]) {
  group = dish / lanes
  var strip = group / 2, at = 0
  if group % 2 == 1 {
    @set(dish, strip, empty_block, blocks[0])
    (strip, at) = (strip + 1, 1)
  }

  while at + 1 < blocks.size {
    @set(dish, strip, blocks[at], blocks[at + 1])
    (strip, at) = (strip + 1, at + 2)
  }

  if at < blocks.size { @set(dish, strip, blocks[at], empty_block) }
}

inline fn Coarse.set(edit self, dish: Size, strip: Size, low: Block, high: Block) {
  at = strip * @strip_count * strip_lanes + dish
  @cross_re[at] = joined(low.cross_re, high.cross_re)
  @cross_im[at] = joined(low.cross_im, high.cross_im)
  @predicted_power[at] = joined(low.predicted_power, high.predicted_power)
  @measured_power[at] = joined(low.measured_power, high.measured_power)
}

inline fn joined(low: Row, high: Row) -> StripRow {
  var a = [F32(0); lanes], b = [F32(0); lanes], both = zeros
  for k in 0..lanes { a[k] = F32(low[k]) }
  for k in 0..lanes { b[k] = F32(high[k]) }
  for k in 0..strip_lanes {
    both[k] = if k < lanes { a[k % lanes] } else { b[k % lanes] }
  }

  both
}

// Turns one tile over its diagonal, and adds it to another or to itself.
simd fn mirror(edit all_rows: [StripRow], from: Size, to: Size, sign: F32) {
  var tile: Tile = [zeros; strip_lanes], turned: Tile = [zeros; strip_lanes]
  source = all_rows.chunk(from, strip_lanes)
  for i in 0..strip_lanes { tile[i] = source[i] }
  for i in 0..strip_lanes {
    for k in 0..strip_lanes { turned[i][k] = tile[k][i] }
  }

  edit target = all_rows.chunk(to, strip_lanes)
  for i in 0..strip_lanes {
    for k in 0..strip_lanes { target[i][k] = turned[i][k].mul_add(sign, target[i][k]) }
  }
}

// Leaves the matrix just as if all of the dish's measurements had been flagged.
pub simd fn Coarse.set_aside(edit self, dish: Size) {
  for strip in 0..@strip_count { @set(dish, strip, empty_block, empty_block) }
  (strip, lane, size) = (dish / strip_lanes, dish % strip_lanes, @strip_count * strip_lanes)
  for edit row in @cross_re.chunk(strip, size) { row[lane] = 0.0 }
  for edit row in @cross_im.chunk(strip, size) { row[lane] = 0.0 }
  for edit row in @predicted_power.chunk(strip, size) { row[lane] = 0.0 }
  for edit row in @measured_power.chunk(strip, size) { row[lane] = 0.0 }
}

// The cross terms of one dish's pairs with a group of dishes, as real and imaginary parts.
pub inline fn Coarse.cross_terms(self, dish: Size, group: Size) -> (CoarseRow, CoarseRow) {
  at = group / 2 * @strip_count * strip_lanes + dish
  (half(@cross_re[at], group % 2), half(@cross_im[at], group % 2))
}

// For each dish, adds up its pairs' predicted power times its partners' weights.
pub fn Coarse.weigh_predicted(self, weights: [CoarseRow], edit totals: [CoarseRow]) {
  weigh_powers(@predicted_power, @strip_count, weights, edit totals)
}

pub fn Coarse.weigh_measured(self, weights: [CoarseRow], edit totals: [CoarseRow]) {
  weigh_powers(@measured_power, @strip_count, weights, edit totals)
}

simd fn weigh_powers(
  powers: [StripRow],
  strip_count: Size,
  weights: [CoarseRow],
  edit totals: [CoarseRow],
) {
  for strip in 0..strip_count {
    own = powers[strip * strip_count * strip_lanes..][..weights.size * lanes]

    // With a single sum, each addition would wait for the last.
    var parts = [zeros; 4]
    for group, weight in weights {
      for i in 0..lanes {
        add_times(edit parts[i % 4], own[group * lanes + i], weight[i])
      }
    }

    sum = plus(plus(parts[0], parts[1]), plus(parts[2], parts[3]))
    totals[2 * strip] = half(sum, 0)
    if 2 * strip + 1 < totals.size { totals[2 * strip + 1] = half(sum, 1) }
  }
}

// Works out the two sides of each dish's least-squares equation.
pub simd fn Coarse.weigh_votes(self, votes: [Votes<F32>], edit pulls: [Pulls<F32>]) {
  for strip in 0..@strip_count {
    (start, size) = (strip * @strip_count * strip_lanes, votes.size * lanes)
    (cross_re, cross_im) = (@cross_re[start..][..size], @cross_im[start..][..size])
    predicted = @predicted_power[start..][..size]
    var re = [zeros; 4], im = [zeros; 4], stiffness = [zeros; 2]
    for group, vote in votes {
      for i in 0..lanes {
        (at, j) = (group * lanes + i, i % 2)

        // The row is the voter's, so its cross terms are the conjugates of the lanes' own.
        add_times(edit re[j], cross_re[at], vote.re[i])
        add_times(edit im[j], cross_re[at], vote.im[i])
        add_times(edit re[j + 2], cross_im[at], vote.im[i])
        add_times(edit im[j + 2], cross_im[at], vote.re[i])
        add_times(edit stiffness[j], predicted[at], vote.power[i])
      }
    }

    all_re = plus(plus(re[0], re[1]), plus(re[2], re[3]))
    var all_im = plus(im[0], im[1])
    add_times(edit all_im, plus(im[2], im[3]), -1.0)
    all_stiffness = plus(stiffness[0], stiffness[1])
    pulls[2 * strip] = Pulls {
      re: half(all_re, 0),
      im: half(all_im, 0),
      stiffness: half(all_stiffness, 0),
    }

    if 2 * strip + 1 < pulls.size {
      pulls[2 * strip + 1] = Pulls {
        re: half(all_re, 1),
        im: half(all_im, 1),
        stiffness: half(all_stiffness, 1),
      }
    }
  }
}

inline fn add_times(edit sum: StripRow, row: StripRow, factor: F32) {
  for k in 0..strip_lanes { sum[k] = row[k].mul_add(factor, sum[k]) }
}

inline fn plus(a: StripRow, b: StripRow) -> StripRow {
  var sum = zeros
  for k in 0..strip_lanes { sum[k] = a[k] + b[k] }
  sum
}

inline fn half(row: StripRow, which: Int) -> CoarseRow {
  require 0 <= which <= 1

  var part = [F32(0); lanes]
  for k in 0..lanes { part[k] = row[which * lanes + k] }
  part
}
