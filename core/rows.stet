// Dishes are taken in groups, so that one vector holds a number for each dish of a group.

import ./complex { Complex }

pub const lanes = 8

pub type Row = [F64; lanes]

pub type Lane = Int where 0 <= it < lanes

pub inline fn row_of(number_in: fn(Lane) -> F64) -> Row {
  var row = [0.0; lanes]
  for k in 0..lanes { row[k] = number_in(k) }
  row
}

// Adds in halves, so that the additions needn't wait for each other.
pub inline fn total(row: Row) -> F64 {
  ((row[0] + row[4]) + (row[2] + row[6])) + ((row[1] + row[5]) + (row[3] + row[7]))
}

// Adds the total of each row of the square to one lane.
pub inline fn plus_totals(start: Row, square: [Row; lanes]) -> Row {
  var given = [[0.0; lanes]; lanes], turned = [[0.0; lanes]; lanes], sum = start
  for i in 0..lanes { given[i] = square[i] }
  for i in 0..lanes {
    for k in 0..lanes { turned[i][k] = given[k][i] }
  }

  for i in 0..lanes {
    for k in 0..lanes { sum[k] += turned[i][k] }
  }

  sum
}

// A complex number in each lane.
pub data ComplexRow { re: Row, im: Row }

// Half of a dish-by-dish matrix. A block holds one dish's pairs with a group of dishes, and a dish
// has blocks for its own group and each later one.
pub type Triangle<Block: Plain> { pub readonly group_count: Size, pub readonly blocks: List<Block> }
  where blocks.size == lanes * group_count * (group_count + 1) / 2

// The last group's spare lanes get rows too.
pub fn Triangle.filled(group_count: Size, block: Block) -> Triangle<Block> {
  Triangle { group_count, blocks: List.filled(lanes * group_count * (group_count + 1) / 2, block) }
}

// The blocks of one dish, starting with its own group's.
pub inline fn Triangle.row(self, dish: Size) -> edit [Block] {
  group = dish / lanes
  size = @group_count - group
  start = dish * size + lanes / 2 * group * (group + 1)
  @blocks[start..start + size]
}

// The block that holds a pair, which is in the lane `second % lanes`.
pub inline fn Triangle.block(self, first: Size, second: Size) -> edit Block {
  @row(first)[second / lanes - first / lanes]
}

// Where in a Triangle's blocks a pair is.
pub spec fn place_of(group_count: Int, first: Int, second: Int) -> Int {
  group = first / lanes
  first * (group_count - group) + lanes / 2 * group * (group + 1) + second / lanes - group
}

// A pair's number, from the blocks of its earlier dish.
pub inline fn complex_at(row: [ComplexRow], first: Size, second: Size) -> Complex {
  block = row[second / lanes - first / lanes]
  Complex { re: block.re[second % lanes], im: block.im[second % lanes] }
}

pub proof fn places_are_inside(group_count: Int, first: Int, second: Int) {
  require 0 <= first <= second < lanes * group_count

  claim 0 <= place_of(group_count, first, second) < lanes * group_count * (group_count + 1) / 2
}

// The pairs (a, b) and (c, d) share a lane of a block only if they're the same.
pub proof fn places_differ(group_count: Int, a: Int, b: Int, c: Int, d: Int) {
  require 0 <= a <= b < lanes * group_count, 0 <= c <= d < lanes * group_count

  claim if place_of(group_count, a, b) == place_of(group_count, c, d) and b % lanes == d % lanes {
    a == c and b == d
  }

  if a < c { rows_are_in_order(group_count, a, b, c) }
  if c < a { rows_are_in_order(group_count, c, d, a) }
}

proof fn rows_are_in_order(group_count: Int, first: Int, second: Int, later: Int) {
  require 0 <= first <= second < lanes * group_count, first < later < lanes * group_count
  decreases later

  claim place_of(group_count, first, second) < place_of(group_count, later, later)

  // Each row starts where the one before it ends.
  prove place_of(group_count, later, later) == place_of(group_count, later - 1, lanes * group_count)

  if first < later - 1 { rows_are_in_order(group_count, first, second, later - 1) }
}
