// Adds up, over the sources, each dish's phasor times the conjugate of each other dish's.
//
// That takes three real products in place of the usual four, and only one real number is kept for
// each ordered pair. For dishes with the phasors p and q, it's the total of
//
//     half(p, q) = p.im * q.re - (p.re + p.im) * (q.re + q.im) / 2
//
// The real part of p * conjugate(q) is then -half(p, q) - half(q, p), and the imaginary part is
// half(p, q) - half(q, p).

import ./phasors { Batch, Group, Panel, Phasors, TrioCount, batch_size, no_phasors }
import ./rows { ComplexRow, Row, Triangle, lanes, row_of }
import ./sky { Source }

// The pairs of one group's dishes with two groups' dishes. With only one, the processor would wait
// for its loads.
type Tile = [[Row; 2]; lanes]

// The pairs of one couple of groups with another couple.
type Square = [Tile; 2]

// What `add_product` adds too much to half(p, q), for a dish that's p and for one that's q.
type Excess { as_first: Row, as_second: Row }

// For the couples a <= b, the square at (a, b) has half(p, q) for each p of a and q of b. The
// square at (b, a) has half(q, p), in the same layout.
//
// If there's an odd number of groups, the first couple starts with a spare one. The first is where
// that costs least.
type Totals { couple_count: Size, spare_count: Size, squares: List<Square>, excess: List<Excess> }

const no_tile = [[[0.0; lanes]; 2]; lanes]

// A part of the sources is worth a thread from this many pairs times sources, which take about as
// long as a thread does to wake and to hand back its answer.
const least_work = 500_000

// Each part has totals of its own, so more parts would need more memory.
const most_parts = 4

// How the sources are shared out among threads depends only on the input, so the answer is the same
// on any number of cores.
pub fn sum_sources(groups: [Group], sources: [Source]) -> Triangle<ComplexRow> {
  least_sources = least_work / max(lanes * lanes * groups.size * groups.size / 2, 1)
  part_count = (sources.size / max(least_sources, batch_size)).clamp(1, most_parts)

  // The calling thread is awake already, so its part is longer.
  sum_in_parts(groups, sources, part_count, min(least_sources / 2, sources.size))
}

fn sum_in_parts(
  groups: [Group],
  sources: [Source],
  part_count: Size,
  head_start: Size,
) -> Triangle<ComplexRow> {
  require part_count >= 1, head_start <= sources.size

  // These are made here because memory is slow to be reused if another thread frees it.
  nothing = ComplexRow { re: [0.0; lanes], im: [0.0; lanes] }
  var parts = List.filled_by(part_count, _ => Triangle.filled(groups.size, nothing))
  part_size = (sources.size - head_start) / part_count
  parts.parallel_each((at, edit values) => {
    end = sources.size - (part_count - 1 - at) * part_size
    start = if at == 0 { 0 } else { end - part_size }
    add_sources(edit values, groups, sources[start..end])
  })

  var sum = parts.remove(0)
  for values in parts { add_values(edit sum, values) }
  sum
}

fn add_sources(edit values: Triangle<ComplexRow>, groups: [Group], sources: [Source]) {
  // An amplitude has no sign, so negative fluxes are added up apart.
  if sources.any(source => source.flux < 0.0) {
    Totals.of(groups, sources.filter(source => source.flux >= 0.0)).add_to(edit values, 1.0)
    Totals.of(groups, sources.filter(source => source.flux < 0.0)).add_to(edit values, -1.0)
  } else {
    Totals.of(groups, sources).add_to(edit values, 1.0)
  }
}

simd fn add_values(edit sum: Triangle<ComplexRow>, values: Triangle<ComplexRow>) {
  for dish in 0..lanes * sum.group_count {
    more = values.row(dish)
    for at, edit block in sum.row(dish) {
      block.re = row_of(k => block.re[k] + more[at].re[k])
      block.im = row_of(k => block.im[k] + more[at].im[k])
    }
  }
}

// Takes each flux as positive.
fn Totals.of(groups: [Group], sources: [Source]) -> Totals {
  (couple_count, spare_count) = (groups.size.ceil_div(2), groups.size % 2)
  var totals = Totals {
    couple_count,
    spare_count,
    squares: List.filled(couple_count * couple_count, [no_tile; 2]),
    excess: List.filled(groups.size, Excess { as_first: [0.0; lanes], as_second: [0.0; lanes] }),
  }

  var panels = List.filled(2 * couple_count, no_phasors)
  for some_sources in sources.chunks(batch_size) {
    sky = Batch.of(some_sources)
    for at, group in groups {
      edit own = panels[at + spare_count]
      own.find(group, sky)
      totals.excess[at].add(own, sky.trio_count)
    }

    for own in reverse spare_count..panels.size { totals.add_pairs_of(own, panels, sky.trio_count) }
  }

  totals
}

// Adds a batch to the pairs of one group with its own couple and each later one.
simd fn Totals.add_pairs_of(edit self, own: Size, panels: [Phasors], trio_count: TrioCount) {
  (p, own_couple) = (panels[own], own / 2)
  for couple in own_couple..@couple_count {
    (q, r) = (panels[2 * couple], panels[2 * couple + 1])
    var common = no_tile
    add_product(edit common, p.re_plus_im, q.re_plus_im, r.re_plus_im, trio_count)

    edit forward = @squares[own_couple * @couple_count + couple][own % 2]
    add_half(edit forward, common, p.im, q.re, r.re, trio_count)
    if couple != own_couple {
      edit backward = @squares[couple * @couple_count + own_couple][own % 2]
      add_half(edit backward, common, p.re, q.im, r.im, trio_count)
    }
  }
}

inline fn add_half(edit tile: Tile, common: Tile, p: Panel, q: Panel, r: Panel, count: TrioCount) {
  var totals = no_tile
  for i in 0..lanes {
    for j in 0..2 {
      for k in 0..lanes {
        totals[i][j][k] = common[i][j][k].mul_add(-0.5, tile[i][j][k])
      }
    }
  }

  add_product(edit totals, p, q, r, count)
  for i in 0..lanes {
    for j in 0..2 {
      for k in 0..lanes { tile[i][j][k] = totals[i][j][k] }
    }
  }
}

// Adds the products of each lane of p with each lane of q and of r.
//
// Two of a trio's three products are made by Winograd's trick, as (p0 + q1) * (p1 + q0). That keeps
// a processor's adders as busy as its multipliers. It's too large by p0 * p1 + q0 * q1, but each of
// those terms belongs to a single dish, so they're cheap to take off afterward.
inline fn add_product(edit totals: Tile, p: Panel, q: Panel, r: Panel, count: TrioCount) {
  for trio in 0..count {
    (q0, q1, q2) = (q[trio][0], q[trio][1], q[trio][2])
    (r0, r1, r2) = (r[trio][0], r[trio][1], r[trio][2])
    for i in 0..lanes {
      (p0, p1, p2) = (p[trio][0][i], p[trio][1][i], p[trio][2][i])
      for k in 0..lanes {
        totals[i][0][k] = (p0 + q1[k]).mul_add(p1 + q0[k], p2.mul_add(q2[k], totals[i][0][k]))
      }

      for k in 0..lanes {
        totals[i][1][k] = (p0 + r1[k]).mul_add(p1 + r0[k], p2.mul_add(r2[k], totals[i][1][k]))
      }
    }
  }
}

simd fn Excess.add(edit self, own: Phasors, trio_count: TrioCount) {
  var re = [0.0; lanes], im = [0.0; lanes], common = [0.0; lanes]
  for trio in 0..trio_count {
    add_excess(edit re, own.re[trio])
    add_excess(edit im, own.im[trio])
    add_excess(edit common, own.re_plus_im[trio])
  }

  for k in 0..lanes { @as_first[k] += common[k].mul_add(-0.5, im[k]) }
  for k in 0..lanes { @as_second[k] += common[k].mul_add(-0.5, re[k]) }
}

inline fn add_excess(edit total: Row, trio: [Row; 3]) {
  for k in 0..lanes { total[k] = trio[0][k].mul_add(trio[1][k], total[k]) }
}

simd fn Totals.add_to(self, edit values: Triangle<ComplexRow>, sign: F64) {
  for dish in 0..lanes * @excess.size {
    (group, i) = (dish / lanes, dish % lanes)
    for offset, edit block in values.row(dish) {
      (forward, backward) = @halves(group, i, group + offset)
      block.re = row_of(k => block.re[k] - sign * (forward[k] + backward[k]))
      block.im = row_of(k => block.im[k] + sign * (forward[k] - backward[k]))
    }
  }
}

// Returns half(p, q) and half(q, p), for the dish p in lane i of one group and each q of another.
inline fn Totals.halves(self, first_group: Size, i: Size, second_group: Size) -> (Row, Row) {
  (a, b) = (first_group + @spare_count, second_group + @spare_count)
  mirror = @squares[b / 2 * @couple_count + a / 2]
  var forward = @squares[a / 2 * @couple_count + b / 2][a % 2][i][b % 2]
  var backward = mirror[a % 2][i][b % 2]
  if a / 2 == b / 2 {
    for k in 0..lanes { backward[k] = mirror[b % 2][k][a % 2][i] }
  }

  (p, q) = (@excess[first_group], @excess[second_group])
  for k in 0..lanes { forward[k] -= p.as_first[i] + q.as_second[k] }
  for k in 0..lanes { backward[k] -= q.as_first[k] + p.as_second[i] }
  (forward, backward)
}
