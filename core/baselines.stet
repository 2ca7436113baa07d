// Chooses the origin from which each pair's phases are taken.
//
// A pair's phase is the difference of its two dishes' phases. So a sine and a cosine are needed
// only for each dish and source, and the sum over sources for all pairs is then a matrix product.
// But a distant origin uses up the phases' digits, and no one origin need be near all the pairs. So
// the product starts from the middle of the array, and any pair that's too far from there is worked
// out again from its own baseline.

import ./phasors { Group }
import ./products
import ./rows { ComplexRow, Triangle, lanes }
import ./sky { Position, Source }

// Rounding a phase of this many turns costs a prediction about 1e-11 of the total flux.
const harmless_turns = 1e4

// An offset that overflowed would fail the call for all the dishes. One of this many wavelengths
// has long since lost its phase to rounding, so nothing more is lost by stopping there.
const longest_offset = 1e300

// From one position to another, in wavelengths.
type Offset { u: F64, v: F64, w: F64 }

pub fn predict_pairs(
  dishes: [Position],
  sources: [Source],
  waves_per_meter: F64,
  faintest_power: F64,
) -> Triangle<ComplexRow> {
  middle = middle_of(dishes)
  offsets = dishes.map(dish => Offset.between(middle, dish, waves_per_meter))
  var values = products.sum_sources(grouped(offsets), sources)

  spread = Spread.of(sources)
  turns = offsets.map(offset => spread.turns_over(offset))
  for first, dish in dishes {
    if turns[first] <= harmless_turns { continue }
    var seconds = List<Size>(), baselines = List<Offset>()
    for second in first + 1..dishes.size {
      baseline = Offset.between(dishes[second], dish, waves_per_meter)
      power = rows.complex_at(values.row(first), first, second).power()
      if turns[first] > harmless_lengths(power, faintest_power) * spread.turns_over(baseline) {
        seconds.push(second)
        baselines.push(baseline)
      }
    }

    if seconds.is_empty() { continue }
    totals = phasors.sum_fluxes(grouped(baselines), sources)
    for at, second in seconds {
      edit block = values.block(first, second)
      block.re[second % lanes] = totals[at / lanes].re[at % lanes]
      block.im[second % lanes] = totals[at / lanes].im[at % lanes]
    }
  }

  values
}

// How many of its own lengths a pair may be from the middle. The faintest pairs have no digits to
// spare. Bright ones have, so that a large array under a wide sky seldom needs a pair done again.
fn harmless_lengths(power: F64, faintest_power: F64) -> F64 {
  (2.0 * (power / faintest_power).sqrt()).clamp(2.0, 64.0)
}

// With the median, a few stray dishes don't slow down the pairs of all the others.
fn middle_of(dishes: [Position]) -> Position {
  if dishes.is_empty() { return Position { u: 0.0, v: 0.0, w: 0.0 } }
  Position {
    u: median(dishes.map(dish => dish.u)),
    v: median(dishes.map(dish => dish.v)),
    w: median(dishes.map(dish => dish.w)),
  }
}

fn median(numbers: [F64]) -> F64 { numbers.sorted()[numbers.size / 2] }

fn Offset.between(from: Position, to: Position, waves_per_meter: F64) -> Offset {
  Offset {
    u: ((to.u - from.u) * waves_per_meter).clamp(-longest_offset, longest_offset),
    v: ((to.v - from.v) * waves_per_meter).clamp(-longest_offset, longest_offset),
    w: ((to.w - from.w) * waves_per_meter).clamp(-longest_offset, longest_offset),
  }
}

// Spare lanes sit at the origin, and their totals are never read.
fn grouped(offsets: [Offset]) -> List<Group> {
  empty = Group { u: [0.0; lanes], v: [0.0; lanes], w: [0.0; lanes] }
  var groups = List.filled(offsets.size.ceil_div(lanes), empty)
  for at, Offset { u, v, w } in offsets {
    edit group = groups[at / lanes]
    (group.u[at % lanes], group.v[at % lanes], group.w[at % lanes]) = (u, v, w)
  }

  groups
}

// The mean sizes of the sources' l, m and n - 1, weighted by the sizes of their fluxes.
type Spread { l: F64 = 0.0, m: F64 = 0.0, n_minus_one: F64 = 0.0 }

fn Spread.of(sources: [Source]) -> Spread {
  var l = 0.0, m = 0.0, n_minus_one = 0.0, total = 0.0
  for source in sources {
    weight = source.flux.abs()
    l += weight * source.l.abs()
    m += weight * source.m.abs()

    // This is at most twice too large, and saves a square root.
    n_minus_one += weight * (source.l * source.l + source.m * source.m)
    total += weight
  }

  if total == 0.0 { return Spread {} }
  Spread { l: l / total, m: m / total, n_minus_one: n_minus_one / total }
}

// How large the phases get along an offset, which is what their rounding grows with.
fn Spread.turns_over(self, offset: Offset) -> F64 {
  offset.u.abs() * @l + offset.v.abs() * @m + offset.w.abs() * @n_minus_one
}
