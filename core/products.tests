import random

test "the sum is the same however the sources are shared out" {
  var rng = random.new(1)
  groups = List.filled_by(3, _ => Group {
    u: row_of(_ => 100.0 * rng.normal()),
    v: row_of(_ => 100.0 * rng.normal()),
    w: row_of(_ => 100.0 * rng.normal()),
  })

  sources = List.filled_by(62, _ => Source { l: 0.5 * rng.float(), m: 0.1, flux: rng.normal() })
  whole = sum_in_parts(groups, sources, 1, 0)
  shared = sum_in_parts(groups, sources, each(2, 3, 4), each(0, 7, 62))
  for dish in 0..3 * lanes {
    for other in dish..3 * lanes {
      expected = rows.complex_at(whole.row(dish), dish, other)
      expect rows.complex_at(shared.row(dish), dish, other).minus(expected).amplitude() < 1e-12
    }
  }
}
