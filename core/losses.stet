// Finds the dishes that would lose more than a quarter of their measurements as outliers.

import ./blame { Culprit, tie_margin }
import ./consensus { Consensus }
import ./measurement { Measurement }
import ./rules { measurement_count, pairs_among }
import ./sifting_rules { marked }

// How many measurements a dish has, and how many of them are outliers.
internal data Loss { measurements: Size = 0, outliers: Size = 0 }

// How far the dish is over its quarter, in quarters of a measurement.
fn Loss.excess(self) -> Int { 4 * @outliers - @measurements }

internal fn Loss.is_most(self) -> Bool { 2 * @outliers > @measurements }

// Each dish's loss, counting only the pairs that have both of their dishes in the group.
internal fn within(group: [Bool], pairs: [Measurement], is_outlier: [Bool]) -> List<Loss> {
  proved require every pair in pairs { pair.first != pair.second }

  claim are_losses(result, group, pairs, is_outlier)

  var losses = List.filled(group.size, Loss {})
  for at, Measurement { first, second, .. } in pairs {
    invariant are_losses(losses, group, pairs[..at], is_outlier)

    if not (group[first] and group[second]) { continue }
    losses[first].count(is_outlier[at])
    losses[second].count(is_outlier[at])
  }

  losses
}

spec fn are_losses(
  losses: [Loss],
  group: [Bool],
  pairs: [Measurement],
  is_outlier: [Bool],
) -> Bool {
  losses.size == group.size and every dish, loss in losses {
    loss.measurements == measurement_count(dish, pairs_among(pairs, group))
      and loss.outliers
        == measurement_count(dish, pairs_among(marked(pairs, is_outlier, true), group))
  }
}

inline fn Loss.count(edit self, is_outlier: Bool) {
  @measurements += 1
  if is_outlier { @outliers += 1 }
}

// The linked dish that's furthest over its quarter, or none if none is over. Misfits only break a
// tie, since one wild value gives a sound dish the worst of them. The reference, which comes first,
// is spared if another is as far over.
internal fn worst_of(linked: [Size], losses: [Loss], rough: Consensus) -> Culprit? {
  claim match result {
    some(culprit) => linked.has(culprit.dish)
    none => every dish in linked { dish < losses.size and losses[dish].excess() <= 0 }
  }

  excess = try linked.map(dish => losses[dish].excess()).max()
  if excess <= 0 { return none }

  var tied = linked.filter(dish => losses[dish].excess() == excess)
  if tied.size > 1 { tied.retain(dish => dish != linked[0]) }
  culprits =
    tied.map(dish => Culprit { dish, misfit: rough.misfit(dish), linked_count: linked.size })
  worst = culprits.max_by(each => each.misfit) else panic("some dish has the largest excess")
  culprits.min_by(each => (each.misfit < worst.misfit - tie_margin, each.dish))
}
