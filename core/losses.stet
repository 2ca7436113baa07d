// Finds the dishes that would lose more than a quarter of their measurements as outliers.

import ./blame { Culprit, tie_margin }
import ./consensus { Consensus }
import ./measurement { Measurement }
import ./rules { measurement_count, pairs_among }
import ./sifting_rules { marked }
import ./verdicts { Verdict }

// The pairs, the dishes that a fit of all of them takes in, and those dishes' rough gains. The
// reference comes first in `linked`.
internal type LossCheck {
  pairs: [Measurement],
  linked: [Size],
  is_linked: List<Bool>,
  rough: read Consensus,
}
  claim every pair in @pairs { pair.first != pair.second }

internal fn LossCheck.new(
  pairs: [Measurement],
  linked: [Size],
  rough: Consensus,
  dish_count: Size,
) -> LossCheck {
  proved require every pair in pairs { pair.first != pair.second }

  var is_linked = List.filled(dish_count, false)
  for dish in linked { is_linked[dish] = true }
  LossCheck { pairs, linked, is_linked, rough }
}

// The dish that's furthest over its quarter, if it would lose most of its measurements. No fit
// could save it, and it would only slow them.
internal fn LossCheck.beyond_saving(self, is_outlier: [Bool]) -> Culprit? {
  claim if result is some(culprit) { @linked.has(culprit.dish) }

  losses = @among_linked(is_outlier)
  worst = try furthest_over(@linked, losses, @rough)
  if losses[worst.dish].is_most() { worst } else { none }
}

// Takes the culprit of a fit that lacked the outliers. A faulty dish has none, so its misfit has to
// count what that fit left out, and so does the number of linked dishes.
internal fn LossCheck.with_outliers_counted(self, culprit: Culprit, is_outlier: [Bool]) -> Culprit {
  Culprit { dish, misfit, .. } = culprit
  has_lost_any = @among_linked(is_outlier)[dish].outliers > 0
  whole_misfit = if has_lost_any { max(misfit, @rough.misfit(dish)) } else { misfit }
  Culprit { dish, misfit: whole_misfit, linked_count: @linked.size }
}

// The dish that's furthest over its quarter under these verdicts. A solved dish counts only its
// pairs with solved dishes, and another can't escape by having lost so much that it's unsolved.
internal fn LossCheck.over_its_quarter(self, dishes: [Verdict], is_outlier: [Bool]) -> Culprit? {
  proved require dishes.size == @is_linked.size
  proved require every dish, verdict in dishes { verdict is not :solved(_) or @linked.has(dish) }

  claim match result {
    some(culprit) => @linked.has(culprit.dish)
    none => rules.keep_their_quarters(dishes, marked(@pairs, is_outlier, true), @pairs)
  }

  var losses = @among_linked(is_outlier)
  is_solved = dishes.map(verdict => verdict is :solved(_))
  for dish, loss in within(is_solved, @pairs, is_outlier) {
    if is_solved[dish] { losses[dish] = loss }
  }

  furthest_over(@linked, losses, @rough)
}

fn LossCheck.among_linked(self, is_outlier: [Bool]) -> List<Loss> {
  within(@is_linked, @pairs, is_outlier)
}

// How many measurements a dish has, and how many of them are outliers.
data Loss { measurements: Size = 0, outliers: Size = 0 }

// How far the dish is over its quarter, in quarters of a measurement.
fn Loss.excess(self) -> Int { 4 * @outliers - @measurements }

fn Loss.is_most(self) -> Bool { 2 * @outliers > @measurements }

// Each dish's loss, counting only the pairs that have both of their dishes in the group.
fn within(group: [Bool], pairs: [Measurement], is_outlier: [Bool]) -> List<Loss> {
  proved require every pair in pairs { pair.first != pair.second }

  claim are_losses(result, group, pairs, is_outlier)

  var losses = List.filled(group.size, Loss {})
  for at, Measurement { first, second, .. } in pairs {
    invariant are_losses(losses, group, pairs[..at], is_outlier)

    if not (group[first] and group[second]) { continue }
    losses[first].count(is_outlier[at])
    losses[second].count(is_outlier[at])
  }

  losses
}

spec fn are_losses(
  losses: [Loss],
  group: [Bool],
  pairs: [Measurement],
  is_outlier: [Bool],
) -> Bool {
  losses.size == group.size and every dish, loss in losses {
    loss.measurements == measurement_count(dish, pairs_among(pairs, group))
      and loss.outliers
        == measurement_count(dish, pairs_among(marked(pairs, is_outlier, true), group))
  }
}

inline fn Loss.count(edit self, is_outlier: Bool) {
  @measurements += 1
  if is_outlier { @outliers += 1 }
}

// The linked dish that's furthest over its quarter, or none if none is over. Misfits only break a
// tie, since one wild value gives a sound dish the worst of them. The reference, which comes first,
// is spared if another is as far over.
fn furthest_over(linked: [Size], losses: [Loss], rough: Consensus) -> Culprit? {
  claim match result {
    some(culprit) => linked.has(culprit.dish)
    none => every dish in linked { dish < losses.size and losses[dish].excess() <= 0 }
  }

  excess = try linked.map(dish => losses[dish].excess()).max()
  if excess <= 0 { return none }

  var tied = linked.filter(dish => losses[dish].excess() == excess)
  if tied.size > 1 { tied.retain(dish => dish != linked[0]) }
  culprits =
    tied.map(dish => Culprit { dish, misfit: rough.misfit(dish), linked_count: linked.size })
  worst = culprits.max_by(each => each.misfit) else panic("some dish has the largest excess")
  culprits.min_by(each => (each.misfit < worst.misfit - tie_margin, each.dish))
}
