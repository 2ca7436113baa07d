// Checks the quick solver's word on which dishes are linked to the reference.
//
// That solver tells from rounded totals, and this looks up the pairs themselves. It only follows
// chains of one or two pairs, which is all that the quick solver's arrays need.

import ./chains { are_the_linked, has_chain, has_odd_loop_among }
import ./measurement { Measurement }
import ./reports { SolverReport }
import ./rules { has_pair }
import ./sums { Sums }
import ./totals { shows_pairs }

// The usable pairs among the kept dishes, as the sums show them.
type Links {
  exact: read Sums,
  is_kept: [Bool],
  reference: Size,
  usable: ProofOnly<List<Measurement>>,
}
  claim @reference < @is_kept.size and @is_kept[@reference]
  claim shows_pairs(@exact, @usable, @is_kept.size)

// A report that this turns down may still be right.
internal fn confirms(
  report: SolverReport,
  exact: Sums,
  is_kept: [Bool],
  reference: Size,
  usable: ProofOnly<List<Measurement>>,
) -> Bool {
  proved require reference < is_kept.size, is_kept[reference]
  proved require shows_pairs(exact, usable, is_kept.size)

  claim if result { report.suits(rules.pairs_among(usable, is_kept), reference) }

  links = Links { exact, is_kept, reference, usable }
  match report {
    :culprit(culprit) => links.has_short_chain(culprit.dish)
    :fit(fit) => links.has_triangle() and links.are_all_linked(fit.dishes)
    :ambiguous(_) => false
  }
}

spec fn Links.pairs(self) -> [Measurement] { rules.pairs_among(@usable, @is_kept) }

// Whether each of the dishes has a short chain, and no other dish has any pair.
fn Links.are_all_linked(self, dishes: [Size]) -> Bool {
  claim if result { are_the_linked(dishes, @pairs(), @reference) }

  var is_listed = List.filled(@is_kept.size, false)
  for at, dish in dishes {
    invariant every other, listed in is_listed { listed == dishes[..at].has(other) }
    invariant every done in dishes[..at] { has_chain(done, @pairs(), @reference) }

    if not @has_short_chain(dish) { return false }
    is_listed[dish] = true
  }

  for dish, listed in is_listed {
    if not listed and not @is_alone(dish) { return false }
  }

  is_listed[@reference]
}

inline fn Links.has_short_chain(self, dish: Size) -> Bool {
  require dish < @is_kept.size

  claim if result { has_chain(dish, @pairs(), @reference) }

  dish == @reference or @are_paired(@reference, dish) or @has_go_between(dish)
}

// Whether the reference is in a loop of three pairs.
fn Links.has_triangle(self) -> Bool {
  claim if result {
    every dishes: List<Size> {
      if are_the_linked(dishes, @pairs(), @reference) { has_odd_loop_among(dishes, @pairs()) }
    }
  }

  for dish in 0..@is_kept.size {
    if @are_paired(@reference, dish) and @has_go_between(dish) { return true }
  }

  false
}

// Whether some partner of the reference is one of this dish's too.
fn Links.has_go_between(self, dish: Size) -> Bool {
  require dish < @is_kept.size

  claim if result {
    any other in 0..@is_kept.size {
      has_pair(@pairs(), @reference, other) and has_pair(@pairs(), other, dish)
    }
  }

  for other in 0..@is_kept.size {
    if @are_paired(@reference, other) and @are_paired(other, dish) { return true }
  }

  false
}

fn Links.is_alone(self, dish: Size) -> Bool {
  require dish < @is_kept.size

  claim if result {
    every pair in @pairs() { pair.first != dish and pair.second != dish }
  }

  if not @is_kept[dish] { return true }
  for other in 0..@is_kept.size {
    invariant every done in 0..other { not has_pair(@pairs(), dish, done) }

    if @are_paired(dish, other) { return false }
  }

  prove every pair in @pairs() {
    has_pair(@pairs(), pair.first, pair.second) and has_pair(@pairs(), pair.second, pair.first)
  }

  true
}

inline fn Links.are_paired(self, a: Size, b: Size) -> Bool {
  require a < @is_kept.size, b < @is_kept.size

  claim result == has_pair(@pairs(), a, b)

  sums.are_paired(@exact, a, b) and @is_kept[a] and @is_kept[b]
}
