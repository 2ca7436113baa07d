// Leaves out the dishes that have too few partners for anything to check them.

import ./chain_rules { only_explains_left_out }
import ./chains { has_chain }
import ./measurement { Measurement }
import ./rules { all_have_partners, has_pair, is_part_of, partner_count, sound_pairs }
import ./sums { Sums }
import ./totals { shows_pairs }
import ./verdicts { Verdict }

// A dish is kept until it's found faulty or left out.
internal type Roster {
  internal readonly is_kept: List<Bool>,

  // Each dish has at least this many kept partners. A count stops at twice the number that's
  // needed, so a full array costs a few lookups for each dish, and few dishes have to be counted
  // again.
  known_partners: List<Int>,
  internal readonly usable: ProofOnly<List<Measurement>>,
}
  claim @known_partners.size == @is_kept.size
  claim every dish, known in @known_partners { known <= partner_count(dish, @is_kept, @usable) }
  claim every method {
    identical(@usable, old @usable) and @is_kept.size == (old @is_kept).size
  }

internal fn Roster.new(dish_count: Size, usable: ProofOnly<List<Measurement>>) -> Roster {
  Roster {
    is_kept: List.filled(dish_count, true),
    known_partners: List.filled(dish_count, 0),
    usable,
  }
}

spec fn Roster.kept_count(self) -> Int { @is_kept.count(is_kept => is_kept) }

internal fn Roster.kept_pairs(self, pairs: [Measurement]) -> List<Measurement> {
  proved require every pair in pairs { rules.has_real_dishes(pair, @is_kept.size) }

  claim identical(result, rules.pairs_among(pairs, @is_kept))

  pairs.filter(pair => @is_kept[pair.first] and @is_kept[pair.second])
}

internal fn Roster.remove(edit self, dish: Size, exact: Sums) {
  proved require dish < @is_kept.size, shows_pairs(exact, @usable, @is_kept.size)

  claim every other, is_kept in @is_kept { is_kept == (other != dish and (old @is_kept)[other]) }
  claim if (old @is_kept)[dish] { @kept_count() < (old self).kept_count() }

  @is_kept[dish] = false
  for other in 0..@is_kept.size {
    invariant every done in 0..other {
      @known_partners[done] <= partner_count(done, @is_kept, @usable)
    }

    proof one_dish_is_one_partner(other, dish, old @is_kept, @is_kept, @usable)
    if @known_partners[other] > 0 and sums.are_paired(exact, other, dish) {
      @known_partners[other] -= 1
    }
  }
}

// Removes dishes until each that's kept has enough kept partners.
internal fn Roster.thin_out(edit self, min_partners: Int, exact: Sums) {
  proved require shows_pairs(exact, @usable, @is_kept.size)

  claim all_have_partners(@is_kept, @usable, min_partners)
  claim loses_only_the_thin(old @is_kept, @is_kept, @usable, min_partners)

  var is_done = false
  while not is_done {
    decreases if is_done { 0 } else { @kept_count() + 1 }

    is_done = true
    spec count_before = @kept_count()
    for dish in 0..@is_kept.size {
      invariant @kept_count() <= count_before
      invariant if is_done {
        every done in 0..dish { not @is_kept[done] or @known_partners[done] >= min_partners }
      } else {
        @kept_count() < count_before
      }

      if not @is_kept[dish] or @known_partners[dish] >= min_partners { continue }
      @known_partners[dish] = count_partners(dish, @is_kept, exact, min_partners, @usable)
      if @known_partners[dish] < min_partners {
        proof a_thin_dish_is_in_no_group(dish, @is_kept, @usable, min_partners)
        @remove(dish, exact)
        is_done = false
      }
    }
  }
}

// Counts the dish's kept partners, up to twice `min_partners`.
fn count_partners(
  dish: Size,
  is_kept: [Bool],
  exact: Sums,
  min_partners: Int,
  usable: ProofOnly<List<Measurement>>,
) -> Int {
  proved require dish < is_kept.size, shows_pairs(exact, usable, is_kept.size)

  spec all = partner_count(dish, is_kept, usable)
  claim min(all, min_partners) <= result <= all

  var count = 0
  for other, is_candidate in is_kept {
    invariant count == partner_count(dish, is_kept[..other], usable)

    proof a_start_has_no_more_partners(dish, is_kept, other + 1, usable)
    if is_candidate and sums.are_paired(exact, dish, other) { count += 1 }
    if count / 2 >= min_partners { break }
  }

  count
}

// The fits only follow chains of kept dishes. This follows the ones that pass through left-out
// dishes too, and changes `:no_chain` to `:too_few_partners` wherever one leads.
internal fn explain_left_out(
  edit verdicts: [Verdict],
  exact: Sums,
  reference: Size,
  usable: ProofOnly<List<Measurement>>,
) {
  proved require reference < verdicts.size, shows_pairs(exact, usable, verdicts.size)
  proved require chain_rules.skips_faulty_dishes(verdicts, usable, reference)

  claim only_explains_left_out(old verdicts, verdicts, usable, reference)
  claim chain_rules.follows_every_chain(verdicts, usable, reference)

  if verdicts[reference] is :unsolved(:no_chain) {
    verdicts[reference] = :unsolved(:too_few_partners)
  }

  var to_visit = List<Size>(), unlinked = List<Size>()
  for dish, verdict in verdicts {
    invariant every done in to_visit { done < dish and is_chained(verdicts[done]) }
    invariant every done in unlinked { done < dish }
    invariant every done in 0..dish {
      if is_chained(verdicts[done]) { to_visit.has(done) }
    }

    invariant every done in 0..dish {
      if verdicts[done] is :unsolved(:no_chain) { unlinked.has(done) }
    }

    match verdict {
      :faulty(_) => {}
      :unsolved(:no_chain) => unlinked.push(dish)
      else => to_visit.push(dish)
    }
  }

  while not to_visit.is_empty() {
    decreases visits_left(verdicts, to_visit)
    invariant only_explains_left_out(old verdicts, verdicts, usable, reference)
    invariant verdicts[reference] is not :unsolved(:no_chain)
    invariant are_sorted_out(verdicts, to_visit, unlinked)
    invariant every done in 0..verdicts.size {
      to_visit.has(done) or passes_on_its_chain(done, verdicts, usable)
    }

    spec left_before = visits_left(verdicts, to_visit)
    dish = to_visit.pop() else break
    prove has_chain(dish, sound_pairs(usable, old verdicts), reference)
    for at, other in unlinked {
      invariant visits_left(verdicts, to_visit) < left_before
      invariant every done in 0..verdicts.size {
        done == dish or to_visit.has(done) or passes_on_its_chain(done, verdicts, usable)
      }

      invariant every done in unlinked[..at] {
        verdicts[done] is not :unsolved(:no_chain) or not has_pair(usable, dish, done)
      }

      // The sums have a pair in the row of its earlier dish.
      prove totals.has_power(exact, min(dish, other), max(dish, other))
        == has_pair(usable, dish, other)
      if verdicts[other] is :unsolved(:no_chain) and sums.are_paired(exact, dish, other) {
        // The other dish has a chain by way of this one.
        proof chains.a_pair_extends_a_chain(
          dish,
          other,
          sound_pairs(usable, old verdicts),
          reference,
        )
        verdicts[other] = :unsolved(:too_few_partners)
        to_visit.push(other)
      }
    }
  }
}

spec fn visits_left(verdicts: [Verdict], to_visit: [Size]) -> Int {
  to_visit.size + verdicts.count(verdict => verdict is :unsolved(:no_chain))
}

spec fn is_chained(verdict: Verdict) -> Bool { not (verdict is :faulty(_) | :unsolved(:no_chain)) }

// Only dishes with a chain are to be visited, and `unlinked` has all that are still without one.
spec fn are_sorted_out(verdicts: [Verdict], to_visit: [Size], unlinked: [Size]) -> Bool {
  (every dish in to_visit { dish < verdicts.size and is_chained(verdicts[dish]) })
    and (every dish in unlinked { dish < verdicts.size })
    and every dish, verdict in verdicts {
      verdict is not :unsolved(:no_chain) or unlinked.has(dish)
    }
}

spec fn passes_on_its_chain(dish: Int, verdicts: [Verdict], pairs: [Measurement]) -> Bool {
  require 0 <= dish < verdicts.size

  not is_chained(verdicts[dish]) or every other, verdict in verdicts {
    verdict is not :unsolved(:no_chain) or not has_pair(pairs, dish, other)
  }
}

// Whether `kept` still has each part of `before` whose members are enough partners for each other.
internal spec fn loses_only_the_thin(
  before: [Bool],
  kept: [Bool],
  pairs: [Measurement],
  min_partners: Int,
) -> Bool {
  is_part_of(kept, before) and every group: List<Bool> {
    if is_part_of(group, before) and all_have_partners(group, pairs, min_partners) {
      is_part_of(group, kept)
    }
  }
}

proof fn a_thin_dish_is_in_no_group(
  dish: Size,
  kept: [Bool],
  pairs: [Measurement],
  min_partners: Int,
) {
  require dish < kept.size, partner_count(dish, kept, pairs) < min_partners

  claim every group: List<Bool> {
    if is_part_of(group, kept) and all_have_partners(group, pairs, min_partners) { not group[dish] }
  } by {
    // It has no more partners in a part of `kept` than in the whole.
    counts_grow(dish, group, kept, pairs)
  }
}

internal proof fn counts_grow(dish: Int, fewer: [Bool], more: [Bool], pairs: [Measurement]) {
  require fewer.size == more.size
  require every other, is_member in fewer {
    if is_member and has_pair(pairs, dish, other) { more[other] }
  }

  claim partner_count(dish, fewer, pairs) <= partner_count(dish, more, pairs)

  if fewer.size > 0 {
    counts_grow(dish, fewer[..fewer.size - 1], more[..more.size - 1], pairs)
  }
}

proof fn one_dish_is_one_partner(
  dish: Int,
  lost: Size,
  before: [Bool],
  kept: [Bool],
  pairs: [Measurement],
) {
  require kept.size == before.size
  require every other, is_kept in kept { other == lost or is_kept == before[other] }

  spec loss = if lost < kept.size and has_pair(pairs, dish, lost) { 1 } else { 0 }
  claim partner_count(dish, kept, pairs) >= partner_count(dish, before, pairs) - loss

  if kept.size > 0 {
    one_dish_is_one_partner(dish, lost, before[..before.size - 1], kept[..kept.size - 1], pairs)
  }
}

proof fn a_start_has_no_more_partners(dish: Int, group: [Bool], end: Int, pairs: [Measurement]) {
  require 0 <= end <= group.size

  claim partner_count(dish, group[..end], pairs) <= partner_count(dish, group, pairs)

  if end < group.size {
    a_start_has_no_more_partners(dish, group[..group.size - 1], end, pairs)
  }
}
