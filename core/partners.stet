// Leaves out the dishes that have too few partners for anything to check them.

import ./coarse { Coarse }
import ./sums { Sums }
import ./verdicts { Verdict }

// A dish is kept until it's found faulty or left out.
internal type Roster {
  internal readonly is_kept: List<Bool>,

  // Each dish has at least this many kept partners. A count stops at twice the number that's
  // needed, so a full array costs a few lookups for each dish, and few dishes have to be counted
  // again.
  known_partners: List<Int>,
}

internal fn Roster.new(dish_count: Size) -> Roster {
  Roster { is_kept: List.filled(dish_count, true), known_partners: List.filled(dish_count, 0) }
}

// Takes a dish off the roster, and out of the quick solver's matrix.
internal fn Roster.remove(edit self, dish: Size, edit coarse: Coarse?, exact: Sums) {
  @is_kept[dish] = false
  for other in 0..@is_kept.size {
    if @known_partners[other] > 0 and sums.are_paired(exact, other, dish) {
      @known_partners[other] -= 1
    }
  }

  if edit coarse is some(matrix) { matrix.set_aside(dish) }
}

// Removes dishes until each that's kept has enough kept partners.
internal fn Roster.thin_out(edit self, min_partners: Int, edit coarse: Coarse?, exact: Sums) {
  var is_done = false
  while not is_done {
    is_done = true
    for dish in 0..@is_kept.size {
      if not @is_kept[dish] or @known_partners[dish] >= min_partners { continue }
      @known_partners[dish] = count_partners(dish, @is_kept, exact, min_partners)
      if @known_partners[dish] < min_partners {
        @remove(dish, edit coarse, exact)
        is_done = false
      }
    }
  }
}

// Counts the dish's kept partners, up to twice `min_partners`.
fn count_partners(dish: Size, is_kept: [Bool], exact: Sums, min_partners: Int) -> Int {
  var count = 0
  for other, is_candidate in is_kept {
    if is_candidate and sums.are_paired(exact, dish, other) { count += 1 }
    if count / 2 >= min_partners { break }
  }

  count
}

// The fits only follow chains of kept dishes. This follows the ones that pass through left-out
// dishes too, and changes `:no_chain` to `:too_few_partners` wherever one leads.
internal fn mark_chained(edit verdicts: [Verdict], exact: Sums, reference: Size) {
  if verdicts[reference] is :unsolved(:no_chain) {
    verdicts[reference] = :unsolved(:too_few_partners)
  }

  var to_visit = List<Size>(), unlinked = List<Size>()
  for dish, verdict in verdicts {
    match verdict {
      :faulty(_) => {}
      :unsolved(:no_chain) => unlinked.push(dish)
      else => to_visit.push(dish)
    }
  }

  while to_visit.pop() is some(dish) {
    for other in unlinked {
      if verdicts[other] is :unsolved(:no_chain) and sums.are_paired(exact, dish, other) {
        verdicts[other] = :unsolved(:too_few_partners)
        to_visit.push(other)
      }
    }
  }
}
