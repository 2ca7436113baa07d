// What the verdicts have to say about chains and partners, and why an inquiry's do. Only claims use
// this.

import ./chains { are_the_linked, has_chain, has_odd_loop_among, splits }
import ./measurement { Measurement }
import ./options { Options }
import ./partners
import ./rules { all_have_partners, is_faulty, is_in, pairs_among, sound_pairs }
import ./verdicts { Verdict }

pub spec fn leaves_islands_unsolved(
  verdicts: [Verdict],
  pairs: [Measurement],
  reference: Int,
) -> Bool {
  every island: List<Int> {
    if chains.is_cut_off(island, pairs, reference) {
      every dish, verdict in verdicts {
        if island.has(dish) { verdict is :unsolved(:no_chain) }
      }
    }
  }
}

// Unless the reference is faulty, it has a chain, and a pair of sound dishes passes a chain on.
pub spec fn follows_every_chain(verdicts: [Verdict], pairs: [Measurement], reference: Int) -> Bool {
  verdicts[reference] is :faulty(_)
    or (verdicts[reference] is not :unsolved(:no_chain) and every pair in pairs {
      verdicts[pair.first] is :faulty(_)
        or verdicts[pair.second] is :faulty(_)
        or (verdicts[pair.first] is :unsolved(:no_chain))
          == (verdicts[pair.second] is :unsolved(:no_chain))
    })
}

// A dish that's only linked to the reference by way of faulty dishes has no chain.
pub spec fn skips_faulty_dishes(verdicts: [Verdict], pairs: [Measurement], reference: Int) -> Bool {
  every dish, verdict in verdicts {
    verdict is :faulty(_) | :unsolved(:no_chain)
      or has_chain(dish, sound_pairs(pairs, verdicts), reference)
  }
}

// The linked dishes are all solved if their pairs have an odd loop, and otherwise all ambiguous.
pub spec fn solves_what_is_determined(verdicts: [Verdict], pairs: [Measurement]) -> Bool {
  if has_odd_loop_among(linked_in(verdicts), pairs) {
    every verdict in verdicts { verdict is not :unsolved(:ambiguous) }
  } else {
    every verdict in verdicts { verdict is not :solved(_) }
  }
}

// The other rules here show that these are the dishes that kept pairs link to the reference.
pub spec fn linked_in(verdicts: [Verdict]) -> [Int] {
  claim every dish, verdict in verdicts {
    result.has(dish) == (verdict is :solved(_) | :unsolved(:ambiguous))
  }

  range_list(0, verdicts.size)
    .filter(dish => verdicts.get(dish) is some(:solved(_) | :unsolved(:ambiguous)))
}

// Whether no member of the group is faulty, and each has enough partners in it.
pub spec fn may_stay(
  group: [Bool],
  verdicts: [Verdict],
  pairs: [Measurement],
  min_partners: Int,
) -> Bool {
  group.size == verdicts.size
    and (every dish, verdict in verdicts { not (group[dish] and verdict is :faulty(_)) })
    and all_have_partners(group, pairs, min_partners)
}

// Leaving out dishes one by one, in any order, ends at the largest group that may stay.
pub spec fn are_the_kept(
  kept: [Bool],
  verdicts: [Verdict],
  pairs: [Measurement],
  min_partners: Int,
) -> Bool {
  may_stay(kept, verdicts, pairs, min_partners) and every group: List<Bool> {
    if may_stay(group, verdicts, pairs, min_partners) { rules.is_part_of(group, kept) }
  }
}

// A dish is solved or ambiguous exactly if it has a chain with only kept dishes on it.
pub spec fn fits_the_kept(
  kept: [Bool],
  verdicts: [Verdict],
  pairs: [Measurement],
  reference: Int,
) -> Bool {
  every dish, verdict in verdicts {
    (verdict is :solved(_) | :unsolved(:ambiguous))
      == (is_in(kept, dish) and has_chain(dish, pairs_among(pairs, kept), reference))
  }
}

pub spec fn follows_min_partners(
  verdicts: [Verdict],
  pairs: [Measurement],
  options: Options,
) -> Bool {
  any kept: List<Bool> {
    are_the_kept(kept, verdicts, pairs, options.min_partners)
      and fits_the_kept(kept, verdicts, pairs, options.reference)
  }
}

pub spec fn leaves_none_out(verdicts: [Verdict]) -> Bool {
  every verdict in verdicts { verdict is not :unsolved(:too_few_partners) }
}

pub spec fn all_hold(verdicts: [Verdict], pairs: [Measurement], options: Options) -> Bool {
  hold_for_sound_dishes(verdicts, pairs, options)
    and leaves_islands_unsolved(verdicts, pairs, options.reference)
}

// All of the rules, except that a faulty dish has a chain too.
pub spec fn hold_for_sound_dishes(
  verdicts: [Verdict],
  pairs: [Measurement],
  options: Options,
) -> Bool {
  0 <= options.reference < verdicts.size
    and (every pair in pairs { rules.has_real_dishes(pair, verdicts.size) })
    and follows_every_chain(verdicts, pairs, options.reference)
    and skips_faulty_dishes(verdicts, pairs, options.reference)
    and solves_what_is_determined(verdicts, pairs)
    and follows_min_partners(verdicts, pairs, options)
    and all_have_partners(rules.solved_group(verdicts), pairs, options.min_partners)
    and (options.min_partners > 0 or leaves_none_out(verdicts))
}

// Until the last look, all that's decided is that some linked dishes are faulty.
pub spec fn are_still_open(verdicts: [Verdict], pairs: [Measurement], reference: Int) -> Bool {
  0 <= reference < verdicts.size
    and (every pair in pairs { rules.has_real_dishes(pair, verdicts.size) })
    and every dish, verdict in verdicts {
      verdict is :unsolved(:no_chain)
        or (verdict is :faulty(_) and has_chain(dish, pairs, reference))
    }
}

// After the last look, all that's left is to say which of the other dishes have a chain.
pub spec fn are_fitted(
  kept: [Bool],
  verdicts: [Verdict],
  pairs: [Measurement],
  reference: Int,
) -> Bool {
  0 <= reference < verdicts.size
    and (every pair in pairs { rules.has_real_dishes(pair, verdicts.size) })
    and leaves_islands_unsolved(verdicts, pairs, reference)
    and fits_the_kept(kept, verdicts, pairs, reference)
    and solves_what_is_determined(verdicts, pairs)
    and leaves_none_out(verdicts)
}

pub proof fn a_kept_chain_is_a_chain(
  dish: Size,
  kept: [Bool],
  pairs: [Measurement],
  reference: Int,
) {
  require has_chain(dish, pairs_among(pairs, kept), reference)

  claim has_chain(dish, pairs, reference)
  claim dish == reference or is_in(kept, dish)

  chains.a_chain_ends_in_a_pair(dish, pairs_among(pairs, kept), reference)
}

// The verdict that a linked dish should get.
pub spec fn is_due(verdict: Verdict, has_odd_loop: Bool) -> Bool {
  if has_odd_loop { verdict is :solved(_) } else { verdict is :unsolved(:ambiguous) }
}

// The last look gives a verdict to just the dishes that the kept pairs link to the reference.
pub proof fn the_last_look_fits_them(
  before: [Verdict],
  verdicts: [Verdict],
  kept: [Bool],
  linked: [Size],
  pairs: [Measurement],
  reference: Int,
) {
  require are_still_open(before, pairs, reference), verdicts.size == before.size
  require verdicts.size <= Size.max_items()
  require is_in(kept, reference),
    every dish in 0..before.size { not (is_in(kept, dish) and is_faulty(before, dish)) }
  require are_the_linked(linked, pairs_among(pairs, kept), reference)
  require every dish, verdict in verdicts {
    if linked.has(dish) {
      is_due(verdict, has_odd_loop_among(linked, pairs_among(pairs, kept)))
    } else {
      identical(verdict, before[dish])
    }
  }

  claim are_fitted(kept, verdicts, pairs, reference)
  claim have_same_faults(before, verdicts)

  prove every dish in linked { has_chain(dish, pairs, reference) and is_in(kept, dish) } by {
    a_kept_chain_is_a_chain(dish, kept, pairs, reference)
  }

  prove leaves_islands_unsolved(verdicts, pairs, reference)

  chains.no_other_dish_has_a_chain(linked, pairs_among(pairs, kept), reference, verdicts.size)
  prove fits_the_kept(kept, verdicts, pairs, reference)
  prove every dish in 0..verdicts.size { linked_in(verdicts).has(dish) == linked.has(dish) }
  prove every side: List<Size> {
    splits(side, linked_in(verdicts), pairs) == splits(side, linked, pairs_among(pairs, kept))
  }

  prove solves_what_is_determined(verdicts, pairs)
}

pub proof fn nothing_is_fitted_without_the_reference(
  kept: [Bool],
  verdicts: [Verdict],
  pairs: [Measurement],
  reference: Int,
) {
  require are_still_open(verdicts, pairs, reference), verdicts.size <= Size.max_items()

  claim is_in(kept, reference) or are_fitted(kept, verdicts, pairs, reference)

  if not is_in(kept, reference) {
    chains.no_other_dish_has_a_chain(
      [reference],
      pairs_among(pairs, kept),
      reference,
      verdicts.size,
    )
  }
}

pub spec fn stay_faulty(before: [Verdict], verdicts: [Verdict]) -> Bool {
  every dish, verdict in before { verdict is not :faulty(_) or is_faulty(verdicts, dish) }
}

pub spec fn have_same_faults(before: [Verdict], verdicts: [Verdict]) -> Bool {
  verdicts.size == before.size
    and every dish, verdict in verdicts { (verdict is :faulty(_)) == (before[dish] is :faulty(_)) }
}

pub proof fn same_faults_keep_the_same_pairs(
  before: [Verdict],
  verdicts: [Verdict],
  pairs: [Measurement],
) {
  require have_same_faults(before, verdicts)

  claim identical(sound_pairs(pairs, verdicts), sound_pairs(pairs, before))

  if pairs.size > 0 {
    same_faults_keep_the_same_pairs(before, verdicts, pairs[..pairs.size - 1])
  }
}

pub proof fn same_faults_keep_the_same_dishes(
  before: [Verdict],
  verdicts: [Verdict],
  kept: [Bool],
  pairs: [Measurement],
  min_partners: Int,
) {
  require have_same_faults(before, verdicts), are_the_kept(kept, before, pairs, min_partners)

  claim are_the_kept(kept, verdicts, pairs, min_partners)
}

// Whether the only change is that some dishes with a sound chain now have too few partners.
pub spec fn only_explains_left_out(
  before: [Verdict],
  verdicts: [Verdict],
  pairs: [Measurement],
  reference: Int,
) -> Bool {
  verdicts.size == before.size and every dish, verdict in verdicts {
    identical(verdict, before[dish])
      or (before[dish] is :unsolved(:no_chain)
        and verdict is :unsolved(:too_few_partners)
        and has_chain(dish, sound_pairs(pairs, before), reference))
  }
}

pub proof fn a_kept_chain_is_sound(
  kept: [Bool],
  verdicts: [Verdict],
  pairs: [Measurement],
  options: Options,
) {
  require may_stay(kept, verdicts, pairs, options.min_partners)
  require fits_the_kept(kept, verdicts, pairs, options.reference), leaves_none_out(verdicts)

  claim skips_faulty_dishes(verdicts, pairs, options.reference)

  prove every island: List<Int> {
    if chains.is_cut_off(island, sound_pairs(pairs, verdicts), options.reference) {
      chains.is_cut_off(island, pairs_among(pairs, kept), options.reference)
    }
  }
}

pub proof fn explaining_completes_them(
  before: [Verdict],
  verdicts: [Verdict],
  kept: List<Bool>,
  pairs: [Measurement],
  options: Options,
) {
  require are_fitted(kept, before, pairs, options.reference), kept.size <= Size.max_items()
  require are_the_kept(kept, before, pairs, options.min_partners)
  require only_explains_left_out(before, verdicts, pairs, options.reference)
  require if options.min_partners > 0 {
    follows_every_chain(verdicts, pairs, options.reference)
  } else {
    identical(verdicts, before)
  }

  claim all_hold(verdicts, pairs, options)

  prove leaves_islands_unsolved(verdicts, pairs, options.reference)

  prove skips_faulty_dishes(verdicts, pairs, options.reference) by {
    a_kept_chain_is_sound(kept, before, pairs, options)
    same_faults_keep_the_same_pairs(before, verdicts, pairs)
  }

  prove solves_what_is_determined(verdicts, pairs) by {
    prove every dish in 0..verdicts.size {
      linked_in(verdicts).has(dish) == linked_in(before).has(dish)
    }
  }

  same_faults_keep_the_same_dishes(before, verdicts, kept, pairs, options.min_partners)
  kept_partners_are_solved_together(kept, verdicts, pairs, options)
  if options.min_partners <= 0 { every_sound_dish_may_stay(kept, verdicts, pairs, options) }
}

proof fn kept_partners_are_solved_together(
  kept: [Bool],
  verdicts: [Verdict],
  pairs: [Measurement],
  options: Options,
) {
  require may_stay(kept, verdicts, pairs, options.min_partners)
  require fits_the_kept(kept, verdicts, pairs, options.reference)
  require solves_what_is_determined(verdicts, pairs)

  spec solved = rules.solved_group(verdicts)
  claim all_have_partners(solved, pairs, options.min_partners)

  prove every dish, is_solved in solved {
    if is_solved {
      rules.partner_count(dish, kept, pairs) <= rules.partner_count(dish, solved, pairs)
    }
  } by {
    prove every other, is_kept in kept {
      if is_kept and rules.has_pair(pairs, dish, other) { solved[other] }
    } by {
      // A kept partner has a chain by way of this dish.
      chains.a_pair_extends_a_chain(dish, other, pairs_among(pairs, kept), options.reference)
    }

    // So each partner that counts among the kept dishes counts among the solved ones.
    partners.counts_grow(dish, kept, solved, pairs)
  }
}

// With no least number of partners, the fits have followed every chain already.
proof fn every_sound_dish_may_stay(
  kept: [Bool],
  verdicts: [Verdict],
  pairs: [Measurement],
  options: Options,
) {
  require options.min_partners <= 0, are_the_kept(kept, verdicts, pairs, options.min_partners)
  require are_fitted(kept, verdicts, pairs, options.reference), verdicts.size <= Size.max_items()

  claim follows_every_chain(verdicts, pairs, options.reference)

  prove may_stay(rules.sound_group(verdicts), verdicts, pairs, options.min_partners)
}

pub proof fn kept_pairs_only_shrink(pairs: [Measurement], before: [Bool], kept: [Bool]) {
  require rules.is_part_of(kept, before)

  claim identical(pairs_among(pairs_among(pairs, before), kept), pairs_among(pairs, kept))

  if pairs.size > 0 {
    kept_pairs_only_shrink(pairs[..pairs.size - 1], before, kept)
  }
}
