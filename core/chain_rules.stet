// What the verdicts have to say about chains of pairs, and why judge's do. Only claims use this.

import ./chains { are_the_linked, has_chain, has_odd_loop_among, splits }
import ./measurement { Measurement }
import ./rules { is_faulty, sound_pairs }
import ./verdicts { Verdict }

pub spec fn leaves_islands_unsolved(
  verdicts: [Verdict],
  pairs: [Measurement],
  reference: Int,
) -> Bool {
  every island: List<Int> {
    if chains.is_cut_off(island, pairs, reference) {
      every dish, verdict in verdicts {
        if island.has(dish) { verdict is :unsolved(:no_chain) }
      }
    }
  }
}

// Unless the reference is faulty, it has a chain, and a pair of sound dishes passes a chain on.
pub spec fn follows_every_chain(verdicts: [Verdict], pairs: [Measurement], reference: Int) -> Bool {
  verdicts[reference] is :faulty(_)
    or (verdicts[reference] is not :unsolved(:no_chain) and every pair in pairs {
      verdicts[pair.first] is :faulty(_)
        or verdicts[pair.second] is :faulty(_)
        or (verdicts[pair.first] is :unsolved(:no_chain))
          == (verdicts[pair.second] is :unsolved(:no_chain))
    })
}

// A dish that's only linked to the reference by way of faulty dishes has no chain.
pub spec fn skips_faulty_dishes(verdicts: [Verdict], pairs: [Measurement], reference: Int) -> Bool {
  every dish, verdict in verdicts {
    verdict is :faulty(_) | :unsolved(:no_chain)
      or has_chain(dish, sound_pairs(pairs, verdicts), reference)
  }
}

// The linked dishes are all solved if their pairs have an odd loop, and otherwise all ambiguous.
pub spec fn solves_what_is_determined(verdicts: [Verdict], pairs: [Measurement]) -> Bool {
  if has_odd_loop_among(linked_in(verdicts), pairs) {
    every verdict in verdicts { verdict is not :unsolved(:ambiguous) }
  } else {
    every verdict in verdicts { verdict is not :solved(_) }
  }
}

// The other rules here show that these are the dishes that sound pairs link to the reference.
pub spec fn linked_in(verdicts: [Verdict]) -> [Int] {
  claim every dish, verdict in verdicts {
    result.has(dish) == (verdict is :solved(_) | :unsolved(:ambiguous))
  }

  range_list(0, verdicts.size)
    .filter(dish => verdicts.get(dish) is some(:solved(_) | :unsolved(:ambiguous)))
}

pub spec fn are_all_kept(verdicts: [Verdict], pairs: [Measurement], reference: Int) -> Bool {
  0 <= reference < verdicts.size
    and (every pair in pairs { rules.has_real_dishes(pair, verdicts.size) })
    and leaves_islands_unsolved(verdicts, pairs, reference)
    and follows_every_chain(verdicts, pairs, reference)
    and skips_faulty_dishes(verdicts, pairs, reference)
    and solves_what_is_determined(verdicts, pairs)
}

// Until the last look, all that's decided is that some linked dishes are faulty, and not the
// reference.
pub spec fn are_still_open(verdicts: [Verdict], pairs: [Measurement], reference: Int) -> Bool {
  0 <= reference < verdicts.size
    and (every pair in pairs { rules.has_real_dishes(pair, verdicts.size) })
    and every dish, verdict in verdicts {
      verdict is :unsolved(:no_chain)
        or (verdict is :faulty(_) and dish != reference and has_chain(dish, pairs, reference))
    }
}

pub proof fn a_sound_chain_is_a_chain(
  dish: Size,
  verdicts: [Verdict],
  pairs: [Measurement],
  reference: Int,
) {
  require has_chain(dish, sound_pairs(pairs, verdicts), reference)

  claim has_chain(dish, pairs, reference)
  claim dish == reference or not is_faulty(verdicts, dish)

  chains.a_chain_ends_in_a_pair(dish, sound_pairs(pairs, verdicts), reference)
}

// The verdict that a linked dish should get.
pub spec fn is_due(verdict: Verdict, has_odd_loop: Bool) -> Bool {
  if has_odd_loop { verdict is :solved(_) } else { verdict is :unsolved(:ambiguous) }
}

// The last look gives a verdict to just the dishes that the sound pairs link to the reference.
pub proof fn the_last_look_keeps_them(
  before: [Verdict],
  verdicts: [Verdict],
  linked: [Size],
  pairs: [Measurement],
  reference: Int,
) {
  require are_still_open(before, pairs, reference), verdicts.size == before.size
  require are_the_linked(linked, sound_pairs(pairs, before), reference)
  require every dish, verdict in verdicts {
    if linked.has(dish) {
      is_due(verdict, has_odd_loop_among(linked, sound_pairs(pairs, before)))
    } else {
      identical(verdict, before[dish])
    }
  }

  claim are_all_kept(verdicts, pairs, reference)
  claim every dish, verdict in verdicts { (verdict is :faulty(_)) == (before[dish] is :faulty(_)) }

  prove every dish in linked {
    has_chain(dish, pairs, reference) and not is_faulty(before, dish)
  } by {
    a_sound_chain_is_a_chain(dish, before, pairs, reference)
  }

  prove every dish: Int { is_faulty(verdicts, dish) == is_faulty(before, dish) }
  prove identical(sound_pairs(pairs, verdicts), sound_pairs(pairs, before))
  prove leaves_islands_unsolved(verdicts, pairs, reference)
  prove follows_every_chain(verdicts, pairs, reference)
  prove skips_faulty_dishes(verdicts, pairs, reference)
  prove every dish in 0..verdicts.size { linked_in(verdicts).has(dish) == linked.has(dish) }
  prove every side: List<Size> {
    splits(side, linked_in(verdicts), pairs) == splits(side, linked, sound_pairs(pairs, before))
  }

  prove solves_what_is_determined(verdicts, pairs)
}

pub spec fn stay_faulty(before: [Verdict], verdicts: [Verdict]) -> Bool {
  every dish, verdict in before { verdict is not :faulty(_) or is_faulty(verdicts, dish) }
}

pub proof fn sound_pairs_only_shrink(pairs: [Measurement], before: [Verdict], verdicts: [Verdict]) {
  require stay_faulty(before, verdicts)

  claim identical(sound_pairs(sound_pairs(pairs, before), verdicts), sound_pairs(pairs, verdicts))

  if pairs.size > 0 {
    sound_pairs_only_shrink(pairs[..pairs.size - 1], before, verdicts)
  }
}
