// What a sifting has to find, and why its rules still hold once the faulty dishes and the unusable
// measurements are put back. Only claims use this.

import ./blame { Ruling }
import ./chain_rules { are_the_kept, fits_the_kept, may_stay }
import ./chains { has_chain }
import ./correcting { Calibrated }
import ./judgments { Judgment }
import ./measurement { Measurement }
import ./options { Options }
import ./rules { is_faulty, is_in, pairs_among, partner_count, sound_pairs }
import ./sky { Prediction }
import ./verdicts { Verdict }

// The pairs whose marks are as wanted.
pub spec fn marked(pairs: [Measurement], marks: [Bool], wanted: Bool) -> [Measurement] {
  claim every pair in result {
    any at, each in pairs { identical(pair, each) and is_in(marks, at) == wanted }
  }

  last = pairs.last() else return []
  rest = marked(pairs[..pairs.size - 1], marks, wanted)
  if is_in(marks, pairs.size - 1) == wanted { rest + [last] } else { rest }
}

// Whether these are an ordinary fit's verdicts on the pairs, with no dish faulty.
pub spec fn are_a_sound_fit(verdicts: [Verdict], pairs: [Measurement], options: Options) -> Bool {
  chain_rules.all_hold(verdicts, pairs, options) and every verdict in verdicts {
    verdict is not :faulty(_) and verdict.is_earned(options.max_misfit)
  }
}

// Whether the judgment of these pairs keeps to `max_residual`, and to each dish's quarter.
pub spec fn keeps_its_limits(
  judgment: Judgment,
  pairs: [Measurement],
  prediction: Prediction,
  options: Options,
) -> Bool {
  judgment.dishes.size == prediction.dish_count
    and judgment.is_outlier.size == pairs.size
    and rules.keep_their_quarters(judgment.dishes, marked(pairs, judgment.is_outlier, true), pairs)
    and every pair in marked(pairs, judgment.is_outlier, false) {
      not rules.is_over(pair, judgment.dishes, prediction, options.max_residual)
    }
}

// Whether a ruling on these pairs blames a linked dish, or else keeps to every rule with none
// faulty.
internal spec fn is_a_sound_ruling(
  ruling: Ruling<Judgment>,
  pairs: [Measurement],
  prediction: Prediction,
  options: Options,
) -> Bool {
  match ruling {
    :culprit(culprit) => has_chain(culprit.dish, pairs, options.reference)
    :cleared(found) => keeps_its_limits(found, pairs, prediction, options)
      and are_a_sound_fit(found.dishes, marked(pairs, found.is_outlier, false), options)
  }
}

// Whether the only change is that some dishes are now faulty.
pub spec fn only_adds_faults(before: [Verdict], verdicts: [Verdict]) -> Bool {
  verdicts.size == before.size and every dish, verdict in verdicts {
    verdict is :faulty(_) or identical(verdict, before[dish])
  }
}

pub spec fn faults_have_chains(verdicts: [Verdict], pairs: [Measurement], reference: Int) -> Bool {
  every dish, verdict in verdicts {
    verdict is not :faulty(_) or has_chain(dish, pairs, reference)
  }
}

pub spec fn is_sifted(
  judgment: Judgment,
  usable: [Measurement],
  prediction: Prediction,
  options: Options,
) -> Bool {
  judged = sound_pairs(usable, judgment.dishes)
  keeps_its_limits(judgment, judged, prediction, options)
    and faults_have_chains(judgment.dishes, usable, options.reference)
    and extend_a_sound_fit(judgment.dishes, marked(judged, judgment.is_outlier, false), options)
}

// Whether these are an ordinary fit's verdicts on the pairs, with some dishes then made faulty.
spec fn extend_a_sound_fit(verdicts: [Verdict], pairs: [Measurement], options: Options) -> Bool {
  any fit: List<Verdict> {
    only_adds_faults(fit, verdicts) and are_a_sound_fit(fit, pairs, options)
  }
}

// Whether each measurement that was judged came back with its own mark, and no other has one.
pub spec fn shows_the_marks(
  returned: [Calibrated],
  judgment: Judgment,
  all: [Measurement],
  prediction: Prediction,
) -> Bool {
  all.size <= returned.size and every at in 0..all.size {
    returned[at].is_outlier == has_a_mark(at, judgment, all, prediction)
  }
}

pub spec fn has_a_mark(
  at: Int,
  judgment: Judgment,
  all: [Measurement],
  prediction: Prediction,
) -> Bool {
  0 <= at < all.size
    and rules.may_be_an_outlier(all[at], judgment.dishes, prediction)
    and is_in(
      judgment.is_outlier,
      sound_pairs(rules.usable(all[..at], prediction), judgment.dishes).size,
    )
}

// This takes the first `count` of the measurements.
pub proof fn marks_pick_the_same_pairs(
  returned: [Calibrated],
  judgment: Judgment,
  all: [Measurement],
  count: Int,
  prediction: Prediction,
) {
  require shows_the_marks(returned, judgment, all, prediction), 0 <= count <= all.size
  decreases count

  spec judged = sound_pairs(rules.usable(all[..count], prediction), judgment.dishes)
  claim identical(rules.outliers(all[..count], returned), marked(judged, judgment.is_outlier, true))
  claim identical(
    sound_pairs(rules.trusted(all[..count], returned, prediction), judgment.dishes),
    marked(judged, judgment.is_outlier, false),
  )

  if count > 0 {
    marks_pick_the_same_pairs(returned, judgment, all, count - 1, prediction)
  }
}

pub proof fn without_outliers_all_are_trusted(
  all: [Measurement],
  returned: [Calibrated],
  prediction: Prediction,
) {
  require every each in returned { not each.is_outlier }

  claim identical(rules.trusted(all, returned, prediction), rules.usable(all, prediction))
  claim rules.outliers(all, returned).is_empty()

  if all.size > 0 {
    without_outliers_all_are_trusted(all[..all.size - 1], returned, prediction)
  }
}

pub proof fn without_marks_all_are_kept(pairs: [Measurement], marks: [Bool]) {
  require every mark in marks { not mark }

  claim identical(marked(pairs, marks, false), pairs) and marked(pairs, marks, true).is_empty()

  if pairs.size > 0 { without_marks_all_are_kept(pairs[..pairs.size - 1], marks) }
}

pub spec fn are_among(few: [Measurement], pairs: [Measurement]) -> Bool {
  every pair in few {
    any each in pairs { identical(pair, each) }
  }
}

pub proof fn more_pairs_keep_a_chain(
  dish: Int,
  few: [Measurement],
  pairs: [Measurement],
  reference: Int,
) {
  require are_among(few, pairs), has_chain(dish, few, reference)

  claim has_chain(dish, pairs, reference)
}

// All that `calibrate` claims of a sifted call, in its own words.
pub proof fn a_sifted_call_keeps_the_rules(
  returned: [Calibrated],
  judgment: Judgment,
  all: [Measurement],
  prediction: Prediction,
  options: Options,
) {
  spec usable = rules.usable(all, prediction)
  spec trusted = rules.trusted(all, returned, prediction)
  spec dishes = judgment.dishes

  require is_sifted(judgment, usable, prediction, options), dishes.size <= Size.max_items()
  require shows_the_marks(returned, judgment, all, prediction), all.size <= Size.max_items()

  claim 0 <= options.reference < dishes.size
  claim chain_rules.leaves_islands_unsolved(dishes, usable, options.reference)
  claim chain_rules.hold_for_sound_dishes(dishes, trusted, options)
  claim every pair in trusted {
    not rules.is_over(pair, dishes, prediction, options.max_residual)
  }

  claim rules.keep_their_quarters(dishes, rules.outliers(all, returned), usable)

  marks_pick_the_same_pairs(returned, judgment, all, all.size, prediction)
  any_such_fit_will_do(dishes, trusted, options)
  prove every dish, verdict in dishes {
    if not (verdict is :faulty(_) | :unsolved(:no_chain)) {
      has_chain(dish, usable, options.reference)
    }
  } by {
    more_pairs_keep_a_chain(dish, sound_pairs(trusted, dishes), usable, options.reference)
  }

  sound_dishes_keep_their_pairs(
    usable,
    dishes,
    rules.solved_group(dishes),
    rules.solved_group(dishes),
  )
}

// Whether the two groups have the same members, apart from the faulty ones that only `group` may
// have.
spec fn is_sound_part(part: [Bool], group: [Bool], verdicts: [Verdict]) -> Bool {
  part.size == group.size and every dish, is_member in part {
    is_member == (group[dish] and not is_faulty(verdicts, dish))
  }
}

proof fn sound_dishes_keep_their_pairs(
  pairs: [Measurement],
  verdicts: [Verdict],
  part: [Bool],
  group: [Bool],
) {
  require is_sound_part(part, group, verdicts)

  claim identical(pairs_among(pairs, part), pairs_among(sound_pairs(pairs, verdicts), group))

  if pairs.size > 0 {
    sound_dishes_keep_their_pairs(pairs[..pairs.size - 1], verdicts, part, group)
  }
}

proof fn a_sound_dish_keeps_its_partners(
  dish: Int,
  pairs: [Measurement],
  verdicts: [Verdict],
  part: [Bool],
  group: [Bool],
) {
  require is_sound_part(part, group, verdicts), not is_faulty(verdicts, dish)

  claim partner_count(dish, part, pairs) == partner_count(dish, group, sound_pairs(pairs, verdicts))

  if part.size > 0 {
    a_sound_dish_keeps_its_partners(
      dish,
      pairs,
      verdicts,
      part[..part.size - 1],
      group[..group.size - 1],
    )
  }
}

proof fn any_such_fit_will_do(verdicts: [Verdict], pairs: [Measurement], options: Options) {
  require extend_a_sound_fit(verdicts, sound_pairs(pairs, verdicts), options)
  require verdicts.size <= Size.max_items(),
    every pair in pairs { rules.has_real_dishes(pair, verdicts.size) }

  claim chain_rules.hold_for_sound_dishes(verdicts, pairs, options)

  prove every fit: List<Verdict> {
    if only_adds_faults(fit, verdicts)
        and are_a_sound_fit(fit, sound_pairs(pairs, verdicts), options) {
      chain_rules.hold_for_sound_dishes(verdicts, pairs, options)
    }
  } by {
    faults_can_be_put_back(fit, verdicts, pairs, options)
  }
}

// A fit that never saw the faulty dishes' pairs is right about the other dishes.
proof fn faults_can_be_put_back(
  fit: [Verdict],
  verdicts: [Verdict],
  pairs: [Measurement],
  options: Options,
) {
  spec sound = sound_pairs(pairs, verdicts)

  require only_adds_faults(fit, verdicts), are_a_sound_fit(fit, sound, options)
  require verdicts.size <= Size.max_items(),
    every pair in pairs { rules.has_real_dishes(pair, verdicts.size) }

  claim chain_rules.hold_for_sound_dishes(verdicts, pairs, options)

  prove every dish, verdict in fit {
    if verdict is not :unsolved(:no_chain) {
      has_chain(dish, sound, options.reference)
        and is_faulty(verdicts, dish) == is_faulty(verdicts, options.reference)
    }
  } by {
    a_sound_chain_has_sound_ends(dish, verdicts, pairs, options.reference)
  }

  if not is_faulty(verdicts, options.reference) { odd_loops_are_the_same(fit, verdicts, pairs) }

  prove every kept: List<Bool> {
    if are_the_kept(kept, fit, sound, options.min_partners)
        and fits_the_kept(kept, fit, sound, options.reference) {
      chain_rules.follows_min_partners(verdicts, pairs, options)
    }
  } by {
    the_sound_part_is_kept(kept, fit, verdicts, pairs, options)
  }

  spec solved = rules.solved_group(verdicts)
  prove every dish, is_solved in solved {
    if is_solved { partner_count(dish, solved, pairs) >= options.min_partners }
  } by {
    a_sound_dish_keeps_its_partners(dish, pairs, verdicts, solved, rules.solved_group(fit))
  }
}

proof fn a_sound_chain_has_sound_ends(
  dish: Size,
  verdicts: [Verdict],
  pairs: [Measurement],
  reference: Size,
) {
  require dish < verdicts.size <= Size.max_items(),
    every pair in pairs { rules.has_real_dishes(pair, verdicts.size) }
  require has_chain(dish, sound_pairs(pairs, verdicts), reference)

  claim dish == reference or not (is_faulty(verdicts, dish) or is_faulty(verdicts, reference))

  chains.a_chain_ends_in_a_pair(dish, sound_pairs(pairs, verdicts), reference)
  if is_faulty(verdicts, reference) {
    chains.no_other_dish_has_a_chain(
      [reference],
      sound_pairs(pairs, verdicts),
      reference,
      verdicts.size,
    )
  }
}

proof fn odd_loops_are_the_same(fit: [Verdict], verdicts: [Verdict], pairs: [Measurement]) {
  require only_adds_faults(fit, verdicts),
    chain_rules.solves_what_is_determined(fit, sound_pairs(pairs, verdicts))
  require every dish, verdict in fit {
    verdict is :unsolved(:no_chain) or not is_faulty(verdicts, dish)
  }

  require every pair in pairs { rules.has_real_dishes(pair, verdicts.size) }

  claim chain_rules.solves_what_is_determined(verdicts, pairs)

  prove every dish in 0..verdicts.size {
    chain_rules.linked_in(verdicts).has(dish) == chain_rules.linked_in(fit).has(dish)
  }

  prove every side: List<Size> {
    chains.splits(side, chain_rules.linked_in(verdicts), pairs)
      == chains.splits(side, chain_rules.linked_in(fit), sound_pairs(pairs, verdicts))
  }
}

proof fn the_sound_part_is_kept(
  kept: List<Bool>,
  fit: [Verdict],
  verdicts: [Verdict],
  pairs: [Measurement],
  options: Options,
) {
  spec sound = sound_pairs(pairs, verdicts)

  require only_adds_faults(fit, verdicts), kept.size <= Size.max_items()
  require are_the_kept(kept, fit, sound, options.min_partners),
    fits_the_kept(kept, fit, sound, options.reference)

  claim chain_rules.follows_min_partners(verdicts, pairs, options)

  part = range_list(0, kept.size).map(dish => is_in(kept, dish) and not is_faulty(verdicts, dish))

  // The sound part may stay, since none of its partners was faulty.
  prove every dish, is_member in part {
    if is_member { partner_count(dish, part, pairs) >= options.min_partners }
  } by {
    a_sound_dish_keeps_its_partners(dish, pairs, verdicts, part, kept)
  }

  // No larger group may, or the fit would have kept it.
  prove every group: List<Bool> {
    if may_stay(group, verdicts, pairs, options.min_partners) {
      may_stay(group, fit, sound, options.min_partners)
    }
  } by {
    // Such a group has no faulty dish, so its members keep their partners among the sound pairs.
    prove every dish, is_member in group {
      if is_member { partner_count(dish, group, sound) >= options.min_partners }
    } by {
      a_sound_dish_keeps_its_partners(dish, pairs, verdicts, group, group)
    }
  }

  sound_dishes_keep_their_pairs(pairs, verdicts, part, kept)
}

pub proof fn one_more_fault(pairs: [Measurement], before: [Verdict], verdicts: [Verdict]) {
  require chain_rules.stay_faulty(before, verdicts)

  claim identical(sound_pairs(sound_pairs(pairs, before), verdicts), sound_pairs(pairs, verdicts))

  if pairs.size > 0 { one_more_fault(pairs[..pairs.size - 1], before, verdicts) }
}

pub spec fn are_usable(pairs: [Measurement], prediction: Prediction) -> Bool {
  every pair in pairs {
    rules.is_usable(pair, prediction) and rules.is_valid(pair, prediction.dish_count)
  }
}

pub proof fn a_start_has_no_more_judged(
  all: [Measurement],
  end: Int,
  verdicts: [Verdict],
  prediction: Prediction,
) {
  require 0 <= end <= all.size

  claim sound_pairs(rules.usable(all[..end], prediction), verdicts).size
    <= sound_pairs(rules.usable(all, prediction), verdicts).size

  if end < all.size {
    a_start_has_no_more_judged(all[..all.size - 1], end, verdicts, prediction)
  }
}

// The judged pairs have no faulty dish, so what was found of them stands.
pub proof fn faults_change_no_limit(
  found: Judgment,
  judgment: Judgment,
  usable: [Measurement],
  prediction: Prediction,
  options: Options,
) {
  spec judged = sound_pairs(usable, judgment.dishes)

  require only_adds_faults(found.dishes, judgment.dishes),
    identical(found.is_outlier, judgment.is_outlier)
  require keeps_its_limits(found, judged, prediction, options)

  claim keeps_its_limits(judgment, judged, prediction, options)

  the_same_pairs_are_solved(judged, found.dishes, judgment.dishes)
  the_same_pairs_are_solved(marked(judged, found.is_outlier, true), found.dishes, judgment.dishes)
}

proof fn the_same_pairs_are_solved(pairs: [Measurement], fit: [Verdict], verdicts: [Verdict]) {
  require only_adds_faults(fit, verdicts)
  require every pair in pairs {
    not is_faulty(verdicts, pair.first) and not is_faulty(verdicts, pair.second)
  }

  claim identical(
    pairs_among(pairs, rules.solved_group(verdicts)),
    pairs_among(pairs, rules.solved_group(fit)),
  )

  if pairs.size > 0 {
    the_same_pairs_are_solved(pairs[..pairs.size - 1], fit, verdicts)
  }
}

// Whether these dishes are linked by the pairs of a group that has all that `min_partners` allows.
pub spec fn covers_any_fit(
  linked: [Size],
  dish_count: Int,
  pairs: [Measurement],
  options: Options,
) -> Bool {
  linked.has(options.reference) and every group: List<Bool> {
    if group.size == dish_count and rules.all_have_partners(group, pairs, options.min_partners) {
      every pair in pairs {
        if is_in(group, pair.first) and is_in(group, pair.second) {
          linked.has(pair.first) == linked.has(pair.second)
        }
      }
    }
  }
}

// Taking pairs away never brings another dish into the fit.
pub proof fn solved_dishes_are_linked(
  linked: [Size],
  fit: [Verdict],
  few: [Measurement],
  pairs: [Measurement],
  options: Options,
) {
  require covers_any_fit(linked, fit.size, pairs, options), fit.size <= Size.max_items()
  require are_among(few, pairs), are_a_sound_fit(fit, few, options)

  claim every dish, verdict in fit { verdict is not :solved(_) or linked.has(dish) }

  others = range_list(0, fit.size).filter(dish => not linked.has(dish))
  prove every dish in 0..fit.size {
    range_list(0, fit.size)[dish] == dish and others.has(dish) != linked.has(dish)
  }

  prove every kept: List<Bool> {
    if may_stay(kept, fit, few, options.min_partners) {
      chains.is_cut_off(others, pairs_among(few, kept), options.reference)
    }
  } by {
    prove every dish in 0..kept.size {
      partner_count(dish, kept, few) <= partner_count(dish, kept, pairs)
    } by {
      more_pairs_keep_its_partners(dish, kept, few, pairs)
    }

    prove rules.all_have_partners(kept, pairs, options.min_partners)
  }
}

proof fn more_pairs_keep_its_partners(
  dish: Int,
  group: [Bool],
  few: [Measurement],
  pairs: [Measurement],
) {
  require are_among(few, pairs)

  claim partner_count(dish, group, few) <= partner_count(dish, group, pairs)

  if group.size > 0 {
    more_pairs_keep_its_partners(dish, group[..group.size - 1], few, pairs)
  }
}
