// Rules that compare two calls, or that put calibrate's claims in other words. This file is only
// here for its proofs.

import ./core/chain_rules
import ./core/chains
import ./core/rules { has_pair, power, product, unflagged }
import ./core/sifting
import ./core/sifting_rules
import ./core/sums { add_up }
import ./core/totals
import ./core/verdicts { judge }
import ./dishcal { Measurement, Options, Prediction, Solution, Verdict, calibrate }

// If a call returns, changing, adding or removing flagged measurements can't make it fail, panic or
// hang, and changes no verdict and no gain, by even a bit. Their dishes only have to exist.
pub proof fn flagged_measurements_are_ignored(
  prediction: Prediction,
  a: [Measurement],
  b: [Measurement],
  options: Options,
) {
  require identical(unflagged(a), unflagged(b))
  require every each in b { rules.has_real_dishes(each, prediction.dish_count) }

  claim if calibrate(prediction, a, options) returns from_a {
    calibrate(prediction, b, options) returns _
      and identical(calibrate(prediction, b, options).dishes, from_a.dishes)
  }

  // Nor does it change which measurements are outliers.
  claim if calibrate(prediction, a, options) returns from_a
      and calibrate(prediction, b, options) returns from_b {
    identical(rules.outliers(a, from_a.measurements), rules.outliers(b, from_b.measurements))
  }

  // Nor can it change why a call fails, unless that's a bad measurement, whose place may move.
  claim if calibrate(prediction, a, options) fails of_a
      and calibrate(prediction, b, options) fails of_b {
    of_a == of_b or any each in a { not rules.is_valid(each, prediction.dish_count) }
  }

  verdicts_ignore_flagged(prediction, a, b, options)
  sifting_ignores_flagged(prediction, a, b, options)

  // The two judgments are of the same list, so their marks pick the same measurements.
  only_unflagged_are_usable(prediction, a)
  only_unflagged_are_usable(prediction, b)
  outliers_come_from_the_judgment(prediction, a, options)
  outliers_come_from_the_judgment(prediction, b, options)

  judged_verdicts_are_returned(prediction, a, options)
  judged_verdicts_are_returned(prediction, b, options)
}

proof fn judged_verdicts_are_returned(
  prediction: Prediction,
  all: [Measurement],
  options: Options,
) {
  claim if options.max_residual == F64.infinity()
      and judge(all, prediction, options) returns dishes {
    calibrate(prediction, all, options) returns found and identical(found.dishes, dishes)
  }

  claim if options.max_residual != F64.infinity()
      and sifting.judge(all, prediction, options) returns judgment {
    calibrate(prediction, all, options) returns found and identical(found.dishes, judgment.dishes)
  }
}

proof fn outliers_come_from_the_judgment(
  prediction: Prediction,
  all: [Measurement],
  options: Options,
) {
  claim if calibrate(prediction, all, options) returns found {
    if options.max_residual == F64.infinity() {
      rules.outliers(all, found.measurements).is_empty()
    } else {
      sifting.judge(all, prediction, options) returns judgment
        and identical(
          rules.outliers(all, found.measurements),
          sifting_rules.marked(
            rules.sound_pairs(rules.usable(all, prediction), judgment.dishes),
            judgment.is_outlier,
            true,
          ),
        )
    }
  }

  if calibrate(prediction, all, options) returns found {
    if options.max_residual == F64.infinity() {
      sifting_rules.without_outliers_all_are_trusted(all, found.measurements, prediction)
    } else if sifting.judge(all, prediction, options) returns judgment {
      sifting_rules.marks_pick_the_same_pairs(
        found.measurements, judgment, all, all.size, prediction,
      )
    }
  }
}

proof fn sifting_ignores_flagged(
  prediction: Prediction,
  a: [Measurement],
  b: [Measurement],
  options: Options,
) {
  require identical(unflagged(a), unflagged(b))
  require every each in b { rules.has_real_dishes(each, prediction.dish_count) }

  claim if sifting.judge(a, prediction, options) returns from_a {
    sifting.judge(b, prediction, options) returns _
      and identical(sifting.judge(b, prediction, options), from_a)
  }

  claim if sifting.judge(a, prediction, options) fails of_a
      and sifting.judge(b, prediction, options) fails of_b {
    of_a == of_b or any each in a { not rules.is_valid(each, prediction.dish_count) }
  }

  only_unflagged_are_usable(prediction, a)
  only_unflagged_are_usable(prediction, b)
  if add_up(a, prediction) returns of_a {
    totals.sums_ignore_flagged(a, b, of_a, add_up(b, prediction), prediction)
  }
}

proof fn verdicts_ignore_flagged(
  prediction: Prediction,
  a: [Measurement],
  b: [Measurement],
  options: Options,
) {
  require identical(unflagged(a), unflagged(b))
  require every each in b { rules.has_real_dishes(each, prediction.dish_count) }

  claim if judge(a, prediction, options) returns from_a {
    judge(b, prediction, options) returns _ and identical(judge(b, prediction, options), from_a)
  }

  claim if judge(a, prediction, options) fails of_a and judge(b, prediction, options) fails of_b {
    of_a == of_b or any each in a { not rules.is_valid(each, prediction.dish_count) }
  }

  only_unflagged_are_usable(prediction, a)
  only_unflagged_are_usable(prediction, b)
  if add_up(a, prediction) returns of_a {
    totals.sums_ignore_flagged(a, b, of_a, add_up(b, prediction), prediction)
  }
}

proof fn only_unflagged_are_usable(prediction: Prediction, all: [Measurement]) {
  claim identical(rules.usable(all, prediction), rules.usable(unflagged(all), prediction))

  if all.size > 0 { only_unflagged_are_usable(prediction, all[..all.size - 1]) }
}

// calibrate's claims speak of chains in terms of sets. This takes one that's written out, as a list
// of dishes from the reference on. If it has no faulty dish and needs no outlier, none of its
// dishes is said to have no chain.
pub proof fn a_sound_chain_is_followed(
  prediction: Prediction,
  measurements: [Measurement],
  options: Options,
  chain: [Int],
) {
  require chain.first() == options.reference
  require every dish in chain { 0 <= dish < prediction.dish_count }

  claim if calibrate(prediction, measurements, options) returns found
      and (every at in 1..chain.size {
        has_pair(
          rules.trusted(measurements, found.measurements, prediction),
          chain[at - 1],
          chain[at],
        )
      })
      and every dish in chain { found.dishes[dish] is not :faulty(_) } {
    every dish in chain { found.dishes[dish] is not :unsolved(:no_chain) }
  }
}

spec fn is_full(pairs: [Measurement], dish_count: Int) -> Bool {
  every a in 0..dish_count {
    every b in 0..dish_count { a == b or has_pair(pairs, a, b) }
  }
}

// If every pair has a usable measurement that isn't an outlier, and the reference and two other
// dishes aren't faulty, no dish is unsolved, unless there are too few sound dishes to give each
// other `min_partners`.
pub proof fn a_full_array_is_solved(
  prediction: Prediction,
  measurements: [Measurement],
  options: Options,
  one: Size,
  another: Size,
) {
  require one < another < prediction.dish_count,
    one != options.reference,
    another != options.reference

  claim if calibrate(prediction, measurements, options) returns found {
    (any dish in [options.reference, one, another] { found.dishes[dish] is :faulty(_) })
      or not is_full(
        rules.trusted(measurements, found.measurements, prediction),
        prediction.dish_count,
      )
      or rules.sound_group(found.dishes).count(is_sound => is_sound) <= options.min_partners
      or every verdict in found.dishes { verdict is not :unsolved(_) }
  }

  if calibrate(prediction, measurements, options) returns found
      and every dish in [options.reference, one, another] { found.dishes[dish] is not :faulty(_) }
      and is_full(
        rules.trusted(measurements, found.measurements, prediction),
        prediction.dish_count,
      )
      and rules.sound_group(found.dishes).count(is_sound => is_sound) > options.min_partners {
    trusted = rules.trusted(measurements, found.measurements, prediction)
    a_full_array_loses_no_dish(found.dishes, trusted, options)
    a_triangle_is_enough(found.dishes, trusted, options.reference, one, another)
  }
}

proof fn a_full_array_loses_no_dish(dishes: [Verdict], pairs: [Measurement], options: Options) {
  spec sound = rules.sound_group(dishes)

  require is_full(pairs, dishes.size), chain_rules.follows_min_partners(dishes, pairs, options)
  require rules.is_in(sound, options.reference),
    sound.count(is_sound => is_sound) > options.min_partners
  require dishes.size <= Size.max_items()

  claim chain_rules.leaves_none_out(dishes)

  prove every dish in 0..dishes.size {
    rules.partner_count(dish, sound, pairs) >= options.min_partners
  } by {
    all_the_others_are_partners(dish, sound, pairs)
  }
}

proof fn all_the_others_are_partners(dish: Size, group: [Bool], pairs: [Measurement]) {
  require every other in 0..group.size { other == dish or has_pair(pairs, dish, other) }

  spec itself = if dish < group.size { 1 } else { 0 }
  claim rules.partner_count(dish, group, pairs) >= group.count(is_member => is_member) - itself

  if group.size > 0 {
    all_the_others_are_partners(dish, group[..group.size - 1], pairs)
  }
}

proof fn a_triangle_is_enough(
  dishes: [Verdict],
  pairs: [Measurement],
  reference: Int,
  one: Int,
  another: Int,
) {
  require is_full(pairs, dishes.size), 0 <= reference < dishes.size
  require every pair in pairs { rules.has_real_dishes(pair, dishes.size) }
  require chain_rules.follows_every_chain(dishes, pairs, reference)
  require chain_rules.solves_what_is_determined(dishes, pairs), chain_rules.leaves_none_out(dishes)
  require 0 <= one < another < dishes.size, one != reference, another != reference
  require dishes[reference] is not :faulty(_),
    dishes[one] is not :faulty(_),
    dishes[another] is not :faulty(_)

  claim every verdict in dishes { verdict is not :unsolved(_) }

  prove every dish, verdict in dishes { verdict is not :unsolved(:no_chain) } by {
    prove dish == reference or has_pair(pairs, reference, dish)
  }

  linked = chain_rules.linked_in(dishes)
  prove linked.has(reference), linked.has(one), linked.has(another)
  prove has_pair(pairs, reference, one),
    has_pair(pairs, reference, another),
    has_pair(pairs, one, another)
  prove chains.has_odd_loop_among(linked, pairs)
}

// calibrate's claims give a formula for a correction. This says that it does undo the gain.
pub proof fn a_correction_undoes_its_gain(solution: Solution) {
  spec gain = solution.gain

  require gain.re.abs() <= 1e12, gain.im.abs() <= 1e12, power(gain) >= 1e-24

  spec left = product(gain, solution.correction())
  claim (left.re - 1.0).abs() <= 1e-14
  claim left.im.abs() <= 1e-14
}
