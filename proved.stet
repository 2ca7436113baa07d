// Rules that compare two calls, or that put calibrate's claims in other words. This file is only
// here for its proofs.

import ./core/chain_rules
import ./core/chains
import ./core/choosing { Attempt, attempt, choose }
import ./core/ranking
import ./core/rules { has_pair, naming, power, product, unflagged }
import ./core/sifting_rules
import ./core/sums { add_up }
import ./core/totals
import ./dishcal { Measurement, OptionName, Options, Prediction, Solution, Verdict, calibrate }

// If a call returns, changing, adding or removing flagged measurements can't make it fail, panic or
// hang, and changes no reference, verdict or gain, by even a bit. Their dishes only have to exist.
pub proof fn flagged_measurements_are_ignored(
  prediction: Prediction,
  a: [Measurement],
  b: [Measurement],
  options: Options,
) {
  require identical(unflagged(a), unflagged(b))
  require every each in b { rules.has_real_dishes(each, prediction.dish_count) }

  claim if calibrate(prediction, a, options) returns from_a {
    calibrate(prediction, b, options) returns _
      and identical(calibrate(prediction, b, options).dishes, from_a.dishes)
      and calibrate(prediction, b, options).reference == from_a.reference
  }

  // Nor does it change which measurements are outliers.
  claim if calibrate(prediction, a, options) returns from_a
      and calibrate(prediction, b, options) returns from_b {
    identical(rules.outliers(a, from_a.measurements), rules.outliers(b, from_b.measurements))
  }

  // Nor can it change why a call fails, unless that's a bad measurement, whose place may move.
  claim if calibrate(prediction, a, options) fails of_a
      and calibrate(prediction, b, options) fails of_b {
    of_a == of_b or any each in a { not rules.is_valid(each, prediction.dish_count) }
  }

  choosing_ignores_flagged(prediction, a, b, options)

  // The two judgments are of the same list, so their marks pick the same measurements.
  only_unflagged_are_usable(prediction, a)
  only_unflagged_are_usable(prediction, b)
  outliers_come_from_the_judgment(prediction, a, options)
  outliers_come_from_the_judgment(prediction, b, options)

  judged_verdicts_are_returned(prediction, a, options)
  judged_verdicts_are_returned(prediction, b, options)
}

proof fn judged_verdicts_are_returned(
  prediction: Prediction,
  all: [Measurement],
  options: Options,
) {
  claim if choosing.final_attempt(all, prediction, options) returns chosen {
    calibrate(prediction, all, options) returns found
      and identical(found.dishes, chosen.judgment.dishes)
      and found.reference == chosen.reference
  }
}

proof fn a_call_ends_as_its_judgment_does(
  prediction: Prediction,
  all: [Measurement],
  options: Options,
) {
  claim if calibrate(prediction, all, options) returns found {
    choosing.final_attempt(all, prediction, options) returns chosen
      and identical(found.dishes, chosen.judgment.dishes)
      and found.reference == chosen.reference
  }

  claim if calibrate(prediction, all, options) fails problem {
    choosing.final_attempt(all, prediction, options) fails own and own == problem
  }
}

proof fn outliers_come_from_the_judgment(
  prediction: Prediction,
  all: [Measurement],
  options: Options,
) {
  claim if calibrate(prediction, all, options) returns found {
    if options.max_residual == F64.infinity() {
      rules.outliers(all, found.measurements).is_empty()
    } else {
      choosing.final_attempt(all, prediction, options) returns Attempt { judgment, .. }
        and identical(
          rules.outliers(all, found.measurements),
          sifting_rules.marked(
            rules.sound_pairs(rules.usable(all, prediction), judgment.dishes),
            judgment.is_outlier,
            true,
          ),
        )
    }
  }

  if calibrate(prediction, all, options) returns found {
    if options.max_residual == F64.infinity() {
      sifting_rules.without_outliers_all_are_trusted(all, found.measurements, prediction)
    } else if choosing.final_attempt(all, prediction, options) returns chosen {
      sifting_rules.marks_pick_the_same_pairs(
        found.measurements, chosen.judgment, all, all.size, prediction,
      )
    }
  }
}

proof fn choosing_ignores_flagged(
  prediction: Prediction,
  a: [Measurement],
  b: [Measurement],
  options: Options,
) {
  require identical(unflagged(a), unflagged(b))
  require every each in b { rules.has_real_dishes(each, prediction.dish_count) }

  claim if choosing.final_attempt(a, prediction, options) returns from_a {
    choosing.final_attempt(b, prediction, options) returns _
      and identical(choosing.final_attempt(b, prediction, options), from_a)
  }

  claim if choosing.final_attempt(a, prediction, options) fails of_a
      and choosing.final_attempt(b, prediction, options) fails of_b {
    of_a == of_b or any each in a { not rules.is_valid(each, prediction.dish_count) }
  }

  an_attempt_ignores_flagged(prediction, a, b, options, options.reference)
  if options.choose_reference
      and (every name: OptionName { rules.is_in_range(name, options, prediction.dish_count) })
      and every each in a { rules.has_real_dishes(each, prediction.dish_count) } {
    // Both lists have the same usable measurements, and so the same ranks.
    only_unflagged_are_usable(prediction, a)
    only_unflagged_are_usable(prediction, b)
    ranking.ignores_unusable(a, b, prediction)
    dishes = ranking.candidates(a, prediction)
    the_candidates_are_tried(prediction, a, options, dishes)
    the_tries_ignore_flagged(prediction, a, b, options, dishes)
  }
}

proof fn the_candidates_are_tried(
  prediction: Prediction,
  all: [Measurement],
  options: Options,
  dishes: [Int],
) {
  require options.choose_reference
  require every name: OptionName { rules.is_in_range(name, options, prediction.dish_count) }
  require identical(dishes, ranking.candidates(all, prediction))

  claim if choose(dishes, all, prediction, options) returns chosen {
    choosing.final_attempt(all, prediction, options) returns own and identical(own, chosen)
  }

  claim if choosing.final_attempt(all, prediction, options) returns own {
    choose(dishes, all, prediction, options) returns chosen and identical(own, chosen)
  }

  claim if choosing.final_attempt(all, prediction, options) fails own {
    choose(dishes, all, prediction, options) fails problem and own == problem
  }
}

proof fn the_tries_ignore_flagged(
  prediction: Prediction,
  a: [Measurement],
  b: [Measurement],
  options: Options,
  dishes: [Int],
) {
  require every each in a { rules.has_real_dishes(each, prediction.dish_count) }
  require identical(unflagged(a), unflagged(b))
  require every each in b { rules.has_real_dishes(each, prediction.dish_count) }

  claim if choose(dishes, a, prediction, options) returns from_a {
    choose(dishes, b, prediction, options) returns _
      and identical(choose(dishes, b, prediction, options), from_a)
  }

  claim if choose(dishes, a, prediction, options) fails of_a
      and choose(dishes, b, prediction, options) fails of_b {
    of_a == of_b or any each in a { not rules.is_valid(each, prediction.dish_count) }
  }

  prove every dish in dishes {
    if attempt(dish, a, prediction, options) returns from_a {
      attempt(dish, b, prediction, options) returns _
        and identical(attempt(dish, b, prediction, options), from_a)
    }
  } by {
    an_attempt_ignores_flagged(prediction, a, b, options, dish)
  }

  prove every dish in dishes {
    if attempt(dish, a, prediction, options) fails of_a
        and attempt(dish, b, prediction, options) fails of_b {
      of_a == of_b or any each in a { not rules.is_valid(each, prediction.dish_count) }
    }
  } by {
    an_attempt_ignores_flagged(prediction, a, b, options, dish)
  }

  prove every dish in dishes {
    if attempt(dish, b, prediction, options) returns _ {
      attempt(dish, a, prediction, options) returns _
    }
  } by {
    an_attempt_ignores_flagged(prediction, b, a, options, dish)
  }

  // So the second list gets through as many tries as the first.
  prove every passes in 0..dishes.size {
    if choose.given(dishes, a, prediction, options).reaches(passes) {
      choose.given(dishes, b, prediction, options).reaches(passes)
    }
  }
}

proof fn an_attempt_ignores_flagged(
  prediction: Prediction,
  a: [Measurement],
  b: [Measurement],
  options: Options,
  dish: Int,
) {
  require identical(unflagged(a), unflagged(b))
  require every each in b { rules.has_real_dishes(each, prediction.dish_count) }

  claim if attempt(dish, a, prediction, options) returns from_a {
    attempt(dish, b, prediction, options) returns _
      and identical(attempt(dish, b, prediction, options), from_a)
  }

  claim if attempt(dish, a, prediction, options) fails of_a
      and attempt(dish, b, prediction, options) fails of_b {
    of_a == of_b or any each in a { not rules.is_valid(each, prediction.dish_count) }
  }

  only_unflagged_are_usable(prediction, a)
  only_unflagged_are_usable(prediction, b)  // So both lists have the same usable pairs.
  if add_up(a, prediction) returns of_a {
    totals.sums_ignore_flagged(a, b, of_a, add_up(b, prediction), prediction)
  }
}

proof fn only_unflagged_are_usable(prediction: Prediction, all: [Measurement]) {
  claim identical(rules.usable(all, prediction), rules.usable(unflagged(all), prediction))

  if all.size > 0 { only_unflagged_are_usable(prediction, all[..all.size - 1]) }
}

// Every result is exactly that of a call which names its reference, with `choose_reference` off.
pub proof fn naming_the_reference_changes_nothing(
  prediction: Prediction,
  all: [Measurement],
  options: Options,
) {
  claim if calibrate(prediction, all, options) returns found {
    calibrate(prediction, all, naming(found.reference, options)) returns _
      and identical(calibrate(prediction, all, naming(found.reference, options)), found)
  }
}

// The candidates are tried in turn until one is solved or a try fails, and if neither happens, the
// first is chosen. `ranking.candidates` claims which dishes they are.
pub proof fn the_first_solved_candidate_is_chosen(
  prediction: Prediction,
  all: [Measurement],
  options: Options,
) {
  require options.choose_reference, rules.is_good_input(all, options, prediction.dish_count)

  spec candidates = ranking.candidates(all, prediction)
  claim if calibrate(prediction, all, options) returns found {
    if found.dishes[found.reference] is :solved(_) {
      any at, dish in candidates {
        dish == found.reference and none_would_be_solved(candidates[..at], prediction, all, options)
      }
    } else {
      candidates.first() == found.reference
        and none_would_be_solved(candidates, prediction, all, options)
    }
  }

  claim if calibrate(prediction, all, options) fails problem {
    any at, dish in candidates {
      attempt(dish, all, prediction, options) fails own
        and own == problem
        and none_would_be_solved(candidates[..at], prediction, all, options)
    }
  }

  a_call_ends_as_its_judgment_does(prediction, all, options)
  the_candidates_are_tried(prediction, all, options, candidates)
  the_tries_are_calls(prediction, all, options, candidates)
}

proof fn the_tries_are_calls(
  prediction: Prediction,
  all: [Measurement],
  options: Options,
  dishes: [Int],
) {
  claim every count in 0..dishes.size + 1 {
    if choosing.are_passed_over(dishes[..count], all, prediction, options) {
      none_would_be_solved(dishes[..count], prediction, all, options)
    }
  }
}

// Whether a call that names any of these dishes succeeds, but doesn't solve that dish.
spec fn none_would_be_solved(
  dishes: [Int],
  prediction: Prediction,
  all: [Measurement],
  options: Options,
) -> Bool {
  all.size <= Size.max_items() and every dish in dishes {
    0 <= dish < prediction.dish_count
      and calibrate(prediction, all, naming(dish, options)) returns _
      and calibrate(prediction, all, naming(dish, options)).dishes[dish] is not :solved(_)
  }
}

// A try ends just as a call that names its dish does.
pub proof fn an_attempt_is_a_call(
  prediction: Prediction,
  all: [Measurement],
  options: Options,
  dish: Int,
) {
  spec named = naming(dish, options)
  claim if attempt(dish, all, prediction, options) returns own {
    choosing.final_attempt(all, prediction, named) returns _
      and identical(choosing.final_attempt(all, prediction, named), own)
      and calibrate(prediction, all, named) returns _
      and identical(calibrate(prediction, all, named).dishes, own.judgment.dishes)
  }

  claim if attempt(dish, all, prediction, options) fails own {
    calibrate(prediction, all, named) fails problem and problem == own
  }
}

// calibrate's claims speak of chains in terms of sets. This takes one that's written out, as a list
// of dishes from the reference on. If it has no faulty dish and needs no outlier, none of its
// dishes is said to have no chain.
pub proof fn a_sound_chain_is_followed(
  prediction: Prediction,
  measurements: [Measurement],
  options: Options,
  chain: [Int],
) {
  require every dish in chain { 0 <= dish < prediction.dish_count }

  claim if calibrate(prediction, measurements, options) returns found
      and chain.first() == found.reference
      and (every at in 1..chain.size {
        has_pair(
          rules.trusted(measurements, found.measurements, prediction),
          chain[at - 1],
          chain[at],
        )
      })
      and every dish in chain { found.dishes[dish] is not :faulty(_) } {
    every dish in chain { found.dishes[dish] is not :unsolved(:no_chain) }
  }
}

spec fn is_full(pairs: [Measurement], dish_count: Int) -> Bool {
  every a in 0..dish_count {
    every b in 0..dish_count { a == b or has_pair(pairs, a, b) }
  }
}

// If every pair has a usable measurement that isn't an outlier, and the reference and two other
// dishes aren't faulty, no dish is unsolved, unless there are too few sound dishes to give each
// other `min_partners`.
pub proof fn a_full_array_is_solved(
  prediction: Prediction,
  measurements: [Measurement],
  options: Options,
  one: Size,
  another: Size,
) {
  require one < another < prediction.dish_count

  claim if calibrate(prediction, measurements, options) returns found {
    [one, another].has(found.reference)
      or (any dish in [found.reference, one, another] { found.dishes[dish] is :faulty(_) })
      or not is_full(
        rules.trusted(measurements, found.measurements, prediction),
        prediction.dish_count,
      )
      or rules.sound_group(found.dishes).count(is_sound => is_sound) <= options.min_partners
      or every verdict in found.dishes { verdict is not :unsolved(_) }
  }

  if calibrate(prediction, measurements, options) returns found
      and not [one, another].has(found.reference)
      and every dish in [found.reference, one, another] { found.dishes[dish] is not :faulty(_) }
      and is_full(
        rules.trusted(measurements, found.measurements, prediction),
        prediction.dish_count,
      )
      and rules.sound_group(found.dishes).count(is_sound => is_sound) > options.min_partners {
    trusted = rules.trusted(measurements, found.measurements, prediction)
    a_full_array_loses_no_dish(found.dishes, trusted, naming(found.reference, options))
    a_triangle_is_enough(found.dishes, trusted, found.reference, one, another)
  }
}

proof fn a_full_array_loses_no_dish(dishes: [Verdict], pairs: [Measurement], options: Options) {
  spec sound = rules.sound_group(dishes)

  require is_full(pairs, dishes.size), chain_rules.follows_min_partners(dishes, pairs, options)
  require rules.is_in(sound, options.reference),
    sound.count(is_sound => is_sound) > options.min_partners
  require dishes.size <= Size.max_items()

  claim chain_rules.leaves_none_out(dishes)

  prove every dish in 0..dishes.size {
    rules.partner_count(dish, sound, pairs) >= options.min_partners
  } by {
    all_the_others_are_partners(dish, sound, pairs)
  }
}

proof fn all_the_others_are_partners(dish: Size, group: [Bool], pairs: [Measurement]) {
  require every other in 0..group.size { other == dish or has_pair(pairs, dish, other) }

  spec itself = if dish < group.size { 1 } else { 0 }
  claim rules.partner_count(dish, group, pairs) >= group.count(is_member => is_member) - itself

  if group.size > 0 {
    all_the_others_are_partners(dish, group[..group.size - 1], pairs)
  }
}

proof fn a_triangle_is_enough(
  dishes: [Verdict],
  pairs: [Measurement],
  reference: Int,
  one: Int,
  another: Int,
) {
  require is_full(pairs, dishes.size), 0 <= reference < dishes.size
  require every pair in pairs { rules.has_real_dishes(pair, dishes.size) }
  require chain_rules.follows_every_chain(dishes, pairs, reference)
  require chain_rules.solves_what_is_determined(dishes, pairs), chain_rules.leaves_none_out(dishes)
  require 0 <= one < another < dishes.size, one != reference, another != reference
  require dishes[reference] is not :faulty(_),
    dishes[one] is not :faulty(_),
    dishes[another] is not :faulty(_)

  claim every verdict in dishes { verdict is not :unsolved(_) }

  prove every dish, verdict in dishes { verdict is not :unsolved(:no_chain) } by {
    prove dish == reference or has_pair(pairs, reference, dish)
  }

  linked = chain_rules.linked_in(dishes)
  prove linked.has(reference), linked.has(one), linked.has(another)
  prove has_pair(pairs, reference, one),
    has_pair(pairs, reference, another),
    has_pair(pairs, one, another)
  prove chains.has_odd_loop_among(linked, pairs)
}

// calibrate's claims give a formula for a correction. This says that it does undo the gain.
pub proof fn a_correction_undoes_its_gain(solution: Solution) {
  spec gain = solution.gain

  require gain.re.abs() <= 1e12, gain.im.abs() <= 1e12, power(gain) >= 1e-24

  spec left = product(gain, solution.correction())
  claim (left.re - 1.0).abs() <= 1e-14
  claim left.im.abs() <= 1e-14
}
