// Ranks the dishes as references.

import ./measurement { Measurement }
import ./rules
import ./sky { Prediction }

const most_tries = 5

// The dishes to try, best first.
pub fn candidates(measurements: [Measurement], prediction: Prediction) -> List<Int> {
  require prediction.dish_count <= Size.max_items()

  claim result.size == min(most_tries, prediction.dish_count)
  claim every dish in result { 0 <= dish < prediction.dish_count }

  spec usable = rules.usable(measurements, prediction)
  claim rules.are_the_candidates(result, usable, prediction.dish_count)

  // No try is spent on a dish that has nothing usable, while one that has goes untried.
  claim every dish in result {
    every other in 0..prediction.dish_count {
      result.has(other)
        or rules.measurement_count(dish, usable) > 0
        or rules.measurement_count(other, usable) == 0
    }
  }

  claim never panics
  claim terminates

  best_of(count_measurements(measurements, prediction.dish_count))
}

// The sort is stable, so a tie goes to the lower number.
fn best_of(counts: [Int]) -> List<Int> {
  var dishes = List.filled_by(counts.size, dish => Int(dish))
  dishes.sort_by_int(dish => -counts[dish])
  dishes.truncate(most_tries)
  dishes
}

// How many measurements each dish has with other dishes. A flagged one can't count, since the
// reference shapes every correction.
fn count_measurements(measurements: [Measurement], dish_count: Size) -> List<Int> {
  require dish_count <= Size.max_items()

  claim result.size == dish_count
  claim every count in result { 0 <= count <= measurements.size }
  claim if every each in measurements { rules.has_real_dishes(each, dish_count) } {
    every dish, count in result { count == rules.standing(dish, measurements) }
  }

  claim never panics
  claim terminates

  var counts = List.filled(dish_count, 0)
  for at, each in measurements {
    invariant if every pair in measurements { rules.has_real_dishes(pair, dish_count) } {
      every dish, total in counts { total == rules.standing(dish, measurements[..at]) }
    }

    // The first try refuses a dish that doesn't exist.
    if not each.is_within(dish_count) { continue }
    count = Int((each.flags == 0) & (each.first != each.second))
    counts[each.first] += count
    counts[each.second] += count
  }

  counts
}

pub proof fn ignores_flagged(a: [Measurement], b: [Measurement], prediction: Prediction) {
  require prediction.dish_count <= Size.max_items()
  require identical(rules.unflagged(a), rules.unflagged(b))
  require every each in a { rules.has_real_dishes(each, prediction.dish_count) }
  require every each in b { rules.has_real_dishes(each, prediction.dish_count) }

  claim candidates(b, prediction) returns _
    and identical(candidates(a, prediction), candidates(b, prediction))

  prove identical(
    count_measurements(a, prediction.dish_count),
    count_measurements(b, prediction.dish_count),
  )
}
