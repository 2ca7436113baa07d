// Ranks the dishes as references.

import ./measurement { Measurement }
import ./rules
import ./sky { Prediction }

const most_tries = 5

// The dishes to try, best first.
pub fn candidates(measurements: [Measurement], prediction: Prediction) -> List<Int> {
  require prediction.dish_count <= Size.max_items()

  claim result.size == min(most_tries, prediction.dish_count)
  claim every dish in result { 0 <= dish < prediction.dish_count }

  spec usable = rules.usable(measurements, prediction)
  claim rules.are_the_candidates(result, usable, prediction.dish_count)

  // No try is spent on a dish that has nothing usable, while one that has goes untried.
  claim every dish in result {
    every other in 0..prediction.dish_count {
      result.has(other)
        or rules.measurement_count(dish, usable) > 0
        or rules.measurement_count(other, usable) == 0
    }
  }

  claim never panics
  claim terminates

  best_of(count_usable(measurements, prediction))
}

// The sort is stable, so a tie goes to the lower number.
fn best_of(counts: [Int]) -> List<Int> {
  var dishes = List.filled_by(counts.size, dish => Int(dish))
  dishes.sort_by_int(dish => -counts[dish])
  dishes.truncate(most_tries)
  dishes
}

// How many usable measurements each dish has.
fn count_usable(measurements: [Measurement], prediction: Prediction) -> List<Int> {
  require prediction.dish_count <= Size.max_items()

  claim result.size == prediction.dish_count
  claim every count in result { 0 <= count <= measurements.size }
  claim every dish, count in result {
    count == rules.measurement_count(dish, rules.usable(measurements, prediction))
  }

  claim never panics
  claim terminates

  var counts = List.filled(prediction.dish_count, 0)
  for at, each in measurements {
    invariant every dish, count in counts {
      count == rules.measurement_count(dish, rules.usable(measurements[..at], prediction))
    }

    if not each.is_usable(prediction) { continue }
    counts[each.first] += 1
    counts[each.second] += 1
  }

  counts
}

pub proof fn ignores_unusable(a: [Measurement], b: [Measurement], prediction: Prediction) {
  require prediction.dish_count <= Size.max_items()
  require identical(rules.usable(a, prediction), rules.usable(b, prediction))

  claim candidates(b, prediction) returns _
    and identical(candidates(a, prediction), candidates(b, prediction))
}
