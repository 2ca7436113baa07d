// Ranks the dishes as references.

import ./measurement { Measurement }

const most_tries = 5

// The dishes to try, best first. The sort is stable, so a tie goes to the lower number.
pub fn candidates(measurements: [Measurement], dish_count: Size) -> List<Int> {
  counts = count_measurements(measurements, dish_count)
  var dishes = List.filled_by(dish_count, dish => Int(dish))
  dishes.sort_by_int(dish => -counts[dish])
  dishes.truncate(most_tries)
  dishes
}

// How many measurements each dish has with other dishes. A flagged one can't count, since the
// reference shapes every correction.
fn count_measurements(measurements: [Measurement], dish_count: Size) -> List<Int> {
  var counts = List.filled(dish_count, 0)
  for each in measurements {
    // The first try refuses a dish that doesn't exist.
    if not each.is_within(dish_count) { continue }
    count = Int((each.flags == 0) & (each.first != each.second))
    counts[each.first] += count
    counts[each.second] += count
  }

  counts
}
