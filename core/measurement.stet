// Decides which measurements may take part in a solution.

import ./complex { Complex }
import ./problem { Problem }
import ./rules
import ./sky { Prediction }

// What the dishes at two positions in the list of dishes measured. The bits of `flags` mean
// whatever the caller likes, and the measurement is flagged if any of them is set.
pub data Measurement { first: Int, second: Int, value: Complex, flags: u32 = 0 }

internal fn Measurement.is_within(self, dish_count: Int) -> Bool {
  0 <= @first < dish_count and 0 <= @second < dish_count
}

// A flagged measurement may hold any value at all.
pub fn check(measurements: [Measurement], dish_count: Size) {
  claim if succeeds {
    every each in measurements { each.is_within(dish_count) }
  }

  claim succeeds == every each in measurements { rules.is_valid(each, dish_count) }
  claim if fails found { rules.blames_a_bad_one(found, measurements, dish_count) }

  for at, measurement in measurements {
    if not measurement.is_within(dish_count) { fail Problem.no_such_dish(at) }
    if measurement.flags == 0 and not measurement.value.power().is_finite() {
      fail Problem.bad_measurement(at)
    }
  }
}

// A dish that's paired with itself mostly measures its own noise. An exact zero comes from a dead
// dish or a lost packet, and has no phase to pass along a chain. A value so small that its square
// loses digits counts as zero. sums.stet has this rule too, and is held to the same definition.
pub fn Measurement.is_usable(self, prediction: Prediction) -> Bool {
  claim result == rules.is_usable(self, prediction)
  claim never panics

  @flags == 0
    and @is_within(prediction.dish_count)
    and @first != @second
    and @value.power() >= F64.smallest_normal()
    and prediction.has_signal(@first, @second)
}

pub fn usable(measurements: [Measurement], prediction: Prediction) -> List<Measurement> {
  claim identical(result, rules.usable(measurements, prediction))
  claim never panics

  measurements.filter(each => each.is_usable(prediction))
}
