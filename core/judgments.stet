// The verdicts on the dishes, together with the marks that say which measurements are outliers.

import ./correcting { Calibrated }
import ./measurement { Measurement }
import ./rules { sound_pairs }
import ./sifting_rules
import ./sky { Prediction }
import ./verdicts { Verdict }

// `is_outlier` has a mark for each usable measurement that has no faulty dish.
pub data Judgment { dishes: List<Verdict>, is_outlier: List<Bool> }

internal inline fn is_sound(pair: Measurement, dishes: [Verdict]) -> Bool {
  dishes[pair.first] is not :faulty(_) and dishes[pair.second] is not :faulty(_)
}

// Marks the outliers among the calibrated versions of the measurements that were judged.
pub fn Judgment.mark_outliers(
  self,
  edit calibrated: [Calibrated],
  measurements: [Measurement],
  prediction: Prediction,
) {
  proved require calibrated.size == measurements.size, @dishes.size == prediction.dish_count
  proved require every each in calibrated { not each.is_outlier }
  proved require @is_outlier.size
    == sound_pairs(rules.usable(measurements, prediction), @dishes).size

  claim sifting_rules.shows_the_marks(calibrated, self, measurements, prediction)
  claim every at, each in calibrated {
    identical(Calibrated { ..each, is_outlier: false }, (old calibrated)[at])
  }

  claim never panics
  claim terminates

  if not @is_outlier.has(true) { return }
  var judged_count = 0
  for at, each in measurements {
    invariant judged_count
      == sound_pairs(rules.usable(measurements[..at], prediction), @dishes).size
    invariant every place, returned in calibrated {
      returned.is_outlier
        == (place < at and sifting_rules.has_a_mark(place, self, measurements, prediction))
    }

    if not (each.is_usable(prediction) and is_sound(each, @dishes)) { continue }
    proof sifting_rules.a_start_has_no_more_judged(measurements, at + 1, @dishes, prediction)
    calibrated[at].is_outlier = @is_outlier[judged_count]
    judged_count += 1
  }
}
