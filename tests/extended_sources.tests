// Under an extended source, short pairs see far more than long ones, and the faintest mostly noise.

import dishcal { Calibration, Options }
import ./extended { ring }
import ./simulation { Observation }

// Whether just these dishes are faulty, and the rest have gains within a share of the true ones.
fn is_right(result: Calibration, seen: Observation, share: F64, faulty: [Int] = []) -> Bool {
  result.faulty() == faulty
    and result.unsolved() == []
    and seen.is_recovered(result.dishes, share, result.reference)
}

test "a ring's phases are right with any reference, and the measurements either way round" {
  var seen = ring(32, 3000.0, 0.1)
  if each(false, true) { seen.measurements.reverse() }
  for reference in 0..32 {
    expect is_right(seen.calibrate(Options { reference }), seen, 0.02)
  }
}

test "a ring is solved though most of its pairs should see less than the noise" {
  seen = ring(64, 3000.0, 1.0)
  expect is_right(seen.calibrate(), seen, 0.05)
}
