// The words that a caller sees when input is refused.

import dishcal { Source }
import ./by_hand { flat, pair }
import ./simulation { Observation }

fn refusal(seen: Observation) -> Text? {
  _ = seen.calibrate() catch problem { return "{problem}" }
  none
}

test "a bad frequency is named" {
  seen = Observation { ..flat(4), frequency: 0.0 }
  expect refusal(seen) == "the frequency isn't a finite number above zero"
}

test "a bad position is named by its dish" {
  var seen = flat(4)
  seen.dishes[2].u = F64.nan()
  expect refusal(seen) == "the position of dish 2 isn't finite"
}

test "a source that's off the sky is named by its place" {
  var seen = flat(4)
  seen.sources.push(Source { l: 0.8, m: 0.8, flux: 1.0 })
  expect refusal(seen) == "source 1 isn't on the sky, or its flux isn't finite"
}

test "a flux that's too large to square is put down to the floats" {
  var seen = flat(4)
  seen.sources[0].flux = 1e200
  expect refusal(seen) == "the numbers are too large or too small for 64-bit floats to work with"
}

test "a measurement of an unlisted dish is named by its place" {
  var seen = flat(4)
  seen.measurements.push(pair(0, 4))
  expect refusal(seen) == "measurement 6 names a dish that isn't in the list"
}

test "an unflagged NaN is named by its place" {
  var seen = flat(4)
  seen.measurements.push(pair(0, 1, F64.nan()))
  expect refusal(seen) == "measurement 6 isn't flagged, but is too large or not a number"
}
