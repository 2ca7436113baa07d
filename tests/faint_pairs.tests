// Pairs for which the sources nearly cancel.

import dishcal { Complex, Measurement, Options, Position, Source }
import random
import ./plain
import ./simulation { meter_waves }

test "a dish that hangs on a faint pair is solved only if that sees over 1e-4 of the flux" {
  (flux, bright, faint, is_usable) = each(
    (1.000004, 2.000004, 0.000004, false),
    (1.0001, 2.0001, 0.0001, false),
    (1.0004, 2.0004, 0.0004, true),
  )

  dishes = [0.0, 2.0, 4.0, 60_001.0].map(u => Position { u, v: 0.0, w: 0.0 })
  sources = [Source { l: 0.0, m: 0.0, flux }, Source { l: 0.5, m: 0.0, flux: 1.0 }]
  pairs = [(0, 1, bright), (0, 2, bright), (1, 2, bright), (2, 3, faint)].map(
    ((first, second, re)) => Measurement { first, second, value: Complex { re, im: 0.0 } }
  )

  found = dishcal.calibrate(dishcal.predict(dishes, sources, meter_waves), pairs).dishes
  expected = plain.calibrate(dishes, sources, meter_waves, pairs, Options {}, :in_turn)
  expect simulation.agree(found, expected.verdicts)
  expect found[..3].all(simulation.has_unit_gain)
  expect if is_usable {
    simulation.has_unit_gain(found[3])
  } else {
    found[3] is :unsolved(:no_chain)
  }
}

test "however faint a dish's only pair, it gets the plain version's correction or none" (
  seed: u32,
) {
  var rng = random.new(seed)
  share = F64(10).pow(if rng.chance(0.5) { -8.0 * rng.float() } else { 0.4 * rng.float() - 4.2 })
  var seen = simulation.observe_double(edit rng, rng.between(5, 40), alike: 1.0, unlike: share)

  // The sources still cancel for dish 1 at any odd number of steps, each of which is half a turn.
  seen.dishes[1].u *= F64(2 * rng.below(30_000) + 1)
  seen.measure(edit rng)
  seen.flag_where(
    (first, second) => (first % 2 == 1 or second % 2 == 1) and (first, second) != (1, 2)
  )

  // Absent dishes mustn't use up the few digits that the pair has to spare.
  placeholder = Position { u: F64(10).pow(5.0 + 4.0 * rng.float()), v: 0.0, w: 0.0 }
  seen.dishes.grow_by(rng.below(2 * seen.dishes.size), placeholder)

  expect seen.matches_plain()
  found = seen.calibrate().dishes
  expect seen.is_recovered(found, 1e-6)
  expect if share > 1e-4 { found[1] is :solved(_) } else { found[1] is :unsolved(:no_chain) }
}
