// Times the package on full-size arrays, and checks its answers against the plain version's.

import dishcal { Options }
import random
import extra/timing
import ../tests/extended
import ../tests/simulation { Observation, frequency }

// This is five times the noise, whose two parts are each 0.2.
const sifted = Options { max_residual: 1.4 }
const choosing = Options { choose_reference: true }

// Returns whether the answers were right.
fn run(name: Str, dish_count: Size, source_count: Size) -> Bool {
  var rng = random.new(1)
  healthy = simulation.observe(edit rng, dish_count, source_count, noise: 0.2)
  var broken = copy healthy
  broken.break_dish(edit rng, 5, :loud_hiss)
  broken.break_dish(edit rng, 41, :drifting_phase)
  broken.flag_where((_, _) => rng.chance(0.1))
  var spoiled = copy healthy
  hit = spoiled.interfere(edit rng, 0.05, 10.0, 1e6)
  var battered = copy broken
  _ = battered.interfere(edit rng, 0.05, 10.0, 1e6)

  start = Clock.monotonic()
  expected = healthy.calibrate_plainly()
  plain_time = Clock.monotonic() - start

  Console.print("{name}: {dish_count} dishes and {source_count} sources")
  Console.print(times(healthy, broken, spoiled, battered))
  Console.print("The plain version takes {plain_time.ms()} ms to predict and calibrate.\n")

  result = broken.calibrate()
  simulation.agree(healthy.calibrate().dishes, expected)
    and healthy.matches_plain(method: :stefcal)
    and broken.matches_plain()
    and broken.matches_plain(method: :stefcal)
    and result.faulty() == [5, 41]
    and result.unsolved() == []
    and broken.is_recovered(result.dishes, 0.02)
    and healthy.calibrate(sifted) == healthy.calibrate()
    and spoiled.calibrate(sifted).outliers() == hit
    and battered.calibrate(sifted).faulty() == [5, 41]
    and battered.matches_plain(sifted)
    and broken.matches_plain(choosing)
}

fn times(
  healthy: Observation,
  broken: Observation,
  spoiled: Observation,
  battered: Observation,
) -> Text {
  prediction = dishcal.predict(healthy.dishes, healthy.sources, frequency)
  frequencies = timing.inputs([frequency])
  (good, bad) = (timing.inputs([healthy.measurements]), timing.inputs([broken.measurements]))
  (hit, worst) = (timing.inputs([spoiled.measurements]), timing.inputs([battered.measurements]))
  report = timing.run(timing.Options { time_per_case: 300ms, rounds: 15 }, (edit bench) => {
    bench.time(
      "predict",
      frequencies,
      hertz => dishcal.predict(healthy.dishes, healthy.sources, hertz).at(0, 1),
    )
    bench.time("calibrate", good, measurements => dishcal.calibrate(prediction, measurements))
    bench.time(
      "calibrate, 2 faulty",
      bad,
      measurements => dishcal.calibrate(prediction, measurements),
    )
    bench.time("choose_reference", good, each => dishcal.calibrate(prediction, each, choosing))
    bench.time(
      "choose_reference, 2 faulty",
      bad,
      each => dishcal.calibrate(prediction, each, choosing),
    )
    bench.time("max_residual", good, each => dishcal.calibrate(prediction, each, sifted))
    bench.time("max_residual, 5% hit", hit, each => dishcal.calibrate(prediction, each, sifted))
    bench.time(
      "max_residual, 5% hit, 2 faulty",
      worst,
      each => dishcal.calibrate(prediction, each, sifted),
    )
  })

  report.text()
}

// Times 64 dishes under an extended source, and returns whether the answers were right.
fn run_extended() -> Bool {
  var rng = random.new(1)
  ring = extended.ring(64, 4000.0, 0.01)
  var spoiled = copy ring, core = extended.core(48, 0.49)
  spoiled.hit(edit rng, 1, 1000.0)
  extended.roughen(edit rng, edit core, 0.01)
  core.break_dish(edit rng, 1, :only_hiss)
  limited = Options { max_residual: 0.05 }

  cases = [
    ("ring", ring, Options {}),
    ("ring, max_residual", ring, limited),
    ("ring, max_residual, 1 hit", spoiled, limited),
    ("core, 1 faulty", core, Options {}),
  ]

  report = timing.run(timing.Options { time_per_case: 300ms, rounds: 15 }, (edit bench) => {
    for (name, seen, options) in cases {
      prediction = seen.prediction()
      inputs = timing.inputs([seen.measurements])
      bench.time(name, inputs, each => dishcal.calibrate(prediction, each, options))
    }
  })

  Console.print("An extended source: 64 dishes\n{report.text()}\n")
  ring.calibrate(limited) == ring.calibrate()
    and spoiled.calibrate(limited).outliers() == [1]
    and core.calibrate().faulty() == [1]
    and cases.all(((_, seen, options)) => seen.matches_plain(options))
}

fn main() -> u8 {
  are_right = [run("MeerKAT", 64, 1000), run("SKA-Mid", 197, 10_000), run_extended()]
  if are_right.has(false) {
    Log.line("the package's answers were wrong")
    return 1
  }

  Console.print("The answers match the plain version's.")
  0
}
