// Times the package on full-size arrays, and checks its answers against the plain version's.

import dishcal { Options }
import random
import extra/timing
import ../tests/extended
import ../tests/simulation { Observation, frequency }

// This is five times the noise, whose two parts are each 0.2.
const sifted = Options { max_residual: 1.4 }
const choosing = Options { choose_reference: true }

const timing_options = timing.Options { time_per_case: 300ms, rounds: 15 }

// A call of `calibrate` to time, with its name.
type Case = (Str, Observation, Options)

fn time_cases(edit bench: timing.Bench, cases: [Case]) {
  for (name, seen, options) in cases {
    prediction = seen.prediction()
    inputs = timing.inputs([seen.measurements])
    bench.time(name, inputs, each => dishcal.calibrate(prediction, each, options))
  }
}

// Returns whether the answers were right.
fn run(name: Str, dish_count: Size, source_count: Size) -> Bool {
  var rng = random.new(1)
  healthy = simulation.observe(edit rng, dish_count, source_count, noise: 0.2)
  var broken = copy healthy
  broken.break_dish(edit rng, 5, :loud_hiss)
  broken.break_dish(edit rng, 41, :drifting_phase)
  broken.flag_where((_, _) => rng.chance(0.1))
  var spoiled = copy healthy
  hit = spoiled.interfere(edit rng, 0.05, 10.0, 1e6)
  var battered = copy broken
  _ = battered.interfere(edit rng, 0.05, 10.0, 1e6)

  start = Clock.monotonic()
  expected = healthy.calibrate_plainly()
  plain_time = Clock.monotonic() - start

  cases = [
    ("calibrate", healthy, Options {}),
    ("calibrate, 2 faulty", broken, Options {}),
    ("choose_reference", healthy, choosing),
    ("choose_reference, 2 faulty", broken, choosing),
    ("max_residual", healthy, sifted),
    ("max_residual, 5% hit", spoiled, sifted),
    ("max_residual, 5% hit, 2 faulty", battered, sifted),
  ]

  report = timing.run(timing_options, (edit bench) => {
    bench.time(
      "predict",
      timing.inputs([frequency]),
      hertz => dishcal.predict(healthy.dishes, healthy.sources, hertz).at(0, 1),
    )
    time_cases(edit bench, cases)
  })

  Console.print("{name}: {dish_count} dishes and {source_count} sources")
  Console.print(report.text())
  Console.print("The plain version takes {plain_time.ms()} ms to predict and calibrate.\n")

  result = broken.calibrate()
  simulation.agree(healthy.calibrate().dishes, expected)
    and healthy.matches_plain(method: :stefcal)
    and broken.matches_plain()
    and broken.matches_plain(method: :stefcal)
    and result.faulty() == [5, 41]
    and result.unsolved() == []
    and broken.is_recovered(result.dishes, 0.02)
    and healthy.calibrate(sifted) == healthy.calibrate()
    and spoiled.calibrate(sifted).outliers() == hit
    and battered.calibrate(sifted).faulty() == [5, 41]
    and battered.matches_plain(sifted)
    and broken.matches_plain(choosing)
}

// Times 64 dishes under an extended source, and returns whether the answers were right.
fn run_extended() -> Bool {
  var rng = random.new(1)
  ring = extended.ring(64, 4000.0, 0.01)
  var spoiled = copy ring, core = extended.core(64, 48, 0.49)
  spoiled.hit(edit rng, 1, 1000.0)
  extended.roughen(edit rng, edit core, 0.01)
  core.break_dish(edit rng, 1, :only_hiss)
  limited = Options { max_residual: 0.05 }

  cases = [
    ("ring", ring, Options {}),
    ("ring, max_residual", ring, limited),
    ("ring, max_residual, 1 hit", spoiled, limited),
    ("core, 1 faulty", core, Options {}),
  ]

  report = timing.run(timing_options, (edit bench) => time_cases(edit bench, cases))
  Console.print("An extended source: 64 dishes\n{report.text()}\n")
  ring.calibrate(limited) == ring.calibrate()
    and spoiled.calibrate(limited).outliers() == [1]
    and core.calibrate().faulty() == [1]
    and cases.all(((_, seen, options)) => seen.matches_plain(options))
}

fn main() -> u8 {
  are_right = [run("MeerKAT", 64, 1000), run("SKA-Mid", 197, 10_000), run_extended()]
  if are_right.has(false) {
    Log.line("the package's answers were wrong")
    return 1
  }

  Console.print("The answers match the plain version's.")
  0
}
