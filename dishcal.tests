import random
import ./tests/simulation

// These arrays are large enough for either solver.
test "exactly the dishes with no chain to the reference are unsolved" (seed: u32) {
  var rng = random.new(seed)
  var seen = simulation.observe(edit rng, rng.between(12, 28), 1, noise: 0.1)
  others = List.filled_by(seen.dishes.size - 1, at => at + 1)
  island = rng.sample(others, rng.below(5)).sorted()

  // One dish may hang on by a single pair.
  [hanger, host] = rng.sample(others.filter(dish => not island.has(dish)), 2) else panic("too few")
  (has_hanger, has_inner_pairs) = (rng.chance(0.5), rng.chance(0.5))
  seen.flag_where((first, second) => {
    if island.has(first) or island.has(second) {
      return not (has_inner_pairs and island.has(first) and island.has(second))
    }

    has_hanger and (first == hanger or second == hanger) and first + second - hanger != host
  })

  result = calibrate(seen.prediction(), seen.measurements)
  expect result.unsolved() == island and result.faulty() == []
  expect island.all(dish => result.dishes[dish] == :unsolved(:no_chain))
}
