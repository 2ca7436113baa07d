import dishcal { Complex, Position, Source, predict }
import random { Rng }
import ./plain
import ./simulation { frequency, meter_waves }

const origin = Position { u: 0.0, v: 0.0, w: 0.0 }
const centered = Source { l: 0.0, m: 0.0, flux: 2.0 }

// The largest difference from the plain version in any pair, as a share of the total flux.
fn worst_error(dishes: [Position], sources: [Source]) -> F64 {
  prediction = predict(dishes, sources, frequency)
  var worst = 0.0
  for first, a in dishes {
    for second, b in dishes {
      expected = plain.predict(a, b, sources, frequency)
      worst = max(worst, plain.distance(prediction.at(first, second), expected))
    }
  }

  worst / sources.sum(source => source.flux.abs())
}

test "a source a quarter of a wave nearer to the first dish is at -90 degrees" {
  east = Position { ..origin, u: 0.5 }
  prediction = predict([east, origin], [Source { l: 0.5, m: 0.0, flux: 3.0 }], meter_waves)
  expect plain.distance(prediction.at(0, 1), Complex { re: 0.0, im: -3.0 }) < 1e-12
  expect plain.distance(prediction.at(1, 0), Complex { re: 0.0, im: 3.0 }) < 1e-12
  expect plain.distance(prediction.at(1, 1), Complex { re: 3.0, im: 0.0 }) < 1e-12
}

test "every phase around the circle is right" {
  for step in -500..=500 {
    source = Source { l: F64(step) / 500.0, m: 0.0, flux: 1.0 }
    east = Position { ..origin, u: 1.0 }
    expected = plain.predict(origin, east, [source], meter_waves)
    expect plain.distance(predict([origin, east], [source], meter_waves).at(0, 1), expected) < 1e-12
  }
}

test "it matches the plain version on either side of a full tile and a full batch" {
  var rng = random.new(1)
  dishes = simulation.dishes(edit rng, each(1, 7, 8, 9, 16, 17, 25, 33))
  expect worst_error(dishes, simulation.sources(edit rng, each(1, 31, 32, 33, 47, 48, 49, 70)))
    < 1e-10
}

test "sources may be anywhere on the sky, and have negative flux" (seed: u32) {
  var rng = random.new(seed)
  dishes = simulation.dishes(edit rng, each(10, 19))
  sources = simulation.sources(edit rng, 5).map(source => {
    Source { l: source.l * 45.0, m: source.m * 45.0, flux: source.flux - 4.0 }
  })

  expect worst_error(dishes, sources) < 1e-9
}

test "a distant origin costs no precision" {
  var rng = random.new(2)
  dishes = simulation.dishes(edit rng, 5).map(dish => Position { ..dish, u: dish.u + 1e11 })
  expect worst_error(dishes, simulation.sources(edit rng, 3)) < 1e-10
}

test "a few stray dishes cost the other pairs no precision, wherever they're listed" (seed: u32) {
  var rng = random.new(seed)
  offset = each(0.0, 1e11)
  var dishes = simulation.dishes(edit rng, 12).map(dish => Position { ..dish, u: dish.u + offset })
  strays = List.filled_by(rng.between(1, 5), _ => rng.below(dishes.size))
  for stray in strays {
    size = F64(10).pow(40.0 * rng.float())
    dishes[stray] = Position {
      u: size * rng.normal(),
      v: size * rng.normal(),
      w: size * rng.normal(),
    }
  }

  sources = simulation.sources(edit rng, 3)
  prediction = predict(dishes, sources, frequency)
  for first, a in dishes {
    for second, b in dishes {
      if strays.has(first) or strays.has(second) { continue }
      expected = plain.predict(a, b, sources, frequency)
      expect plain.distance(prediction.at(first, second), expected) < 1e-9
    }
  }
}

// Anything from a meter to the largest float, and often just far enough to cost a few digits.
fn any_coordinate(edit rng: Rng) -> F64 {
  size = match rng.below(5) {
    0 => 0.0
    1 => F64(10).pow(308.0 * rng.float())
    2 => if rng.chance(0.2) { F64.max_value() } else { 0.0 }
    else => F64(10).pow(14.0 * rng.float())
  }

  if rng.chance(0.5) { size } else { -size }
}

test "a pair's prediction is right wherever any number of other dishes are" (seed: u32) {
  var rng = random.new(seed)
  sites = List.filled_by(rng.between(1, 6), _ => Position {
    u: any_coordinate(edit rng),
    v: any_coordinate(edit rng),
    w: any_coordinate(edit rng),
  })

  dishes = simulation.dishes(edit rng, rng.between(2, 30)).map(dish => {
    site = sites[rng.below(sites.size)]
    Position { u: site.u + dish.u, v: site.v + dish.v, w: site.w + dish.w }
  })

  width = F64(10).pow(3.0 * rng.float() - 2.0)
  sources = simulation.sources(edit rng, [1, 2, 3, 50][rng.below(4)]).map(source => {
    Source { l: source.l * width, m: source.m * width, flux: source.flux * rng.normal() }
  })

  prediction = predict(dishes, sources, frequency)
  total_flux = sources.sum(source => source.flux.abs())
  for first, a in dishes {
    for second, b in dishes {
      // Only a pair's own length may cost it digits, and a very long one has none left.
      length = (a.u - b.u).hypot(a.v - b.v).hypot(a.w - b.w)
      if length > 1e14 { continue }
      error = plain.distance(prediction.at(first, second), plain.predict(a, b, sources, frequency))
      expect error < (5e-11 + (4e-15 + 2e-14 * width) * length) * total_flux
    }
  }
}

test "there may be no dishes or no sources" {
  expect predict([], [centered], frequency).dish_count == 0
  expect predict([origin, origin], [], frequency).at(0, 1) == Complex { re: 0.0, im: 0.0 }
}

test "a bad number is refused, with its place" {
  bad = each(F64.nan(), F64.infinity())
  expect predict([origin], [], each(0.0, -1.0, bad)) fails :bad_frequency
  expect predict([origin, Position { ..origin, w: bad }], [], frequency) fails :bad_position(1)
  expect predict([], [centered, Source { ..centered, flux: bad }], frequency) fails :bad_source(1)
  expect predict([], [Source { ..centered, m: bad }], frequency) fails :bad_source(0)
  expect predict([], [Source { l: 0.8, m: 0.8, flux: 1.0 }], frequency) fails :bad_source(0)
  expect predict([origin], [Source { ..centered, flux: 1e200 }], frequency) fails :out_of_range
}
