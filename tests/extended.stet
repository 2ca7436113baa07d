// Made-up arrays under an extended source, where short pairs should see far more than long ones.

import dishcal { Complex, Measurement, Position, Source }
import math { tau }
import random { Rng }
import ./plain
import ./simulation { Observation, hiss, meter_waves }

// Every gain is 1, and each pair measures just what it should see.
pub fn perfect(dishes: [Position], sources: [Source]) -> Observation {
  prediction = dishcal.predict(dishes, sources, meter_waves)
  var measurements = List<Measurement>()
  for first in 0..dishes.size {
    for second in first + 1..dishes.size {
      measurements.push(Measurement { first, second, value: prediction.at(first, second) })
    }
  }

  gains = dishes.map(_ => Complex { re: 1.0, im: 0.0 })
  Observation { dishes, sources, gains, measurements, frequency: meter_waves }
}

// A Gaussian patch with a flux of 56.5. A pair sees half of it at 620 m, and almost none past 2 km.
pub fn patch() -> List<Source> {
  var sources = List<Source>()
  for j in -10..=10 {
    for k in -10..=10 {
      flux = (-F64(j * j + k * k) / 18.0).exp()
      sources.push(Source { l: F64(j) / 10_000.0, m: F64(k) / 10_000.0, flux })
    }
  }

  sources
}

fn toward(turns: F64, distance: F64) -> Position {
  Position { u: distance * (tau * turns).cos(), v: distance * (tau * turns).sin(), w: 0.0 }
}

// A ring under the patch. Each measurement is off by just `noise`.
pub fn ring(dish_count: Size, radius: F64, noise: F64 = 0.0) -> Observation {
  dishes = List.filled_by(dish_count, dish => toward(F64(dish) / F64(dish_count), radius))
  var seen = perfect(dishes, patch())
  for edit each in seen.measurements {
    phase = F64(each.first.pow(2) + each.second.pow(3))
    each.value = plain.add(each.value, plain.polar(noise, phase))
  }

  seen
}

pub type Layout = ring | three_arms | grid

// Dishes under the patch, in any order, with neighbors about `spacing` apart.
pub fn laid_out(edit rng: Rng, layout: Layout, dish_count: Size, spacing: F64) -> Observation {
  var dishes = List.filled_by(dish_count, dish => match layout {
    :ring => toward(F64(dish) / F64(dish_count), spacing * F64(dish_count) / tau)
    :three_arms => toward(F64(dish % 3) / 3.0, spacing * (F64(dish / 3) + 0.6))
    :grid => Position { u: spacing * F64(dish % 6), v: spacing * F64(dish / 6), w: 0.0 }
  })

  for edit dish in dishes {
    dish.u += 0.05 * spacing * rng.normal()
    dish.v += 0.05 * spacing * rng.normal()
  }

  if rng.chance(0.5) { rng.shuffle(edit dishes) }
  perfect(dishes, patch())
}

// Each dish is in the cluster with the given number, from 0 to 99. Two dishes of one cluster should
// see 100 * flux + 1, and every other pair should see 1.
pub fn clustered(clusters: [Int], flux: F64) -> Observation {
  dishes = List.filled_by(clusters.size, dish => Position {
    u: 100.0 * F64(clusters[dish]),
    v: 15.0 * F64(clusters[..dish].count(each => each == clusters[dish])),
    w: 0.0,
  })

  line = List.filled_by(100, k => Source { l: F64(k) / 10_000.0, m: 0.0, flux })
  perfect(dishes, line + [Source { l: 0.0, m: 0.0, flux: 1.0 }])
}

// The first few dishes are one cluster, and each of the rest stands alone.
pub fn core(dish_count: Size, core_size: Size, flux: F64) -> Observation {
  clustered(List.filled_by(dish_count, dish => max(dish - core_size + 1, 0)), flux)
}

pub type Damage = dead | scrambled

// The dish's pair with dish x is turned by x squared radians. If it's dead, that pair's size is 1.
pub fn with_damage(take seen: Observation, dish: Int, damage: Damage) -> Observation {
  for edit each in seen.measurements {
    if each.first != dish and each.second != dish { continue }
    turn = plain.polar(1.0, F64((each.first + each.second - dish).pow(2)))
    each.value = match damage {
      :dead => turn
      :scrambled => plain.multiply(each.value, turn)
    }
  }

  seen
}

// Gives a perfect observation noise of some root-mean-square size, and then drawn gains.
pub fn roughen(edit rng: Rng, edit seen: Observation, noise: F64) {
  for edit gain in seen.gains {
    gain = plain.polar((2.0 * rng.float() - 1.0).exp2(), tau * rng.float())
  }

  for edit each in seen.measurements {
    noisy = plain.add(each.value, hiss(edit rng, noise * F64(0.5).sqrt()))
    each.value = plain.distort(seen.gains[each.first], seen.gains[each.second], noisy)
  }
}

// Neighbors should see from 30 to 50, and the noise, which is returned too, is from 0.01 to 1.
pub fn sound_array(edit rng: Rng, layout: Layout, count: Size) -> (Observation, F64) {
  var seen = laid_out(edit rng, layout, count, 250.0 + 350.0 * rng.float())
  noise = F64(0.01).pow(rng.float())
  roughen(edit rng, edit seen, noise)
  if rng.chance(0.5) { rng.shuffle(edit seen.measurements) }
  (seen, noise)
}
