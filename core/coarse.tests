import random { Rng }
import ./complex { Complex }
import ./measurement { Measurement }
import ./rows { row_of }
import ./sky { Position, Source }

// Every pair should see 2, so its cross term is twice its value and its predicted power is 4.
fn sums_of(pairs: [Measurement], dish_count: Size) -> Sums {
  dishes = List.filled(dish_count, Position { u: 0.0, v: 0.0, w: 0.0 })
  sums.add_up(pairs, sky.predict(dishes, [Source { l: 0.0, m: 0.0, flux: 2.0 }], 1e9))
}

fn some_pairs(edit rng: Rng, dish_count: Size) -> List<Measurement> {
  pairs = List.filled_by(10 * dish_count, _ => Measurement {
    first: rng.below(dish_count),
    second: rng.below(dish_count),
    value: Complex { re: rng.normal(), im: rng.normal() },
  })

  pairs.filter(pair => pair.first != pair.second)
}

fn narrow(row: Row) -> CoarseRow {
  var narrowed = [F32(0); lanes]
  for k in 0..lanes { narrowed[k] = F32(row[k]) }
  narrowed
}

test "the exact and the coarse products match sums over the pairs" {
  var rng = random.new(1)
  dish_count = each(5, 16, 17, 31, 40)
  pairs = some_pairs(edit rng, dish_count)
  exact = sums_of(pairs, dish_count)
  votes = List.filled_by(exact.group_count, _ => Votes {
    re: row_of(_ => rng.normal()),
    im: row_of(_ => rng.normal()),
    power: row_of(_ => if rng.chance(0.2) { 0.0 } else { rng.float() }),
  })

  pulls = sums.weigh_votes(exact, votes)
  powers = sums.weigh_powers(exact, votes.map(vote => vote.power))
  coarse_votes =
    votes.map(vote => Votes { re: narrow(vote.re), im: narrow(vote.im), power: narrow(vote.power) })
  blank = [F32(0); lanes]
  var coarse_pulls = List.filled(votes.size, Pulls { re: blank, im: blank, stiffness: blank })
  var coarse_powers = List.filled(votes.size, blank)
  Coarse.of(exact).weigh_votes(coarse_votes, edit coarse_pulls)
  Coarse.of(exact).weigh_measured(coarse_votes.map(vote => vote.power), edit coarse_powers)

  for dish in 0..dish_count {
    var re = 0.0, im = 0.0, stiffness = 0.0, measured = 0.0, predicted = 0.0
    for pair in pairs.filter(pair => pair.first == dish or pair.second == dish) {
      other = pair.first + pair.second - dish
      (vote, k) = (votes[other / lanes], other % lanes)
      value = if pair.first == dish { pair.value } else { pair.value.conjugate() }
      pull = value.scaled(2.0).times(Complex { re: vote.re[k], im: vote.im[k] })
      (re, im, stiffness) = (re + pull.re, im + pull.im, stiffness + 4.0 * vote.power[k])
      measured += value.power() * vote.power[k]
      if vote.power[k] != 0.0 { predicted += 4.0 }
    }

    (group, lane) = (dish / lanes, dish % lanes)
    for (fine, rough, expected) in [
      (pulls[group].re[lane], coarse_pulls[group].re[lane], re),
      (pulls[group].im[lane], coarse_pulls[group].im[lane], im),
      (pulls[group].stiffness[lane], coarse_pulls[group].stiffness[lane], stiffness),
      (powers[group].measured[lane], coarse_powers[group][lane], measured),
    ] {
      expect (fine - expected).abs() < 1e-10 and (F64(rough) - expected).abs() < 1e-4
    }

    expect (powers[group].predicted[lane] - predicted).abs() < 1e-10
  }
}

test "setting a dish aside is the same as never having its pairs" {
  var rng = random.new(2)
  (pairs, dish) = (some_pairs(edit rng, 21), each(0, 9, 20))
  var coarse = Coarse.of(sums_of(pairs, 21))
  coarse.set_aside(dish)
  others = pairs.filter(pair => pair.first != dish and pair.second != dish)
  expect coarse == Coarse.of(sums_of(others, 21))
}
