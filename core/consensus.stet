// Finds rough gains that wild values can't drag far, to show which measurements to leave out of a
// first fit. Least squares can't show that, since one wild value spoils all of its residuals.
//
// Given its partner's gain, each measurement votes for a gain for its dish, and the dish takes a
// kind of median of those votes. A vote that's far away pulls no harder for being farther.

import ./brightness { contrast, rounding_margin }
import ./complex { Complex }
import ./fits { misfit_of }
import ./measurement { Measurement }
import ./sky { Prediction }

// The most rounds to do, and the most steps to take toward one median. A full array needs a few.
const patience = 50

// In a small array, a search can get stuck if it starts from a dish that has a wild value. So there
// are searches from one dish after another, until they've been through this many dishes in all.
const dishes_to_search = 160

// A gain is at rest when its votes' net pull is under this share of their say.
const resting_pull = 0.02

// A value is wild if it's over this many times the largest that `max_residual` would accept.
const wildness = 30.0

// Where only noise closes the odd loops, rough gains can make a faint pair's noise look far larger.
const faint_wildness = 1000.0

// A complex number, as the logarithm of its amplitude and a direction. In this form no value
// overflows, and a dish's units change no distance.
data Polar { level: F64, turn: Complex }

const one = Polar { level: 0.0, turn: Complex { re: 1.0, im: 0.0 } }

inline fn Polar.distance(self, other: Polar) -> F64 {
  rise = @level - other.level
  (rise * rise + @turn.minus(other.turn).power()).sqrt()
}

// It pulls like a spring up to the distance `slack`, and from there on with all of its `say`.
type Vote { gain: Polar, slack: F64, say: F64 }

// A measurement from the side of one of its dishes. `vote` is for a partner whose gain is 1.
type Link { place: Size, partner: Size, predicted_size: F64, vote: Vote }

// The spring ends about where the residual reaches `max_residual`, so measurements that can all be
// kept are averaged. A longer one than 0.25 would let wild values drag the gain too far. A pair
// that's fainter than `max_residual` may be mostly noise, so it has less say.
inline fn Link.new(place: Size, pair: Measurement, predicted: Complex, max_residual: F64) -> Link {
  (size, predicted_size) = (pair.value.power().sqrt(), predicted.power().sqrt())
  turn = pair.value.scaled(1.0 / size).times(predicted.conjugate().scaled(1.0 / predicted_size))
  vote = Vote {
    gain: Polar { level: (size / predicted_size).ln(), turn },
    slack: (max_residual / predicted_size).clamp(F64.epsilon(), 0.25),
    say: (predicted_size / max_residual).clamp(F64.epsilon(), 1.0).powi(2),
  }

  Link { place, partner: pair.second, predicted_size, vote }
}

inline fn Link.cast(self, gains: [Polar]) -> Vote {
  (own, theirs) = (@vote.gain, gains[@partner])
  Vote {
    ..@vote,
    gain: Polar { level: own.level - theirs.level, turn: own.turn.times(theirs.turn) },
  }
}

internal type Consensus {
  links: List<List<Link>>,
  gains: List<Polar>,

  // The places of the measurements whose residuals are over the limit under these gains.
  internal readonly suspects: List<Size>,
}

// The pairs have to be usable. Only those among the dishes count, and they have to link them all.
internal fn Consensus.new(
  dishes: [Size],
  pairs: [Measurement],
  prediction: Prediction,
  max_residual: F64,
) -> Consensus {
  links = links_among(dishes, pairs, prediction, max_residual)
  starts = dishes.sorted_by(dish => (-links[dish].size, dish))
  tries = starts.first_items(dishes_to_search.ceil_div(dishes.size)).map(start => {
    var search = Search { links, gains: List.filled(links.size, one) }
    search.run(Route.from(start, links))
    (search.suspects(max_residual), search.gains)
  })

  (suspects, gains) = tries.min_by(each => each.0.size) else panic("there's a dish to start from")
  Consensus { links, gains, suspects }
}

fn links_among(
  dishes: [Size],
  pairs: [Measurement],
  prediction: Prediction,
  max_residual: F64,
) -> List<List<Link>> {
  var is_listed = List.filled(prediction.dish_count, false)
  for dish in dishes { is_listed[dish] = true }

  var links = List.filled(prediction.dish_count, List<Link>())
  for place, pair in pairs {
    if not (is_listed[pair.first] and is_listed[pair.second]) { continue }
    var link = Link(place, pair, prediction.at(pair.first, pair.second), max_residual)
    links[pair.first].push(link)
    (link.partner, link.vote.gain.turn) = (pair.first, link.vote.gain.turn.conjugate())
    links[pair.second].push(link)
  }

  // The copies of a pair share one say, or they could outvote all of a dish's other partners.
  for edit own in links {
    var copies = List.filled(prediction.dish_count, 0.0)
    for link in own { copies[link.partner] += 1.0 }
    for edit link in own { link.vote.say /= copies[link.partner] }
  }

  links
}

// The order in which gains spread from a start. Each dish has the opposite sign to that of its
// brightest partner among those that were reached before it.
type Route { order: List<Size>, signs: List<F64> }

// Goes outward a layer at a time. A link may be mere noise, so it isn't followed while it's faint
// beside another that leads to a new dish.
fn Route.from(start: Size, links: [List<Link>]) -> Route {
  var order = List<Size>(), layer: List<Size> = [start], is_reached = List.filled(links.size, false)
  var signs = List.filled(links.size, 1.0), sizes = List.filled(links.size, 0.0)
  for _ in links {
    order.extend(layer)
    for dish in layer { (is_reached[dish], sizes[dish]) = (true, 0.0) }
    for dish in layer {
      for Link { partner, predicted_size, .. } in links[dish] {
        if is_reached[partner] or predicted_size <= sizes[partner] * rounding_margin { continue }
        (sizes[partner], signs[partner]) = (predicted_size, -signs[dish])
      }
    }

    brightest = sizes.max() else panic("the start is a dish")
    layer.clear()
    for dish, size in sizes {
      if size * contrast * rounding_margin > brightest { layer.push(dish) }
    }

    if layer.is_empty() { break }
  }

  Route { order, signs }
}

type Search { links: [List<Link>], gains: List<Polar> }

fn Search.run(edit self, route: Route) {
  @spread(route)
  @close_odd_loops(route.signs)
  for _ in 0..patience {
    if not @improve(route.order) { break }
  }
}

// Gives each dish the median vote of its earlier partners that have the opposite sign.
fn Search.spread(edit self, route: Route) {
  var has_gain = List.filled(@gains.size, false)
  has_gain[route.order[0]] = true
  for dish in route.order[1..] {
    earlier = @links[dish].filter(
      link => has_gain[link.partner] and route.signs[link.partner] != route.signs[dish]
    )
    first = earlier.min_by(link => link.partner) else panic("each dish has a chain")
    @gains[dish] = median(earlier.map(link => link.cast(@gains)), first.cast(@gains).gain).gain
    has_gain[dish] = true
  }
}

// Spreading leaves the dishes of one sign too loud by some factor, and the rest too quiet by it.
// Rounds would be slow to mend that in a thin array, so the pairs within a sign vote on it.
fn Search.close_odd_loops(edit self, signs: [F64]) {
  var votes = List<Vote>()
  for dish, own in @links {
    for link in own {
      if link.partner < dish or signs[link.partner] != signs[dish] { continue }
      level = signs[dish] * (link.cast(@gains).gain.level - @gains[dish].level)
      votes.push(Vote { ..link.vote, gain: Polar { ..one, level } })
    }
  }

  if votes.is_empty() { return }
  shift = median(votes, one).gain.level / 2.0
  for dish, edit gain in @gains { gain.level += signs[dish] * shift }
}

// Gives each dish in turn the median of all of its votes, and returns whether any moved.
fn Search.improve(edit self, order: [Size]) -> Bool {
  var has_any_moved = false
  for dish in order {
    found = median(@links[dish].map(link => link.cast(@gains)), @gains[dish])
    @gains[dish] = found.gain
    if found.has_moved { has_any_moved = true }
  }

  has_any_moved
}

type Median { gain: Polar, has_moved: Bool }

// Steps from the start to where the votes' pulls cancel, by Weiszfeld's method. The direction may
// shrink on the way, so that it can cross to the opposite phase without having to choose a side.
fn median(votes: [Vote], start: Polar) -> Median {
  least_pull = resting_pull * votes.sum(vote => vote.say)
  var center = start, stiffness = 0.0
  for _ in 0..patience {
    var level = 0.0, re = 0.0, im = 0.0
    stiffness = 0.0
    for Vote { gain, slack, say } in votes {
      weight = say / max(slack, gain.distance(center))
      stiffness += weight
      level += weight * gain.level
      re += weight * gain.turn.re
      im += weight * gain.turn.im
    }

    next = Polar { level: level / stiffness, turn: Complex { re, im }.scaled(1.0 / stiffness) }
    if stiffness * next.distance(replace(edit center, next)) <= least_pull { break }
  }

  size = center.turn.power().sqrt()
  gain = Polar {
    ..center,
    turn: if size > 0.0 { center.turn.scaled(1.0 / size) } else { start.turn },
  }

  Median { gain, has_moved: stiffness * gain.distance(start) > least_pull }
}

// A rough gain is only as sharp as its dish's usual pair can make it, so a far brighter pair isn't
// held to the limit yet. Once it was left out, the others could never fit it well enough to return.
fn Search.suspects(self, max_residual: F64) -> List<Size> {
  blurs = @links.map(own => mean_slack(own) / 2.0)
  var places = List<Size>()
  for dish, gain in @gains {
    for link in @links[dish] {
      if link.partner < dish { continue }
      vote = link.cast(@gains).gain
      error = vote.turn.scaled((vote.level - gain.level).exp()).minus(gain.turn).amplitude()
      is_within = error * link.predicted_size <= max_residual
        or error <= max(blurs[dish], blurs[link.partner])
      if not is_within { places.push(link.place) }
    }
  }

  places
}

fn mean_slack(own: [Link]) -> F64 {
  own.sum(link => link.vote.say * link.vote.slack) / own.sum(link => link.vote.say)
}

internal fn Consensus.has_wild_value(self, max_residual: F64) -> Bool {
  for dish, own in @links {
    brightest = own.map(link => link.predicted_size).max() else continue
    faint = min(max_residual, brightest / contrast)
    for link in own {
      size = (link.cast(@gains).gain.level - @gains[dish].level).exp() * link.predicted_size
      factor = if link.predicted_size < faint { faint_wildness } else { wildness }
      if size > factor * (link.predicted_size + max_residual) { return true }
    }
  }

  false
}

// The misfit that a dish has with all of its measurements, given its partners' rough gains.
internal fn Consensus.misfit(self, dish: Size) -> F64 {
  own = @links[dish]
  votes = own.map(link => link.cast(@gains).gain)

  // Sizes are taken as shares of the largest, so that their squares can't overflow.
  loudest = votes.map(vote => vote.level).max() else panic("the dish has a partner")
  brightest = own.map(link => link.predicted_size).max() else panic("the dish has a partner")
  var re = 0.0, im = 0.0, predicted_power = 0.0, measured_power = 0.0
  for at, vote in votes {
    predicted = own[at].predicted_size / brightest
    measured = predicted * (vote.level - loudest).exp()
    re += predicted * measured * vote.turn.re
    im += predicted * measured * vote.turn.im
    predicted_power += predicted * predicted
    measured_power += measured * measured
  }

  misfit_of(1.0 - Complex { re, im }.power() / (predicted_power * measured_power))
}
