// The plain version's way with `max_residual`.

part of plain

// Outliers are places in the list of measurements, in rising order.
pub data Answer { verdicts: List<Verdict>, outliers: List<Int>, reference: Int }

data Blame { dish: Int, misfit: F64, fit_size: Int }

type Outcome = answer(Answer) | blame(Blame)

fn calibrate_with_limit(
  take links: List<Link>,
  dish_count: Size,
  options: Options,
  method: Method,
) -> Answer {
  var blamed = List<Blame>()
  loop {
    match Sifting { links, dish_count, options, method }.outcome() {
      :answer(found) => {
        var answer = found
        for each in blamed { answer.verdicts[each.dish] = :faulty(each.misfit) }
        return answer
      }
      :blame(blame) => {
        blamed.push(blame)
        if 2 * blamed.size >= blamed[0].fit_size { fail Problem.poor_fit }
        links.retain(link => link.dish != blame.dish and link.other != blame.dish)
      }
    }
  }
}

// The links are those with no faulty dish.
type Sifting { links: [Link], dish_count: Size, options: Options, method: Method }

fn Sifting.outcome(self) -> Outcome {
  rough = @rough_gains()
  if @clean_fit(rough.has_wild_value()) is some(verdicts) {
    return :answer(Answer { verdicts, outliers: [], reference: @options.reference })
  }

  var outliers = rough.suspects()
  if rough.worst(rough.links_of, outliers) is some(blame) {
    own = rough.links_of[blame.dish]
    if 2 * own.count(link => outliers.has(link.place)) > own.size { return :blame(blame) }
  }

  var returned = List<Int>()
  loop {
    trusted = @links.filter(link => not outliers.has(link.place))
    (verdicts, has_settled) = judge(trusted, @dish_count, @options, @method)
    if worst_misfit(verdicts, @options) is some((dish, misfit)) {
      has_lost_any = rough.links_of[dish].any(link => outliers.has(link.place))
      whole = if has_lost_any { max(misfit, rough.misfit(dish)) } else { misfit }
      return :blame(Blame { dish, misfit: whole, fit_size: rough.linked.size })
    }

    if not has_settled { fail Problem.not_settled }
    before = copy outliers
    for link in @links.filter(link => link.dish < link.other) {
      size = residual_under(verdicts, link) else continue
      if size > @options.max_residual {
        outliers.add(link.place)
      } else if outliers.has(link.place) and returned.count(place => place == link.place) < 2 {
        _ = outliers.swap_remove(link.place)
        returned.push(link.place)
      }
    }

    if outliers != before { continue }

    // A solved dish's quarter is of its measurements with solved dishes.
    counted = rough.links_of.map(
      own => own.filter(
        link => verdicts[link.dish] is not :solved(_) or verdicts[link.other] is :solved(_)
      )
    )
    if rough.worst(counted, outliers) is some(blame) { return :blame(blame) }
    return :answer(Answer {
      verdicts,
      outliers: outliers.keys().sorted(),
      reference: @options.reference,
    })
  }
}

// The verdicts from all of the links, if nothing is wrong with them.
fn Sifting.clean_fit(self, is_brief: Bool) -> List<Verdict>? {
  max_rounds = if is_brief { min(@options.max_rounds, 200) } else { @options.max_rounds }
  limited = Options { ..@options, max_rounds }
  (verdicts, has_settled) = judge(@links, @dish_count, limited, @method) catch :not_settled {
    return none
  }

  is_clean = has_settled
    and worst_misfit(verdicts, @options) is none
    and @links
      .filter_map(link => residual_under(verdicts, link))
      .all(size => size <= @options.max_residual)
  if is_clean { verdicts } else { none }
}

fn residual_under(verdicts: [Verdict], link: Link) -> F64? {
  (:solved(own), :solved(theirs)) = (verdicts[link.dish], verdicts[link.other]) else return none
  link.residual(own.gain, theirs.gain)
}

fn Link.residual(self, own: Complex, theirs: Complex) -> F64 {
  distance(divide(divide(@measured, own), mirror(theirs)), @predicted)
}

// A gain as a point in space, which is the logarithm of its amplitude and its phase's cosine and
// sine.
type Point = [F64; 3]

fn point_at(level: F64, phase: F64) -> Point { [level, phase.cos(), phase.sin()] }

fn phase_of(point: Point) -> F64 { point[2].atan2(point[1]) }

fn gap(a: Point, b: Point) -> F64 { (a[0] - b[0]).hypot(a[1] - b[1]).hypot(a[2] - b[2]) }

// Rough gains for the dishes that a fit of all of the links would take in.
type Rough { linked: List<Int>, links_of: List<List<Link>>, limit: F64, points: List<Point> }

// Of the searches from the dishes with the most links, the first with the fewest suspects.
fn Sifting.rough_gains(self) -> Rough {
  left_out = with_too_few_partners(@links, @dish_count, @options.min_partners)
  kept = @links.filter(link => not left_out.has(link.dish) and not left_out.has(link.other))
  linked = linked_to(@options.reference, kept)
  var links_of = List.filled(@dish_count, List<Link>())
  for dish in linked { links_of[dish] = kept.filter(link => link.dish == dish) }

  points = List.filled(@dish_count, point_at(0.0, 0.0))
  var tries = List<Rough>()
  for start in linked.sorted_by(dish => (-links_of[dish].size, dish)) {
    var rough = Rough { linked, links_of, limit: @options.max_residual, points }
    rough.search_from(start)
    tries.push(rough)
    if tries.size * linked.size >= 160 { break }
  }

  tries.min_by(rough => rough.suspects().size) else panic("the reference is linked")
}

fn Rough.search_from(edit self, start: Int) {
  // Each layer takes its gains from the dishes before it. A dish joins once its brightest link to
  // those is at least a fifth of the brightest that any has.
  var order: List<Int> = [start], signs = List.filled(@points.size, 0.0)
  signs[start] = 1.0
  while order.size < @linked.size {
    var best = Map<Int, Link>()
    for link in order.flat_map(dish => @links_of[dish].filter(each => signs[each.other] == 0.0)) {
      to_beat = best.get(link.other)?.brightness() else 0.0
      if link.brightness() > 1.000001 * to_beat { best[link.other] = link }
    }

    leads = best.values().sorted_by(link => link.other)
    brightest = leads.map(link => link.brightness()).max() else panic("the rest are linked")
    for lead in leads.filter(link => 5.000005 * link.brightness() > brightest) {
      back = @links_of[lead.other]
        .filter(link => signs[link.other] == signs[lead.dish])
        .sorted_by(link => link.other)
      @points[lead.other] = @median(back, back.map(link => @vote(link)), @vote(back[0])).0
      signs[lead.other] = -signs[lead.dish]
      order.push(lead.other)
    }
  }

  // The links within each sign say how much louder the dishes of one should be.
  level_links = @links_of.flat_map(own => own.filter(link => signs[link.dish] == signs[link.other]))
  if not level_links.is_empty() {
    votes = level_links.map(
      link => point_at(signs[link.dish] * (@vote(link)[0] - @points[link.dish][0]), 0.0)
    )
    shift = @median(level_links, votes, point_at(0.0, 0.0)).0[0] / 2.0
    for dish in @linked { @points[dish][0] += signs[dish] * shift }
  }

  for _ in 0..50 {
    var is_at_rest = true
    for dish in order {
      own = @links_of[dish]
      (point, has_moved) = @median(own, own.map(link => @vote(link)), @points[dish])
      @points[dish] = point
      if has_moved { is_at_rest = false }
    }

    if is_at_rest { return }
  }
}

// The gain that would leave the link no residual.
fn Rough.vote(self, link: Link) -> Point {
  theirs = @points[link.other]
  level = (square(link.measured).ln() - square(link.predicted).ln()) / 2.0 - theirs[0]
  point_at(level, angle(link.measured) - angle(link.predicted) + phase_of(theirs))
}

fn Rough.say(self, link: Link) -> F64 {
  copies = @links_of[link.dish].count(each => each.other == link.other)
  min(link.brightness() / @limit, 1.0).powi(2) / F64(copies)
}

// Returns Huber's estimate from the links' votes, and whether that's far from the start.
fn Rough.median(self, links: [Link], votes: [Point], start: Point) -> (Point, Bool) {
  shares = links.map(link => @limit / square(link.predicted).sqrt())
  says = links.map(link => @say(link))
  var center = start, least_step = 0.0
  for _ in 0..50 {
    weights = List.filled_by(
      votes.size,
      at => says[at] / max(min(shares[at], 0.25), gap(votes[at], center)),
    )
    (before, total) = (center, weights.sum())
    for axis in 0..3 {
      center[axis] = List.filled_by(votes.size, at => weights[at] * votes[at][axis]).sum() / total
    }

    least_step = 0.02 * says.sum() / total
    if gap(center, before) <= least_step { break }
  }

  point = point_at(center[0], phase_of(center))
  (point, gap(point, start) > least_step)
}

fn Rough.gains(self) -> List<Complex> {
  @points.map(point => polar(point[0].exp(), phase_of(point)))
}

fn Rough.suspects(self) -> Set<Int> {
  gains = @gains()
  blurs = @links_of.map(own => @blur(own))
  over = @links_of.flat_map(own => own.filter(link => {
    allowed = max(@limit, link.brightness() * max(blurs[link.dish], blurs[link.other]))
    link.residual(gains[link.dish], gains[link.other]) > allowed
  }))

  Set.of(over.map(link => link.place))
}

// The share of itself by which any of a dish's measurements may be off without being a suspect.
fn Rough.blur(self, own: [Link]) -> F64 {
  own.sum(link => @say(link) * min(@limit / link.brightness(), 0.25))
    / own.sum(link => 2.0 * @say(link))
}

fn Rough.has_wild_value(self) -> Bool {
  gains = @gains()
  @links_of.any(own => own.any(link => {
    corrected = divide(divide(link.measured, gains[link.dish]), mirror(gains[link.other]))
    is_faint =
      link.brightness() < @limit and own.any(each => each.brightness() > 5.0 * link.brightness())
    square(corrected).sqrt() > (if is_faint { 1000.0 } else { 30.0 }) * (link.brightness() + @limit)
  }))
}

fn Rough.misfit(self, dish: Int) -> F64 {
  gains = @gains()
  misfit_of(@links_of[dish], gains.map(gain => 1.0 / square(gain)), gains)
}

// The dish that's furthest over a quarter of its counted links, if any is over.
fn Rough.worst(self, counted: [List<Link>], outliers: Set<Int>) -> Blame? {
  excesses =
    counted.map(own => F64(own.count(link => outliers.has(link.place))) - F64(own.size) / 4.0)
  largest = try excesses.max()
  if largest <= 0.0 { return none }

  tied = @linked[1..].sorted().filter(dish => excesses[dish] == largest)
  misfits = tied.map(dish => @misfit(dish))
  dish =
    tied.first_where(dish => misfits.all(misfit => @misfit(dish) >= misfit - 1e-6)) else @linked[0]
  Blame { dish, misfit: @misfit(dish), fit_size: @linked.size }
}
