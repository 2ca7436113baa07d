// The plain version's way to give the pairs an equal say in a misfit.

part of plain

fn Link.brightness(self) -> F64 { square(@predicted).sqrt() }

// Each linked dish's links, scaled to their says, or none if there's to be no leveled fit.
fn leveled(linked: [Int], links_of: [List<Link>]) -> List<List<Link>>? {
  peaks = links_of.map(own => own.map(link => link.brightness()).max() else 0.0)
  brightest = try linked.map(dish => peaks[dish]).max()
  is_uneven = linked.any(dish => {
    pairs = Map.of(links_of[dish], link => (link.other, link.brightness()))
    2 * pairs.count((_, size) => 5.0000025 * size < brightest) > pairs.size
  })

  if not is_uneven { return none }
  noise = try noise_among(linked, links_of)
  links_of.map(own => own.map(link => {
    full = min(20.0 * noise, min(peaks[link.dish], peaks[link.other]))
    say = min(link.brightness() / full, 1.0).powi(4)
    factor = say.sqrt() / link.brightness()
    Link {
      ..link,
      measured: scale(link.measured, factor),
      predicted: scale(link.predicted, factor),
    }
  }))
}

fn noise_among(linked: [Int], links_of: [List<Link>]) -> F64? {
  var waiting = linked.sorted(), line = List<Int>()
  while not waiting.is_empty() {
    var next = waiting[0], most = 0.0
    if line.last() is some(last) {
      for link in links_of[last].sorted_by(each => each.other) {
        if waiting.has(link.other) and square(link.predicted) > 1.000001 * most {
          (next, most) = (link.other, square(link.predicted))
        }
      }
    }

    line.push(next)
    waiting.retain(dish => dish != next)
  }

  var errors = List<F64>()
  for at in 3..line.size {
    (a, b, c, d) = (line[at - 3], line[at - 2], line[at - 1], line[at])
    sides = [(a, b), (c, b), (c, d), (a, d)].filter_map(((p, q)) => mean_link(links_of[p], q))
    [ab, cb, cd, ad] = sides.map(link => divide(link.measured, link.predicted)) else continue
    error = distance(divide(multiply(ad, cb), multiply(ab, cd)), Complex { re: 1.0, im: 0.0 })
    errors.push(error / sides.sum(link => 1.0 / square(link.predicted)).sqrt())
  }

  if errors.size < 9 { none } else { errors.sorted()[errors.size / 2] / F64(2).ln().sqrt() }
}

// The mean of the copies of a dish's pair with another, if it has any.
fn mean_link(own: [Link], other: Int) -> Link? {
  copies = own.filter(link => link.other == other)
  first = try copies.first()
  sum = Complex {
    re: copies.sum(link => link.measured.re),
    im: copies.sum(link => link.measured.im),
  }

  Link { ..first, measured: scale(sum, 1.0 / F64(copies.size)) }
}
