import ./blame { Culprit }
import ./complex { Complex }
import ./fits { Fit }
import ./sky { Position, Source }

// Whether a report is confirmed for ten dishes with these pairs. The reference is dish 1.
fn is_confirmed(report: SolverReport, ends: [(Int, Int)], faulty: [Int] = []) -> Bool {
  dishes = List.filled(10, Position { u: 0.0, v: 0.0, w: 0.0 })
  prediction = sky.predict(dishes, [Source { l: 0.0, m: 0.0, flux: 1.0 }], 1e9)
  pairs = ends.map(((first, second)) => Measurement {
    first,
    second,
    value: Complex { re: 1.0, im: 0.0 },
  })

  is_kept = List.filled_by(10, dish => not faulty.has(dish))
  confirms(report, sums.add_up(pairs, prediction), is_kept, 1, proof_only(pairs))
}

fn fit_of(dishes: [Size]) -> SolverReport { :fit(Fit { dishes, solutions: [], has_settled: true }) }

fn blaming(dish: Size) -> SolverReport { :culprit(Culprit { dish, misfit: 1.0, linked_count: 4 }) }

const triangle_with_tail = [(0, 1), (9, 1), (0, 9), (9, 4)]

test "a fit has to have exactly the linked dishes" {
  expect is_confirmed(fit_of([1, 0, 4, 9]), triangle_with_tail)
  expect not is_confirmed(fit_of([1, 0, 9]), triangle_with_tail)
  expect not is_confirmed(fit_of([1, 0, 4, 9, 5]), triangle_with_tail)
}

test "a fit needs an odd loop" {
  expect not is_confirmed(fit_of([1, 0, 4, 9]), [(0, 1), (9, 1), (0, 4), (9, 4)])
}

test "a culprit has to be linked" {
  expect is_confirmed(blaming(each(0, 1, 4)), triangle_with_tail)
  expect not is_confirmed(blaming(5), triangle_with_tail)
}

test "a faulty dish's pairs don't count" {
  expect is_confirmed(fit_of([1, 0, 9]), triangle_with_tail, faulty: [4])
  expect not is_confirmed(fit_of([1, 0, 4, 9]), triangle_with_tail, faulty: [4])
  expect not is_confirmed(blaming(4), triangle_with_tail, faulty: [9])
}
