import ./complex { Complex }

fn pairs(ends: [(Int, Int)]) -> List<Measurement> {
  ends.map(((first, second)) => Measurement { first, second, value: Complex { re: 1.0, im: 0.0 } })
}

test "a chain is followed whatever the order and direction of its pairs" {
  chains = follow(pairs([(0, 1), (2, 1), (5, 6), (2, 3), (4, 3)]), 8, 4)
  expect chains.dishes == [4, 3, 2, 1, 0]
}

test "the reference may be alone" {
  expect follow(pairs([(1, 2)]), 3, 0) == Chains { dishes: [0], has_odd_loop: false }
}

test "only an odd loop among the linked dishes counts" {
  expect follow(pairs([(0, 1), (1, 2), (2, 3), (3, 1)]), 4, 0).has_odd_loop
  expect follow(pairs([(0, 1), (1, 2), (2, 3), (3, 4), (4, 0)]), 5, 0).has_odd_loop
  expect not follow(pairs([(0, 1), (1, 2), (2, 3), (3, 0)]), 4, 0).has_odd_loop
  expect not follow(pairs([(0, 1), (1, 0), (2, 3), (3, 4), (4, 2)]), 5, 0).has_odd_loop
}
