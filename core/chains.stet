// Finds the dishes that a chain of pairs links to the reference dish.

import ./measurement { Measurement }

// Whether the chain that reached a dish has an even or an odd number of pairs.
type Reach = unreached | even | odd

internal data Chains {
  // The reference comes first, and each other dish shares a pair with one that's before it.
  dishes: List<Size>,

  // Without a loop of an odd number of pairs, every pair joins an even dish to an odd one. Doubling
  // the even gains and halving the odd ones then changes nothing, so they can't be worked out.
  has_odd_loop: Bool,
}

// Whether no pair joins a dish in the set to one outside it, which is where the reference is. A
// dish has no chain to the reference exactly if it's in such a set.
pub spec fn is_cut_off(island: Set<Int>, pairs: [Measurement], reference: Int) -> Bool {
  not island.has(reference)
    and every pair in pairs { island.has(pair.first) == island.has(pair.second) }
}

// With few flags, this stops after the pairs of the first dish or two.
internal fn follow(pairs: [Measurement], dish_count: Size, reference: Int) -> Chains {
  require 0 <= reference < dish_count
  proved require every pair in pairs { pair.is_within(dish_count) }

  claim result.dishes.size >= 1 and result.dishes[0] == reference
  claim every dish in result.dishes {
    dish == reference or any pair in pairs { dish == pair.first or dish == pair.second }
  }

  claim every pair in pairs {
    result.dishes.has(pair.first) == result.dishes.has(pair.second)
  }

  claim every island: Set<Int> {
    if is_cut_off(island, pairs, reference) {
      every dish in result.dishes { not island.has(dish) }
    }
  }

  var reach = List.filled(dish_count, Reach.unreached), dishes: List<Size> = [reference]
  reach[reference] = :even
  while dishes.size < dish_count {
    decreases dish_count - dishes.size

    invariant every dish in dishes { dish < dish_count and reach[dish] is not :unreached }
    invariant every dish, each in reach { each is :unreached or dishes.has(dish) }
    invariant dishes.size == reach.count(each => each is not :unreached)

    size_before = dishes.size
    for at, pair in pairs {
      invariant if dishes.size == size_before {
        every done in pairs[..at] { dishes.has(done.first) == dishes.has(done.second) }
      }

      invariant dishes.size == reach.count(each => each is not :unreached)

      (first, second) = (reach[pair.first], reach[pair.second])
      if (first is :unreached) == (second is :unreached) { continue }
      dish = if first is :unreached { pair.first } else { pair.second }
      reach[dish] = if first is :even or second is :even { :odd } else { :even }
      dishes.push(dish)
      if dishes.size == dish_count { break }
    }

    if dishes.size == size_before { break }
  }

  has_odd_loop = pairs.any(pair => {
    reach[pair.first] is not :unreached and reach[pair.first] == reach[pair.second]
  })

  Chains { dishes, has_odd_loop }
}
