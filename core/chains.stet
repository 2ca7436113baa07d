// Finds the dishes that a chain of pairs links to the reference dish.

import ./measurement { Measurement }
import ./rules

// Whether the chain that reached a dish has an even or an odd number of pairs.
type Reach = unreached | even | odd

internal data Chains {
  // The reference comes first, and each other dish shares a pair with one that's before it.
  dishes: List<Size>,

  // Without a loop of an odd number of pairs, every pair joins an even dish to an odd one. Doubling
  // the even gains and halving the odd ones then changes nothing, so they can't be worked out.
  has_odd_loop: Bool,
}

// Whether no pair joins a dish in the set to one outside it, which is where the reference is. A
// dish has no chain to the reference exactly if it's in such a set.
pub spec fn is_cut_off(island: [Int], pairs: [Measurement], reference: Int) -> Bool {
  not island.has(reference)
    and every pair in pairs { island.has(pair.first) == island.has(pair.second) }
}

pub spec fn has_chain(dish: Int, pairs: [Measurement], reference: Int) -> Bool {
  every island: List<Int> {
    if is_cut_off(island, pairs, reference) { not island.has(dish) }
  }
}

// Whether these are the dishes that have a chain to the reference, and all of them.
pub spec fn are_the_linked(dishes: [Size], pairs: [Measurement], reference: Int) -> Bool {
  dishes.has(reference)
    and (every dish in dishes { has_chain(dish, pairs, reference) })
    and every pair in pairs { dishes.has(pair.first) == dishes.has(pair.second) }
}

// Whether each pair among the dishes has one dish in `side`, and one outside it.
pub spec fn splits(side: [Size], dishes: [Int], pairs: [Measurement]) -> Bool {
  every pair in pairs {
    if dishes.has(pair.first) and dishes.has(pair.second) {
      side.has(pair.first) != side.has(pair.second)
    }
  }
}

// Some pairs among the dishes make an odd loop exactly if there's no way to split them.
pub spec fn has_odd_loop_among(dishes: [Int], pairs: [Measurement]) -> Bool {
  every side: List<Size> { not splits(side, dishes, pairs) }
}

// With few flags, this stops after the pairs of the first dish or two.
internal fn follow(pairs: [Measurement], dish_count: Size, reference: Int) -> Chains {
  require 0 <= reference < dish_count
  proved require every pair in pairs { pair.is_within(dish_count) }

  claim result.dishes.size >= 1 and result.dishes[0] == reference
  claim are_the_linked(result.dishes, pairs, reference)
  claim result.has_odd_loop == has_odd_loop_among(result.dishes, pairs)

  var reach = List.filled(dish_count, Reach.unreached), dishes: List<Size> = [reference]
  reach[reference] = :even
  while dishes.size < dish_count {
    decreases dish_count - dishes.size

    invariant every dish in dishes { dish < dish_count and reach[dish] is not :unreached }
    invariant every dish, each in reach { each is :unreached or dishes.has(dish) }
    invariant dishes.size == reach.count(each => each is not :unreached)
    invariant has_forced_sides(reach, dishes, pairs, reference)

    // A dish is only ever reached from one that has a chain.
    invariant every dish in dishes { has_chain(dish, pairs, reference) }

    size_before = dishes.size
    for at, pair in pairs {
      invariant if dishes.size == size_before {
        every done in pairs[..at] { dishes.has(done.first) == dishes.has(done.second) }
      }

      invariant dishes.size == reach.count(each => each is not :unreached)
      invariant every dish in dishes { has_chain(dish, pairs, reference) }
      invariant has_forced_sides(reach, dishes, pairs, reference)

      (first, second) = (reach[pair.first], reach[pair.second])
      if (first is :unreached) == (second is :unreached) { continue }
      dish = if first is :unreached { pair.first } else { pair.second }
      reach[dish] = if first is :even or second is :even { :odd } else { :even }
      spec before = dishes
      dishes.push(dish)
      prove every side: List<Size> {
        if splits(side, dishes, pairs) {
          splits(side, before, pairs) and side.has(pair.first) != side.has(pair.second)
        }
      }

      if dishes.size == dish_count { break }
    }

    if dishes.size == size_before { break }
  }

  has_odd_loop = pairs.any(pair => {
    reach[pair.first] is not :unreached and reach[pair.first] == reach[pair.second]
  })

  spec odd_side = dishes.filter(dish => reach.get(dish) == :odd)
  prove has_odd_loop or splits(odd_side, dishes, pairs)
  Chains { dishes, has_odd_loop }
}

// Any way to split the dishes has the even ones on the reference's side, and no others.
spec fn has_forced_sides(
  reach: [Reach],
  dishes: [Size],
  pairs: [Measurement],
  reference: Int,
) -> Bool {
  every side: List<Size> {
    if splits(side, dishes, pairs) {
      every dish in dishes {
        (side.has(dish) == side.has(reference)) == (reach.get(dish) == :even)
      }
    }
  }
}

pub proof fn a_chain_ends_in_a_pair(dish: Size, pairs: [Measurement], reference: Int) {
  require has_chain(dish, pairs, reference)

  claim dish == reference or any pair in pairs { dish == pair.first or dish == pair.second }

  prove not is_cut_off([dish], pairs, reference)
}

pub proof fn a_pair_extends_a_chain(dish: Int, other: Int, pairs: [Measurement], reference: Int) {
  require has_chain(dish, pairs, reference), rules.has_pair(pairs, dish, other)

  claim has_chain(other, pairs, reference)
}

pub proof fn no_other_dish_has_a_chain(
  linked: [Size],
  pairs: [Measurement],
  reference: Int,
  dish_count: Size,
) {
  require are_the_linked(linked, pairs, reference), dish_count <= Size.max_items()
  require every pair in pairs { rules.has_real_dishes(pair, dish_count) }

  claim every dish in 0..dish_count { linked.has(dish) or not has_chain(dish, pairs, reference) }

  others = range_list(0, dish_count).filter(dish => not linked.has(dish))
  prove every dish in 0..dish_count {
    range_list(0, dish_count)[dish] == dish and others.has(dish) != linked.has(dish)
  }

  // The other dishes make an island.
  prove is_cut_off(others, pairs, reference)
}
