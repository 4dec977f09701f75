// Checks and sorts lists of functions' ids.

import ./format
import ./image { Id }

pub spec fn has_each_once(order: [Id], count: Int) -> Bool {
  order.size == count
    and every id in order { id < count }
    and every id in 0..count {
      any k in 0..order.size { order[k] == id }
    }
    and every j in 0..order.size {
      every k in 0..j { order[k] != order[j] }
    }
}

pub spec fn are_different(ids: [Id]) -> Bool {
  every j in 0..ids.size {
    every k in 0..j { ids[k] != ids[j] }
  }
}

// Whether `order` has each of `count` ids exactly once.
pub fn is_order_of(order: [Id], count: Size) -> Bool {
  claim if result { has_each_once(order, count) }

  var is_listed = List.filled(count, false)
  for done, id in order {
    invariant every k in 0..done { order[k] < count and is_listed[order[k]] }
    invariant every other, listed in is_listed {
      if listed {
        any k in 0..done { order[k] == other }
      }
    }

    invariant every j in 0..done {
      every k in 0..j { order[k] != order[j] }
    }

    if id >= count or is_listed[id] { return false }
    is_listed[id] = true
  }

  order.size == count and is_listed.all(listed => listed)
}

// A list that has every id below `count`, no other and none twice, has that many.
pub proof fn as_many(order: [Id], count: Int) {
  require count >= 0, are_different(order), every id in order { id < count }
  require every id in 0..count {
    any k in 0..order.size { order[k] == id }
  }

  claim has_each_once(order, count)

  pigeonhole_in_range(order, id => Int(id), 0, count)
  places = range_list(0, count).map(id => order.find_where(other => other == id) else 0)
  pigeonhole_in_range(places, place => place, 0, order.size)
}

// Returns each id once, from the lowest to the highest.
pub fn in_order(take ids: List<Id>) -> List<Id> {
  claim format.is_rising(result) and every id: Id { result.has(id) == (old ids).has(id) }

  ids.sort()
  ids.dedup()
  ids
}
