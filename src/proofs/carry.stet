// Why following only the latest gains reaches all that each step should.

part of carry

// This is carrying.has, in terms of what was read from the images.
pub spec fn is_reached(
  old_ids: [Id],
  matched: Matching,
  callees: [List<Id>],
  steps: Int,
  id: Id,
) -> Bool {
  opaque

  decreases steps

  if steps <= 0 {
    return any old_id in old_ids {
      matched.fates.get(old_id) is some(fate) and fate.new_id() == id
    }
  }

  is_reached(old_ids, matched, callees, steps - 1, id)
    or (matched.is_added.get(id) == true and any caller: Id {
      is_reached(old_ids, matched, callees, steps - 1, caller) and calls(callees, caller, id)
    })
}

spec fn calls(callees: [List<Id>], caller: Id, id: Id) -> Bool {
  caller < callees.size and callees[caller].has(id)
}

// Whether `functions` are those that are reached, and the others that they call can only be reached
// from the latest.
spec fn is_after(
  steps: Int,
  functions: [Id],
  latest: [Id],
  can_gain: [Bool],
  old_ids: [Id],
  matched: Matching,
  callees: [List<Id>],
) -> Bool {
  opaque
  id_lists.are_different(functions)
    and can_gain.size == matched.is_added.size
    and every id: Id {
      functions.has(id) == is_reached(old_ids, matched, callees, steps, id)
    }
    and every id in functions { id < can_gain.size }
    and every id: Id {
      id >= can_gain.size or can_gain[id] == (matched.is_added[id] and not functions.has(id))
    }
    and every id in latest { functions.has(id) }
    and every caller in functions {
      latest.has(caller) or every id: Id {
        not (calls(callees, caller, id) and can_gain.get(id) == true)
      }
    }
}

spec fn has_gained(gained: [Id], could_gain: [Bool], can_gain: [Bool]) -> Bool {
  id_lists.are_different(gained)
    and can_gain.size == could_gain.size
    and every id in gained { id < could_gain.size and could_gain[id] }
    and every id: Id {
      id >= can_gain.size or can_gain[id] == (could_gain[id] and not gained.has(id))
    }
}

proof fn nothing_more(
  steps: Int,
  later: Int,
  old_ids: [Id],
  matched: Matching,
  callees: [List<Id>],
) {
  require 0 <= steps <= later
  require every id: Id {
    is_reached(old_ids, matched, callees, steps + 1, id)
      == is_reached(old_ids, matched, callees, steps, id)
  }

  decreases later
  claim every id: Id {
    is_reached(old_ids, matched, callees, later, id)
      == is_reached(old_ids, matched, callees, steps, id)
  }

  if later > steps { nothing_more(steps, later - 1, old_ids, matched, callees) }
}

pub proof fn reached_as_the_rules_say(
  old_ids: [Id],
  matched: Matching,
  callees: [List<Id>],
  steps: Int,
  old_image: [u8],
  new_image: [u8],
  listed: [Bool],
) {
  require matched.is_between(old_image, new_image), build.is_call_graph(callees, new_image)
  require listed.size == format.function_count(old_image), steps >= 0
  require every id: Id { old_ids.has(id) == (id < listed.size and listed[id]) }
  decreases steps
  claim every id: Id {
    is_reached(old_ids, matched, callees, steps, id)
      == (id < callees.size and carrying.has(old_image, new_image, listed, steps, id))
  }

  matching.fates_follow_the_rules(matched, old_image, new_image)
  if steps > 0 {
    reached_as_the_rules_say(old_ids, matched, callees, steps - 1, old_image, new_image, listed)
  }
}
