// Turns the traces of an old build into traces of a new one.

part proofs/carry, proofs/spelling

import parallel
import ./build { Name }
import ./carrying
import ./format
import ./id_lists
import ./image { Id }
import ./matching { Fate, Matching }
import ./names { Slot }
import ./output { Output }
import ./trace_format { headers, is_header }
import ./traces { Launch, Trace }

pub type Depth = Int where 0 <= it <= 1000
pub type Percent = Int where 0 <= it <= 100

// A trace that has each of its functions once, in its image's order.
pub data Listed { launch: Launch, functions: List<Id> }

pub data Inputs {
  listed: List<Listed>,  // The old build's traces.
  matched: Matching,
  callees: List<List<Id>>,  // For each function of the new build.
  new_names: List<Name>,
}

pub data Changes { kept: Size, renamed: Size, gone: Size, added: Size }

// The numbers that `carry` prints.
pub data Summary { launches: List<Launch>, by_trace: List<Changes>, whole: Changes }

pub spec fn are_listed(listed: [Listed], found: [Trace], slots: [Slot]) -> Bool {
  opaque
  listed.size == found.size and every index, trace in listed {
    trace.launch == found[index].launch and every id: Id {
      trace.functions.has(id) == (id < slots.size and found[index].has(slots[id]))
    }
  }
}

// `slots` has each function's slot.
pub fn list_functions(found: List<Trace>, slots: [Slot], slot_count: Size) -> List<Listed> {
  proved require id_lists.are_different(slots)
  claim are_listed(result, found, slots)
  claim every trace in result { format.is_rising(trace.functions) }

  var ids = List<Id?>.filled(slot_count, none)
  for id, slot in slots {
    invariant every other, owner in ids {
      if owner is some(k) { k < id and slots[k] == other }
    }

    invariant every k in 0..id { slots[k] < ids.size and ids[slots[k]] is not none }

    ids[slot] = Id(id)
  }

  parallel.map(found, trace => Listed { launch: trace.launch, functions: functions_of(trace, ids) })
}

fn functions_of(trace: Trace, ids: [Id?]) -> List<Id> {
  claim format.is_rising(result)
  claim every id: Id {
    result.has(id) == any slot: Slot { trace.has(slot) and ids.get(slot) == some(some(id)) }
  }

  var functions = List<Id>()
  spec var seen: List<Slot> = []
  for index, part in trace.parts {
    invariant every slot: Slot {
      seen.has(slot) == any k in 0..index { trace.parts[k].has(slot) }
    }

    var cursor = part.cursor()
    spec earlier = seen
    while Slot.of(cursor.slot) is some(slot) {
      invariant cursor.slot >= 0
      invariant seen.size == functions.size
        and every k, other in seen { other < ids.size and ids[other] == functions[k] }
      invariant every other: Slot {
        (seen.has(other) or cursor.has(other)) == (earlier.has(other) or part.has(other))
      }

      spec seen = seen + [slot]
      functions.push(ids[slot] else panic("a trace only has the slots of functions"))
      cursor.advance()
    }
  }

  id_lists.in_order(functions)
}

pub data TooDifferent { gone: Size, listed: Size }

TooDifferent is Shown {
  fn text(self) -> Text {
    "the images are too different: {@gone} of the {@listed} functions in these traces are gone, "
      + "which is more than --max-gone allows"
  }
}

pub spec fn is_in_any(all: [Listed], id: Int) -> Bool {
  any trace in all {
    any listed in trace.functions { listed == id }
  }
}

pub spec fn has_lost_more(all: [Listed], matched: Matching, max_gone: Int) -> Bool {
  ids = range_list(0, matched.fates.size)
  gone = ids.count(id => is_in_any(all, id) and matched.fates.get(id) == :gone)
  100 * gone > max_gone * ids.count(id => is_in_any(all, id))
}

// Each function counts once, however many traces list it and whatever their weights.
pub fn check_gone(all: [Listed], matched: Matching, max_gone: Percent) fails TooDifferent {
  claim fails == has_lost_more(all, matched, max_gone)

  var is_listed = List.filled(matched.fates.size, false)
  for done, trace in all {
    for index, id in trace.functions {
      invariant every other, mark in is_listed {
        mark == (is_in_any(all[..done], other) or any k in 0..index { trace.functions[k] == other })
      }

      is_listed[id] = true
    }
  }

  var listed: Size = 0, gone: Size = 0
  for id, fate in matched.fates {
    invariant listed == range_list(0, id).count(k => is_in_any(all, k))
    invariant gone
      == range_list(0, id).count(k => is_in_any(all, k) and matched.fates.get(k) == :gone)

    if not is_listed[id] { continue }
    listed += 1
    if fate is :gone { gone += 1 }
  }

  if 100 * gone > max_gone * listed { fail TooDifferent { gone, listed } }
}

pub spec fn are_carried(
  carried: [Listed],
  listed: [Listed],
  matched: Matching,
  callees: [List<Id>],
  depth: Int,
) -> Bool {
  opaque
  carried.size == listed.size and every index, trace in carried {
    trace.launch == listed[index].launch
      and format.is_rising(trace.functions)
      and every id in trace.functions { id < matched.is_added.size }
      and every id: Id {
        trace.functions.has(id) == is_reached(listed[index].functions, matched, callees, depth, id)
      }
  }
}

pub fn over(
  listed: [Listed],
  matched: Matching,
  callees: [List<Id>],
  depth: Depth,
) -> List<Listed> {
  proved require every trace in listed { format.is_rising(trace.functions) }
  claim are_carried(result, listed, matched, callees, depth)

  parallel.map(listed, trace => {
    Listed { launch: trace.launch, functions: new_ids(trace.functions, matched, callees, depth) }
  })
}

fn new_ids(old_ids: [Id], matched: Matching, callees: [List<Id>], depth: Depth) -> List<Id> {
  proved require format.is_rising(old_ids)
  claim format.is_rising(result) and every id in result { id < matched.is_added.size }
  claim every id: Id {
    result.has(id) == is_reached(old_ids, matched, callees, depth, id)
  }

  var functions = old_ids.filter_map(id => matched.fates[id].new_id())
  var can_gain = copy matched.is_added

  // Only the functions that the last step gained can lead to any more.
  var latest = copy functions
  for step in 0..depth {
    invariant is_after(step, functions, latest, can_gain, old_ids, matched, callees)

    if latest.is_empty() {
      proof nothing_more(step, depth, old_ids, matched, callees)
      break
    }

    latest = gain(latest, callees, edit can_gain)
    functions.extend(latest)
  }

  functions.sort_by_int(id => id)
  functions
}

// Returns the callers' callees that can be gained, which then can't be gained again.
fn gain(callers: [Id], callees: [List<Id>], edit can_gain: [Bool]) -> List<Id> {
  claim has_gained(result, old can_gain, can_gain)
  claim every id: Id {
    result.has(id)
      == ((old can_gain).get(id) == true and any caller in callers { calls(callees, caller, id) })
  }

  var gained = List<Id>()
  for caller in callers {
    invariant has_gained(gained, old can_gain, can_gain)

    spec earlier = gained
    for index, callee in callees[caller] {
      invariant every id: Id {
        gained.has(id)
          == (earlier.has(id)
            or ((old can_gain).get(id) == true and callees[caller][..index].has(id)))
      }

      if can_gain[callee] {
        can_gain[callee] = false
        gained.push(callee)
      }
    }
  }

  // The next step then reads `callees` in order, which is much quicker.
  gained.sort_by_int(id => id)
  gained
}

pub fn write(carried: [Listed], new_names: [Name], edit out: Output) {
  proved require out.written.is_empty()
  claim if succeeds { is_text_of(out.written, carried, new_names) }

  for trace in carried { out.add(text_of(trace, new_names)) }
}

fn text_of(trace: Listed, new_names: [Name]) -> List<u8> {
  claim result == spelled([header_of(trace.launch)] + named(trace.functions, new_names))

  var text = "trace {trace.launch.name} {trace.launch.weight}\n".into_bytes()
  for done, id in trace.functions {
    invariant text == spelled([header_of(trace.launch)] + named(trace.functions[..done], new_names))

    text.extend(new_names[id])
    text.push('\n')
  }

  text
}

pub fn summarize(listed: [Listed], carried: [Listed], matched: Matching) -> Summary {
  claim result.launches == listed.map(trace => trace.launch)

  by_trace = parallel.filled_by(listed.size, index => {
    fates = listed[index].functions.map(id => matched.fates[id])
    count_changes(fates, carried[index].functions.count(id => matched.is_added[id]))
  })

  Summary {
    launches: listed.map(trace => trace.launch),
    by_trace,
    whole: count_changes(matched.fates, matched.is_added.count(is_added => is_added)),
  }
}

fn count_changes(fates: [Fate], added: Size) -> Changes {
  Changes {
    kept: fates.count(fate => fate is :kept(_)),
    renamed: fates.count(fate => fate is :renamed(_)),
    gone: fates.count(fate => fate is :gone),
    added,
  }
}
