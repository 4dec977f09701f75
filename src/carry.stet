// Turns the traces of an old build into traces of a new one.

import parallel
import ./build { Name }
import ./image { Id }
import ./matching { Fate, Matching }
import ./names { Slot }
import ./output { Output }
import ./traces { Launch, Trace }

pub type Depth = Int where 0 <= it <= 1000
pub type Percent = Int where 0 <= it <= 100

// A trace that has each of its functions once, in its image's order.
pub data Listed { launch: Launch, functions: List<Id> }

pub data Tally { kept: Size, renamed: Size, gone: Size, added: Size }

// The numbers that `carry` prints.
pub data Summary { by_trace: List<(Launch, Tally)>, whole: Tally }

// `slots` has each function's slot.
pub fn list_functions(take found: List<Trace>, slots: [Slot], slot_count: Size) -> List<Listed> {
  var ids = List<Id?>.filled(slot_count, none)
  for id, slot in slots { ids[slot] = Id(id) }
  parallel.map(found, trace => Listed { launch: trace.launch, functions: functions_of(trace, ids) })
}

fn functions_of(trace: Trace, ids: [Id?]) -> List<Id> {
  var functions = List<Id>()
  for part in trace.parts {
    var cursor = part.cursor()
    while Slot.of(cursor.slot) is some(slot) {
      functions.push(ids[slot] else panic("a trace only has the slots of functions"))
      cursor.advance()
    }
  }

  functions.sort()
  functions.dedup()
  functions
}

pub data TooDifferent { gone: Size, listed: Size }

TooDifferent is Shown {
  fn text(self) -> Text {
    "the images are too different: {@gone} of the {@listed} functions in these traces are gone, "
      + "which is more than --max-gone allows"
  }
}

// Each function counts once, however many traces list it and whatever their weights.
pub fn check_gone(all: [Listed], matched: Matching, max_gone: Percent) fails TooDifferent {
  var is_listed = List.filled(matched.fates.size, false)
  for trace in all {
    for id in trace.functions { is_listed[id] = true }
  }

  var listed: Size = 0, gone: Size = 0
  for id, fate in matched.fates {
    if not is_listed[id] { continue }
    listed += 1
    if fate is :gone { gone += 1 }
  }

  if 100 * gone > max_gone * listed { fail TooDifferent { gone, listed } }
}

// `callees` has a list for each function of the new build.
pub fn over(
  listed: [Listed],
  matched: Matching,
  callees: [List<Id>],
  depth: Depth,
) -> List<Listed> {
  parallel.map(listed, trace => {
    Listed { launch: trace.launch, functions: new_ids(trace.functions, matched, callees, depth) }
  })
}

fn new_ids(old_ids: [Id], matched: Matching, callees: [List<Id>], depth: Depth) -> List<Id> {
  var functions = old_ids.filter_map(id => matched.fates[id].new_id())
  var can_gain = copy matched.is_added

  // Only the functions that the last step gained can lead to any more.
  var latest = copy functions
  for _ in 0..depth {
    if latest.is_empty() { break }
    latest = gain(latest, callees, edit can_gain)
    functions.extend(latest)
  }

  functions.sort_by_int(id => id)
  functions
}

// Returns the callers' callees that can be gained, which then can't be gained again.
fn gain(callers: [Id], callees: [List<Id>], edit can_gain: [Bool]) -> List<Id> {
  var gained = List<Id>()
  for caller in callers {
    for callee in callees[caller] {
      if can_gain[callee] {
        can_gain[callee] = false
        gained.push(callee)
      }
    }
  }

  // The next step then reads `callees` in order, which is much quicker.
  gained.sort_by_int(id => id)
  gained
}

pub fn write(carried: [Listed], new_names: [Name], edit out: Output) {
  for trace in carried { out.add(text_of(trace, new_names)) }
}

fn text_of(trace: Listed, new_names: [Name]) -> List<u8> {
  var text = "trace {trace.launch.name} {trace.launch.weight}\n".into_bytes()
  for id in trace.functions {
    text.extend(new_names[id])
    text.push('\n')
  }

  text
}

pub fn summarize(listed: [Listed], carried: [Listed], matched: Matching) -> Summary {
  by_trace = parallel.filled_by(listed.size, index => {
    fates = listed[index].functions.map(id => matched.fates[id])
    (listed[index].launch, tally(fates, carried[index].functions.count(id => matched.is_added[id])))
  })

  Summary { by_trace, whole: tally(matched.fates, matched.is_added.count(is_added => is_added)) }
}

fn tally(fates: [Fate], added: Size) -> Tally {
  Tally {
    kept: fates.count(fate => fate is :kept(_)),
    renamed: fates.count(fate => fate is :renamed(_)),
    gone: fates.count(fate => fate is :gone),
    added,
  }
}
