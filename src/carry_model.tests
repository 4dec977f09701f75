// A slow and obvious `carry`, written from README.md. It works on names, and shares no code with
// the program.

import random { Rng }
import ./apps { Function, Instruction }

pub data Trace { name: Text, weight: Int, functions: List<Text> }

pub data Releases { old_app: List<Function>, new_app: List<Function>, traces: List<Trace> }

// Names and shapes come from small pools, so that they often coincide.
pub fn Releases.drawn(edit rng: Rng) -> Releases {
  (old_app, new_app) = (draw_app(edit rng), draw_app(edit rng))
  traces = List.filled_by(1 + rng.below(4), _ => Trace {
    name: "t{rng.below(2)}",
    weight: rng.below(3),
    functions: List.filled_by(rng.below(6), _ => old_app[rng.below(old_app.size)].name),
  })

  Releases { old_app, new_app, traces }
}

fn draw_app(edit rng: Rng) -> List<Function> {
  var names = List.filled_by(30, number => "f{number}")
  rng.shuffle(edit names)
  sizes = List.filled_by(1 + rng.below(15), _ => rng.below(4))
  List.filled_by(sizes.size, id => {
    body: List<Instruction> = List.filled_by(sizes[id], _ => {
      target = rng.below(sizes.size)
      offset = 4 * rng.below(sizes[target] + 1)
      match rng.below(8) {
        0..=3 => :call(names[target], offset)
        4 | 5 => :branch(names[target], offset)
        6 => :address(names[target], offset)
        else => :plain(u32(4 * rng.below(2)))
      }
    })

    Function { name: names[id], body }
  })
}

pub fn text_of(traces: [Trace]) -> Text {
  lines = traces.flat_map(trace => ["trace {trace.name} {trace.weight}"] + trace.functions)
  lines.join("\n") + "\n"
}

fn shape(function: Function) -> List<Text> {
  function.body.map(instruction => match instruction {
    :plain(word) => "{word}"
    :call(_, _) => "call"
    :branch(_, _) => "branch"
    :address(_, _) => "address"
  })
}

fn Releases.is_kept(self, name: Str) -> Bool {
  @old_app.any(one => one.name == name) and @new_app.any(one => one.name == name)
}

// Returns none if the function is gone.
fn Releases.new_name(self, name: Text) -> Text? {
  if @is_kept(name) { return name }
  wanted = shape(@old_app.first_where(one => one.name == name) else panic("{name} isn't in OLD"))
  in_old = @old_app.filter(one => not @is_kept(one.name) and shape(one) == wanted)
  in_new = @new_app.filter(one => not @is_kept(one.name) and shape(one) == wanted)
  if in_old.size == 1 and in_new.size == 1 { in_new[0].name } else { none }
}

fn Releases.added(self) -> List<Text> {
  @new_app.map(one => one.name).filter(name => @old_app.all(one => @new_name(one.name) != name))
}

fn Releases.carry(self, trace: Trace, depth: Int) -> Trace {
  var has = Set.of(trace.functions.filter_map(name => @new_name(name)))
  added = @added()
  for _ in 0..depth {
    for caller in @new_app.filter(one => has.has(one.name)) {
      for instruction in caller.body {
        if instruction is :call(name, _) | :branch(name, _) and added.has(name) { has.add(name) }
      }
    }
  }

  Trace { ..trace, functions: @new_app.map(one => one.name).filter(name => has.has(name)) }
}

pub fn Releases.carried(self, depth: Int) -> List<Trace> {
  @traces.map(trace => @carry(trace, depth))
}

// How many different functions among these are kept, renamed and gone.
pub fn Releases.counts(self, names: [Text]) -> (Int, Int, Int) {
  different = Set.of(names)
  kept = different.count(name => @is_kept(name))
  gone = different.count(name => @new_name(name) is none)
  (kept, different.size - kept - gone, gone)
}

// The report's lines, with one space between their words.
pub fn Releases.report(self, depth: Int) -> List<Text> {
  rows = @traces.map(trace => {
    (kept, renamed, gone) = @counts(trace.functions)
    added = @carry(trace, depth).functions.size - kept - renamed
    "{trace.name} {trace.weight} {kept} {renamed} {gone} {added}"
  })

  whole = @counts(@old_app.map(one => one.name))
  ["trace weight kept renamed gone added"]
    + rows
    + ["functions: {whole.0} kept, {whole.1} renamed, {whole.2} gone, {@added().size} added"]
}
