// Makes up a marketplace app and its launches, for trying the tool and timing it.
//
// The app has features, each of which has routines: small groups of functions that run together.
// Each kind of launch uses some features often, some seldom and most never. The functions are
// scattered, so that their addresses say nothing about when they run.

import random { Rng }
import ./image { Id, Image, Parts, Symbol }
import ./machine { Address, Kind, word_size }

// At some 300 bytes each, this many functions still fit in the machine's memory.
pub type FunctionCount = Int where 1 <= it <= 10_000_000

pub data Sample { program: Image, traces: Text }

table Launch | weight: Int {
  home       | 40
  search     | 20
  listing    | 15
  push       | 10
  messages   | 7
  checkout   | 5
  sell       | 2
  first_run  | 1
}

const functions_per_routine = 8
const routines_per_feature = 40

// A chance is how likely a launch is to use something, given that it uses what that belongs to.
data Routine { chance: F64, functions: List<Id> }
data Feature { chance_by_launch: List<F64>, routines: List<Routine> }

pub fn make(function_count: FunctionCount, trace_count: Size, seed: Int) -> Sample {
  var rng = random.new(seed)
  feature_count = function_count.ceil_div(functions_per_routine * routines_per_feature)
  var features = List.filled_by(feature_count, index => make_feature(index == 0, edit rng))

  var symbols = List<Symbol>()
  for id in 0..function_count {
    feature = rng.below(feature_count)
    routine = rng.below(routines_per_feature)
    features[feature].routines[routine].functions.push(Id(id))
    name = "feature{feature}.routine{routine}.f{id}"
    symbols.push(Symbol { name, size: function_size(edit rng) })
  }

  program = make_image(symbols, edit rng)
  var traces = ""
  for number in 0..trace_count {
    launch = Launch.all[number % Launch.all.size]
    traces.add("trace {launch.name}-{number / Launch.all.size + 1} {launch.weight}\n")
    for id in used_by(launch, features, edit rng) { traces.add("{symbols[id].name}\n") }
  }

  Sample { program, traces }
}

fn make_feature(is_core: Bool, edit rng: Rng) -> Feature {
  is_shared = is_core or rng.chance(0.04)
  chance_by_launch = Launch.all.map(_ => {
    if is_shared { 1.0 } else if rng.chance(0.1) { rng.float() } else { 0.0 }
  })

  routines = List.filled_by(routines_per_feature, _ => {
    Routine { chance: if rng.chance(0.5) { 1.0 } else { rng.float().powi(2) }, functions: [] }
  })

  Feature { chance_by_launch, routines }
}

fn used_by(launch: Launch, features: [Feature], edit rng: Rng) -> List<Id> {
  var used = List<Id>()
  for feature in features {
    if not rng.chance(feature.chance_by_launch[Int(launch)]) { continue }
    for routine in feature.routines {
      if not rng.chance(routine.chance) { continue }

      // Even a routine that runs skips a function now and then.
      for id in routine.functions {
        if rng.chance(0.98) { used.push(id) }
      }
    }
  }

  used
}

// Most functions are small, and a few are longer than a page.
fn function_size(edit rng: Rng) -> u32 {
  u32(word_size * (40.0 * (1.1 * rng.normal()).exp()).to_int_clamped(1, 10_000))
}

fn make_image(symbols: [Symbol], edit rng: Rng) -> Image {
  var starts = List<Address>(), code_end = image.address_of(0)
  for symbol in symbols {
    starts.push(code_end)
    code_end += symbol.size
  }

  pointers = List.filled_by(1 + symbols.size / 4, _ => starts[rng.below(starts.size)])
  var code = List<u32>()
  for id, symbol in symbols {
    words = Int(symbol.size) / word_size
    for _ in 1..words {
      at = image.address_of(code.size)
      code.push(match rng.below(40) {
        0..=2 => machine.reference(:call, at, starts[rng.below(starts.size)])
        3..=6 => machine.reference(:branch, at, random_word(starts[id], words, edit rng))
        7 => machine.reference(:address, at, starts[rng.below(starts.size)])
        8 => machine.reference(:address, at, random_word(code_end, pointers.size, edit rng))
        else => u32(word_size * rng.below(1 << 30))
      })
    }

    code.push(machine.return_word)
  }

  parts = Parts { entry: starts[0], code, pointers, constants: rng.bytes(symbols.size), symbols }
  Image(parts) catch e { panic("the sample isn't a valid image: {e}") }
}

fn random_word(start: Address, words: Int, edit rng: Rng) -> Address {
  Address(start + word_size * rng.below(words))
}
