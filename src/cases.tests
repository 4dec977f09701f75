// Generated apps and traces, read both by the plain modules and by the ones that the command uses.

import random
import ./image { Id, Image, Parts, Symbol }
import ./image_file
import ./input
import ./layout { Layout }
import ./plain/traces as plain_traces
import ./sample
import ./traces
import ./usage { Usage }

pub data Case { program: Image, launches: List<plain_traces.Trace>, parts: Layout, used: Usage }

// The text may have no traces. The readers refuse that, but what comes after them is tried on it.
pub fn Case.of(program: Image, text: Str) -> Case {
  (parts, known) = layout.read_from(input.in_memory(image_file.encode(program)))

  // With pieces this small, many traces are in several parts.
  sizes = traces.Sizes { piece: 2000 }
  found = traces.read_from(
    input.in_memory(copy text.bytes),
    known,
    sizes,
  ) catch traces.NoTraces(_) {
    []
  }

  Case {
    program,
    launches: plain_traces.parse(text, program.functions) catch plain_traces.NoTraces(_) { [] },
    parts,
    used: Usage.of(found, known.slot_count()),
  }
}

pub fn Case.sample(function_count: Size, trace_count: Size, seed: Int) -> Case {
  made = sample.make(function_count, trace_count, seed)
  Case.of(made.program, made.traces)
}

pub data Recipe { functions: u8, traces: u8, seed: u32 }

// The traces may be dense or sparse and alike or not, and sizes and weights may all tie.
pub fn Case.drawn(recipe: Recipe) -> Case {
  var rng = random.new(recipe.seed)
  most_words = [1, 4, 100][rng.below(3)]
  symbols = List.filled_by(Int(recipe.functions) + 1, id => {
    Symbol { name: "f{id}", size: u32(4 + 4 * rng.below(most_words)) }
  })

  density = [0.01, 0.1, 0.5, 0.95][rng.below(4)]
  noise = [0.0, 0.02, 0.5][rng.below(3)]
  kinds = List.filled_by(1 + rng.below(12), _ => symbols.map(_ => rng.chance(density)))
  weights = [1, 0, 7, 40, Int.max_value()][..1 + rng.below(5)].list()
  var text = ""
  for number in 0..recipe.traces {
    text.add("trace t{number} {weights[rng.below(weights.size)]}\n")
    for id, is_usual in kinds[rng.below(kinds.size)] {
      if (if rng.chance(noise) { rng.chance(density) } else { is_usual }) { text.add("f{id}\n") }
    }
  }

  Case.of(blank_image(symbols), text)
}

pub fn blank_image(symbols: [Symbol]) -> Image {
  code = List.filled(symbols.sum(symbol => Int(symbol.size)) / 4, u32(0))
  Image(Parts { entry: 24, code, symbols })
}
