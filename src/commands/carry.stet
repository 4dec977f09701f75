// `fnorder carry` turns an old image's traces into traces for a new one.

import cli
import io
import /src/build { Name }
import /src/carry { Listed, Summary }
import /src/format
import /src/input
import /src/matching { Matching }
import /src/output
import /src/promises
import /src/report
import ./inputs

pub data Options {
  out: cli.File,                 // where to write the new traces
  depth: carry.Depth = 1,        // how many calls deep a trace gains added functions
  max_gone: carry.Percent = 50,  // how many of the traced functions may be gone
}

pub Options is cli.Cli {
  out as "-o --out FILE", depth as "--depth N", max_gone as "--max-gone PERCENT"
}

pub fn run(old_name: cli.File, new_name: cli.File, traces_name: cli.File, options: Options) {
  (summary, _) = carry_traces(old_name, new_name, traces_name, options)
  report.print(report.carried(summary))
}

// Also returns what was saved, for the claim to speak of.
fn carry_traces(
  old_name: cli.File,
  new_name: cli.File,
  traces_name: cli.File,
  options: Options,
) -> (Summary, ProofOnly<List<u8>>) {
  // What's saved is valid for the new image, and has each trace with the functions that it should.
  claim every old_image: List<u8> {
    every new_image: List<u8> {
      every text: List<u8> {
        if succeeds
            and input.holds(old_name.path(), old_image)
            and input.holds(new_name.path(), new_image)
            and input.holds(traces_name.path(), text) {
          promises.is_carried(
            old_image, new_image, text, options.depth, result.1, result.0.launches,
          ) and not promises.is_too_different(old_image, new_image, text, options.max_gone)
        }
      }
    }
  }

  claim if succeeds { result.0.launches.size > 0 }

  // Only --out is written, and not until the inputs have been accepted.
  claim before output.save(path, _) { path == options.out.path() and carry.check_gone returned _ }
  claim never uses files except [files.read, output.save, output.Output.add]

  out = options.out.path()
  output.check_path(out, [old_name, new_name, traces_name])
  given = read_for_carrying(old_name, new_name, traces_name)
  carry.check_gone(given.listed, given.matched, options.max_gone) catch reason {
    fail inputs.bad_input(traces_name, "{reason}")
  }

  carried = carry.over(given.listed, given.matched, given.callees, options.depth)
  written = save_traces(out, carried, given.new_names)
  summary = carry.summarize(given.listed, carried, given.matched)
  proof promises.carrying_is_right(
    given, carried, options.depth, options.max_gone, written, summary.launches,
  )
  (summary, written)
}

fn read_for_carrying(
  old_name: cli.File,
  new_name: cli.File,
  traces_name: cli.File,
) -> carry.Inputs {
  claim every old_image: List<u8> {
    every new_image: List<u8> {
      every text: List<u8> {
        if succeeds
            and input.holds(old_name.path(), old_image)
            and input.holds(new_name.path(), new_image)
            and input.holds(traces_name.path(), text) {
          promises.are_inputs_from(result, old_image, new_image, text)
        }
      }
    }
  }

  claim if succeeds {
    result.listed.size > 0 and every trace in result.listed { format.is_rising(trace.functions) }
  }

  (old_build, known) = inputs.check_build(inputs.open_image(old_name), old_name)
  new_file = if are_one_ordinary_file(old_name, new_name) {
    old_build.file.open_again(new_name.path())
  } else {
    inputs.open_image(new_name)
  }

  (new_build, _) = inputs.check_build(new_file, new_name)
  found = inputs.read_traces(traces_name, known)
  listed = carry.list_functions(found, old_build.parts.slots, known.slot_count())
  matched = Matching.of(old_build, new_build)
  new_names = new_build.names()
  callees = new_build.call_graph()

  // Both images have been read again since they were checked.
  old_build.file.check_unchanged()
  new_build.file.check_unchanged()

  proof promises.traces_are_listed(listed, found, old_build.parts.slots)

  carry.Inputs { listed, matched, callees, new_names }
}

// A named pipe may give each reader a different image.
fn are_one_ordinary_file(first: cli.File, second: cli.File) -> Bool {
  io.stat(first.path())?.kind is some(:file) and io.is_same_file(first.path(), second.path())
}

fn save_traces(path: Path, carried: [Listed], new_names: [Name]) -> ProofOnly<List<u8>> {
  claim if succeeds { carry.is_text_of(result, carried, new_names) }

  output.save(path, (edit new_file) => carry.write(carried, new_names, edit new_file))
}
