// Reads the images and the traces that a command is given, and says which file a mistake is in.

import cli
import cores
import io
import /src/build { Build }
import /src/format
import /src/image { Image }
import /src/image_file
import /src/input { Input }
import /src/layout
import /src/names { Names }
import /src/promises
import /src/traces { Trace }
import ./first_option { First, as_typed }

// An input that was read, but isn't valid.
pub data BadInput { message: Text }

pub fn bad_input(file: cli.File, reason: Str) -> BadInput {
  BadInput { message: "{file.text()}: {reason}" }
}

// What `order` and `pages` work on. It leaves out the table of names, so that that's freed early.
pub data TracedImage { program: Build, found: List<Trace>, slot_count: Size, first: First? }

pub fn read_traced_image(
  image_name: cli.File,
  traces_name: cli.File,
  first_name: cli.AnyText? = none,
) -> TracedImage {
  claim every bytes: List<u8> {
    every text: List<u8> {
      if succeeds
          and input.holds(image_name.path(), bytes)
          and input.holds(traces_name.path(), text) {
        promises.are_read_from(result.program.parts, result.found, bytes, text)
      }
    }
  }

  claim if succeeds {
    result.program.file.is_from(image_name.path()) and result.found.size > 0
  }

  claim every bytes: List<u8> {
    if succeeds and input.holds(image_name.path(), bytes) {
      result.program.is_of(bytes)
        and if first_name is some(name) {
          result.first is some(first) and format.names(bytes).get(first.id) == as_typed(name)
        } else {
          result.first is none
        }
    }
  }

  (program, known) = check_build(open_image(image_name), image_name)
  found = read_traces(traces_name, known)
  first = first_name.map(name => First.find(name, program.parts, known))
  TracedImage { program, found, slot_count: known.slot_count(), first }
}

pub fn open_image(name: cli.File) -> Input {
  claim if succeeds { result.is_from(name.path()) }

  naming_damage(name, () => image_file.open(name.path()))
}

// For a smaller image, huge pages of memory only take more of it.
const min_size_for_huge_pages = 64 << 20

pub fn check_build(take file: Input, name: cli.File) -> (Build, Names) {
  claim every bytes: List<u8> {
    if succeeds and result.0.file.holds(bytes) {
      result.0.is_of(bytes) and result.1.all == format.names(bytes)
    }
  }

  claim if succeeds { identical(result.0.file, old file) }
  claim if succeeds {
    traces.has_function_names(result.1) and result.1.slots == result.0.parts.slots
  }

  if file.size() >= min_size_for_huge_pages { cores.use_huge_pages() }
  (parts, known) = naming_damage(name, () => layout.read_from(file))
  file.check_unchanged()
  (Build { file, parts }, known)
}

// Reads a whole image into memory.
pub fn load_image(name: cli.File) -> Image {
  file = open_image(name)
  naming_damage(name, () => image_file.load(file))
}

// Runs a reader of the named image, and turns any damage that it finds into a message.
fn naming_damage<T>(
  name: cli.File,
  reader: fn() -> T fails io.Error | image.Invalid | image_file.Damaged,
) -> T {
  reader() catch e {
    match e {
      io.Error(error) => fail error
      image.Invalid(reason) => fail bad_input(name, "{reason}")
      image_file.Damaged(reason) => fail bad_input(name, "{reason}")
    }
  }
}

pub fn read_traces(name: cli.File, known: Names) -> List<Trace> {
  proved require traces.has_function_names(known)
  claim if succeeds { result.size > 0 }
  claim every text: List<u8> {
    if succeeds and input.holds(name.path(), text) {
      traces.are_read_from(result, text, known.all, known.slots)
    }
  }

  traces.read_from(input.open(name.path()), known) catch e {
    match e {
      io.Error(error) => fail error
      traces.BadLine(reason) => fail bad_input(name, "{reason}")
      traces.NoTraces(reason) => fail bad_input(name, "{reason}")
    }
  }
}
