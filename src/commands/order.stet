// `fnorder order` relinks an image in a better order, or copies it if none is found.

import cli
import io
import /src/build { Build }
import /src/format
import /src/image { Id }
import /src/input
import /src/layout { Layout }
import /src/linker
import /src/output
import /src/pages { PageSize }
import /src/promises { Comparison }
import /src/reorder { Outcome }
import /src/report
import /src/traces { Launch }
import /src/usage { Usage }
import ./first_option { as_typed }
import ./inputs { TracedImage }

pub data Options {
  out: cli.File,  // where to write the new image
  page_size: PageSize = pages.default_page_size,  // the size of a page
  first: cli.AnyText?,  // the function to put first, if the image is reordered
}

pub Options is cli.Cli {
  out as "-o --out FILE", page_size as "--page-size BYTES", first as "--first NAME"
}

pub fn run(image_name: cli.File, traces_name: cli.File, options: Options) {
  (told, _) = reorder_image(image_name, traces_name, options)
  report.print(report.comparison(told.launches, told.before, told.after))
}

// Also returns what was saved, for the claim to speak of.
fn reorder_image(
  image_name: cli.File,
  traces_name: cli.File,
  options: Options,
) -> (Comparison, ProofOnly<List<u8>>) {
  // Every function appears exactly once, and every reference reaches the same target. The counts
  // are exact, and the original is kept unless the weighted total goes down.
  claim every old_image: List<u8> {
    every text: List<u8> {
      if succeeds
          and input.holds(image_name.path(), old_image)
          and input.holds(traces_name.path(), text) {
        promises.is_reordered(old_image, text, options.page_size, result.1, result.0)
      }
    }
  }

  // The image has the function that --first names, and if it's reordered, it begins with that.
  claim every old_image: List<u8> {
    if succeeds and input.holds(image_name.path(), old_image) and options.first is some(name) {
      promises.is_put_first(as_typed(name), old_image, result.1)
    }
  }

  // There's a warning exactly if the saved image doesn't begin with it, and not before it's saved.
  claim every old_image: List<u8> {
    if succeeds and input.holds(image_name.path(), old_image) {
      (io.print_error called)
        == (options.first is some(name) and format.names(result.1).first() != as_typed(name))
    }
  }

  claim before io.print_error(_) { output.save returned _ }

  // An image never passes for ordered if there was nothing to order it by.
  claim if succeeds { result.0.launches.size > 0 }

  // It's the chosen order that's counted, so one that lowers the total is never passed over.
  claim if succeeds {
    any reorder.choose(_, _, _, _) returned choice { result.0.after == choice.after }
  }

  // Only --out is written, and not until both inputs have been accepted.
  claim before output.save(path, _) {
    path == options.out.path() and inputs.read_traced_image returned _
  }

  claim never uses files except [files.read, output.save, output.Output.add]

  out = options.out.path()
  output.check_path(out, [image_name, traces_name])
  given = inputs.read_traced_image(image_name, traces_name, options.first)
  TracedImage { program, found, slot_count, first } = take given
  spec listed = found
  (launches, outcome) =
    choose_order(program.parts, Usage.of(found, slot_count), options.page_size, first?.id)
  warning = first?.warning(program.parts, outcome)
  if warning is not none { output.check_apart_from_warning(out) }
  written = save_image(out, program, outcome)
  if warning is some(text) { io.print_error(text) }
  spec chosen = outcome
  told = Comparison { launches, before: outcome.before, after: outcome.after }
  proof promises.ordering_is_right(program.parts, listed, chosen, written, told, options.page_size)
  proof if first is some(function) { promises.first_stays_first(chosen, function.id, written) }
  (told, written)
}

// This takes `used`, so that it's freed before the image is written.
fn choose_order(
  parts: Layout,
  take used: Usage,
  page_size: PageSize,
  first: Id?,
) -> (List<Launch>, Outcome) {
  (used.launches, reorder.choose(parts, used, page_size, first))
}

fn save_image(path: Path, program: Build, outcome: Outcome) -> ProofOnly<List<u8>> {
  proved require if outcome.placed is some(placed) { placed.old_starts == program.parts.starts }
  claim every bytes: List<u8> {
    if succeeds and program.is_of(bytes) { promises.is_written_for(outcome, bytes, result) }
  }

  output.save(path, (edit new_file) => {
    if outcome.placed is some(placed) {
      linker.write_relinked(program.file, program.parts, placed, linker.Sizes {}, edit new_file)
    } else {
      linker.write_copy(program.file, edit new_file)
    }

    program.file.check_unchanged()
  })
}
