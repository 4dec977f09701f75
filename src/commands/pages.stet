// `fnorder pages` counts the pages of an image that traces touch.

import cli
import /src/build { Build }
import /src/input
import /src/pages { Counts, PageSize }
import /src/promises
import /src/report { TitledCounts }
import /src/traces { Launch }
import /src/usage { Usage }
import ./inputs { TracedImage }

pub data Options {
  page_size: PageSize = pages.default_page_size,  // the size of a page
}

pub Options is cli.Cli { page_size as "--page-size BYTES" }

pub fn run(image_name: cli.File, traces_name: cli.File, options: Options) {
  (launches, counts) = count_pages(image_name, traces_name, options)
  report.print(report.page_table(launches, [TitledCounts { title: "pages", counts }]))
}

fn count_pages(
  image_name: cli.File,
  traces_name: cli.File,
  options: Options,
) -> (List<Launch>, Counts) {
  // The counts are exact.
  claim every bytes: List<u8> {
    every text: List<u8> {
      if succeeds
          and input.holds(image_name.path(), bytes)
          and input.holds(traces_name.path(), text) {
        promises.are_exact(result.0, result.1, bytes, text, options.page_size)
      }
    }
  }

  claim if succeeds { result.0.size > 0 }
  claim never uses files except [files.read]

  given = inputs.read_traced_image(image_name, traces_name)
  TracedImage { program: Build { parts, .. }, found, slot_count, .. } = take given
  used = Usage.of(found, slot_count)
  counts = pages.count(used, parts.slots, parts.starts, options.page_size)
  proof promises.counting_is_right(parts, used.traces, counts, options.page_size)
  (used.launches, counts)
}
