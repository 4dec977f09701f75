// `fnorder list` prints an image's functions and references.

import cli
import io
import /src/listing
import ./inputs

pub fn run(image_name: cli.File) {
  program = inputs.load_image(image_name)
  io.with_stdout(add => listing.write(program, add))
}
