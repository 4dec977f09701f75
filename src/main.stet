// Reads the command line, runs a command from commands/, and turns a failure into an exit code.

import cli
import io
import system
import ./commands/carry
import ./commands/inputs { BadInput }
import ./commands/list
import ./commands/order
import ./commands/pages
import ./commands/sample
import ./output

// Orders a program's functions so that its launches touch few pages.
type Command =
  | order(image: cli.File, traces: cli.File, order.Options)  // relink an image in a better order
  | pages(image: cli.File, traces: cli.File, pages.Options)  // count the pages that traces touch
  // turn an old image's traces into traces for a new one
  | carry(old: cli.File, new: cli.File, traces: cli.File, carry.Options)
  | list(image: cli.File)  // print an image's functions and references
  | sample(image: cli.File, traces: cli.File, sample.Options)  // write a made-up app and its traces

Command is cli.Cli

fn run(command: Command) {
  match command {
    :order(image_name, traces_name, options) => order.run(image_name, traces_name, options)
    :pages(image_name, traces_name, options) => pages.run(image_name, traces_name, options)
    :carry(old_name, new_name, traces_name, options) =>
      carry.run(old_name, new_name, traces_name, options)
    :list(image_name) => list.run(image_name)
    :sample(image_name, traces_name, options) => sample.run(image_name, traces_name, options)
  }
}

fn main() -> u8 {
  command = cli.read<Command>("fnorder") catch e { return cli.report(e) }
  run(command) catch e {
    return match e {
      BadInput(bad) => io.report(1, "fnorder: {system.unquoted_line(bad.message)}")
      cli.Error(error) => cli.report(error)
      output.NotItsOwnName(reason) => io.report(2, "fnorder: {reason}")
      io.Error(error) => io.report(2, "fnorder: {error}")
    }
  }

  0
}
