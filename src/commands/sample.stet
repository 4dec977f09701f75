// `fnorder sample` writes a made-up app and its traces, and loses no file without --force.

import cli
import file_details
import io
import system
import /src/image_file
import /src/sample

pub data Options {
  functions: sample.FunctionCount = 100_000,  // how many functions the app has
  launches: Size = 200,                       // how many traces to write
  seed: Int = 1,                              // another seed gives another app
  force: Bool,                                // replace IMAGE and TRACES even if they aren't empty
}

pub Options is cli.Cli

pub fn run(image_name: cli.File, traces_name: cli.File, options: Options) {
  // A file that's named twice is never replaced.
  claim before io.save(_, _, _) {
    last io.is_same_file(image_name.path(), traces_name.path()) returned false
  }

  check_different(image_name, traces_name)
  if not options.force {
    check_nothing_to_lose(image_name)
    check_nothing_to_lose(traces_name)
  }

  made = sample.make(options.functions, options.launches, options.seed)
  save(image_name, image_file.encode(made.program), options.force)

  // Two names for a new file can only be compared now that it exists.
  check_different(image_name, traces_name)
  save(traces_name, made.traces, options.force)
}

// Making a sample takes a while, so this looks again at what's there.
fn save(name: cli.File, bytes: [u8], force: Bool) {
  path = name.path()
  if force { return io.save(path, bytes) }
  if file_details.metadata(path, follow: false) is none and save_if_free(path, bytes) { return }
  check_nothing_to_lose(name)
  io.save(path, bytes)
}

fn save_if_free(path: Path, bytes: [u8]) -> Bool {
  io.save_new(path, bytes) catch io.Error { reason: :exists, .. } { return false }
  true
}

fn check_nothing_to_lose(name: cli.File) {
  if io.stat(name.path()) is some(stat) and stat.kind is :file and stat.size > 0 {
    shown = system.unquoted_line(name.text())
    fail cli.invalid("fnorder", "{shown} already exists and isn't empty: use --force to replace it")
  }
}

fn check_different(image_name: cli.File, traces_name: cli.File) {
  if io.is_same_file(image_name.path(), traces_name.path()) {
    fail cli.invalid("fnorder", "IMAGE and TRACES are the same file")
  }
}
