// What the commands' tests share. They run the real main on a simulated machine.

import server/scenarios {
  CommandResult, check_all_or_nothing, read_file, read_file_bytes, remove_file, run_command,
  write_file,
}
import /src/apps { Function, function, sized }
import /src/image { Image, Parts, Symbol }
import /src/image_file
import /src/main
import /src/model

pub type Files = List<(Text, List<u8>)>

pub fn with_files(files: Files, scene: fn()) {
  scenarios.run(main.main, autostart: false, () => {
    for (name, contents) in files { write_file(name, contents) }
    scene()
  })
}

pub fn image_files(take app: List<u8>, listed: Str) -> Files {
  [("app", app), ("traces", copy listed.bytes)]
}

pub fn app_files(app: [Function], listed: Str) -> Files { image_files(apps.link(app), listed) }

pub fn small_files() -> Files {
  image_files(small_app().link(small_app().original_order()), small_traces)
}

// Six functions of 16 bytes, from address 24. Each calls the one two after it.
pub fn small_app() -> model.Source {
  bodies = List.filled_by(6, number => {
    callee = model.Place { function: u8(number + 2), instruction: 0 }
    [model.Instruction.plain(u16(number)), :call(callee), :data_address(0)].list()
  })

  entry = model.Place { function: 0, instruction: 0 }
  pointers: List<model.Pointer> = [:code(model.Place { function: 3, instruction: 1 }, 0)]
  model.Source { bodies, entry, pointers, constants: copy "hello".bytes }
}

pub const small_traces = "trace home 3\nf0\nf2\nf4\ntrace search 1\nf1\nf5\n"

// With pages of 64 bytes, `cold` keeps the other two apart.
pub fn three_functions() -> List<Function> {
  [sized("main", 8), sized("cold", 64), sized("init", 8)]
}

// With pages of 64 bytes, `cold` keeps `main` and `init` apart.
pub fn app_with_handler(handler: Text = "crash") -> List<Function> {
  [function("main", [:call("init", 0)]), sized("cold", 64), sized("init", 8), sized(handler, 8)]
}

// `cold` is at 24, `main` at 56 and `help` at 76. The pointers are at 84, and the data ends at 98.
pub fn hand_made_image() -> List<u8> {
  image_file.encode(Image(Parts {
    entry: 60,
    code: [33, 4, 4, 4, 4, 4, 4, 0, 21, 10, 83, 99, 0, 8, 0],
    pointers: [0, 65, 98],
    constants: copy "hi".bytes,
    symbols: [
      Symbol { name: "cold", size: 32 },
      Symbol { name: "main", size: 20 },
      Symbol { name: "help", size: 8 },
    ],
  }))
}

pub const order_command = "order app traces -o new --page-size 64"

pub fn refusal(exit_code: Int, message: Str) -> CommandResult {
  CommandResult { exit_code, stderr: "fnorder: {message}\n" }
}

pub const no_traces = "there are no traces in this file"

pub fn stays_at(name: Str, address: Int) -> Text {
  "fnorder: warning: --first: {name} stays at address {address}, since the original order was kept\n"
}

// What --out names before a command runs.
pub const earlier_file = "an earlier file"

// Expects a refusal that leaves `out` as it was, both when that's missing and when it exists.
pub fn expect_refusal(command: Str, expected: CommandResult, out: Str = "new") {
  expect run_command(command) == expected
  expect read_file_bytes(out) is none

  write_file(out, earlier_file)
  expect run_command(command) == expected
  expect read_file(out) == earlier_file
  remove_file(out)
}

// Expects `out` to be the earlier file or the whole new one, whatever fails.
pub fn expect_whole_save(command: Str, out: Str = "new") {
  write_file(out, earlier_file)
  check_all_or_nothing(command)
}
