// These tests run the real main on a simulated machine.

import server/scenarios { CommandResult, run_command, start_command, write_file }
import ./model

// Six functions of 16 bytes, from address 24. Each calls the one two after it.
fn small_app() -> model.Source {
  bodies = List.filled_by(6, number => {
    callee = model.Place { function: u8(number + 2), instruction: 0 }
    [model.Instruction.plain(u16(number)), :call(callee), :data_address(0)].list()
  })

  entry = model.Place { function: 0, instruction: 0 }
  pointers: List<model.Pointer> = [:code(model.Place { function: 3, instruction: 1 }, 0)]
  model.Source { bodies, entry, pointers, constants: copy "hello".bytes }
}

const small_traces = "trace home 3\nf0\nf2\nf4\ntrace search 1\nf1\nf5\n"

fn with_tool(scene: fn()) {
  scenarios.run(main, autostart: false, () => {
    write_file("app", small_app().link(small_app().original_order()))
    write_file("traces", small_traces)
    scene()
  })
}

fn refusal(exit_code: Int, message: Str) -> CommandResult {
  CommandResult { exit_code, stderr: "fnorder: {message}\n" }
}

test "pages prints each trace's count and the weighted total" with scenarios {
  with_tool(() => {
    expected = """
      trace           weight  pages
      home                 3      4
      search               1      2
      weighted total             14

      """
    expect run_command("pages app traces --page-size 32") == CommandResult { stdout: expected }
    expect run_command("pages app traces").stdout.ends_with(" 4\n")
  })
}

test "sample writes files that the tool can read" with scenarios {
  with_tool(() => {
    expect run_command("sample made made.traces --functions 30 --launches 2") == CommandResult {}
    expect run_command("pages made made.traces").stdout.contains("search-1")
  })
}

test "an invalid input exits with 1" with scenarios {
  with_tool(() => {
    expect run_command("pages traces traces") == refusal(1, "traces: this isn't a Wren image")

    write_file("stale", "trace home 1\nf6\n")
    expect run_command("pages app stale")
      == refusal(1, "stale: line 2: the image has no function named f6")
  })
}

test "a missing file or a wrong option exits with 2" with scenarios {
  with_tool(() => {
    expect run_command("pages app x") == refusal(2, "\"x\": no such file or folder")
    for size in ["0", "2", "4000", "2147483648"] {
      result = run_command("pages app traces --page-size {size}")
      expect result.exit_code == 2 and result.stderr.contains("must be a power of two")
    }
  })
}

test "a reader that goes away ends the tool with 141" with scenarios {
  with_tool(() => {
    process = start_command("pages app traces")
    process.close_output()
    expect process.wait_for_exit(1m) == 141
  })
}
