import server/scenarios { CommandResult, read_file_bytes, run_command, write_file }
import /src/apps { function, sized }
import /src/image_file
import ./tool {
  app_files, app_with_handler, expect_refusal, no_traces, order_command, refusal, stays_at,
  with_files,
}

const home_trace = "trace home 3\nmain\ninit\n"

// Returns each function of the new image with its address, as in "main 24, init 32".
fn new_addresses() -> Text {
  program = image_file.decode(read_file_bytes("new") else panic("nothing was saved"))
  program.functions.map(one => "{one.name} {one.start}").join(", ")
}

fn no_function(name: Str) -> CommandResult {
  refusal(2, "--first: the image has no function named {name} (see --help)")
}

test "--first puts a function straight after the header, and the last one counts" with scenarios {
  with_files(app_files(app_with_handler(), home_trace), () => {
    expected = """
      trace           weight  before  after
      home                 3       2      1
      weighted total               6      3
      reordered: the weighted total fell by 50.0%

      """
    earlier = each("", "--first crash", "--first missing")
    expect run_command("{order_command} {earlier} --first init")
      == CommandResult { stdout: expected }
    expect new_addresses() == "init 24, main 32, cold 40, crash 104"
    expect run_command("list new").stdout.contains("\ncall main+0 init+0\n")
  })
}

test "--first may name a function that no weighted trace uses" with scenarios {
  app = [sized("cold", 32), sized("main", 16), sized("help", 8), sized("crash", 8)]
  with_files(app_files(app, "trace home 2\nmain\ntrace probe 0\ncrash\nmain\n"), () => {
    expected = """
      trace           weight  before  after
      home                 2       2      1
      probe                0       2      1
      weighted total               4      2
      reordered: the weighted total fell by 50.0%

      """
    expect run_command("{order_command} --first crash") == CommandResult { stdout: expected }
    expect new_addresses() == "crash 24, main 32, cold 48, help 80"
  })
}

test "the counts are for the image that begins with --first's function" with scenarios {
  app = [
    sized("main", 8),
    sized("cold", 64),
    sized("init", 8),
    sized("crash", 32),
    sized("draw", 8),
  ]
  (name, after, fall) = each(("crash", 2, "33.3"), ("main", 1, "66.6"))
  with_files(app_files(app, "trace home 5\nmain\ninit\ndraw\n"), () => {
    expected = """
      trace           weight  before  after
      home                 5       3      {after}
      weighted total              15     {"{5 * after}".pad_start(2)}
      reordered: the weighted total fell by {fall}%

      """
    expect run_command("{order_command} --first {name}") == CommandResult { stdout: expected }
  })
}

test "the pages of --first's function count only for the traces that list it" with scenarios {
  app = [sized("main", 8), sized("cold", 64), sized("init", 8), sized("crash", 168)]
  with_files(app_files(app, "{home_trace}trace probe 0\ncrash\n"), () => {
    expected = """
      trace           weight  before  after
      home                 3       2      1
      probe                0       4      3
      weighted total               6      3
      reordered: the weighted total fell by 50.0%

      """
    expect run_command("{order_command} --first crash") == CommandResult { stdout: expected }
    expect new_addresses() == "crash 24, main 192, init 200, cold 208"
  })
}

test "the original is kept if the order with --first is no better" with scenarios {
  // Putting `crash` first would change nothing, or else push `init` into a second page.
  with_files(
    app_files([sized("main", 8), sized("init", 8), sized("crash", each(8, 32))], home_trace),
    () => {
      expected = """
        trace           weight  before  after
        home                 3       1      1
        weighted total               3      3
        kept the original order: no better one was found

        """
      expect run_command("{order_command} --first crash")
        == CommandResult { stdout: expected, stderr: stays_at("crash", 40) }
      expect read_file_bytes("new") == read_file_bytes("app")
      expect run_command("{order_command} --first main") == CommandResult { stdout: expected }
      expect run_command("{order_command} --first missing") == no_function("missing")
    },
  )
}

test "there's a warning if the original is kept and doesn't begin with --first's function"
    with scenarios {
  app = [
    function("main", [:call("init", 0)]),
    sized("cold", 64),
    sized("init", 8),
    sized("crash", 32),
  ]
  with_files(app_files(app, "trace home 10\nmain\ninit\n"), () => {
    expected = """
      trace           weight  before  after
      home                10       2      2
      weighted total              20     20
      kept the original order: no better one was found

      """
    expect run_command("{order_command} --first crash")
      == CommandResult { stdout: expected, stderr: stays_at("crash", 104) }
    expect read_file_bytes("new") == read_file_bytes("app")
  })
}

test "the warning has the whole name, and only comes once the image is saved" with scenarios {
  name = each("-[App.crash]", "падение", "n".repeat(2000))
  with_files(app_files(app_with_handler(name), "trace idle 0\n"), () => {
    expect run_command("{order_command} --first '{name}'").stderr == stays_at(name, 104)
    expect run_command("order app traces -o missing/new --first '{name}'")
      == refusal(2, "\"missing/new\": no such file or folder")
  })
}

test "--first takes any name that an image can have" with scenarios {
  name = each("-[App.crash]", "--out", "trace", "падение", "n".repeat(32), "n".repeat(100))
  with_files(app_files(app_with_handler(name), home_trace), () => {
    expect run_command("{order_command} --first '{name}'").exit_code == 0
    expect new_addresses() == "{name} 24, main 32, init 40, cold 48"
  })
}

test "--first refuses a name that isn't exactly a function's, and --out is left as it was"
    with scenarios {
  name = each("Init", "ini", "init2", " init", "init ", "init\n", "init\r", "")
  with_files(app_files(app_with_handler(), home_trace), () => {
    shown = name.replace("\n", "\\x0a").replace("\r", "\\x0d")
    expect_refusal("{order_command} --first '{name}'", no_function(shown))
  })
}

test "a damaged image, or anything wrong with the traces, is reported before --first"
    with scenarios {
  with_files(app_files(app_with_handler(), "trace home 3\nmain\ntypo\n"), () => {
    command = "{order_command} --first Init"
    expect run_command(command)
      == refusal(1, "traces: line 3: the image has no function named typo")
    expect run_command("order app x -o new --first Init")
      == refusal(2, "\"x\": no such file or folder")

    write_file("traces", "")
    expect run_command(command) == refusal(1, "traces: {no_traces}")

    write_file("app", "WREN")
    expect run_command(command) == refusal(1, "app: the image is cut short")
  })
}

test "only order takes --first" with scenarios {
  with_files(app_files(app_with_handler(), home_trace), () => {
    expect run_command("order --help").stdout.contains("\n  --first NAME ")
    command = each("pages app traces", "carry app app traces -o new", "list app", "sample new more")
    expect run_command("{command} --first main")
      == refusal(2, "unknown option --first (see --help)")
  })
}
