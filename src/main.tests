import server/scenarios { CommandResult, read_file_bytes, run_command, start_command, write_file }
import ./apps { function, sized }
import ./image { Id }
import ./image_file
import ./model
import ./plain/partition as plain_partition
import ./plain/reorder as plain_reorder
import ./plain/traces as plain_traces
import ./report
import ./sample as made_up
import ./traces { Launch }
import ./commands/tool {
  app_files, app_with_handler, expect_refusal, expect_whole_save, hand_made_image, image_files,
  no_traces, order_command, refusal, small_app, small_files, small_traces, stays_at,
  three_functions, with_files,
}

// Returns the numbers of the functions in a saved image, in their order there.
fn order_in(path: Str) -> List<Int> {
  program = image_file.decode(read_file_bytes(path) else panic("{path} is missing"))
  program.functions.map(function => function.name[1..].to_int() else panic("a name is f0, f1…"))
}

test "order writes the relinked image and compares the counts" with scenarios {
  with_files(small_files(), () => {
    expected = """
      trace           weight  before  after
      home                 3       4      3
      search               1       2      2
      weighted total              14     11
      reordered: the weighted total fell by 21.4%

      """
    expect run_command("order app traces -o new --page-size 32")
      == CommandResult { stdout: expected }
    expect read_file_bytes("new") == small_app().link(order_in("new"))
    expect run_command("pages new traces --page-size 32").stdout.ends_with(" 11\n")
  })
}

test "if nothing is gained, the new image is the old one, byte for byte" with scenarios {
  with_files(small_files(), () => {
    write_file("traces", each(small_traces, "trace empty 5\n"))
    result = run_command("order app traces -o new")
    expect result.exit_code == 0
    expect result.stdout.ends_with("\nkept the original order: no better one was found\n")
    expect read_file_bytes("new") == read_file_bytes("app")
  })
}

data DrawnTrace { weight: u8, numbers: List<u8> }

test "the image and the counts match the plain linker's" (
  source: model.Source,
  drawn: List<DrawnTrace>,
  chosen: u8,
) with scenarios {
  original = source.original_order()
  first: Int? = each(none, Int(chosen) % original.size)
  option = if first is some(function) { "--first f{function}" } else { "" }
  used = drawn.map(trace => trace.numbers.map(number => Int(number) % original.size))
  var text = ""
  for index, trace in drawn {
    text.add("trace t{index} {trace.weight}\n")
    for function in used[index] { text.add("f{function}\n") }
  }

  with_files(image_files(source.link(original), text), () => {
    result = run_command("order app traces -o new --page-size 32 {option}")
    if drawn.is_empty() {
      expect result == refusal(1, "traces: {no_traces}")
      return
    }

    lines = result.stdout.lines().map(line => line.words().list().join(" "))
    order = order_in("new")
    expect order.sorted() == original
    expect read_file_bytes("new") == source.link(order)

    var total_before = 0, total_after = 0
    for index, trace in drawn {
      before = source.pages_touched(original, used[index], 32)
      after = source.pages_touched(order, used[index], 32)
      expect lines[1 + index] == "t{index} {trace.weight} {before} {after}"
      total_before += Int(trace.weight) * before
      total_after += Int(trace.weight) * after
    }

    expect lines[1 + drawn.size] == "weighted total {total_before} {total_after}"
    expect total_after < total_before or order == original
    expect result.stderr
      == if first is some(function) and function != order[0] {
        stays_at("f{function}", image_file.decode(source.link(order)).functions[function].start)
      } else {
        ""
      }

    if total_after < total_before {
      var unused = original.filter(function => function != first)
      for index, trace in drawn {
        if trace.weight > 0 { unused.retain(function => not used[index].has(function)) }
      }

      expect first is none or first == order[0]
      expect order.last_items(unused.size) == unused
    }
  })
}

test "files that are read in pieces give the plain version's image and report" with scenarios {
  made = made_up.make(2000, 40, 1)
  text = each(made.traces, "trace empty 5\n")
  launches = plain_traces.parse(text, made.program.functions)
  first: Id? = each(none, 1234)
  option = if first is some(id) { "--first {made.program.functions[id].name}" } else { "" }
  proposed = plain_partition.propose(made.program, launches, 4096, first)
  expected = plain_reorder.adopt_if_better(made.program, proposed, launches, 4096)
  named = launches.map(trace => Launch { name: trace.name, weight: trace.weight })
  stderr = if first is some(id) and expected.program.order[0] != id {
    stays_at(made.program.functions[id].name, made.program.functions[id].start)
  } else {
    ""
  }

  with_files(image_files(image_file.encode(made.program), text), () => {
    expect run_command("order app traces -o new {option}")
      == CommandResult { stdout: report.comparison(named, expected.before, expected.after), stderr }
    expect read_file_bytes("new") == image_file.encode(expected.program)
  })
}

test "an input is never overwritten" with scenarios {
  with_files(small_files(), () => {
    out = each("app", "./traces")
    had = read_file_bytes(out)
    result = run_command("order app traces -o {out} --page-size 32")
    expect result.exit_code == 2 and result.stderr.contains("--out is one of the inputs")
    expect read_file_bytes(out) == had
  })
}

test "whatever fails, the output is the old file or the whole new one" with scenarios {
  with_files(small_files(), () => { expect_whole_save("order app traces -o new --page-size 32") })
}

test "a missing file or a wrong option exits with 2" with scenarios {
  with_files(small_files(), () => {
    expect run_command("pages app x") == refusal(2, "\"x\": no such file or folder")
    for size in ["0", "2", "48", "4000", "2147483648"] {
      result = run_command("pages app traces --page-size {size}")
      expect result.exit_code == 2 and result.stderr.contains("must be a power of two")
    }
  })
}

test "a reader that goes away ends the tool with 141" with scenarios {
  with_files(small_files(), () => {
    process = start_command("pages app traces")
    process.close_output()
    expect process.wait_for_exit(1m) == 141
  })
}

const home_trace = "trace home 3\nmain\ninit\n"

// Returns each function of the new image with its address, as in "main 24, init 32".
fn new_addresses() -> Text {
  program = image_file.decode(read_file_bytes("new") else panic("nothing was saved"))
  program.functions.map(one => "{one.name} {one.start}").join(", ")
}

fn no_function(name: Str) -> CommandResult {
  refusal(2, "--first: the image has no function named {name} (see --help)")
}

test "--first puts a function straight after the header, and the last one counts" with scenarios {
  with_files(app_files(app_with_handler(), home_trace), () => {
    expected = """
      trace           weight  before  after
      home                 3       2      1
      weighted total               6      3
      reordered: the weighted total fell by 50.0%

      """
    earlier = each("", "--first crash", "--first missing")
    expect run_command("{order_command} {earlier} --first init")
      == CommandResult { stdout: expected }
    expect new_addresses() == "init 24, main 32, cold 40, crash 104"
    expect run_command("list new").stdout.contains("\ncall main+0 init+0\n")
  })
}

test "--first may name a function that no weighted trace uses" with scenarios {
  app = [sized("cold", 32), sized("main", 16), sized("help", 8), sized("crash", 8)]
  with_files(app_files(app, "trace home 2\nmain\ntrace probe 0\ncrash\nmain\n"), () => {
    expected = """
      trace           weight  before  after
      home                 2       2      1
      probe                0       2      1
      weighted total               4      2
      reordered: the weighted total fell by 50.0%

      """
    expect run_command("{order_command} --first crash") == CommandResult { stdout: expected }
    expect new_addresses() == "crash 24, main 32, cold 48, help 80"
  })
}

test "the counts are for the image that begins with --first's function" with scenarios {
  app = [
    sized("main", 8),
    sized("cold", 64),
    sized("init", 8),
    sized("crash", 32),
    sized("draw", 8),
  ]
  (name, after, fall) = each(("crash", 2, "33.3"), ("main", 1, "66.6"))
  with_files(app_files(app, "trace home 5\nmain\ninit\ndraw\n"), () => {
    expected = """
      trace           weight  before  after
      home                 5       3      {after}
      weighted total              15     {"{5 * after}".pad_start(2)}
      reordered: the weighted total fell by {fall}%

      """
    expect run_command("{order_command} --first {name}") == CommandResult { stdout: expected }
  })
}

test "the pages of --first's function count only for the traces that list it" with scenarios {
  app = [sized("main", 8), sized("cold", 64), sized("init", 8), sized("crash", 168)]
  with_files(app_files(app, "{home_trace}trace probe 0\ncrash\n"), () => {
    expected = """
      trace           weight  before  after
      home                 3       2      1
      probe                0       4      3
      weighted total               6      3
      reordered: the weighted total fell by 50.0%

      """
    expect run_command("{order_command} --first crash") == CommandResult { stdout: expected }
    expect new_addresses() == "crash 24, main 192, init 200, cold 208"
  })
}

test "the original is kept if the order with --first is no better" with scenarios {
  // Putting `crash` first would change nothing, or else push `init` into a second page.
  with_files(
    app_files([sized("main", 8), sized("init", 8), sized("crash", each(8, 32))], home_trace),
    () => {
      expected = """
        trace           weight  before  after
        home                 3       1      1
        weighted total               3      3
        kept the original order: no better one was found

        """
      expect run_command("{order_command} --first crash")
        == CommandResult { stdout: expected, stderr: stays_at("crash", 40) }
      expect read_file_bytes("new") == read_file_bytes("app")
      expect run_command("{order_command} --first main") == CommandResult { stdout: expected }
      expect run_command("{order_command} --first missing") == no_function("missing")
    },
  )
}

test "there's a warning if the original is kept and doesn't begin with --first's function"
    with scenarios {
  app = [
    function("main", [:call("init", 0)]),
    sized("cold", 64),
    sized("init", 8),
    sized("crash", 32),
  ]
  with_files(app_files(app, "trace home 10\nmain\ninit\n"), () => {
    expected = """
      trace           weight  before  after
      home                10       2      2
      weighted total              20     20
      kept the original order: no better one was found

      """
    expect run_command("{order_command} --first crash")
      == CommandResult { stdout: expected, stderr: stays_at("crash", 104) }
    expect read_file_bytes("new") == read_file_bytes("app")
  })
}

test "the warning has the whole name, and only comes once the image is saved" with scenarios {
  name = each("-[App.crash]", "падение", "n".repeat(2000))
  with_files(app_files(app_with_handler(name), "trace idle 0\n"), () => {
    expect run_command("{order_command} --first '{name}'").stderr == stays_at(name, 104)
    expect run_command("order app traces -o missing/new --first '{name}'")
      == refusal(2, "\"missing/new\": no such file or folder")
  })
}

test "--first takes any name that an image can have" with scenarios {
  name = each("-[App.crash]", "--out", "trace", "падение", "n".repeat(32), "n".repeat(100))
  with_files(app_files(app_with_handler(name), home_trace), () => {
    expect run_command("{order_command} --first '{name}'").exit_code == 0
    expect new_addresses() == "{name} 24, main 32, init 40, cold 48"
  })
}

test "--first refuses a name that isn't exactly a function's, and --out is left as it was"
    with scenarios {
  name = each("Init", "ini", "init2", " init", "init ", "init\n", "init\r", "")
  with_files(app_files(app_with_handler(), home_trace), () => {
    shown = name.replace("\n", "\\x0a").replace("\r", "\\x0d")
    expect_refusal("{order_command} --first '{name}'", no_function(shown))
  })
}

test "a damaged image, or anything wrong with the traces, is reported before --first"
    with scenarios {
  with_files(app_files(app_with_handler(), "trace home 3\nmain\ntypo\n"), () => {
    command = "{order_command} --first Init"
    expect run_command(command)
      == refusal(1, "traces: line 3: the image has no function named typo")
    expect run_command("order app x -o new --first Init")
      == refusal(2, "\"x\": no such file or folder")

    write_file("traces", "")
    expect run_command(command) == refusal(1, "traces: {no_traces}")

    write_file("app", "WREN")
    expect run_command(command) == refusal(1, "app: the image is cut short")
  })
}

test "only order takes --first" with scenarios {
  with_files(app_files(app_with_handler(), home_trace), () => {
    expect run_command("order --help").stdout.contains("\n  --first NAME ")
    command = each("pages app traces", "carry app app traces -o new", "list app", "sample new more")
    expect run_command("{command} --first main")
      == refusal(2, "unknown option --first (see --help)")
  })
}

test "every kind of reference reaches the same target, worked by hand" with scenarios {
  with_files(image_files(hand_made_image(), "trace home 4\nmain\n"), () => {
    expected = """
      trace           weight  before  after
      home                 4       2      1
      weighted total               8      4
      reordered: the weighted total fell by 50.0%

      """
    expect run_command(order_command) == CommandResult { stdout: expected }

    listed = """
      entry main+4
      function main 24 20
      call main+0 help+0
      branch main+4 main+12
      address main+8 help+4
      address main+12 96
      function cold 44 32
      call cold+0 main+0
      function help 76 8
      pointer 0 0
      pointer 1 main+9
      pointer 2 98

      """
    expect run_command("list new") == CommandResult { stdout: listed }
  })
}

test "even the smallest gain is used" with scenarios {
  with_files(
    app_files(three_functions(), "trace home 999\nmain\ntrace rare 1\nmain\ninit\n"),
    () => {
      expected = """
        trace           weight  before  after
        home               999       1      1
        rare                 1       2      1
        weighted total            1001   1000
        reordered: the weighted total fell by less than 0.1%

        """
      expect run_command(order_command) == CommandResult { stdout: expected }
    },
  )
}
