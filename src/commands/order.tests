import server/scenarios { CommandResult, read_file_bytes, run_command, write_file }
import /src/image_file
import /src/model
import /src/plain/partition as plain_partition
import /src/plain/reorder as plain_reorder
import /src/plain/traces as plain_traces
import /src/sample
import ./tool {
  app_files, expect_whole_save, hand_made_image, image_files, no_traces, order_command, refusal,
  small_app, small_files, small_traces, stays_at, three_functions, with_files,
}

// Returns the numbers of the functions in a saved image, in their order there.
fn order_in(path: Str) -> List<Int> {
  program = image_file.decode(read_file_bytes(path) else panic("{path} is missing"))
  program.functions.map(function => function.name[1..].to_int() else panic("a name is f0, f1…"))
}

data DrawnTrace { weight: u8, numbers: List<u8> }

test "order writes the relinked image and compares the counts" with scenarios {
  with_files(small_files(), () => {
    expected = """
      trace           weight  before  after
      home                 3       4      3
      search               1       2      2
      weighted total              14     11
      reordered: the weighted total fell by 21.4%

      """
    expect run_command("order app traces -o new --page-size 32")
      == CommandResult { stdout: expected }
    expect read_file_bytes("new") == small_app().link(order_in("new"))
    expect run_command("pages new traces --page-size 32").stdout.ends_with(" 11\n")
  })
}

test "if nothing is gained, the new image is the old one, byte for byte" with scenarios {
  with_files(small_files(), () => {
    write_file("traces", each(small_traces, "trace empty 5\n"))
    result = run_command("order app traces -o new")
    expect result.exit_code == 0
    expect result.stdout.ends_with("\nkept the original order: no better one was found\n")
    expect read_file_bytes("new") == read_file_bytes("app")
  })
}

test "even the smallest gain is used" with scenarios {
  with_files(
    app_files(three_functions(), "trace home 999\nmain\ntrace rare 1\nmain\ninit\n"),
    () => {
      expected = """
        trace           weight  before  after
        home               999       1      1
        rare                 1       2      1
        weighted total            1001   1000
        reordered: the weighted total fell by less than 0.1%

        """
      expect run_command(order_command) == CommandResult { stdout: expected }
    },
  )
}

test "every kind of reference reaches the same target, worked by hand" with scenarios {
  with_files(image_files(hand_made_image(), "trace home 4\nmain\n"), () => {
    expected = """
      trace           weight  before  after
      home                 4       2      1
      weighted total               8      4
      reordered: the weighted total fell by 50.0%

      """
    expect run_command(order_command) == CommandResult { stdout: expected }

    listed = """
      entry main+4
      function main 24 20
      call main+0 help+0
      branch main+4 main+12
      address main+8 help+4
      address main+12 96
      function cold 44 32
      call cold+0 main+0
      function help 76 8
      pointer 0 0
      pointer 1 main+9
      pointer 2 98

      """
    expect run_command("list new") == CommandResult { stdout: listed }
  })
}

test "the image and the counts match the plain linker's" (
  source: model.Source,
  drawn: List<DrawnTrace>,
  chosen: u8,
) with scenarios {
  original = source.original_order()
  first: Int? = each(none, Int(chosen) % original.size)
  option = if first is some(function) { "--first f{function}" } else { "" }
  used = drawn.map(trace => trace.numbers.map(number => Int(number) % original.size))
  var text = ""
  for index, trace in drawn {
    text.add("trace t{index} {trace.weight}\n")
    for function in used[index] { text.add("f{function}\n") }
  }

  with_files(image_files(source.link(original), text), () => {
    result = run_command("order app traces -o new --page-size 32 {option}")
    if drawn.is_empty() {
      expect result == refusal(1, "traces: {no_traces}")
      return
    }

    lines = result.stdout.lines().map(line => line.words().list().join(" "))
    order = order_in("new")
    expect order.sorted() == original
    expect read_file_bytes("new") == source.link(order)

    var total_before = 0, total_after = 0
    for index, trace in drawn {
      before = source.pages_touched(original, used[index], 32)
      after = source.pages_touched(order, used[index], 32)
      expect lines[1 + index] == "t{index} {trace.weight} {before} {after}"
      total_before += Int(trace.weight) * before
      total_after += Int(trace.weight) * after
    }

    expect lines[1 + drawn.size] == "weighted total {total_before} {total_after}"
    expect total_after < total_before or order == original
    expect result.stderr
      == if first is some(function) and function != order[0] {
        stays_at("f{function}", image_file.decode(source.link(order)).functions[function].start)
      } else {
        ""
      }

    if total_after < total_before {
      var unused = original.filter(function => function != first)
      for index, trace in drawn {
        if trace.weight > 0 { unused.retain(function => not used[index].has(function)) }
      }

      expect first is none or first == order[0]
      expect order.last_items(unused.size) == unused
    }
  })
}

test "files that are read in pieces give the plain version's image and report" with scenarios {
  made = sample.make(2000, 40, 1)
  text = each(made.traces, "trace empty 5\n")
  launches = plain_traces.parse(text, made.program.functions)
  first: Id? = each(none, 1234)
  option = if first is some(id) { "--first {made.program.functions[id].name}" } else { "" }
  proposed = plain_partition.propose(made.program, launches, 4096, first)
  expected = plain_reorder.adopt_if_better(made.program, proposed, launches, 4096)
  named = launches.map(trace => Launch { name: trace.name, weight: trace.weight })
  stderr = if first is some(id) and expected.program.order[0] != id {
    stays_at(made.program.functions[id].name, made.program.functions[id].start)
  } else {
    ""
  }

  with_files(image_files(image_file.encode(made.program), text), () => {
    expect run_command("order app traces -o new {option}")
      == CommandResult { stdout: report.comparison(named, expected.before, expected.after), stderr }
    expect read_file_bytes("new") == image_file.encode(expected.program)
  })
}

test "an input is never overwritten" with scenarios {
  with_files(small_files(), () => {
    out = each("app", "./traces")
    had = read_file_bytes(out)
    result = run_command("order app traces -o {out} --page-size 32")
    expect result.exit_code == 2 and result.stderr.contains("--out is one of the inputs")
    expect read_file_bytes(out) == had
  })
}

test "whatever fails, the output is the old file or the whole new one" with scenarios {
  with_files(small_files(), () => { expect_whole_save("order app traces -o new --page-size 32") })
}
