import server/scenarios { CommandResult, run_command, write_file }
import /src/apps { function, sized }
import ./tool {
  app_files, app_with_handler, expect_refusal, hand_made_image, image_files, no_traces,
  order_command, refusal, small_app, small_files, three_functions, with_files,
}

fn no_lf(line: Int) -> CommandResult {
  refusal(1, "traces: line {line}: the last line has no LF, so the file may be cut short")
}

test "an invalid input exits with 1, and nothing is written" with scenarios {
  with_files(small_files(), () => {
    for command in ["pages traces traces", "order traces traces -o new"] {
      expect_refusal(command, refusal(1, "traces: this isn't a Wren image"))
    }

    write_file("stale", "trace home 1\nf6\n")
    for command in ["pages app stale", "order app stale -o new"] {
      expect_refusal(command, refusal(1, "stale: line 2: the image has no function named f6"))
    }
  })
}

test "a trace file with no traces is refused, and --out is left as it was" with scenarios {
  with_files(small_files(), () => {
    write_file("traces", each("", "\u{feff}# recorded on Monday\n\n  \n# trace home 1\n"))
    command = each("order app traces -o new", "pages app traces")
    expect_refusal(command, refusal(1, "traces: {no_traces}"))
  })
}

test "a damaged image, or a mistake on a line, is reported before a lack of traces" with scenarios {
  with_files(small_files(), () => {
    write_file("traces", "# only a name\nf0\n")
    expect run_command("pages app traces")
      == refusal(1, "traces: line 2: expected `trace NAME WEIGHT` before the first function")

    write_file("app", "WREN")
    write_file("traces", "")
    expect run_command("pages app traces") == refusal(1, "app: the image is cut short")
  })
}

test "a CR inside a line is a mistake, and is reported if it's the first" with scenarios {
  stray = "there's a CR inside this line, and only LF ends one"
  (text, message) = each(
    ("# launches\rtrace home 3\rmain\rinit\r", "line 1: {stray}"),
    ("trace home 3\nmain\ninit\n# second file\rtrace rare 1\rcold\r", "line 4: {stray}"),
    ("trace home 3\r\ntrace\rrare\r1\nmissing\n", "line 2: {stray}"),
    ("trace home 3\n\r\rmain\rinit\n", "line 2: {stray}"),
    (
      "trace home 3\nmissing\n# second file\rtrace rare 1\r",
      "line 2: the image has no function named missing",
    ),
  )

  with_files(app_files(three_functions(), text), () => {
    command = each("order app traces -o new", "pages app traces")
    expect_refusal(command, refusal(1, "traces: {message}"))
  })
}

test "a CR at either end of a line is ignored" with scenarios {
  text = "# launches \r\n\r# more\r\r\ntrace home 3\r\nmain\r\ninit\r\n"
  with_files(app_files(three_functions(), text), () => {
    expected = """
      trace           weight  before  after
      home                 3       2      1
      weighted total               6      3
      reordered: the weighted total fell by 50.0%

      """
    expect run_command("order app traces -o new --page-size 64")
      == CommandResult { stdout: expected }
  })
}

test "a trace file whose last line has no LF is refused, and nothing is written" with scenarios {
  (text, line) = each(
    ("trace home 70\nmain\nload", 3),
    ("trace home 7", 1),
    ("trace home 70\nmain\n\n# end", 4),
    ("trace home 70\nmain\n ", 3),
    ("# launches \r\n\r# more\r\r\ntrace home 3\r\nmain\r\ncold\r", 5),
  )

  app = [sized("load", 8), sized("cold", 64), sized("load_config", 8), sized("main", 8)]
  with_files(app_files(app, text), () => {
    command = each("order app traces -o new", "pages app traces", "carry app app traces -o new")
    expect_refusal(command, no_lf(line))
  })
}

test "a missing LF is reported after the file's other mistakes, and before anything else"
    with scenarios {
  with_files(app_files(app_with_handler(), "trace home 3\nmain\nini"), () => {
    expect run_command("pages app traces")
      == refusal(1, "traces: line 3: the image has no function named ini")

    write_file("traces", each("# nothing", "\u{feff}", " "))
    expect run_command("pages app traces") == refusal(1, "traces: {no_traces}")

    write_file("traces", "trace home 3\ninit")
    write_file("other", apps.link([function("other")]))
    expect run_command("{order_command} --first missing") == no_lf(2)
    expect run_command("carry app other traces -o new --max-gone 0") == no_lf(2)
  })
}

test "an image that refers to a function's name is refused" with scenarios {
  with_files(small_files(), () => {
    // The first loaded address is at 32, and the pointer is at 120. f1's name is at 147 and 148.
    (at, word) = each((32, u32(148 + 3)), (120, u32(148)))
    var app = small_app().link(small_app().original_order())
    app.store_le32(at, word)
    write_file("app", app)
    message = "app: the reference at address {at} leads into the symbols, which have to move"
    expect_refusal("order app traces -o new --page-size 32", refusal(1, message))
  })
}

test "a pointer may not lead even one byte past the constants" with scenarios {
  var app = hand_made_image()
  app.store_le32(92, 99)
  with_files(image_files(app, "trace home 1\nmain\n"), () => {
    message = "app: the reference at address 92 leads into the symbols, which have to move"
    expect_refusal("order app traces -o new", refusal(1, message))
  })
}
