import random
import server/scenarios { CommandResult, read_file, read_file_bytes, run_command, write_file }
import /src/apps { Function, Instruction, function, sized }
import /src/carry_model { Releases }
import ./tool {
  Files, app_with_handler, expect_refusal, expect_whole_save, no_traces, refusal, with_files,
}

fn release_files(old_app: [Function], new_app: [Function], old_traces: Str) -> Files {
  [
    ("old.img", apps.link(old_app)),
    ("new.img", apps.link(new_app)),
    ("old.traces", copy old_traces.bytes),
  ]
}

const carry_command = "carry old.img new.img old.traces -o new.traces"

// `parse` is renamed, `legacy` is gone, and the new build adds four functions.
fn two_releases() -> Files {
  old_app = [
    function("main", [:call("parse", 0)]),
    function("parse", [:plain(8), :call("draw", 0)]),
    function("legacy", [:plain(12), :plain(12), :plain(12)]),
    function("draw", [:plain(16)]),
    function("cold", [:plain(20)]),
  ]
  new_app = [
    function("main", [
      :call("parse2", 0),
      :call("banner", 0),
      :address("handler", 0),
      :call("cold", 0),
    ]),
    function("parse2", [:plain(8), :call("draw", 0)]),
    function(
      "banner",
      [Instruction.branch("fonts", 4)].list() + List.filled(5, Instruction.plain(24)),
    ),
    function("draw", [:plain(16), :plain(16)]),
    function("cold", [:call("report", 0)]),
    function("fonts", [:plain(28), :plain(28)]),
    function("handler", [:plain(32)]),
    function("report", [:plain(36)]),
  ]
  old_traces = """
    # release 1
    trace home 70
    draw
    main
    parse
    legacy
    parse

    trace idle 0
    trace home 5
    cold
    parse

    """
  release_files(old_app, new_app, old_traces)
}

// Only `d` is renamed. The shapes of `a1`, `a2` and `b` are ambiguous, and `c`'s has changed.
fn lookalikes(old_traces: Str) -> Files {
  unchanged = [function("same", [:plain(20)]), function("main2")].list()
  old_app = [
    function("main", [:call("a1", 0)]),
    function("a1", [:plain(8)]),
    function("a2", [:plain(8)]),
    function("b", [:plain(12)]),
    function("c", [:call("main2", 0), :plain(16)]),
    function("d", [:plain(20)]),
  ]
  new_app = [
    function("main", [:call("a", 0)]),
    function("a", [:plain(8)]),
    function("b1", [:plain(12)]),
    function("b2", [:plain(12)]),
    function("c1", [:branch("main2", 0), :plain(16)]),
    function("d1", [:plain(20)]),
  ]
  release_files(old_app.list() + unchanged, new_app.list() + unchanged, old_traces)
}

fn too_different(gone: Int, listed: Int) -> CommandResult {
  refusal(
    1,
    "old.traces: the images are too different: {gone} of the {listed} functions in these traces "
      + "are gone, which is more than --max-gone allows",
  )
}

test "carry keeps, renames and drops each trace's functions" with scenarios {
  with_files(two_releases(), () => {
    expected = """
      trace  weight  kept  renamed  gone  added
      home       70     2        1     1      0
      idle        0     0        0     0      0
      home        5     1        1     0      0
      functions: 3 kept, 1 renamed, 1 gone, 4 added

      """
    expect run_command("{carry_command} --depth 0") == CommandResult { stdout: expected }
    expect read_file("new.traces")
      == "trace home 70\nmain\nparse2\ndraw\ntrace idle 0\ntrace home 5\nparse2\ncold\n"
  })
}

test "a trace gains the added functions that it calls, one call deep by default" with scenarios {
  with_files(two_releases(), () => {
    (option, added, gained) = each(("", 1, ""), (" --depth 1000", 2, "fonts\n"))
    expected = """
      trace  weight  kept  renamed  gone  added
      home       70     2        1     1      {added}
      idle        0     0        0     0      0
      home        5     1        1     0      1
      functions: 3 kept, 1 renamed, 1 gone, 4 added

      """
    expect run_command(carry_command + option) == CommandResult { stdout: expected }
    expect read_file("new.traces")
      == "trace home 70\nmain\nparse2\nbanner\ndraw\n{gained}"
        + "trace idle 0\ntrace home 5\nparse2\ncold\nreport\n"
    expect run_command("pages new.img new.traces --page-size 4").stdout
      .ends_with(if added == 1 { " 1295\n" } else { " 1505\n" })
  })
}

test "each step gains one more link of a chain, in either order" with scenarios {
  chain = List.filled_by(5, id => function("f{id}", [:call("f{(id + 1) % 5}", 0)]))
  new_app = each(chain, chain.reversed())
  depth = each(0..6)
  with_files(release_files([function("f0")], new_app, "trace home 1\nf0\n"), () => {
    expect run_command("{carry_command} --depth {depth}").exit_code == 0
    names = new_app.map(one => one.name).filter(name => name <= "f{depth}")
    expect read_file("new.traces") == "trace home 1\n{names.join("\n")}\n"
  })
}

test "by default, half of the listed functions may be gone" with scenarios {
  with_files(lookalikes("trace one 2\nmain\na1\nb\nc\nd\ntrace two 1\nsame\n"), () => {
    expect run_command("{carry_command} --max-gone 49") == too_different(3, 6)
    expected = """
      trace  weight  kept  renamed  gone  added
      one         2     1        1     3      0
      two         1     1        0     0      0
      functions: 3 kept, 1 renamed, 4 gone, 4 added

      """
    expect run_command("{carry_command} --depth 0") == CommandResult { stdout: expected }
  })
}

test "each listed function counts once toward too different, at any weight" with scenarios {
  old_traces = "trace one 9\nmain\nb\ntrace two 9\nmain\ntrace three 9\nmain\ntrace rare 0\nc\n"
  with_files(lookalikes(old_traces), () => {
    expect_refusal(carry_command + each("", " --max-gone 66"), too_different(2, 3), "new.traces")

    expected = """
      trace  weight  kept  renamed  gone  added
      one         9     1        0     1      1
      two         9     1        0     0      1
      three       9     1        0     0      1
      rare        0     0        0     1      0
      functions: 3 kept, 1 renamed, 4 gone, 4 added

      """
    expect run_command("{carry_command} --max-gone 67") == CommandResult { stdout: expected }
  })
}

test "traces that list nothing pass, and a mistake comes before too different" with scenarios {
  with_files(lookalikes("trace idle 0\n"), () => {
    expect run_command("{carry_command} --max-gone 0").exit_code == 0

    write_file("old.traces", "trace one 1\nb\n")
    expect run_command("{carry_command} --max-gone 100").exit_code == 0
    expect read_file("new.traces") == "trace one 1\n"

    write_file("old.traces", "trace one 1\nb\nb1\n")
    expect run_command(carry_command)
      == refusal(1, "old.traces: line 3: the image has no function named b1")
  })
}

test "a depth is from 0 to 1000, and a percentage from 0 to 100" with scenarios {
  with_files(two_releases(), () => {
    (option, too_high) = each(("--depth", "1001"), ("--max-gone", "101"))
    result = run_command("{carry_command} {option} {each("-1", too_high, "1.5")}")
    expect result.exit_code == 2 and result.stderr.contains(option)
    expect read_file("new.traces") is none
  })
}

test "carry agrees with the model, and the images' orders don't change its report" (seed: u32)
    with scenarios {
  set_time_limit(120s)
  var rng = random.new(seed)
  drawn = Releases.drawn(edit rng)
  (depth, max_gone) = (rng.below(4), [0, 50, 75, 100, 100, 100][rng.below(6)])
  var shuffled = copy drawn
  rng.shuffle(edit shuffled.old_app)
  rng.shuffle(edit shuffled.new_app)

  command = "{carry_command} --depth {depth} --max-gone {max_gone}"
  (kept, renamed, gone) = drawn.counts(drawn.traces.flat_map(trace => trace.functions))
  with_files(release_files(drawn.old_app, drawn.new_app, carry_model.text_of(drawn.traces)), () => {
    result = run_command(command)
    if 100 * gone > max_gone * (kept + renamed + gone) {
      expect result == too_different(gone, kept + renamed + gone)
    } else {
      expect result.stdout.lines().map(line => line.words().list().join(" ")) == drawn.report(depth)
      expect read_file("new.traces") == carry_model.text_of(drawn.carried(depth))
      expect run_command("pages new.img new.traces").exit_code == 0
      expect run_command("order new.img new.traces -o fast.img --page-size 16").exit_code == 0
    }

    write_file("old.img", apps.link(shuffled.old_app))
    write_file("new.img", apps.link(shuffled.new_app))
    expect run_command(command) == result
    if result.exit_code == 0 {
      expect read_file("new.traces") == carry_model.text_of(shuffled.carried(depth))
    }
  })
}

test "carrying traces to their own image only tidies them" with scenarios {
  app = [function("trace"), function("größe#")]
  old_traces =
    "\u{feff} trace\t#a\u{1b}\u{a0}b  007 \r\ngröße#\r\ntrace\ntrace trace {Int.max_value()}\n"
  with_files(release_files(app, app, old_traces), () => {
    result = run_command("carry old.img old.img old.traces --out new.traces")
    expect result.stdout.ends_with("\nfunctions: 2 kept, 0 renamed, 0 gone, 0 added\n")
    expect read_file("new.traces")
      == "trace #a\u{1b}\u{a0}b 7\ntrace\ngröße#\ntrace trace {Int.max_value()}\n"
    expect run_command("pages old.img new.traces") == run_command("pages old.img old.traces")
  })
}

test "carry reports a damaged OLD, then a damaged NEW, then the traces" with scenarios {
  with_files(two_releases(), () => {
    for (name, contents, message) in [
      ("old.traces", "# nothing\n", no_traces),
      (
        "old.traces",
        "trace home 1\nmain\nbanner\n",
        "line 3: the image has no function named banner",
      ),
      ("new.img", "WREN", "the image is cut short"),
      ("old.img", "", "this isn't a Wren image"),
    ] {
      write_file(name, contents)
      expect_refusal(carry_command, refusal(1, "{name}: {message}"), "new.traces")
    }

    command = "carry old.img missing missing -o new.traces"
    expect_refusal(command, refusal(1, "old.img: this isn't a Wren image"), "new.traces")
  })
}

test "carry never overwrites an input" with scenarios {
  with_files(two_releases(), () => {
    out = each("old.img", "new.img", "./old.traces")
    had = read_file_bytes(out)
    expect run_command("carry old.img new.img old.traces --out {out}")
      == refusal(2, "--out is one of the inputs (see --help)")
    expect read_file_bytes(out) == had
  })
}

test "whatever fails, carry leaves the old file or the whole new one" with scenarios {
  with_files(two_releases(), () => { expect_whole_save(carry_command, "new.traces") })
}

test "a mistake in NEW's code is reported before the traces' mistakes" with scenarios {
  new_app = [sized("main", 8), sized("init", 8)]
  with_files(release_files(app_with_handler(), new_app, "trace home 1\ntypo"), () => {
    var damaged = apps.link(new_app)
    damaged.store_le32(36, 8)
    write_file("new.img", damaged)
    message = "new.img: init doesn't end with a return, so it would run into its neighbor"
    expect_refusal(carry_command, refusal(1, message), "new.traces")
  })
}
