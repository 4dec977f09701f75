// These tests overwrite an image while a command is reading it.

import sim
import server/scenarios { CommandResult, main_host, read_file_bytes, run_command, write_file }
import /src/apps { Function, Instruction, function }
import ./tool { app_files, earlier_file, refusal, with_files }

// With 70 functions it's read in pieces. Each has 1,000 bytes of instructions of its own.
fn numbered_app(count: Size, prefix: Str = "f") -> List<Function> {
  List.filled_by(count, id => {
    function("{prefix}{id}", List.filled(249, Instruction.plain(u32(4 * id))))
  })
}

// As with a mapping, or a long write that's already under way, the file's times stay as they are.
fn overwrite_unseen(path: Str, contents: [u8]) {
  main_host().edit_disk(disk => { disk.files[path] = copy contents })
}

fn changed(path: Str) -> CommandResult {
  refusal(2, "\"{path}\": it has changed since it was read")
}

// What a user is left with after a command whose --out, if it has one, is `new`.
data Ending { result: CommandResult, saved: List<u8>? }

fn ending_of(command: Str) -> Ending {
  write_file("new", earlier_file)
  result = run_command(command)
  Ending { result, saved: read_file_bytes("new") }
}

test "an image that's overwritten by a build in the opposite order isn't miscounted"
    with scenarios {
  app = numbered_app(70)
  with_files(app_files(app, "trace home 1\nf0\nf20\nf40\n"), () => {
    (result, _) = sim.pause_at_file_operation(
      each(1..=50),
      1m,
      () => run_command("order app traces -o new"),
      _ => overwrite_unseen("app", apps.link(app.reversed())),
    )

    if result.exit_code == 0 {
      expect result.stdout.lines()[1].ends_with(" 1")
      expect run_command("pages new traces").stdout.ends_with(" 1\n")
    } else {
      expect result == changed("app")
      expect read_file_bytes("new") is none
    }
  })
}

test "whenever an image is overwritten, a command answers for one version or says that it changed"
    with scenarios {
  set_time_limit(120s)

  // Every function is renamed in `next`, so `carry` reads all the code again.
  command = each(
    "order app traces -o new",
    "order app idle -o new",
    "pages app traces",
    "carry app next traces -o new",
    "carry next app next.traces -o new",
    "carry app app traces -o new",
  )

  app = numbered_app(each(41, 70))
  original = apps.link(app)
  var damaged = copy original
  damaged.store_le32(24 + 996, 4)
  renamed = app.map(one => if one.name == "f20" { function("h20", one.body) } else { one })
  later = each(apps.link(app.reversed()), apps.link(renamed), damaged)
  with_files(app_files(app, "trace home 1\nf0\nf20\nf40\n"), () => {
    write_file("idle", "trace idle 0\n")
    write_file("next", apps.link(numbered_app(app.size, "g")))
    write_file("next.traces", "trace home 1\ng0\ng20\ng40\n")
    var allowed = [Ending { result: changed("app"), saved: copy earlier_file.bytes }].list()
    for version in [original, later] {
      overwrite_unseen("app", version)
      allowed.push(ending_of(command))
    }

    var operation = 1
    loop {
      overwrite_unseen("app", original)
      (ending, overwritten) = sim.pause_at_file_operation(
        operation,
        1m,
        () => ending_of(command),
        _ => overwrite_unseen("app", later),
      )

      expect allowed.has(ending)
      if overwritten is none { break }
      operation += 1
    }
  })
}

test "if carry's one image stops being an image after it's read as OLD, it has changed"
    with scenarios {
  app = numbered_app(each(41, 70))
  original = apps.link(app)
  with_files(app_files(app, "trace home 1\nf0\n"), () => {
    var endings = List<Ending>(), operation = 1
    loop {
      overwrite_unseen("app", original)
      (ending, overwritten) = sim.pause_at_file_operation(
        operation,
        1m,
        () => ending_of("carry app app traces -o new"),
        _ => overwrite_unseen("app", concat(["LARK", original[4..]])),
      )

      endings.push(ending)
      if overwritten is none { break }
      operation += 1
    }

    endings.dedup()
    expect endings.size == 3 and endings[2].result.exit_code == 0
    expect endings[0].result == refusal(1, "app: this isn't a Wren image")
    expect endings[1].result == changed("app")
  })
}
