import sim
import server/scenarios {
  CommandResult, main_host, read_file, read_file_bytes, run_command, write_file,
}
import ./tool { refusal, small_files, small_traces, with_files }

fn would_replace(path: Str) -> CommandResult {
  refusal(2, "{path} already exists and isn't empty: use --force to replace it (see --help)")
}

type Holding = missing | empty | precious

// Makes `name`, or else a link of that name to another file. Returns the file.
fn prepare(name: Path, holding: Holding, is_linked: Bool) -> Text {
  target: Path = if is_linked { "{name}.target" } else { "{name}" }
  if is_linked {
    main_host().run_function(() => file_details.make_symlink(target, name) catch e { panic("{e}") })
  }

  if holding is not :missing {
    write_file(target.display(), if holding is :empty { "" } else { "precious" })
  }

  target.display()
}

test "sample writes files that the tool can read" with scenarios {
  with_files(small_files(), () => {
    expect run_command("sample made made.traces --functions 30 --launches 2") == CommandResult {}
    expect run_command("pages made made.traces").stdout.contains("search-1")

    expect run_command("sample one ./one --functions 30")
      == refusal(2, "IMAGE and TRACES are the same file (see --help)")
  })
}

test "sample leaves a file alone if it refuses to write it" with scenarios {
  with_files(small_files(), () => {
    expect run_command("sample traces ./traces --functions 30 {each("", "--force")}")
      == refusal(2, "IMAGE and TRACES are the same file (see --help)")
    expect read_file_bytes("traces") == copy small_traces.bytes
  })
}

test "sample doesn't replace an image or its traces" with scenarios {
  with_files(small_files(), () => {
    had = read_file_bytes("app")
    expect run_command("sample app traces --functions 5 --launches 1") == would_replace("app")
    expect run_command("sample new traces --functions 5 --launches 1") == would_replace("traces")
    expect read_file_bytes("app") == had and read_file("traces") == small_traces
    expect read_file_bytes("new") is none
  })
}

test "whatever is there, sample writes both files or neither, and only --force loses anything"
    with scenarios {
  with_files(small_files(), () => {
    holdings = [each(Holding.all), each(Holding.all)]
    files = [
      prepare("a", holdings[0], each(false, true)),
      prepare("b", holdings[1], each(false, true)),
    ]
    had = files.map(file => read_file_bytes(file))
    option = each("", "--force")
    result = run_command("sample a b --functions 5 --launches 1 {option}")
    if option.is_empty() and holdings.find(:precious) is some(index) {
      expect result == would_replace(["a", "b"][index])
      expect files.map(file => read_file_bytes(file)) == had
    } else {
      made = sample.make(5, 1, 1)
      expect result == CommandResult {}
      expect read_file_bytes(files[0]) == image_file.encode(made.program)
      expect read_file(files[1]) == made.traces
    }
  })
}

test "sample doesn't replace a file that another program makes meanwhile" with scenarios {
  with_files(small_files(), () => {
    (name, operation) = (each("a", "b"), each(1..=60))
    (result, made) = sim.pause_at_file_operation(
      operation,
      1m,
      () => run_command("sample a b --functions 5 --launches 1"),
      _ => write_file(name, "precious"),
    )

    if operation == 60 { expect made is none }
    if made is not none { expect read_file(name) == "precious" }
    expect result == CommandResult {} or result == would_replace(name)
  })
}
