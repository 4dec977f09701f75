import server/scenarios { CommandResult, run_command, write_file }
import /src/apps { sized }
import ./tool { app_files, small_files, with_files }

test "pages prints each trace's count and the weighted total" with scenarios {
  with_files(small_files(), () => {
    expected = """
      trace           weight  pages
      home                 3      4
      search               1      2
      weighted total             14

      """
    expect run_command("pages app traces --page-size 32") == CommandResult { stdout: expected }
    expect run_command("pages app traces").stdout.ends_with(" 4\n")
  })
}

test "one trace is enough, even if it's empty and has no weight" with scenarios {
  with_files(small_files(), () => {
    write_file("traces", "trace idle 0\n")
    expected = """
      trace           weight  pages
      idle                 0      0
      weighted total              0

      """
    expect run_command("pages app traces --page-size 64") == CommandResult { stdout: expected }
  })
}

test "the largest weights add up exactly, however the lines are spaced" with scenarios {
  most = Int.max_value()
  text = "\u{feff}trace trace {most}\r\ntrace\r\n\ttrace\n\ntrace  trace  0{most}\ninit\nmain\n"
  with_files(app_files([sized("main", 8), sized("trace", 64), sized("init", 8)], text), () => {
    expected = """
      trace                        weight                  pages
      trace           9223372036854775807                     16
      trace           9223372036854775807                      4
      weighted total                       184467440737095516140

      """
    expect run_command("pages app traces --page-size 4") == CommandResult { stdout: expected }
  })
}
