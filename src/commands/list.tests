import server/scenarios { CommandResult, run_command, write_file }
import /src/model
import ./tool { small_app, small_files, with_files }

test "list names each reference's target" with scenarios {
  with_files(small_files(), () => {
    write_file("app", model.Source { ..small_app(), bodies: small_app().bodies[..2] }.link([1, 0]))
    expected = """
      entry f0+0
      function f1 24 16
      call f1+4 f1+0
      address f1+8 56
      function f0 40 16
      call f0+4 f0+0
      address f0+8 56
      pointer 0 f1+4

      """
    expect run_command("list app") == CommandResult { stdout: expected }
  })
}
