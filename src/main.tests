import server/scenarios { run_command, start_command }
import ./commands/tool { refusal, small_files, with_files }

test "a missing file or a wrong option exits with 2" with scenarios {
  with_files(small_files(), () => {
    expect run_command("pages app x") == refusal(2, "\"x\": no such file or folder")
    for size in ["0", "2", "48", "4000", "2147483648"] {
      result = run_command("pages app traces --page-size {size}")
      expect result.exit_code == 2 and result.stderr.contains("must be a power of two")
    }
  })
}

test "a reader that goes away ends the tool with 141" with scenarios {
  with_files(small_files(), () => {
    process = start_command("pages app traces")
    process.close_output()
    expect process.wait_for_exit(1m) == 141
  })
}
