// How a run ends when it has no batches, or no reader. test/run.sh has the cases of a full disk.
import server/scenarios { CommandResult, run_command, start_command }
import ../fixtures { at, encode_runs }
import ../main { result_of, run_on, with_batches }

test "an empty folder has no series, and a missing one is an error" with scenarios {
  with_batches([], () => {
    expect run_command("in") == result_of(0, [])
    expect run_command("x")
      == CommandResult { exit_code: 2, stderr: "hubmerge: \"x\": no such file or folder\n" }
    expect run_command("").exit_code == 2
  })
}

test "an empty folder has a total, and one that can't be read has none" with scenarios {
  stderr = ["total: 0 accepted, 0 repeated, 0 rejected; 0 new, 0 resent"]
  expect run_on([], "--resends") == result_of(0, [], stderr)
  with_batches([], () => {
    expect run_command("--resends x")
      == CommandResult { exit_code: 2, stderr: "hubmerge: \"x\": no such file or folder\n" }
  })
}

test "a reader that goes away ends the command with 141" with scenarios {
  with_batches([], () => {
    process = start_command("in")
    process.close_output()
    expect process.wait_for_exit(1m) == 141
  })
}

test "a missing folder prints nothing, even beside one that has batches" with scenarios {
  stderr = "hubmerge: \"missing\": no such file or folder\n"
  with_batches([("1.hub", encode_runs(1, at("03:27:00"), [(7, [21.0])]))], () => {
    expect run_command("--resends missing") == CommandResult { exit_code: 2, stderr }
  })
}
