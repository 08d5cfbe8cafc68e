// A file that changes while it's being read is rejected.
import sim
import server/scenarios { CommandResult, run_command, write_file }
import ../fixtures { at, encode, encode_runs, entry }
import ../main { result_of, with_batches }

// Changes the file `a` before each of the command's file operations in turn. An early change gives
// the new file's result, and a late one the old file's. All those between have to be rejected.
fn expect_change_is_noticed(
  file: List<u8>,
  old_result: CommandResult,
  new_result: CommandResult,
  change: fn(),
) {
  with_batches([], () => {
    var results = List<CommandResult>()
    for operation in 1..=20 {
      write_file("in/a", file)
      (outcome, changed) =
        sim.pause_at_file_operation(operation, 1m, () => run_command("in"), _ => change())
      if operation == 20 { expect changed is none }  // So no operation was left out.
      results.push(outcome)
    }

    results.dedup()
    expect results == [
      new_result,
      result_of(1, [], ["rejected a: it can't be read: it has changed since it was read"]),
      old_result,
    ]
  })
}

test "a batch that's rewritten as it's read isn't mixed with its new bytes" with scenarios {
  first = encode_runs(1, at("03:27:00"), [(7, [1.0]), (8, [2.0])])
  same_size = encode_runs(1, at("03:27:01"), [(7, [3.0]), (8, [4.0])])
  shorter = encode_runs(1, at("03:27:02"), [(9, [5.0])])
  (second, new_result) = each(
    (same_size, result_of(0, ["7,2027-01-07T03:27:01Z,3", "8,2027-01-07T03:27:01Z,4"])),
    (shorter, result_of(0, ["9,2027-01-07T03:27:02Z,5"])),
  )

  expect_change_is_noticed(
    first,
    result_of(0, ["7,2027-01-07T03:27:00Z,1", "8,2027-01-07T03:27:00Z,2"]),
    new_result,
    () => write_file("in/a", second),
  )
}

test "a rewrite is noticed in a batch with one sensor, whatever surrounds its range"
    with scenarios {
  trailing_line = "rejected a: its payload has 12 bytes after its last range"
  gap_line = "rejected a: its payload has 12 unused bytes before sensor 7's range"
  (leading, trailing, old_result) = each(
    (0, 0, result_of(0, ["7,2027-01-07T03:27:00Z,1"])),
    (0, 12, result_of(1, [], [trailing_line])),
    (12, 0, result_of(1, [], [gap_line])),
  )

  payload = concat([List.filled(leading, u8(0)), [0x3c, 0], List.filled(trailing, u8(0))])
  expect_change_is_noticed(
    encode(1, at("03:27:00"), [entry(7, u32(leading), 1)], payload),
    old_result,
    result_of(0, ["7,2027-01-07T03:27:01Z,3"]),
    () => write_file("in/a", encode_runs(1, at("03:27:01"), [(7, [3.0])])),
  )
}

test "a change of size is noticed, even if the modification time stays" with scenarios {
  longer = encode_runs(1, at("03:27:01"), [(7, [3.0])]) + "x".bytes
  expect_change_is_noticed(
    encode_runs(1, at("03:27:00"), [(7, [1.0])]),
    result_of(0, ["7,2027-01-07T03:27:00Z,1"]),
    result_of(0, ["7,2027-01-07T03:27:01Z,3"]),
    () => scenarios.main_host().edit_disk(disk => { disk.files["in/a"] = longer }),
  )
}
