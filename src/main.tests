// These tests run the real main, with the real Go decoder, on a simulated machine.
import sim
import server/scenarios { CommandResult, run_command, start_command, write_file }
import ./fixtures { encode, encode_runs, entry }

pub const heading = "sensor,time,value\n"

// Each file's name and bytes.
pub type Files = List<(Text, List<u8>)>

// Runs the scene on a machine whose folder `in` has these files.
pub fn with_batches(files: Files, scene: fn()) {
  scenarios.run(main, autostart: false, () => {
    scenarios.main_host().edit_disk(disk => { disk.folders["in"] = true })
    for (name, bytes) in files { write_file("in/{name}", bytes) }
    scene()
  })
}

// Runs the command once, on a folder of these files.
pub fn run_on(files: Files, options: Str = "") -> CommandResult {
  var outcome = CommandResult {}
  with_batches(files, () => { outcome = run_command("{options} in") })
  outcome
}

// A run that prints the heading and just these rows, and just these lines on standard error.
pub fn result_of(exit_code: Int, rows: [Str], stderr: [Str] = []) -> CommandResult {
  CommandResult { exit_code, stdout: heading + as_lines(rows), stderr: as_lines(stderr) }
}

fn as_lines(lines: [Str]) -> Text { lines.map(line => "{line}\n").join("") }

test "batches are merged into one series for each sensor" with scenarios {
  files: List<(Text, List<u8>)> = [
    ("a", encode_runs(1, 1_799_280_000, [(10, [21.5, 21.75]), (9, [-4.0])])),
    ("b", encode_runs(2, 1_799_280_030, [(10, [0.5])])),
  ]
  stdout = """
    sensor,time,value
    9,2027-01-07T00:00:00Z,-4
    10,2027-01-07T00:00:00Z,21.5
    10,2027-01-07T00:00:30Z,0.5
    10,2027-01-07T00:01:00Z,21.75

    """
  stderr = "shared sensor 10: hub 1 in a, hub 2 in b\n"
  with_batches(files, () => { expect run_command("in") == CommandResult { stdout, stderr } })
}

test "each rejected batch is listed with its reason, and gives no samples" with scenarios {
  payload: List<u8> = [0x3c, 0, 0x3c, 0]
  good = entry(8, 0, 1)
  files: List<(Text, List<u8>)> = [
    ("a", encode(1, 60, [entry(7, 0, 1)], payload)),
    ("b", encode(1, 60, [good, entry(9, 2, 2)], payload)),
    ("c", encode(1, 60, [good, entry(9, 1, 1)], payload)),
    ("d", encode(1, 60, [good, entry(9, 2, 0)], payload)),
    ("e", encode(1, 59, [good], payload)),
    ("f", encode(2, 60, [good, entry(7, 2, 1)], payload)),
    ("g", encode(1, 60, [], payload)),
    ("h", encode(1, 60, [good, entry(8, 2, 1)], payload)),
    ("i", encode(1, 60, [entry(8, 0, 2, interval: 0)], payload)),
    ("j", []),
    ("k", concat(["HUBB", [0, 2], [0; 10]])),
    ("l\nrejected a", concat(["hello"])),
    ("m/inner", encode(1, 60, [good], payload)),
    ("n", encode(1, 61, [good], payload)),
  ]
  stdout = heading + "7,1970-01-01T00:01:00Z,1\n8,1970-01-01T00:01:01Z,1\n"
  stderr = """
    rejected b: sensor 9's range runs past the payload (it needs 6 bytes of 4)
    rejected c: the ranges of sensors 8 and 9 overlap
    rejected d: sensor 9 has a count of zero
    rejected e: its base time, 1970-01-01T00:00:59Z, is before hub 1's previous batch (1970-01-01T00:01:00Z); see a
    rejected f: sensor 7 already has a sample at 1970-01-01T00:01:00Z; see a
    rejected g: it lists no sensors
    rejected h: sensor 8 is listed twice
    rejected i: sensor 8 has several samples but an interval of zero
    rejected j: its header is cut short
    rejected k: its format version, 2, is unknown
    rejected "l\\x0arejected a": it isn't a hub batch
    rejected m: it can't be read: it's a folder

    """
  with_batches(files, () => {
    expect run_command("in") == CommandResult { exit_code: 1, stdout, stderr }
  })
}

// The times are minutes past three, on the day of the other examples.
fn output_of(rows: [(Int, Int, Text)]) -> Text {
  heading
    + rows
      .map(((sensor, minute, value)) => "{sensor},2027-01-07T03:{minute}:00Z,{value}\n")
      .join("")
}

fn expect_with_resends(files: [(Text, List<u8>)], exit_code: u8, stdout: Str, lines: [Text]) {
  stderr = lines.map(line => line + "\n").join("")
  with_batches(files, () => {
    expect run_command("--resends in") == CommandResult { exit_code, stdout, stderr }
  })
}

test "an empty folder has a total, and one that can't be read has none" with scenarios {
  expect_with_resends([], 0, heading, [
    "total: 0 accepted, 0 repeated, 0 rejected; 0 new, 0 resent",
  ])
  with_batches([], () => {
    expect run_command("--resends x")
      == CommandResult { exit_code: 2, stderr: "hubmerge: \"x\": no such file or folder\n" }
  })
}

// Changes the file `a` before each of the command's file operations in turn. An early change gives
// the new file's result, and a late one the old file's. All those between have to be rejected.
fn expect_change_is_noticed(
  file: List<u8>,
  old_result: CommandResult,
  new_result: CommandResult,
  change: fn(),
) {
  with_batches([], () => {
    var results = List<CommandResult>()
    for operation in 1..=20 {
      write_file("in/a", file)
      (outcome, changed) =
        sim.pause_at_file_operation(operation, 1m, () => run_command("in"), _ => change())
      if operation == 20 { expect changed is none }  // So no operation was left out.
      results.push(outcome)
    }

    results.dedup()
    expect results == [
      new_result,
      rejected_for("it can't be read: it has changed since it was read"),
      old_result,
    ]
  })
}

fn accepted_as(rows: Str) -> CommandResult { CommandResult { stdout: heading + rows } }

fn rejected_for(reason: Str) -> CommandResult {
  CommandResult { exit_code: 1, stdout: heading, stderr: "rejected a: {reason}\n" }
}

test "a batch that's rewritten as it's read isn't mixed with its new bytes" with scenarios {
  first = encode_runs(1, 0, [(7, [1.0]), (8, [2.0])])
  same_size = encode_runs(1, 1, [(7, [3.0]), (8, [4.0])])
  shorter = encode_runs(1, 2, [(9, [5.0])])
  (second, second_rows) = each(
    (same_size, "7,1970-01-01T00:00:01Z,3\n8,1970-01-01T00:00:01Z,4\n"),
    (shorter, "9,1970-01-01T00:00:02Z,5\n"),
  )

  expect_change_is_noticed(
    first,
    accepted_as("7,1970-01-01T00:00:00Z,1\n8,1970-01-01T00:00:00Z,2\n"),
    accepted_as(second_rows),
    () => write_file("in/a", second),
  )
}

test "a rewrite is noticed in a batch with one sensor, whatever surrounds its range"
    with scenarios {
  (leading, trailing, old_result) = each(
    (0, 0, accepted_as("7,1970-01-01T00:00:00Z,1\n")),
    (0, 12, rejected_for("its payload has 12 bytes after its last range")),
    (12, 0, rejected_for("its payload has 12 unused bytes before sensor 7's range")),
  )

  payload = concat([List.filled(leading, u8(0)), [0x3c, 0], List.filled(trailing, u8(0))])
  expect_change_is_noticed(
    encode(1, 0, [entry(7, u32(leading), 1)], payload),
    old_result,
    accepted_as("7,1970-01-01T00:00:01Z,3\n"),
    () => write_file("in/a", encode_runs(1, 1, [(7, [3.0])])),
  )
}

test "a change of size is noticed, even if the modification time stays" with scenarios {
  longer = encode_runs(1, 1, [(7, [3.0])]) + "x".bytes
  expect_change_is_noticed(
    encode_runs(1, 0, [(7, [1.0])]),
    accepted_as("7,1970-01-01T00:00:00Z,1\n"),
    accepted_as("7,1970-01-01T00:00:01Z,3\n"),
    () => scenarios.main_host().edit_disk(disk => { disk.files["in/a"] = longer }),
  )
}

test "an empty folder has no series, and a missing one is an error" with scenarios {
  with_batches([], () => {
    expect run_command("in") == CommandResult { stdout: heading }
    expect run_command("x")
      == CommandResult { exit_code: 2, stderr: "hubmerge: \"x\": no such file or folder\n" }
    expect run_command("").exit_code == 2
  })
}

test "a reader that goes away ends the command with 141" with scenarios {
  with_batches([], () => {
    process = start_command("in")
    process.close_output()
    expect process.wait_for_exit(1m) == 141
  })
}
