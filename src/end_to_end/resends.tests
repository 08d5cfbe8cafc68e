// A resent sample rejects its batch, unless --resends is given. Then it's counted once.
import server/scenarios { run_command, write_file }
import ../fixtures { at, encode, encode_runs, entry }
import ../main { Files, result_of, run_on, with_batches }
import ./sendings { Sending, files_of }

// Each batch begins with the last sample of the one before.
fn overlapping_batches() -> Files {
  [
    ("1.hub", encode_runs(1, at("03:27:00"), [(7, [21.0, 21.5])])),
    ("2.hub", encode_runs(1, at("03:28:00"), [(7, [21.5, 24.0]), (8, [40.0])])),
    ("3.hub", encode_runs(1, at("03:29:00"), [(7, [24.0, 25.0])])),
  ]
}

test "a resent sample rejects its batch, and the reason names the earlier file" with scenarios {
  rows = [
    "7,2027-01-07T03:27:00Z,21",
    "7,2027-01-07T03:28:00Z,21.5",
    "7,2027-01-07T03:29:00Z,24",
    "7,2027-01-07T03:30:00Z,25",
  ]
  stderr = ["rejected 2.hub: sensor 7 already has a sample at 2027-01-07T03:28:00Z; see 1.hub"]
  expect run_on(overlapping_batches()) == result_of(1, rows, stderr)
}

test "with --resends, batches that overlap are all merged" with scenarios {
  rows = [
    "7,2027-01-07T03:27:00Z,21",
    "7,2027-01-07T03:28:00Z,21.5",
    "7,2027-01-07T03:29:00Z,24",
    "7,2027-01-07T03:30:00Z,25",
    "8,2027-01-07T03:28:00Z,40",
  ]
  stderr = ["total: 3 accepted, 0 repeated, 0 rejected; 5 new, 2 resent"]
  expect run_on(overlapping_batches(), "--resends") == result_of(0, rows, stderr)
}

test "with --resends, a full upload adds to a short one, and a retry is repeated" with scenarios {
  full = encode_runs(1, at("03:27:00"), [(7, [21.0, 21.5]), (8, [40.0, 42.0])])
  files: Files = [
    ("1.hub", encode_runs(1, at("03:27:00"), [(7, [21.0]), (8, [40.0])])),
    ("2.hub", full),
    ("3.hub", full),
  ]
  rows = [
    "7,2027-01-07T03:27:00Z,21",
    "7,2027-01-07T03:28:00Z,21.5",
    "8,2027-01-07T03:27:00Z,40",
    "8,2027-01-07T03:28:00Z,42",
  ]
  stderr = [
    "repeated 3.hub: 4 resent",
    "total: 2 accepted, 1 repeated, 0 rejected; 4 new, 6 resent",
  ]
  expect run_on(files, "--resends") == result_of(0, rows, stderr)
}

test "a batch is repeated whatever its base time" with scenarios {
  first = encode_runs(1, at("03:27:00"), [(7, [21.0, 21.5]), (8, [40.0, 42.0])])
  files: Files = [
    ("1.hub", first),
    ("2.hub", encode_runs(1, at("03:29:00"), [(7, [24.0])])),
    ("3.hub", first),
  ]
  rows = [
    "7,2027-01-07T03:27:00Z,21",
    "7,2027-01-07T03:28:00Z,21.5",
    "7,2027-01-07T03:29:00Z,24",
    "8,2027-01-07T03:27:00Z,40",
    "8,2027-01-07T03:28:00Z,42",
  ]
  stderr = [
    "repeated 3.hub: 4 resent",
    "total: 2 accepted, 1 repeated, 0 rejected; 5 new, 4 resent",
  ]
  expect run_on(files, "--resends") == result_of(0, rows, stderr)
}

test "a repeated batch doesn't become its hub's previous one" with scenarios {
  files: Files = [
    ("1.hub", encode_runs(1, at("03:27:00"), [(7, [21.0, 21.5, 24.0])])),
    ("2.hub", encode_runs(1, at("03:29:00"), [(7, [24.0])])),
    ("3.hub", encode_runs(1, at("03:28:00"), [(8, [40.0])])),
  ]
  rows = [
    "7,2027-01-07T03:27:00Z,21",
    "7,2027-01-07T03:28:00Z,21.5",
    "7,2027-01-07T03:29:00Z,24",
    "8,2027-01-07T03:28:00Z,40",
  ]
  stderr = [
    "repeated 2.hub: 1 resent",
    "total: 2 accepted, 1 repeated, 0 rejected; 4 new, 1 resent",
  ]
  expect run_on(files, "--resends") == result_of(0, rows, stderr)
}

test "a backward batch is rejected whole, even if some samples are new" with scenarios {
  files: Files = [
    ("1.hub", encode_runs(1, at("03:27:00"), [(7, [21.0])])),
    ("2 b.hub", encode_runs(1, at("03:29:00"), [(7, [24.0])])),
    ("3.hub", encode_runs(1, at("03:27:00"), [(7, [21.0])])),
    ("4.hub", encode_runs(1, at("03:27:00"), [(7, [21.0, 21.5])])),
  ]
  rows = [
    "7,2027-01-07T03:27:00Z,21",
    "7,2027-01-07T03:29:00Z,24",
  ]
  stderr = [
    "repeated 3.hub: 1 resent",
    "rejected 4.hub: its base time, 2027-01-07T03:27:00Z, is before hub 1's previous batch "
      + "(2027-01-07T03:29:00Z); see \"2 b.hub\"",
    "total: 2 accepted, 1 repeated, 1 rejected; 2 new, 1 resent",
  ]
  expect run_on(files, "--resends") == result_of(1, rows, stderr)
}

test "a sample that differs rejects its batch, and names the file that first sent it"
    with scenarios {
  files: Files = [
    ("1.hub", encode_runs(1, at("03:27:00"), [(7, [21.0, 21.5])])),
    ("2.hub", encode_runs(2, at("03:28:00"), [(7, [21.5, 24.0])])),
    ("3.hub", encode_runs(1, at("03:28:00"), [(8, [40.0]), (7, [25.0, 20.0])])),
  ]
  rows = [
    "7,2027-01-07T03:27:00Z,21",
    "7,2027-01-07T03:28:00Z,21.5",
    "7,2027-01-07T03:29:00Z,24",
  ]
  stderr = [
    "rejected 3.hub: sensor 7 has 25 at 2027-01-07T03:28:00Z, but its series has 21.5; see 1.hub",
    "shared sensor 7: hub 1 in 1.hub, hub 2 in 2.hub",
    "total: 2 accepted, 0 repeated, 1 rejected; 3 new, 1 resent",
  ]
  expect run_on(files, "--resends") == result_of(1, rows, stderr)
}

test "a NaN is resent only with the same bits, and a batch's own fault comes first" with scenarios {
  nan = encode(1, at("03:27:00"), [entry(7, 0, 1)], [0x7e, 0])
  files: Files = [
    ("1.hub", nan),
    ("2.hub", nan),
    ("3.hub", encode(1, at("03:27:00"), [entry(7, 0, 1)], [0x7e, 1])),
    ("4.hub", nan + List.filled(12, u8(0))),
  ]
  rows = ["7,2027-01-07T03:27:00Z,NaN"]
  stderr = [
    "repeated 2.hub: 1 resent",
    "rejected 3.hub: sensor 7 has NaN at 2027-01-07T03:27:00Z, but its series has NaN; see 1.hub",
    "rejected 4.hub: its payload has 12 bytes after its last range",
    "total: 1 accepted, 1 repeated, 2 rejected; 1 new, 1 resent",
  ]
  expect run_on(files, "--resends") == result_of(1, rows, stderr)
}

test "with --resends, a later copy changes neither the series nor the exit code" (
  sendings: List<Sending>,
  original: u8,
  distance: u8,
) with scenarios {
  files = files_of(sendings)
  if files.is_empty() { return }
  from = Int(original) % files.size
  to = from + Int(distance) % (files.size - from)
  with_batches(files, () => {
    before = run_command("--resends in")
    write_file("in/{files[to].0}.copy", files[from].1)
    after = run_command("--resends in")
    expect after.stdout == before.stdout and after.exit_code == before.exit_code
  })
}
