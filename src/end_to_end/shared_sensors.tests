// A sensor that accepted batches of several hubs list gets a line on standard error.
import server/scenarios
import ../fixtures { at, encode_runs }
import ../main { Files, result_of, run_on }

test "two hubs that use one sensor id still feed one series, but a line says so" with scenarios {
  files: Files = [
    ("1.hub", encode_runs(1, at("03:27:17"), [(1, [21.0, 21.0])])),
    ("2.hub", encode_runs(2, at("03:27:43"), [(1, [40.0, 40.0])])),
  ]
  rows = [
    "1,2027-01-07T03:27:17Z,21",
    "1,2027-01-07T03:27:43Z,40",
    "1,2027-01-07T03:28:17Z,21",
    "1,2027-01-07T03:28:43Z,40",
  ]
  stderr = ["shared sensor 1: hub 1 in 1.hub, hub 2 in 2.hub"]
  expect run_on(files) == result_of(0, rows, stderr)
}

test "a shared sensor's line names only accepted batches, even if its samples were resent"
    with scenarios {
  files: Files = [
    ("1.hub", encode_runs(5, at("03:27:00"), [(7, [21.0])])),
    ("2.hub", encode_runs(5, at("03:28:00"), [(7, [21.5])])),
    ("3.hub", encode_runs(2, at("03:27:00"), [(7, [21.0])])),
    ("4.hub", encode_runs(3, at("03:27:00"), [(7, [25.0])])),
    ("5 b.hub", encode_runs(4, at("03:28:00"), [(7, [21.5]), (8, [40.0])])),
    ("6.hub", encode_runs(1, at("03:29:00"), [(7, [24.0])])),
  ]
  rows = [
    "7,2027-01-07T03:27:00Z,21",
    "7,2027-01-07T03:28:00Z,21.5",
    "7,2027-01-07T03:29:00Z,24",
    "8,2027-01-07T03:28:00Z,40",
  ]
  stderr = [
    "repeated 3.hub: 1 resent",
    "rejected 4.hub: sensor 7 has 25 at 2027-01-07T03:27:00Z, but its series has 21; see 1.hub",
    "shared sensor 7: hub 5 in 1.hub, hub 4 in \"5 b.hub\"",
    "total: 4 accepted, 1 repeated, 1 rejected; 4 new, 2 resent",
  ]
  expect run_on(files, "--resends") == result_of(1, rows, stderr)
}

test "shared sensors go by id, whatever the headers' order, and with --minutes too" with scenarios {
  runs: List<(u32, List<F32>)> = [(7, [21.0]), (8, [40.0])]
  files: Files = [
    ("1.hub", encode_runs(1, at("03:27:17"), each(runs, runs.reversed()))),
    ("2.hub", encode_runs(2, at("03:28:43"), [(8, [41.0]), (7, [21.5])])),
  ]
  rows = [
    "7,2027-01-07T03:27:00Z,21",
    "7,2027-01-07T03:28:00Z,21.5",
    "8,2027-01-07T03:27:00Z,40",
    "8,2027-01-07T03:28:00Z,41",
  ]
  stderr = [
    "shared sensor 7: hub 1 in 1.hub, hub 2 in 2.hub",
    "shared sensor 8: hub 1 in 1.hub, hub 2 in 2.hub",
  ]
  expect run_on(files, "--minutes") == result_of(0, rows, stderr)
}
