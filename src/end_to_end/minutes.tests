// --minutes rounds a sensor's first sample in each minute, and changes nothing else.
import server/scenarios { run_command }
import ../fixtures { at, encode_runs }
import ../main { Files, result_of, run_on, with_batches }

test "--minutes lines up two hubs that sample at different seconds" with scenarios {
  files: Files = [
    ("1.hub", encode_runs(1, at("03:27:17"), [(7, [21.5, 21.0])])),
    ("2.hub", encode_runs(2, at("03:27:43"), [(8, [40.0, 41.0])])),
  ]
  rounded = [
    "7,2027-01-07T03:27:00Z,21.5",
    "7,2027-01-07T03:28:00Z,21",
    "8,2027-01-07T03:27:00Z,40",
    "8,2027-01-07T03:28:00Z,41",
  ]
  exact = [
    "7,2027-01-07T03:27:17Z,21.5",
    "7,2027-01-07T03:28:17Z,21",
    "8,2027-01-07T03:27:43Z,40",
    "8,2027-01-07T03:28:43Z,41",
  ]
  expect run_on(files, "--minutes") == result_of(0, rounded)
  expect run_on(files) == result_of(0, exact)
}

test "with --minutes, a whole minute stays, and one with no sample has no row" with scenarios {
  files: Files = [
    ("1.hub", encode_runs(1, at("03:27:00"), [(7, [20.0, 20.5])], interval: 120)),
    ("2.hub", encode_runs(2, at("03:27:59"), [(8, [40.0, 41.0, 42.0])], interval: 61)),
  ]
  rows = [
    "7,2027-01-07T03:27:00Z,20",
    "7,2027-01-07T03:29:00Z,20.5",
    "8,2027-01-07T03:27:00Z,40",
    "8,2027-01-07T03:29:00Z,41",
    "8,2027-01-07T03:30:00Z,42",
  ]
  expect run_on(files, "--minutes") == result_of(0, rows)
}

test "with --minutes, a sensor's later samples in a minute keep their seconds" with scenarios {
  files: Files = [
    ("1.hub", encode_runs(1, at("03:27:17"), [(7, [20.0, 20.5, 21.0])], interval: 30)),
    ("2.hub", encode_runs(2, at("03:27:59"), [(8, [41.0])])),
    ("3.hub", encode_runs(3, at("03:27:00"), [(9, [1.0, 1.0, 1.0])], interval: 1)),
    ("4.hub", encode_runs(4, at("03:27:43"), [(8, [40.0])])),  // sent later, but taken earlier
  ]
  rows = [
    "7,2027-01-07T03:27:00Z,20",
    "7,2027-01-07T03:27:47Z,20.5",
    "7,2027-01-07T03:28:00Z,21",
    "8,2027-01-07T03:27:00Z,40",
    "8,2027-01-07T03:27:59Z,41",
    "9,2027-01-07T03:27:00Z,1",
    "9,2027-01-07T03:27:01Z,1",
    "9,2027-01-07T03:27:02Z,1",
  ]
  stderr = ["shared sensor 8: hub 2 in 2.hub, hub 4 in 4.hub"]
  expect run_on(files, "--minutes") == result_of(0, rows, stderr)
}

test "with --minutes, a sample from 23:59:59 stays on its own day" with scenarios {
  file = encode_runs(1, at("23:59:59", day: "2027-01-08"), [(7, [24.0, 25.0])])
  rows = [
    "7,2027-01-08T23:59:00Z,24",
    "7,2027-01-09T00:00:00Z,25",
  ]
  expect run_on([("1.hub", file)], "--minutes") == result_of(0, rows)
}

test "with --minutes, a batch is judged by its exact time, which the reason gives" with scenarios {
  files: Files = [
    ("1.hub", encode_runs(1, at("03:27:43"), [(7, [21.5])])),
    ("2.hub", encode_runs(1, at("03:27:17"), [(8, [40.0])])),
  ]
  rows = ["7,2027-01-07T03:27:00Z,21.5"]
  stderr = [
    "rejected 2.hub: its base time, 2027-01-07T03:27:17Z, is before hub 1's previous batch "
      + "(2027-01-07T03:27:43Z); see 1.hub",
  ]
  expect run_on(files, "--minutes") == result_of(1, rows, stderr)
}

test "--minutes works with --resends, in either order" with scenarios {
  options = each("--minutes --resends", "--resends --minutes")
  files: Files = [
    ("1.hub", encode_runs(1, at("03:27:17"), [(7, [20.0, 20.5])])),
    ("2.hub", encode_runs(1, at("03:28:17"), [(7, [20.5, 21.0])])),
    ("3.hub", encode_runs(1, at("03:27:17"), [(7, [20.0, 20.5])])),
  ]
  rows = [
    "7,2027-01-07T03:27:00Z,20",
    "7,2027-01-07T03:28:00Z,20.5",
    "7,2027-01-07T03:29:00Z,21",
  ]
  stderr = [
    "repeated 3.hub: 2 resent",
    "total: 2 accepted, 1 repeated, 0 rejected; 3 new, 3 resent",
  ]
  expect run_on(files, options) == result_of(0, rows, stderr)
}

test "with --minutes, a sample that differs is given at its exact time" with scenarios {
  files: Files = [
    ("1.hub", encode_runs(1, at("03:27:17"), [(7, [20.0, 21.5])])),
    ("2.hub", encode_runs(1, at("03:28:17"), [(7, [25.0, 24.0])])),
  ]
  rows = [
    "7,2027-01-07T03:27:00Z,20",
    "7,2027-01-07T03:28:00Z,21.5",
  ]
  stderr = [
    "rejected 2.hub: sensor 7 has 25 at 2027-01-07T03:28:17Z, but its series has 21.5; see 1.hub",
    "total: 1 accepted, 0 repeated, 1 rejected; 2 new, 0 resent",
  ]
  expect run_on(files, "--resends --minutes") == result_of(1, rows, stderr)
}

test "--help shows --minutes" with scenarios {
  with_batches([], () => {
    expect run_command("--help").stdout.contains("--minutes  round")
  })
}
