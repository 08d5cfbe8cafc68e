// Accepted batches are printed as one series for each sensor.
import server/scenarios
import ../fixtures { at, encode, encode_runs, entry }
import ../main { Files, result_of, run_on }

test "batches are merged into one series for each sensor" with scenarios {
  files: Files = [
    ("a", encode_runs(1, at("00:00:00"), [(10, [21.5, 21.75]), (9, [-4.0])])),
    ("b", encode_runs(2, at("00:00:30"), [(10, [0.5])])),
  ]
  rows = [
    "9,2027-01-07T00:00:00Z,-4",
    "10,2027-01-07T00:00:00Z,21.5",
    "10,2027-01-07T00:00:30Z,0.5",
    "10,2027-01-07T00:01:00Z,21.75",
  ]
  stderr = ["shared sensor 10: hub 1 in a, hub 2 in b"]
  expect run_on(files) == result_of(0, rows, stderr)
}

test "an infinity, a NaN and the smallest values are samples like any other" with scenarios {
  file = encode(1, at("03:27:00"), [entry(7, 0, 4)], [0x7c, 0, 0x7e, 0, 0, 1, 0, 0])
  rows = [
    "7,2027-01-07T03:27:00Z,Infinity",
    "7,2027-01-07T03:28:00Z,NaN",
    "7,2027-01-07T03:29:00Z,5.9604645e-8",
    "7,2027-01-07T03:30:00Z,0",
  ]
  expect run_on([("1.hub", file)]) == result_of(0, rows)
}
