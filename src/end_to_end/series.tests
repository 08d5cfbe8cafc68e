// Accepted batches are printed as one series for each sensor.
import server/scenarios
import ../fixtures { at, encode_runs }
import ../main { Files, result_of, run_on }

test "batches are merged into one series for each sensor" with scenarios {
  files: Files = [
    ("a", encode_runs(1, at("00:00:00"), [(10, [21.5, 21.75]), (9, [-4.0])])),
    ("b", encode_runs(2, at("00:00:30"), [(10, [0.5])])),
  ]
  rows = [
    "9,2027-01-07T00:00:00Z,-4",
    "10,2027-01-07T00:00:00Z,21.5",
    "10,2027-01-07T00:00:30Z,0.5",
    "10,2027-01-07T00:01:00Z,21.75",
  ]
  stderr = ["shared sensor 10: hub 1 in a, hub 2 in b"]
  expect run_on(files) == result_of(0, rows, stderr)
}
