// Up to 11 unused bytes in a row are padding, and 12 or more reject their batch.
import server/scenarios
import ../fixtures { at, encode, encode_runs, entry }
import ../main { Files, result_of, run_on }

fn sound_batch() -> List<u8> {
  encode_runs(1, at("03:27:00"), [(7, [21.0, 21.5]), (8, [40.0, 42.0])])
}

fn next_batch() -> List<u8> {
  encode_runs(1, at("03:29:00"), [(7, [24.0, 25.0]), (8, [41.0, 43.0])])
}

test "11 bytes after the last range are padding, and 12 aren't, even as zeros" with scenarios {
  files: Files = [
    ("1.hub", encode_runs(1, at("03:27:00"), [(7, [21.0])]) + "xxxxxxxxxxx".bytes),
    ("2.hub", encode_runs(2, at("03:27:00"), [(8, [40.0])]) + List.filled(12, u8(0))),
  ]
  rows = ["7,2027-01-07T03:27:00Z,21"]
  stderr = ["rejected 2.hub: its payload has 12 bytes after its last range"]
  expect run_on(files) == result_of(1, rows, stderr)
}

test "gaps of 11 bytes pass, and trailing bytes are the reason before a gap" with scenarios {
  padded = concat(["x".repeat(11), [0x4d, 0x40], "y".repeat(11), [0x51, 0], "z".repeat(11)])
  overlong = concat(["x".repeat(20), [0x4e, 0], "z".repeat(13)])
  files: Files = [
    ("1.hub", encode(1, at("03:27:00"), [entry(8, 24, 1), entry(7, 11, 1)], padded)),
    ("2.hub", encode(1, at("03:28:00"), [entry(7, 20, 1)], overlong)),
  ]
  rows = [
    "7,2027-01-07T03:27:00Z,21",
    "8,2027-01-07T03:27:00Z,40",
  ]
  stderr = ["rejected 2.hub: its payload has 13 bytes after its last range"]
  expect run_on(files) == result_of(1, rows, stderr)
}

test "a file that holds two batches is rejected" with scenarios {
  stderr = ["rejected 1.hub: its payload has 48 bytes after its last range"]
  expect run_on([("1.hub", sound_batch() + next_batch())]) == result_of(1, [], stderr)
}

test "a batch whose number of sensors was lowered is rejected" with scenarios {
  var damaged = sound_batch()
  damaged[7] = 1
  stderr = ["rejected 1.hub: its payload has 16 bytes after its last range"]
  expect run_on([("1.hub", damaged)]) == result_of(1, [], stderr)
}

test "a batch with a lowered count is rejected, though its range isn't the last" with scenarios {
  var damaged =
    encode_runs(1, at("03:27:00"), [(7, List.filled(60, 21.0)), (8, List.filled(60, 40.0))])
  damaged[25] ^= 32  // Sensor 7's count is now 28.
  stderr = ["rejected 1.hub: its payload has 64 unused bytes before sensor 8's range"]
  expect run_on([("1.hub", damaged)]) == result_of(1, [], stderr)
}

test "of two long gaps, the reason gives the first in the payload" with scenarios {
  payload =
    concat(["x".repeat(16), [0x4d, 0x40, 0x4d, 0x60], "y".repeat(20), [0x51, 0, 0x51, 0x40]])
  file = encode(1, at("03:27:00"), [entry(8, 40, 2), entry(7, 16, 2)], payload)
  stderr = ["rejected 1.hub: its payload has 16 unused bytes before sensor 7's range"]
  expect run_on([("1.hub", file)]) == result_of(1, [], stderr)
}

test "trailing bytes are the reason after a batch's own faults, and before a conflict"
    with scenarios {
  overlapping = [entry(7, 0, 2), entry(8, 2, 2)]

  // But for their trailing bytes, 2.hub would be backward and 3.hub would clash with 1.hub.
  files: Files = [
    ("1.hub", encode_runs(1, at("03:29:00"), [(7, [24.0])])),
    ("2.hub", encode_runs(1, at("03:27:00"), [(7, [21.0])]) + List.filled(13, u8(0))),
    ("3.hub", encode_runs(1, at("03:29:00"), [(7, [21.0])]) + List.filled(14, u8(0))),
    ("4.hub", encode(1, at("03:27:00"), overlapping, List.filled(36, u8(0)))),
  ]
  rows = ["7,2027-01-07T03:29:00Z,24"]
  stderr = [
    "rejected 2.hub: its payload has 13 bytes after its last range",
    "rejected 3.hub: its payload has 14 bytes after its last range",
    "rejected 4.hub: the ranges of sensors 7 and 8 overlap",
  ]
  expect run_on(files) == result_of(1, rows, stderr)
}

test "a gap is the reason before being repeated, backward or different" with scenarios {
  entries = [entry(7, 0, 1), entry(8, 15, 1)]
  resent = concat([[0x4d, 0x40], [0; 13], [0x51, 0]])
  files: Files = [
    ("1.hub", encode_runs(1, at("03:27:00"), [(7, [21.0]), (8, [40.0])])),
    ("2.hub", encode(1, at("03:27:00"), entries, resent)),
    ("3.hub", encode(1, at("03:26:00"), entries, resent)),
    ("4.hub", encode(1, at("03:27:00"), entries, [0; 17])),
  ]
  rows = [
    "7,2027-01-07T03:27:00Z,21",
    "8,2027-01-07T03:27:00Z,40",
  ]
  stderr = [
    "rejected 2.hub: its payload has 13 unused bytes before sensor 8's range",
    "rejected 3.hub: its payload has 13 unused bytes before sensor 8's range",
    "rejected 4.hub: its payload has 13 unused bytes before sensor 8's range",
    "total: 1 accepted, 0 repeated, 3 rejected; 2 new, 0 resent",
  ]
  expect run_on(files, "--resends") == result_of(1, rows, stderr)
}

test "a batch that goes on after its last range isn't its hub's previous one" with scenarios {
  files: Files = [("1.hub", next_batch() + List.filled(20, u8(0))), ("2.hub", sound_batch())]
  rows = [
    "7,2027-01-07T03:27:00Z,21",
    "7,2027-01-07T03:28:00Z,21.5",
    "8,2027-01-07T03:27:00Z,40",
    "8,2027-01-07T03:28:00Z,42",
  ]
  stderr = ["rejected 1.hub: its payload has 20 bytes after its last range"]
  expect run_on(files) == result_of(1, rows, stderr)
}

test "a batch with a gap of 12 bytes isn't its hub's previous one" with scenarios {
  payload = concat(["M\0".repeat(8), [0x51, 0]])
  files: Files = [
    ("1.hub", encode(1, at("03:28:00"), [entry(7, 0, 2), entry(8, 16, 1)], payload)),
    ("2.hub", encode_runs(1, at("03:27:00"), [(7, [21.0]), (8, [40.0])])),
  ]
  rows = [
    "7,2027-01-07T03:27:00Z,21",
    "8,2027-01-07T03:27:00Z,40",
  ]
  stderr = ["rejected 1.hub: its payload has 12 unused bytes before sensor 8's range"]
  expect run_on(files) == result_of(1, rows, stderr)
}
