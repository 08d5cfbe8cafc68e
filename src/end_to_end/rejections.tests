// A faulty batch is reported with its reason, and gives no samples. See also unused_bytes.tests.
import server/scenarios
import ../fixtures { at, encode, encode_runs, entry }
import ../main { Files, result_of, run_on }

test "each rejected batch is reported with its reason, and gives no samples" with scenarios {
  payload: List<u8> = [0x3c, 0, 0x3c, 0]
  base = at("03:27:00")
  good = entry(8, 0, 1)
  files: Files = [
    ("a", encode(1, base, [entry(7, 0, 1)], payload)),
    ("b", encode(1, base, [good, entry(9, 2, 2)], payload)),
    ("c", encode(1, base, [good, entry(9, 1, 1)], payload)),
    ("d", encode(1, base, [good, entry(9, 2, 0)], payload)),
    ("e", encode(1, base - 1, [good], payload)),
    ("f", encode(2, base, [good, entry(7, 2, 1)], payload)),
    ("g", encode(1, base, [], payload)),
    ("h", encode(1, base, [good, entry(8, 2, 1)], payload)),
    ("i", encode(1, base, [entry(8, 0, 2, interval: 0)], payload)),
    ("j", []),
    ("k", concat(["HUBB", [0, 2], [0; 10]])),
    ("l\nrejected a", concat(["hello"])),
    ("m/inner", encode(1, base, [good], payload)),
    ("n", encode(1, base + 1, [good], payload)),
  ]
  rows = [
    "7,2027-01-07T03:27:00Z,1",
    "8,2027-01-07T03:27:01Z,1",
  ]
  stderr = [
    "rejected b: sensor 9's range runs past the payload (it needs 6 bytes of 4)",
    "rejected c: the ranges of sensors 8 and 9 overlap",
    "rejected d: sensor 9 has a count of zero",
    "rejected e: its base time, 2027-01-07T03:26:59Z, is before hub 1's previous batch "
      + "(2027-01-07T03:27:00Z); see a",
    "rejected f: sensor 7 already has a sample at 2027-01-07T03:27:00Z; see a",
    "rejected g: it lists no sensors",
    "rejected h: sensor 8 is listed twice",
    "rejected i: sensor 8 has several samples but an interval of zero",
    "rejected j: its header is cut short",
    "rejected k: its format version, 2, is unknown",
    "rejected \"l\\x0arejected a\": it isn't a hub batch",
    "rejected m: it can't be read: it's a folder",
  ]
  expect run_on(files) == result_of(1, rows, stderr)
}

test "a batch with a count of zero isn't its hub's previous one" with scenarios {
  files: Files = [
    ("1.hub", encode(1, at("03:28:00"), [entry(7, 0, 1), entry(8, 2, 0)], [0x4e, 0])),
    ("2.hub", encode_runs(1, at("03:27:00"), [(7, [21.0])])),
  ]
  rows = ["7,2027-01-07T03:27:00Z,21"]
  stderr = ["rejected 1.hub: sensor 8 has a count of zero"]
  expect run_on(files) == result_of(1, rows, stderr)
}

test "a batch that's one byte short gives none of its sensors' samples" with scenarios {
  whole = encode_runs(1, at("03:29:00"), [(7, [24.0]), (8, [40.0, 42.0])])
  files: Files = [
    ("1.hub", encode_runs(1, at("03:27:00"), [(7, [21.0, 21.5])])),
    ("2.hub", whole[..whole.size - 1]),
  ]
  rows = [
    "7,2027-01-07T03:27:00Z,21",
    "7,2027-01-07T03:28:00Z,21.5",
  ]
  stderr = ["rejected 2.hub: sensor 8's range runs past the payload (it needs 6 bytes of 5)"]
  expect run_on(files) == result_of(1, rows, stderr)
}

test "an interval of zero passes with one sample, but not with two" with scenarios {
  files: Files = [
    ("1.hub", encode_runs(1, at("03:27:00"), [(7, [21.0])], interval: 0)),
    ("2.hub", encode_runs(1, at("03:28:00"), [(7, [24.0, 25.0])], interval: 0)),
  ]
  rows = ["7,2027-01-07T03:27:00Z,21"]
  stderr = ["rejected 2.hub: sensor 7 has several samples but an interval of zero"]
  expect run_on(files) == result_of(1, rows, stderr)
}

test "--resends doesn't excuse a header that lists a sensor twice, or none" with scenarios {
  files: Files = [
    ("1.hub", encode_runs(1, at("03:27:00"), [(7, [21.0]), (7, [21.0])])),
    ("2.hub", encode_runs(1, at("03:27:00"), [])),
  ]
  stderr = [
    "rejected 1.hub: sensor 7 is listed twice",
    "rejected 2.hub: it lists no sensors",
    "total: 0 accepted, 0 repeated, 2 rejected; 0 new, 0 resent",
  ]
  expect run_on(files, "--resends") == result_of(1, [], stderr)
}

test "entries that can't be read or decoded count toward the total" with scenarios {
  sound = encode_runs(1, at("03:28:00"), [(7, [24.0])])
  var newer = copy sound
  newer[5] = 2
  files: Files = [
    ("1.hub", encode_runs(1, at("03:27:00"), [(7, [21.0])])),
    ("2.hub", sound[..27]),
    ("3.hub", newer),
    ("notes.txt", concat(["hello\n"])),
    ("old/4.hub", encode_runs(1, at("03:29:00"), [(7, [25.0])])),
  ]
  rows = ["7,2027-01-07T03:27:00Z,21"]
  stderr = [
    "rejected 2.hub: its header is cut short",
    "rejected 3.hub: its format version, 2, is unknown",
    "rejected notes.txt: it isn't a hub batch",
    "rejected old: it can't be read: it's a folder",
    "total: 1 accepted, 0 repeated, 4 rejected; 1 new, 0 resent",
  ]
  expect run_on(files, "--resends") == result_of(1, rows, stderr)
}
