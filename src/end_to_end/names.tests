// A file's name gives its turn, and rejects it if it begins with a dot. Odd names are quoted.
import system
import server/scenarios { CommandResult, run_command, write_file }
import ../fixtures { at, encode_runs }
import ../main { Files, result_of, run_on, with_batches }
import ./sendings { Sending, files_of }

type Contents = batch(Sending) | bytes(List<u8>) | folder(Sending)

test "names are ordered byte by byte, and not by case, number or language" with scenarios {
  in_order: List<List<u8>> = [
    concat(["-1"]),
    concat(["10"]),
    concat(["9"]),
    concat(["Z"]),
    concat(["a"]),
    concat(["a-1"]),
    concat(["a.hub"]),
    concat(["z"]),
    [0x80],  // not UTF-8
    concat(["é"]),
    concat(["\u{ff5e}"]),  // In UTF-16, this comes after the next one.
    concat(["\u{1f600}"]),
    [0xff],  // not UTF-8
  ]

  // The base times rise with the names, so any other order would reject a batch as backward.
  var files = Files(), rows = List<Text>()
  for second, name in in_order {
    clock = "03:27:{second.zero_pad(2)}"
    files.push((system.decode_file_name(name), encode_runs(1, at(clock), [(7, [1.0])])))
    rows.push("7,2027-01-07T{clock}Z,1")
  }

  expect run_on(files.reversed()) == result_of(0, rows)
}

test "a number that isn't padded is taken out of turn, and may be backward" with scenarios {
  files: Files = [
    ("9.hub", encode_runs(1, at("03:27:00"), [(9, [20.0])])),
    ("10.hub", encode_runs(1, at("03:28:00"), [(10, [40.0])])),
    ("11.hub", encode_runs(1, at("03:28:00"), [(9, [21.0])])),
  ]
  rows = [
    "9,2027-01-07T03:28:00Z,21",
    "10,2027-01-07T03:28:00Z,40",
  ]
  stderr = [
    "rejected 9.hub: its base time, 2027-01-07T03:27:00Z, is before hub 1's previous batch "
      + "(2027-01-07T03:28:00Z); see 11.hub",
  ]
  expect run_on(files) == result_of(1, rows, stderr)
}

test "the earlier file's name is written just as a rejected file's is" with scenarios {
  name = each(
    "1.hub",
    "1 b.hub",
    "1\nrejected 2: \"\\x0a",
    "1é\u{202e}",
    "1".repeat(63),
    "1".repeat(64),
    "1" + "\n".repeat(254),
    system.decode_file_name([0x31, 0xff]),
    system.decode_file_name([0x31] + List.filled(254, u8(0xff))),
  )

  files: Files = [
    ("2", encode_runs(1, at("03:27:00"), [(8, [1.0])])),
    ("3", encode_runs(2, at("03:27:01"), [(7, [1.0])])),
    ("4", encode_runs(2, at("03:27:02"), [(7, [1.0])])),
  ]
  with_batches(files, () => {
    write_file("in/{name}", "")
    written =
      run_command("in").stderr.trim_prefix("rejected ").trim_suffix(": its header is cut short\n")

    write_file("in/{name}", encode_runs(1, at("03:27:01"), [(7, [1.0])]))
    expect run_command("in").stderr.lines() == [
      "rejected 2: its base time, 2027-01-07T03:27:00Z, is before hub 1's previous batch "
        + "(2027-01-07T03:27:01Z); see {written}",
      "rejected 3: sensor 7 already has a sample at 2027-01-07T03:27:01Z; see {written}",
      "shared sensor 7: hub 1 in {written}, hub 2 in 4",
    ]
  })
}

test "an upload in progress doesn't shut out its hub's batches" with scenarios {
  latest = encode_runs(1, at("03:29:00"), [(7, [24.0])])
  files: Files = [
    ("1.hub", encode_runs(1, at("03:27:00"), [(7, [21.0])])),
    ("2.hub", encode_runs(1, at("03:28:00"), [(7, [21.5])])),
    ("3.hub", latest),
    (".3.hub.Xa81Qz", latest),
  ]
  rows = [
    "7,2027-01-07T03:27:00Z,21",
    "7,2027-01-07T03:28:00Z,21.5",
    "7,2027-01-07T03:29:00Z,24",
  ]
  stderr = ["rejected .3.hub.Xa81Qz: its name begins with a dot"]
  expect run_on(files) == result_of(1, rows, stderr)
}

test "dot names count toward the total, and the folder's own name may have a dot" with scenarios {
  stderr = [
    "rejected .2.hub.tmp: its name begins with a dot",
    "rejected .keep: its name begins with a dot",
    "total: 1 accepted, 0 repeated, 2 rejected; 1 new, 0 resent",
  ]
  with_batches([], () => {
    write_file(".in/1.hub", encode_runs(1, at("03:27:00"), [(7, [21.0])]))
    write_file(".in/.2.hub.tmp", encode_runs(1, at("03:29:00"), [(7, [24.0])]))
    write_file(".in/.keep", "x")
    expect run_command("--resends .in") == result_of(1, ["7,2027-01-07T03:27:00Z,21"], stderr)
  })
}

test "dot names are reported in name order, and only a leading dot counts" with scenarios {
  names: List<Text> = ["-.", ". x", "...", system.decode_file_name([0x2e, 0xff]), "1.", "a.b"]
  stderr = [
    "rejected -.: its header is cut short",
    "rejected \". x\": its name begins with a dot",
    "rejected ...: its name begins with a dot",
    "rejected \".\\x\{ff}\": its name begins with a dot",
    "rejected 1.: its header is cut short",
    "rejected a.b: its header is cut short",
  ]
  expect run_on(names.map(name => (name, List<u8>()))) == result_of(1, [], stderr)
}

test "entries whose names begin with a dot change no series, and no other entry's fate" (
  sendings: List<Sending>,
  hidden: List<Contents>,
  resends: Bool,
) with scenarios {
  command = if resends { "--resends in" } else { "in" }
  with_batches(files_of(sendings), () => {
    before = run_command(command)
    var dot_lines = ""
    for number, contents in hidden {
      name = ".{number.zero_pad(6)}"
      dot_lines += "rejected {name}: its name begins with a dot\n"
      match contents {
        :batch(sending) => write_file("in/{name}", sending.bytes())
        :bytes(bytes) => write_file("in/{name}", bytes)
        :folder(sending) => write_file("in/{name}/inner", sending.bytes())
      }
    }

    rejected = before.stderr.lines().count(line => line.starts_with("rejected "))
    others = before.stderr.replace("{rejected} rejected;", "{rejected + hidden.size} rejected;")
    exit_code = if hidden.is_empty() { before.exit_code } else { 1 }
    expect run_command(command) == CommandResult { ..before, exit_code, stderr: dot_lines + others }
  })
}
