// A plain model of a run with no options, on headers that are often faulty. It checks a payload a
// byte at a time.
import server/scenarios { run_command }
import ../decoder { Entry }
import ../fixtures { encode, entry }
import ../main { with_batches }
import ./model_parts { Few, Mention, Row, Several, model_csv, model_shared, model_time }

data Listing { sensor: Few, offset: Several, is_far: Bool, count: Few, interval: Few }
data Upload { hub: Few, base: Several, first: Listing, second: Listing?, extra_bytes: Several? }

fn Listing.start(self) -> u32 {
  @offset + if @is_far { 10 } else { 0 }
}

fn Upload.payload_size(self) -> Int {
  is_long = @first.is_far or @second?.is_far == true
  Int(@extra_bytes else 0) + if is_long { 22 } else { 12 }
}

// Returns none if the header is impossible, whatever came before it.
fn model_rows(file: Str, base: Int, entries: [Entry], payload: [u8]) -> List<Row>? {
  var rows = List<Row>(), used = Set<Int>()
  for listed in entries {
    if listed.count == 0 { return none }
    for i in 0..Int(listed.count) {
      at = listed.offset + 2 * i
      if at + 1 >= payload.size or used.has(at) or used.has(at + 1) { return none }
      used.extend([at, at + 1])
      bits = u16(payload[at]) * 256 + payload[at + 1]
      rows.push(Row { sensor: listed.sensor, time: base + i * listed.interval, bits, file })
    }
  }

  rows
}

// Counts the bytes from the payload's end back to the nearest one that's in a range.
fn model_trailing(entries: [Entry], payload_size: Int) -> Int {
  for at in reverse 0..payload_size {
    if entries.any(it => it.offset <= at < it.offset + 2 * it.count) {
      return payload_size - 1 - at
    }
  }

  payload_size
}

// Goes through the payload a byte at a time, until a range follows 12 or more unused ones.
fn model_gap(entries: [Entry], payload_size: Int) -> Text? {
  var unused = 0
  for at in 0..payload_size {
    if entries.first_where(it => it.offset <= at < it.offset + 2 * it.count) is some(owner) {
      if unused >= 12 {
        return "its payload has {unused} unused bytes before sensor {owner.sensor}'s range"
      }

      unused = 0
    } else {
      unused += 1
    }
  }

  none
}

fn has_clash(rows: [Row]) -> Bool {
  Set.of(rows.map(row => (row.sensor, row.time))).size < rows.size
}

// The two functions below give every reason that's true, since the command may choose any of them.
fn header_reasons(entries: [Entry], payload_size: Int) -> List<Text> {
  var reasons = List<Text>()
  for at, listed in entries {
    sensor = listed.sensor
    end = listed.offset + 2 * listed.count
    if listed.count == 0 { reasons.push("sensor {sensor} has a count of zero") }
    if listed.count > 1 and listed.interval == 0 {
      reasons.push("sensor {sensor} has several samples but an interval of zero")
    }

    if end > payload_size {
      reasons.push(
        "sensor {sensor}'s range runs past the payload (it needs {end} bytes of {payload_size})"
      )
    }

    for other_at, other in entries {
      if other_at == at { continue }
      if other.sensor == sensor { reasons.push("sensor {sensor} is listed twice") }
      if other.count > 0 and listed.offset <= other.offset < end {
        reasons.push("the ranges of sensors {sensor} and {other.sensor} overlap")
      }
    }
  }

  reasons
}

fn conflict_reasons(
  upload: Upload,
  added: [Row],
  accepted: [(Text, Upload)],
  rows: [Row],
) -> List<Text> {
  var reasons = List<Text>()
  if accepted.last_where(((_, earlier)) => earlier.hub == upload.hub) is some((name, previous))
      and upload.base < previous.base {
    reasons.push(
      "its base time, {model_time(upload.base)}, is before hub {upload.hub}'s previous batch "
        + "({model_time(previous.base)}); see {name}"
    )
  }

  for row in added {
    if rows.first_where(it => it.sensor == row.sensor and it.time == row.time) is some(earlier) {
      reasons.push(
        "sensor {row.sensor} already has a sample at {model_time(row.time)}; see {earlier.file}"
      )
    }
  }

  reasons
}

test "the command agrees with a plain model" (uploads: List<Upload>) with scenarios {
  var files = List<(Text, List<u8>)>(), rejected = List<(Text, List<Text>)>()
  var accepted = List<(Text, Upload)>(), rows = List<Row>(), mentions = List<Mention>()
  for number, upload in uploads {
    name = number.zero_pad(6)
    listings = [some(upload.first), upload.second].filter_map(listing => listing)
    entries = listings.map(it => entry(it.sensor, it.start(), it.count, it.interval))
    payload =
      List.filled_by(upload.payload_size(), i => u8.wrap(number * upload.payload_size() + i))
    files.push((name, encode(upload.hub, upload.base, entries, payload)))

    is_backward =
      accepted.any(((_, earlier)) => earlier.hub == upload.hub and upload.base < earlier.base)
    offered = model_rows(name, upload.base, entries, payload)
    trailing = model_trailing(entries, payload.size)
    if offered is some(own) and not has_clash(own) and trailing >= 12 {
      rejected.push((name, ["its payload has {trailing} bytes after its last range"]))
    } else if offered is some(own)
        and not has_clash(own)
        and model_gap(entries, payload.size) is some(reason) {
      rejected.push((name, [reason]))
    } else if offered is some(added) and not is_backward and not has_clash(rows + added) {
      rows += added
      accepted.push((name, upload))
      mentions += entries.map(it => Mention { sensor: it.sensor, hub: upload.hub, file: name })
    } else {
      conflicts = conflict_reasons(upload, offered else [], accepted, rows)
      rejected.push((name, header_reasons(entries, payload.size) + conflicts))
    }
  }

  with_batches(files.reversed(), () => {
    outcome = run_command("in")
    expect outcome.stdout == model_csv(rows)
    lines = outcome.stderr.lines()
    expect lines.size >= rejected.size and lines[rejected.size..] == model_shared(mentions).lines()
    for at, (name, reasons) in rejected {
      expect reasons.map(reason => "rejected {name}: {reason}").has(lines[at])
    }

    expect outcome.exit_code == if rejected.is_empty() { 0 } else { 1 }
  })
}
