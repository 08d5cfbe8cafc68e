import ./fixtures { encode, entry, read_back }

fn Run.readings(self) -> List<(Int, F32)> {
  @samples.map(sample => (Int(sample.time), sample.value.to_f32()))
}

test "each sensor gets its own range of the payload, an interval apart" {
  // After a spare byte come 1, -2.5 and 65,504.
  payload: List<u8> = [0xff, 0x3c, 0x00, 0xc1, 0x00, 0x7b, 0xff]
  batch = read_back(encode(4, 1000, [entry(9, 3, 2, interval: 15), entry(7, 1, 1)], payload))
  expect batch.hub == 4 and batch.base == 1000
  expect batch.runs.map(run => run.sensor) == [9, 7]
  expect batch.runs[0].readings() == [(1000, -2.5), (1015, 65504.0)]
  expect batch.runs[1].readings() == [(1000, 1.0)]
}

test "the header's bytes don't count as payload" {
  expect read_back(encode(4, 1000, [entry(7, 0, 2)], [0, 0, 0])) fails layout.Fault.past_payload(
    7,
    4,
    3,
  )
}

test "the latest time that a header can give is kept exactly" {
  longest = entry(7, 0, 0xffff, interval: 0xffff)
  batch = read_back(encode(4, 0xffff_ffff, [longest], List.filled(2 * 0xffff, u8(0))))
  expect batch.runs[0].samples.last()?.time == 8_589_737_985
}

test "a damaged batch is decoded or rejected, without a panic" (position: u8, new_byte: u8?) {
  var file = encode(4, 1000, [entry(9, 2, 2), entry(7, 0, 1)], [1, 2, 3, 4, 5, 6])
  at = Int(position) % file.size
  if new_byte is some(byte) { file[at] = byte } else { file.truncate(at) }
  batch = read_back(file) catch _ { return }
  expect new_byte is not none and batch.runs.sum(run => run.samples.size) <= 9
}

data Span { gap: Padding, count: u8 }
type Padding = u8 where it <= 11

// Lays out a range for each span, and lists them starting from any one. The payload's bytes repeat
// the filler.
fn sound_file(spans: [Span], first: u8, padding: Padding, filler: [u8]) -> List<u8> {
  var entries = List<Entry>(), end = 0
  for sensor, span in spans {
    entries.push(entry(u32(sensor), u32(end + span.gap), u16(span.count) + 1))
    end += span.gap + 2 * (span.count + 1)
  }

  start = Int(first) % entries.size
  payload = List.filled_by(end + padding, i => filler[i % filler.size])
  encode(4, 1000, entries[start..] + entries[..start], payload)
}

test "an accepted batch is rejected with another appended, or with any other number of sensors" (
  span: Span,
  more_spans: List<Span>,
  first: u8,
  padding: Padding,
  filler: List<u8>,
  appended: List<Entry>,
) {
  spans = [span] + more_spans
  var file = sound_file(spans, first, padding, filler + [0])
  expect read_back(file).runs.size == spans.size
  expect read_back(file + encode(4, 1060, appended, filler)) fails layout.Fault(_)
  for sensors in 0..=spans.size + 3 {
    if sensors == spans.size { continue }
    file[6..8].copy_from(u16(sensors).be_bytes())
    expect read_back(file) fails layout.Fault(_) | Undecodable(_)
  }
}

test "an accepted batch is rejected if any one of its counts is lowered by six or more" (
  span: Span,
  more_spans: List<Span>,
  first: u8,
  padding: Padding,
  further: u8,
) {
  file = sound_file([span] + more_spans, first, padding, [0])
  for at, run in read_back(file).runs {
    for lost in [6, 6 + Int(further)] {
      count = u16.of(run.samples.size - lost) else continue
      var damaged = copy file
      damaged[24 + 12 * at..26 + 12 * at].copy_from(count.be_bytes())
      expect read_back(damaged) fails layout.Fault(_)
    }
  }
}
