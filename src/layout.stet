// Decides whether a decoded header fits its payload, in two stages.
//
// A header is *possible* if its counts, offsets and intervals make sense, so that its ranges can be
// read. It's *sound* if it's possible and also leaves no *gap*, which is 12 or more unused bytes in
// a row, anywhere in the payload. Only a sound header gives samples.
import ./decoder { Entry }

pub const sample_size = 2

// The most unused bytes in a row, anywhere in a payload. It's one less than an entry or six
// samples, so that losing those can't pass for padding.
const max_padding = 11

pub type Fault =
  | no_sensors
  | zero_count(sensor: u32)
  | past_payload(sensor: u32, end: Int, payload_size: Int)
  | zero_interval(sensor: u32)
  | duplicate_sensor(sensor: u32)
  | overlap(first: u32, second: u32)
  | gap_at_end(count: Int)
  | gap_before(count: Int, sensor: u32)

Fault is Shown {
  fn text(self) -> Text {
    match self {
      :no_sensors => "it lists no sensors"
      :zero_count(sensor) => "sensor {sensor} has a count of zero"
      :past_payload(sensor, end, payload_size) =>
        "sensor {sensor}'s range runs past the payload (it needs {end} bytes of {payload_size})"
      :zero_interval(sensor) => "sensor {sensor} has several samples but an interval of zero"
      :duplicate_sensor(sensor) => "sensor {sensor} is listed twice"
      :overlap(first, second) => "the ranges of sensors {first} and {second} overlap"
      :gap_at_end(count) => "its payload has {count} bytes after its last range"
      :gap_before(count, sensor) =>
        "its payload has {count} unused bytes before sensor {sensor}'s range"
    }
  }
}

// Where a range ends, for claims. It's kept apart from range_end, so that it checks that too.
pub spec fn end_of(entry: Entry) -> Int { entry.offset + 2 * entry.count }

pub spec fn is_sound(entries: [Entry], payload_size: Int) -> Bool {
  is_possible(entries, payload_size) and has_no_gap(entries, payload_size)
}

pub spec fn is_possible(entries: [Entry], payload_size: Int) -> Bool {
  entries.size > 0
    and entries.all(entry => is_possible_alone(entry, payload_size))
    and entries.all_distinct(entry => entry.sensor)
    and are_apart(entries)
}

spec fn is_possible_alone(entry: Entry, payload_size: Int) -> Bool {
  entry.count > 0 and end_of(entry) <= payload_size and (entry.interval > 0 or entry.count == 1)
}

spec fn are_apart(entries: [Entry]) -> Bool {
  every i in 0..entries.size {
    every j in 0..i { is_apart(entries[j], entries[i]) }
  }
}

spec fn is_apart(a: Entry, b: Entry) -> Bool { end_of(a) <= b.offset or end_of(b) <= a.offset }

// Of any 12 bytes in a row before the limit, at least one is in a range.
pub spec fn has_no_gap(entries: [Entry], limit: Int) -> Bool {
  every start: Int {
    if 0 <= start and start + 12 <= limit { is_any_used(entries, start, start + 12) }
  }
}

spec fn is_any_used(entries: [Entry], start: Int, end: Int) -> Bool {
  any entry in entries { entry.offset < end and start < end_of(entry) }
}

// No batch can hide behind another, since even its prefix is 16 bytes.
pub proof fn appending_is_noticed(entries: [Entry], payload_size: Size, appended: Size) {
  require appended >= 16
  claim not (is_sound(entries, payload_size) and is_sound(entries, payload_size + appended))

  // The first 12 bytes that were appended are a gap.
  prove if is_sound(entries, payload_size) {
    not is_any_used(entries, payload_size, payload_size + 12)
  }
}

// No file is sound with two numbers of sensors. Each entry that's left out becomes 12 bytes of
// payload.
pub proof fn miscounting_is_noticed(entries: [Entry], payload_size: Size, fewer: Size) {
  require fewer < entries.size
  claim not (is_sound(entries, payload_size)
    and is_sound(entries[..fewer], payload_size + 12 * (entries.size - fewer)))

  // The 12 bytes after the old payload's end are a gap.
  prove if is_sound(entries, payload_size) {
    not is_any_used(entries[..fewer], payload_size, payload_size + 12)
  }
}

// Six or more of a sensor's samples can't be lost to a lowered count, wherever its range is.
pub proof fn lowering_is_noticed(entries: [Entry], payload_size: Size, at: Size, count: u16) {
  require at < entries.size and count <= entries[at].count - 6
  claim not (is_sound(entries, payload_size)
    and is_sound(with_count(entries, at, count), payload_size))

  // The range's last 12 bytes are left unused.
  spec end = end_of(entries[at])
  prove if is_sound(entries, payload_size) {
    not is_any_used(with_count(entries, at, count), end - 12, end)
  }
}

spec fn with_count(entries: [Entry], at: Size, count: u16) -> [Entry] {
  require at < entries.size

  entries[..at] + [Entry { ..entries[at], count }] + entries[at + 1..]
}

// Whether the header really has this fault, with the sensors and the numbers that it names.
pub spec fn Fault.is_true_of(self, entries: [Entry], payload_size: Int) -> Bool {
  match self {
    :no_sensors => entries.size == 0
    :zero_count(sensor) => any entry in entries { entry.sensor == sensor and entry.count == 0 }
    :past_payload(sensor, end, size) => size == payload_size
      and end > size
      and any entry in entries { entry.sensor == sensor and end_of(entry) == end }
    :zero_interval(sensor) => any entry in entries {
      entry.sensor == sensor and entry.interval == 0 and entry.count > 1
    }
    :duplicate_sensor(sensor) => is_listed_twice(sensor, entries)
    :overlap(first, second) => do_overlap(first, second, entries)
    :gap_at_end(count) => is_possible(entries, payload_size)  // Any other fault comes first.
      and count >= 12
      and is_last_end(payload_size - count, entries)
    :gap_before(count, sensor) => is_possible(entries, payload_size)
      and is_any_used(entries, payload_size - 12, payload_size)  // So does a gap at the end.
      and count >= 12
      and any entry in entries {
        entry.sensor == sensor and is_first_gap(entry.offset - count, entry.offset, entries)
      }
  }
}

spec fn is_first_gap(start: Int, end: Int, entries: [Entry]) -> Bool {
  (start == 0 or any entry in entries { end_of(entry) == start })
    and not is_any_used(entries, start, end)
    and has_no_gap(entries, start)
}

spec fn is_last_end(end: Int, entries: [Entry]) -> Bool {
  (any entry in entries { end_of(entry) == end })
    and every entry in entries { end_of(entry) <= end }
}

spec fn is_listed_twice(sensor: u32, entries: [Entry]) -> Bool {
  any i in 0..entries.size {
    any j in 0..i { entries[i].sensor == sensor and entries[j].sensor == sensor }
  }
}

spec fn do_overlap(first: u32, second: u32, entries: [Entry]) -> Bool {
  first != second and any a in entries {
    any b in entries {
      a.sensor == first and b.sensor == second and share_a_byte(a, b)
    }
  }
}

spec fn share_a_byte(a: Entry, b: Entry) -> Bool {
  max(a.offset, b.offset) < min(end_of(a), end_of(b))
}

pub fn check_possible(entries: [Entry], payload_size: Size) {
  claim succeeds == is_possible(entries, payload_size)
  claim if fails fault { fault.is_true_of(entries, payload_size) }

  if entries.is_empty() { fail Fault.no_sensors }
  for entry in entries { check_alone(entry, payload_size) }
  check_no_duplicate(entries)
  check_no_overlap(entries)
}

fn check_alone(entry: Entry, payload_size: Size) {
  claim succeeds == is_possible_alone(entry, payload_size)

  if entry.count == 0 { fail Fault.zero_count(entry.sensor) }
  if range_end(entry) > payload_size {
    fail Fault.past_payload(entry.sensor, range_end(entry), payload_size)
  }

  if entry.interval == 0 and entry.count > 1 { fail Fault.zero_interval(entry.sensor) }
}

// A sensor that's listed twice would have two samples at the base time.
fn check_no_duplicate(entries: [Entry]) {
  claim succeeds == entries.all_distinct(entry => entry.sensor)
  claim if fails fault {
    fault is :duplicate_sensor(sensor) and is_listed_twice(sensor, entries)
  }

  var seen = Set<u32>()
  for at, entry in entries {
    invariant every sensor in seen {
      any i in 0..at { entries[i].sensor == sensor }
    }

    if seen.has(entry.sensor) { fail Fault.duplicate_sensor(entry.sensor) }
    seen.add(entry.sensor)
  }
}

// A header can list 65,535 sensors, so this sorts them and compares only neighbors.
fn check_no_overlap(entries: [Entry]) {
  require entries.all(entry => entry.count > 0)
  proved require entries.all_distinct(entry => entry.sensor)
  claim succeeds == are_apart(entries)
  claim if fails fault {
    fault is :overlap(first, second) and do_overlap(first, second, entries)
  }

  in_order = entries.sorted_by(entry => entry.offset)
  for i in 1..in_order.size {
    if range_end(in_order[i - 1]) > in_order[i].offset {
      fail Fault.overlap(in_order[i - 1].sensor, in_order[i].sensor)
    }
  }
}

pub fn check_no_gap(entries: [Entry], payload_size: Size) {
  proved require is_possible(entries, payload_size)
  claim succeeds == has_no_gap(entries, payload_size)
  claim if fails fault { fault.is_true_of(entries, payload_size) }

  in_order = entries.sorted_by(entry => entry.offset)

  // A gap at the end is the reason before any other.
  last = in_order.last() else panic("a possible header lists a sensor")
  trailing = payload_size - range_end(last)
  prove not is_any_used(entries, range_end(last), payload_size)
  if trailing > max_padding { fail Fault.gap_at_end(trailing) }

  var end = 0
  for at, entry in in_order {
    invariant end == if at == 0 { 0 } else { range_end(in_order[at - 1]) }
    invariant every i in 0..at { range_end(in_order[i]) <= end }
    invariant has_no_gap(entries, end)

    unused = entry.offset - end
    prove not is_any_used(entries, end, entry.offset)
    if unused > max_padding { fail Fault.gap_before(unused, entry.sensor) }

    end = range_end(entry)
  }
}

fn range_end(entry: Entry) -> Int { Int(entry.offset) + sample_size * Int(entry.count) }
