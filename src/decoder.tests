// These call the real Go module.
import ./fixtures { encode, entry }

test "a header reads back as it was written" (
  hub: u32,
  base: u32,
  entries: List<Entry>,
  payload: List<u8>,
) {
  expect Decoder.decode(encode(hub, base, entries, payload))
    == Header { hub, base, entries, payload_start: 16 + 12 * entries.size }
}

test "a header that's cut anywhere is truncated" {
  whole = encode(1, 100, [entry(7, 0, 1), entry(8, 2, 1)], [])
  expect Decoder.decode(whole[..each(0..whole.size)]) fails :truncated
}

test "other formats are told apart" {
  expect Decoder.decode("sensor,time,value\n") fails :not_a_batch

  var newer = encode(1, 100, [], [])
  newer[5] = 2
  expect Decoder.decode(newer) fails :unknown_version(2)
}

// Reads a header as README.md lays it out.
fn plain_decode(file: [u8]) -> Header fails Undecodable {
  if not "HUBB".bytes.starts_with(file.first_items(4)) { fail :not_a_batch }
  base = file.be32(12) else fail :truncated
  version = number_at(file, 4, 2)
  if version != 1 { fail :unknown_version(u16(version)) }

  payload_start = 16 + 12 * number_at(file, 6, 2)
  if payload_start > file.size { fail :truncated }
  var entries = List<Entry>()
  for at in 16..payload_start by 12 {
    entries.push(Entry {
      sensor: u32(number_at(file, at, 4)),
      offset: u32(number_at(file, at + 4, 4)),
      count: u16(number_at(file, at + 8, 2)),
      interval: u16(number_at(file, at + 10, 2)),
    })
  }

  Header { hub: u32(number_at(file, 8, 4)), base, entries, payload_start }
}

fn number_at(file: [u8], at: Int, size: Int) -> Int {
  var number = 0
  for byte in file[at..at + size] { number = 256 * number + byte }
  number
}

test "a damaged header gets the same answer, or the same failure, as from a plain reading" {
  var file = encode(1, 100, [entry(7, 0, 1), entry(8, 2, 6)], List.filled(14, u8(9)))
  file[each(0..file.size)] = each(0, 1, 3, 0x80, 0xff)
  for size in 0..=file.size {
    expected = plain_decode(file[..size]) catch problem {
      expect Decoder.decode(file[..size]) fails found and found == problem
      continue
    }

    expect Decoder.decode(file[..size]) == expected
  }
}
