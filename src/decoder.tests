// These call the real Go module.
import ./fixtures { encode, entry }

test "a header reads back as it was written" (
  hub: u32,
  base: u32,
  entries: List<Entry>,
  payload: List<u8>,
) {
  expect Decoder.decode(encode(hub, base, entries, payload))
    == Header { hub, base, entries, payload_start: 16 + 12 * entries.size }
}

test "a header that's cut anywhere is truncated" {
  whole = encode(1, 100, [entry(7, 0, 1), entry(8, 2, 1)], [])
  expect Decoder.decode(whole[..each(0..whole.size)]) fails :truncated
}

test "other formats are told apart" {
  expect Decoder.decode("sensor,time,value\n") fails :not_a_batch

  var newer = encode(1, 100, [], [])
  newer[5] = 2
  expect Decoder.decode(newer) fails :unknown_version(2)
}
