import system { Disk, FakeDisk, Fs }
import unix { FileControl, FileInfo }
import ./decoder
import ./fixtures { encode, entry }

with Fs, Disk, FileInfo, FileControl = FakeDisk.new()

fn bytes_read() -> Int {
  Fs.read.calls.sum(call => if call.result is :ok(bytes) { bytes.size } else { 0 })
    + Disk.read_at.calls.sum(call => if call.result is :ok(size) { size } else { 0 })
    + Disk.read_at_yielding.calls.sum(call => if call.result is :ok(size) { size } else { 0 })
}

// A file may be larger than memory, so reading all of one could end the whole run.
test "no more of a large file is read than a header, and the ranges that it lists" {
  (start, samples, rejected) = each(
    (concat(["a backup, and not a batch"]), 0, 1),
    (encode(1, 60, [entry(7, 0, 0)], []), 0, 1),
    (encode(1, 60, [entry(7, 0, 1)], []), 1, 1),
    (encode(1, 60, [entry(7, 1_999_000, 1)], []), 1, 1),
    (encode(1, 60, [entry(7, 1_999_998, 1)], []), 1, 1),
    (
      encode(1, 60, List.filled_by(16, i => entry(u32(i), u32(125_000 * i), 62_500)), []),
      1_000_000,
      0,
    ),
  )

  Fs.files["in/large"] = start + List.filled(2_000_000, u8(0))
  expect merge_folder("in", allows_resends: false).notices.size == rejected
  expect 0 < bytes_read() <= decoder.max_header_size + 2 * samples
}

fn rejections_when_call_fails(file: [u8], call: Int) -> List<Notice> {
  var disk = FakeDisk.new()
  disk.files["in/a"] = copy file
  disk.failing_calls = [call]
  with Fs, Disk, FileInfo, FileControl = take disk {
    merge_folder("in", allows_resends: false).notices
  }
}

test "a batch that can't be read keeps that reason, whatever precedes or follows its range" {
  sound = encode(1, 60, [entry(7, 0, 1)], [0, 0])
  faulty = encode(1, 60, [entry(7, each(0, 12), 1)], List.filled(14, u8(0)))
  var failures = 0
  for call in 0..30 {
    expected = rejections_when_call_fails(sound, call) catch _ { continue }  // The folder failed.
    if expected.is_empty() { continue }
    failures += 1
    expect rejections_when_call_fails(faulty, call) == expected
  }

  // Two calls open it, one reads its header, and one reads its range.
  expect failures >= 4
}
