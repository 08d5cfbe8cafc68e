import system { Disk, FakeDisk, Fs }
import unix { FileControl, FileInfo }
import ./decoder
import ./fixtures { encode, entry }

with Fs, Disk, FileInfo, FileControl = FakeDisk.new()

fn bytes_read() -> Int {
  Fs.read.calls.sum(call => if call.result is :ok(bytes) { bytes.size } else { 0 })
    + Disk.read_at.calls.sum(call => if call.result is :ok(size) { size } else { 0 })
    + Disk.read_at_yielding.calls.sum(call => if call.result is :ok(size) { size } else { 0 })
}

// A file may be larger than memory, so reading all of one could end the whole run.
test "no more of a large file is read than a header, and the samples that it gives" {
  (start, accepted) = each(
    (concat(["a backup, and not a batch"]), 0),
    (encode(1, 60, [entry(7, 0, 0)], []), 0),
    (encode(1, 60, [entry(7, 0, 1)], []), 1),
    (encode(1, 60, [entry(7, 1_999_000, 1)], []), 1),
  )

  Fs.files["in/large"] = start + List.filled(2_000_000, u8(0))
  expect merge_folder("in").rejections.size == 1 - accepted
  expect 0 < bytes_read() <= decoder.max_header_size + 2 * accepted
}
