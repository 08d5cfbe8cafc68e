# Notes

## Rules that must always hold
1. A batch gives no samples if a sensor's range runs past the payload, two ranges overlap, or a count
   is zero.
2. A batch gives no samples if its base time is before that of the same hub's previous batch.
3. Every accepted sample is in exactly one series, its own sensor's, with the value that the hub
   sent. No later batch changes it, and a series holds nothing else.
4. Each series is strictly increasing in time.
5. No batch is lost silently. It's merged whole, or it changes nothing and is listed with a reason,
   and a batch with nothing wrong is never rejected.
6. A batch that would be accepted is rejected, and gives no samples, if another batch is appended to
   it or only its number of sensors is changed.
7. A batch's header and its samples come from one version of its file, as far as size and
   modification time can tell.

## Other rules
- The byte layout is the one in README.md. It adds to SPEC.md a hub id in the header, and an interval
  for each sensor.
- A hub's previous batch is its last *accepted* one, in order of file name. So a damaged header can't
  shut out the good ones after it. A sound batch that's dated far in the future does, until its file
  is removed.
- A time that's already in a series rejects the later batch whole, even if the values agree. A repeat
  whose times are shifted, even by a second, is accepted beside the first.
- Sensor ids are building-wide: two hubs that report sensor 7 feed one series.
- A base time equal to the previous batch's isn't "before" it.
- A header that lists no sensors has a count of zero, and is rejected.
- Ranges may touch, leave gaps, come in any order and start at an odd offset.
- A NaN or an infinity is a sample like any other.
- A batch with several faults is listed once, with the first that's found. Bytes after its last
  range are the reason only if it was read and decoded, and has no fault in its own counts, ranges,
  intervals or list of sensors. They come before a backward base time, and a time that's already in
  a series.
- Bytes after the last range are counted from the file's size, so gigabytes of them take no longer
  to reject than a few.
- Every entry of the folder counts as a batch, whatever its name. A subfolder, a link or a pipe is
  listed as rejected, and isn't entered or followed.
- A rejected file's name is quoted and escaped unless it's a plain word. One with about 250 bytes
  that aren't UTF-8 is cut short, so two such names may look alike.
- If the list of rejections can't be written, the series are still printed, and only exit code 3
  says so.
- A value is printed as the 32-bit float that equals it, as in `0.099975586`, `5.9604645e-8`, `-0`,
  `NaN` or `-Infinity`.
