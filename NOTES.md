# Notes

## Rules that must always hold
1. A batch gives no samples if a sensor's range runs past the payload, two ranges overlap, a count is
   zero, or its base time is before that of the same hub's previous batch.
2. Every sample of a batch that isn't rejected is printed exactly once, in its own sensor's series,
   with the bits that this batch sent. No later batch changes it, and a series holds nothing else.
3. Each series' printed times strictly increase. Each is within the minute in which its sample was
   taken, and never later than the sample. `--minutes` affects nothing but these times.
4. No batch is lost silently. All its samples are in the series, or it changes nothing and is
   reported with a reason, and a batch with nothing wrong is never rejected.
5. A sound batch is rejected if another is appended to it, if only its number of sensors is changed,
   or if any one of its counts is lowered by six or more.
6. A batch's header and its samples come from one version of its file, as far as size and
   modification time can tell.
7. The total of `--resends` is true: each entry is counted once, and "new" is the number of rows
   after the heading.
8. With `--resends`, adding a copy of any file, under a name that sorts later, changes neither the
   series nor the exit code, so long as neither name begins with a dot.
9. An entry whose name begins with a dot changes no series, and no other entry's fate.
10. A sensor has exactly one "shared" line if accepted batches of several hubs list it, and otherwise
    none.

## Other rules
- Ranges may touch, come in any order and start at an odd offset. A base time may equal that of the
  hub's previous batch.
- Every entry of the folder counts as a batch. A subfolder, a link or a pipe is rejected, and isn't
  entered or followed.
- A batch with several faults is reported once, for the first of these:
  1. Its name begins with a dot.
  2. It can't be read or decoded, it changes, or its counts, ranges, intervals or list of sensors are
     faulty, whichever is found first.
  3. It has a gap after its last range.
  4. It has another gap. The reason gives the first in the payload, whatever the header's order, and
     counts all of its bytes.
  5. Its base time is backward.
  6. A sample is in the way. The reason gives the first such sensor in the header's order, at its
     earliest such time.
- However large a file is, no single read asks for more than the longest header. Gigabytes of unused
  bytes take no longer to reject than a few.
- A NaN or an infinity is a sample like any other. Two NaNs can differ in their bits, so a reason can
  say that a sensor has NaN, but its series has NaN.
- A value is printed as the 32-bit float that equals it, as in `0.099975586`, `5.9604645e-8`, `-0`,
  `NaN` or `-Infinity`.
- Wherever a file is named on standard error, its name is quoted and escaped unless it's a plain
  word. One with about 250 bytes that aren't UTF-8 is cut short, so two such names may look alike.
- If a line of standard error can't be written, the series are still printed, and only exit code 3
  says so.
- A run can accept 2^30 batches, about a billion, and stops with a panic after that. Their names alone
  would take tens of gigabytes of memory.
