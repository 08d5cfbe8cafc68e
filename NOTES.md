# Notes

## Rules that must always hold
1. A batch gives no samples if a sensor's range runs past the payload, two ranges overlap, or a count
   is zero.
2. A batch gives no samples if its base time is before that of the same hub's previous batch.
3. Every sample of a batch that isn't rejected is printed exactly once, in its own sensor's series,
   with the bits that this batch sent. No later batch changes it, and a series holds nothing else.
4. Each series is strictly increasing in time, as it's printed, with or without `--minutes`.
5. No batch is lost silently. All its samples are in the series, or it changes nothing and is listed
   with a reason, and a batch with nothing wrong is never rejected.
6. A batch that would be accepted or repeated is rejected, and gives no samples, if another batch is
   appended to it or only its number of sensors is changed.
7. A batch's header and its samples come from one version of its file, as far as size and
   modification time can tell.
8. The total of `--resends` is true: each entry is counted once, and "new" is the number of rows
   after the heading.
9. With `--resends`, adding a copy of any file, under a name that sorts later, changes neither the
   series nor the exit code, so long as neither name begins with a dot.
10. A printed time is never later than its sample was taken, and is always within the same minute.
11. `--minutes` changes neither the batches that are listed, nor their reasons, nor the exit code.
12. An entry whose name begins with a dot changes no series, and no other entry's fate.
13. A sound batch is rejected if any one of its counts is lowered by six or more.
14. A sensor has exactly one "shared" line if accepted batches of several hubs list it, and otherwise
    none.

## Other rules
- The byte layout is the one in README.md. It adds to SPEC.md a hub id in the header, and an interval
  for each sensor.
- A hub's previous batch is its last *accepted* one, in order of file name. So an accepted batch
  that's dated far in the future, by damage or a wrong clock, shuts out the hub's later ones until its
  file is removed.
- Without `--resends`, a time that's already in a series rejects the later batch whole, even if the
  values agree.
- With `--resends`, a batch with no fault of its own is repeated if all its samples are resent.
  Otherwise a backward base time rejects it, and failing that a sample that differs. A repeated batch
  doesn't become its hub's previous one.
- A sample is resent only if all 16 bits agree. So a reason can say that a sensor has NaN, but its
  series has NaN.
- A reason that depends on an earlier batch ends with `; see NAME`. That's the hub's previous batch,
  or the file that first put the sample there, and it's quoted as a rejected file's name is.
- Where several samples are in the way, the reason gives the first such sensor in the header's order,
  at its earliest such time.
- With `--minutes`, a sensor's first sample in a minute is the one that was taken first, whichever
  batch or hub sent it. Nothing on standard error says that a later one kept its seconds.
- A base time equal to the previous batch's isn't "before" it.
- A header that lists no sensors has a count of zero, and is rejected.
- Ranges may touch, come in any order and start at an odd offset.
- A NaN or an infinity is a sample like any other.
- A batch with several faults is listed once, with the first that's found. Bytes after its last
  range are the reason only if it was read and decoded, and has no fault in its own counts, ranges,
  intervals or list of sensors. A gap comes next, and the reason gives the first in the payload,
  whatever the header's order. Both come before being repeated, a backward base time, and a time
  that's already in a series.
- Unused bytes are counted from the header and the file's size, so gigabytes of them take no longer
  to reject than a few.
- Every entry of the folder counts as a batch. A subfolder, a link or a pipe is listed as rejected,
  and isn't entered or followed. If its name begins with a dot, that's the reason.
- A rejected file's name is quoted and escaped unless it's a plain word. One with about 250 bytes
  that aren't UTF-8 is cut short, so two such names may look alike.
- If the line for a rejection, a repeated batch, a shared sensor or the total can't be written, the
  series are still printed, and only exit code 3 says so.
- A run can accept 2^30 batches, about a billion, and stops with a panic after that. Their names alone
  would take tens of gigabytes of memory.
- A value is printed as the 32-bit float that equals it, as in `0.099975586`, `5.9604645e-8`, `-0`,
  `NaN` or `-Infinity`.
