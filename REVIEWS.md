# Reviews

## 2027-01-07, of 437c89c (after `--minutes`)
**No bug found.**

### What was tried, on the built program
- 1,500 random folders against a separate model, with each mix of `--resends` and `--minutes`. They
  had damaged, cut, joined and copied batches, shared sensors, NaNs and -0, the largest ids, and
  times around midnight, 1970, 2038, 2100 and 2106. Rows, listed files, conflicts, totals and exit
  codes all agreed.
- Odd names (not UTF-8, control characters, 255 bytes), odd modification times, a folder reached by a
  link, a folder or a batch inside another, and output written into the input folder.
- A file rewritten, cut short, replaced or removed during 800 runs, and a run suspended for 35 s.
- Closed, full, slow and non-blocking outputs, and a limit of 32 open files. Under a file size limit
  of 100 KB (`ulimit -f 100`) it stops with 101 and prints no series. With 1 MB it runs.
- A month from 500 sensors. README.md's 4 s and 220 MB hold for hourly batches. It took 12 s as
  432,000 small files, 20 s as one file a minute, and 430 MB as a single file. A million sensors took
  1 s.

### For the owner to decide
Each is a gap that README.md or NOTES.md names, and each was seen. All but the last end with exit
code 0 and no warning.

1. **`--minutes` leaves some times unrounded** (the open question in NOTES.md). A sensor read every
   30 s from 00:00:17 prints 00:00:00, 00:00:47, 00:01:00, 00:01:47. It also happens to a sensor
   that's read once a minute, if its hub restarts: 00:01:17 and then 00:01:43 print as 00:01:00 and
   00:01:43. A spreadsheet that matches on the minute misses those rows. Should they be rounded,
   dropped, or at least reported?
2. **Damage that keeps a batch's shape is printed as samples,** since there's no checksum.
   - An upload that's cut short and then has another appended passes, if the second fills what was
     missing to within 11 spare bytes. Take the first 30 bytes of a batch with 16 samples of 20 for
     sensor 7, and append a whole batch with one sample. Sensor 7 gets 8.6640625, 3708, -968 and
     other values that no hub sent, and the second batch is never listed.
   - A payload that's still all zeros, as in a file that was sized before its upload, prints as 0s.
   - A count lowered from 6 to 1 loses five samples, which pass for padding.
3. **Size and modification time miss some rewrites.** A batch with 3,000 sensors was overwritten in
   place by one of the same size, with another base time and other values. With the writer paused
   partway, the old values were printed at the new time. Written through a memory mapping, 10 of 100
   runs mixed the two. Uploading under another folder and then renaming avoids both.
4. **A resend that's shifted by a second is printed twice.** With `--resends --minutes`, samples from
   00:00:17 that are resent from 00:00:18 print at 00:00:00 and again at 00:00:18, and count as new.
5. **One wrong base time shuts a hub out.** With its top bit flipped, a batch is accepted as from
   2095, and every later batch of that hub is rejected. Names that aren't padded have a like effect:
   10.hub is taken first, and 9.hub is rejected. The reasons do name the file that's in the way.
