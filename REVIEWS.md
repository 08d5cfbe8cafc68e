# Reviews

## 2027-01-07, of 437c89c (after `--minutes`)
**No bug found.**

### What was tried, on the built program
- 1,500 random folders against a separate model, with each mix of `--resends` and `--minutes`. They
  had damaged, cut, joined and copied batches, shared sensors, NaNs and -0, the largest ids, and
  times around midnight, 1970, 2038, 2100 and 2106. Rows, listed files, conflicts, totals and exit
  codes all agreed.
- Odd names (not UTF-8, control characters, 255 bytes), odd modification times, a folder reached by a
  link, a folder or a batch inside another, and output written into the input folder.
- A file rewritten, cut short, replaced or removed during 800 runs, and a run suspended for 35 s.
- Closed, full, slow and non-blocking outputs, and a limit of 32 open files. Under a file size limit
  of 100 KB (`ulimit -f 100`) it stops with 101 and prints no series. With 1 MB it runs.
- A month from 500 sensors. README.md's 4 s and 220 MB hold for hourly batches. It took 12 s as
  432,000 small files, 20 s as one file a minute, and 430 MB as a single file. A million sensors took
  1 s.

### For the owner to decide
Each is a gap that README.md or NOTES.md names, and each was seen. All but the last end with exit
code 0 and no warning.

1. **`--minutes` leaves some times unrounded** (the open question in NOTES.md). A sensor read every
   30 s from 00:00:17 prints 00:00:00, 00:00:47, 00:01:00, 00:01:47. It also happens to a sensor
   that's read once a minute, if its hub restarts: 00:01:17 and then 00:01:43 print as 00:01:00 and
   00:01:43. A spreadsheet that matches on the minute misses those rows. Should they be rounded,
   dropped, or at least reported?
2. **Damage that keeps a batch's shape is printed as samples,** since there's no checksum.
   - An upload that's cut short and then has another appended passes, if the second fills what was
     missing to within 11 spare bytes. Take the first 30 bytes of a batch with 16 samples of 20 for
     sensor 7, and append a whole batch with one sample. Sensor 7 gets 8.6640625, 3708, -968 and
     other values that no hub sent, and the second batch is never listed.
   - A payload that's still all zeros, as in a file that was sized before its upload, prints as 0s.
   - A count lowered from 6 to 1 loses five samples, which pass for padding.
3. **Size and modification time miss some rewrites.** A batch with 3,000 sensors was overwritten in
   place by one of the same size, with another base time and other values. With the writer paused
   partway, the old values were printed at the new time. Written through a memory mapping, 10 of 100
   runs mixed the two. Uploading under another folder and then renaming avoids both.
4. **A resend that's shifted by a second is printed twice.** With `--resends --minutes`, samples from
   00:00:17 that are resent from 00:00:18 print at 00:00:00 and again at 00:00:18, and count as new.
5. **One wrong base time shuts a hub out.** With its top bit flipped, a batch is accepted as from
   2095, and every later batch of that hub is rejected. Names that aren't padded have a like effect:
   10.hub is taken first, and 9.hub is rejected. The reasons do name the file that's in the way.

## 2027-01-07, of 4755cb9 (a second look at the same code)
**No bug found.** This review looked where the one above didn't.

### What was tried, on the built program
- 540 runs in which one system call was made to fail, while listing, opening, reading, closing or
  writing. Each printed the whole series, or said by its exit code that it hadn't.
- The Go process sent a signal partway through. The run either finished with the right series, or
  exited with 101 and printed none. With main.foreign missing or damaged, it exits with 2.
- Odd arguments, a start through a link on the PATH, an empty environment, another time zone, closed
  standard streams, a terminal, and 24 runs at once.
- Files and folders without permission, a batch that's locked or leased, and 780 names that between
  them begin with every allowed byte. During a run, the folder was renamed, its link was pointed
  elsewhere, and its files' modes were changed.
- A batch cut at every byte, text that begins with `HUBB`, and headers of very different sizes in
  one run.
- A month's batches in reverse and in random order (7 s, 290 MB), a month in which each hourly batch
  resends the last day (41 s), and 1.2 million rejected files (14 s). A year from 500 sensors took
  46 s and 2.6 GB.
- Two odd paths are refused with 2 and "access is denied", though they can be read: `/dev/fd/7` for
  an open folder, and a relative path from a working folder whose own path is 5,000 bytes long.

### For the owner to decide
These follow from rules that README.md or NOTES.md gives, and each was seen. The five above still
stand.

6. **One flipped bit in a count can lose most of a sensor's hour, with exit code 0 and no warning.**
   This goes further than 2, since only the last range is held to 11 spare bytes. In a batch with 60
   samples each for sensors 7 and 8, change sensor 7's count to 28. Its other 32 samples pass for a
   gap between ranges. Do real hubs leave gaps? If not, such a batch could be rejected.
7. **One flipped bit in an interval misdates samples, and gets sound batches rejected.** Of 24 hourly
   batches, change sensor 7's interval in the first from 60 to 1084. It's accepted, and its samples
   are spread over 18 hours among the true ones. With `--resends`, three later batches are rejected
   whole for differing from them, and the reasons name the damaged file. So NOTES.md's "a damaged
   header can't shut out the good ones after it" holds only for damage that's noticed.
8. **An uploader's hidden temporary file can shut out all of a hub's earlier batches,** since a dot
   sorts before digits and letters. Put a whole copy of 0003.hub, named `.0003.hub.Xa81Qz` as rsync
   would, beside that hub's 0001.hub to 0003.hub. The copy is taken first, so 0001.hub and 0002.hub
   are rejected as backward, even with `--resends`. It exits with 1, and the reasons name the copy.
   Should names that begin with a dot be listed and left out?
9. **Two hubs that use one sensor id are mixed, with exit code 0 and no warning,** unless they sample
   on the same second. If hub 1's sensor 1 reads 21 at 17 seconds past each minute, and hub 2's reads
   40 at 43 past, the series goes 21, 40, 21, 40. The owner has said that ids are building-wide, but
   nothing shows when a hub was set up wrongly.
