# hubmerge
Merges a folder of sensor hubs' batches into one time series for each sensor, and lists the batches
that it rejects. The Go module in hubheader/ decodes each header, in a sandbox. The command checks
the header and reads the samples.

## Running it
Building needs Stet, Go 1.23 or later and a C compiler. The example batches need Python.

    stet build
    python3 demo/batches.py tmp/batches
    tmp/main tmp/batches

The series go to standard output as CSV, by sensor and then by time:

    sensor,time,value
    7,2027-01-07T00:00:00Z,21.5
    7,2027-01-07T00:00:30Z,21.625
    7,2027-01-07T00:01:00Z,21.75
    8,2027-01-07T00:00:00Z,40

Rejected batches go to standard error:

    rejected 0003.hub: the ranges of sensors 7 and 8 overlap
    rejected 0004.hub: its base time, 2027-01-06T23:50:00Z, is before hub 1's previous batch (2027-01-07T00:00:00Z); see 0001.hub

A reason that depends on an earlier batch names its file: the hub's previous batch, or the one that
first put a sample in its series.

Sensor ids are building-wide, since a hub may be replaced, so two hubs that report sensor 7 feed one
series. In case that's a mistake, the listed batches are followed by a line for each such sensor, in
order of id:

    shared sensor 7: hub 1 in 0001.hub, hub 2 in 0002.hub

It names the first accepted batch that lists the sensor, and the first from another hub that does,
even if that sensor's samples in it were all resent. Rejected and repeated batches don't count. These
lines come under every option, and don't make the exit code 1.

It exits with 0 if no batch was rejected, 1 if any was, 2 for a wrong argument or a folder that
can't be read, and 3 if output was lost. If the reader of the series goes away, as with `| head`, it
ends quietly with 141. Keep the folder main.foreign beside the program, or it exits with 2. If the
Go code crashes or gives an impossible answer, the command says so and exits with 101, and prints no
series and no rejections.

Batches are taken in order of file name, byte by byte, so **names have to sort in upload order**: pad
numbers with zeros. The series are held in memory. A month of samples from 500 sensors, one a
minute, takes about 4 seconds and 220 MB, whatever the options.

**Upload a batch under a name that begins with a dot, and rename it when it's complete,** rather than
rewriting a file in place. An entry with such a name is rejected unread, whatever it is or holds, so
it can't get in another batch's way:

    rejected .0025.hub.Xa81Qz: its name begins with a dot

It counts toward the exit code and any total, like any rejection. The folder's own name may begin
with a dot.

## Times on the whole minute
Hubs sample at different seconds. To line their sensors up, `--minutes` prints times rounded down to
the whole minute, so 03:27:17 and 03:27:43 both become 03:27:00:

    tmp/main --minutes tmp/batches

A series can't have the same time twice, and no sample is left out. So **if a sensor has several
samples in one minute, only the first is rounded,** and the others keep their exact times, as sensor
7's sample at 00:00:30 does in the example. Each minute in which a sensor has a sample gets exactly
one row on the whole minute, and a minute with none gets no row.

Batches are still judged by their exact times, and reasons still give those. The option changes
neither standard error nor the exit code, and it works together with `--resends`.

## Hubs that resend samples
A resent sample normally rejects its whole batch. With `--resends` it's counted once, and the rest of
its batch is kept:

    cp tmp/batches/0001.hub tmp/batches/0005.hub
    tmp/main --resends tmp/batches

A sample is *resent* if its sensor's series already has that time with the same 16 bits, from
whichever hub. It *differs* if the series has that time with other bits, as with 0 and -0. Otherwise
it's *new*. So **a resend whose times are shifted, even by a second, counts as new,** and is printed
beside the first.

A batch with a fault of its own is still rejected. Any other takes the first of these that applies:
1. All its samples are resent. It's *repeated*: it's listed, changes nothing, and doesn't make the
   exit code 1.
2. Its base time is before its hub's previous batch. It's rejected whole.
3. A sample differs. It's rejected whole, with a reason such as
   `sensor 7 has 25 at 2027-01-07T03:28:00Z, but its series has 21.5; see 1.hub`.
4. It's accepted, and its new samples are merged.

After the example's two rejections, standard error now has:

    repeated 0005.hub: 3 resent
    shared sensor 7: hub 1 in 0001.hub, hub 2 in 0002.hub
    total: 2 accepted, 1 repeated, 2 rejected; 4 new, 3 resent

The total's first three numbers count the folder's entries, and the last two count the samples of
accepted and repeated batches. A folder that can't be read has no total.

## A batch
Numbers are unsigned and big-endian, and their sizes here are in bytes.

| Part | Fields |
|-|-|
| Prefix | `HUBB`, version (2, always 1), number of sensors (2), hub (4), base time (4, seconds since 1970 in UTC) |
| For each sensor | sensor (4), offset (4, bytes into the payload), count (2), interval (2, seconds) |
| Payload | IEEE 754 16-bit floats. A sensor's sample *i*, from 0, was taken at base + *i* × interval |

Without `--resends`, a batch is rejected whole if:
- its name begins with a dot
- it can't be read, it changes while it's being read, or its header can't be decoded
- a count is zero, a range runs past the payload, or two ranges overlap
- its payload has 12 or more bytes after the range that ends last, whatever they hold
- its payload has a gap: 12 or more unused bytes in a row, before its first range or between two
- its base time is before that of the same hub's last accepted batch
- it would give a sensor two samples for one time, by listing it twice, by an interval of zero, or
  by repeating a time that's already in its series

Up to 11 unused bytes in a row are padding, wherever they are, and separate runs aren't added
together. So a sound batch is rejected if another is appended to it, if its number of sensors is
damaged, or if a count is lowered by six or more.

But a batch has no checksum, and the command doesn't guess, so **other damage can pass unnoticed:**
- A count that's lowered by five or fewer can pass, and those samples are then lost.
- A payload of zeros can pass, and is printed as samples of 0.
- A damaged sample or sensor id can pass, and is printed as it stands.
- A damaged interval or base time can misdate samples, and get later sound batches rejected.

## What's proved
The proofs have these limits:
- They take the Go module's reading of each header, and the system's answers, as given.
- They cover the sensors, times, values and names that go into each line, but not how those are
  written out as text.
- They're about runs that finish, so they don't rule out a panic or running out of memory.

**For any file, even one that changes while it's read:** it gives samples only if its size and
modification time were the same before its first read as after its last. That can miss a rewrite
that keeps the size: one that's paused halfway, goes through a memory mapping, puts the time back,
or falls within one tick of the disk's clock. Old and new bytes may then be mixed.

**For any folder whose files don't change while they're read,** the rest holds too.

Which batches are accepted:
- The folder's entries are taken in order of name, byte by byte. Each is accepted, or else changes
  no series and is listed once.
- An entry whose name begins with a dot is never opened, and is rejected for its name. It changes no
  series, and no other entry's fate.
- A batch that was read and decoded is rejected exactly when its counts, ranges, unused bytes, base
  time or samples break the rules above. It's repeated exactly when `--resends` is given, it has no
  fault of its own, and all its samples are resent.
- A sound batch is rejected once 16 or more bytes are appended to it, as with a second batch, or once
  its number of sensors alone is changed. A batch that was already cut short isn't covered: what's
  appended to it can pass for its samples.
- A sound batch is rejected once any one of its counts is lowered by six or more.
- With `--resends`, a later copy of a batch changes no series, and is rejected only if the original
  was, so long as neither name begins with a dot.

The reasons:
- A reason is true of its file, with the sensors, sizes, times and values that it names. If the file
  couldn't be read or decoded, it's the reason that the system or the Go module gave.
- A gap is the reason only if the header has no other fault and at most 11 bytes follow the last
  range. It's the payload's first gap, and all of its bytes are counted.
- If a batch conflicts with earlier ones, the reason is its backward base time if it has one, and
  otherwise its first conflicting sample. `see` names the hub's last accepted batch, or the first
  accepted batch with that sample.

The output, if it can be written:
- Each sample of a batch that isn't rejected has the bits that its range holds and the time that the
  header gives it. It's in its own sensor's series and no other, and no later batch removes or
  changes it.
- After the heading, there's one row for each sensor and time among those samples, and nothing else.
  The rows go by sensor, and a sensor's printed times strictly increase, even with `--minutes`.
- A printed time is never later than its sample was taken, and is within the same minute. With
  `--minutes`, a sensor's first sample in each minute is printed on the whole minute. Every other
  time is exact.
- A sensor has exactly one "shared" line if accepted batches of several hubs list it, and otherwise
  none. It names the first such batch and the first from another hub, with their hubs. These lines go
  by sensor, after the listed batches.
- There's a total only with `--resends`, and it's the last line. It counts each entry once, "new" is
  the number of rows, and "resent" is the rest of the samples of accepted and repeated batches.

Exit codes and reading:
- The command exits with 2 if the folder can't be listed, and 3 if the series, a listed batch, a
  shared sensor or the total can't be written. Otherwise it exits with 1 if it rejected a batch, and
  0 if it didn't. The exception is 141, when the reader of the series goes away, which is only tested.
- The Go module is asked once about each file that was read, and is sent that file's whole header.
- However large a file is, no single read asks for more than the longest header, which is 786 KB.

**Checked on every call:** that the Go module's answer fits its types, and that its payload starts
just past the entries that it returned, and within the file. If not, the command stops.

**Only tested:**
- That the Go module reads a header correctly. It's compared with a plain reading, on sound and
  damaged headers.
- That it reads a header the same way after a batch is appended, after the number of sensors or a
  count is changed, and in a copy of the file. The rules above for those cases rely on this, and each
  case is tested on whole files.
- That two runs, with and without `--minutes`, list the same lines and exit alike. The rules above
  for reasons, shared sensors, the total and exit codes are proved for both, by exact times.
- How a row, a listed batch, a shared sensor and the total are written as text, including dates,
  values and quoted names. The whole command, with its reasons, is compared with plain models, and
  every 16-bit float with Python's reading of it.
- That no more of a file is read than its first 786 KB and its sensors' ranges.
- That a change, or a range that can't be read, is the reason given even if the payload has too
  many unused bytes.
- Wrong arguments, links and pipes in the folder, a full disk, and a reader that goes away.
- How the command stops when the Go code goes wrong. test/faulty_decoder.py builds a faulty copy.
