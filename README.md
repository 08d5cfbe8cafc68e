# hubmerge
Merges a folder of sensor hubs' batches into one time series for each sensor, and lists the batches
that it rejects. The Go module in hubheader/ decodes each header, in a sandbox. The command checks
the header and reads the samples.

## Running it
Building needs Stet, Go 1.23 or later and a C compiler. The example batches need Python.

    stet build
    python3 demo/batches.py tmp/batches
    tmp/main tmp/batches

The series go to standard output as CSV, by sensor and then by time:

    sensor,time,value
    7,2027-01-07T00:00:00Z,21.5
    7,2027-01-07T00:00:30Z,21.625
    7,2027-01-07T00:01:00Z,21.75
    8,2027-01-07T00:00:00Z,40

Rejected batches go to standard error:

    rejected 0003.hub: the ranges of sensors 7 and 8 overlap
    rejected 0004.hub: its base time, 2027-01-06T23:50:00Z, is before hub 1's previous batch (2027-01-07T00:00:00Z); see 0001.hub

A reason that depends on an earlier batch names its file: the hub's previous batch, or the one that
first put a sample in its series.

It exits with 0 if every batch was accepted, 1 if any was rejected, 2 for a wrong argument or a
folder that can't be read, and 3 if output was lost. If the reader of the series goes away, as with
`| head`, it ends quietly with 141. Keep the folder main.foreign beside the program, or it exits
with 2. If the Go code crashes or gives an impossible answer, the command says so and exits with
101, and prints no series and no rejections.

Batches are taken in order of file name, byte by byte, so **names have to sort in upload order**: pad
numbers with zeros. The series are held in memory. A month of samples from 500 sensors, one a
minute, takes about 4 seconds and 220 MB.

## A batch
Numbers are unsigned and big-endian, and their sizes here are in bytes.

| Part | Fields |
|-|-|
| Prefix | `HUBB`, version (2, always 1), number of sensors (2), hub (4), base time (4, seconds since 1970 in UTC) |
| For each sensor | sensor (4), offset (4, bytes into the payload), count (2), interval (2, seconds) |
| Payload | IEEE 754 16-bit floats. A sensor's sample *i*, from 0, was taken at base + *i* × interval |

A batch is rejected whole if:
- it can't be read, it changes while it's being read, or its header can't be decoded
- a count is zero, a range runs past the payload, or two ranges overlap
- its payload has 12 or more bytes after the range that ends last, whatever they hold
- its base time is before that of the same hub's last accepted batch
- it would give a sensor two samples for one time, by listing it twice, by an interval of zero, or
  by repeating a time that's already in its series

Up to 11 bytes after the last range are padding, and gaps of any size may come before and between
the ranges. So a batch is rejected if another was appended to it, or if its number of sensors was
damaged. But a batch has no checksum, and **other damage, as to a sample or a sensor id, can pass
unnoticed.**

## What's proved
For any file, even one that changes while it's read: it gives samples only if its size and
modification time were the same before its first read as after its last. So a batch's header and
samples come from one version of its file, as far as those two can tell. They miss a rewrite that
keeps the size and either puts the time back or falls within one tick of the disk's clock.

For any folder whose files don't change while they're read, and whatever the Go module answers:
- Each entry that the folder's listing gives is merged whole, or changes nothing and is listed once.
  The entries are taken in order of name, byte by byte.
- The Go module is asked once about each file that was read, and is sent that file's whole header.
- However large a file is, no read asks for more than the longest header, which is 786 KB.
- A batch that was read and decoded is rejected exactly when its counts, ranges, padding, base time
  or sample times break the rules above.
- A header and payload that pass those checks fail them if the payload grows by 16 bytes or more, as
  with a second batch, or if entries move from the header's end to the payload or back, as with a
  wrong number of sensors.
- The reason for a rejection is true of that file, with the sensors, sizes and times that it names.
  If the file couldn't be read or decoded, it's the reason that the system or the Go module gave.
- Each accepted sample has the bits that its range holds and the time that the header gives it. It
  goes into its own sensor's series and no other, and no later batch removes or changes it.
- After the heading, the output has one row for each accepted sample and nothing else, by sensor and
  then in strictly increasing time.
- The command exits with 2 if the folder can't be listed, and 3 if a write of the series or of a
  rejection fails. Otherwise it exits with 1 if it rejected a batch, and 0 if it didn't.

The proofs start from what the system and the Go module answer, and end where text is handed to
standard output and standard error. They're about runs that finish, and don't rule out a panic or
running out of memory.

**Checked on every call:** that the Go module's answer fits its types, and that its payload starts
just past the entries that it returned, and within the file. If not, the command stops.

**Only tested:**
- That the Go module reads a header correctly. It's compared with a plain reading, on sound and
  damaged headers.
- That a whole file is rejected with a batch appended or its number of sensors changed, since that
  depends on how the Go module reads it.
- How a row and a rejection are put into words. The whole command, with its reasons, is compared with
  a plain model, and every 16-bit float with Python's reading of it.
- That no more of a file is read than its first 786 KB and its sensors' ranges.
- That a change, or a range that can't be read, is the reason given even if bytes follow the last
  range.
- Wrong arguments, links and pipes in the folder, a full disk, and a reader that goes away.
- How the command stops when the Go code goes wrong. test/faulty_decoder.py builds a faulty copy.
