# hubmerge
A building's sensor hubs upload their readings in files called batches. hubmerge reads a folder of
those, and prints one time series for each sensor as CSV. A batch that's damaged or out of order
gives no samples, and is reported with the reason.

The command is written in Stet. It has the Go module in hubheader/ decode each batch's header, in a
sandbox, and then checks the header and reads the samples itself.

## Running it
You need Stet, Go 1.23 or later and a C compiler to build it, and Python to write the four example
batches. Run these from the project's top folder:

    stet build -o tmp/hubmerge
    python3 demo/batches.py tmp/batches
    tmp/hubmerge tmp/batches

The last command prints this:

    rejected 0003.hub: the ranges of sensors 7 and 8 overlap
    rejected 0004.hub: its base time, 2027-01-06T23:50:00Z, is before hub 1's previous batch (2027-01-07T00:00:00Z); see 0001.hub
    shared sensor 7: hub 1 in 0001.hub, hub 2 in 0002.hub
    sensor,time,value
    7,2027-01-07T00:00:00Z,21.5
    7,2027-01-07T00:00:30Z,21.625
    7,2027-01-07T00:01:00Z,21.75
    8,2027-01-07T00:00:00Z,40

It exits with 1, because it rejected two batches. The first three lines go to standard error. The
rest go to standard output, by sensor and then by time, so `> series.csv` saves just the series.

The program needs the folder of Go code that's built beside it, and finds it by its own name. The
build above writes hubmerge.foreign, and a plain `stet build` writes tmp/main and tmp/main.foreign.
**If you rename the program, rename main.foreign or hubmerge.foreign to match.**

| Exit code | Meaning |
|-|-|
| 0 | No batch was rejected. |
| 1 | Some batch was rejected. |
| 2 | An argument is wrong, the folder can't be read, or the .foreign folder is missing. |
| 3 | Some output was lost. |
| 101 | The Go code crashed or gave an impossible answer. The command says so, and prints no series and no rejections. |
| 141 | The reader of the series went away, as with `head`. The command ends quietly. |

The series are held in memory. A month of samples from 500 sensors, one a minute, takes about 4
seconds and 220 MB, whatever the options.

## Naming the batches
Batches are taken in order of file name, byte by byte, so **names have to sort in upload order.**
Pad numbers with zeros.

**Upload a batch under a name that begins with a dot, and rename it when it's complete,** rather
than rewriting a file in place. An entry with such a name is rejected unread, whatever it is or
holds, so it can't get in another batch's way. It counts toward the exit code and any total, like
any rejection. The folder's own name may begin with a dot.

## Which batches are rejected
A batch has these parts. Its numbers are unsigned and big-endian, and their sizes here are in bytes.
A sensor's *range* is the part of the payload that holds its samples.

| Part | Fields |
|-|-|
| Prefix | `HUBB`, version (2, always 1), number of sensors (2), hub (4), base time (4, seconds since 1970 in UTC) |
| For each sensor | sensor (4), offset (4, bytes into the payload), count (2), interval (2, seconds) |
| Payload | IEEE 754 16-bit floats. A sensor's sample *i*, from 0, was taken at base + *i* × interval |

Without `--resends`, a batch is rejected whole if:
- its name begins with a dot
- it can't be read, it changes while it's being read, or its header can't be decoded
- it lists no sensors, a count is zero, a range runs past the payload, or two ranges overlap
- its payload has a *gap*: 12 or more unused bytes in a row, whatever they hold, before its first
  range, between two, or after the one that ends last
- its base time is before that of the same hub's last accepted batch
- it would give a sensor two samples for one time, by listing it twice, by an interval of zero, or
  by sending a time that's already in its series

A reason that depends on an earlier batch ends with `see` and that batch's file. It's the hub's last
accepted batch, or the one that first put the sample in its series.

Up to 11 unused bytes in a row are padding, wherever they are, and separate runs aren't added
together. A batch has a *fault of its own* if it would be rejected even alone in its folder, and is
otherwise *sound*. Thanks to the rule on gaps, a sound batch is rejected if another is appended to
it, if only its number of sensors is changed, or if one count is lowered by six or more.

But a batch has no checksum, and the command doesn't guess, so **other damage can pass unnoticed:**
- A count that's lowered by five or fewer can pass, and those samples are then lost.
- A payload of zeros can pass, and is printed as samples of 0.
- A damaged sample or sensor id can pass, and is printed as it stands.
- A damaged interval or base time can misdate samples, and get later sound batches rejected. A batch
  that's dated far in the future shuts out its hub's later ones until its file is removed.
- If a batch was cut short, whatever is appended to it can pass for its samples.

## Sensors that hubs share
Sensor ids are building-wide, since a hub may be replaced, so two hubs that list sensor 7 feed one
series. In case that's a mistake, each such sensor gets one "shared" line, as in the example. These
follow the rejected and repeated batches, in order of id.

The line names the first accepted batch that lists the sensor, and the first from another hub that
does, even if that sensor's samples in it were all resent. Rejected and repeated batches don't
count. These lines come under every option, and don't make the exit code 1.

## Times on the whole minute
Hubs sample at different seconds. To line their sensors up, `tmp/hubmerge --minutes FOLDER` prints
times rounded down to the whole minute, so 03:27:17 and 03:27:43 both become 03:27:00.

A series can't have the same time twice, and no sample is left out. So **if a sensor has several
samples in one minute, only the earliest is rounded,** whichever batch sent it. The others keep
their exact times, as sensor 7's sample at 00:00:30 does in the example. Each minute in which a
sensor has a sample gets exactly one row on the whole minute, and a minute with none gets no row.

Batches are still judged by their exact times, and reasons still give those. The option changes
neither standard error nor the exit code, and it works together with `--resends`.

## Hubs that resend samples
A resent sample normally rejects its whole batch. With `--resends` it's counted once, and the rest
of its batch is kept:

    python3 demo/batches.py tmp/resent
    cp tmp/resent/0001.hub tmp/resent/0005.hub
    tmp/hubmerge --resends tmp/resent

This prints the same series as the first example, and exits with 1. Its standard error is:

    rejected 0003.hub: the ranges of sensors 7 and 8 overlap
    rejected 0004.hub: its base time, 2027-01-06T23:50:00Z, is before hub 1's previous batch (2027-01-07T00:00:00Z); see 0001.hub
    repeated 0005.hub: 3 resent
    shared sensor 7: hub 1 in 0001.hub, hub 2 in 0002.hub
    total: 2 accepted, 1 repeated, 2 rejected; 4 new, 3 resent

The total comes last. Its first three numbers count the folder's entries, and the other two count
the samples of accepted and repeated batches. A folder that can't be read has no total.

A sample is *resent* if its sensor's series already has that time with the same 16 bits, from
whichever hub. It *differs* if the series has that time with other bits, as with 0 and -0. Otherwise
it's *new*. So **a resend whose times are shifted, even by a second, counts as new,** and is printed
beside the first.

A batch with a fault of its own is still rejected. Any other takes the first of these that applies:
1. All its samples are resent. It's *repeated*: it's reported, changes nothing, and doesn't make
   the exit code 1.
2. Its base time is before its hub's previous batch. It's rejected whole.
3. A sample differs. It's rejected whole, with a reason such as
   `sensor 7 has 25 at 2027-01-07T03:28:00Z, but its series has 21.5; see 1.hub`.
4. It's accepted, and its new samples are merged.

## What's proved
The proofs take the Go module's and the system's answers as given, and don't rule out a panic or
running out of memory. They cover what goes into each line, but not how it's written as text.

For any folder whose files don't change while they're read, and output that can be written:
- Each entry, in name order, is accepted, repeated or rejected just as the rules above say, and any
  reason is true. A dot name is never opened.
- Each sample of a batch that isn't rejected has exactly one row, in its own series, with its own
  bits. There are no other rows, and each series' printed times strictly increase.
- Times are exact, except where `--minutes` rounds them as described.
- The reported batches, the shared sensors and the total are right. So is the exit code, from 0 to
  3, if the command starts and its arguments are valid.
- A sound batch is rejected after any of the three kinds of damage that the rule on gaps catches.
- With `--resends`, a later copy of a batch changes neither the series nor the exit code, so long as
  neither name begins with a dot.

Even if a file changes, it gives samples only if its size and modification time were the same before
and after it was read. That can miss a rewrite that keeps the size: one that's paused halfway, uses
a memory mapping, puts the time back, or falls within one tick of the disk's clock. Old and new
bytes may then be mixed.

One thing is **checked on every call:** that the Go module's answer fits its types, and that its
payload starts just past its entries and within the file. If not, the command stops.

## What's only tested
- The Go module reads headers correctly, and reads them alike in a copy or a damaged file. The
  proofs about copies and damage rely on that.
- Rows, reasons, dates, values and quoted names are written correctly.
- Two runs, with and without `--minutes`, report the same lines and exit alike.
- No more of a file is read than its first 786 KB and its sensors' ranges.
- A file that changes or can't be read is rejected for that, even if it also has a gap.
- Wrong arguments, links, pipes, a full disk, a reader that goes away (141) and faults in the Go
  code are handled.

The tests in src/end_to_end/ run the whole command, and compare it with three plain models. The
scripts in test/ run the built program, on the largest inputs and every 16-bit float. To check
everything, run `stet prove --thorough` and then `stet test --thorough --scripts`.
