// Pulls each sensor's samples out of a batch's payload.
import half { F16 }
import io
import system { FsError }
import ./decoder { Decoder, Entry, Header, Undecodable }
import ./layout

// Seconds since 1970. A u32 base, plus a u16 count of u16 intervals, can't pass this limit.
pub type Time = Int where 0 <= it < 1 << 33
pub data Sample { time: Time, value: F16 }

// The samples that one batch has for one sensor.
pub type Run { pub readonly sensor: u32, pub readonly samples: List<Sample> }
  claim every i in 0..@samples.size {
    every j in 0..i { @samples[j].time < @samples[i].time }
  }

// A batch whose header is sound, as layout.stet defines that.
pub type Batch { pub readonly hub: u32, pub readonly base: u32, pub readonly runs: List<Run> }
  claim @runs.all_distinct(run => run.sensor)

pub fn Batch.sample_count(self) -> Int { @runs.sum(run => run.samples.size) }

// A file may be larger than memory, so this reads only its header and then its sensors' ranges.
pub fn Batch.read(file: io.File) -> Batch {
  // The Go decoder is asked once, about this file, and its failure is passed on as it is.
  claim Decoder.decode.calls.size <= 1 and (Decoder.decode called or fails io.Error)
  claim before Decoder.decode(sent) {
    every contents: List<u8> {
      if io.holds(file.name, contents) { has_whole_header(sent, contents) }
    }
  }

  claim every Decoder.decode(_) failed problem { fails Undecodable(found) and found == problem }

  // However it ends, the result or the reason is true of this file.
  claim every contents: List<u8> {
    if succeeds and io.holds(file.name, contents) { decodes_to(contents, result) }
  }

  claim every contents: List<u8> {
    if fails Undecodable(problem) and io.holds(file.name, contents) {
      is_undecodable(contents, problem)
    }
  }

  claim every contents: List<u8> {
    if fails layout.Fault(fault) and io.holds(file.name, contents) { has_fault(contents, fault) }
  }

  claim if fails io.Error(error) { is_unreadable(file.name, error.reason) }

  // Whether or not the file changes, a batch comes from one version of it. Every read is between
  // two looks at the file, and all the looks found the same size and modification time.
  claim never uses files except [io.File.stat, io.File.size, io.File.read_exact]
  claim before io.File.size(_) { io.File.stat returned _ }
  claim before io.File.read_exact(_, _, _) { io.File.stat returned _ }
  claim if succeeds {
    (after io.File.size(_) returned _ { io.File.stat returned _ })
      and (after io.File.read_exact(_, _, _) returned _ { io.File.stat returned _ })
      and looks_agree()
  }

  stat = file.stat()
  size = file.size()
  header = Decoder.decode(read_part(file, 0, min(size, decoder.max_header_size)))
  payload_size = size - header.payload_start
  layout.check_possible(header.entries, payload_size)

  var runs = List<Run>()
  for done, entry in header.entries {
    invariant runs.size == done
      and every i in 0..done { runs[i].sensor == header.entries[i].sensor }
    invariant every contents: List<u8> {
      if io.holds(file.name, contents) {
        contents.size == size and every i in 0..done {
          is_run_of(runs[i], header.entries[i], header.base, contents[header.payload_start..])
        }
      }
    }

    range = read_part(file, header.payload_start + entry.offset, layout.sample_size * entry.count)
    runs.push(decode_run(entry, header.base, range))
  }

  // A change between the reads could have paired this header with another batch's payload.
  if file.stat() != stat { fail file.error(:changed) }

  // This comes last, so that a file which can't be read, or has changed, is rejected for that.
  layout.check_no_gap(header.entries, payload_size)
  Batch { hub: header.hub, base: header.base, runs }
}

// The part was within the file when its size was taken.
fn read_part(file: io.File, at: Int, size: Int) -> List<u8> {
  file.read_exact(at, size) else fail file.error(:changed)
}

// The system gave this reason, or else the file really changed.
pub spec fn is_unreadable(name: Str, reason: FsError) -> Bool {
  (any io.File.stat(file) failed error { file.name == name and error.reason == reason })
    or (any io.File.size(file) failed error { file.name == name and error.reason == reason })
    or (any io.File.read_exact(file, _, _) failed error {
      file.name == name and error.reason == reason
    })
    or (reason == :changed and has_changed(name))
}

// Two looks at the file differed, or no contents would agree with all that was read.
spec fn has_changed(name: Str) -> Bool {
  (any io.File.stat(file) returned first {
    any io.File.stat(same) returned second {
      file.name == name and same.name == name and first != second
    }
  }) or every contents: List<u8> { not io.holds(name, contents) }
}

spec fn looks_agree() -> Bool {
  every io.File.stat(_) returned first {
    every io.File.stat(_) returned second {
      first.size == second.size and first.modified == second.modified
    }
  }
}

// These three say what follows from an answer that the Go decoder gave about this file.
pub spec fn decodes_to(file: [u8], batch: Batch) -> Bool {
  any Decoder.decode(sent) returned header {
    has_whole_header(sent, file)
      and header.payload_start <= file.size
      and layout.is_sound(header.entries, file.size - header.payload_start)
      and is_batch_of(batch, header, file[header.payload_start..])
  }
}

pub spec fn has_fault(file: [u8], fault: layout.Fault) -> Bool {
  any Decoder.decode(sent) returned header {
    has_whole_header(sent, file)
      and fault.is_true_of(header.entries, file.size - header.payload_start)
  }
}

pub spec fn is_undecodable(file: [u8], problem: Undecodable) -> Bool {
  any Decoder.decode(sent) failed found { has_whole_header(sent, file) and found == problem }
}

// The limit is the format's longest header. It's written out, to check decoder.max_header_size.
spec fn has_whole_header(sent: [u8], file: [u8]) -> Bool {
  sent.is_prefix_of(file) and sent.size >= min(file.size, 16 + 12 * 65_535)
}

spec fn is_batch_of(batch: Batch, header: Header, payload: [u8]) -> Bool {
  batch.hub == header.hub
    and batch.base == header.base
    and batch.runs.size == header.entries.size
    and every i in 0..batch.runs.size {
      is_run_of(batch.runs[i], header.entries[i], header.base, payload)
    }
}

spec fn is_run_of(run: Run, entry: Entry, base: Int, payload: [u8]) -> Bool {
  run.sensor == entry.sensor
    and run.samples.size == entry.count
    and layout.end_of(entry) <= payload.size
    and every i in 0..run.samples.size {
      run.samples[i].time == base + i * entry.interval
        and run.samples[i].value.bits()
          == 256 * payload[entry.offset + 2 * i] + payload[entry.offset + 2 * i + 1]
    }
}

fn decode_run(entry: Entry, base: u32, range: [u8]) -> Run {
  proved require range.size == 2 * entry.count and (entry.interval > 0 or entry.count == 1)
  claim is_run_of(result, Entry { ..entry, offset: 0 }, base, range)

  samples = List.filled_by(entry.count, i => {
    bits = range.be16(layout.sample_size * i) else panic("the range holds every sample")
    Sample { time: base + i * entry.interval, value: F16.from_bits(bits) }
  })

  Run { sensor: entry.sensor, samples }
}
