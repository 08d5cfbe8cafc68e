// Pulls each sensor's samples out of a batch's payload.
import half { F16 }
import time
import ./decoder { Decoder, Entry, Header, Undecodable }
import ./layout

// Seconds since 1970. A u32 base, plus a u16 count of u16 intervals, can't pass this limit.
pub type Time = Int where 0 <= it < 1 << 33
pub data Sample { time: Time, value: F16 }

pub fn format_time(seconds: Time) -> Text { time.Timestamp.of(Moment.from_seconds(seconds)).text() }

// The samples that one batch has for one sensor.
pub type Run { pub readonly sensor: u32, pub readonly samples: List<Sample> }
  claim @samples.all_distinct(sample => sample.time)

// A batch whose header has passed the layout check.
pub type Batch { pub readonly hub: u32, pub readonly base: u32, pub readonly runs: List<Run> }
  claim @runs.all_distinct(run => run.sensor)

pub fn Batch.decode(file: [u8]) -> Batch {
  // The Go decoder is asked once, about this file, and its refusal is passed on as it is.
  claim Decoder.decode.calls.size == 1
  claim before Decoder.decode(sent) { has_whole_header(sent, file) }
  claim every Decoder.decode(_) failed problem { fails Undecodable(found) and found == problem }

  claim every Decoder.decode(_) returned decoded {
    succeeds == layout.is_possible(decoded.entries, file.size - decoded.payload_start)
      and if succeeds { is_batch_of(result, decoded, file[decoded.payload_start..]) }
  }

  // However it ends, the result or the reason is true of this file.
  claim if succeeds { decodes_to(file, result) }
  claim if fails Undecodable(problem) { is_undecodable(file, problem) }
  claim if fails layout.Fault(fault) { has_fault(file, fault) }

  // The Go process gets a copy of its argument, so it isn't sent more than it could need.
  header = Decoder.decode(file.first_items(decoder.max_header_size))
  Batch.extract(header, file[header.payload_start..])
}

fn Batch.extract(header: Header, payload: [u8]) -> Batch {
  claim succeeds == layout.is_possible(header.entries, payload.size)
  claim if succeeds { is_batch_of(result, header, payload) }
  claim if fails fault { fault.is_true_of(header.entries, payload.size) }

  layout.check(header.entries, payload.size)
  runs = header.entries.map(entry => read_run(entry, header.base, payload))
  Batch { hub: header.hub, base: header.base, runs }
}

// These three say what follows from an answer that the Go decoder gave about this file.
pub spec fn decodes_to(file: [u8], batch: Batch) -> Bool {
  any Decoder.decode(sent) returned header {
    has_whole_header(sent, file)
      and header.payload_start <= file.size
      and layout.is_possible(header.entries, file.size - header.payload_start)
      and is_batch_of(batch, header, file[header.payload_start..])
  }
}

pub spec fn has_fault(file: [u8], fault: layout.Fault) -> Bool {
  any Decoder.decode(sent) returned header {
    has_whole_header(sent, file)
      and fault.is_true_of(header.entries, file.size - header.payload_start)
  }
}

pub spec fn is_undecodable(file: [u8], problem: Undecodable) -> Bool {
  any Decoder.decode(sent) failed found { has_whole_header(sent, file) and found == problem }
}

// The limit is the format's longest header. It's written out, to check decoder.max_header_size.
spec fn has_whole_header(sent: [u8], file: [u8]) -> Bool {
  sent.is_prefix_of(file) and sent.size >= min(file.size, 16 + 12 * 65_535)
}

spec fn is_batch_of(batch: Batch, header: Header, payload: [u8]) -> Bool {
  batch.hub == header.hub
    and batch.base == header.base
    and batch.runs.size == header.entries.size
    and every i in 0..batch.runs.size {
      is_run_of(batch.runs[i], header.entries[i], header.base, payload)
    }
}

spec fn is_run_of(run: Run, entry: Entry, base: Int, payload: [u8]) -> Bool {
  run.sensor == entry.sensor
    and run.samples.size == entry.count
    and entry.offset + 2 * entry.count <= payload.size
    and every i in 0..run.samples.size {
      run.samples[i].time == base + i * entry.interval
        and run.samples[i].value.bits()
          == 256 * payload[entry.offset + 2 * i] + payload[entry.offset + 2 * i + 1]
    }
}

fn read_run(entry: Entry, base: u32, payload: [u8]) -> Run {
  proved require layout.is_possible_alone(entry, payload.size)
  claim is_run_of(result, entry, base, payload)

  samples = List.filled_by(entry.count, i => {
    bits = payload.be16(entry.offset + layout.sample_size * i) else panic("the range was checked")
    Sample { time: base + i * entry.interval, value: F16.from_bits(bits) }
  })

  Run { sensor: entry.sensor, samples }
}
