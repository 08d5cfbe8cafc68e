// Asks the Go module in hubheader/ what a batch's header says. decoder.go answers the port.

const prefix_size = 16
const entry_size = 12
pub const max_header_size = prefix_size + entry_size * 0xffff

// Where one sensor's samples are, and how far apart in time.
pub data Entry {
  sensor: u32,
  offset: u32,  // in bytes, from the start of the payload
  count: u16,
  interval: u16,  // in seconds
}

pub data Header {
  hub: u32,
  base: u32,  // the time of each sensor's first sample, in seconds since 1970
  entries: List<Entry>,
  payload_start: Size,
}

pub type Undecodable = not_a_batch | truncated | unknown_version(u16)

Undecodable is Shown {
  fn text(self) -> Text {
    match self {
      :not_a_batch => "it isn't a hub batch"
      :truncated => "its header is cut short"
      :unknown_version(version) => "its format version, {version}, is unknown"
    }
  }
}

pub port Decoder {
  decode(batch: [u8]) readonly -> Header fails Undecodable
    // Every offset is measured from the payload's start, which is just past the last entry. No file
    // can break these, only a fault in the Go code.
    guarded claim if succeeds { result.payload_start <= batch.size }
    guarded claim if succeeds {
      result.payload_start == prefix_size + entry_size * result.entries.size
    }
}
