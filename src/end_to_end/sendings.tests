// Draws folders of batches that often resend one another's samples. Their headers are possible, and
// most samples have the bits that their sensor and time call for.
import ../decoder { Entry }
import ../fixtures { encode, entry }
import ./model_parts { Few, Row, Several }

pub data Part { sensor: Few, extra_samples: Few, is_sparse: Bool, flipped: Several }
pub data Sending { hub: Few, base: Few, first: Part, second: Part, padding: Several }

pub fn Sending.is_damaged(self) -> Bool { @padding == 9 }

pub fn Sending.parts(self) -> List<Part> {
  if @first.sensor == @second.sensor { [@first] } else { [@first, @second] }
}

// They're in the header's order, and then by time.
pub fn Sending.rows(self, file: Str) -> List<Row> {
  @parts().flat_map(part => List.filled_by(part.extra_samples + 1, i => {
    time = @base + i * if part.is_sparse { 2 } else { 1 }
    bits = u16(0x3c00 + 16 * time + part.sensor + if 9 - part.flipped == i { 0x8000 } else { 0 })
    Row { sensor: part.sensor, time, bits, file }
  }))
}

pub fn Sending.bytes(self) -> List<u8> {
  var entries = List<Entry>(), payload = List<u8>()
  for part in @parts() {
    interval: u16 = if part.is_sparse { 2 } else { 1 }
    entries.push(entry(part.sensor, u32(payload.size), part.extra_samples + 1, interval))
    for row in @rows("") {
      if row.sensor == part.sensor { payload.put_be16(row.bits) }
    }
  }

  encode(@hub, @base, entries, payload + List.filled(@padding + 3, u8(0)))
}

pub fn files_of(sendings: [Sending]) -> List<(Text, List<u8>)> {
  List.filled_by(sendings.size, number => (number.zero_pad(6), sendings[number].bytes()))
}
