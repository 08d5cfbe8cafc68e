// Writes the series as CSV, by sensor and then by time.
import half { F16 }
import ./batch { format_time }
import ./merge { Merged }

pub fn write<E>(merged: Merged, add: fn([u8]) fails E) {
  add("sensor,time,value\n")
  for sensor in merged.series.keys().sorted() {
    for sample in merged.series[sensor].samples() {
      add("{sensor},{format_time(sample.time)},{format_value(sample.value)}\n")
    }
  }
}

const negative_zero_bits: u16 = 0x8000

// A float's own text drops the sign of a zero.
fn format_value(value: F16) -> Text {
  if value.bits() == negative_zero_bits { "-0" } else { "{value}" }
}

expect format_value(F16.from_bits(0x8000)) == "-0"
expect format_value(F16.from_bits(0)) == "0"
