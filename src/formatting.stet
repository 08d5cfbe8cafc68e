// Writes times and values as text, for both the rows and the reasons.
import half { F16 }
import time
import ./batch { Time }

const negative_zero_bits: u16 = 0x8000

pub fn format_time(seconds: Time) -> Text { time.Timestamp.of(Moment.from_seconds(seconds)).text() }

// A float's own text drops the sign of a zero.
pub fn format_value(value: F16) -> Text {
  if value.bits() == negative_zero_bits { "-0" } else { "{value}" }
}

expect format_value(F16.from_bits(0x8000)) == "-0"
expect format_value(F16.from_bits(0)) == "0"
