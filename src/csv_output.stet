// Writes the series as CSV, by sensor and then by time.
import ./batch { format_time }
import ./merge { Merged }

pub fn write<E>(merged: Merged, add: fn([u8]) fails E) {
  add("sensor,time,value\n")
  for sensor in merged.series.keys().sorted() {
    for sample in merged.series[sensor].samples() {
      add("{sensor},{format_time(sample.time)},{sample.value}\n")
    }
  }
}
