// Builds batch files for the tests, as a hub would.
import half { F16 }
import io
import system { Disk, FakeDisk, Fs }
import time
import unix { FileControl, FileInfo }
import ./batch { Batch }
import ./decoder { Entry }

// A time in UTC, such as "03:27:17", as a header gives it.
pub fn at(clock: Str, day: Str = "2027-01-07") -> u32 {
  moment = time.parse("{day}T{clock}Z") else panic("a test's time is valid")
  u32(moment.seconds())
}

expect at("03:27:17") == 1_799_292_437

pub fn entry(sensor: u32, offset: u32, count: u16, interval: u16 = 60) -> Entry {
  Entry { sensor, offset, count, interval }
}

pub fn encode(hub: u32, base: u32, entries: [Entry], payload: [u8]) -> List<u8> {
  var bytes = copy "HUBB".bytes
  bytes.put_be16(1)
  bytes.put_be16(u16(entries.size))
  bytes.put_be32(hub)
  bytes.put_be32(base)
  for listed in entries {
    bytes.put_be32(listed.sensor)
    bytes.put_be32(listed.offset)
    bytes.put_be16(listed.count)
    bytes.put_be16(listed.interval)
  }

  bytes.extend(payload)
  bytes
}

// Packs each sensor's values into the payload, one sensor after another.
pub fn encode_runs(hub: u32, base: u32, runs: [(u32, List<F32>)], interval: u16 = 60) -> List<u8> {
  var entries = List<Entry>(), payload = List<u8>()
  for (sensor, values) in runs {
    entries.push(entry(sensor, u32(payload.size), u16(values.size), interval))
    for value in values { payload.put_be16(F16.from_f32(value).bits()) }
  }

  encode(hub, base, entries, payload)
}

// Reads a batch from a file that holds these bytes.
pub fn read_back(bytes: [u8]) -> Batch {
  var disk = FakeDisk.new()
  disk.files["batch"] = copy bytes
  with Fs, Disk, FileInfo, FileControl = take disk { Batch.read(io.open("batch")) }
}
