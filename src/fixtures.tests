// Builds batch files for the tests, as a hub would.
import ./decoder { Entry }

pub fn entry(sensor: u32, offset: u32, count: u16, interval: u16 = 60) -> Entry {
  Entry { sensor, offset, count, interval }
}

pub fn encode(hub: u32, base: u32, entries: [Entry], payload: [u8]) -> List<u8> {
  var bytes = copy "HUBB".bytes
  bytes.put_be16(1)
  bytes.put_be16(u16(entries.size))
  bytes.put_be32(hub)
  bytes.put_be32(base)
  for listed in entries {
    bytes.put_be32(listed.sensor)
    bytes.put_be32(listed.offset)
    bytes.put_be16(listed.count)
    bytes.put_be16(listed.interval)
  }

  bytes.extend(payload)
  bytes
}
