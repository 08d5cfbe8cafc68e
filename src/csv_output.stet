// Writes the series as CSV, by sensor and then by time.
import io
import ./batch { Sample, Time }
import ./formatting { format_time, format_value }
import ./merge { Merged }

const block_size = 64 * 1024

pub data Row { sensor: u32, sample: Sample, printed_time: Time }

// The rows are all of the series' samples and nothing else, by sensor and then by time.
pub spec fn are_rows_of(rows: [Row], merged: Merged) -> Bool {
  is_in_order(rows)
    and (every row in rows { is_in(row, merged) })
    and every sensor: u32, time: Time {
      merged.value_at(sensor, time) is none or has_row(rows, sensor, time)
    }
}

spec fn is_in_order(rows: [Row]) -> Bool {
  every i in 1..rows.size { is_before(rows[i - 1], rows[i].sensor, rows[i].sample.time) }
}

spec fn is_before(row: Row, sensor: u32, time: Time) -> Bool {
  row.sensor < sensor or (row.sensor == sensor and row.sample.time < time)
}

spec fn is_in(row: Row, merged: Merged) -> Bool {
  identical(merged.value_at(row.sensor, row.sample.time), some(row.sample.value))
}

spec fn has_row(rows: [Row], sensor: u32, time: Time) -> Bool {
  any row in rows { row.sensor == sensor and row.sample.time == time }
}

// A time is printed as it was taken, unless it's in minutes and is its sensor's first in a minute.
pub spec fn have_right_times(rows: [Row], merged: Merged, in_minutes: Bool) -> Bool {
  every row in rows { has_right_time(row, merged, in_minutes) }
}

spec fn has_right_time(row: Row, merged: Merged, in_minutes: Bool) -> Bool {
  taken = row.sample.time
  is_rounded = in_minutes and is_first_in_minute(row, merged)
  row.printed_time == if is_rounded { taken / 60 * 60 } else { taken }
}

spec fn is_first_in_minute(row: Row, merged: Merged) -> Bool {
  every time: Time {
    if time < row.sample.time and time / 60 == row.sample.time / 60 {
      merged.value_at(row.sensor, time) is none
    }
  }
}

// However times are rounded, no sample is printed as later than it was taken, or in another minute,
// and no series repeats a printed time or goes back.
pub spec fn have_safe_times(rows: [Row]) -> Bool {
  (every row in rows {
    row.printed_time <= row.sample.time and row.printed_time / 60 == row.sample.time / 60
  })
    and every i in 1..rows.size {
      rows[i - 1].sensor != rows[i].sensor or rows[i - 1].printed_time < rows[i].printed_time
    }
}

pub spec fn csv(rows: [Row]) -> [u8] {
  "sensor,time,value\n".bytes + rows.flat_map(row => line(row).bytes)
}

// Returns the rows that it printed, for its callers' claims.
pub fn print(merged: Merged, in_minutes: Bool) -> ProofOnly<List<Row>> {
  claim if succeeds { io.printed() == csv(result) and are_rows_of(result, merged) }
  claim if succeeds { result.size == merged.size() }
  claim if succeeds {
    have_right_times(result, merged, in_minutes) and have_safe_times(result)
  }

  claim fails == (io.with_stdout failed _)

  spec var rows: [Row] = []
  var pending = "sensor,time,value\n"
  sensors = merged.series.keys().sorted()
  for done, sensor in sensors {
    invariant io.printed() is some(out) and out + pending.bytes == csv(rows)
    invariant rows.size == sensors[..done].sum(it => merged.series.get(it)?.size() else 0)
    invariant is_in_order(rows) and every row in rows { is_in(row, merged) }
    invariant have_right_times(rows, merged, in_minutes) and have_safe_times(rows)
    invariant every row in rows { done > 0 and row.sensor <= sensors[done - 1] }
    invariant every i in 0..done {
      every time: Time {
        merged.value_at(sensors[i], time) is none or has_row(rows, sensors[i], time)
      }
    }

    spec earlier = rows
    samples = merged.series[sensor].samples()
    for at in 0..samples.size {
      invariant io.printed() is some(out) and out + pending.bytes == csv(rows)
      invariant rows.size == earlier.size + at
      invariant identical(
        rows,
        earlier + range_list(0, at).map(i => row_at(sensor, samples, i, in_minutes)),
      )
      invariant have_right_times(rows, merged, in_minutes)

      proof row_has_right_time(merged, sensor, samples, at, in_minutes)
      row = row_at(sensor, samples, at, in_minutes)
      spec rows = rows + [row]
      pending.add(line(row))
      if pending.size >= block_size {
        write(pending)
        pending.clear()
      }
    }
  }

  write(pending)
  proof_only(rows)
}

// Only a minute's first sample is rounded, since a series can't have the same time twice.
fn row_at(sensor: u32, samples: [Sample], at: Int, in_minutes: Bool) -> Row {
  sample = samples[at]
  minute = sample.time - sample.time % 60
  is_first = at == 0 or samples[at - 1].time < minute
  Row { sensor, sample, printed_time: if in_minutes and is_first { minute } else { sample.time } }
}

proof fn row_has_right_time(
  merged: Merged,
  sensor: u32,
  samples: [Sample],
  at: Int,
  in_minutes: Bool,
) {
  require 0 <= at < samples.size
  require every i in 1..samples.size { samples[i - 1].time < samples[i].time }
  require every sample in samples { merged.value_at(sensor, sample.time) is not none }
  require every time: Time {
    merged.value_at(sensor, time) is none or any sample in samples { sample.time == time }
  }

  claim has_right_time(row_at(sensor, samples, at, in_minutes), merged, in_minutes)
}

// Unlike Console.print, this fails as soon as output is lost. It's called for each block, and not
// once around the loop, since a proof can't follow the output through a loop in its closure.
fn write(block: Str) { io.with_stdout(add => add(block)) }

fn line(row: Row) -> Text {
  "{row.sensor},{format_time(row.printed_time)},{format_value(row.sample.value)}\n"
}
