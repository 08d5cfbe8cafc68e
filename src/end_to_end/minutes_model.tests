// A plain model of --minutes, which works on the text that's printed without it.
import server/scenarios { CommandResult, run_command }
import ../fixtures { at, encode_runs }
import ../main { heading, with_batches }
import ./model_parts { Few, Several }

// Trims the seconds off each row, as one would by hand, unless the sensor already has a row at that
// minute.
fn model_minutes(stdout: Str) -> Text {
  var trimmed = copy heading, taken = Set<Text>()
  for line in stdout.lines()[1..] {
    (exact, some(value)) = line.cut_last(',') else panic("a row has commas")
    whole = exact.cut_last(':').0 + ":00Z"
    trimmed += "{if taken.has(whole) { exact } else { whole[..] }},{value}\n"
    taken.add(whole)
  }

  trimmed
}

// These times are 20 seconds apart, give or take one, so they often meet or share a minute.
data Timing { hub: Few, sensor: Few, start: Several, shift: Few, extra_samples: Few, gap: Several }

fn Timing.bytes(self) -> List<u8> {
  base = at("23:58:59", day: "2027-01-08") + 20 * u32(@start) + @shift
  values = List.filled_by(@extra_samples + 1, i => F32(20 + i))
  encode_runs(@hub, base, [(@sensor, values)], interval: 20 * u16(@gap))
}

test "--minutes changes only the printed times, as a plain model says" (
  timings: List<Timing>,
  resends: Bool,
) with scenarios {
  files = List.filled_by(timings.size, number => (number.zero_pad(6), timings[number].bytes()))
  command = if resends { "--resends in" } else { "in" }
  with_batches(files, () => {
    exact = run_command(command)
    expect run_command("--minutes {command}")
      == CommandResult { ..exact, stdout: model_minutes(exact.stdout) }
  })
}
