// A plain model of resent samples, with --resends and without.
import half { F16 }
import server/scenarios { CommandResult, run_command }
import ../main { with_batches }
import ./model_parts { Mention, Row, model_csv, model_shared, model_time }
import ./sendings { Sending, files_of }

fn find_row(rows: [Row], row: Row) -> Row? {
  rows.first_where(it => it.sensor == row.sensor and it.time == row.time)
}

fn model_rejection(sending: Sending, previous: (Text, u8)?, rows: [Row], resends: Bool) -> Text? {
  if sending.is_damaged() { return "its payload has 12 bytes after its last range" }
  if previous is some((name, base)) and sending.base < base {
    return "its base time, {model_time(sending.base)}, is before hub {sending.hub}'s previous "
      + "batch ({model_time(base)}); see {name}"
  }

  for row in sending.rows("") {
    first = find_row(rows, row) else continue
    time = model_time(row.time)
    if not resends {
      return "sensor {row.sensor} already has a sample at {time}; see {first.file}"
    }

    if first.bits != row.bits {
      return "sensor {row.sensor} has {F16.from_bits(row.bits)} at {time}, but its series has "
        + "{F16.from_bits(first.bits)}; see {first.file}"
    }
  }

  none
}

fn model_result(sendings: [Sending], resends: Bool) -> CommandResult {
  var rows = List<Row>(), previous = Map<u8, (Text, u8)>(), mentions = List<Mention>(), stderr = ""
  var accepted = 0, repeated = 0, rejected = 0, new = 0, resent = 0
  for number, sending in sendings {
    name = number.zero_pad(6)
    sent = sending.rows(name)
    matching = sent.count(row => find_row(rows, row)?.bits == row.bits)
    if resends and not sending.is_damaged() and matching == sent.size {
      stderr += "repeated {name}: {matching} resent\n"
      repeated += 1
      resent += matching
    } else if model_rejection(sending, previous.get(sending.hub), rows, resends) is some(reason) {
      stderr += "rejected {name}: {reason}\n"
      rejected += 1
    } else {
      added = sent.filter(row => find_row(rows, row) is none)
      rows += added
      previous[sending.hub] = (name, sending.base)
      mentions += sending.parts()
        .map(it => Mention { sensor: it.sensor, hub: sending.hub, file: name })
      accepted += 1
      new += added.size
      resent += matching
    }
  }

  stderr += model_shared(mentions)
  if resends {
    stderr += "total: {accepted} accepted, {repeated} repeated, {rejected} rejected; "
      + "{new} new, {resent} resent\n"
  }

  CommandResult { exit_code: if rejected > 0 { 1 } else { 0 }, stdout: model_csv(rows), stderr }
}

test "resends are treated as a plain model says, with the option and without" (
  sendings: List<Sending>,
) with scenarios {
  with_batches(files_of(sendings), () => {
    expect run_command("--resends in") == model_result(sendings, resends: true)
    expect run_command("in") == model_result(sendings, resends: false)
  })
}
