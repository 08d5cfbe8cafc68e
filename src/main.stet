// hubmerge [--resends] [--minutes] FOLDER
//
// Prints the samples of a folder's batches as one series for each sensor, and reports the rejected
// and repeated batches, and the sensors that hubs share, on standard error.
import cli
import io
import unix { Stderr }
import ./csv_output
import ./folder { Notice, Outcome, Total, merge_folder }
import ./merge { Merged }
import ./sharing { Shared, are_shared_in }

// Merges a folder of hub batches into one time series for each sensor.
data Options {
  folder: cli.File,
  resends: Bool,  // count a resent sample once, and keep the rest of its batch
  minutes: Bool,  // round times down to the minute, but only a sensor's first in each minute
}

Options is cli.Cli { folder as "FOLDER" }

fn main() -> u8 {
  // The folder that the command line names is merged, once.
  claim merge_folder called or cli.read<Options> failed _
  claim merge_folder.calls.size <= 1
  claim before merge_folder(path, allows_resends) {
    any cli.read<Options>(_) returned options {
      path == options.folder.path() and allows_resends == options.resends
    }
  }

  claim before csv_output.print(_, in_minutes) {
    any cli.read<Options>(_) returned options { in_minutes == options.minutes }
  }

  // A folder that can't be read, and lost output, each have their own exit code.
  claim if merge_folder failed _ { result == 2 }
  claim if csv_output.print failed _ { result == 3 }

  // Otherwise the series are printed, and nothing else. Exit codes 0 and 1 also mean that standard
  // error took the line of every notice, then of every shared sensor, then any total, and nothing
  // else.
  claim cli.read<Options> failed _
    or merge_folder failed _
    or csv_output.print failed _
    or any merge_folder(_, allows_resends) returned outcome {
      has_printed(outcome.merged)
        and if Stderr.write returned :failed(_) {
          result == 3
        } else {
          result == (if outcome.notices.any(it => it is :rejected(_, _)) { 1 } else { 0 })
            and has_reported(outcome, allows_resends)
        }
    }

  options = cli.read<Options>("hubmerge") catch e { return cli.report(e) }
  outcome = merge_folder(options.folder.path(), options.resends) catch e {
    return io.report(2, "hubmerge: {e}")
  }

  is_reported = report(outcome, with_total: options.resends)
  _ = csv_output.print(outcome.merged, options.minutes) catch e {
    return io.report(3, "hubmerge: the output is incomplete: {e}")
  }

  if not is_reported { return 3 }
  if outcome.notices.any(it => it is :rejected(_, _)) { 1 } else { 0 }
}

spec fn has_printed(merged: Merged) -> Bool {
  any csv_output.print(_, in_minutes) returned rows {
    io.printed() == csv_output.csv(rows)
      and csv_output.are_rows_of(rows, merged)
      and csv_output.have_right_times(rows, merged, in_minutes)
      and csv_output.have_safe_times(rows)
      and rows.size == merged.size()
  }
}

spec fn has_reported(outcome: Outcome, with_total: Bool) -> Bool {
  Log.line never called
    and Stderr.write.calls.size >= outcome.notices.size
    and (every at, notice in outcome.notices { has_written(at, notice_line(notice)) })
    and any Merged.shared_sensors(_) returned found {
      are_shared_in(found, outcome.merged.accepted)
        and Stderr.write.calls.size == outcome.notices.size + found.size + Int(with_total)
        and (every at, it in found { has_written(outcome.notices.size + at, shared_line(it)) })
        and if with_total {
          any total: Total {
            outcome.has_total(total)
              and has_written(outcome.notices.size + found.size, total_line(total))
          }
        }
    }
}

spec fn has_written(at: Int, line: LogLine) -> Bool {
  Stderr.write.calls[at].args.bytes == line.bytes + ['\n']
}

// Writes the lines for standard error. Returns false if one was lost, which Log.line wouldn't tell.
fn report(outcome: Outcome, with_total: Bool) -> Bool {
  claim result == not Stderr.write returned :failed(_)
  claim if result { has_reported(outcome, with_total) }

  for notice in outcome.notices {
    if not write_line(notice_line(notice)) { return false }
  }

  found = outcome.merged.shared_sensors()
  for done, it in found {
    invariant Stderr.write.calls.size == outcome.notices.size + done
    invariant every at, notice in outcome.notices { has_written(at, notice_line(notice)) }
    invariant every i in 0..done { has_written(outcome.notices.size + i, shared_line(found[i])) }

    if not write_line(shared_line(it)) { return false }
  }

  not with_total or write_line(total_line(outcome.total()))
}

fn write_line(line: LogLine) -> Bool { Stderr.write(concat([line, "\n"])) is not :failed(_) }

fn notice_line(notice: Notice) -> LogLine {
  match notice {
    :repeated(name, resent) => "repeated {name}: {resent} resent"
    :rejected(name, reason) => "rejected {name}: {reason}"
  }
}

fn shared_line(it: Shared) -> LogLine {
  Shared { sensor, first, other } = it
  "shared sensor {sensor}: hub {first.hub} in {first.name}, hub {other.hub} in {other.name}"
}

fn total_line(total: Total) -> LogLine {
  Total { accepted, repeated, rejected, new, resent } = total
  "total: {accepted} accepted, {repeated} repeated, {rejected} rejected; {new} new, {resent} resent"
}
