// hubmerge FOLDER
//
// Prints the samples of a folder's batches as one series for each sensor, and lists the rejected
// batches on standard error.
import cli
import io
import unix { Stderr }
import ./csv_output
import ./folder { Rejection, merge_folder }
import ./merge { Merged }

// Merges a folder of hub batches into one time series for each sensor.
data Options { folder: cli.File }

Options is cli.Cli { folder as "FOLDER" }

fn main() -> u8 {
  // The folder that the command line names is merged, once.
  claim merge_folder called or cli.read<Options> failed _
  claim merge_folder.calls.size <= 1
  claim before merge_folder(path) {
    any cli.read<Options>(_) returned options { path == options.folder.path() }
  }

  // A folder that can't be read, and lost output, each have their own exit code.
  claim if merge_folder failed _ { result == 2 }
  claim if csv_output.print failed _ { result == 3 }

  // Otherwise the series are printed, and nothing else. Exit codes 0 and 1 also mean that standard
  // error took the line of every rejection, and nothing else.
  claim cli.read<Options> failed _
    or merge_folder failed _
    or csv_output.print failed _
    or any merge_folder(_) returned outcome {
      has_printed(outcome.merged)
        and if Stderr.write returned :failed(_) {
          result == 3
        } else {
          result == (if outcome.rejections.is_empty() { 0 } else { 1 })
            and has_listed(outcome.rejections)
        }
    }

  options = cli.read<Options>("hubmerge") catch e { return cli.report(e) }
  outcome = merge_folder(options.folder.path()) catch e { return io.report(2, "hubmerge: {e}") }
  is_listed = list_rejections(outcome.rejections)
  _ = csv_output.print(outcome.merged) catch e {
    return io.report(3, "hubmerge: the output is incomplete: {e}")
  }

  if not is_listed { return 3 }
  if outcome.rejections.is_empty() { 0 } else { 1 }
}

spec fn has_printed(merged: Merged) -> Bool {
  any csv_output.print(_) returned rows {
    io.printed() == csv_output.csv(rows) and csv_output.are_rows_of(rows, merged)
  }
}

spec fn has_listed(rejections: [Rejection]) -> Bool {
  Log.line never called
    and Stderr.write.calls.size == rejections.size
    and every at, rejection in rejections {
      Stderr.write.calls[at].args.bytes == rejection_line(rejection).bytes + ['\n']
    }
}

// Returns false if a line was lost, which Log.line wouldn't tell.
fn list_rejections(rejections: [Rejection]) -> Bool {
  claim result == not Stderr.write returned :failed(_)
  claim if result { has_listed(rejections) }

  for rejection in rejections {
    if Stderr.write(concat([rejection_line(rejection), "\n"])) is :failed(_) { return false }
  }

  true
}

fn rejection_line(rejection: Rejection) -> LogLine {
  "rejected {rejection.name}: {rejection.reason}"
}
