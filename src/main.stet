// hubmerge [--resends] FOLDER
//
// Prints the samples of a folder's batches as one series for each sensor, and lists the rejected
// and repeated batches on standard error.
import cli
import io
import unix { Stderr }
import ./csv_output
import ./folder { Notice, merge_folder }
import ./merge { Merged }

// Merges a folder of hub batches into one time series for each sensor.
data Options {
  folder: cli.File,
  resends: Bool,  // count a resent sample once, and keep the rest of its batch
}

Options is cli.Cli { folder as "FOLDER" }

fn main() -> u8 {
  // The folder that the command line names is merged, once.
  claim merge_folder called or cli.read<Options> failed _
  claim merge_folder.calls.size <= 1
  claim before merge_folder(path, allows_resends) {
    any cli.read<Options>(_) returned options {
      path == options.folder.path() and allows_resends == options.resends
    }
  }

  // A folder that can't be read, and lost output, each have their own exit code.
  claim if merge_folder failed _ { result == 2 }
  claim if csv_output.print failed _ { result == 3 }

  // Otherwise the series are printed, and nothing else. Exit codes 0 and 1 also mean that standard
  // error took the line of every notice, and nothing else.
  claim cli.read<Options> failed _
    or merge_folder failed _
    or csv_output.print failed _
    or any merge_folder(_, _) returned outcome {
      has_printed(outcome.merged)
        and if Stderr.write returned :failed(_) {
          result == 3
        } else {
          result == (if outcome.notices.any(it => it is :rejected(_, _)) { 1 } else { 0 })
            and has_listed(outcome.notices)
        }
    }

  options = cli.read<Options>("hubmerge") catch e { return cli.report(e) }
  outcome = merge_folder(options.folder.path(), options.resends) catch e {
    return io.report(2, "hubmerge: {e}")
  }

  is_listed = list(outcome.notices)
  _ = csv_output.print(outcome.merged) catch e {
    return io.report(3, "hubmerge: the output is incomplete: {e}")
  }

  if not is_listed { return 3 }
  if outcome.notices.any(it => it is :rejected(_, _)) { 1 } else { 0 }
}

spec fn has_printed(merged: Merged) -> Bool {
  any csv_output.print(_) returned rows {
    io.printed() == csv_output.csv(rows) and csv_output.are_rows_of(rows, merged)
  }
}

spec fn has_listed(notices: [Notice]) -> Bool {
  Log.line never called
    and Stderr.write.calls.size == notices.size
    and every at, notice in notices {
      Stderr.write.calls[at].args.bytes == notice_line(notice).bytes + ['\n']
    }
}

// Returns false if a line was lost, which Log.line wouldn't tell.
fn list(notices: [Notice]) -> Bool {
  claim result == not Stderr.write returned :failed(_)
  claim if result { has_listed(notices) }

  for notice in notices {
    if Stderr.write(concat([notice_line(notice), "\n"])) is :failed(_) { return false }
  }

  true
}

fn notice_line(notice: Notice) -> LogLine {
  match notice {
    :repeated(name, resent) => "repeated {name}: {resent} resent"
    :rejected(name, reason) => "rejected {name}: {reason}"
  }
}
