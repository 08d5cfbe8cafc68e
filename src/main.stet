// hubmerge FOLDER
//
// Prints the samples of a folder's batches as one series for each sensor, and lists the rejected
// batches on standard error.
import cli
import io
import system
import ./csv_output
import ./folder { merge_folder }

// Merges a folder of hub batches into one time series for each sensor.
data Options { folder: cli.File }

Options is cli.Cli { folder as "FOLDER" }

fn main() -> u8 {
  options = cli.read<Options>("hubmerge") catch e { return cli.report(e) }
  outcome = merge_folder(options.folder.path()) catch e { return io.report(2, "hubmerge: {e}") }
  for rejection in outcome.rejections {
    Log.line("rejected {rejection.name}: {system.unquoted_line(rejection.reason.text())}")
  }

  _ = csv_output.print(outcome.merged) catch e {
    return io.report(3, "hubmerge: the output is incomplete: {e}")
  }

  if outcome.rejections.is_empty() { 0 } else { 1 }
}
