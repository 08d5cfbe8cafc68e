// hubmerge FOLDER
//
// Prints the samples of a folder's batches as one series for each sensor, and lists the rejected
// batches on standard error.
import cli
import io
import system
import ./batch { Batch }
import ./csv_output
import ./merge { Merged }

// Merges a folder of hub batches into one time series for each sensor.
data Options { folder: cli.File }

Options is cli.Cli { folder as "FOLDER" }

data Rejection { name: Text, reason: Text }
data Outcome { merged: Merged, rejections: List<Rejection> }

fn merge_folder(path: Path) -> Outcome {
  folder = io.Folder.open_to_read(path)
  var merged = Merged.new(), rejections = List<Rejection>()

  // This order decides which batch is a hub's previous one. The listing's own order differs from it
  // where a name isn't UTF-8.
  for name in folder.list_names().sorted_by(name => system.raw_name_bytes(name)) {
    merged.add(Batch.decode(folder.read(name))) catch failure {
      reason = match failure {
        io.Error(error) => "it can't be read: {error.reason}"
        else => "{failure}"
      }

      rejections.push(Rejection { name, reason })
    }
  }

  Outcome { merged, rejections }
}

fn main() -> u8 {
  options = cli.read<Options>("hubmerge") catch e { return cli.report(e) }
  outcome = merge_folder(options.folder.path()) catch e { return io.report(2, "hubmerge: {e}") }
  for rejection in outcome.rejections {
    Log.line("rejected {rejection.name}: {system.unquoted_line(rejection.reason)}")
  }

  io.with_stdout(add => csv_output.write(outcome.merged, add)) catch e {
    return io.report(3, "hubmerge: the output is incomplete: {e}")
  }

  if outcome.rejections.is_empty() { 0 } else { 1 }
}
