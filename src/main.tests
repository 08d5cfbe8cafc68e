// Runs the real main, with the real Go decoder, on a simulated machine. The tests that do so are in
// end_to_end/, which has a file for each rule and for each plain model.
import server/scenarios { CommandResult, run_command, write_file }

pub const heading = "sensor,time,value\n"

// Each file's name and bytes.
pub type Files = List<(Text, List<u8>)>

// Runs the scene on a machine whose folder `in` has these files.
pub fn with_batches(files: Files, scene: fn()) {
  scenarios.run(main, autostart: false, () => {
    scenarios.main_host().edit_disk(disk => { disk.folders["in"] = true })
    for (name, bytes) in files { write_file("in/{name}", bytes) }
    scene()
  })
}

// Runs the command once, on a folder of these files.
pub fn run_on(files: Files, options: Str = "") -> CommandResult {
  var outcome = CommandResult {}
  with_batches(files, () => { outcome = run_command("{options} in") })
  outcome
}

// A run that prints the heading and just these rows, and just these lines on standard error.
pub fn result_of(exit_code: Int, rows: [Str], stderr: [Str] = []) -> CommandResult {
  CommandResult { exit_code, stdout: heading + as_lines(rows), stderr: as_lines(stderr) }
}

fn as_lines(lines: [Str]) -> Text { lines.map(line => "{line}\n").join("") }
