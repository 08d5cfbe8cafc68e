import ./fixtures { encode_runs, read_back }

fn run_of(base: u32, interval: u16, values: [F32]) -> Run {
  read_back(encode_runs(1, base, [(7, copy values)], interval)).runs[0]
}

test "runs are interleaved by time, whatever order they come in" {
  var series = Series.new()
  series.add(run_of(110, 20, [2.0, 4.0]))
  series.add(run_of(100, 20, [1.0, 3.0, 5.0]))
  expect series.samples().map(sample => (Int(sample.time), sample.value.to_f32()))
    == [(100, 1.0), (110, 2.0), (120, 3.0), (130, 4.0), (140, 5.0)]
}

test "a run clashes only where a time is taken" {
  var series = Series.new()
  series.add(run_of(100, 20, [1.0, 2.0, 3.0]))
  expect series.first_clash(run_of(90, 20, [1.0, 2.0, 3.0])) is none
  expect series.first_clash(run_of(110, 15, [1.0, 2.0, 3.0])) == 140
}
