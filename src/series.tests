import ./fixtures { encode_runs, read_back }

fn run_of(base: u32, interval: u16, values: [F32]) -> Run {
  read_back(encode_runs(1, base, [(7, copy values)], interval)).runs[0]
}

test "runs are interleaved by time, whatever order they come in" {
  var series = Series.new()
  series.add(run_of(110, 20, [2.0, 4.0]), 0)
  series.add(run_of(100, 20, [1.0, 3.0, 5.0]), 1)
  expect series.samples().map(sample => (Int(sample.time), sample.value.to_f32()))
    == [(100, 1.0), (110, 2.0), (120, 3.0), (130, 4.0), (140, 5.0)]
}

fn Series.sources(self, times: [Time]) -> List<Source?> { times.map(time => @get(time)?.source) }

test "only a time that's taken has a sample, which keeps its first source" {
  var series = Series.new()
  series.add(run_of(100, 20, [1.0, 2.0, 3.0]), 5)
  expect series.sources([90, 110, 125, 130, 140, 141]) == [none, none, none, none, 5, none]

  series.add(run_of(110, 15, [4.0, 5.0, 6.0]), 6)
  expect series.sources([100, 110, 120, 125, 140]) == [5, 6, 5, 6, 5]
  expect series.get(140)?.value.to_f32() == 3.0
}

test "the last source doesn't spill into the next second" {
  var series = Series.new()
  series.add(run_of(0xffff_ffff, 2, [1.0, 2.0]), source_limit - 1)
  expect series.sources([0xffff_ffff, 0x1_0000_0000]) == [source_limit - 1, none]
}
