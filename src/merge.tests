import ./fixtures { encode_runs, read_back }

// The samples are a minute apart.
fn batch_of(hub: u32, base: u32, runs: [(u32, List<F32>)]) -> Batch {
  read_back(encode_runs(hub, base, runs))
}

fn Merged.readings(self, sensor: u32) -> List<(Int, F32)> {
  found = @series.get(sensor) else return []
  found.samples().map(sample => (Int(sample.time), sample.value.to_f32()))
}

test "two hubs feed one sensor's series, and each has its own previous batch" {
  var merged = Merged.new(allows_resends: false)
  expect merged.add("a", batch_of(1, 130, [(7, [3.0]), (8, [9.0])])) == :accepted
  expect merged.add("b", batch_of(2, 100, [(7, [1.0, 2.0])])) == :accepted
  expect merged.readings(7) == [(100, 1.0), (130, 3.0), (160, 2.0)]
  expect merged.readings(8) == [(130, 9.0)]
}

test "a base time may equal the previous one, but not be before it" {
  var merged = Merged.new(allows_resends: false)
  expect merged.add("a", batch_of(1, 100, [(7, [1.0])])) == :accepted
  expect merged.add("b", batch_of(1, 100, [(8, [2.0])])) == :accepted
  expect merged.add("c", batch_of(1, 99, [(9, [3.0])])) fails :backward(1, 99, 100, "b")
  expect merged.series.keys() == [7, 8]
}

test "a clash on one sensor keeps the whole batch out" {
  var merged = Merged.new(allows_resends: false)
  expect merged.add("a", batch_of(1, 100, [(7, [1.0, 2.0])])) == :accepted
  expect merged.add("b", batch_of(1, 160, [(8, [3.0]), (7, [2.0, 4.0])])) fails :clash(7, 160, "a")
  expect merged.readings(7) == [(100, 1.0), (160, 2.0)] and merged.readings(8) == []
}

test "a rejected batch doesn't become the hub's previous one" {
  var merged = Merged.new(allows_resends: false)
  expect merged.add("a", batch_of(1, 100, [(7, [1.0, 2.0])])) == :accepted
  expect merged.add("b", batch_of(1, 50, [(8, [1.0])])) fails :backward(1, 50, 100, "a")
  expect merged.add("c", batch_of(1, 60, [(8, [1.0])])) fails :backward(1, 60, 100, "a")
  expect merged.add("d", batch_of(1, 160, [(7, [1.0])])) fails :clash(7, 160, "a")
  expect merged.add("e", batch_of(1, 130, [(8, [1.0])])) == :accepted
}

test "0 and -0 differ" {
  var merged = Merged.new(allows_resends: true)
  expect merged.add("a", batch_of(1, 100, [(7, [0.0])])) == :accepted
  expect merged.add("b", batch_of(1, 100, [(7, [-0.0])])) fails :differs(7, 100, 0x8000, 0, "a")
  expect "{Conflict.differs(7, 100, 0x8000, 0, "a")}"
    == "sensor 7 has -0 at 1970-01-01T00:01:40Z, but its series has 0; see a"
}

test "the sample that differs is the header's first sensor's, at its earliest time" {
  var merged = Merged.new(allows_resends: true)
  expect merged.add("a", batch_of(1, 100, [(7, [1.0]), (8, [1.0, 1.0, 1.0])])) == :accepted
  expect merged.add("b", batch_of(1, 100, [
    (9, [1.0]),
    (8, [1.0, 2.0, 2.0]),
    (7, [2.0]),
  ])) fails :differs(8, 160, 0x4000, 0x3c00, "a")
  expect merged.readings(9) == []
}

test "a batch is repeated before it's backward, and backward before it differs" {
  var merged = Merged.new(allows_resends: true)
  expect merged.add("a", batch_of(1, 100, [(7, [1.0])])) == :accepted
  expect merged.add("b", batch_of(1, 160, [(7, [2.0])])) == :accepted
  expect merged.add("c", batch_of(1, 100, [(7, [1.0, 2.0])])) == :repeated
  expect merged.add("d", batch_of(1, 100, [(7, [1.0, 3.0])])) fails :backward(1, 100, 160, "b")
}

test "a resend whose times are shifted is new" {
  var merged = Merged.new(allows_resends: true)
  expect merged.add("a", batch_of(1, 100, [(7, [1.0])])) == :accepted
  expect merged.add("b", batch_of(1, 101, [(7, [1.0])])) == :accepted
  expect merged.readings(7) == [(100, 1.0), (101, 1.0)]
}
