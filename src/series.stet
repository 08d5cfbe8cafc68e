// One sensor's samples, in order of time.
import half { F16 }
import sorted { SortedMap }
import ./batch { Run, Sample, Time }

// This isn't a list, since a run from a second hub can fall anywhere among the earlier samples.
pub type Series { values: SortedMap<Time, F16> }
  claim @values.is_valid()

pub spec fn Series.value_at(self, time: Time) -> F16? { @values.value_of(time) }

pub fn Series.new() -> Series {
  claim every time: Time { result.value_at(time) is none }

  Series { values: SortedMap.new() }
}

// Returns the time of the first of the run's samples that the series has no room for.
pub fn Series.first_clash(self, run: Run) -> Time? {
  claim (result is none) == every sample in run.samples { @value_at(sample.time) is none }
  claim if result is some(time) {
    @value_at(time) is not none and any sample in run.samples { sample.time == time }
  }

  run.samples.first_where(sample => @values.has(sample.time))?.time
}

pub fn Series.add(edit self, run: Run) {
  claim every sample in run.samples { identical(@value_at(sample.time), some(sample.value)) }
  claim every time: Time {
    identical(@value_at(time), (old self).value_at(time))
      or any sample in run.samples { sample.time == time }
  }

  for sample in run.samples { _ = @values.put(sample.time, sample.value) }
}

pub fn Series.samples(self) -> List<Sample> {
  claim every i in 1..result.size { result[i - 1].time < result[i].time }
  claim every sample in result { identical(@value_at(sample.time), some(sample.value)) }
  claim every time: Time {
    @value_at(time) is none or any sample in result { sample.time == time }
  }

  @values.iter().map((time, value) => Sample { time, value })
}
