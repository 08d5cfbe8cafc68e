// One sensor's samples, in order of time, and the batch that each came from.
import half { F16 }
import sorted { SortedMap }
import ./batch { Run, Sample, Time }

const source_limit = 1 << 30  // A Time leaves this much of an Int free.

// A batch's position among the accepted ones.
pub type Source = Int where 0 <= it < source_limit

// What a series has at one time.
pub data Held { value: F16, source: Source }

// This isn't a list, since a run from a second hub can fall anywhere among the earlier samples.
pub type Series { values: SortedMap<Slot, F16> }
  claim @values.is_valid()

  // No time is there twice.
  claim every a in @values.entries() {
    every b in @values.entries() { time_of(a.key) != time_of(b.key) or a.key == b.key }
  }

// A sample's time and then its source, in one number. Keeping the source beside the value instead
// would take half as much memory again.
type Slot = Int where it >= 0

fn slot_of(time: Time, source: Source) -> Slot { time * source_limit + source }
fn time_of(slot: Slot) -> Time { slot / source_limit }
fn source_of(slot: Slot) -> Source { slot % source_limit }

pub spec fn Series.held_at(self, time: Time) -> Held? {
  entry = @values.entries().first_where(entry => time_of(entry.key) == time) else return none
  Held { value: entry.value, source: source_of(entry.key) }
}

pub spec fn Series.value_at(self, time: Time) -> F16? { @held_at(time)?.value }

pub fn Series.new() -> Series {
  claim every time: Time { result.held_at(time) is none }

  Series { values: SortedMap.new() }
}

pub fn Series.size(self) -> Int { @values.size }

pub fn Series.get(self, time: Time) -> Held? {
  claim identical(result, @held_at(time))

  // Most samples are later than all that came before, and need no search.
  if time > time_of((try @values.last()).key) { return none }

  var later = @values.iter().at_least(slot_of(time, 0))
  entry = try later.next()
  if time_of(entry.key) != time { return none }
  Held { value: entry.value, source: source_of(entry.key) }
}

// A time that's already taken keeps its value and its source.
pub fn Series.add(edit self, run: Run, source: Source) {
  claim every sample in run.samples {
    identical(
      @held_at(sample.time),
      some((old self).held_at(sample.time) else Held { value: sample.value, source }),
    )
  }

  claim every time: Time {
    identical(@held_at(time), (old self).held_at(time))
      or any sample in run.samples { sample.time == time }
  }

  for sample in run.samples { @add_sample(sample, source) }
}

fn Series.add_sample(edit self, sample: Sample, source: Source) {
  claim identical(
    @held_at(sample.time),
    some((old self).held_at(sample.time) else Held { value: sample.value, source }),
  )

  claim every time: Time {
    time == sample.time or identical(@held_at(time), (old self).held_at(time))
  }

  if @get(sample.time) is none { _ = @values.put(slot_of(sample.time, source), sample.value) }
}

pub fn Series.samples(self) -> List<Sample> {
  claim result.size == @size()
  claim every i in 1..result.size { result[i - 1].time < result[i].time }
  claim every sample in result { identical(@value_at(sample.time), some(sample.value)) }
  claim every time: Time {
    @value_at(time) is none or any sample in result { sample.time == time }
  }

  @values.iter().map((slot, value) => Sample { time: time_of(slot), value })
}
