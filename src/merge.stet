// Merges batches into one series for each sensor, and refuses those that conflict with earlier
// ones.
import half { F16 }
import ./batch { Batch, Run, Time, format_time }
import ./series { Held, Series, Source }

pub data Accepted { name: Text, batch: Batch }
data Previous { base: u32, source: Source }

pub type Merged {
  pub readonly series: Map<u32, Series>,  // by sensor
  previous: Map<u32, Previous>,           // by hub
  names: List<Text>,                      // by source
  pub readonly accepted: ProofOnly<List<Accepted>>,
}
  claim @names == @accepted.map(it => it.name)

  // The series hold every sample of the accepted batches, and nothing else.
  claim every it in @accepted {
    every run in it.batch.runs { @holds(run) }
  }
  claim every sensor: u32, time: Time {
    if @held_at(sensor, time) is some(held) { is_first_with(@accepted, held.source, sensor, time) }
  }

  // A hub's previous batch is its last accepted one.
  claim every hub: u32 {
    if @previous.get(hub) is some(last) {
      is_last_from(@accepted, last.source, hub) and @accepted[last.source].batch.base == last.base
    } else {
      every it in @accepted { it.batch.hub != hub }
    }
  }

  // Among the accepted batches, no hub goes back in time, and no two samples share a row.
  claim every i in 0..@accepted.size {
    every j in 0..i { can_follow(@accepted[i].batch, @accepted[j].batch) }
  }

// `see` is the name of the earlier batch's file.
pub type Conflict =
  | backward(hub: u32, base: u32, previous: u32, see: Text)
  | clash(sensor: u32, time: Time, see: Text)

// A LogLine quotes and escapes the name, unless it's a plain word.
Conflict is Shown {
  fn text(self) -> LogLine {
    match self {
      :backward(hub, base, previous, see) => {
        (own, earlier) = (format_time(base), format_time(previous))
        "its base time, {own}, is before hub {hub}'s previous batch ({earlier}); see {see}"
      }
      :clash(sensor, time, see) =>
        "sensor {sensor} already has a sample at {format_time(time)}; see {see}"
    }
  }
}

// Whether the batch really has this conflict with the batches that were accepted before it.
pub spec fn Conflict.is_true_of(self, batch: Batch, accepted: [Accepted]) -> Bool {
  match self {
    :backward(hub, base, previous, see) => hub == batch.hub
      and base == batch.base
      and base < previous
      and any at, it in accepted {
        is_last_from(accepted, at, hub) and it.batch.base == previous and it.name == see
      }
    :clash(sensor, time, see) => has_sample(batch, sensor, time)
      and any at, it in accepted { is_first_with(accepted, at, sensor, time) and it.name == see }
  }
}

spec fn is_last_from(accepted: [Accepted], at: Int, hub: u32) -> Bool {
  0 <= at < accepted.size
    and accepted[at].batch.hub == hub
    and every later in at + 1..accepted.size { accepted[later].batch.hub != hub }
}

spec fn is_first_with(accepted: [Accepted], at: Int, sensor: u32, time: Time) -> Bool {
  0 <= at < accepted.size
    and has_sample(accepted[at].batch, sensor, time)
    and every earlier in 0..at { not has_sample(accepted[earlier].batch, sensor, time) }
}

spec fn can_follow(later: Batch, earlier: Batch) -> Bool {
  (later.hub != earlier.hub or later.base >= earlier.base) and every run in later.runs {
    every sample in run.samples { not has_sample(earlier, run.sensor, sample.time) }
  }
}

spec fn has_sample(batch: Batch, sensor: u32, time: Time) -> Bool {
  any run in batch.runs { covers(run, sensor, time) }
}

pub spec fn Merged.value_at(self, sensor: u32, time: Time) -> F16? { @held_at(sensor, time)?.value }

spec fn Merged.held_at(self, sensor: u32, time: Time) -> Held? { held_in(@series, sensor, time) }

spec fn held_in(series: Map<u32, Series>, sensor: u32, time: Time) -> Held? {
  if series.get(sensor) is some(found) { found.held_at(time) } else { none }
}

spec fn Merged.is_backward(self, batch: Batch) -> Bool {
  @previous.get(batch.hub) is some(last) and batch.base < last.base
}

spec fn Merged.has_room_for(self, run: Run) -> Bool {
  every sample in run.samples { @value_at(run.sensor, sample.time) is none }
}

spec fn Merged.holds(self, run: Run) -> Bool {
  every sample in run.samples {
    identical(@value_at(run.sensor, sample.time), some(sample.value))
  }
}

spec fn covers(run: Run, sensor: u32, time: Time) -> Bool {
  run.sensor == sensor and any sample in run.samples { sample.time == time }
}

pub fn Merged.new() -> Merged {
  claim result.series.is_empty() and result.previous.is_empty() and result.accepted.size == 0

  Merged { series: Map(), previous: Map(), names: [], accepted: proof_only([]) }
}

pub fn Merged.add(edit self, name: Str, batch: Batch) {
  // A batch is refused only for a conflict, and then it leaves no trace.
  claim succeeds == old (not @is_backward(batch) and every run in batch.runs { @has_room_for(run) })
  claim if fails { identical(self, old self) }
  claim if fails conflict { conflict.is_true_of(batch, @accepted) }
  claim if succeeds {
    identical(@accepted, old @accepted + [Accepted { name, batch }])
  }

  // Each accepted sample goes to its own sensor's series, and nothing else appears anywhere.
  claim if succeeds {
    every run in batch.runs { @holds(run) }
  }

  claim every sensor: u32, time: Time {
    identical(@value_at(sensor, time), (old self).value_at(sensor, time))
      or any run in batch.runs { covers(run, sensor, time) }
  }

  // The batch becomes the previous one for its own hub, and for no other.
  claim if succeeds { @previous.get(batch.hub)?.base == batch.base }
  claim every hub: u32 {
    hub == batch.hub or @previous.get(hub) == (old @previous).get(hub)
  }

  // Whatever arrives later, a sample that was accepted is never lost or changed.
  claim every sensor: u32, time: Time {
    (old self).value_at(sensor, time) is none
      or identical(@value_at(sensor, time), (old self).value_at(sensor, time))
  }

  @check(batch)
  source = Source.of(@names.size) else panic("a billion batches don't fit in memory")
  add_runs(edit @series, batch, source)
  @previous[batch.hub] = Previous { base: batch.base, source }
  @names.push(name)
  @accepted = proof_only(@accepted + [Accepted { name, batch }])
}

fn Merged.check(self, batch: Batch) {
  if @previous.get(batch.hub) is some(last) and batch.base < last.base {
    fail Conflict.backward(batch.hub, batch.base, last.base, @names[last.source])
  }

  for run in batch.runs { @check_run(run) }
}

fn Merged.check_run(self, run: Run) {
  series = @series.get(run.sensor) else return
  for sample in run.samples {
    held = series.get(sample.time) else continue
    fail Conflict.clash(run.sensor, sample.time, @names[held.source])
  }
}

fn add_runs(edit series: Map<u32, Series>, batch: Batch, source: Source) {
  claim every run in batch.runs {
    every sample in run.samples {
      identical(
        held_in(series, run.sensor, sample.time),
        some(held_in(old series, run.sensor, sample.time)
          else Held { value: sample.value, source }),
      )
    }
  }

  claim every sensor: u32, time: Time {
    identical(held_in(series, sensor, time), held_in(old series, sensor, time))
      or has_sample(batch, sensor, time)
  }

  for run in batch.runs {
    series.get_or_insert(run.sensor, Series.new()).add(run, source)
  }
}
