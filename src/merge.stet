// Merges batches into one series for each sensor, and refuses those that conflict with earlier
// ones.
import half { F16 }
import ./batch { Batch, Run, Time, format_time }
import ./series { Series }

pub type Merged {
  pub readonly series: Map<u32, Series>,  // by sensor
  last_bases: Map<u32, u32>,              // by hub, from its last accepted batch
  pub readonly accepted: ProofOnly<List<Batch>>,
}
  // The series hold every sample of the accepted batches, and nothing else.
  claim every batch in @accepted {
    every run in batch.runs { @holds(run) }
  }
  claim every sensor: u32, time: Time {
    @value_at(sensor, time) is none or any batch in @accepted { has_sample(batch, sensor, time) }
  }

  // A hub's previous batch is its last accepted one.
  claim every hub: u32 { @last_bases.get(hub) == previous_base(@accepted, hub) }

  // Among the accepted batches, no hub goes back in time, and no two samples share a row.
  claim every i in 0..@accepted.size {
    every j in 0..i { can_follow(@accepted[i], @accepted[j]) }
  }

pub type Conflict = backward(hub: u32, base: u32, previous: u32) | clash(sensor: u32, time: Time)

Conflict is Shown {
  fn text(self) -> Text {
    match self {
      :backward(hub, base, previous) => {
        "its base time, {format_time(base)}, is before hub {hub}'s previous batch "
          + "({format_time(previous)})"
      }
      :clash(sensor, time) => "sensor {sensor} already has a sample at {format_time(time)}"
    }
  }
}

// Whether the batch really has this conflict with the batches that were accepted before it.
pub spec fn Conflict.is_true_of(self, batch: Batch, accepted: [Batch]) -> Bool {
  match self {
    :backward(hub, base, previous) => hub == batch.hub
      and base == batch.base
      and base < previous
      and previous_base(accepted, hub) == previous
    :clash(sensor, time) => has_sample(batch, sensor, time)
      and any earlier in accepted { has_sample(earlier, sensor, time) }
  }
}

spec fn previous_base(accepted: [Batch], hub: u32) -> u32? {
  last = accepted.last() else return none
  if last.hub == hub { last.base } else { previous_base(accepted[..accepted.size - 1], hub) }
}

spec fn can_follow(later: Batch, earlier: Batch) -> Bool {
  (later.hub != earlier.hub or later.base >= earlier.base) and every run in later.runs {
    every sample in run.samples { not has_sample(earlier, run.sensor, sample.time) }
  }
}

spec fn has_sample(batch: Batch, sensor: u32, time: Time) -> Bool {
  any run in batch.runs { covers(run, sensor, time) }
}

pub spec fn Merged.value_at(self, sensor: u32, time: Time) -> F16? {
  value_in(@series, sensor, time)
}

spec fn value_in(series: Map<u32, Series>, sensor: u32, time: Time) -> F16? {
  if series.get(sensor) is some(found) { found.value_at(time) } else { none }
}

spec fn Merged.is_backward(self, batch: Batch) -> Bool {
  @last_bases.get(batch.hub) is some(previous) and batch.base < previous
}

spec fn Merged.has_room_for(self, run: Run) -> Bool {
  every sample in run.samples { @value_at(run.sensor, sample.time) is none }
}

spec fn Merged.holds(self, run: Run) -> Bool {
  every sample in run.samples {
    identical(@value_at(run.sensor, sample.time), some(sample.value))
  }
}

spec fn covers(run: Run, sensor: u32, time: Time) -> Bool {
  run.sensor == sensor and any sample in run.samples { sample.time == time }
}

pub fn Merged.new() -> Merged {
  claim result.series.is_empty() and result.last_bases.is_empty() and result.accepted.size == 0

  Merged { series: Map(), last_bases: Map(), accepted: proof_only([]) }
}

pub fn Merged.add(edit self, batch: Batch) {
  // A batch is refused only for a conflict, and then it leaves no trace.
  claim succeeds == old (not @is_backward(batch) and every run in batch.runs { @has_room_for(run) })
  claim if fails { identical(self, old self) }
  claim if fails conflict { conflict.is_true_of(batch, @accepted) }
  claim if succeeds { identical(@accepted, old @accepted + [batch]) }

  // Each accepted sample goes to its own sensor's series, and nothing else appears anywhere.
  claim if succeeds {
    every run in batch.runs { @holds(run) }
  }

  claim every sensor: u32, time: Time {
    identical(@value_at(sensor, time), (old self).value_at(sensor, time))
      or any run in batch.runs { covers(run, sensor, time) }
  }

  // The batch becomes the previous one for its own hub, and for no other.
  claim if succeeds { @last_bases.get(batch.hub) == batch.base }
  claim every hub: u32 {
    hub == batch.hub or @last_bases.get(hub) == (old @last_bases).get(hub)
  }

  // Whatever arrives later, a sample that was accepted is never lost or changed.
  claim every sensor: u32, time: Time {
    (old self).value_at(sensor, time) is none
      or identical(@value_at(sensor, time), (old self).value_at(sensor, time))
  }

  @check(batch)
  add_runs(edit @series, batch)
  @last_bases[batch.hub] = batch.base
  @accepted = proof_only(@accepted + [batch])
}

fn Merged.check(self, batch: Batch) {
  if @last_bases.get(batch.hub) is some(previous) and batch.base < previous {
    fail Conflict.backward(batch.hub, batch.base, previous)
  }

  for run in batch.runs {
    if @series.get(run.sensor)?.first_clash(run) is some(time) {
      fail Conflict.clash(run.sensor, time)
    }
  }
}

fn add_runs(edit series: Map<u32, Series>, batch: Batch) {
  claim every run in batch.runs {
    every sample in run.samples {
      identical(value_in(series, run.sensor, sample.time), some(sample.value))
    }
  }

  claim every sensor: u32, time: Time {
    identical(value_in(series, sensor, time), value_in(old series, sensor, time))
      or has_sample(batch, sensor, time)
  }

  for run in batch.runs { series.get_or_insert(run.sensor, Series.new()).add(run) }
}
