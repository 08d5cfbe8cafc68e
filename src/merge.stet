// Merges batches into one series for each sensor, and rejects those that conflict with earlier
// ones.
import half { F16 }
import ./batch { Batch, Run, Sample, Time }
import ./conflicts { Conflict }
import ./history { Accepted, covers, has_bits, has_sample, is_first_with, is_last_from, repeats }
import ./series { Held, Series, Source }
import ./sharing { Shared, Sharing, are_shared_in }

part merge_copies

data Previous { base: u32, source: Source }

pub type Merged {
  pub readonly allows_resends: Bool,
  pub readonly series: Map<u32, Series>,  // by sensor
  previous: Map<u32, Previous>,           // by hub
  sharing: Sharing,
  names: List<Text>,  // by source
  pub readonly accepted: ProofOnly<List<Accepted>>,
}
  claim @names == @accepted.map(it => it.name)

  // The series hold every sample of the accepted batches, and nothing else.
  claim every it in @accepted {
    every run in it.batch.runs { @holds_run(run) }
  }
  claim every sensor: u32, time: Time {
    if @held_at(sensor, time) is some(held) { is_first_with(@accepted, held.source, sensor, time) }
  }

  // A hub's previous batch is its last accepted one.
  claim every hub: u32 {
    if @previous.get(hub) is some(last) {
      is_last_from(@accepted, last.source, hub) and @accepted[last.source].batch.base == last.base
    } else {
      every it in @accepted { it.batch.hub != hub }
    }
  }

  claim @sharing.agrees_with(@accepted)

  // Among the accepted batches, no hub goes back in time, and only a resend shares a sample's row.
  claim every i in 0..@accepted.size {
    every j in 0..i {
      can_follow(@accepted[i].batch, @accepted[j].batch, @allows_resends)
    }
  }

spec fn can_follow(later: Batch, earlier: Batch, allows_resends: Bool) -> Bool {
  (later.hub != earlier.hub or later.base >= earlier.base)
    and (allows_resends or every run in later.runs {
      every sample in run.samples { not has_sample(earlier, run.sensor, sample.time) }
    })
}

pub spec fn Merged.value_at(self, sensor: u32, time: Time) -> F16? { @held_at(sensor, time)?.value }

spec fn Merged.held_at(self, sensor: u32, time: Time) -> Held? { held_in(@series, sensor, time) }

spec fn held_in(series: Map<u32, Series>, sensor: u32, time: Time) -> Held? {
  if series.get(sensor) is some(found) { found.held_at(time) } else { none }
}

// The series have this sample already, with the same bits.
spec fn Merged.holds_sample(self, sensor: u32, sample: Sample) -> Bool {
  identical(@value_at(sensor, sample.time), some(sample.value))
}

spec fn Merged.holds_run(self, run: Run) -> Bool {
  every sample in run.samples { @holds_sample(run.sensor, sample) }
}

pub spec fn Merged.holds_batch(self, batch: Batch) -> Bool {
  every run in batch.runs { @holds_run(run) }
}

// The sample's time is free, or else it's a resend and those are allowed.
spec fn Merged.can_take_sample(self, sensor: u32, sample: Sample) -> Bool {
  @value_at(sensor, sample.time) is none or (@allows_resends and @holds_sample(sensor, sample))
}

spec fn Merged.can_take_run(self, run: Run) -> Bool {
  every sample in run.samples { @can_take_sample(run.sensor, sample) }
}

spec fn Merged.can_take_batch(self, batch: Batch) -> Bool {
  not @is_backward(batch) and every run in batch.runs { @can_take_run(run) }
}

spec fn Merged.is_backward(self, batch: Batch) -> Bool {
  @previous.get(batch.hub) is some(last) and batch.base < last.base
}

pub fn Merged.new(allows_resends: Bool) -> Merged {
  claim result.series.is_empty() and result.previous.is_empty() and result.accepted.size == 0
  claim result.allows_resends == allows_resends

  Merged {
    allows_resends,
    series: Map(),
    previous: Map(),
    sharing: Sharing.new(),
    names: [],
    accepted: proof_only([]),
  }
}

pub fn Merged.batch_count(self) -> Int {
  claim result == @accepted.size

  @names.size
}

pub spec fn Merged.size(self) -> Int {
  @series.keys().sum(sensor => @series.get(sensor)?.size() else 0)
}

pub fn Merged.sample_count(self) -> Int {
  claim result == @size()

  var count = 0
  for _, series in @series { count += series.size() }
  count
}

pub fn Merged.shared_sensors(self) -> List<Shared> {
  claim are_shared_in(result, @accepted)

  @sharing.shared_sensors(@accepted)
}

pub type Added = accepted | repeated

pub fn Merged.add(edit self, name: Str, batch: Batch) -> Added {
  claim @allows_resends == old @allows_resends

  // A batch is repeated exactly when resends are allowed, and all its samples are resent.
  claim (succeeds and result == :repeated) == (@allows_resends and repeats(batch, old @accepted))

  // Any other is rejected only for a conflict. Neither kind leaves a trace.
  claim succeeds == old ((@allows_resends and @holds_batch(batch)) or @can_take_batch(batch))
  claim if fails or result == :repeated { identical(self, old self) }
  claim if fails conflict { conflict.is_true_of(batch, @accepted, @allows_resends) }
  claim if succeeds and result == :accepted {
    identical(@accepted, old @accepted + [Accepted { name, batch }])
  }

  // Unless it's rejected, each sample is in its own sensor's series. Nothing else appears anywhere.
  claim if succeeds { @holds_batch(batch) }
  claim every sensor: u32, time: Time {
    identical(@value_at(sensor, time), (old self).value_at(sensor, time))
      or any run in batch.runs { covers(run, sensor, time) }
  }

  // Whatever arrives later, a sample that was accepted is never lost or changed.
  claim every sensor: u32, time: Time {
    (old self).value_at(sensor, time) is none
      or identical(@value_at(sensor, time), (old self).value_at(sensor, time))
  }

  if @allows_resends and batch.runs.all(run => @is_all_resent(run)) { return :repeated }

  // The batch that a conflict names really sent the bits that the series has.
  prove every sensor: u32, time: Time {
    if @held_at(sensor, time) is some(held) {
      has_bits(@accepted[held.source].batch, sensor, time, held.value.bits())
    }
  }

  @check(batch)
  source = Source.of(@names.size) else panic("a billion batches don't fit in memory")
  add_runs(edit @series, batch, source)
  @sharing.add(name, batch)
  @previous[batch.hub] = Previous { base: batch.base, source }
  @names.push(name)
  @accepted = proof_only(@accepted + [Accepted { name, batch }])
  :accepted
}

fn Merged.is_all_resent(self, run: Run) -> Bool {
  claim result == @holds_run(run)

  series = @series.get(run.sensor) else return run.samples.is_empty()
  run.samples.all(sample => series.get(sample.time)?.value.bits() == sample.value.bits())
}

fn Merged.check(self, batch: Batch) {
  claim succeeds == @can_take_batch(batch)
  claim if fails conflict {
    if @is_backward(batch) {
      conflict is :backward(hub, base, previous, see)
        and @previous.get(hub) is some(last)
        and hub == batch.hub
        and base == batch.base
        and previous == last.base
        and see == @names[last.source]
    } else {
      any at, run in batch.runs {
        @is_first_conflict_in(conflict, run)
          and every earlier in 0..at { @can_take_run(batch.runs[earlier]) }
      }
    }
  }

  if @previous.get(batch.hub) is some(last) and batch.base < last.base {
    fail Conflict.backward(batch.hub, batch.base, last.base, @names[last.source])
  }

  for run in batch.runs { @check_run(run) }
}

spec fn Merged.is_first_conflict_in(self, conflict: Conflict, run: Run) -> Bool {
  any sample in run.samples {
    @is_conflict_at(conflict, run.sensor, sample) and every other in run.samples {
      other.time >= sample.time or @can_take_sample(run.sensor, other)
    }
  }
}

spec fn Merged.is_conflict_at(self, conflict: Conflict, sensor: u32, sample: Sample) -> Bool {
  held = @held_at(sensor, sample.time) else return false
  (sent, kept) = (sample.value.bits(), held.value.bits())
  held.source < @names.size
    and if @allows_resends {
      sent != kept and conflict == :differs(sensor, sample.time, sent, kept, @names[held.source])
    } else {
      conflict == :clash(sensor, sample.time, @names[held.source])
    }
}

fn Merged.check_run(self, run: Run) {
  claim succeeds == @can_take_run(run)
  claim if fails conflict { @is_first_conflict_in(conflict, run) }

  series = @series.get(run.sensor) else return
  for sample in run.samples {
    held = series.get(sample.time) else continue
    if not @allows_resends {
      fail Conflict.clash(run.sensor, sample.time, @names[held.source])
    }

    (sent, kept) = (sample.value.bits(), held.value.bits())
    if sent != kept {
      fail Conflict.differs(run.sensor, sample.time, sent, kept, @names[held.source])
    }
  }
}

spec fn has_gained(
  series: Map<u32, Series>,
  before: Map<u32, Series>,
  run: Run,
  source: Source,
) -> Bool {
  every sample in run.samples {
    identical(
      held_in(series, run.sensor, sample.time),
      some(held_in(before, run.sensor, sample.time) else Held { value: sample.value, source }),
    )
  }
}

fn add_runs(edit series: Map<u32, Series>, batch: Batch, source: Source) {
  claim every run in batch.runs { has_gained(series, old series, run, source) }

  claim every sensor: u32, time: Time {
    identical(held_in(series, sensor, time), held_in(old series, sensor, time))
      or has_sample(batch, sensor, time)
  }

  for done, run in batch.runs {
    invariant every earlier in batch.runs[..done] {
      has_gained(series, old series, earlier, source)
    }

    invariant every sensor: u32, time: Time {
      identical(held_in(series, sensor, time), held_in(old series, sensor, time))
        or any i in 0..done { covers(batch.runs[i], sensor, time) }
    }

    series.get_or_insert(run.sensor, Series.new()).add(run, source)
  }
}
