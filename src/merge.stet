// Merges batches into one series for each sensor, and rejects those that conflict with earlier
// ones.
import half { F16 }
import ./batch { Batch, Run, Sample, Time }
import ./conflicts { Conflict }
import ./history { Accepted, covers, has_sample, is_first_with, is_last_from, repeats }
import ./series { Held, Series, Source }

part merge_copies

data Previous { base: u32, source: Source }

// The first accepted batch that lists a sensor, and the first from another hub that does.
data Senders { first: Sender, other: Sender? }
data Sender { hub: u32, source: Source }

pub type Merged {
  pub readonly allows_resends: Bool,
  pub readonly series: Map<u32, Series>,  // by sensor
  previous: Map<u32, Previous>,           // by hub
  senders: Map<u32, Senders>,             // by sensor
  names: List<Text>,                      // by source
  pub readonly accepted: ProofOnly<List<Accepted>>,
}
  claim @names == @accepted.map(it => it.name)

  // The series hold every sample of the accepted batches, and nothing else.
  claim every it in @accepted {
    every run in it.batch.runs { @holds_run(run) }
  }
  claim every sensor: u32, time: Time {
    if @held_at(sensor, time) is some(held) { is_first_with(@accepted, held.source, sensor, time) }
  }

  // A hub's previous batch is its last accepted one.
  claim every hub: u32 {
    if @previous.get(hub) is some(last) {
      is_last_from(@accepted, last.source, hub) and @accepted[last.source].batch.base == last.base
    } else {
      every it in @accepted { it.batch.hub != hub }
    }
  }

  claim every sensor: u32 { are_senders_of(@senders.get(sensor), sensor, @accepted) }

  // Among the accepted batches, no hub goes back in time, and only a resend shares a sample's row.
  claim every i in 0..@accepted.size {
    every j in 0..i {
      can_follow(@accepted[i].batch, @accepted[j].batch, @allows_resends)
    }
  }

spec fn lists(batch: Batch, sensor: u32) -> Bool {
  any run in batch.runs { run.sensor == sensor }
}

// This batch is the first that lists the sensor, apart from any from the hub that's left out.
spec fn is_first_to_list(accepted: [Accepted], at: Int, sensor: u32, left_out: u32?) -> Bool {
  0 <= at < accepted.size
    and lists(accepted[at].batch, sensor)
    and accepted[at].batch.hub != left_out
    and is_only_from(left_out, sensor, accepted, at)
}

// Before the limit, no other hub's batch lists the sensor.
spec fn is_only_from(hub: u32?, sensor: u32, accepted: [Accepted], limit: Int) -> Bool {
  every at, it in accepted {
    if at < limit and lists(it.batch, sensor) { it.batch.hub == hub }
  }
}

spec fn are_senders_of(senders: Senders?, sensor: u32, accepted: [Accepted]) -> Bool {
  opaque
  known = senders else return is_only_from(none, sensor, accepted, accepted.size)
  is_sender_of(known.first, sensor, accepted, none)
    and if known.other is some(other) {
      is_sender_of(other, sensor, accepted, known.first.hub)
    } else {
      is_only_from(known.first.hub, sensor, accepted, accepted.size)
    }
}

spec fn is_sender_of(sender: Sender, sensor: u32, accepted: [Accepted], left_out: u32?) -> Bool {
  is_first_to_list(accepted, sender.source, sensor, left_out)
    and accepted[sender.source].batch.hub == sender.hub
}

spec fn can_follow(later: Batch, earlier: Batch, allows_resends: Bool) -> Bool {
  (later.hub != earlier.hub or later.base >= earlier.base)
    and (allows_resends or every run in later.runs {
      every sample in run.samples { not has_sample(earlier, run.sensor, sample.time) }
    })
}

pub spec fn Merged.value_at(self, sensor: u32, time: Time) -> F16? { @held_at(sensor, time)?.value }

spec fn Merged.held_at(self, sensor: u32, time: Time) -> Held? { held_in(@series, sensor, time) }

spec fn held_in(series: Map<u32, Series>, sensor: u32, time: Time) -> Held? {
  if series.get(sensor) is some(found) { found.held_at(time) } else { none }
}

// The series have this sample already, with the same bits.
spec fn Merged.holds_sample(self, sensor: u32, sample: Sample) -> Bool {
  identical(@value_at(sensor, sample.time), some(sample.value))
}

spec fn Merged.holds_run(self, run: Run) -> Bool {
  every sample in run.samples { @holds_sample(run.sensor, sample) }
}

pub spec fn Merged.holds_batch(self, batch: Batch) -> Bool {
  every run in batch.runs { @holds_run(run) }
}

// The sample's time is free, or else it's a resend and those are allowed.
spec fn Merged.can_take_sample(self, sensor: u32, sample: Sample) -> Bool {
  @value_at(sensor, sample.time) is none or (@allows_resends and @holds_sample(sensor, sample))
}

spec fn Merged.can_take_run(self, run: Run) -> Bool {
  every sample in run.samples { @can_take_sample(run.sensor, sample) }
}

spec fn Merged.can_take_batch(self, batch: Batch) -> Bool {
  not @is_backward(batch) and every run in batch.runs { @can_take_run(run) }
}

spec fn Merged.is_backward(self, batch: Batch) -> Bool {
  @previous.get(batch.hub) is some(last) and batch.base < last.base
}

pub fn Merged.new(allows_resends: Bool) -> Merged {
  claim result.series.is_empty() and result.previous.is_empty() and result.accepted.size == 0
  claim result.allows_resends == allows_resends

  Merged {
    allows_resends,
    series: Map(),
    previous: Map(),
    senders: Map(),
    names: [],
    accepted: proof_only([]),
  }
}

pub fn Merged.batch_count(self) -> Int {
  claim result == @accepted.size

  @names.size
}

pub spec fn Merged.size(self) -> Int {
  @series.keys().sum(sensor => @series.get(sensor)?.size() else 0)
}

pub fn Merged.sample_count(self) -> Int {
  claim result == @size()

  var count = 0
  for _, series in @series { count += series.size() }
  count
}

// A sensor that's listed in accepted batches of more than one hub.
pub data Shared { sensor: u32, first: Origin, other: Origin }
pub data Origin { hub: u32, name: Text }

// Each sensor that accepted batches of several hubs list is there once, in order, and no other is.
pub spec fn are_shared_in(found: [Shared], accepted: [Accepted]) -> Bool {
  opaque
  (every i in 1..found.size { found[i - 1].sensor < found[i].sensor })
    and (every sensor: u32 {
      (any it in found { it.sensor == sensor }) == has_several_hubs(sensor, accepted)
    })
    and every it in found { is_shared(it, accepted) }
}

spec fn is_shared(it: Shared, accepted: [Accepted]) -> Bool {
  is_origin_of(it.first, it.sensor, accepted, none)
    and is_origin_of(it.other, it.sensor, accepted, it.first.hub)
}

spec fn has_several_hubs(sensor: u32, accepted: [Accepted]) -> Bool {
  any a in accepted {
    any b in accepted {
      lists(a.batch, sensor) and lists(b.batch, sensor) and a.batch.hub != b.batch.hub
    }
  }
}

spec fn is_origin_of(origin: Origin, sensor: u32, accepted: [Accepted], left_out: u32?) -> Bool {
  any at, it in accepted {
    is_first_to_list(accepted, at, sensor, left_out)
      and it.batch.hub == origin.hub
      and it.name == origin.name
  }
}

pub fn Merged.shared_sensors(self) -> List<Shared> {
  claim are_shared_in(result, @accepted)

  var found = List<Shared>()
  sensors = @senders.keys().sorted()
  for done, sensor in sensors {
    invariant every i in 1..found.size { found[i - 1].sensor < found[i].sensor }
    invariant every it in found { done > 0 and it.sensor <= sensors[done - 1] }
    invariant every it in found { is_shared(it, @accepted) }
    invariant every i in 0..done {
      if has_several_hubs(sensors[i], @accepted) {
        any it in found { it.sensor == sensors[i] }
      }
    }

    senders = @senders[sensor]
    prove are_senders_of(senders, sensor, @accepted)
    prove has_several_hubs(sensor, @accepted) == (senders.other is not none)
    other = senders.other else continue
    found.push(Shared { sensor, first: @origin(senders.first), other: @origin(other) })
  }

  found
}

fn Merged.origin(self, sender: Sender) -> Origin {
  Origin { hub: sender.hub, name: @names[sender.source] }
}

pub type Added = accepted | repeated

pub fn Merged.add(edit self, name: Str, batch: Batch) -> Added {
  claim @allows_resends == old @allows_resends

  // A batch is repeated exactly when resends are allowed, and all its samples are resent.
  claim (succeeds and result == :repeated) == (@allows_resends and repeats(batch, old @accepted))

  // Any other is rejected only for a conflict. Neither kind leaves a trace.
  claim succeeds == old ((@allows_resends and @holds_batch(batch)) or @can_take_batch(batch))
  claim if fails or result == :repeated { identical(self, old self) }
  claim if fails conflict { conflict.is_true_of(batch, @accepted, @allows_resends) }
  claim if succeeds and result == :accepted {
    identical(@accepted, old @accepted + [Accepted { name, batch }])
  }

  // Unless it's rejected, each sample is in its own sensor's series. Nothing else appears anywhere.
  claim if succeeds { @holds_batch(batch) }
  claim every sensor: u32, time: Time {
    identical(@value_at(sensor, time), (old self).value_at(sensor, time))
      or any run in batch.runs { covers(run, sensor, time) }
  }

  // Whatever arrives later, a sample that was accepted is never lost or changed.
  claim every sensor: u32, time: Time {
    (old self).value_at(sensor, time) is none
      or identical(@value_at(sensor, time), (old self).value_at(sensor, time))
  }

  if @allows_resends and batch.runs.all(run => @is_all_resent(run)) { return :repeated }

  @check(batch)
  source = Source.of(@names.size) else panic("a billion batches don't fit in memory")
  add_runs(edit @series, batch, source)
  add_senders(edit @senders, batch, source)
  @previous[batch.hub] = Previous { base: batch.base, source }
  @names.push(name)
  @accepted = proof_only(@accepted + [Accepted { name, batch }])
  :accepted
}

fn Merged.is_all_resent(self, run: Run) -> Bool {
  claim result == @holds_run(run)

  series = @series.get(run.sensor) else return run.samples.is_empty()
  run.samples.all(sample => series.get(sample.time)?.value.bits() == sample.value.bits())
}

fn Merged.check(self, batch: Batch) {
  claim succeeds == @can_take_batch(batch)
  claim if fails conflict {
    if @is_backward(batch) {
      conflict is :backward(hub, base, previous, see)
        and @previous.get(hub) is some(last)
        and hub == batch.hub
        and base == batch.base
        and previous == last.base
        and see == @names[last.source]
    } else {
      any at, run in batch.runs {
        @is_first_conflict_in(conflict, run)
          and every earlier in 0..at { @can_take_run(batch.runs[earlier]) }
      }
    }
  }

  if @previous.get(batch.hub) is some(last) and batch.base < last.base {
    fail Conflict.backward(batch.hub, batch.base, last.base, @names[last.source])
  }

  for run in batch.runs { @check_run(run) }
}

spec fn Merged.is_first_conflict_in(self, conflict: Conflict, run: Run) -> Bool {
  any sample in run.samples {
    @is_conflict_at(conflict, run.sensor, sample) and every other in run.samples {
      other.time >= sample.time or @can_take_sample(run.sensor, other)
    }
  }
}

spec fn Merged.is_conflict_at(self, conflict: Conflict, sensor: u32, sample: Sample) -> Bool {
  held = @held_at(sensor, sample.time) else return false
  (sent, kept) = (sample.value.bits(), held.value.bits())
  held.source < @names.size
    and if @allows_resends {
      sent != kept and conflict == :differs(sensor, sample.time, sent, kept, @names[held.source])
    } else {
      conflict == :clash(sensor, sample.time, @names[held.source])
    }
}

fn Merged.check_run(self, run: Run) {
  claim succeeds == @can_take_run(run)
  claim if fails conflict { @is_first_conflict_in(conflict, run) }

  series = @series.get(run.sensor) else return
  for sample in run.samples {
    held = series.get(sample.time) else continue
    if not @allows_resends {
      fail Conflict.clash(run.sensor, sample.time, @names[held.source])
    }

    (sent, kept) = (sample.value.bits(), held.value.bits())
    if sent != kept {
      fail Conflict.differs(run.sensor, sample.time, sent, kept, @names[held.source])
    }
  }
}

spec fn has_gained(
  series: Map<u32, Series>,
  before: Map<u32, Series>,
  run: Run,
  source: Source,
) -> Bool {
  every sample in run.samples {
    identical(
      held_in(series, run.sensor, sample.time),
      some(held_in(before, run.sensor, sample.time) else Held { value: sample.value, source }),
    )
  }
}

fn add_runs(edit series: Map<u32, Series>, batch: Batch, source: Source) {
  claim every run in batch.runs { has_gained(series, old series, run, source) }

  claim every sensor: u32, time: Time {
    identical(held_in(series, sensor, time), held_in(old series, sensor, time))
      or has_sample(batch, sensor, time)
  }

  for done, run in batch.runs {
    invariant every earlier in batch.runs[..done] {
      has_gained(series, old series, earlier, source)
    }

    invariant every sensor: u32, time: Time {
      identical(held_in(series, sensor, time), held_in(old series, sensor, time))
        or any i in 0..done { covers(batch.runs[i], sensor, time) }
    }

    series.get_or_insert(run.sensor, Series.new()).add(run, source)
  }
}

// The series can't tell this, since a resent sample keeps its first source.
fn add_senders(edit senders: Map<u32, Senders>, batch: Batch, source: Source) {
  claim every sensor: u32, earlier: List<Accepted>, name: Text {
    if source == earlier.size and are_senders_of((old senders).get(sensor), sensor, earlier) {
      are_senders_of(senders.get(sensor), sensor, earlier + [Accepted { name, batch }])
    }
  }

  sender = Sender { hub: batch.hub, source }
  for done, run in batch.runs {
    invariant every sensor: u32 {
      senders.get(sensor)
        == if any i in 0..done { batch.runs[i].sensor == sensor } {
          some(with_sender((old senders).get(sensor), sender))
        } else {
          (old senders).get(sensor)
        }
    }

    senders[run.sensor] = with_sender(senders.get(run.sensor), sender)
  }
}

fn with_sender(senders: Senders?, sender: Sender) -> Senders {
  known = senders else return Senders { first: sender, other: none }
  if known.other is none and known.first.hub != sender.hub {
    Senders { ..known, other: sender }
  } else {
    known
  }
}
