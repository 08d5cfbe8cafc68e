// The ways that a sound batch can conflict with earlier ones: how each is worded, and what has to
// be true for it to be given. merge.stet finds them.
import half { F16 }
import ./batch { Batch, Sample, Time }
import ./formatting { format_time, format_value }
import ./history { Accepted, has_bits, has_sample, is_first_with, is_last_from, repeats }

// `see` is the name of the earlier batch's file, and `sent` and `kept` are two samples' bits.
pub type Conflict =
  | backward(hub: u32, base: u32, previous: u32, see: Text)
  | clash(sensor: u32, time: Time, see: Text)
  | differs(sensor: u32, time: Time, sent: u16, kept: u16, see: Text)

// A LogLine quotes and escapes the name, unless it's a plain word.
Conflict is Shown {
  fn text(self) -> LogLine {
    match self {
      :backward(hub, base, previous, see) => {
        (own, earlier) = (format_time(base), format_time(previous))
        "its base time, {own}, is before hub {hub}'s previous batch ({earlier}); see {see}"
      }
      :clash(sensor, time, see) =>
        "sensor {sensor} already has a sample at {format_time(time)}; see {see}"
      :differs(sensor, time, sent, kept, see) => {
        (own, earlier) = (format_value(F16.from_bits(sent)), format_value(F16.from_bits(kept)))
        "sensor {sensor} has {own} at {format_time(time)}, but its series has {earlier}; see {see}"
      }
    }
  }
}

// Whether the batch really has this conflict with the batches that were accepted before it, and no
// earlier rule applies.
pub spec fn Conflict.is_true_of(
  self,
  batch: Batch,
  accepted: [Accepted],
  allows_resends: Bool,
) -> Bool {
  not (allows_resends and repeats(batch, accepted)) and match self {
    :backward(hub, base, previous, see) => hub == batch.hub
      and base == batch.base
      and base < previous
      and any at, it in accepted {
        is_last_from(accepted, at, hub) and it.batch.base == previous and it.name == see
      }
    :clash(sensor, time, see) => not allows_resends
      and has_no_conflict_before(batch, sensor, time, accepted, allows_resends)
      and has_sample(batch, sensor, time)
      and any at, it in accepted { is_first_with(accepted, at, sensor, time) and it.name == see }
    :differs(sensor, time, sent, kept, see) => allows_resends
      and has_no_conflict_before(batch, sensor, time, accepted, allows_resends)
      and sent != kept
      and has_bits(batch, sensor, time, sent)
      and any at, it in accepted {
        is_first_with(accepted, at, sensor, time)
          and has_bits(it.batch, sensor, time, kept)
          and it.name == see
      }
  }
}

// Nothing rejects the batch before this sample: not its base time, not a sensor that its header
// lists earlier, and not an earlier time.
spec fn has_no_conflict_before(
  batch: Batch,
  sensor: u32,
  time: Time,
  accepted: [Accepted],
  allows_resends: Bool,
) -> Bool {
  (every it in accepted { it.batch.hub != batch.hub or it.batch.base <= batch.base })
    and any at, run in batch.runs {
      run.sensor == sensor and every i in 0..=at {
        every sample in batch.runs[i].samples {
          (i == at and sample.time >= time)
            or has_no_conflict_at(batch.runs[i].sensor, sample, accepted, allows_resends)
        }
      }
    }
}

spec fn has_no_conflict_at(
  sensor: u32,
  sample: Sample,
  accepted: [Accepted],
  allows_resends: Bool,
) -> Bool {
  every it in accepted {
    not has_sample(it.batch, sensor, sample.time)
      or (allows_resends and has_bits(it.batch, sensor, sample.time, sample.value.bits()))
  }
}
