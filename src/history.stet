// What claims can ask about the batches that have been accepted so far, in the order that they
// were. The program itself doesn't keep them.
import ./batch { Batch, Run, Time }

pub data Accepted { name: Text, batch: Batch }

pub spec fn covers(run: Run, sensor: u32, time: Time) -> Bool {
  run.sensor == sensor and any sample in run.samples { sample.time == time }
}

pub spec fn has_sample(batch: Batch, sensor: u32, time: Time) -> Bool {
  any run in batch.runs { covers(run, sensor, time) }
}

pub spec fn has_bits(batch: Batch, sensor: u32, time: Time, bits: u16) -> Bool {
  any run in batch.runs {
    run.sensor == sensor
      and any sample in run.samples { sample.time == time and sample.value.bits() == bits }
  }
}

pub spec fn is_last_from(accepted: [Accepted], at: Int, hub: u32) -> Bool {
  0 <= at < accepted.size
    and accepted[at].batch.hub == hub
    and every later in at + 1..accepted.size { accepted[later].batch.hub != hub }
}

pub spec fn is_first_with(accepted: [Accepted], at: Int, sensor: u32, time: Time) -> Bool {
  0 <= at < accepted.size
    and has_sample(accepted[at].batch, sensor, time)
    and every earlier in 0..at { not has_sample(accepted[earlier].batch, sensor, time) }
}

// Each of the batch's samples came in an accepted batch too, with the same bits.
pub spec fn repeats(batch: Batch, accepted: [Accepted]) -> Bool {
  every run in batch.runs {
    every sample in run.samples {
      any it in accepted {
        has_bits(it.batch, run.sensor, sample.time, sample.value.bits())
      }
    }
  }
}
