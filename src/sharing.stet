// Finds the sensors that accepted batches of several hubs list. The series can't tell this, since a
// resent sample keeps its first source.
import ./batch { Batch }
import ./history { Accepted }

// An accepted batch that lists a sensor. There may be millions of sensors, so those of one batch
// all point to one copy of this.
pub data Sender { hub: u32, name: Text }

// A sensor's first sender, and its first from another hub.
pub data Shared { sensor: u32, first: Frozen<Sender>, other: Frozen<Sender> }

// The same two for any sensor so far, which may not be shared yet.
data Senders { first: Frozen<Sender>, other: Frozen<Sender>? }

pub type Sharing { by_sensor: Map<u32, Senders> }

pub fn Sharing.new() -> Sharing {
  claim result.agrees_with([])

  Sharing { by_sensor: Map() }
}

// Notes a batch that has just been accepted.
pub fn Sharing.add(edit self, name: Str, batch: Batch) {
  claim every earlier: List<Accepted> {
    if (old self).agrees_with(earlier) { @agrees_with(earlier + [Accepted { name, batch }]) }
  }

  sender = Frozen.of(Sender { hub: batch.hub, name })
  for done, run in batch.runs {
    invariant every sensor: u32 {
      @by_sensor.get(sensor)
        == if any i in 0..done { batch.runs[i].sensor == sensor } {
          some(with_sender((old @by_sensor).get(sensor), sender))
        } else {
          (old @by_sensor).get(sensor)
        }
    }

    edit known =
      @by_sensor.get_or_insert_by(run.sensor, () => Senders { first: sender, other: none })
    if known.other is none and known.first.hub != sender.hub { known.other = sender }
  }
}

pub fn Sharing.shared_sensors(self, accepted: ProofOnly<List<Accepted>>) -> List<Shared> {
  proved require @agrees_with(accepted)
  claim are_shared_in(result, accepted)

  var found = List<Shared>()
  sensors = @by_sensor.keys().sorted()
  for done, sensor in sensors {
    invariant every i in 1..found.size { found[i - 1].sensor < found[i].sensor }
    invariant every it in found { done > 0 and it.sensor <= sensors[done - 1] }
    invariant every it in found { is_shared(it, accepted) }
    invariant every i in 0..done {
      if has_several_hubs(sensors[i], accepted) {
        any it in found { it.sensor == sensors[i] }
      }
    }

    senders = @by_sensor[sensor]
    prove are_senders_of(senders, sensor, accepted)
    prove has_several_hubs(sensor, accepted) == (senders.other is not none)
    other = senders.other else continue
    found.push(Shared { sensor, first: senders.first, other })
  }

  found
}

// Each sensor that accepted batches of several hubs list is there once, in order, and no other is.
pub spec fn are_shared_in(found: [Shared], accepted: [Accepted]) -> Bool {
  (every i in 1..found.size { found[i - 1].sensor < found[i].sensor })
    and (every sensor: u32 {
      (any it in found { it.sensor == sensor }) == has_several_hubs(sensor, accepted)
    })
    and every it in found { is_shared(it, accepted) }
}

spec fn has_several_hubs(sensor: u32, accepted: [Accepted]) -> Bool {
  any a in accepted {
    any b in accepted {
      lists(a.batch, sensor) and lists(b.batch, sensor) and a.batch.hub != b.batch.hub
    }
  }
}

spec fn is_shared(it: Shared, accepted: [Accepted]) -> Bool {
  is_sender_of(it.first, it.sensor, accepted, none)
    and is_sender_of(it.other, it.sensor, accepted, it.first.hub)
}

pub spec fn Sharing.agrees_with(self, accepted: [Accepted]) -> Bool {
  every sensor: u32 { are_senders_of(@by_sensor.get(sensor), sensor, accepted) }
}

spec fn are_senders_of(senders: Senders?, sensor: u32, accepted: [Accepted]) -> Bool {
  known = senders else return is_only_from(none, sensor, accepted, accepted.size)
  is_sender_of(known.first, sensor, accepted, none)
    and if known.other is some(other) {
      is_sender_of(other, sensor, accepted, known.first.hub)
    } else {
      is_only_from(known.first.hub, sensor, accepted, accepted.size)
    }
}

spec fn with_sender(senders: Senders?, sender: Frozen<Sender>) -> Senders {
  known = senders else return Senders { first: sender, other: none }
  if known.other is none and known.first.hub != sender.hub {
    Senders { ..known, other: sender }
  } else {
    known
  }
}

spec fn is_sender_of(sender: Sender, sensor: u32, accepted: [Accepted], left_out: u32?) -> Bool {
  any at, it in accepted {
    is_first_to_list(accepted, at, sensor, left_out)
      and it.batch.hub == sender.hub
      and it.name == sender.name
  }
}

// This batch is the first that lists the sensor, apart from any from the hub that's left out.
spec fn is_first_to_list(accepted: [Accepted], at: Int, sensor: u32, left_out: u32?) -> Bool {
  0 <= at < accepted.size
    and lists(accepted[at].batch, sensor)
    and accepted[at].batch.hub != left_out
    and is_only_from(left_out, sensor, accepted, at)
}

// Before the limit, no other hub's batch lists the sensor.
spec fn is_only_from(hub: u32?, sensor: u32, accepted: [Accepted], limit: Int) -> Bool {
  every at, it in accepted {
    if at < limit and lists(it.batch, sensor) { it.batch.hub == hub }
  }
}

spec fn lists(batch: Batch, sensor: u32) -> Bool {
  any run in batch.runs { run.sensor == sensor }
}
