// A simulated network, which loses, delays, reorders and repeats packets, but never alters one.
import random
import ./diagram { Diagram }
import ./node { Packet, Tick }

pub type Percent = F64 where 0.0 <= it <= 100.0, "expected a percentage from 0 to 100"
pub type Ticks = u32 where it >= 1, "expected at least 1 tick"

pub data Faults { loss: Percent = 0.0, repeats: Percent = 0.0, max_delay: Ticks = 1 }

pub type Network {
  faults: Faults,
  rng: random.Rng,
  in_flight: Map<Tick, List<Packet>> = Map(),  // By the tick at which they arrive.
  pub readonly sent: Int = 0,
  pub readonly lost: Int = 0,
}

pub spec fn Network.is_true(self, truth: Diagram) -> Bool {
  every _, packets in @in_flight {
    every packet in packets { packet.is_true(truth) }
  }
}

pub fn Network.new(faults: Faults, rng: random.Rng) -> Network { Network { faults, rng } }

pub fn Network.send(edit self, take packet: Packet, now: Tick) {
  claim every truth: Diagram {
    if (old self).is_true(truth) and (old packet).is_true(truth) { @is_true(truth) }
  }

  @sent += 1
  if @rng.chance(@faults.loss / 100.0) {
    @lost += 1
    return
  }

  if @rng.chance(@faults.repeats / 100.0) { @carry(packet, now) }
  @carry(packet, now)
}

// Has to be called for every tick.
pub fn Network.take_arrivals(edit self, now: Tick) -> List<Packet> {
  claim every truth: Diagram {
    if (old self).is_true(truth) {
      @is_true(truth) and every packet in result { packet.is_true(truth) }
    }
  }

  @in_flight.swap_remove(now) else []
}

fn Network.carry(edit self, take packet: Packet, now: Tick) {
  claim every truth: Diagram {
    if (old self).is_true(truth) and (old packet).is_true(truth) { @is_true(truth) }
  }

  arrival = now + @rng.between(1, @faults.max_delay)
  @in_flight.get_or_insert(arrival, []).push(packet)
}
