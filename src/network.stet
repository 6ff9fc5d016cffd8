// The simulated network, which decides whether and when each packet arrives.
import random
import ./protocol { Packet }
import ./quorum { ReplicaId }

pub type Milliseconds = u32
pub type Percent = u8 where it <= 100

// The time that a packet takes when nothing is wrong.
pub const latency_ms = 5

// A second copy can be this late, which is long enough to outlive the view that it was sent in.
const repeat_within_ms = 300

pub type Condition =
  | split(List<ReplicaId>)  // these replicas lose touch with the rest, but senders reach both sides
  | heal  // ends the split
  | lag(ReplicaId, Milliseconds)  // packets to this replica take this much longer
  | jitter(Milliseconds)  // each packet takes up to this much longer
  | loss(Percent)
  | repeat(Percent)

pub type Network {
  rng: random.Rng,
  split_off: List<ReplicaId> = [],
  lags: Map<ReplicaId, Milliseconds> = Map(),
  jitter: Milliseconds = 0,
  loss: Percent = 0,
  repeat: Percent = 0,
}

pub fn Network.new(seed: Int) -> Network { Network { rng: random.new(seed) } }

pub fn Network.set(edit self, condition: Condition) {
  match condition {
    :split(replicas) => @split_off = replicas
    :heal => @split_off.clear()
    :lag(replica, delay) => @lags[replica] = delay
    :jitter(delay) => @jitter = delay
    :loss(percent) => @loss = percent
    :repeat(percent) => @repeat = percent
  }
}

pub fn Network.lag_of(self, replica: ReplicaId) -> Milliseconds { @lags.get(replica) else 0 }

// How long each copy of a packet takes to arrive. A lost packet has none.
pub fn Network.delays(edit self, packet: Packet) -> List<Int> {
  if @crosses_split(packet) or @rng.below(100) < @loss { return [] }

  var delay = latency_ms + @rng.between(0, @jitter)
  if packet is :to_replica(to, _) { delay += @lag_of(to) }
  if @rng.below(100) < @repeat { [delay, delay + @rng.below(repeat_within_ms)] } else { [delay] }
}

fn Network.crosses_split(self, packet: Packet) -> Bool {
  packet is :to_replica(to, :peer(from, _, _)) and @split_off.has(to) != @split_off.has(from)
}
