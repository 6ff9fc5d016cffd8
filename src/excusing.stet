// Whom a sender waits for on the quick path, and how a scenario's `excuse` changes that.
import ./protocol { Packet }
import ./quorum { ReplicaId }

// A run begins with `whole_time`, and leaves it for good when it first excuses a replica.
pub type Patience =
  | whole_time                              // wait until the timeout, whoever has replied
  | until_replies(excused: Set<ReplicaId>)  // go ahead once all the others have replied

// Excuses just these replicas from now on.
pub fn Patience.excuse(edit self, replicas: [ReplicaId]) {
  if self is :whole_time and replicas.is_empty() { return }
  self = :until_replies(Set.of(replicas))
}

// A replica declines an update so that its sender can go ahead, which is no use to one that waits
// its whole time. Such a packet isn't sent, since it would change the luck of every later one.
pub fn Patience.has_use_for(self, packet: Packet) -> Bool {
  not (self is :whole_time and packet is :to_sender(_, :declined(_)))
}

// Whether a sender can stop waiting before its timeout, in a cluster of `size` replicas.
pub fn Patience.has_run_out(self, size: Size, has_replied: fn(ReplicaId) -> Bool) -> Bool {
  :until_replies(excused) = self else return false
  for replica in 0..size {
    if not has_replied(replica) and not excused.has(replica) { return false }
  }

  true
}
