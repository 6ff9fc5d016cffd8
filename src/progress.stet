// What a leader knows of how far each replica's logs have got. It's lost in a crash.
import ./advice { Key }
import ./quorum { Cluster, ReplicaId }

pub type Progress {
  cluster: Cluster,
  leader: ReplicaId,

  // For each replica, the logs that it hasn't confirmed in full, and how much of each it has.
  behind: List<Map<Key, Size>>,

  // For each record, the log positions whose senders are waiting for an answer.
  waiting: Map<Key, List<Size>> = Map(),
}

pub fn Progress.new(cluster: Cluster, leader: ReplicaId) -> Progress {
  Progress { cluster, leader, behind: List.filled(cluster.size, Map<Key, Size>()) }
}

// Notes that no follower has the entries of `key`'s log from `position` on.
pub fn Progress.grew(edit self, key: Key, position: Size) {
  for replica in 0..@behind.size {
    if replica != @leader { _ = @behind[replica].get_or_insert(key, position) }
  }
}

// Notes that `replica` has `stored` of the `log_size` entries in `key`'s log.
pub fn Progress.confirm(edit self, replica: ReplicaId, key: Key, stored: Size, log_size: Size) {
  if stored >= log_size {
    @behind[replica].swap_remove(key)
  } else if edit @behind[replica].get(key) is some(known) {
    known = max(known, stored)
  }
}

pub fn Progress.lagging_logs(self, replica: ReplicaId) -> read Map<Key, Size> { @behind[replica] }

pub fn Progress.wait_for(edit self, key: Key, position: Size) {
  @waiting.get_or_insert(key, []).push_unique(position)
}

fn Progress.is_committed(self, key: Key, position: Size) -> Bool {
  holders =
    @behind.count(logs => if logs.get(key) is some(stored) { position < stored } else { true })
  holders >= @cluster.majority()
}

// Returns the awaited positions in `key`'s log that a majority now holds, and stops awaiting them.
pub fn Progress.take_committed(edit self, key: Key) -> List<Size> {
  awaited = @waiting.get(key) else return []
  committed = awaited.filter(position => @is_committed(key, position))
  @waiting[key].retain(position => not committed.has(position))
  committed
}
