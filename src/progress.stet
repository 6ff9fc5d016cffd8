// What a leader knows of how far each replica's logs have got. It's lost in a crash.
import ./advice { Id, Key }
import ./quorum { Cluster, ReplicaId }

pub type Progress {
  cluster: Cluster,
  leader: ReplicaId,

  // For each replica, the logs that it hasn't confirmed in full, and how much of each it has.
  behind: List<Map<Key, Size>>,

  // The operations whose senders are waiting for an answer.
  owed: Set<Id> = Set(),
}

pub fn Progress.new(cluster: Cluster, leader: ReplicaId) -> Progress {
  Progress { cluster, leader, behind: List.filled(cluster.size, Map<Key, Size>()) }
}

// Notes that no follower has the entries of `key`'s log from `position` on.
pub fn Progress.grew(edit self, key: Key, position: Size) {
  for replica in 0..@behind.size {
    if replica != @leader { _ = @behind[replica].get_or_insert(key, position) }
  }
}

// Notes that `replica` has `stored` of the `log_size` entries in `key`'s log.
pub fn Progress.confirm(edit self, replica: ReplicaId, key: Key, stored: Size, log_size: Size) {
  if stored >= log_size {
    @behind[replica].swap_remove(key)
  } else if edit @behind[replica].get(key) is some(known) {
    known = max(known, stored)
  }
}

pub fn Progress.lagging_logs(self, replica: ReplicaId) -> read Map<Key, Size> { @behind[replica] }

// How many of the `log_size` entries in `key`'s log a majority holds.
pub fn Progress.committed(self, key: Key, log_size: Size) -> Size {
  sizes = @behind.map(logs => logs.get(key) else log_size).sorted()
  sizes[sizes.size - @cluster.majority()]
}

pub fn Progress.owe_answer(edit self, id: Id) { @owed.add(id) }

// Returns whether an answer was owed.
pub fn Progress.settle(edit self, id: Id) -> Bool { @owed.swap_remove(id) }
