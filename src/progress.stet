// What a leader knows of how far each replica's logs have got. It's lost in a crash.
import ./advice { Id, Key }
import ./quorum { Cluster, ReplicaId }

pub type Progress {
  pub readonly cluster: Cluster,
  pub readonly leader: ReplicaId,

  // For each replica, the logs that it hasn't confirmed in full, and how much of each it has.
  behind: List<Map<Key, Size>>,

  // The operations whose senders are waiting for an answer.
  owed: Set<Id> = Set(),
}
  claim @behind.size == @cluster.size
  claim every method { @cluster == old @cluster and @leader == old @leader }

// How many of the `log_size` entries in `key`'s log the leader believes that `replica` has.
pub spec fn Progress.confirmed(self, replica: Int, key: Key, log_size: Int) -> Int {
  if @behind.get(replica) is some(logs) and logs.get(key) is some(size) { size } else { log_size }
}

// Whether it believes that a majority has the first `size` of them.
pub spec fn Progress.has_majority(self, key: Key, log_size: Int, size: Int) -> Bool {
  2 * range_list(0, @cluster.size).count(replica => @confirmed(replica, key, log_size) >= size)
    > @cluster.size
}

pub spec fn Progress.knows_the_same_as(self, other: Progress) -> Bool {
  identical(self, Progress { ..other, owed: @owed })
}

pub fn Progress.new(cluster: Cluster, leader: ReplicaId) -> Progress {
  claim every replica: Int {
    every key: Key {
      every size: Int { result.confirmed(replica, key, size) == size }
    }
  }

  Progress { cluster, leader, behind: List.filled(cluster.size, Map<Key, Size>()) }
}

// Notes that no follower has the entries of `key`'s log from `position` on.
pub fn Progress.grew(edit self, key: Key, position: Size) {
  claim every replica in 0..@behind.size {
    every other: Key {
      @behind[replica].get(other)
        == if other == key and replica != @leader {
          (old @behind)[replica].get(key) else position
        } else {
          (old @behind)[replica].get(other)
        }
    }
  }

  for replica in 0..@behind.size {
    if replica != @leader { _ = @behind[replica].get_or_insert(key, position) }
  }
}

// Notes that `replica` has `stored` of the `log_size` entries in `key`'s log.
pub fn Progress.confirm(edit self, replica: ReplicaId, key: Key, stored: Size, log_size: Size) {
  if stored >= log_size {
    @behind[replica].swap_remove(key)
  } else if edit @behind[replica].get(key) is some(known) {
    known = max(known, stored)
  }
}

pub fn Progress.lagging_logs(self, replica: ReplicaId) -> read Map<Key, Size> { @behind[replica] }

// How many of the `log_size` entries in `key`'s log a majority holds.
pub fn Progress.committed(self, key: Key, log_size: Size) -> Size {
  claim every size: Int { (size <= result) == @has_majority(key, log_size, size) }

  sizes = @behind.map(logs => logs.get(key) else log_size).sorted()
  prove every size: Int {
    (size <= sizes[sizes.size - @cluster.majority()]) == @has_majority(key, log_size, size)
  } by {
    spec unsorted = @behind.map(logs => logs.get(key) else log_size)
    prove sizes.count(each => each >= size) == unsorted.count(each => each >= size)
    count_by_index(unsorted, size)
    count_same(
      range_list(0, @cluster.size),
      replica => (unsorted.get(replica) else 0) >= size,
      replica => @confirmed(replica, key, log_size) >= size,
    )
    sorted_item_bounds_count(sizes, sizes.size - @cluster.majority(), size)
  }

  sizes[sizes.size - @cluster.majority()]
}

pub fn Progress.owe_answer(edit self, id: Id) { @owed.add(id) }

// Returns whether an answer was owed.
pub fn Progress.settle(edit self, id: Id) -> Bool { @owed.swap_remove(id) }

proof fn count_by_index(sizes: [Size], least: Int) {
  claim sizes.count(each => each >= least)
    == range_list(0, sizes.size).count(at => (sizes.get(at) else 0) >= least)
}

proof fn sorted_item_bounds_count(sizes: [Size], index: Int, least: Int) {
  require 0 <= index < sizes.size
  require every i in 0..sizes.size {
    every j in 0..i { sizes[j] <= sizes[i] }
  }

  claim (sizes[index] >= least) == (sizes.count(each => each >= least) >= sizes.size - index)

  // Either all from `index` on are large enough, or none up to it is.
  if sizes[index] >= least {
    prove sizes[index..].count(each => each >= least) == sizes.size - index
  } else {
    prove sizes[..index + 1].count(each => each >= least) == 0
  }
}

pub proof fn Progress.majority_stays(self, later: Progress, key: Key, log_size: Int, size: Int) {
  require later.cluster == @cluster
  require every replica in 0..@cluster.size {
    if @confirmed(replica, key, log_size) >= size {
      later.confirmed(replica, key, log_size) >= size
    }
  }

  claim if @has_majority(key, log_size, size) { later.has_majority(key, log_size, size) }
}
