// How a new leader rebuilds a record's order from the copies that a majority has sent it.
//
// The lists can disagree, so an update is ranked by a middle one of its places: the lowest that
// more than `spare` lists have it at or before. At most `spare` replicas were left out of a quick
// receipt, so they can neither pull a later update ahead of it, nor push it back.
part proofs/recovery

import ./advice { Id, Operation, Update }
import ./quorum { Cluster, Place }
import ./record { Record, includes }

// How many lists have the update at all, and how many have it at `place` or before.
pub spec fn holders(copies: [Record], id: Id) -> Int {
  copies.count(record => record.arrivals.has(id))
}

pub spec fn holders_by(copies: [Record], id: Id, place: Int) -> Int {
  copies.count(record => record.arrivals.get(id) is some(arrival) and arrival.place <= place)
}

pub spec fn outranks(cluster: Cluster, copies: [Record], first: Id, second: Id) -> Bool {
  every place: Int {
    if holders_by(copies, second, place) > cluster.spare() {
      holders_by(copies, first, place - 1) > cluster.spare()
    }
  }
}

// Wherever `second` is in the log, `first` is somewhere before it.
pub spec fn precedes(log: [Operation], first: Id, second: Id) -> Bool {
  every at, operation in log {
    if operation.id == second { includes(log[..at], first) }
  }
}

// None if too few lists hold the update for it to have had a quick receipt.
fn rank(cluster: Cluster, copies: [Record], id: Id) -> Place? {
  claim (result is not none) == (holders(copies, id) > cluster.spare())
  claim every place: Int {
    (result is some(lowest) and lowest <= place)
      == (holders_by(copies, id, place) > cluster.spare())
  }

  places = copies.filter_map(record => record.arrivals.get(id)?.place).sorted()
  prove every place: Int {
    reaches(places, cluster.spare(), place) == (holders_by(copies, id, place) > cluster.spare())
  } by {
    places_count_holders(copies, id, place)
    prove places.count(each => each <= place) == holders_by(copies, id, place)
    sorted_item_bounds_count(places, cluster.spare(), place)
  }

  places.get(cluster.spare())
}

data Ranked { update: Update, rank: Place }

// The unordered updates that may have had a receipt, in an order that respects every receipt.
fn surviving_arrivals(cluster: Cluster, copies: [Record]) -> List<Ranked> {
  claim every survivor in result { rank(cluster, copies, survivor.update.id) == survivor.rank }
  claim every id: Id {
    if holders(copies, id) > cluster.spare() {
      any survivor in result { survivor.update.id == id }
    }
  }

  claim every i in 0..result.size {
    every j in 0..i { result[j].rank <= result[i].rank }
  }

  var survivors = Map<Id, Ranked>()
  for done, record in copies {
    invariant are_ranked(cluster, copies, survivors)
    invariant every earlier in copies[..done] {
      every id, _ in earlier.arrivals {
        survivors.has(id) or holders(copies, id) <= cluster.spare()
      }
    }

    spec before = survivors
    for id, arrival in record.arrivals {
      invariant are_ranked(cluster, copies, survivors)
      invariant every kept, _ in before { survivors.has(kept) }
      invariant every seen, _ in record.arrivals {
        _rest.has(seen) or survivors.has(seen) or holders(copies, seen) <= cluster.spare()
      }

      if rank(cluster, copies, id) is some(place) {
        survivors[id] = Ranked { update: arrival.update, rank: place }
      }
    }
  }

  survivors.values().sorted_by(survivor => survivor.rank)
}

// Returns the record's new log. `copies` has an entry for each replica. It's empty for one that
// hasn't reported, or that missed the latest view, so all the logs come from the same leader.
pub fn rebuild(cluster: Cluster, copies: [Record]) -> List<Operation> {
  claim copies.is_empty() or any longest in copies {
    longest.log.is_prefix_of(result)
      and every record in copies { record.log.size <= longest.log.size }
  }

  claim every id: Id {
    if holders(copies, id) > cluster.spare() { includes(result, id) }
  }

  claim every first: Id {
    every second: Id {
      if outranks(cluster, copies, first, second)
          and every record in copies { not includes(record.log, second) } {
        precedes(result, first, second)
      }
    }
  }

  longest = copies.max_by(record => record.log.size) else return []

  var log = longest.log
  survivors = surviving_arrivals(cluster, copies)
  for done, survivor in survivors {
    invariant longest.log.is_prefix_of(log)
    invariant every earlier in survivors[..done] { includes(log, earlier.update.id) }
    invariant follows_ranks(cluster, copies, longest.log, log)

    prove every first: Id {
      if outranks(cluster, copies, first, survivor.update.id) { includes(log, first) }
    } by {
      if outranks(cluster, copies, first, survivor.update.id) {
        prove holders_by(copies, survivor.update.id, survivor.rank) > cluster.spare()
        prove holders_by(copies, first, survivor.rank - 1) > cluster.spare()
        prove rank(cluster, copies, first) is some(lower) and lower < survivor.rank
        prove any earlier in survivors[..done] { earlier.update.id == first }
      }
    }

    if longest.position(survivor.update.id) is none { log.push(survivor.update) }
  }

  log
}
