// How a new leader rebuilds a record's order from the copies that a majority has sent it.
//
// The lists can disagree, so an update is ranked by a middle one of its places: the lowest that
// more than `spare` lists have it at or before. At most `spare` replicas were left out of a quick
// receipt, so they can neither pull a later update ahead of it, nor push it back.
import ./advice { Id, Operation, Update }
import ./quorum { Cluster, Place }
import ./record { Record }

// None if too few lists hold the update for it to have had a quick receipt.
fn rank(cluster: Cluster, copies: [Record], id: Id) -> Place? {
  places = copies.filter_map(record => record.arrivals.get(id)?.place).sorted()
  places.get(cluster.spare())
}

data Ranked { update: Update, rank: Place }

// The unordered updates that may have had a receipt, in an order that respects every receipt.
fn surviving_arrivals(cluster: Cluster, copies: [Record]) -> List<Ranked> {
  var survivors = Map<Id, Ranked>()
  for record in copies {
    for id, arrival in record.arrivals {
      if rank(cluster, copies, id) is some(place) {
        survivors[id] = Ranked { update: arrival.update, rank: place }
      }
    }
  }

  survivors.values().sorted_by(survivor => survivor.rank)
}

// Returns the record's new log. `copies` has an entry for each replica. It's empty for one that
// hasn't reported, or that missed the latest view, so all the logs come from the same leader.
pub fn rebuild(cluster: Cluster, copies: [Record]) -> List<Operation> {
  longest = copies.max_by(record => record.log.size) else return []

  var log = longest.log
  for survivor in surviving_arrivals(cluster, copies) {
    if longest.position(survivor.update.id) is none { log.push(survivor.update) }
  }

  log
}
