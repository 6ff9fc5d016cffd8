part of recovery

spec fn are_ranked(cluster: Cluster, copies: [Record], survivors: Map<Id, Ranked>) -> Bool {
  every id, survivor in survivors {
    survivor.update.id == id
      and rank(cluster, copies, id) == survivor.rank
      and any record in copies { record.holds(survivor.update) }
  }
}

spec fn follows_ranks(
  cluster: Cluster,
  copies: [Record],
  ordered: [Operation],
  log: [Operation],
) -> Bool {
  every first: Id {
    every second: Id {
      if outranks(cluster, copies, first, second) and not includes(ordered, second) {
        precedes(log, first, second)
      }
    }
  }
}

proof fn places_count_holders(copies: [Record], id: Id, place: Int) {
  claim copies.filter_map(record => record.arrivals.get(id)?.place).count(each => each <= place)
    == holders_by(copies, id, place)

  if copies.size > 0 { places_count_holders(copies[..copies.size - 1], id, place) }
}

spec fn reaches(places: [Place], index: Int, place: Int) -> Bool {
  0 <= index < places.size and places[index] <= place
}

proof fn sorted_item_bounds_count(places: [Place], index: Int, place: Int) {
  require index >= 0
  require every i in 0..places.size {
    every j in 0..i { places[j] <= places[i] }
  }

  claim reaches(places, index, place) == (places.count(each => each <= place) > index)
}

spec fn is_listed(witness: Witness, view: View, update: Id) -> Bool {
  is_faithful(witness, view, update) and not includes(witness.copy_of_record.log, update)
}

spec fn has_by(record: Record, id: Id, place: Int) -> Bool {
  record.arrivals.get(id) is some(arrival) and arrival.place <= place
}

// Most of any majority agreed on the update's place, and only the spare ones can have put `later`
// at that place or before it.
proof fn same_place_outranks(
  cluster: Cluster,
  witnesses: [Witness],
  agreed: Filing,
  update: Id,
  later: Id,
) {
  require witnesses.size == cluster.size
  require witnesses.count(witness => witness.filing == agreed) >= cluster.large_quorum()
  require witnesses.count(witness => witness.has_reported) >= cluster.majority()
  require every witness in witnesses { is_listed(witness, agreed.view, update) }
  claim holders(copies_from(witnesses), update) > cluster.spare()
  claim if every witness in witnesses { came_later(witness, agreed.view, later) } {
    outranks(cluster, copies_from(witnesses), update, later)
  }

  spec copies = copies_from(witnesses)
  prove every place: Int {
    if place >= agreed.place { holders_by(copies, update, place) > cluster.spare() }
  } by {
    if place >= agreed.place {
      overlap(
        witnesses,
        witness => witness.filing == agreed,
        witness => witness.has_reported,
        witness => has_by(witness.copy_of_record, update, place),
      )
    }
  }

  prove holders_by(copies, update, agreed.place) <= holders(copies, update)
  if every witness in witnesses { came_later(witness, agreed.view, later) } {
    prove every place: Int {
      if place <= agreed.place { holders_by(copies, later, place) <= cluster.spare() }
    }
  }
}

// Each list that has `later` has the update before it.
proof fn every_replica_outranks(
  cluster: Cluster,
  witnesses: [Witness],
  view: View,
  update: Id,
  later: Id,
) {
  require every witness in witnesses {
    witness.filing?.view == view and is_listed(witness, view, update)
  }

  require witnesses.count(witness => witness.has_reported) >= cluster.majority()
  claim holders(copies_from(witnesses), update) > cluster.spare()
  claim if every witness in witnesses { came_later(witness, view, later) } {
    outranks(cluster, copies_from(witnesses), update, later)
  }

  spec copies = copies_from(witnesses)
  if every witness in witnesses { came_later(witness, view, later) } {
    prove every place: Int {
      holders_by(copies, update, place - 1) >= holders_by(copies, later, place)
    }
  }
}

// If all that pass both `f` and `g` pass `both`, those are at least the overlap of the two counts.
proof fn overlap(
  witnesses: [Witness],
  f: fn(Witness) -> Bool,
  g: fn(Witness) -> Bool,
  both: fn(Witness) -> Bool,
) {
  require every witness in witnesses {
    if f(witness) and g(witness) { both(witness) }
  }

  claim witnesses.count(both) >= witnesses.count(f) + witnesses.count(g) - witnesses.size
}
