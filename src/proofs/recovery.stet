part of recovery

spec fn are_ranked(cluster: Cluster, copies: [Record], survivors: Map<Id, Ranked>) -> Bool {
  every id, survivor in survivors {
    survivor.update.id == id and rank(cluster, copies, id) == survivor.rank
  }
}

spec fn follows_ranks(
  cluster: Cluster,
  copies: [Record],
  ordered: [Operation],
  log: [Operation],
) -> Bool {
  every first: Id {
    every second: Id {
      if outranks(cluster, copies, first, second) and not includes(ordered, second) {
        precedes(log, first, second)
      }
    }
  }
}

proof fn places_count_holders(copies: [Record], id: Id, place: Int) {
  claim copies.filter_map(record => record.arrivals.get(id)?.place).count(each => each <= place)
    == holders_by(copies, id, place)

  if copies.size > 0 { places_count_holders(copies[..copies.size - 1], id, place) }
}

spec fn reaches(places: [Place], index: Int, place: Int) -> Bool {
  0 <= index < places.size and places[index] <= place
}

proof fn sorted_item_bounds_count(places: [Place], index: Int, place: Int) {
  require index >= 0
  require every i in 0..places.size {
    every j in 0..i { places[j] <= places[i] }
  }

  claim reaches(places, index, place) == (places.count(each => each <= place) > index)

  if index < places.size {
    if places[index] <= place {
      count_join(places[..index + 1], places[index + 1..], each => each <= place)
      prove places[..index + 1].count(each => each <= place) == index + 1
    } else {
      count_join(places[..index], places[index..], each => each <= place)
      prove places[index..].count(each => each <= place) == 0
    }
  }
}
