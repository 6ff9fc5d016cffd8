// How a new leader rebuilds a record's order from the copies that a majority has sent it.
//
// The lists can disagree, so an update is ranked by a middle one of its places: the lowest that
// more than `spare` lists have it at or before. At most `spare` replicas were left out of a quick
// receipt, so they can neither pull a later update ahead of it, nor push it back.
part proofs/recovery

import ./advice { Id, Operation, Update }
import ./quorum { Cluster, Filing, Grounds, Place, View, is_backed }
import ./record { Record, has_no_repeats, includes, precedes }

// How many lists have the update at all, and how many have it at `place` or before.
pub spec fn holders(copies: [Record], id: Id) -> Int {
  copies.count(record => record.arrivals.has(id))
}

pub spec fn holders_by(copies: [Record], id: Id, place: Int) -> Int {
  copies.count(record => record.arrivals.get(id) is some(arrival) and arrival.place <= place)
}

pub spec fn outranks(cluster: Cluster, copies: [Record], first: Id, second: Id) -> Bool {
  every place: Int {
    if holders_by(copies, second, place) > cluster.spare() {
      holders_by(copies, first, place - 1) > cluster.spare()
    }
  }
}

// All that `rebuild` promises of the log that it returns.
pub spec fn is_rebuilt(cluster: Cluster, copies: [Record], log: [Operation]) -> Bool {
  keeps_longest_log = copies.is_empty() or any longest in copies {
    longest.log.is_prefix_of(log) and every record in copies { record.log.size <= longest.log.size }
  }

  keeps_what_may_have_a_receipt = every id: Id {
    if holders(copies, id) > cluster.spare() { includes(log, id) }
  }

  goes_by_rank = every first: Id {
    every second: Id {
      if outranks(cluster, copies, first, second)
          and every record in copies { not includes(record.log, second) } {
        precedes(log, first, second)
      }
    }
  }

  makes_nothing_up = every operation in log {
    any record in copies { record.holds(operation) }
  }

  repeats_nothing = has_no_repeats(log) or any record in copies { not has_no_repeats(record.log) }
  keeps_longest_log
    and keeps_what_may_have_a_receipt
    and goes_by_rank
    and makes_nothing_up
    and repeats_nothing
}

// None if too few lists hold the update for it to have had a quick receipt.
fn rank(cluster: Cluster, copies: [Record], id: Id) -> Place? {
  claim (result is not none) == (holders(copies, id) > cluster.spare())
  claim every place: Int {
    (result is some(lowest) and lowest <= place)
      == (holders_by(copies, id, place) > cluster.spare())
  }

  places = copies.filter_map(record => record.arrivals.get(id)?.place).sorted()
  prove every place: Int {
    reaches(places, cluster.spare(), place) == (holders_by(copies, id, place) > cluster.spare())
  } by {
    places_count_holders(copies, id, place)
    prove places.count(each => each <= place) == holders_by(copies, id, place)
    sorted_item_bounds_count(places, cluster.spare(), place)
  }

  places.get(cluster.spare())
}

data Ranked { update: Update, rank: Place }

// The unordered updates that may have had a receipt, in an order that respects every receipt.
fn surviving_arrivals(cluster: Cluster, copies: [Record]) -> List<Ranked> {
  claim every survivor in result { rank(cluster, copies, survivor.update.id) == survivor.rank }
  claim every id: Id {
    if holders(copies, id) > cluster.spare() {
      any survivor in result { survivor.update.id == id }
    }
  }

  claim every i in 0..result.size {
    every j in 0..i { result[j].rank <= result[i].rank }
  }

  claim result.all_distinct(survivor => survivor.update.id)
  claim every survivor in result {
    any record in copies { record.holds(survivor.update) }
  }

  var survivors = Map<Id, Ranked>()
  for done, record in copies {
    invariant are_ranked(cluster, copies, survivors)
    invariant every earlier in copies[..done] {
      every id, _ in earlier.arrivals {
        survivors.has(id) or holders(copies, id) <= cluster.spare()
      }
    }

    spec before = survivors
    for id, arrival in record.arrivals {
      invariant every kept, _ in before { survivors.has(kept) }
      invariant every seen, _ in record.arrivals {
        _rest.has(seen) or survivors.has(seen) or holders(copies, seen) <= cluster.spare()
      }

      if rank(cluster, copies, id) is some(place) {
        survivors[id] = Ranked { update: arrival.update, rank: place }
      }
    }
  }

  survivors.values().sorted_by(survivor => survivor.rank)
}

// Returns the record's new log. `copies` has an entry for each replica. It's empty for one that
// hasn't reported, or that missed the latest view, so all the logs come from the same leader.
pub fn rebuild(cluster: Cluster, copies: [Record]) -> List<Operation> {
  claim is_rebuilt(cluster, copies, result)

  longest = copies.max_by(record => record.log.size) else return []

  var log = longest.log
  survivors = surviving_arrivals(cluster, copies)
  for done, survivor in survivors {
    invariant every earlier in survivors[..done] { includes(log, earlier.update.id) }
    invariant follows_ranks(cluster, copies, longest.log, log)
    invariant every operation in log {
      any record in copies { record.holds(operation) }
    }

    invariant if has_no_repeats(longest.log) { has_no_repeats(log) }
    invariant every later in survivors[done..] {
      includes(log, later.update.id) == includes(longest.log, later.update.id)
    }

    prove every first: Id {
      if outranks(cluster, copies, first, survivor.update.id) { includes(log, first) }
    } by {
      if outranks(cluster, copies, first, survivor.update.id) {
        prove holders_by(copies, survivor.update.id, survivor.rank) > cluster.spare()
        prove rank(cluster, copies, first) is some(lower) and lower < survivor.rank
      }
    }

    if longest.position(survivor.update.id) is none { log.push(survivor.update) }
  }

  log
}

// One replica's part in an update's receipt, and in the recovery that follows.
pub data Witness { filing: Filing?, has_reported: Bool, copy_of_record: Record }

// Ties the sender's rule to the new leader's. The `require` lines say that the reports are a
// majority's, and true to what those replicas told the update's sender. proofs/receipts.stet shows
// that they always are.
pub proof fn quick_receipt_is_honored(
  cluster: Cluster,
  witnesses: [Witness],
  view: View,
  grounds: Grounds,
  update: Id,
  later: Id,
  log: [Operation],
) {
  require witnesses.size == cluster.size
  require is_backed(cluster, witnesses.map(witness => witness.filing), view, grounds)
  require witnesses.count(witness => witness.has_reported) >= cluster.majority()
  require every witness in witnesses { is_faithful(witness, view, update) }
  require logs_agree(copies_from(witnesses))
  require is_rebuilt(cluster, copies_from(witnesses), log)

  // Recovery keeps the update.
  claim includes(log, update)

  // It also puts it ahead of any unordered update that was sent after its receipt.
  claim if every witness in witnesses { came_later(witness, view, later) } {
    precedes(log, update, later)
  }

  spec copies = copies_from(witnesses)
  if every record in copies { not includes(record.log, update) } {
    if grounds is :same_place(_, place) {
      same_place_outranks(cluster, witnesses, Filing { view, place }, update, later)
    } else {
      every_replica_outranks(cluster, witnesses, view, update, later)
    }
  }
}

pub spec fn copies_from(witnesses: [Witness]) -> [Record] {
  witnesses.map(witness => witness.copy_of_record)
}

// A replica that reports still has what it filed, at the same place or else in its log.
pub spec fn is_faithful(witness: Witness, view: View, update: Id) -> Bool {
  record = witness.copy_of_record
  if not witness.has_reported { return record.arrivals.is_empty() }

  if witness.filing is some(filing) and filing.view == view {
    includes(record.log, update) or record.arrivals.get(update)?.place == filing.place
  } else {
    true
  }
}

// `later` is in no log, and a replica that took part in the receipt got it afterwards, if at all.
pub spec fn came_later(witness: Witness, view: View, later: Id) -> Bool {
  record = witness.copy_of_record
  if includes(record.log, later) { return false }

  if witness.filing is some(filing)
      and filing.view == view
      and record.arrivals.get(later) is some(arrival) {
    arrival.place > filing.place
  } else {
    true
  }
}

// The logs were all copied from one leader's.
pub spec fn logs_agree(copies: [Record]) -> Bool {
  every a in copies {
    every b in copies { a.log.size > b.log.size or a.log.is_prefix_of(b.log) }
  }
}
