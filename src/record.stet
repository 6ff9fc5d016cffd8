// What one replica stores about one record: the operations that have been ordered, and the updates
// that have only arrived.
import ./advice { Id, Operation, Update }
import ./quorum { Place }

pub data Arrival { update: Update, place: Place }

// Unordered updates, in the order that they arrived.
pub type Arrivals = Map<Id, Arrival>

pub type Record {
  pub readonly log: List<Operation> = [],
  pub readonly arrivals: Arrivals = Map(),
  positions: Map<Id, Size> = Map(),  // where each operation is in the log
}
  claim every id, position in @positions { position < @log.size and @log[position].id == id }
  claim every operation in @log { @positions.has(operation.id) }
  claim every id, arrival in @arrivals { arrival.update.id == id and not @positions.has(id) }
  claim every _, arrival in @arrivals { arrival.place < @log.size + @arrivals.size }
  claim are_in_place_order(@arrivals)
  claim every method { (old self).grows_into(self) }

pub spec fn includes(operations: [Operation], id: Id) -> Bool {
  any operation in operations { operation.id == id }
}

// Wherever `second` is in the log, `first` is somewhere before it.
pub spec fn precedes(log: [Operation], first: Id, second: Id) -> Bool {
  every at, operation in log {
    if operation.id == second { includes(log[..at], first) }
  }
}

pub spec fn has_no_repeats(log: [Operation]) -> Bool {
  every i in 0..log.size {
    every j in 0..i { log[i].id != log[j].id }
  }
}

// Whether the operation is here, ordered or not.
pub spec fn Record.holds(self, operation: Operation) -> Bool {
  @log.has(operation)
    or (@arrivals.get(operation.id) is some(arrival) and arrival.update == operation)
}

pub spec fn Record.holds_only(self, earlier: Record) -> Bool {
  every held: Operation {
    if @holds(held) { earlier.holds(held) }
  }
}

spec fn are_in_place_order(arrivals: Arrivals) -> Bool {
  entries = arrivals.entry_list()
  every i in 0..entries.size {
    every j in 0..i { entries[j].value.place < entries[i].value.place }
  }
}

pub spec fn Record.empty() -> Record { Record {} }

pub spec fn Record.next_place(self) -> Int { @log.size + @arrivals.size }

// All that can happen to a record within a view. Its log grows, an arrival keeps its place until
// it's ordered, and a new arrival gets a later place than any so far.
pub spec fn Record.grows_into(self, later: Record) -> Bool {
  @log.is_prefix_of(later.log)
    and @next_place() <= later.next_place()
    and every id, arrival in @arrivals {
      includes(later.log, id) or later.arrivals.get(id) == arrival
    }
    and every id, arrival in later.arrivals {
      @arrivals.get(id) == arrival or arrival.place >= @next_place()
    }
}

// The record has `first`, and has `second` behind it if at all.
pub spec fn Record.has_ahead(self, first: Id, second: Id) -> Bool {
  precedes(@log, first, second)
    and (includes(@log, first)
      or (@arrivals.get(first) is some(ahead)
        and not (@arrivals.get(second) is some(other) and other.place <= ahead.place)))
}

// What a leader's record does besides: nothing is ordered twice, or out of its turn.
pub spec fn Record.keeps_turns_in(self, later: Record) -> Bool {
  (not has_no_repeats(@log) or has_no_repeats(later.log)) and every first: Id {
    every second: Id {
      if @has_ahead(first, second) { later.has_ahead(first, second) }
    }
  }
}

pub fn Record.new(log: [Operation] = []) -> Record {
  claim result.log == log and result.arrivals.is_empty()
  claim if log.is_empty() { identical(result, Record.empty()) }

  var record = Record {}
  record.extend(log)
  record
}

pub fn Record.position(self, id: Id) -> Size? {
  claim (result is not none) == includes(@log, id)
  claim if result is some(position) { position < @log.size and @log[position].id == id }

  @positions.get(id)
}

// Stores an update without ordering it, unless it's already here, and returns its place.
//
// A place counts the log too, so a replica that missed an update falls back into step with the
// others when the record is next ordered.
pub fn Record.file(edit self, update: Update) -> Place {
  // Filing orders nothing, and moves nothing that arrived earlier.
  claim @log == old @log
  claim every id, arrival in old @arrivals { @arrivals.get(id) == arrival }
  claim includes(@log, update.id) or @arrivals.get(update.id)?.place == result

  // A new arrival's place is after all of theirs.
  claim if not includes(@log, update.id) and not (old @arrivals).has(update.id) {
    every _, arrival in old @arrivals { arrival.place < result }
  }

  claim (old self).keeps_turns_in(self)
  claim every _, arrival in @arrivals {
    (old self).holds(arrival.update) or arrival.update == update
  }

  if @position(update.id) is some(position) { return position }

  place = @log.size + @arrivals.size
  @arrivals.get_or_insert(update.id, Arrival { update, place }).place
}

// Adds operations that the leader has ordered to the log. They no longer wait in the arrival list.
pub fn Record.extend(edit self, operations: [Operation]) {
  claim @log == old @log + operations
  claim every id, arrival in old @arrivals {
    includes(operations, id) or @arrivals.get(id) == arrival
  }

  claim every id, arrival in @arrivals { (old @arrivals).get(id) == arrival }

  // Each operation takes at most one arrival's spot, so the next place never goes down.
  spec waiting = @arrivals.keys()
  for done, operation in operations {
    invariant waiting.count(id => not @positions.has(id)) >= waiting.size - done

    proof one_fewer_at_most(waiting, @positions, operation.id)
    @positions[operation.id] = @log.size
    @log.push(operation)
  }

  @arrivals.retain((id, _) => not @positions.has(id))
  prove @arrivals.size >= waiting.size - operations.size
}

// The leader's step: gives `operation` a position in the log, behind everything that arrived before
// it, and returns that position.
pub fn Record.order(edit self, operation: Operation) -> Size {
  claim (old @log).is_prefix_of(@log)
  claim result < @log.size and @log[result].id == operation.id

  // A new question comes after every update that the leader has filed for its record.
  claim if not includes(old @log, operation.id) and not (old @arrivals).has(operation.id) {
    result >= (old @log).size and every id, _ in old @arrivals { includes(@log[..result], id) }
  }

  claim (old self).keeps_turns_in(self)
  claim every held: Operation {
    if @holds(held) { (old self).holds(held) or held == operation }
  }

  if @position(operation.id) is some(position) { return position }

  var batch = List<Operation>()
  for id, arrival in @arrivals {
    if id == operation.id { break }
    batch.push(arrival.update)
  }

  batch.push(operation)
  @extend(batch)
  @log.size - 1
}

// The leader's step for a profile: orders every arrival, and adds nothing of its own.
pub fn Record.order_arrivals(edit self) {
  claim @arrivals.is_empty() and @log.size == (old self).next_place()
  claim (old self).keeps_turns_in(self)
  claim @holds_only(old self)

  var batch = List<Operation>()
  for _, arrival in @arrivals { batch.push(arrival.update) }
  @extend(batch)
}

proof fn one_fewer_at_most(waiting: [Id], positions: Map<Id, Size>, logged: Id) {
  require every i in 0..waiting.size {
    every j in 0..i { waiting[i] != waiting[j] }
  }

  claim waiting.count(id => not positions.has(id) and id != logged)
    >= waiting.count(id => not positions.has(id)) - 1
}
