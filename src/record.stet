// What one replica stores about one record: the operations that have been ordered, and the updates
// that have only arrived.
import ./advice { Id, Operation, Update }
import ./quorum { Place }

pub data Arrival { update: Update, place: Place }

// Unordered updates, in the order that they arrived.
pub type Arrivals = Map<Id, Arrival>

pub type Record {
  pub readonly log: List<Operation> = [],
  pub readonly arrivals: Arrivals = Map(),
  positions: Map<Id, Size> = Map(),  // where each operation is in the log
}
  claim every id, position in @positions { position < @log.size and @log[position].id == id }
  claim every operation in @log { @positions.has(operation.id) }
  claim every id, arrival in @arrivals { arrival.update.id == id and not @positions.has(id) }
  claim every _, arrival in @arrivals { arrival.place < @log.size + @arrivals.size }

pub spec fn includes(operations: [Operation], id: Id) -> Bool {
  any operation in operations { operation.id == id }
}

// Wherever `second` is in the log, `first` is somewhere before it.
pub spec fn precedes(log: [Operation], first: Id, second: Id) -> Bool {
  every at, operation in log {
    if operation.id == second { includes(log[..at], first) }
  }
}

pub spec fn has_no_repeats(log: [Operation]) -> Bool {
  every i in 0..log.size {
    every j in 0..i { log[i].id != log[j].id }
  }
}

// Whether the operation is here, ordered or not.
pub spec fn Record.holds(self, operation: Operation) -> Bool {
  @log.has(operation)
    or (@arrivals.get(operation.id) is some(arrival) and arrival.update == operation)
}

pub fn Record.new(log: [Operation] = []) -> Record {
  var record = Record {}
  record.extend(log)
  record
}

pub fn Record.position(self, id: Id) -> Size? {
  claim (result is not none) == includes(@log, id)
  claim if result is some(position) { position < @log.size and @log[position].id == id }

  @positions.get(id)
}

// Stores an update without ordering it, unless it's already here, and returns its place.
//
// A place counts the log too, so a replica that missed an update falls back into step with the
// others when the record is next ordered.
pub fn Record.file(edit self, update: Update) -> Place {
  // Filing orders nothing, and moves nothing that arrived earlier.
  claim @log == old @log
  claim every id, arrival in old @arrivals { @arrivals.get(id) == arrival }
  claim includes(@log, update.id) or @arrivals.get(update.id)?.place == result

  // A new arrival's place is after all of theirs.
  claim if not includes(@log, update.id) and not (old @arrivals).has(update.id) {
    every _, arrival in old @arrivals { arrival.place < result }
  }

  if @position(update.id) is some(position) { return position }

  place = @log.size + @arrivals.size
  @arrivals.get_or_insert(update.id, Arrival { update, place }).place
}

// Adds operations that the leader has ordered to the log. They no longer wait in the arrival list.
pub fn Record.extend(edit self, operations: [Operation]) {
  claim @log == old @log + operations
  claim every id, arrival in old @arrivals {
    includes(operations, id) or @arrivals.get(id) == arrival
  }

  // Each operation takes at most one arrival's spot, so the next place never goes down.
  spec waiting = @arrivals.keys()
  for done, operation in operations {
    invariant waiting.count(id => not @positions.has(id)) >= waiting.size - done

    proof one_fewer_at_most(waiting, @positions, operation.id)
    @positions[operation.id] = @log.size
    @log.push(operation)
  }

  @arrivals.retain((id, _) => not @positions.has(id))
  prove @arrivals.size >= waiting.size - operations.size
}

// The leader's step: gives `operation` a position in the log, behind everything that arrived before
// it, and returns that position.
pub fn Record.order(edit self, operation: Operation) -> Size {
  claim (old @log).is_prefix_of(@log)
  claim result < @log.size and @log[result].id == operation.id

  // A new question comes after every update that the leader has filed for its record.
  claim if not includes(old @log, operation.id) and not (old @arrivals).has(operation.id) {
    result >= (old @log).size and every id, _ in old @arrivals { includes(@log[..result], id) }
  }

  if @position(operation.id) is some(position) { return position }

  var batch = List<Operation>()
  for id, arrival in @arrivals {
    if id == operation.id { break }
    batch.push(arrival.update)
  }

  batch.push(operation)
  @extend(batch)
  @log.size - 1
}

proof fn one_fewer_at_most(waiting: [Id], positions: Map<Id, Size>, logged: Id) {
  require every i in 0..waiting.size {
    every j in 0..i { waiting[i] != waiting[j] }
  }

  claim waiting.count(id => not positions.has(id) and id != logged)
    >= waiting.count(id => not positions.has(id)) - 1
}
