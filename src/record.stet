// What one replica stores about one record: the operations that have been ordered, and the updates
// that have only arrived.
import ./advice { Id, Operation, Update }
import ./quorum { Place }

pub data Arrival { update: Update, place: Place }

// Unordered updates, in the order that they arrived.
pub type Arrivals = Map<Id, Arrival>

pub type Record {
  pub readonly log: List<Operation> = [],
  pub readonly arrivals: Arrivals = Map(),
  positions: Map<Id, Size> = Map(),  // where each operation is in the log
}

pub fn Record.new(log: [Operation] = []) -> Record {
  var record = Record {}
  record.extend(log)
  record
}

pub fn Record.position(self, id: Id) -> Size? { @positions.get(id) }

// Stores an update without ordering it, unless it's already here, and returns its place.
//
// A place counts the log too, so a replica that missed an update falls back into step with the
// others when the record is next ordered.
pub fn Record.file(edit self, update: Update) -> Place {
  if @position(update.id) is some(position) { return position }

  place = @log.size + @arrivals.size
  @arrivals.get_or_insert(update.id, Arrival { update, place }).place
}

// Adds operations that the leader has ordered to the log. They no longer wait in the arrival list.
pub fn Record.extend(edit self, operations: [Operation]) {
  for operation in operations {
    @positions[operation.id] = @log.size
    @log.push(operation)
  }

  @arrivals.retain((id, _) => not @positions.has(id))
}

// The leader's step: gives `operation` a position in the log, behind everything that arrived before
// it, and returns that position.
pub fn Record.order(edit self, operation: Operation) -> Size {
  if @position(operation.id) is some(position) { return position }

  var batch = List<Operation>()
  for id, arrival in @arrivals {
    if id == operation.id { break }
    batch.push(arrival.update)
  }

  batch.push(operation)
  @extend(batch)
  @log.size - 1
}
