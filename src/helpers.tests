import ./advice { Id, Key, Operation, Update }

// The tests of single modules all use this one record.
pub fn notes_key() -> Key { :notes("amina") }

pub fn note(id: Id) -> Update { Operation { id, request: :note("amina", "note {id}") } }

pub fn question(id: Id) -> Operation { Operation { id, request: :read_notes("amina") } }

pub fn ids(operations: [Operation]) -> List<Id> { operations.map(operation => operation.id) }
