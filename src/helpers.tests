import ./advice { Answer, Id, Key, Operation, Update }
import ./notes { Notebook }
import ./record { Record }

// The tests of single modules all use this one record.
pub fn notes_key() -> Key { :notes("amina") }

pub fn note(id: Id) -> Update { Operation { id, request: :note("amina", "note {id}") } }

pub fn question(id: Id) -> Operation { Operation { id, request: :read_notes("amina") } }

pub fn set(id: Id, field: Str, value: Str) -> Update {
  Operation { id, request: :set("amina", field, value) }
}

pub fn profile(id: Id, named: [Text] = []) -> Operation {
  Operation { id, request: :profile("amina", named) }
}

pub fn profile_answer(fields: List<(Text, Text)>) -> Answer { :profile(Map.of_pairs(fields)) }

pub fn ids(operations: [Operation]) -> List<Id> { operations.map(operation => operation.id) }

// A record with this log, at which these notes have then arrived.
pub fn holding(arrived: [Id], log: [Operation] = []) -> Record {
  var record = Record.new(log)
  for id in arrived { _ = record.file(note(id)) }
  record
}

pub fn notes_answer(texts: [Text]) -> Answer {
  var notebook = Notebook()
  for text in texts { notebook.push(text) }
  :notes(notebook.notes())
}
