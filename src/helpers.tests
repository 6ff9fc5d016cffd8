import ./advice { Answer, Id, Key, Operation, Update }
import ./notes { Notebook }

// The tests of single modules all use this one record.
pub fn notes_key() -> Key { :notes("amina") }

pub fn note(id: Id) -> Update { Operation { id, request: :note("amina", "note {id}") } }

pub fn question(id: Id) -> Operation { Operation { id, request: :read_notes("amina") } }

pub fn ids(operations: [Operation]) -> List<Id> { operations.map(operation => operation.id) }

pub fn notes_answer(texts: [Text]) -> Answer {
  var notebook = Notebook()
  for text in texts { notebook.push(text) }
  :notes(notebook.notes())
}
