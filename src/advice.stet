// What farmers can ask of the advice line, and what each request does to the stored data.
import ./notes { Notebook, Notes }

// Names a record, which is the unit of ordering. A request is ordered in exactly one record.
//
// A profile takes no place in the fields that it shows, so a farmer's profiles have a record of
// their own, which holds no data.
pub type Key = notes(farmer: Text) | field(farmer: Text, name: Text) | profiles(farmer: Text)

pub type Request =
  | note(farmer: Text, text: Text)
  | set(farmer: Text, field: Text, value: Text)
  | read_notes(farmer: Text)
  | read_field(farmer: Text, field: Text)
  | change(farmer: Text, field: Text, from: Text?, to: Text)  // only if the field holds `from`
  | profile(farmer: Text, named: List<Text>)                  // every field, if none is named

pub type Answer =
  | receipt
  | notes(Notes)
  | value(Text?)
  | changed
  | refused(found: Text?)
  | profile(Fields)

// The value of each covered field that's set, by the field's name.
pub type Fields = Map<Text, Text>

// A request keeps its id when it's sent again, so that it's only applied once.
pub type Id = Size
pub data Operation { id: Id, request: Request }

// An operation that may take the quick path.
pub type Update = Operation where not it.request.reveals_data()

// What one record holds. A record of notes leaves `value` unset, and a field has no notes.
pub data Contents { notes: Notebook = Notebook(), value: Text? = none }

pub fn Request.key(self) -> Key {
  match self {
    :note(farmer, _) | :read_notes(farmer) => :notes(farmer)
    :set(farmer, field, _) | :read_field(farmer, field) | :change(farmer, field, _, _) =>
      :field(farmer, field)
    :profile(farmer, _) => :profiles(farmer)
  }
}

// Whether this is a profile that shows that record.
pub spec fn Request.covers(self, key: Key) -> Bool {
  self is :profile(farmer, named)
    and key is :field(owner, name)
    and owner == farmer
    and asks_for(named, name)
}

pub spec fn asks_for(named: [Text], name: Text) -> Bool { named.is_empty() or named.has(name) }

// Two requests share an order just if they're about the same thing of the same farmer's.
pub proof fn records_are_separate(a: Request, b: Request) {
  claim (a.key() == b.key()) == (subject_of(a) == subject_of(b))
}

// The farmer, the field if it's about a single one, and whether it's a profile.
spec fn subject_of(request: Request) -> (Text, Text?, Bool) {
  match request {
    :note(farmer, _) => (farmer, none, false)
    :read_notes(farmer) => (farmer, none, false)
    :set(farmer, field, _) => (farmer, field, false)
    :read_field(farmer, field) => (farmer, field, false)
    :change(farmer, field, _, _) => (farmer, field, false)
    :profile(farmer, _) => (farmer, none, true)
  }
}

// A conditional change counts, since even "changed" tells its sender what the field held.
pub fn Request.reveals_data(self) -> Bool {
  match self {
    :note(_, _) | :set(_, _, _) => false
    :read_notes(_) | :read_field(_, _) | :change(_, _, _, _) | :profile(_, _) => true
  }
}

// Use this in place of `==`, as for Notes.
pub fn Answer.is_same_as(self, other: Answer) -> Bool {
  if self is :notes(ours) and other is :notes(theirs) { return ours.is_same_as(theirs) }
  self == other
}

pub fn Contents.answer(self, request: Request) -> Answer {
  // Whatever is stored, an update gets a bare receipt, and nothing else does.
  claim (result is :receipt) == not request.reveals_data()

  match request {
    :note(_, _) | :set(_, _, _) => :receipt
    :read_notes(_) => :notes(@notes.notes())
    :read_field(_, _) => :value(@value)
    :change(_, _, from, _) => if @value == from { :changed } else { :refused(@value) }
    :profile(_, _) => panic("no one record answers a profile")
  }
}

pub fn Contents.apply(edit self, request: Request) {
  match request {
    :note(_, text) => @notes.push(text)
    :set(_, _, value) => @value = value
    :change(_, _, from, to) => if @value == from { @value = to }
    :read_notes(_) | :read_field(_, _) | :profile(_, _) => {}
  }
}

// Every note that these operations add, in their order.
pub spec fn notes_after(operations: [Operation]) -> [Text] {
  last = operations.last() else return []
  earlier = notes_after(operations[..operations.size - 1])
  if last.request is :note(_, text) { earlier + [text] } else { earlier }
}

// What the last `set` wrote, unless a later change found the value that it expected.
pub spec fn value_after(operations: [Operation]) -> Text? {
  last = operations.last() else return none
  earlier = value_after(operations[..operations.size - 1])
  match last.request {
    :set(_, _, value) => value
    :change(_, _, from, to) if from == earlier => to
    else => earlier
  }
}

// Whether `answer` reflects all of `earlier` and nothing else. What a profile shows comes from
// other records, so it has claims of its own.
pub spec fn reflects(answer: Answer, earlier: [Operation], request: Request) -> Bool {
  match request {
    :note(_, _) | :set(_, _, _) => answer is :receipt
    :read_notes(_) => answer is :notes(notes) and notes.texts() == notes_after(earlier)
    :read_field(_, _) => answer is :value(value) and value == value_after(earlier)
    :change(_, _, from, _) => if from == value_after(earlier) {
      answer is :changed
    } else {
      answer is :refused(found) and found == value_after(earlier)
    }
    :profile(_, _) => answer is :profile(_)
  }
}

// The answer to `request` if it's ordered just after `earlier`, which are on the same record.
//
// It's worked out afresh in `contents`. What that held before can't change the answer, but lets it
// share its notes with earlier answers.
pub fn answer_after(earlier: [Operation], request: Request, edit contents: Contents) -> Answer {
  require request is not :profile(_, _)
  claim reflects(result, earlier, request)

  // No note is missing from a read, and a read never shows one that nobody sent.
  claim if result is :notes(notes) {
    every text: Text {
      notes.texts().has(text)
        == any operation in earlier { operation.request is :note(_, noted) and noted == text }
    }
  }

  if not request.reveals_data() { return :receipt }

  contents.notes.rewind()
  contents.value = none
  for done, operation in earlier {
    // Both halves of the contents follow the operations so far.
    invariant contents.notes.texts() == notes_after(earlier[..done])
    invariant contents.value == value_after(earlier[..done])

    contents.apply(operation.request)
  }

  contents.answer(request)
}
