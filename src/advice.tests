import ./helpers { notes_answer }

fn after(earlier: [Request], request: Request) -> Answer {
  var contents = Contents {}
  answer_after(earlier.map(each => Operation { id: 1, request: each }), request, edit contents)
}

test "notes are read in the order that they were applied" {
  expect after([], :read_notes("amina")) == notes_answer([])
  expect after([:note("amina", "rust"), :note("amina", "aphids")], :read_notes("amina"))
    == notes_answer(["rust", "aphids"])
}

test "a field holds the last value that was set" {
  read = Request.read_field("amina", "crop")
  expect after([], read) == :value(none)
  expect after([:set("amina", "crop", "maize"), :set("amina", "crop", "beans")], read)
    == :value("beans")
}

test "a conditional change only happens if the field holds what it expects" {
  read = Request.read_field("amina", "crop")
  maize = Request.set("amina", "crop", "maize")
  to_beans = Request.change("amina", "crop", "maize", "beans")
  first_crop = Request.change("amina", "crop", none, "millet")

  expect after([maize], to_beans) == :changed
  expect after([maize, to_beans], read) == :value("beans")
  expect after([], to_beans) == :refused(none)
  expect after([], first_crop) == :changed
  expect after([maize], first_crop) == :refused("maize")
  expect after([maize, first_crop], read) == :value("maize")
}

test "a farmer's notes and each of their fields are separate records" {
  expect Request.note("amina", "rust").key() == Request.read_notes("amina").key()
  expect Request.note("amina", "rust").key() != Request.read_notes("bao").key()
  expect Request.set("amina", "crop", "maize").key() == Request.read_field("amina", "crop").key()
  expect Request.set("amina", "crop", "maize").key() != Request.read_field("amina", "town").key()
}
