import ./helpers { note, notes_answer }

const read_notes = Request.read_notes("amina")

test "an answer stays the same as its log grows, and is worked out afresh for another log" {
  var answers = Answers(), scratch = Scratch()
  expect answers.at([note(1)], 1, read_notes, edit scratch) == notes_answer(["note 1"])
  expect answers.at([note(1), note(2)], 2, read_notes, edit scratch)
    == notes_answer(["note 1", "note 2"])
  expect answers.at([note(1), note(2)], 1, read_notes, edit scratch) == notes_answer(["note 1"])

  answers = Answers()
  expect answers.at([note(2)], 1, read_notes, edit scratch) == notes_answer(["note 2"])
}
