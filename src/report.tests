import ./helpers { notes_answer }

test "a broken rule is reported in place of the all-clear" {
  expect summary(History { violations: [:lost(3), :reordered(1, 2)] }) == [
    "RULE BROKEN: #3 was answered, and then lost",
    "RULE BROKEN: #1 was put after #2, which was sent after its answer",
  ]

  expect summary(History {
    violations: [:repeated(1), :misplaced(2), :wrong_answer(3), :revealed_quickly(4)],
  })
    == [
      "RULE BROKEN: #1 was ordered twice",
      "RULE BROKEN: #2 was ordered on the wrong record",
      "RULE BROKEN: #3 got an answer that doesn't fit the final order",
      "RULE BROKEN: #4 revealed stored data on the quick path",
    ]
}

test "a profile that fits no moment is reported" {
  expect summary(History { violations: [:wrong_profile(6)] })
    == ["RULE BROKEN: #6 got a profile that doesn't fit one moment of the final order"]
}

test "a long list of notes is cut to its last five" {
  expect answer_text(notes_answer(["a", "b", "c", "d", "e", "f"]))
    == `6 notes, ending "b", "c", "d", "e", "f"`
}

test "an answer's quotes and backslashes are escaped, and its letters are left alone" {
  expect answer_text(:value(`6"`)) == `"6\""`
  expect answer_text(:refused(`a\b`)) == `not changed, found "a\\b"`
  expect answer_text(notes_answer(["maïs 玉米"])) == `"maïs 玉米"`
}
