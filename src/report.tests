test "a broken rule is reported in place of the all-clear" {
  expect summary(History { violations: [:lost(3), :reordered(1, 2)] }) == [
    "RULE BROKEN: #3 was answered, and then lost",
    "RULE BROKEN: #1 was put after #2, which was sent after its answer",
  ]
}

test "a long list of notes is cut to its last five" {
  expect answer_text(:notes(["a", "b", "c", "d", "e", "f"]))
    == `6 notes, ending "b", "c", "d", "e", "f"`
}
