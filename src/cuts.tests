fn amina_and_bao() -> Cuts {
  var cuts = Cuts()
  for name in ["town", "é", "Zone", "crop"] { cuts.add_record(:field("amina", name), 2) }
  cuts.add_record(:field("bao", "acres"), 1)
  cuts.add_record(:notes("amina"), 5)
  cuts
}

test "a profile covers its own farmer's fields, in code point order" {
  cuts = amina_and_bao()
  expect cuts.covered("amina", []) == ["Zone", "crop", "town", "é"]
  expect cuts.covered("amina", ["town", "acres", "crop"]) == ["crop", "town"]
  expect cuts.covered("carlos", []) == []
}

test "a profile keeps its own cut, and one that has none gets the view's opening" {
  var cuts = amina_and_bao()
  (recovered, taken) =
    (Slot { farmer: "amina", position: 0 }, Slot { farmer: "amina", position: 1 })
  cuts.keep(taken, Map.of_pairs([("crop", 7)]))
  for name in ["crop", "phone"] { cuts.add_record(:field("amina", name)) }

  expect (cuts.size(taken, "crop"), cuts.size(taken, "phone")) == (7, 0)
  expect (cuts.size(recovered, "crop"), cuts.size(recovered, "phone")) == (2, 0)
}
