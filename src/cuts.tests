import ./helpers { note, set }

fn amina_and_bao() -> Cuts {
  var logs = Map<Key, List<Operation>>()
  for name in ["town", "é", "Zone", "crop"] {
    logs[:field("amina", name)] = [set(1, name, "a"), set(2, name, "b")]
  }

  logs[:field("bao", "acres")] = []
  logs[:notes("amina")] = [note(3)]
  Cuts(logs)
}

test "a profile covers its own farmer's fields, in code point order" {
  cuts = amina_and_bao()
  expect cuts.covered("amina", []) == ["Zone", "crop", "town", "é"]
  expect cuts.covered("amina", ["town", "acres", "crop"]) == ["crop", "town"]
  expect cuts.covered("carlos", []) == []
}

test "a profile keeps its own cut, and one that has none gets the view's opening" {
  var cuts = amina_and_bao()
  (recovered, taken) =
    (Slot { farmer: "amina", position: 0 }, Slot { farmer: "amina", position: 1 })
  cuts.keep(taken, Map.of_pairs([("crop", 7)]))
  for name in ["crop", "phone"] { cuts.index_field(:field("amina", name)) }

  expect (cuts.size(taken, "crop"), cuts.size(taken, "phone")) == (7, 0)
  expect (cuts.size(recovered, "crop"), cuts.size(recovered, "phone")) == (2, 0)
}
