import ./helpers { holding, ids, note, question }

test "filing orders nothing, and a repeat keeps its place" {
  var record = Record.new()
  expect record.file(note(7)) == 0
  expect record.file(note(3)) == 1
  expect record.file(note(7)) == 0
  expect record.arrivals.keys() == [7, 3]
  expect record.log.is_empty()
}

test "a question is ordered once, behind every arrival" {
  var record = holding([7, 3])
  expect record.order(question(9)) == 2
  expect record.file(note(4)) == 3
  expect record.order(question(9)) == 2
  expect ids(record.log) == [7, 3, 9]
  expect record.arrivals.keys() == [4]
}

test "ordering an update leaves later arrivals unordered" {
  var record = holding([7, 3, 4])
  expect record.order(note(3)) == 1
  expect ids(record.log) == [7, 3]
  expect record.arrivals.keys() == [4]
}

test "a late copy of an ordered update isn't filed again" {
  var record = Record.new([note(7), note(3)])
  expect record.file(note(3)) == 1
  expect record.arrivals.is_empty()
}

test "a replica that missed an update is back in step once the record is ordered" {
  var leader = holding([1, 2]), follower = holding([2])
  _ = leader.order(question(3))
  follower.extend(leader.log)
  expect follower.file(note(4)) == leader.file(note(4))
}

test "ordering every arrival takes no place of its own" {
  var record = holding([7, 3])
  for _ in 0..2 { record.order_arrivals() }
  expect ids(record.log) == [7, 3]
  expect record.arrivals.is_empty()
  expect record.file(note(4)) == 2
}
