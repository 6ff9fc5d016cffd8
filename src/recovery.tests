import ./helpers { holding, ids, note, question }
import ./quorum { Filing }

const five = Cluster { size: 5 }

// Rebuilds from three of five replicas.
fn rebuilt(a: Record, b: Record, c: Record) -> List<Id> {
  ids(rebuild(five, [Record.new(), a, Record.new(), b, c]))
}

test "one list that disagrees is outvoted" {
  expect rebuilt(holding([2, 1]), holding([1, 2]), holding([1, 2])) == [1, 2]
}

test "updates survive although no one list has them all" {
  expect rebuilt(holding([1, 2]), holding([1, 3]), holding([2, 3])) == [1, 2, 3]
}

test "an update that only one list holds is dropped" {
  expect rebuilt(holding([2, 1]), holding([1]), holding([1])) == [1]
}

test "the longest log comes first, and what's in it isn't added again" {
  ahead = holding([4], log: [note(2), note(1), question(3)])
  expect rebuilt(holding([1, 2, 4]), ahead, holding([1, 2])) == [2, 1, 3, 4]
}

// Every list of some of the updates 1, 2 and 3.
const all_lists: List<List<Id>> = [
  [],
  [1],
  [2],
  [3],
  [1, 2],
  [2, 1],
  [1, 3],
  [3, 1],
  [2, 3],
  [3, 2],
  [1, 2, 3],
  [1, 3, 2],
  [2, 1, 3],
  [2, 3, 1],
  [3, 1, 2],
  [3, 2, 1],
]

// Whether update 1 could have had a quick receipt before any of `later` was sent.
fn could_be_acknowledged(lists: [List<Id>], later: [Id]) -> Bool {
  filings: List<Filing?> = lists.map(list => {
    place = try list.find(1)
    if list[..place].any(id => later.has(id)) { return none }
    Filing { view: 0, place }
  })

  five.judge(filings) is :quick(_, _)
}

// The ids are interchangeable, so this covers every pair, and every cycle such as 123, 231, 312.
test "whatever the lost lists held, a receipt for 1 before 2 was sent is honored" {
  for a in all_lists {
    for b in all_lists {
      for c in all_lists {
        order = rebuilt(holding(a), holding(b), holding(c))
        for lost in all_lists {
          lists = [lost, a, lost, b, c]
          if could_be_acknowledged(lists, later: []) { expect order.has(1) }
          if could_be_acknowledged(lists, later: [2]) and order.find(2) is some(at) {
            expect order[..at].has(1)
          }
        }
      }
    }
  }
}
