import ./advice { Answer, Operation }
import ./helpers { note, notes_answer, notes_key, question }
import ./history { Finish, Instant }
import ./sender { Outcome, Route }

fn call(operation: Operation, sent: Instant, at: Instant, answer: Answer = :receipt) -> Call {
  route: Route = if answer is :receipt { :quick(:every_replica) } else { :slow(:reveals_data) }
  Call { operation, sent, finish: Finish { at, outcome: Outcome { answer, route, view: 1 } } }
}

// Note 1 has its receipt before note 2 is sent. Note 3 overlaps both, and note 4 has no receipt.
fn notes() -> Map<Id, Call> {
  calls = [
    call(note(1), 1, 2),
    call(note(2), 3, 4),
    call(note(3), 0, 5),
    Call { operation: note(4), sent: 6 },
  ]
  Map.of(calls, call => (call.operation.id, call))
}

fn orders(order: List<Id>) -> Orders { Map.of_pairs([(notes_key(), order)]) }

fn found_in(order: List<Id>) -> List<Violation> { check_orders(notes(), orders(order), 1) }

test found_in {
  [1, 2, 3]    => []
  [3, 1, 2, 4] => []
  [1, 3]       => [:lost(2)]
  [2, 3, 1]    => [:reordered(1, 2)]
  [1, 3, 4, 2] => [:reordered(2, 4)]
  [1, 2, 3, 3] => [:repeated(3)]
}

test "a leader isn't held to receipts from a later view" {
  expect check_orders(notes(), orders([2, 1]), 0) == []
}

test "a stale answer is found" {
  var calls = notes()
  calls[5] = call(question(5), 7, 8, notes_answer(["note 1", "note 2"]))
  expect check_answers(calls, orders([1, 2, 5, 3])) == []
  expect check_answers(calls, orders([1, 2, 3, 5])) == [:wrong_answer(5)]
}

// What the audit finds if a read of twelve notes is answered with these.
fn found_in_answer(texts: [Text]) -> List<Violation> {
  var calls = Map<Id, Call>()
  for id in 1..=12 { calls[id] = call(note(id), 2 * id, 2 * id + 1) }
  calls[13] = call(question(13), 26, 27, notes_answer(texts))
  check_answers(calls, orders(calls.keys()))
}

test "a wrong, missing, extra or misplaced note is found anywhere in an answer" {
  var texts = List.filled_by(12, i => "note {i + 1}")
  expect found_in_answer(texts) == []

  at = each(0..12)
  match each(0..4) {
    0 => texts[at] = "frost"
    1 => _ = texts.remove(at)
    2 => texts.insert(at, "note 1")
    else => texts.swap(at, (at + 1) % 12)
  }

  expect found_in_answer(texts) == [:wrong_answer(13)]
}

test "a quick answer that reveals data is found" {
  outcome = Outcome { answer: notes_answer([]), route: :quick(:every_replica), view: 0 }
  quick_read = Call { operation: question(5), sent: 0, finish: Finish { at: 1, outcome } }
  expect check_answers(Map.of_pairs([(Id(5), quick_read)]), orders([5])) == [:revealed_quickly(5)]
}

test "an update in another farmer's order is found" {
  elsewhere: Orders = Map.of_pairs([(notes_key(), [1, 2]), (:notes("bao"), [3])])
  expect check_orders(notes(), elsewhere, 1) == [:misplaced(3)]
}

test "an update in another farmer's order is found, even if it's in its own too" {
  both: Orders = Map.of_pairs([(notes_key(), [1, 2, 3]), (:notes("bao"), [3])])
  expect check_orders(notes(), both, 1) == [:misplaced(3), :repeated(3)]
}
