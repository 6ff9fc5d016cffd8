import ./advice { Answer, Operation }
import ./helpers { note, notes_answer, notes_key, profile, profile_answer, question, set }
import ./history { Finish }
import ./sender { Outcome, Route }

fn call(operation: Operation, sent: Instant, at: Instant, answer: Answer = :receipt) -> Call {
  route: Route = if answer is :receipt { :quick(:every_replica) } else { :slow(:reveals_data) }
  Call { operation, sent, finish: Finish { at, outcome: Outcome { answer, route, view: 1 } } }
}

// Note 1 has its receipt before note 2 is sent. Note 3 overlaps both, and note 4 has no receipt.
fn notes() -> Map<Id, Call> {
  calls = [
    call(note(1), 1, 2),
    call(note(2), 3, 4),
    call(note(3), 0, 5),
    Call { operation: note(4), sent: 6 },
  ]
  Map.of(calls, call => (call.operation.id, call))
}

fn orders(order: List<Id>) -> Orders { Map.of_pairs([(notes_key(), order)]) }

fn found_in(order: List<Id>) -> List<Violation> { check_orders(notes(), orders(order), 1) }

test found_in {
  [1, 2, 3]    => []
  [3, 1, 2, 4] => []
  [1, 3]       => [:lost(2)]
  [2, 3, 1]    => [:reordered(1, 2)]
  [1, 3, 4, 2] => [:reordered(2, 4)]
  [1, 2, 3, 3] => [:repeated(3)]
}

test "a leader isn't held to receipts from a later view" {
  expect check_orders(notes(), orders([2, 1]), 0) == []
}

test "a stale answer is found" {
  var calls = notes()
  calls[5] = call(question(5), 7, 8, notes_answer(["note 1", "note 2"]))
  expect check_answers(calls, orders([1, 2, 5, 3])) == []
  expect check_answers(calls, orders([1, 2, 3, 5])) == [:wrong_answer(5)]
}

// What the audit finds if a read of twelve notes is answered with these.
fn found_in_answer(texts: [Text]) -> List<Violation> {
  var calls = Map<Id, Call>()
  for id in 1..=12 { calls[id] = call(note(id), 2 * id, 2 * id + 1) }
  calls[13] = call(question(13), 26, 27, notes_answer(texts))
  check_answers(calls, orders(calls.keys()))
}

test "a wrong, missing, extra or misplaced note is found anywhere in an answer" {
  var texts = List.filled_by(12, i => "note {i + 1}")
  expect found_in_answer(texts) == []

  at = each(0..12)
  match each(0..4) {
    0 => texts[at] = "frost"
    1 => _ = texts.remove(at)
    2 => texts.insert(at, "note 1")
    else => texts.swap(at, (at + 1) % 12)
  }

  expect found_in_answer(texts) == [:wrong_answer(13)]
}

test "a quick answer that reveals data is found" {
  outcome = Outcome { answer: notes_answer([]), route: :quick(:every_replica), view: 0 }
  quick_read = Call { operation: question(5), sent: 0, finish: Finish { at: 1, outcome } }
  expect check_answers(Map.of_pairs([(Id(5), quick_read)]), orders([5])) == [:revealed_quickly(5)]
}

test "an update in another farmer's order is found" {
  elsewhere: Orders = Map.of_pairs([(notes_key(), [1, 2]), (:notes("bao"), [3])])
  expect check_orders(notes(), elsewhere, 1) == [:misplaced(3)]
}

test "an update in another farmer's order is found, even if it's in its own too" {
  both: Orders = Map.of_pairs([(notes_key(), [1, 2, 3]), (:notes("bao"), [3])])
  expect check_orders(notes(), both, 1) == [:misplaced(3), :repeated(3)]
}

// What the audit finds of these calls, if each record orders them as they're listed.
fn found_among(listed: [Call]) -> List<Violation> {
  calls = Map.of(listed, call => (call.operation.id, call))
  var all = Orders()
  for id, each_call in calls {
    all.get_or_insert(each_call.operation.request.key(), []).push(id)
  }

  check_orders(calls, all, 9) + check_answers(calls, all) + check_profiles(calls, all)
}

// A profile's call, whose answer is written as in "crop=maize town=Meru".
fn shown(operation: Operation, sent: Instant, at: Instant, answer: Str) -> Call {
  fields = answer.words().map(word => (copy word.cut('=').0, copy (word.cut('=').1 else "")))
  call(operation, sent, at, profile_answer(fields))
}

// Amina grows maize in Kisumu, moves to Meru, and then plants rice. Bao has three acres.
fn move() -> List<Call> {
  [
    call(Operation { id: 1, request: :set("bao", "acres", "3") }, 0, 1),
    call(set(2, "crop", "maize"), 2, 3),
    call(set(3, "town", "Kisumu"), 4, 5),
    call(set(4, "town", "Meru"), 20, 30),
    call(set(5, "crop", "rice"), 40, 50),
  ]
}

fn passes(sent: Instant, at: Instant, named: List<Text>, answer: Str) -> Bool {
  found = found_among(move() + [shown(profile(6, named), sent, at, answer)])
  expect found is [] | [:wrong_profile(6)]
  found.is_empty()
}

test passes {
  10, 60, [], "crop=maize town=Kisumu"             => true
  10, 60, [], "crop=maize town=Meru"               => true
  10, 60, [], "crop=rice town=Meru"                => true
  10, 60, [], "crop=rice town=Kisumu"              => false  // two moments
  10, 60, [], "crop=beans town=Meru"               => false  // never set
  29, 60, [], "crop=maize town=Kisumu"             => true
  31, 60, [], "crop=maize town=Kisumu"             => false  // stale
  10, 41, [], "crop=rice town=Meru"                => true
  10, 39, [], "crop=rice town=Meru"                => false  // not sent yet
  10, 60, [], "crop=maize"                         => false
  10, 60, [], ""                                   => false
  10, 60, [], "acres=3 crop=rice town=Meru"        => false
  10, 60, ["town", "phone"], "town=Meru"           => true
  10, 60, ["town", "phone"], ""                    => false
  10, 60, ["town", "phone"], "phone=7 town=Meru"   => false
  10, 60, ["town", "phone"], "crop=rice town=Meru" => false
}

test "a value that comes back can explain a profile, once its second setting has been sent" {
  back = move() + [call(set(6, "town", "Kisumu"), 70, 80)]
  expect found_among(back + [shown(profile(7), 10, 71, "crop=rice town=Kisumu")]) == []
  expect found_among(back + [shown(profile(7), 10, 69, "crop=rice town=Kisumu")])
    == [:wrong_profile(7)]
}

// Neither update has a receipt, so any one of these answers would pass alone.
fn unacknowledged() -> List<Call> {
  [
    Call { operation: set(1, "crop", "rice"), sent: 0 },
    Call { operation: set(2, "town", "Meru"), sent: 1 },
  ]
}

test "a question that sees an earlier state than another did is found" {
  read = Operation { id: 3, request: :read_field("amina", "crop") }
  (rice, nothing) = (shown(profile(4), 2, 3, "crop=rice"), shown(profile(5), 6, 7, ""))
  expect found_among(unacknowledged() + [rice, nothing]) == [:wrong_profile(5)]
  expect found_among(unacknowledged() + [call(read, 4, 5, :value("rice")), nothing])
    == [:wrong_profile(5)]
  expect found_among([call(read, 4, 5, :value(none))] + unacknowledged() + [rice])
    == [:wrong_profile(4)]
}

test "two profiles that disagree on which update came first are found" {
  both = [shown(profile(3), 2, 5, "crop=rice"), shown(profile(4), 3, 4, "town=Meru")]
  expect found_among(unacknowledged() + both) == [:wrong_profile(4)]
}

// Rice was sent at 40, and Kisumu had been replaced by 30.
test "a profile from an earlier moment than the last is found, though they share no field" {
  rice = shown(profile(6, ["crop"]), 10, 60, "crop=rice")
  kisumu = shown(profile(7, ["town"]), 11, 61, "town=Kisumu")
  expect found_among(move() + [rice]) == [] and found_among(move() + [kisumu]) == []
  expect found_among(move() + [rice, kisumu]) == [:wrong_profile(7)]
}

test "a profile that a later view answered may show more than one that's behind it in the order" {
  var retaken = shown(profile(3), 2, 5, "crop=rice")
  if edit retaken.finish is some(finish) { finish.outcome.view = 2 }
  expect found_among(unacknowledged() + [retaken, shown(profile(4), 3, 4, "")]) == []
}

test "a wrong profile doesn't get the next one blamed" {
  wrong = shown(profile(6), 10, 60, "crop=rice town=Kisumu")
  expect found_among(move() + [wrong, shown(profile(7), 11, 12, "crop=maize town=Kisumu")])
    == [:wrong_profile(6)]
}

test "a quick profile is found" {
  var quick = shown(profile(1), 0, 1, "")
  if edit quick.finish is some(finish) { finish.outcome.route = :quick(:every_replica) }
  expect found_among([quick]) == [:revealed_quickly(1)]
}
