// Holds a leader's order against what the senders saw, so that a run can say if a rule was broken.
import ./advice { Contents, Id, Key }
import ./history { Call }
import ./quorum { View }

pub type Violation =
  | lost(Id)
  | repeated(Id)
  | reordered(acknowledged: Id, sent_later: Id)
  | wrong_answer(Id)
  | revealed_quickly(Id)

// Each record's operations, as one leader has them.
pub type Orders = Map<Key, List<Id>>

// Checks that `orders` has all that was answered up to `last_view`, each once, and ahead of
// anything that was sent after its answer.
//
// Later views are left out because a slow leader can recover after its successor has begun to work.
// No majority follows it then, so its order is never used.
pub fn check_orders(calls: Map<Id, Call>, orders: Orders, last_view: View) -> List<Violation> {
  var violations = List<Violation>(), seen = Set<Id>()
  for _, order in orders {
    var last_sent = order.first() else continue
    for id in order {
      if not seen.add(id) { violations.push(:repeated(id)) }
      if calls[id].sent > calls[last_sent].sent { last_sent = id }

      finish = calls[id].finish else continue
      if finish.outcome.view <= last_view and finish.at < calls[last_sent].sent {
        violations.push(:reordered(id, last_sent))
      }
    }
  }

  for id, call in calls {
    finish = call.finish else continue
    if finish.outcome.view <= last_view and not seen.has(id) { violations.push(:lost(id)) }
  }

  violations
}

// Checks that each answer is the one that `orders` gives, and that only receipts were quick.
pub fn check_answers(calls: Map<Id, Call>, orders: Orders) -> List<Violation> {
  var violations = List<Violation>()
  for _, order in orders {
    var contents = Contents {}
    for id in order {
      request = calls[id].operation.request
      if calls[id].finish?.outcome is some(outcome) {
        if outcome.answer != contents.answer(request) { violations.push(:wrong_answer(id)) }
        if outcome.route is :quick(_) and outcome.answer != :receipt {
          violations.push(:revealed_quickly(id))
        }
      }

      contents.apply(request)
    }
  }

  violations
}
