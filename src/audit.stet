// Holds a leader's order against what the senders saw, so that a run can say if a rule was broken.
part moments, proofs/moments

import ./advice {
  Contents, Fields, Id, Key, Operation, asks_for, notes_after, reflects, value_after,
}
import ./history { Call, Instant }
import ./quorum { View }

pub type Violation =
  | lost(Id)
  | repeated(Id)
  | misplaced(Id)
  | reordered(acknowledged: Id, sent_later: Id)
  | wrong_answer(Id)
  | wrong_profile(Id)
  | revealed_quickly(Id)

// Each record's operations, as one leader has them.
pub type Orders = Map<Key, List<Id>>

spec fn is_answered_by(call: Call, view: View) -> Bool {
  call.finish is some(finish) and finish.outcome.view <= view
}

// Whether `call` had its answer, by `view`, before `later` was sent.
spec fn ended_before(call: Call, later: Call, view: View) -> Bool {
  call.finish is some(finish) and finish.outcome.view <= view and finish.at < later.sent
}

// Nothing in the order is another record's, there twice, or behind something that was sent after
// its answer.
spec fn is_fair(calls: Map<Id, Call>, key: Key, order: [Id], view: View) -> Bool {
  every i in 0..order.size {
    calls.has(order[i]) and calls[order[i]].operation.request.key() == key and every j in 0..i {
      order[i] != order[j]
        and calls.has(order[j])
        and not ended_before(calls[order[i]], calls[order[j]], view)
    }
  }
}

// Checks that `orders` has all that was answered up to `last_view`, each once, on its own record,
// and ahead of anything that was sent after its answer.
//
// Later views are left out because a slow leader can recover after its successor has begun to work.
// No majority follows it then, so its order is never used.
pub fn check_orders(calls: Map<Id, Call>, orders: Orders, last_view: View) -> List<Violation> {
  claim if result.is_empty() {
    every key, order in orders { is_fair(calls, key, order, last_view) }
  }

  claim if result.is_empty() {
    every id, call in calls {
      if is_answered_by(call, last_view) {
        orders.get(call.operation.request.key()) is some(order) and order.has(id)
      }
    }
  }

  var violations = List<Violation>(), seen = Set<Id>()
  for key, order in orders {
    invariant if violations.is_empty() {
      every done, ids in orders { _rest.has(done) or is_fair(calls, done, ids, last_view) }
    }

    invariant if violations.is_empty() { are_in_place(calls, orders, seen) }

    spec was_clear = violations.is_empty()
    var last_sent = order.first() else continue
    for done, id in order {
      invariant if violations.is_empty() {
        was_clear
          and is_fair(calls, key, order[..done], last_view)
          and are_in_place(calls, orders, seen)
      }

      invariant every earlier in order[..done] {
        seen.has(earlier)
          and calls.has(earlier)
          and calls.has(last_sent)
          and calls[earlier].sent <= calls[last_sent].sent
      }

      if calls[id].operation.request.key() != key { violations.push(:misplaced(id)) }
      if not seen.add(id) { violations.push(:repeated(id)) }
      if calls[id].sent > calls[last_sent].sent { last_sent = id }

      finish = calls[id].finish else continue
      if finish.outcome.view <= last_view and finish.at < calls[last_sent].sent {
        violations.push(:reordered(id, last_sent))
      }
    }
  }

  for id, call in calls {
    finish = call.finish else continue
    if finish.outcome.view <= last_view and not seen.has(id) { violations.push(:lost(id)) }
  }

  violations
}

spec fn operations_of(calls: Map<Id, Call>, ids: [Id]) -> [Operation] {
  ids.filter_map(id => calls.get(id)?.operation)
}

// Each answer reflects all that is before it in the order, and no quick one reveals data.
spec fn explains_answers(calls: Map<Id, Call>, order: [Id]) -> Bool {
  every at, id in order {
    if calls.get(id) is some(call) and call.finish?.outcome is some(outcome) {
      reflects(outcome.answer, operations_of(calls, order[..at]), call.operation.request)
        and not (outcome.route is :quick(_) and call.operation.request.reveals_data())
    }
  }
}

// Checks that each answer is the one that `orders` gives, and that only receipts were quick. A
// profile's fields are left to `check_profiles`.
pub fn check_answers(calls: Map<Id, Call>, orders: Orders) -> List<Violation> {
  claim if result.is_empty() {
    every _, order in orders { explains_answers(calls, order) }
  }

  var violations = List<Violation>()
  for _, order in orders {
    invariant if violations.is_empty() {
      every done, ids in orders { _rest.has(done) or explains_answers(calls, ids) }
    }

    spec was_clear = violations.is_empty()
    var contents = Contents {}
    for done, id in order {
      invariant contents.notes.texts() == notes_after(operations_of(calls, order[..done]))
      invariant contents.value == value_after(operations_of(calls, order[..done]))
      invariant if violations.is_empty() { was_clear and explains_answers(calls, order[..done]) }

      request = calls[id].operation.request
      if calls[id].finish?.outcome is some(outcome) {
        fits = if request is :profile(_, _) {
          outcome.answer is :profile(_)
        } else {
          outcome.answer.is_same_as(contents.answer(request))
        }

        if not fits { violations.push(:wrong_answer(id)) }

        if outcome.route is :quick(_) and outcome.answer != :receipt {
          violations.push(:revealed_quickly(id))
        }
      }

      contents.apply(request)
    }
  }

  violations
}

spec fn are_in_place(calls: Map<Id, Call>, orders: Orders, ids: Set<Id>) -> Bool {
  every id in ids {
    calls.get(id) is some(call)
      and orders.get(call.operation.request.key()) is some(order)
      and order.has(id)
  }
}
