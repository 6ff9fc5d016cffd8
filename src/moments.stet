// Auditing profiles. It isn't told where the leader cut each field, and values can repeat, so it
// searches the final order for a moment that explains all of an answer.
part of audit

// A field after some of its operations. It can have stood so at any moment from `began`, when the
// last of those was sent, until just before `ended`, when the first of the others had its answer.
data Stage { value: Text?, began: Instant, ended: Int }

// Every stage of each of one farmer's fields, by the field's name.
type Past = Map<Text, List<Stage>>

// A moment, and the stage that each of some fields had reached then.
data Point { moment: Instant = 0, reached: Map<Text, Size> = Map() }

// The first `size` of the order had been sent by `moment`, and none of the others had its answer.
spec fn divides_at(calls: Map<Id, Call>, order: [Id], size: Int, moment: Int) -> Bool {
  every at, id in order {
    calls.get(id) is some(call)
      and if at < size { call.sent <= moment } else { is_open_at(call, moment) }
  }
}

spec fn is_open_at(call: Call, moment: Int) -> Bool {
  if call.finish is some(finish) { moment < finish.at } else { true }
}

// The field can have had this value at this moment.
spec fn held_at(calls: Map<Id, Call>, orders: Orders, key: Key, value: Text?, moment: Int) -> Bool {
  order = orders.get(key) else return value is none
  any size in 0..order.size + 1 {
    divides_at(calls, order, size, moment)
      and value == value_after(operations_of(calls, order[..size]))
  }
}

// At one moment while it was waiting, every field that it covers had the value shown, or was unset
// if none is. It shows no other field.
spec fn shows_one_moment(calls: Map<Id, Call>, orders: Orders, farmer: Text, call: Call) -> Bool {
  finish = call.finish else return true
  :profile(_, named) = call.operation.request else return false
  :profile(fields) = finish.outcome.answer else return false
  any moment in call.sent..finish.at {
    every name: Text {
      if asks_for(named, name) {
        held_at(calls, orders, :field(farmer, name), fields.get(name), moment)
      } else {
        not fields.has(name)
      }
    }
  }
}

spec fn show_one_moment(calls: Map<Id, Call>, orders: Orders, key: Key, ids: [Id]) -> Bool {
  :profiles(farmer) = key else return true
  every id in ids {
    calls.get(id) is some(call) and shows_one_moment(calls, orders, farmer, call)
  }
}

// Checks that each profile shows its fields as they stood at one moment while it was waiting, and
// that none shows an earlier state than a profile that was taken before it.
pub fn check_profiles(calls: Map<Id, Call>, orders: Orders) -> List<Violation> {
  claim if result.is_empty() {
    every key, order in orders { show_one_moment(calls, orders, key, order) }
  }

  var violations = List<Violation>()
  names = field_names(orders)
  for key, order in orders {
    :profiles(farmer) = key else continue
    past = past_of(calls, orders, farmer, names.get(farmer) else [])
    wrong = misfits(calls, past, order)
    prove every id in order {
      if wrong.is_empty() {
        calls.get(id) is some(call) and shows_one_moment(calls, orders, farmer, call)
      }
    } by {
      fit_is_a_moment(calls, orders, farmer, past, calls[id])
    }

    violations.append(wrong)
  }

  violations
}

// Goes through one farmer's profiles in the order that they were taken. A new leader takes a
// recovered one afresh, so that's after any that the old leader answered.
fn misfits(calls: Map<Id, Call>, past: Past, profiles: [Id]) -> List<Violation> {
  claim if result.is_empty() {
    every id in profiles { calls.get(id) is some(call) and fits(past, call) }
  }

  var violations = List<Violation>(), latest = Point {}
  taken = profiles.sorted_by(id => calls[id].finish?.outcome.view else 0)
  for done, id in taken {
    invariant if violations.is_empty() {
      every earlier in taken[..done] { calls.get(earlier) is some(call) and fits(past, call) }
    }

    if not fits_from(edit latest, past, calls[id]) { violations.push(:wrong_profile(id)) }
  }

  violations
}

// The names of each farmer's fields.
fn field_names(orders: Orders) -> Map<Text, List<Text>> {
  claim every key, _ in orders { is_listed(result, key) }

  var names = Map<Text, List<Text>>()
  for key, _ in orders {
    invariant every done, _ in orders { _rest.has(done) or is_listed(names, done) }

    if key is :field(farmer, name) { names.get_or_insert(farmer, []).push(name) }
  }

  names
}

fn past_of(calls: Map<Id, Call>, orders: Orders, farmer: Text, names: [Text]) -> Past {
  claim every name in names { result.has(name) }
  claim is_past_of(calls, orders, farmer, result)

  var past = Past()
  for name in names { past[name] = stages_of(calls, orders[:field(farmer, name)]) }

  past
}

// The stage before the first operation, and then the one after each.
fn stages_of(calls: Map<Id, Call>, order: [Id]) -> List<Stage> {
  claim result.size == order.size + 1 and are_stages_of(calls, order, result)

  var ends = List.filled(order.size + 1, Int.max_value())
  for at, id in reverse order {
    invariant ends.size == order.size + 1
    invariant every size in at..ends.size { are_open_until(calls, order, size, ends[size]) }

    ends[at] = if calls[id].finish is some(finish) {
      min(finish.at, ends[at + 1])
    } else {
      ends[at + 1]
    }
  }

  var stages: List<Stage> = [Stage { value: none, began: 0, ended: ends[0] }]
  var contents = Contents {}
  for at, id in order {
    invariant stages.size == at + 1 and are_stages_of(calls, order, stages)
    invariant contents.value == value_after(operations_of(calls, order[..at]))

    contents.apply(calls[id].operation.request)
    began = max(stages[at].began, calls[id].sent)
    stages.push(Stage { value: contents.value, began, ended: ends[at + 1] })
  }

  stages
}

// Whether the answer, if there is one, fits a point that's no earlier than `latest`. If so,
// `latest` moves on to the first such point, which leaves the most room for the next profile.
fn fits_from(edit latest: Point, past: Past, call: Call) -> Bool {
  claim if result { fits(past, call) }

  finish = call.finish else return true
  :profile(_, named) = call.operation.request else return false
  :profile(fields) = finish.outcome.answer else return false
  covered = if named.is_empty() { past.keys() } else { named.filter(name => past.has(name)) }
  var point = Point {
    moment: max(latest.moment, call.sent),
    reached: Map.of(covered, name => (name, latest.reached.get(name) else 0)),
  }

  if fields.any((name, _) => not point.reached.has(name)) { return false }
  if not point.seek(past, fields) or point.moment >= finish.at { return false }

  prove fits_at(past, named, fields, point.moment)

  // The stages only bind a later profile that covers the same fields. The moment binds the others
  // too: once one has shown an update, the next can't miss any that was answered before that was
  // sent.
  latest.moment = point.moment
  for name, stage in point.reached { latest.reached[name] = stage }
  true
}

// Moves on to the first point at which every field has the value shown, if there's one. A field
// that has to move on can make the moment later, and then the others are looked at again.
fn Point.seek(edit self, past: Past, fields: Fields) -> Bool {
  claim @moment >= old @moment
  claim if result {
    every name, _ in old @reached { has_stage(past, name, fields.get(name), @moment) }
  }

  names = @reached.keys()
  loop {
    invariant @moment >= old @moment

    tried = @moment
    for done, name in names {
      invariant @moment > tried
        or every earlier in names[..done] { has_stage(past, earlier, fields.get(earlier), tried) }

      stages = past[name][@reached[name]..]
      steps = stages.find_where(stage => stage.value == fields.get(name) and tried < stage.ended)
        else return false
      @moment = max(@moment, stages[steps].began)
      @reached[name] += steps
    }

    if @moment == tried { return true }
  }
}
