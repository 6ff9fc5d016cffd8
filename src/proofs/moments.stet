// What the audit's search finds among the stages is true of the calls that they came from.
part of audit

spec fn is_listed(names: Map<Text, List<Text>>, key: Key) -> Bool {
  :field(farmer, name) = key else return true
  names.get(farmer) is some(listed) and listed.has(name)
}

// None of the order, after its first `size`, had its answer before `end`.
spec fn are_open_until(calls: Map<Id, Call>, order: [Id], size: Int, end: Int) -> Bool {
  every at, id in order {
    at < size or (calls.get(id) is some(call) and is_open_at(call, end - 1))
  }
}

spec fn were_sent_by(calls: Map<Id, Call>, order: [Id], size: Int, moment: Int) -> Bool {
  every at, id in order {
    at >= size or (calls.get(id) is some(call) and call.sent <= moment)
  }
}

spec fn are_stages_of(calls: Map<Id, Call>, order: [Id], stages: [Stage]) -> Bool {
  stages.size <= order.size + 1 and every size, stage in stages {
    stage.value == value_after(operations_of(calls, order[..size]))
      and were_sent_by(calls, order, size, stage.began)
      and are_open_until(calls, order, size, stage.ended)
  }
}

spec fn is_past_of(calls: Map<Id, Call>, orders: Orders, farmer: Text, past: Past) -> Bool {
  every name, stages in past {
    orders.get(:field(farmer, name)) is some(order) and are_stages_of(calls, order, stages)
  }
}

spec fn has_stage(past: Past, name: Text, value: Text?, moment: Int) -> Bool {
  stages = past.get(name) else return value is none
  any stage in stages { stage.value == value and stage.began <= moment < stage.ended }
}

spec fn fits_at(past: Past, named: [Text], fields: Fields, moment: Int) -> Bool {
  every name: Text {
    if asks_for(named, name) {
      has_stage(past, name, fields.get(name), moment)
    } else {
      not fields.has(name)
    }
  }
}

spec fn fits(past: Past, call: Call) -> Bool {
  finish = call.finish else return true
  :profile(_, named) = call.operation.request else return false
  :profile(fields) = finish.outcome.answer else return false
  any moment in call.sent..finish.at { fits_at(past, named, fields, moment) }
}

proof fn fit_is_a_moment(
  calls: Map<Id, Call>,
  orders: Orders,
  farmer: Text,
  past: Past,
  call: Call,
) {
  require is_past_of(calls, orders, farmer, past) and fits(past, call)
  require every name: Text { past.has(name) or not orders.has(:field(farmer, name)) }
  claim shows_one_moment(calls, orders, farmer, call)

  if call.finish is some(finish) and finish.outcome.answer is :profile(fields) {
    prove every moment in call.sent..finish.at {
      every name: Text {
        if has_stage(past, name, fields.get(name), moment) {
          held_at(calls, orders, :field(farmer, name), fields.get(name), moment)
        }
      }
    }
  }
}
