// Auditing profiles. It isn't told where the leader cut each field, and values can repeat, so it
// searches the final order for a moment that explains all of an answer.
part of audit

// A field after some of its operations. It can have stood so at any moment from `began`, when the
// last of those was sent, until just before `ended`, when the first of the others had its answer.
data Stage { value: Text?, began: Instant, ended: Int }

// Every stage of each of one farmer's fields, by the field's name.
type Past = Map<Text, List<Stage>>

// A moment, and the stage that each of some fields had reached then.
data Point { moment: Instant = 0, reached: Map<Text, Size> = Map() }

// Checks that each profile shows its fields as they stood at one moment while it was waiting, and
// that none shows an earlier state than a profile that was taken before it.
pub fn check_profiles(calls: Map<Id, Call>, orders: Orders) -> List<Violation> {
  var violations = List<Violation>()
  names = field_names(orders)
  for key, order in orders {
    :profiles(farmer) = key else continue
    past = past_of(calls, orders, farmer, names.get(farmer) else [])

    // A new leader takes a recovered profile afresh, so that's after any that the old one answered.
    var latest = Point {}
    for id in order.sorted_by(id => calls[id].finish?.outcome.view else 0) {
      finish = calls[id].finish else continue
      if not fits_from(edit latest, past, calls[id], finish) { violations.push(:wrong_profile(id)) }
    }
  }

  violations
}

// The names of each farmer's fields.
fn field_names(orders: Orders) -> Map<Text, List<Text>> {
  var names = Map<Text, List<Text>>()
  for key, _ in orders {
    if key is :field(farmer, name) { names.get_or_insert(farmer, []).push(name) }
  }

  names
}

fn past_of(calls: Map<Id, Call>, orders: Orders, farmer: Text, names: [Text]) -> Past {
  var past = Past()
  for name in names { past[name] = stages_of(calls, orders[:field(farmer, name)]) }
  past
}

// The stage before the first operation, and then the one after each.
fn stages_of(calls: Map<Id, Call>, order: [Id]) -> List<Stage> {
  var ends = List.filled(order.size + 1, Int.max_value())
  for at, id in reverse order {
    ends[at] = if calls[id].finish is some(finish) {
      min(finish.at, ends[at + 1])
    } else {
      ends[at + 1]
    }
  }

  var stages: List<Stage> = [Stage { value: none, began: 0, ended: ends[0] }]
  var contents = Contents {}
  for at, id in order {
    contents.apply(calls[id].operation.request)
    began = max(stages[at].began, calls[id].sent)
    stages.push(Stage { value: contents.value, began, ended: ends[at + 1] })
  }

  stages
}

// Whether the answer fits a point that's no earlier than `latest`. If so, `latest` moves on to the
// first such point, which leaves the most room for the next profile.
fn fits_from(edit latest: Point, past: Past, call: Call, finish: Finish) -> Bool {
  :profile(_, named) = call.operation.request else return false
  :profile(fields) = finish.outcome.answer else return false
  covered = if named.is_empty() { past.keys() } else { named.filter(name => past.has(name)) }
  var point = Point {
    moment: max(latest.moment, call.sent),
    reached: Map.of(covered, name => (name, latest.reached.get(name) else 0)),
  }

  if fields.any((name, _) => not point.reached.has(name)) { return false }
  if not point.seek(past, fields) or point.moment >= finish.at { return false }

  latest.moment = point.moment
  for name, stage in point.reached { latest.reached[name] = stage }
  true
}

// Moves on to the first point at which every field has the value shown, if there's one. A field
// that has to move on can make the moment later, and then the others are looked at again.
fn Point.seek(edit self, past: Past, fields: Fields) -> Bool {
  loop {
    tried = @moment
    for name in @reached.keys() {
      stages = past[name][@reached[name]..]
      steps = stages.find_where(stage => stage.value == fields.get(name) and tried < stage.ended)
        else return false
      @moment = max(@moment, stages[steps].began)
      @reached[name] += steps
    }

    if @moment == tried { return true }
  }
}
