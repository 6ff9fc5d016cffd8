// Tells the story of a run: which path each operation took and why, and what the leaders decided.
import json
import ./advice { Answer, Fields, Id, Key }
import ./audit { Violation }
import ./history { Call, Event, History }
import ./protocol { Decision }
import ./quorum { Cluster, ReplicaId }
import ./scenario { action_text, replicas_text, request_text }
import ./sender { Route }

// A longer list of notes is shown by its count and its last few.
const notes_shown = 5

pub fn heading(cluster: Cluster) -> Text {
  "{cluster.size.with_noun("replica", "replicas")}, led by r0. A quick receipt takes "
    + "{cluster.large_quorum()}, and an ordering takes {cluster.majority()}."
}

pub fn timeline(cluster: Cluster, history: History) -> List<Text> {
  history.timeline.map(entry => {
    "{"{entry.at}".pad_start(6)} ms  {event_text(cluster, history, entry.event)}"
  })
}

fn event_text(cluster: Cluster, history: History, event: Event) -> Text {
  match event {
    :sent(id) => "#{id} {request_text(history.calls[id].operation.request)}"
    :finished(id) => finish_text(cluster, history, history.calls[id])
    :performed(action) => "! {action_text(action)}"
    :decided(replica, decision) => decision_text(replica, decision)
  }
}

fn finish_text(cluster: Cluster, history: History, call: Call) -> Text {
  outcome = call.finish?.outcome else panic("only a call with an answer is logged as finished")
  path = if outcome.route is :quick(_) { "QUICK" } else { "SLOW" }
  named: [Text] = if call.operation.request is :profile(_, fields) { fields } else { [] }
  answer = answer_text(outcome.answer, named)
  "  #{call.operation.id} {path} in {took_ms(history, call)} ms -> {answer} "
    + "({reason_text(cluster, outcome.route)})"
}

fn took_ms(history: History, call: Call) -> Int {
  finish = call.finish else panic("only a call with an answer is timed")
  history.timeline[finish.at].at - history.timeline[call.sent].at
}

// `named` is the fields that a profile asked for, which are shown even if they're unset.
fn answer_text(answer: Answer, named: [Text] = []) -> Text {
  match answer {
    :receipt => "receipt"
    :notes(notes) if notes.size == 0 => "no notes"
    :notes(notes) => {
      last = notes.last_items(notes_shown).map(note => json.quote(note)).join(", ")
      if notes.size > notes_shown { "{notes.size} notes, ending {last}" } else { last }
    }
    :value(value) => value_text(value)
    :changed => "changed"
    :refused(found) => "not changed, found {value_text(found)}"
    :profile(fields) => profile_text(fields, named)
  }
}

fn profile_text(fields: Fields, named: [Text]) -> Text {
  names = if named.is_empty() { fields.keys().sorted() } else { named.sorted() }
  if names.is_empty() { return "no fields" }
  names.map(name => "{name} {value_text(fields.get(name))}").join(", ")
}

fn value_text(value: Text?) -> Text {
  if value is some(text) { json.quote(text) } else { "nothing" }
}

fn reason_text(cluster: Cluster, route: Route) -> Text {
  match route {
    :quick(:same_place(count, place)) =>
      "reveals nothing, and {count} of {cluster.size} replicas filed it at place {place}"
    :quick(:every_replica) => "reveals nothing, and every replica filed it, at different places"
    :slow(:reveals_data) => "its answer reveals stored data"
    :slow(:fell_back(:too_few(count))) =>
      "{count} of {cluster.size} replicas replied in time, and it needed {cluster.large_quorum()}"
    :slow(:fell_back(:leader_silent)) => "the leader didn't reply in time"
    :slow(:fell_back(:views_differ)) => "the replies came from different views"
    :slow(:fell_back(:places_differ)) => "its places differ, and not every replica replied in time"
  }
}

fn decision_text(replica: ReplicaId, decision: Decision) -> Text {
  match decision {
    :ordered(key, cause, batch) =>
      "  r{replica} orders {key_text(key)} for #{cause} -> [{ids_text(batch)}]"
    :took_over(view, reporters) =>
      "r{replica} takes over for view {view}, with reports from {replicas_text(reporters)}"
    :rebuilt(key, lists, order) => {
      sources = lists.map(((id, list)) => "r{id} [{ids_text(list)}]").join(", ")
      "  r{replica} rebuilds {key_text(key)} from {sources} -> [{ids_text(order)}]"
    }
  }
}

fn key_text(key: Key) -> Text {
  match key {
    :notes(farmer) => "{farmer}'s notes"
    :field(farmer, name) => "{farmer}'s {name}"
    :profiles(farmer) => "{farmer}'s profiles"
  }
}

fn ids_text(ids: [Id]) -> Text { ids.map(id => "#{id}").join(" ") }

// The rows of the summary.
table Group     | title: Str {
  same_place    | "QUICK  a large quorum agreed on its place"
  every_replica | "QUICK  every replica filed it"
  reveals_data  | "SLOW   its answer reveals stored data"
  too_few       | "SLOW   too few replicas replied in time"
  leader_silent | "SLOW   the leader didn't reply in time"
  views_differ  | "SLOW   replies came from different views"
  places_differ | "SLOW   replicas disagreed on its place"
}

fn group_of(route: Route) -> Group {
  match route {
    :quick(:same_place(_, _)) => :same_place
    :quick(:every_replica) => :every_replica
    :slow(:reveals_data) => :reveals_data
    :slow(:fell_back(:too_few(_))) => :too_few
    :slow(:fell_back(:leader_silent)) => :leader_silent
    :slow(:fell_back(:views_differ)) => :views_differ
    :slow(:fell_back(:places_differ)) => :places_differ
  }
}

pub fn summary(history: History) -> List<Text> {
  var times = Map<Group, List<Int>>(), unanswered = List<Id>()
  for id, call in history.calls {
    if call.finish is some(finish) {
      times.get_or_insert(group_of(finish.outcome.route), []).push(took_ms(history, call))
    } else {
      unanswered.push(id)
    }
  }

  var lines = List<Text>()
  for group in Group.all {
    took = times.get(group) else continue
    median = took.sorted()[took.size / 2]
    lines.push("{"{took.size}".pad_start(6)} {group.title.pad_end(42)} median {median} ms")
  }

  if not unanswered.is_empty() {
    lines.push("Unanswered when the run ended at {history.ended_at} ms: {ids_text(unanswered)}")
  }

  if not history.unordered.is_empty() {
    lines.push("Still unordered: {ids_text(history.unordered)}")
  }

  lines + audit_lines(history)
}

fn audit_lines(history: History) -> List<Text> {
  if not history.violations.is_empty() {
    return history.violations.map(violation => "RULE BROKEN: {violation_text(violation)}")
  }

  recoveries = history.timeline.count(entry => entry.event is :decided(_, :took_over(_, _)))
  ["Checked every answer and {recoveries.with_noun("recovery", "recoveries")}: no rule was broken."]
}

fn violation_text(violation: Violation) -> Text {
  match violation {
    :lost(id) => "#{id} was answered, and then lost"
    :repeated(id) => "#{id} was ordered twice"
    :misplaced(id) => "#{id} was ordered on the wrong record"
    :reordered(first, later) => "#{first} was put after #{later}, which was sent after its answer"
    :wrong_answer(id) => "#{id} got an answer that doesn't fit the final order"
    :wrong_profile(id) => "#{id} got a profile that doesn't fit one moment of the final order"
    :revealed_quickly(id) => "#{id} revealed stored data on the quick path"
  }
}
