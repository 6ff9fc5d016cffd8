// A scenario is a list of timed steps, which README.md shows how to write.
import ./advice { Request }
import ./network { Condition, Milliseconds, Percent }
import ./quorum { Cluster, ReplicaId }

pub type Action =
  | ask(Request)
  | crash(ReplicaId)
  | crash_leader
  | restart(ReplicaId)
  | restart_all
  | network(Condition)
  | excuse(List<ReplicaId>)  // from now on, updates don't wait for these replicas

pub data Step { at: Milliseconds, action: Action }

pub table Problem | message: Str {
  bad_time        | "a step begins with its time, from 0 to 4294967295 ms"
  out_of_order    | "this step is earlier than the one before it"
  unknown_action  | "unknown action, or the wrong number of words after it"
  unknown_replica | "no such replica"
  bad_delay       | "a delay is from 0 to 4294967295 ms"
  bad_percent     | "a percentage is from 0 to 100"
  reserved_field  | "a field can't be called notes"
  reserved_value  | "a value can't be -, which stands for an unset field"
  repeated_field  | "a field is named twice"
}

pub data BadLine { number: Int, problem: Problem }

pub fn parse(text: Str, cluster: Cluster) -> List<Step> {
  // `lines` doesn't know a bare CR.
  with_lfs = text.replace("\r\n", "\n").replace("\r", "\n")
  var steps = List<Step>()
  for index, line in with_lfs.lines() {
    if line.is_blank() or line.trim().starts_with("#") { continue }

    step = parse_step(line, cluster) catch problem { fail BadLine { number: index + 1, problem } }
    if steps.last() is some(previous) and step.at < previous.at {
      fail BadLine { number: index + 1, problem: :out_of_order }
    }

    steps.push(step)
  }

  steps
}

fn parse_step(line: Str, cluster: Cluster) -> Step {
  words = line.words().list()
  at = parse_milliseconds(words[0]) else fail Problem.bad_time
  Step { at, action: parse_action(words[1..], cluster) }
}

fn parse_action(words: [Str], cluster: Cluster) -> Action {
  match words {
    ["note", farmer, _, ..] => :ask(:note(farmer, words[2..].join(" ")))
    ["set", farmer, field, value] => :ask(:set(farmer, parse_field(field), parse_value(value)))
    ["read", farmer, "notes"] => :ask(:read_notes(farmer))
    ["read", farmer, field] => :ask(:read_field(farmer, field))
    ["change", farmer, field, from, to] => {
      expected: Text? = if from == "-" { none } else { from }
      :ask(:change(farmer, parse_field(field), expected, parse_value(to)))
    }
    ["profile", farmer, ..] => :ask(:profile(farmer, parse_fields(words[2..])))
    ["crash", "leader"] => :crash_leader
    ["crash", replica] => :crash(parse_replica(replica, cluster))
    ["restart", "all"] => :restart_all
    ["restart", replica] => :restart(parse_replica(replica, cluster))
    ["excuse", "none"] => :excuse([])
    ["excuse", _, ..] => :excuse(parse_replicas(words[1..], cluster))
    ["split", _, ..] => :network(:split(parse_replicas(words[1..], cluster)))
    ["heal"] => :network(:heal)
    ["lag", replica, delay] => :network(:lag(parse_replica(replica, cluster), parse_delay(delay)))
    ["jitter", delay] => :network(:jitter(parse_delay(delay)))
    ["loss", percent] => :network(:loss(parse_percent(percent)))
    ["repeat", percent] => :network(:repeat(parse_percent(percent)))
    else => fail Problem.unknown_action
  }
}

fn parse_field(word: Str) -> Text {
  if word == "notes" { fail Problem.reserved_field }
  word
}

fn parse_fields(words: [Str]) -> List<Text> {
  fields = words.map(word => parse_field(word))
  if Set.of(fields).size < fields.size { fail Problem.repeated_field }
  fields
}

fn parse_value(word: Str) -> Text {
  if word == "-" { fail Problem.reserved_value }
  word
}

fn parse_replica(word: Str, cluster: Cluster) -> ReplicaId {
  number = word.strip_prefix("r")?.parse_digits(10) else fail Problem.unknown_replica
  if number >= cluster.size { fail Problem.unknown_replica }
  ReplicaId(number)
}

fn parse_replicas(words: [Str], cluster: Cluster) -> List<ReplicaId> {
  words.map(word => parse_replica(word, cluster))
}

fn parse_milliseconds(word: Str) -> Milliseconds? { Milliseconds.of(try word.parse_digits(10)) }

fn parse_delay(word: Str) -> Milliseconds { parse_milliseconds(word) else fail Problem.bad_delay }

fn parse_percent(word: Str) -> Percent {
  number = word.parse_digits(10) else fail Problem.bad_percent
  Percent.of(number) else fail Problem.bad_percent
}

// These write a scenario in the words that `parse` reads.
pub fn step_text(step: Step) -> Text { "{step.at} {action_text(step.action)}" }

pub fn action_text(action: Action) -> Text {
  match action {
    :ask(request) => request_text(request)
    :crash(replica) => "crash r{replica}"
    :crash_leader => "crash leader"
    :restart(replica) => "restart r{replica}"
    :restart_all => "restart all"
    :excuse([]) => "excuse none"
    :excuse(replicas) => "excuse {replicas_text(replicas)}"
    :network(:split(replicas)) => "split {replicas_text(replicas)}"
    :network(:heal) => "heal"
    :network(:lag(replica, delay)) => "lag r{replica} {delay}"
    :network(:jitter(delay)) => "jitter {delay}"
    :network(:loss(percent)) => "loss {percent}"
    :network(:repeat(percent)) => "repeat {percent}"
  }
}

pub fn request_text(request: Request) -> Text {
  match request {
    :note(farmer, text) => "note {farmer} {text}"
    :set(farmer, field, value) => "set {farmer} {field} {value}"
    :read_notes(farmer) => "read {farmer} notes"
    :read_field(farmer, field) => "read {farmer} {field}"
    :change(farmer, field, from, to) => "change {farmer} {field} {from else "-"} {to}"
    :profile(farmer, named) => "profile {farmer}" + named.map(field => " {field}").join("")
  }
}

pub fn replicas_text(replicas: [ReplicaId]) -> Text { replicas.map(id => "r{id}").join(" ") }
