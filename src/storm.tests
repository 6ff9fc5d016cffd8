// Harsh runs on one farmer, judged only by what the senders saw. The model here shares no code with
// the replicas or the audit: it searches for any order of the calls that explains every answer.
import random
import ./advice { Answer, Id, Request }
import ./audit { Orders }
import ./helpers { notes_answer, profile_answer }
import ./history { Call, History }
import ./network { Milliseconds }
import ./playing { SmallCluster }
import ./quorum { Cluster, ReplicaId }
import ./scenario { Action, Step }
import ./simulator

const crops: List<Text> = ["maize", "beans", "rice"]

fn any_request(edit rng: random.Rng, number: Int) -> Request {
  crop = crops[rng.below(3)]
  match rng.below(10) {
    0..5 => :note("amina", "{number}")
    5..7 => :set("amina", "crop", crop)
    7 => :read_notes("amina")
    8 => :read_field("amina", "crop")
    else => :change("amina", "crop", crops[rng.below(3)], crop)
  }
}

const fields: List<Text> = ["crop", "town", "acres"]

// There are few values, so that they come back.
fn any_field_request(edit rng: random.Rng) -> Request {
  field = fields[rng.below(3)]
  value = crops[rng.below(3)]
  match rng.below(10) {
    0..4 => :set("amina", field, value)
    4 => :read_field("amina", field)
    5 => :change("amina", field, crops[rng.below(3)], value)
    6..8 => :profile("amina", [])
    else => :profile("amina", rng.sample(fields, rng.between(1, 3)))
  }
}

fn any_fault(edit rng: random.Rng, size: Int) -> Action {
  replica = rng.below(size)
  match rng.below(12) {
    0 | 1 => :crash_leader
    2 => :crash(replica)
    3 | 4 => :restart_all
    5 => :network(:split([replica, rng.below(size)]))
    6 => :network(:heal)
    7 | 8 => :network(:lag(replica, Milliseconds(rng.below(2) * rng.below(120))))
    9 => :network(:jitter(Milliseconds(rng.below(15))))
    10 => :network(:loss(u8(rng.below(2) * rng.below(30))))
    else => :network(:repeat(u8(rng.below(50))))
  }
}

// Bursts of requests and faults. Then all is mended, and every record is read.
fn storm(size: Int, seed: Int, has_profiles: Bool) -> List<Step> {
  var rng = random.stream(seed, 1), now: Milliseconds = 0
  var steps: List<Step> = [Step { at: 0, action: :network(:jitter(6)) }]
  for number in 0..30 {
    action: Action = if rng.chance(0.6) {
      :ask(if has_profiles { any_field_request(edit rng) } else { any_request(edit rng, number) })
    } else {
      any_fault(edit rng, size)
    }

    steps.push(Step { at: now, action })
    now += Milliseconds(rng.below([3, 20, 120][rng.below(3)]))
  }

  var repairs: List<Action> = [:restart_all, :network(:heal), :network(:loss(0))]
  for replica in 0..size { repairs.push(:network(:lag(replica, 0))) }
  for action in repairs { steps.push(Step { at: now, action }) }
  steps.push(Step { at: now + 1000, action: :ask(:read_notes("amina")) })
  steps.push(Step { at: now + 1000, action: :ask(:read_field("amina", "crop")) })
  if has_profiles {
    steps.push(Step { at: now + 1000, action: :ask(:profile("amina", [])) })
  }

  steps
}

data Seen { request: Request, sent: Int, answered: Int, answer: Answer }

// `values` has an entry for each of `fields`.
data Stored { notes: List<Text> = [], values: List<Text?> = [none, none, none] }

// `left` is the calls that haven't been placed yet, and `stored` is what the others add up to.
data Search { left: List<Int>, stored: Stored }

fn notes_in(answer: Answer) -> List<Text>? {
  if answer is :notes(notes) { notes.last_items(notes.size) } else { none }
}

// What's stored after this call, or none if its answer can't have come from `stored`.
fn after(stored: Stored, seen: Seen) -> Stored? {
  var next = stored
  expected: Answer = match seen.request {
    :note(_, text) => {
      next.notes.push(text)
      :receipt
    }
    :set(_, field, value) => {
      next.values[index_of(field)] = value
      :receipt
    }
    :read_notes(_) => return if notes_in(seen.answer) == stored.notes { next } else { none }
    :read_field(_, field) => :value(stored.values[index_of(field)])
    :change(_, field, from, to) => if stored.values[index_of(field)] == from {
      next.values[index_of(field)] = to
      :changed
    } else {
      :refused(stored.values[index_of(field)])
    }
    :profile(_, named) => {
      covered = fields.filter(field => named.is_empty() or named.has(field))
      profile_answer(covered.filter_map(field => (copy field, try stored.values[index_of(field)])))
    }
  }

  if seen.answer == expected { next } else { none }
}

fn index_of(field: Text) -> Int {
  fields.find(field) else panic("storms only use these fields")
}

fn can_explain(calls: [Seen], search: Search, edit tried: Set<Search>) -> Bool {
  if search.left.is_empty() { return true }
  if not tried.add(search) { return false }

  // Notes are never removed, so an order that a later read contradicts can be given up at once.
  for index in search.left {
    if notes_in(calls[index].answer) is some(read)
        and read.first_items(search.stored.notes.size) != search.stored.notes {
      return false
    }
  }

  for index in search.left {
    if search.left.any(other => calls[other].answered < calls[index].sent) { continue }
    stored = after(search.stored, calls[index]) else continue
    left = search.left.filter(other => other != index)
    if can_explain(calls, Search { left, stored }, edit tried) { return true }

    // A profile that fits here changes nothing, so putting it off can't help.
    if calls[index].request is :profile(_, _) { return false }
  }

  false
}

fn is_linearizable(calls: [Seen]) -> Bool {
  var tried = Set<Search>()
  can_explain(
    calls,
    Search { left: List.filled_by(calls.size, i => i), stored: Stored {} },
    edit tried,
  )
}

test "the model refuses a stale read, and notes that swapped after a receipt" {
  first = Seen { request: :note("amina", "a"), sent: 0, answered: 1, answer: :receipt }
  second = Seen { request: :note("amina", "b"), sent: 2, answered: 3, answer: :receipt }
  read = Seen {
    request: :read_notes("amina"),
    sent: 4,
    answered: 5,
    answer: notes_answer(["a", "b"]),
  }

  swapped = Seen { ..read, answer: notes_answer(["b", "a"]) }
  expect is_linearizable([first, second, read])
  expect not is_linearizable([first, second, Seen { ..read, answer: notes_answer(["a"]) }])
  expect not is_linearizable([first, second, swapped])
  expect is_linearizable([first, Seen { ..second, sent: 0 }, swapped])
}

test "the model refuses a profile of two moments" {
  moved = Seen { request: :set("amina", "town", "Meru"), sent: 1, answered: 2, answer: :receipt }
  planted = Seen { request: :set("amina", "crop", "rice"), sent: 3, answered: 4, answer: :receipt }
  asked = Seen {
    request: :profile("amina", []),
    sent: 0,
    answered: 5,
    answer: profile_answer([("town", "Meru")]),
  }

  expect is_linearizable([moved, planted, asked])
  expect not is_linearizable([
    moved,
    planted,
    Seen { ..asked, answer: profile_answer([("crop", "rice")]) },
  ])
}

// What the senders saw of the notes, and of the fields.
fn seen_in(calls: Map<Id, Call>, seed: Int) -> (List<Seen>, List<Seen>) {
  var on_notes = List<Seen>(), on_fields = List<Seen>()
  for id, call in calls {
    finish = call.finish else panic("seed {seed}: #{id} was unanswered when the run ended")
    request = call.operation.request
    seen = Seen { request, sent: call.sent, answered: finish.at, answer: finish.outcome.answer }
    if request is :note(_, _) | :read_notes(_) { on_notes.push(seen) } else { on_fields.push(seen) }
    if finish.outcome.route is :quick(_) { expect request is :note(_, _) | :set(_, _, _) }
  }

  (on_notes, on_fields)
}

fn check_storm(size: u8, seed: Int, has_profiles: Bool = false) {
  check_history(simulator.run(Cluster { size }, storm(size, seed, has_profiles), seed), seed)
}

fn check_history(history: History, seed: Int) {
  (on_notes, on_fields) = seen_in(history.calls, seed)
  expect (seed, is_linearizable(on_notes), is_linearizable(on_fields)) == (seed, true, true)
  expect (seed, history.violations) == (seed, [])
}

test "through fixed storms, every answer fits one order of the calls" {
  set_time_limit(120s)
  size: u8 = each(3, 4, 5, 7)
  for seed in 0..250 { check_storm(size, seed) }
}

test "through any storm, every answer fits one order of the calls" (seed: Int, is_large: Bool) {
  check_storm(if is_large { 9 } else { 5 }, seed)
}

test "a cluster with no replica to spare comes through storms too" {
  size: u8 = each(1, 2)
  for seed in 0..100 { check_storm(size, seed) }
}

test "through fixed storms with profiles, all the fields fit one order of the calls" {
  set_time_limit(120s)
  size: u8 = each(1, 2, 3, 4, 5, 7)
  for seed in 0..200 { check_storm(size, seed, has_profiles: true) }
}

test "through any storm with profiles, all the fields fit one order of the calls" (seed: Int) {
  check_storm(5, seed, has_profiles: true)
}

// A storm in which any replicas may be excused, whether they're up or down.
fn check_storm_with_excuses(size: u8, seed: Int) {
  var rng = random.stream(seed, 2), steps = List<Step>()
  for step in storm(size, seed, rng.chance(0.5)) {
    if rng.chance(0.3) {
      excused = rng.sample(List.filled_by(size, id => ReplicaId(id)), rng.between(0, size))
      steps.push(Step { at: step.at, action: :excuse(excused) })
    }

    steps.push(step)
  }

  history = simulator.run(Cluster { size }, steps, seed)
  check_history(history, seed)

  // No update with a quick receipt is ordered for its own sake.
  for entry in history.timeline {
    if entry.event is :decided(_, :ordered(_, cause, _)) {
      expect (seed, history.calls[cause].finish?.outcome.route is some(:slow(_))) == (seed, true)
    }
  }
}

test "through fixed storms with excuses, answers fit one order and quick updates ask for none" {
  set_time_limit(120s)
  size: u8 = each(1, 2, 3, 4, 5, 7)
  for seed in 0..150 { check_storm_with_excuses(size, seed) }
}

test "through any storm with excuses, answers fit one order and quick updates ask for none" (
  seed: Int,
) {
  check_storm_with_excuses(5, seed)
}

// Each record's operations, in the order that the leader announced them.
fn orders_in(history: History) -> Orders {
  var orders = Orders()
  for entry in history.timeline {
    if entry.event is :decided(_, :ordered(key, _, batch)) {
      orders.get_or_insert(key, []).extend(batch)
    }
  }

  orders[:profiles("amina")] =
    history.calls.filter((_, call) => call.operation.request is :profile(_, _)).keys()
  orders
}

test "an altered profile only passes the audit if the model can explain it too" {
  set_time_limit(120s)
  var passed = 0, refused = 0
  for seed in 0..600 {
    // Only the updates are delayed, so that the leader takes the profiles in the order of their
    // ids.
    var rng = random.stream(seed, 1), steps = List<Step>()
    for number in 0..12 {
      request = if number == 11 {
        Request.profile("amina", [])
      } else {
        any_field_request(edit rng)
      }

      lag = if request.reveals_data() { 0 } else { rng.below(20) }
      at = Milliseconds(if number == 11 { 200 } else { 6 * number })
      steps.push(Step { at, action: :network(:lag(0, Milliseconds(lag))) })
      steps.push(Step { at, action: :ask(request) })
    }

    var history = simulator.run(Cluster { size: 3 }, steps, seed)
    orders = orders_in(history)
    expect audit.check_profiles(history.calls, orders) == []

    id = rng.choice(orders[:profiles("amina")]) else panic("the last call is a profile")
    edit finish = history.calls[id].finish else panic("it has its answer")
    :profile(shown) = edit finish.outcome.answer else panic("that's a profile")
    field = fields[rng.below(3)]
    if shown.swap_remove(field) is none { shown[field] = crops[rng.below(3)] }

    if audit.check_profiles(history.calls, orders).is_empty() {
      expect (seed, is_linearizable(seen_in(history.calls, seed).1)) == (seed, true)
      passed += 1
    } else {
      refused += 1
    }
  }

  expect passed > 20 and refused > 20
}

// A network that loses nothing, but stays slow, and a minority that stays down. The leader is away
// for a while too, so that it has to be replaced.
fn slow_network(size: Int, delay: Int, seed: Int, has_profile: Bool) -> List<Step> {
  var rng = random.stream(seed, 1)
  jitter = rng.below(2) * rng.below(delay)
  var faults: List<Action> = [:network(:jitter(Milliseconds(jitter))), :crash_leader]
  for replica in 0..size {
    faults.push(:network(:lag(replica, Milliseconds(rng.below(delay - jitter)))))
  }

  var later: List<Action> = [:restart_all, :ask(:note("amina", "rust")), :ask(:read_notes("amina"))]
  if has_profile {
    later.append([:ask(:set("amina", "crop", "rice")), :ask(:profile("amina", []))])
  }

  for _ in 0..rng.below((size + 1) / 2) { later.push(:crash(rng.below(size))) }

  at = Milliseconds(rng.below(2 * delay))
  faults.map(action => Step { at: 0, action }) + later.map(action => Step { at, action })
}

// The cluster gets the time for 20 of its slowest packets, and the 5 s with which any run ends.
fn check_slow_network(size: u8, delay: Int, seed: Int, has_profile: Bool = false) {
  steps = slow_network(size, delay, seed, has_profile)
    + [Step { at: Milliseconds(20 * delay), action: :network(:heal) }]
  history = simulator.run(Cluster { size }, steps, seed)
  expect (seed, history.calls.filter((_, call) => call.finish is none).keys()) == (seed, [])
  expect (seed, history.violations) == (seed, [])
}

test "on fixed slow networks, everything is answered while a majority is up" {
  set_time_limit(120s)
  size: u8 = each(2, 3, 4, 5, 7)
  delay = each(300, 3000)
  for seed in 0..40 { check_slow_network(size, delay, seed) }
}

test "on fixed slow networks, a profile is answered too" {
  set_time_limit(120s)
  size: u8 = each(2, 3, 5)
  delay = each(300, 3000)
  for seed in 0..30 { check_slow_network(size, delay, seed, has_profile: true) }
}

type Delay = Int where 1 <= it <= 5000

test "on any slow network, everything is answered while a majority is up" (
  size: SmallCluster,
  delay: Delay,
  seed: Int,
) {
  check_slow_network(size, delay, seed)
}
