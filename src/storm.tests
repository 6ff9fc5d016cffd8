// Harsh runs on one farmer, judged only by what the senders saw. The model here shares no code with
// the replicas or the audit: it searches for any order of the calls that explains every answer.
import random
import ./advice { Answer, Request }
import ./helpers { notes_answer }
import ./network { Milliseconds }
import ./quorum { Cluster }
import ./scenario { Action, Step }
import ./simulator

const crops: List<Text> = ["maize", "beans", "rice"]

fn any_request(edit rng: random.Rng, number: Int) -> Request {
  crop = crops[rng.below(3)]
  match rng.below(10) {
    0..5 => :note("amina", "{number}")
    5..7 => :set("amina", "crop", crop)
    7 => :read_notes("amina")
    8 => :read_field("amina", "crop")
    else => :change("amina", "crop", crops[rng.below(3)], crop)
  }
}

fn any_fault(edit rng: random.Rng, size: Int) -> Action {
  replica = rng.below(size)
  match rng.below(12) {
    0 | 1 => :crash_leader
    2 => :crash(replica)
    3 | 4 => :restart_all
    5 => :network(:split([replica, rng.below(size)]))
    6 => :network(:heal)
    7 | 8 => :network(:lag(replica, Milliseconds(rng.below(2) * rng.below(120))))
    9 => :network(:jitter(Milliseconds(rng.below(15))))
    10 => :network(:loss(u8(rng.below(2) * rng.below(30))))
    else => :network(:repeat(u8(rng.below(50))))
  }
}

// Bursts of requests and faults. Then all is mended, and both records are read.
fn storm(size: Int, seed: Int) -> List<Step> {
  var rng = random.stream(seed, 1), now: Milliseconds = 0
  var steps: List<Step> = [Step { at: 0, action: :network(:jitter(6)) }]
  for number in 0..30 {
    action: Action = if rng.chance(0.6) {
      :ask(any_request(edit rng, number))
    } else {
      any_fault(edit rng, size)
    }

    steps.push(Step { at: now, action })
    now += Milliseconds(rng.below([3, 20, 120][rng.below(3)]))
  }

  var repairs: List<Action> = [:restart_all, :network(:heal), :network(:loss(0))]
  for replica in 0..size { repairs.push(:network(:lag(replica, 0))) }
  for action in repairs { steps.push(Step { at: now, action }) }
  steps.push(Step { at: now + 1000, action: :ask(:read_notes("amina")) })
  steps.push(Step { at: now + 1000, action: :ask(:read_field("amina", "crop")) })
  steps
}

data Seen { request: Request, sent: Int, answered: Int, answer: Answer }

// `left` is the calls that haven't been placed yet, and `stored` is the notes or the crop so far.
data Search { left: List<Int>, stored: List<Text> }

fn notes_in(answer: Answer) -> List<Text>? {
  if answer is :notes(notes) { notes.last_items(notes.size) } else { none }
}

// What's stored after this call, or none if its answer can't have come from `stored`.
fn after(stored: [Text], seen: Seen) -> List<Text>? {
  crop: Text? = stored.last()
  (expected, next): (Answer, List<Text>) = match seen.request {
    :note(_, text) => (:receipt, copy stored + [text])
    :set(_, _, value) => (:receipt, [value])
    :read_notes(_) => return if notes_in(seen.answer) == some(stored) { stored } else { none }
    :read_field(_, _) => (:value(crop), stored)
    :change(_, _, from, to) => if crop == from {
      (:changed, [to])
    } else {
      (:refused(crop), stored)
    }
    :profile(_, _) => panic("these storms have no profiles")
  }

  if seen.answer == expected { next } else { none }
}

fn can_explain(calls: [Seen], search: Search, edit tried: Set<Search>) -> Bool {
  if search.left.is_empty() { return true }
  if not tried.add(search) { return false }

  // Notes are never removed, so an order that a later read contradicts can be given up at once.
  for index in search.left {
    if notes_in(calls[index].answer) is some(read)
        and read.first_items(search.stored.size) != search.stored {
      return false
    }
  }

  for index in search.left {
    if search.left.any(other => calls[other].answered < calls[index].sent) { continue }
    stored = after(search.stored, calls[index]) else continue
    left = search.left.filter(other => other != index)
    if can_explain(calls, Search { left, stored }, edit tried) { return true }
  }

  false
}

fn is_linearizable(calls: [Seen]) -> Bool {
  var tried = Set<Search>()
  can_explain(calls, Search { left: List.filled_by(calls.size, i => i), stored: [] }, edit tried)
}

test "the model refuses a stale read, and notes that swapped after a receipt" {
  first = Seen { request: :note("amina", "a"), sent: 0, answered: 1, answer: :receipt }
  second = Seen { request: :note("amina", "b"), sent: 2, answered: 3, answer: :receipt }
  read = Seen {
    request: :read_notes("amina"),
    sent: 4,
    answered: 5,
    answer: notes_answer(["a", "b"]),
  }

  swapped = Seen { ..read, answer: notes_answer(["b", "a"]) }
  expect is_linearizable([first, second, read])
  expect not is_linearizable([first, second, Seen { ..read, answer: notes_answer(["a"]) }])
  expect not is_linearizable([first, second, swapped])
  expect is_linearizable([first, Seen { ..second, sent: 0 }, swapped])
}

fn check_storm(size: u8, seed: Int) {
  history = simulator.run(Cluster { size }, storm(size, seed), seed)
  var on_notes = List<Seen>(), on_crop = List<Seen>()
  for id, call in history.calls {
    finish = call.finish else panic("seed {seed}: #{id} was unanswered when the run ended")
    request = call.operation.request
    seen = Seen { request, sent: call.sent, answered: finish.at, answer: finish.outcome.answer }
    if request is :note(_, _) | :read_notes(_) { on_notes.push(seen) } else { on_crop.push(seen) }
    if finish.outcome.route is :quick(_) { expect request is :note(_, _) | :set(_, _, _) }
  }

  expect (seed, is_linearizable(on_notes), is_linearizable(on_crop)) == (seed, true, true)
  expect (seed, history.violations) == (seed, [])
}

test "through fixed storms, every answer fits one order of the calls" {
  set_time_limit(120s)
  size: u8 = each(3, 4, 5, 7)
  for seed in 0..250 { check_storm(size, seed) }
}

test "through any storm, every answer fits one order of the calls" (seed: Int, is_large: Bool) {
  check_storm(if is_large { 9 } else { 5 }, seed)
}

test "a cluster with no replica to spare comes through storms too" {
  size: u8 = each(1, 2)
  for seed in 0..100 { check_storm(size, seed) }
}

// A network that loses nothing, but stays slow, and a minority that stays down. The leader is away
// for a while too, so that it has to be replaced.
fn slow_network(size: Int, delay: Int, seed: Int) -> List<Step> {
  var rng = random.stream(seed, 1)
  jitter = rng.below(2) * rng.below(delay)
  var faults: List<Action> = [:network(:jitter(Milliseconds(jitter))), :crash_leader]
  for replica in 0..size {
    faults.push(:network(:lag(replica, Milliseconds(rng.below(delay - jitter)))))
  }

  var later: List<Action> = [:restart_all, :ask(:note("amina", "rust")), :ask(:read_notes("amina"))]
  for _ in 0..rng.below((size + 1) / 2) { later.push(:crash(rng.below(size))) }

  at = Milliseconds(rng.below(2 * delay))
  faults.map(action => Step { at: 0, action }) + later.map(action => Step { at, action })
}

// The cluster gets the time for 20 of its slowest packets, and the 5 s with which any run ends.
fn check_slow_network(size: u8, delay: Int, seed: Int) {
  steps = slow_network(size, delay, seed)
    + [Step { at: Milliseconds(20 * delay), action: :network(:heal) }]
  history = simulator.run(Cluster { size }, steps, seed)
  expect (seed, history.calls.filter((_, call) => call.finish is none).keys()) == (seed, [])
  expect (seed, history.violations) == (seed, [])
}

test "on fixed slow networks, everything is answered while a majority is up" {
  set_time_limit(120s)
  size: u8 = each(2, 3, 4, 5, 7)
  delay = each(300, 3000)
  for seed in 0..40 { check_slow_network(size, delay, seed) }
}

type SmallCluster = u8 where 1 <= it <= 9
type Delay = Int where 1 <= it <= 5000

test "on any slow network, everything is answered while a majority is up" (
  size: SmallCluster,
  delay: Delay,
  seed: Int,
) {
  check_slow_network(size, delay, seed)
}
