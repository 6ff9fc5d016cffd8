import random
import ./audit { Violation }
import ./helpers { note, notes_answer, profile_answer }
import ./playing { answer_to, crossed_notes, play, route_of, three_down, took_ms }
import ./scenario
import ./sender { Outcome }
import ./workload

// When r0 is asked to order something before this time, whether or not it's up to hear it.
pub fn times_asked(script: Str, until: Int = 200) -> List<Int> {
  cluster = Cluster { size: 5 }
  var simulation = Simulation(cluster, scenario.parse(script, cluster), 1), times = List<Int>()
  while simulation.queue.peek() is some(next) and next.at < until {
    if next.task is :deliver(:to_replica(0, :order(_))) { times.push(next.at) }
    expect simulation.advance()
  }

  times
}

// The replicas keep the rules, so to give the audit something to find, a test has to harm them.
// This does so at 50 ms, and returns what the audit found in the whole run.
fn found_after(script: Str, harm: fn(edit Simulation)) -> List<Violation> {
  cluster = Cluster { size: 5 }
  var simulation = Simulation(cluster, scenario.parse(script, cluster), 1)
  while simulation.now < 50 { expect simulation.advance() }
  harm(edit simulation)
  while simulation.advance() {}
  simulation.finish()
  simulation.history.violations
}

// Wipes a replica's disk, and has it file these notes in place of what it had.
fn Simulation.refile(edit self, id: ReplicaId, notes: [Id]) {
  var out = Outbox {}
  @replicas[id] = Replica(@cluster, id)
  for number in notes { @replicas[id].receive(:offer(note(number)), edit out) }
}

const two_notes = "0 note amina note 1\n20 note amina note 2"

test "the final audit finds an update that was lost, or put behind a later one" {
  expect found_after(two_notes, simulation => simulation.refile(0, [1, 2])) == []
  expect found_after(two_notes, simulation => simulation.refile(0, [2])) == [:lost(1)]
  expect found_after(two_notes, simulation => simulation.refile(0, [2, 1])) == [:reordered(1, 2)]
}

test "the final audit finds an answer that doesn't fit the order" {
  found = found_after("0 note amina note 1\n20 read amina notes", simulation => {
    edit finish = simulation.history.calls[2].finish else panic("the read has its answer")
    finish.outcome.answer = notes_answer([])
  })

  expect found == [:wrong_answer(2)]
}

test "the final audit finds a profile that doesn't fit the order" {
  found = found_after("0 set amina crop maize\n20 profile amina", simulation => {
    edit finish = simulation.history.calls[2].finish else panic("the profile has its answer")
    finish.outcome.answer = profile_answer([])
  })

  expect found == [:wrong_profile(2)]
}

// The harm is done to the followers and undone by a late repeat, so only the recovery shows it.
test "a recovery that loses an update is found, even if the update turns up again" {
  found = found_after("{two_notes}\n60 crash leader", simulation => {
    for id in 1..5 { simulation.refile(id, [1]) }
    simulation.schedule(500, :deliver(:to_replica(1, :offer(note(2)))))
  })

  expect found == [:lost(2)]
}

// Makes up a receipt from view 1, for a note that no replica has seen.
fn Simulation.forge_receipt(edit self) {
  outcome = Outcome { answer: :receipt, route: :quick(:every_replica), view: 1 }
  @history.calls[1] = Call { operation: note(1), sent: 0, finish: Finish { at: 0, outcome } }
}

test "a receipt from a later view is audited at each recovery after it, and at the end" {
  expect found_after("0 crash leader", simulation => simulation.forge_receipt()) == [:lost(1)]
  expect found_after("0 crash leader\n500 crash leader", simulation => simulation.forge_receipt())
    == [:lost(1), :lost(1)]
}

test "a profile takes as long as a read, however many fields it covers" {
  (size, count): (u8, Int) = (each(1, 2, 5), each(0, 1, 300))
  sets = List.filled_by(count, i => "0 set amina field{i} {i}\n").join("")
  history = play("{sets}20 profile amina\n20 read bao crop", size)
  expect answer_to(history, count + 1)
    == profile_answer(List.filled_by(count, i => ("field{i}", "{i}")))
  expect route_of(history, count + 1) == :slow(:reveals_data)
  expect took_ms(history, count + 1) == if size == 1 { 10 } else { 20 }
  expect took_ms(history, count + 1) == took_ms(history, count + 2)
}

test "a profile is answered though its sender asks again many times before it's confirmed" {
  history = play("0 set amina crop maize\n20 lag r0 1000\n20 profile amina\n20 read bao crop")
  expect answer_to(history, 2) == profile_answer([("crop", "maize")])
  expect took_ms(history, 2) == 2020 and took_ms(history, 3) == 2020
}

test "a profile that waited out an outage is answered as it was taken" {
  history = play("""
    0 set amina crop maize
    20 crash r2
    20 crash r3
    20 crash r4
    30 profile amina
    40 change amina crop maize rice
    500 restart all
    """)
  expect answer_to(history, 2) == profile_answer([("crop", "maize")])
  expect answer_to(history, 3) == :changed
}

test "an update doesn't wait for excused replicas that are down" {
  history = play("0 crash r3\n0 crash r4\n0 excuse r3 r4\n0 note amina rust\n0 set bao crop rice")
  id = each(1, 2)
  expect route_of(history, id) == :slow(:fell_back(:too_few(3)))
  expect took_ms(history, id) == 30
}

test "an update is quick, and stays unordered, if the excused reply along with the others" {
  history = play("0 excuse {each("r3 r4", "r0 r1", "r1 r2 r3 r4", "r4 r4 r3")}\n0 note amina rust")
  expect route_of(history, 1) == :quick(:same_place(4, 0))
  expect took_ms(history, 1) == 10
  expect history.unordered == [1]
}

test "an update that the leader was asked to order isn't quick, whatever replies come next" {
  history = play("0 excuse r3 r4\n0 lag r3 1\n0 lag r4 1\n0 note amina rust")
  expect route_of(history, 1) == :slow(:fell_back(:too_few(3)))
  expect took_ms(history, 1) == 30
}

// The second note goes ahead first, and the leader orders both for it.
test "crossed updates don't wait for an excused replica either" {
  history = play("0 crash r4\n0 excuse r4\n{crossed_notes}")
  expect route_of(history, 1) == :slow(:fell_back(:places_differ))
  expect took_ms(history, 1) == 31 and took_ms(history, 2) == 30
}

test "an update still waits for a replica that's down and isn't excused" {
  history = play("0 crash r3\n0 crash r4\n0 excuse r3 r4\n0 excuse r4 r4\n0 note amina rust")
  expect took_ms(history, 1) == 50
}

test "an excuse outlasts a crash, a restart and a heal, and covers what was sent under it" {
  history = play("""
    0 excuse r3 r4
    0 crash r3
    10 restart all
    10 heal
    20 crash r3
    20 crash r4
    20 note amina rust
    21 excuse none
    """)
  expect took_ms(history, 1) == 30
}

test "an update doesn't wait for a replica that has just come back" {
  (size, script): (u8, Str) = each(
    (5, "0 crash r0\n0 crash r4\n0 excuse r0 r4\n500 restart r4\n500 excuse r0\n510"),
    (5, "0 crash r4\n0 excuse r4\n0 split r0\n200 heal\n210"),
    (
      7,
      "0 crash r0\n0 crash r5\n0 crash r6\n0 excuse r0 r5 r6\n500 restart r5\n500 excuse r0 r6\n501",
    ),
    (7, "0 crash r5\n0 crash r6\n0 excuse r5 r6\n0 split r0\n200 heal\n201"),
  )
  history = play("{script} note amina rust", size)
  expect took_ms(history, 1) == 30
  expect route_of(history, 1) is some(:slow(:fell_back(:too_few(_))))
}

test "until a replica has been excused, a sender waits its whole time for one that has come back" {
  comeback = "0 split r0\n200 heal\n210 excuse none\n210 note amina rust"
  expect took_ms(play(comeback, 3), 1) == 50
  expect took_ms(play("0 excuse r0\n{comeback}", 3), 1) == 30
}

test "an update still waits for a replica that's only slow and isn't excused" {
  history = play("0 crash r4\n0 excuse r4\n0 lag r3 10\n0 note amina rust")
  expect route_of(history, 1) == :quick(:same_place(4, 0))
  expect took_ms(history, 1) == 20
}

const all_excused = "0 excuse r0 r1 r2 r3 r4"

test "with every replica excused, an update is still quick if it can be" {
  history = play("{all_excused}\n0 crash r4\n0 note amina rust")
  expect route_of(history, 1) == :quick(:same_place(4, 0))
  expect took_ms(history, 1) == 10
  expect history.unordered == [1]
}

test "with every replica excused, a sender goes ahead after one round trip, even with no reply" {
  expect took_ms(play("{all_excused}\n0 crash r3\n0 crash r4\n0 note amina rust"), 1) == 30
  expect times_asked("{all_excused}\n0 crash r0\n0 crash r1\n{three_down}\n0 note amina rust")
    == [15, 75, 135, 195]
}

// How many operations a packet has copies of. Reports share theirs, which idle.tests sees to.
fn load_of(packet: Packet) -> Int {
  match packet {
    :to_replica(_, :offer(_) | :order(_)) => 1
    :to_replica(_, :peer(_, _, :append(_, _, operations))) => operations.size
    :to_replica(_, :peer(_, _, :start(logs))) => logs.values().sum(log => log.size)
    else => 0
  }
}

// The most copies of operations that are on their way at once, at any tenth of a second.
pub fn peak_load(script: Str, size: u8 = 5) -> Int {
  cluster = Cluster { size }
  var simulation = Simulation(cluster, scenario.parse(script, cluster), 1), peak = 0, looked_at = 0
  while simulation.advance() {
    if simulation.now < looked_at + 100 { continue }

    looked_at = simulation.now
    load = simulation.queue.unordered().sum(next => {
      if next.task is :deliver(packet) { load_of(packet) } else { 0 }
    })

    peak = max(peak, load)
  }

  simulation.finish()
  expect simulation.history.violations == [] and simulation.senders.is_empty()
  peak
}

test "a slow follower isn't sent the logs again at every beat" {
  busy =
    List.filled_by(50, i => "{40 * i} note amina {i}\n{40 * i + 20} read amina notes\n").join("")
  script = each("{busy}2000 lag r4 5000\n2000 crash leader\n", "0 lag r4 5000\n{busy}")
  expect peak_load("{script}15000 heal") <= 10 * 100
}

// Any replicas are slow, whether they lead, follow, or are needed for the majority. The lags begin
// before, among or after the operations, and are mended once the slowest could have answered.
fn check_slow_replicas(size: u8, seed: Int) {
  var rng = random.stream(seed, 3), faults = List<(Int, Text)>()
  for _ in 0..rng.between(1, 5) {
    fault = match rng.below(6) {
      0 => "crash leader"
      1 => "crash r{rng.below(size)}"
      else => "lag r{rng.below(size)} {rng.below(8000)}"
    }

    faults.push((rng.below(2) * rng.below(600), fault))
  }

  operations = 40
  mix = workload.generate(Cluster { size }, operations, 0, seed)
  steps = faults + mix.map(step => (Int(step.at), scenario.action_text(step.action)))
  var script = steps.sorted_by(step => step.0).map(((at, action)) => "{at} {action}\n").join("")
  for id in 0..size { script.add("20000 lag r{id} 0\n20000 restart r{id}\n") }

  peak = peak_load(script, size)
  if peak > 20 * operations * Int(size) { panic("seed {seed}: {peak} were on their way") }
}

test "with fixed slow replicas, only a few copies of each operation are ever on their way" {
  set_time_limit(120s)
  size: u8 = each(2, 3, 5)
  for seed in 0..25 { check_slow_replicas(size, seed) }
}

test "with any slow replicas, only a few copies of each operation are ever on their way" (
  seed: Int,
) {
  set_time_limit(120s)
  check_slow_replicas(3, seed)
}
