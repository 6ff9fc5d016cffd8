// What needs the inside of a Simulation: two probes that other tests use, and then the tests that
// harm a run to see that the audit finds it.
import ./audit { Violation }
import ./helpers { note, notes_answer, profile_answer }
import ./scenario
import ./sender { Outcome }

// When r0 is asked to order something before this time, whether or not it's up to hear it.
pub fn times_asked(script: Str, until: Int = 200) -> List<Int> {
  cluster = Cluster { size: 5 }
  var simulation = Simulation(cluster, scenario.parse(script, cluster), 1), times = List<Int>()
  while simulation.queue.peek() is some(next) and next.at < until {
    if next.task is :deliver(:to_replica(0, :order(_))) { times.push(next.at) }
    expect simulation.advance()
  }

  times
}

// How many operations a packet has copies of. Reports share theirs, which idle.tests sees to.
fn load_of(packet: Packet) -> Int {
  match packet {
    :to_replica(_, :offer(_) | :order(_)) => 1
    :to_replica(_, :peer(_, _, :append(_, _, operations))) => operations.size
    :to_replica(_, :peer(_, _, :start(logs))) => logs.values().sum(log => log.size)
    else => 0
  }
}

// The most copies of operations that are on their way at once, at any tenth of a second.
pub fn peak_load(script: Str, size: u8 = 5) -> Int {
  cluster = Cluster { size }
  var simulation = Simulation(cluster, scenario.parse(script, cluster), 1), peak = 0, looked_at = 0
  while simulation.advance() {
    if simulation.now < looked_at + 100 { continue }

    looked_at = simulation.now
    load = simulation.queue.unordered().sum(next => {
      if next.task is :deliver(packet) { load_of(packet) } else { 0 }
    })

    peak = max(peak, load)
  }

  simulation.finish()
  expect simulation.history.violations == [] and simulation.senders.is_empty()
  peak
}

// The replicas keep the rules, so to give the audit something to find, a test has to harm them.
// This does so at 50 ms, and returns what the audit found in the whole run.
fn found_after(script: Str, harm: fn(edit Simulation)) -> List<Violation> {
  cluster = Cluster { size: 5 }
  var simulation = Simulation(cluster, scenario.parse(script, cluster), 1)
  while simulation.now < 50 { expect simulation.advance() }
  harm(edit simulation)
  while simulation.advance() {}
  simulation.finish()
  simulation.history.violations
}

// Wipes a replica's disk, and has it file these notes in place of what it had.
fn Simulation.refile(edit self, id: ReplicaId, notes: [Id]) {
  var out = Outbox {}
  @replicas[id] = Replica(@cluster, id)
  for number in notes { @replicas[id].receive(:offer(note(number)), edit out) }
}

const two_notes = "0 note amina note 1\n20 note amina note 2"

test "the final audit finds an update that was lost, or put behind a later one" {
  expect found_after(two_notes, simulation => simulation.refile(0, [1, 2])) == []
  expect found_after(two_notes, simulation => simulation.refile(0, [2])) == [:lost(1)]
  expect found_after(two_notes, simulation => simulation.refile(0, [2, 1])) == [:reordered(1, 2)]
}

test "the final audit finds an answer that doesn't fit the order" {
  found = found_after("0 note amina note 1\n20 read amina notes", simulation => {
    edit finish = simulation.history.calls[2].finish else panic("the read has its answer")
    finish.outcome.answer = notes_answer([])
  })

  expect found == [:wrong_answer(2)]
}

test "the final audit finds a profile that doesn't fit the order" {
  found = found_after("0 set amina crop maize\n20 profile amina", simulation => {
    edit finish = simulation.history.calls[2].finish else panic("the profile has its answer")
    finish.outcome.answer = profile_answer([])
  })

  expect found == [:wrong_profile(2)]
}

// The harm is done to the followers and undone by a late repeat, so only the recovery shows it.
test "a recovery that loses an update is found, even if the update turns up again" {
  found = found_after("{two_notes}\n60 crash leader", simulation => {
    for id in 1..5 { simulation.refile(id, [1]) }
    simulation.schedule(500, :deliver(:to_replica(1, :offer(note(2)))))
  })

  expect found == [:lost(2)]
}

// Makes up a receipt from view 1, for a note that no replica has seen.
fn Simulation.forge_receipt(edit self) {
  outcome = Outcome { answer: :receipt, route: :quick(:every_replica), view: 1 }
  @history.calls[1] = Call { operation: note(1), sent: 0, finish: Finish { at: 0, outcome } }
}

test "a receipt from a later view is audited at each recovery after it, and at the end" {
  expect found_after("0 crash leader", simulation => simulation.forge_receipt()) == [:lost(1)]
  expect found_after("0 crash leader\n500 crash leader", simulation => simulation.forge_receipt())
    == [:lost(1), :lost(1)]
}
