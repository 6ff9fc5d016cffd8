// Helpers for the tests that play whole scenarios.
import sim
import ./advice { Answer, Id }
import ./history { History }
import ./quorum { Cluster }
import ./report
import ./scenario
import ./sender { Route }
import ./simulator

pub type SmallCluster = u8 where 1 <= it <= 9

// Plays a scenario, in which no rule may be broken.
pub fn play(script: Str, size: u8 = 5) -> History {
  cluster = Cluster { size }
  history = simulator.run(cluster, scenario.parse(script, cluster), 1)
  expect history.violations == []
  history
}

// These three are none if the operation was unanswered.
pub fn route_of(history: History, id: Id) -> Route? { history.calls[id].finish?.outcome.route }
pub fn answer_to(history: History, id: Id) -> Answer? { history.calls[id].finish?.outcome.answer }

pub fn took_ms(history: History, id: Id) -> Int? {
  call = history.calls[id]
  history.timeline[(try call.finish).at].at - history.timeline[call.sent].at
}

// All that a run allocates, freed or not. It has to answer every operation, and break no rule.
pub fn bytes_to_play(cluster: Cluster, script: Str, with_report: Bool = false) -> Int {
  steps = scenario.parse(script, cluster)
  sim.bytes_allocated(() => {
    history = simulator.run(cluster, steps, 1)
    expect history.violations == [] and history.calls.all((_, call) => call.finish is not none)
    if with_report {
      _ = report.timeline(cluster, history) + report.summary(history)
    }
  })
}

// Openings for scenarios. With three of five down, nothing can be ordered.
pub const three_down = "0 crash r2\n0 crash r3\n0 crash r4"

// Replica 1 gets the second note first.
pub const crossed_notes = "0 lag r1 4\n0 note amina one\n1 lag r1 0\n1 note amina two"
