// What time costs when nothing is waiting. The bytes that a run allocates stand in for its running
// time, since they're the same on every machine.
import sim
import ./quorum { Cluster }
import ./scenario
import ./simulator

// Notes for a few farmers, some of which are ordered. All are answered by 1000 ms.
fn morning(count: Int) -> Text {
  notes = List.filled_by(count, i => "{i} note farmer{i % 10} aphids in plot {i}\n")
  notes.join("") + "{count} read farmer0 notes\n"
}

fn bytes_to_play(cluster: Cluster, script: Str) -> Int {
  steps = scenario.parse(script, cluster)
  sim.bytes_allocated(() => {
    history = simulator.run(cluster, steps, 1)
    expect history.violations == [] and history.calls.all((_, call) => call.finish is not none)
  })
}

// What one more second costs, once the cluster has had five to settle. No step is after 2000 ms.
fn bytes_for_idle_second(cluster: Cluster, script: Str) -> Int {
  bytes_to_play(cluster, "{script}3000 jitter 0") - bytes_to_play(cluster, "{script}2000 jitter 0")
}

test "an outage costs no more than idle time, though the next leader is up and has a follower" {
  five = Cluster { size: 5 }
  power_cut = List.filled_by(5, id => "1000 crash r{id}\n").join("")
  outage = "{morning(200)}{power_cut}1100 restart r0\n1100 restart r1\n"
  expect bytes_for_idle_second(five, outage) <= bytes_for_idle_second(five, morning(200))
}
