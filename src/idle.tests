// What time costs when nothing is waiting. The bytes that a run allocates stand in for its running
// time, since they're the same on every machine.
import random
import ./playing { bytes_to_play }
import ./quorum { Cluster }

// Notes for a few farmers, some of which are ordered. All are answered by 1000 ms.
fn morning(count: Int) -> Text {
  notes = List.filled_by(count, i => "{i} note farmer{i % 10} aphids in plot {i}\n")
  notes.join("") + "{count} read farmer0 notes\n"
}

// What one more second costs, once the cluster has had five to settle. No step is after 2000 ms.
fn bytes_for_idle_second(cluster: Cluster, script: Str) -> Int {
  bytes_to_play(cluster, "{script}3000 jitter 0") - bytes_to_play(cluster, "{script}2000 jitter 0")
}

test "an outage costs no more than idle time, though the next leader is up and has a follower" {
  five = Cluster { size: 5 }
  power_cut = List.filled_by(5, id => "1000 crash r{id}\n").join("")
  outage = "{morning(200)}{power_cut}1100 restart r0\n1100 restart r1\n"
  expect bytes_for_idle_second(five, outage) <= bytes_for_idle_second(five, morning(200))
}

// Any replicas may be down, back after a crash, or out of touch, and nothing is mended.
fn any_outage(size: Int, seed: Int) -> Text {
  var rng = random.stream(seed, 1), script = ""
  for at in [1000, 1100, 1300] {
    if rng.chance(0.4) { script.add("{at} crash leader\n") }
    for id in 0..size {
      if rng.chance(0.5) {
        script.add("{at} {if rng.chance(0.6) { "crash" } else { "restart" }} r{id}\n")
      }
    }

    side = List.filled_by(rng.between(1, size), _ => "r{rng.below(size)}")
    if rng.chance(0.3) { script.add("{at} split {side.join(" ")}\n") }
    if rng.chance(0.05) { script.add("{at} loss 100\n") }
  }

  script
}

// Replicas that miss the leader all talk to each other, so they get a few times what it would cost.
fn check_outage(size: u8, seed: Int) {
  cluster = Cluster { size }
  usual = bytes_for_idle_second(cluster, "")
  cost = bytes_for_idle_second(cluster, morning(100) + any_outage(size, seed))
  if cost > 4 * usual {
    panic("seed {seed}: it took {cost} bytes, and usually takes {usual}")
  }
}

test "in fixed outages, an idle second costs about what it does with no logs and no faults" {
  set_time_limit(120s)
  size: u8 = each(2, 3, 4, 5, 7, 10, 25)
  for seed in 0..250 / size { check_outage(size, seed) }
}

type ClusterSize = u8 where 1 <= it <= 15

test "in any outage, an idle second costs about what it does with no logs and no faults" (
  size: ClusterSize,
  seed: Int,
) {
  check_outage(size, seed)
}
