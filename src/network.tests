import ./helpers { note }

fn between(from: ReplicaId, to: ReplicaId) -> Packet {
  :to_replica(to, :peer(from, 0, :heartbeat(0)))
}

test "a split only stops packets between its two sides, until it heals" {
  var network = Network(1)
  network.set(:split([0, 1]))
  expect network.delays(between(0, 2)) == []
  expect network.delays(between(2, 1)) == []
  expect network.delays(between(0, 1)) == [5]
  expect network.delays(between(2, 3)) == [5]
  expect network.delays(:to_replica(0, :offer(note(1)))) == [5]

  network.set(:heal)
  expect network.delays(between(0, 2)) == [5]
}

test "lag delays what a replica receives, and not what it sends" {
  var network = Network(1)
  network.set(:lag(2, 40))
  expect network.delays(between(0, 2)) == [45]
  expect network.delays(between(2, 0)) == [5]
}

test "packets can be jittered, repeated and lost" (seed: Int) {
  var network = Network(seed)
  network.set(:jitter(3))
  expect network.delays(between(0, 1)) is [delay] and 5 <= delay <= 8
  network.set(:repeat(100))
  expect network.delays(between(0, 1)).size == 2
  network.set(:loss(100))
  expect network.delays(between(0, 1)) == []
}
