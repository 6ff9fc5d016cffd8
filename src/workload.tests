import ./scenario
import ./simulator

type SmallCluster = u8 where 1 <= it <= 9

test "a random mix breaks no rule, and every operation is answered" (
  size: SmallCluster,
  seed: Int,
) {
  cluster = Cluster { size }
  history = simulator.run(cluster, generate(cluster, 80, 6, seed), seed)
  expect history.violations == []
  expect history.calls.count((_, call) => call.finish is not none) == 80
}

test "a random mix can be saved as a scenario" (size: SmallCluster, seed: Int) {
  cluster = Cluster { size }
  steps = generate(cluster, 30, 10, seed)
  expect scenario.parse(steps.map(scenario.step_text).join("\n"), cluster) == steps
}
