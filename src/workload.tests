import ./playing { SmallCluster }
import ./scenario
import ./simulator

test "a random mix breaks no rule, and every operation is answered" (
  size: SmallCluster,
  seed: Int,
) {
  cluster = Cluster { size }
  history = simulator.run(cluster, generate(cluster, 80, 6, seed), seed)
  expect history.violations == []
  expect history.calls.count((_, call) => call.finish is not none) == 80
}

test "a random mix can be saved as a scenario" (size: SmallCluster, seed: Int) {
  cluster = Cluster { size }
  steps = generate(cluster, 30, 10, seed)
  expect scenario.parse(steps.map(scenario.step_text).join("\n"), cluster) == steps
}

test "a random mix with profiles breaks no rule, and is all answered" (
  size: SmallCluster,
  seed: Int,
) {
  cluster = Cluster { size }
  history = simulator.run(cluster, generate(cluster, 80, 6, seed, profiles: 40), seed)
  expect history.violations == []
  expect history.calls.count((_, call) => call.finish is not none) == 120
}

fn is_profile(step: Step) -> Bool { step.action is :ask(:profile(_, _)) }

test "profiles of both forms are added within the mix, and leave the rest of it alone" (seed: Int) {
  cluster = Cluster { size: 5 }
  operations: Count = each(0, 1, 50)
  plain = generate(cluster, operations, 3, seed)
  steps = generate(cluster, operations, 3, seed, profiles: 10)
  expect steps.filter(step => not is_profile(step)) == plain
  expect scenario.parse(steps.map(scenario.step_text).join("\n"), cluster) == steps

  profiles = steps.filter(is_profile)
  last_operation = plain.last_where(step => step.action is :ask(_))?.at else 0
  expect profiles.size == 10 and profiles.all(step => step.at <= last_operation)
  expect profiles.count(step => step.action is :ask(:profile(_, []))) == 5
}

test "a profile is about a farmer who is on the line at the time" {
  steps = generate(Cluster { size: 5 }, 2000, 0, each(1, 2, 3), profiles: 100)
  for at, step in steps {
    :ask(:profile(who, _)) = step.action else continue
    nearby = steps[max(at - 110, 0)..min(at + 110, steps.size)]
    expect nearby.any(other => other.action is :ask(:note(farmer, _)) and farmer == who)
  }

  expect steps.first_items(500).any(is_profile) and steps.last_items(500).any(is_profile)
}
