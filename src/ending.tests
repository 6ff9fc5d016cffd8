// When a run ends, and what its summary says of that. Each scenario is also played for much longer,
// to see when its answers would come.
import random
import ./advice { Id }
import ./history { History }
import ./network { Milliseconds }
import ./quorum { Cluster }
import ./report
import ./scenario { Action, Step }
import ./simulator

const cluster = Cluster { size: 3 }

// The lags are long enough for answers to come on either side of the end.
fn slow_scenario(seed: Int) -> List<Step> {
  var rng = random.stream(seed, 1), now: Milliseconds = 0, steps = List<Step>()
  for _ in 0..rng.below(10) {
    action: Action = match rng.below(10) {
      0..4 => :network(:lag(rng.below(2), Milliseconds(rng.below(4000))))
      4..7 => :ask(:read_field("amina", "crop"))
      7 => :ask(:note("bao", "rust"))
      8 => :crash(rng.below(3))
      else => :restart_all
    }

    steps.push(Step { at: now, action })
    now += Milliseconds(rng.below([10, 1500][rng.below(2)]))
  }

  steps
}

// When 5 s have passed since the last step and since any answer, and which calls are waiting then.
fn expected_end(last_step: Int, longer: History) -> (Int, List<Id>) {
  var end = last_step + 5000, waiting = longer.calls.keys()
  for entry in longer.timeline {
    if entry.event is :finished(id) and entry.at <= end {
      end = max(end, entry.at + 5000)
      waiting.retain(other => other != id)
    }
  }

  (end, waiting)
}

fn check_ending(seed: Int) {
  steps = slow_scenario(seed)
  last_step = steps.last()?.at else 0
  much_later = Step { at: last_step + 60_000, action: :network(:heal) }
  (end, waiting) = expected_end(last_step, simulator.run(cluster, steps + [much_later], seed))

  ids = waiting.map(id => "#{id}").join(" ")
  expected: List<Text> = if waiting.is_empty() {
    []
  } else {
    ["Unanswered when the run ended at {end} ms: {ids}"]
  }

  summary = report.summary(simulator.run(cluster, steps, seed))
  expect (seed, summary.filter(line => line.contains("answered"))) == (seed, expected)
}

test "fixed slow runs say when they ended, and just what was unanswered then" {
  set_time_limit(120s)
  for seed in 0..100 { check_ending(seed) }
}

test "any slow run says when it ended, and just what was unanswered then" (seed: Int) {
  check_ending(seed)
}
