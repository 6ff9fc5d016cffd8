// When a run ends, and what its summary says of that.
import random
import server/scenarios
import ./advice { Id }
import ./history { History }
import ./main { expect_output }
import ./network { Milliseconds }
import ./quorum { Cluster }
import ./report
import ./scenario { Action, Step }
import ./simulator

// Every replica is up, and the answer would come at 6030 ms.
test "an answer that's on its way is only said to have missed the run's end" with scenarios {
  expect_output(
    "0 lag r0 3000\n10 read amina crop\n",
    """
      5 replicas, led by r0. A quick receipt takes 4, and an ordering takes 3.

           0 ms  ! lag r0 3000
          10 ms  #1 read amina crop
        3015 ms    r0 orders amina's crop for #1 -> [#1]

      Unanswered when the run ended at 5010 ms: #1
      Checked every answer and 0 recoveries: no rule was broken.
      """,
  )
}

test "the run's end is counted from its last answer, if that's after its last step" with scenarios {
  script = "0 lag r0 1000\n0 read amina crop\n1500 lag r0 9000\n1500 read bao crop\n"
  expect_output(script, """
    5 replicas, led by r0. A quick receipt takes 4, and an ordering takes 3.

         0 ms  ! lag r0 1000
         0 ms  #1 read amina crop
      1005 ms    r0 orders amina's crop for #1 -> [#1]
      1500 ms  ! lag r0 9000
      1500 ms  #2 read bao crop
      2020 ms    #1 SLOW in 2020 ms -> nothing (its answer reveals stored data)

         1 SLOW   its answer reveals stored data      median 2020 ms
    Unanswered when the run ended at 7020 ms: #2
    Checked every answer and 0 recoveries: no rule was broken.
    """)
}

// The steps alone would end the run at 5001 ms.
test "an answer keeps the run going for the next one" with scenarios {
  script = "0 lag r0 1000\n0 read amina crop\n1 lag r0 3000\n1 read bao crop\n"
  expect_output(script, """
    5 replicas, led by r0. A quick receipt takes 4, and an ordering takes 3.

         0 ms  ! lag r0 1000
         0 ms  #1 read amina crop
         1 ms  ! lag r0 3000
         1 ms  #2 read bao crop
      1005 ms    r0 orders amina's crop for #1 -> [#1]
      3006 ms    r0 orders bao's crop for #2 -> [#2]
      4020 ms    #1 SLOW in 4020 ms -> nothing (its answer reveals stored data)
      6021 ms    #2 SLOW in 6020 ms -> nothing (its answer reveals stored data)

         2 SLOW   its answer reveals stored data      median 6020 ms
    Checked every answer and 0 recoveries: no rule was broken.
    """)
}

test "the summary lists what's unanswered, and then what's unordered" with scenarios {
  script = """
    0 note amina aphids
    20 crash r2
    20 crash r3
    20 crash r4
    100 read bao crop
    130 read bao notes
    """
  expect_output(
    script,
    """
      5 replicas, led by r0. A quick receipt takes 4, and an ordering takes 3.

           1 QUICK  a large quorum agreed on its place  median 10 ms
      Unanswered when the run ended at 5130 ms: #2 #3
      Still unordered: #1
      Checked every answer and 0 recoveries: no rule was broken.
      """,
    "--summary",
  )
}

const cluster = Cluster { size: 3 }

// The lags are long enough for answers to come on either side of the end. Each scenario is also
// played for much longer, to see when its answers would come.
fn slow_scenario(seed: Int) -> List<Step> {
  var rng = random.stream(seed, 1), now: Milliseconds = 0, steps = List<Step>()
  for _ in 0..rng.below(10) {
    action: Action = match rng.below(10) {
      0..4 => :network(:lag(rng.below(2), Milliseconds(rng.below(4000))))
      4..7 => :ask(:read_field("amina", "crop"))
      7 => :ask(:note("bao", "rust"))
      8 => :crash(rng.below(3))
      else => :restart_all
    }

    steps.push(Step { at: now, action })
    now += Milliseconds(rng.below([10, 1500][rng.below(2)]))
  }

  steps
}

// When 5 s have passed since the last step and since any answer, and which calls are waiting then.
fn expected_end(last_step: Int, longer: History) -> (Int, List<Id>) {
  var end = last_step + 5000, waiting = longer.calls.keys()
  for entry in longer.timeline {
    if entry.event is :finished(id) and entry.at <= end {
      end = max(end, entry.at + 5000)
      waiting.retain(other => other != id)
    }
  }

  (end, waiting)
}

fn check_ending(seed: Int) {
  steps = slow_scenario(seed)
  last_step = steps.last()?.at else 0
  much_later = Step { at: last_step + 60_000, action: :network(:heal) }
  (end, waiting) = expected_end(last_step, simulator.run(cluster, steps + [much_later], seed))

  ids = waiting.map(id => "#{id}").join(" ")
  expected: List<Text> = if waiting.is_empty() {
    []
  } else {
    ["Unanswered when the run ended at {end} ms: {ids}"]
  }

  summary = report.summary(simulator.run(cluster, steps, seed))
  expect (seed, summary.filter(line => line.contains("answered"))) == (seed, expected)
}

test "fixed slow runs say when they ended, and just what was unanswered then" {
  set_time_limit(120s)
  for seed in 0..100 { check_ending(seed) }
}

test "any slow run says when it ended, and just what was unanswered then" (seed: Int) {
  check_ending(seed)
}
