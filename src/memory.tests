// A busy record's memory should grow with the scenario, and not with its square. These tests count
// all that a run allocates, freed or not, which is an upper limit on what it holds at once.
import random
import ./playing { bytes_to_play }
import ./quorum { Cluster }
import ./scenario
import ./workload

fn memory_for(script: Str) -> Int {
  bytes_to_play(Cluster { size: 3 }, script, with_report: true)
}

// Twice the size may take a little more than twice the bytes, since lists grow in jumps.
fn expect_steady_growth(size: Int, script_of_size: fn(Int) -> Text) {
  percent = 100 * memory_for(script_of_size(2 * size)) / memory_for(script_of_size(size))
  expect percent <= 220
}

fn notes_with_reads(count: Int, read_every: Int) -> Text {
  var script = ""
  for i in 0..count {
    script.add("{40 * i} note amina aphids in plot {i}\n")
    if (i + 1) % read_every == 0 { script.add("{40 * i + 20} read amina notes\n") }
  }

  script
}

test "twice the notes, with a read after each or every tenth, take twice the memory" {
  set_time_limit(120s)
  read_every = each(1, 10)
  expect_steady_growth(1000, count => notes_with_reads(count, read_every))
}

// Each round has a fault, and is given the time to get over it. With two replicas down, or a lag,
// many answers are made in one step or are on their way together.
const faults: List<Text> = [
  "heal",
  "crash leader",
  "split r0",
  "crash r1,crash r2",
  "lag r0 100",
  "jitter 30",
  "loss 5",
  "repeat 50",
]

const repairs: List<Text> = ["restart all", "heal", "lag r0 0", "jitter 0", "loss 0", "repeat 0"]

// The seed decides the rounds. `size` is only how many operations each of them has.
fn busy_record(size: Int, seed: Int) -> Text {
  var rng = random.stream(seed, 1), script = ""
  for round in 0..3 {
    start = 1000 * round
    for fault in faults[rng.below(faults.size)].split(',') { script.add("{start} {fault}\n") }

    (spread_ms, run_length) = (rng.below(2) * rng.below(100), [1, 10, size / 2][rng.below(3)])
    text = "aphids ".repeat(20 + rng.below(40))
    for i in 0..size {
      action = if i / run_length % 2 == 0 { "note amina {text}{i}" } else { "read amina notes" }
      script.add("{start + spread_ms * i / size} {action}\n")
    }

    for repair in repairs { script.add("{start + 100} {repair}\n") }
  }

  script
}

test "however notes, reads and faults are mixed, twice as many take twice the memory" (seed: Int) {
  set_time_limit(120s)
  expect_steady_growth(100, size => busy_record(size, seed))
}

fn bytes_for_mix(profiles: workload.Count) -> Int {
  steps = workload.generate(Cluster { size: 3 }, 3000, 10, 1, profiles)
  memory_for(steps.map(scenario.step_text).join("\n"))
}

test "a profile for every ten random operations adds no more than half to the memory" {
  set_time_limit(120s)
  expect 2 * bytes_for_mix(300) <= 3 * bytes_for_mix(0)
}
