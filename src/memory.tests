// A busy record's memory should grow with the scenario, and not with its square. These tests count
// all that a run allocates, freed or not, which is an upper limit on what it holds at once.
// Those of slow replicas count the copies that are on their way.
import random
import ./playing { bytes_to_play }
import ./quorum { Cluster }
import ./scenario
import ./simulator { peak_load }
import ./workload

fn memory_for(script: Str) -> Int {
  bytes_to_play(Cluster { size: 3 }, script, with_report: true)
}

// Twice the size may take a little more than twice the bytes, since lists grow in jumps.
fn expect_steady_growth(size: Int, script_of_size: fn(Int) -> Text) {
  percent = 100 * memory_for(script_of_size(2 * size)) / memory_for(script_of_size(size))
  expect percent <= 220
}

fn notes_with_reads(count: Int, read_every: Int) -> Text {
  var script = ""
  for i in 0..count {
    script.add("{40 * i} note amina aphids in plot {i}\n")
    if (i + 1) % read_every == 0 { script.add("{40 * i + 20} read amina notes\n") }
  }

  script
}

test "twice the notes, with a read after each or every tenth, take twice the memory" {
  set_time_limit(120s)
  read_every = each(1, 10)
  expect_steady_growth(1000, count => notes_with_reads(count, read_every))
}

// Each round has a fault, and is given the time to get over it. With two replicas down, or a lag,
// many answers are made in one step or are on their way together.
const round_faults: List<Text> = [
  "heal",
  "crash leader",
  "split r0",
  "crash r1,crash r2",
  "lag r0 100",
  "jitter 30",
  "loss 5",
  "repeat 50",
]

const repairs: List<Text> = ["restart all", "heal", "lag r0 0", "jitter 0", "loss 0", "repeat 0"]

// The seed decides the rounds. `size` is only how many operations each of them has.
fn busy_record(size: Int, seed: Int) -> Text {
  var rng = random.stream(seed, 1), script = ""
  for round in 0..3 {
    start = 1000 * round
    for fault in round_faults[rng.below(round_faults.size)].split(',') {
      script.add("{start} {fault}\n")
    }

    (spread_ms, run_length) = (rng.below(2) * rng.below(100), [1, 10, size / 2][rng.below(3)])
    text = "aphids ".repeat(20 + rng.below(40))
    for i in 0..size {
      action = if i / run_length % 2 == 0 { "note amina {text}{i}" } else { "read amina notes" }
      script.add("{start + spread_ms * i / size} {action}\n")
    }

    for repair in repairs { script.add("{start + 100} {repair}\n") }
  }

  script
}

test "however notes, reads and faults are mixed, twice as many take twice the memory" (seed: Int) {
  set_time_limit(120s)
  expect_steady_growth(100, size => busy_record(size, seed))
}

fn bytes_for_mix(profiles: workload.Count) -> Int {
  steps = workload.generate(Cluster { size: 3 }, 3000, 10, 1, profiles)
  memory_for(steps.map(scenario.step_text).join("\n"))
}

test "a profile for every ten random operations adds no more than half to the memory" {
  set_time_limit(120s)
  expect 2 * bytes_for_mix(300) <= 3 * bytes_for_mix(0)
}

test "a slow follower isn't sent the logs again at every beat" {
  busy =
    List.filled_by(50, i => "{40 * i} note amina {i}\n{40 * i + 20} read amina notes\n").join("")
  script = each("{busy}2000 lag r4 5000\n2000 crash leader\n", "0 lag r4 5000\n{busy}")
  expect peak_load("{script}15000 heal") <= 10 * 100
}

// Any replicas are slow, whether they lead, follow, or are needed for the majority. The lags begin
// before, among or after the operations, and are mended once the slowest could have answered.
fn check_slow_replicas(size: u8, seed: Int) {
  var rng = random.stream(seed, 3), faults = List<(Int, Text)>()
  for _ in 0..rng.between(1, 5) {
    fault = match rng.below(6) {
      0 => "crash leader"
      1 => "crash r{rng.below(size)}"
      else => "lag r{rng.below(size)} {rng.below(8000)}"
    }

    faults.push((rng.below(2) * rng.below(600), fault))
  }

  operations = 40
  mix = workload.generate(Cluster { size }, operations, 0, seed)
  steps = faults + mix.map(step => (Int(step.at), scenario.action_text(step.action)))
  var script = steps.sorted_by(step => step.0).map(((at, action)) => "{at} {action}\n").join("")
  for id in 0..size { script.add("20000 lag r{id} 0\n20000 restart r{id}\n") }

  peak = peak_load(script, size)
  if peak > 20 * operations * Int(size) { panic("seed {seed}: {peak} were on their way") }
}

test "with fixed slow replicas, only a few copies of each operation are ever on their way" {
  set_time_limit(120s)
  size: u8 = each(2, 3, 5)
  for seed in 0..25 { check_slow_replicas(size, seed) }
}

test "with any slow replicas, only a few copies of each operation are ever on their way" (
  seed: Int,
) {
  set_time_limit(120s)
  check_slow_replicas(3, seed)
}
