// Makes up a scenario that mixes updates, questions and failures.
import random
import ./advice { Request }
import ./network { Milliseconds }
import ./quorum { Cluster }
import ./scenario { Action, Step }

const max_gap_ms = 20

// With more, the last step's time might not fit in a scenario.
pub type Count = Int where 0 <= it <= 200_000_000

const names: List<Text> = ["amina", "bao", "carlos", "devi", "efua", "farid"]
const crops: List<Text> = ["maize", "beans", "rice"]
const towns: List<Text> = ["Kisumu", "Nakuru", "Meru"]
const fields: List<Text> = ["crop", "town", "phone"]  // Nothing sets a phone.
const troubles: List<Text> = ["aphids", "frost", "rust", "drought", "weevils", "blight"]

const usual_loss = 1

// Every failure is mended by the end, so every operation should get an answer.
pub fn generate(
  cluster: Cluster,
  operations: Count,
  failures: Count,
  seed: Int,
  profiles: Count = 0,
) -> List<Step> {
  var rng = random.stream(seed, 1), now = 0, times = List<Int>()
  var steps: List<Step> = [
    Step { at: 0, action: :network(:jitter(4)) },
    Step { at: 0, action: :network(:loss(usual_loss)) },
    Step { at: 0, action: :network(:repeat(1)) },
  ]

  for index in 0..operations {
    steps.push(Step { at: Milliseconds(now), action: :ask(request(edit rng, index)) })
    times.push(now)
    now += rng.between(0, max_gap_ms)
  }

  for _ in 0..failures {
    (failure, repair) = failure_and_repair(edit rng, cluster)
    start = rng.between(0, now)
    steps.push(Step { at: Milliseconds(start), action: failure })
    steps.push(Step { at: Milliseconds(start + rng.between(50, 250)), action: repair })
  }

  steps.append(profile_steps(times, profiles, seed))
  steps.sorted_by(step => step.at)
}

// `times` is when the other operations are sent. Profiles have their own stream of random numbers,
// so that they leave the rest of the mix as it is.
fn profile_steps(times: [Int], count: Count, seed: Int) -> List<Step> {
  var rng = random.stream(seed, 2), steps = List<Step>()
  for number in 0..count {
    at = rng.between(0, times.last() else 0)
    latest_operation = max(times.partition_point(time => time <= at) - 1, 0)
    who = farmer(edit rng, latest_operation)
    named: List<Text> = if number % 2 == 0 {
      []
    } else {
      rng.sample(fields, rng.between(1, fields.size))
    }

    steps.push(Step { at: Milliseconds(at), action: :ask(:profile(who, named)) })
  }

  steps
}

fn pick(edit rng: random.Rng, words: [Text]) -> Text { words[rng.below(words.size)] }

// Three farmers are on the line at a time, so that operations meet on the same records.
fn farmer(edit rng: random.Rng, index: Int) -> Text {
  number = index / 100 + rng.below(3)
  name = names[number % names.size]
  if number < names.size { name } else { "{name}{number / names.size + 1}" }
}

fn request(edit rng: random.Rng, index: Int) -> Request {
  who = farmer(edit rng, index)
  match rng.below(100) {
    0..45 => :note(who, "{pick(edit rng, troubles)} in plot {index + 1}")
    45..65 => :set(who, "crop", pick(edit rng, crops))
    65..75 => :set(who, "town", pick(edit rng, towns))
    75..85 => :read_notes(who)
    85..92 => :read_field(who, "crop")
    else => :change(who, "crop", pick(edit rng, crops), pick(edit rng, crops))
  }
}

fn failure_and_repair(edit rng: random.Rng, cluster: Cluster) -> (Action, Action) {
  replica = rng.below(cluster.size)
  match rng.below(10) {
    0..4 => (:crash_leader, :restart_all)
    4..6 => (:crash(replica), :restart(replica))
    6..8 => (:network(:split([replica])), :network(:heal))
    8 => (:network(:lag(replica, 40)), :network(:lag(replica, 0)))
    else => (:network(:loss(25)), :network(:loss(usual_loss)))
  }
}
