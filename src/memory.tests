// A busy record's memory should grow with the scenario, and not with its square. These tests count
// all that a run allocates, freed or not, which is an upper limit on what it holds at once.
import sim
import ./quorum { Cluster }
import ./report
import ./scenario
import ./simulator

fn bytes_to_play(script: Str) -> Int {
  cluster = Cluster { size: 3 }
  steps = scenario.parse(script, cluster)
  sim.bytes_allocated(() => {
    history = simulator.run(cluster, steps, 1)
    expect history.violations == [] and history.calls.all((_, call) => call.finish is not none)
    _ = report.timeline(cluster, history) + report.summary(history)
  })
}

// Twice the size may take a little more than twice the bytes, since lists grow in jumps.
fn expect_steady_growth(size: Int, script_of_size: fn(Int) -> Text) {
  percent = 100 * bytes_to_play(script_of_size(2 * size)) / bytes_to_play(script_of_size(size))
  expect percent <= 220
}

fn notes_with_reads(count: Int, read_every: Int) -> Text {
  var script = ""
  for i in 0..count {
    script.add("{40 * i} note amina aphids in plot {i}\n")
    if (i + 1) % read_every == 0 { script.add("{40 * i + 20} read amina notes\n") }
  }

  script
}

test "twice the notes, with a read after each or every tenth, take twice the memory" {
  set_time_limit(120s)
  read_every = each(1, 10)
  expect_steady_growth(1000, count => notes_with_reads(count, read_every))
}
