// The command that drives the simulator.
import cli
import io
import printf
import system
import ./history { History }
import ./quorum { Cluster, ReplicaCount }
import ./report
import ./scenario { BadLine, Step }
import ./simulator
import ./workload

// Simulates a farmers' advice line whose replicas only order an update when someone asks about it.
data Options {
  replicas: ReplicaCount = 5,  // how many replicas there are
  seed: Int = 1,               // decides every random choice
  summary: Bool,               // leave out the timeline
  command: Command,
}

type Command =
  | run(file: cli.FileOrDash)  // play a scenario from a file, or from - for stdin
  | random(Mix)                // play a random mix of updates, questions and failures

data Mix {
  operations: workload.Count = 40,  // how many updates and questions to send
  failures: workload.Count = 2,     // how many crashes and network faults to add
  profiles: workload.Count = 0,     // how many profiles to add
  print_scenario: Bool,             // print the mix as a scenario, and don't play it
}

Options is cli.Cli { command as "COMMAND" }
Mix is cli.Cli

type NotUtf8 {}

fn read_scenario(file: cli.FileOrDash, cluster: Cluster) -> List<Step> {
  bytes = io.reader_or_stdin(file.path()).read_all()
  scenario.parse(bytes.utf8() else fail NotUtf8 {}, cluster)
}

fn play(options: Options, cluster: Cluster, steps: [Step]) -> u8 {
  // The exit code is 1 if the run's audit found a broken rule, and otherwise 0.
  claim any simulator.run(_, _, _) returned history {
    result == if history.violations.is_empty() { 0 } else { 1 }
  }

  show(options, cluster, simulator.run(cluster, steps, options.seed))
}

// Prints what happened in a run, and returns the exit code.
fn show(options: Options, cluster: Cluster, history: History) -> u8 {
  Console.print(report.heading(cluster))
  if not options.summary {
    Console.print("")
    print_lines(report.timeline(cluster, history))
  }

  Console.print("")
  print_lines(report.summary(history))
  if history.violations.is_empty() { 0 } else { 1 }
}

// A scenario may come from someone else, so its words mustn't be able to control the terminal.
fn print_lines(lines: [Text]) {
  for line in lines { Console.print(printf.replace_control_chars(line)) }
}

fn main() -> u8 {
  // Whichever command plays a run, the exit code is its audit's verdict.
  claim every simulator.run(_, _, _) returned history {
    result == if history.violations.is_empty() { 0 } else { 1 }
  }

  options = cli.read<Options>("advice-line") catch e { return cli.report(e) }
  cluster = Cluster { size: options.replicas }
  match options.command {
    :run(file) => {
      steps = read_scenario(file, cluster) catch e {
        problem = match e {
          BadLine(bad) => "line {bad.number}: {bad.problem.message}"
          NotUtf8(_) => "the scenario isn't UTF-8"
          io.Error(reason) => "{reason}"
        }

        return io.report(2, "advice-line: {system.unquoted_line(problem)}")
      }

      play(options, cluster, steps)
    }
    :random(mix) => {
      steps = workload.generate(cluster, mix.operations, mix.failures, options.seed, mix.profiles)
      if not mix.print_scenario { return play(options, cluster, steps) }

      print_lines(steps.map(scenario.step_text))
      0
    }
  }
}
