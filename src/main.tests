// The command's options, refusals and printing. These tests run the real main on a simulated
// machine, and so do those of other subjects that call `expect_output`.
import server/scenarios { CommandResult, run_command }

fn with_tool(scene: fn()) {
  scenarios.run(main, autostart: false, files: [("in", "0 note amina rust\n")], scene)
}

fn refusal(message: Str) -> CommandResult {
  CommandResult { exit_code: 2, stderr: "advice-line: {message}\n" }
}

// Playing the script prints just this, and exits with 0. A multi-line string can't end with a
// newline, so that may be left out.
pub fn expect_output(script: Str, output: Str, options: Str = "") {
  stdout = "{output.trim_suffix("\n")}\n"
  with_tool(() => {
    expect run_command("run - {options}", input: script) == CommandResult { stdout }
  })
}

pub fn expect_refusal(script: Str, message: Str) {
  with_tool(() => {
    expect run_command("run -", input: script) == refusal(message)
  })
}

const readme: Str = embed "../README.md"

fn indented(text: Str) -> Text {
  text.lines().map(line => if line.is_empty() { "\n" } else { "    {line}\n" }).join("")
}

test "README.md's first example runs as it's shown" with scenarios {
  script = "0 note amina aphids on the beans\n20 set amina crop maize\n40 read amina notes\n"
  with_tool(() => {
    output = run_command("run -", input: script).stdout
    expect readme.contains("<< END\n{indented(script)}    END\n")
    expect readme.contains("timeline:\n\n{indented(output)}\nThe ")
  })
}

const busy_output: Str = embed "../test/golden/busy.out"

test "each read of a growing record shows the notes that it had then" with scenarios {
  script = List.filled_by(7, i => {
    "{50 * i} note amina aphids in plot {i}\n{50 * i + 20} read amina notes\n"
  })

  expect_output(script.join(""), busy_output)
}

test "the options choose the cluster's size, and leave out the timeline" with scenarios {
  with_tool(() => {
    output = run_command("run in --replicas 7 --summary").stdout
    expect output.starts_with("7 replicas, led by r0. A quick receipt takes 6,")
    expect output.contains("1 QUICK") and not output.contains("rust")
  })
}

test "an operation that no majority can order is reported as unanswered" with scenarios {
  with_tool(() => {
    result = run_command("run - --replicas 2", input: "0 crash r1\n0 read amina notes")
    expect result.exit_code == 0
    expect result.stdout.contains("Unanswered when the run ended at 5000 ms: #1\n")
  })
}

test "control characters in a scenario don't reach the terminal" with scenarios {
  with_tool(() => {
    output = run_command("run -", input: "0 note amina a\u{1b}[2Jb").stdout
    expect output.contains("#1 note amina a") and not output.contains("\u{1b}")
  })
}

test "a note has single spaces, keeps its #, and loses its direction marks" with scenarios {
  script = "0 note amina  bed\t# 2 \u{200f}wet\n20 read amina notes\n"
  expect_output(script, """
    5 replicas, led by r0. A quick receipt takes 4, and an ordering takes 3.

         0 ms  #1 note amina bed # 2 \u{fffd}wet
        10 ms    #1 QUICK in 10 ms -> receipt (reveals nothing, and 4 of 5 replicas filed it at place 0)
        20 ms  #2 read amina notes
        25 ms    r0 orders amina's notes for #2 -> [#1 #2]
        40 ms    #2 SLOW in 20 ms -> "bed # 2 \u{fffd}wet" (its answer reveals stored data)

         1 QUICK  a large quorum agreed on its place  median 10 ms
         1 SLOW   its answer reveals stored data      median 20 ms
    Checked every answer and 0 recoveries: no rule was broken.
    """)
}

test "one note with quotes in it isn't shown as two" with scenarios {
  with_tool(() => {
    output = run_command("run -", input: "0 note amina a\", \"b\n20 read amina notes").stdout
    expect output.contains(`-> "a\", \"b" (`)
  })
}

test "bad input is refused before anything runs" with scenarios {
  with_tool(() => {
    expect run_command("run x") == refusal("\"x\": no such file or folder")
    expect run_command("run -", input: "0 heal\n1 crash r5") == refusal("line 2: no such replica")
    expect run_command("run -", input: [u8(255)]) == refusal("the scenario isn't UTF-8")
    expect run_command("run in --replicas 0").exit_code == 2
  })
}

test "a step that's out of order is refused, and comments count as lines" with scenarios {
  script = "20 note amina rust\n# earlier\n10 read amina notes\n"
  expect_refusal(script, "line 3: this step is earlier than the one before it")
}

test "a bare CR ends a line, and counts once in an error's line number" with scenarios {
  script = "# from an old editor\r0 note amina rust\r20 read amina notes\r"
  expect_output(script, """
    5 replicas, led by r0. A quick receipt takes 4, and an ordering takes 3.

         0 ms  #1 note amina rust
        10 ms    #1 QUICK in 10 ms -> receipt (reveals nothing, and 4 of 5 replicas filed it at place 0)
        20 ms  #2 read amina notes
        25 ms    r0 orders amina's notes for #2 -> [#1 #2]
        40 ms    #2 SLOW in 20 ms -> "rust" (its answer reveals stored data)

         1 QUICK  a large quorum agreed on its place  median 10 ms
         1 SLOW   its answer reveals stored data      median 20 ms
    Checked every answer and 0 recoveries: no rule was broken.
    """)

  mixed = "0 note amina rust\r\n10 note amina blight\r\r20 note bao seed arrived\n30 crash r9\r"
  expect_refusal(mixed, "line 5: no such replica")
}

test "too many replicas are refused with the range that's really allowed" with scenarios {
  with_tool(() => {
    expect run_command("run in --replicas 256")
      == refusal("--replicas must be 1 to 255 (see --help)")
  })
}

test "any count that's out of range is refused with its true range" (count: Int) with scenarios {
  (option, most) = each(
    ("--replicas", 255),
    ("--operations", 200_000_000),
    ("--failures", 200_000_000),
    ("--profiles", 200_000_000),
  )
  least = if option == "--replicas" { 1 } else { 0 }
  with_tool(() => {
    if not (least <= count <= most) {
      expect run_command("random {option} {count}")
        == refusal("{option} must be {least} to {most} (see --help)")
    }
  })
}

test "a random run repeats exactly, from its seed or from its printed scenario" with scenarios {
  with_tool(() => {
    played = run_command("random --seed 7")
    expect played.exit_code == 0 and played.stdout.contains("#40 ")
    expect run_command("random --seed 7") == played
    expect run_command("random --seed 8") != played

    printed = run_command("random --seed 7 --print-scenario").stdout
    expect run_command("run - --seed 7", input: printed) == played
  })
}

test "a random run with profiles repeats from its printed scenario" with scenarios {
  with_tool(() => {
    played = run_command("random --seed 7 --profiles 9")
    expect played.exit_code == 0 and played.stdout.count(" profile ") == 9

    printed = run_command("random --seed 7 --profiles 9 --print-scenario").stdout
    expect run_command("run - --seed 7", input: printed) == played
  })
}

const seed_7_output: Str = embed "../test/golden/seed_7.out"

test "a seed with no profiles gives the run that it always has" with scenarios {
  with_tool(() => {
    option = each("", " --profiles 0")
    expect run_command("random --seed 7{option}") == CommandResult { stdout: seed_7_output }
  })
}

type FakeConsole { lines: List<Text> = [] }

FakeConsole is Console {
  fn print(edit self, line: Str) { @lines.push(line) }
  forward line
}

test "a broken rule is printed, and exits with 1" with Console = FakeConsole {} {
  options = Options { summary: each(true, false), command: :random(Mix { print_scenario: false }) }
  expect show(options, Cluster { size: 5 }, History { violations: [:lost(3)] }) == 1
  expect Console.lines.last() == "RULE BROKEN: #3 was answered, and then lost"
  expect not Console.lines.any(line => line.contains("no rule was broken"))
}
