// These tests run the real main on a simulated machine.
import server/scenarios { CommandResult, run_command }

const morning: [u8] = embed "../scenarios/morning.txt"
const morning_output: Str = embed "../test/golden/morning.out"
const recovery: [u8] = embed "../scenarios/recovery.txt"
const recovery_output: Str = embed "../test/golden/recovery.out"
const crossed: [u8] = embed "../scenarios/crossed.txt"
const crossed_output: Str = embed "../test/golden/crossed.out"
const moved: Str = embed "../scenarios/moved.txt"
const moved_output: Str = embed "../test/golden/moved.out"
const busy_output: Str = embed "../test/golden/busy.out"
const seed_7_output: Str = embed "../test/golden/seed_7.out"
const whole_output: Str = embed "../test/golden/profiles/whole.out"
const named_output: Str = embed "../test/golden/profiles/named.out"
const unset_output: Str = embed "../test/golden/profiles/unset.out"
const overtaken_output: Str = embed "../test/golden/profiles/overtaken.out"
const recovered_output: Str = embed "../test/golden/profiles/recovered.out"
const replaced_output: Str = embed "../test/golden/profiles/replaced.out"
const unconfirmed_output: Str = embed "../test/golden/profiles/unconfirmed.out"
const spared_output: Str = embed "../test/golden/excused/spared.out"
const counted_output: Str = embed "../test/golden/excused/counted.out"
const questions_output: Str = embed "../test/golden/excused/questions.out"
const withdrawn_output: Str = embed "../test/golden/excused/withdrawn.out"
const too_late_output: Str = embed "../test/golden/excused/too_late.out"
const leading_output: Str = embed "../test/golden/excused/leading.out"

fn with_tool(scene: fn()) {
  scenarios.run(main, autostart: false, files: [("in", "0 note amina rust\n")], scene)
}

fn refusal(message: Str) -> CommandResult {
  CommandResult { exit_code: 2, stderr: "advice-line: {message}\n" }
}

// What a run of five replicas gives if it has no recovery and breaks no rule.
fn success(account: Str) -> CommandResult {
  CommandResult {
    stdout: "5 replicas, led by r0. A quick receipt takes 4, and an ordering takes 3.\n\n"
      + "{account}\nChecked every answer and 0 recoveries: no rule was broken.\n",
  }
}

test "the timeline says which path each operation took, and why" with scenarios {
  with_tool(() => {
    expect run_command("run -", input: morning) == CommandResult { stdout: morning_output }
  })
}

test "the timeline shows how a new leader rebuilt the order" with scenarios {
  with_tool(() => {
    expect run_command("run -", input: recovery) == CommandResult { stdout: recovery_output }
  })
}

test "the timeline shows what happens to updates that cross on the way" with scenarios {
  with_tool(() => {
    expect run_command("run -", input: crossed) == CommandResult { stdout: crossed_output }
  })
}

test "each read of a growing record shows the notes that it had then" with scenarios {
  with_tool(() => {
    script = List.filled_by(7, i => {
      "{50 * i} note amina aphids in plot {i}\n{50 * i + 20} read amina notes\n"
    })

    expect run_command("run -", input: script.join("")) == CommandResult { stdout: busy_output }
  })
}

test "the options choose the cluster's size, and leave out the timeline" with scenarios {
  with_tool(() => {
    output = run_command("run in --replicas 7 --summary").stdout
    expect output.starts_with("7 replicas, led by r0. A quick receipt takes 6,")
    expect output.contains("1 QUICK") and not output.contains("rust")
  })
}

test "an operation that no majority can order is reported as unanswered" with scenarios {
  with_tool(() => {
    result = run_command("run - --replicas 2", input: "0 crash r1\n0 read amina notes")
    expect result.exit_code == 0
    expect result.stdout.contains("Unanswered when the run ended at 5000 ms: #1\n")
  })
}

// Every replica is up, and the answer would come at 6030 ms.
test "an answer that's on its way is only said to have missed the run's end" with scenarios {
  with_tool(() => {
    expect run_command("run -", input: "0 lag r0 3000\n10 read amina crop\n") == success("""
           0 ms  ! lag r0 3000
          10 ms  #1 read amina crop
        3015 ms    r0 orders amina's crop for #1 -> [#1]

      Unanswered when the run ended at 5010 ms: #1
      """)
  })
}

test "the run's end is counted from its last answer, if that's after its last step" with scenarios {
  with_tool(() => {
    script = "0 lag r0 1000\n0 read amina crop\n1500 lag r0 9000\n1500 read bao crop\n"
    expect run_command("run -", input: script) == success("""
           0 ms  ! lag r0 1000
           0 ms  #1 read amina crop
        1005 ms    r0 orders amina's crop for #1 -> [#1]
        1500 ms  ! lag r0 9000
        1500 ms  #2 read bao crop
        2020 ms    #1 SLOW in 2020 ms -> nothing (its answer reveals stored data)

           1 SLOW   its answer reveals stored data      median 2020 ms
      Unanswered when the run ended at 7020 ms: #2
      """)
  })
}

// The steps alone would end the run at 5001 ms.
test "an answer keeps the run going for the next one" with scenarios {
  with_tool(() => {
    script = "0 lag r0 1000\n0 read amina crop\n1 lag r0 3000\n1 read bao crop\n"
    expect run_command("run -", input: script) == success("""
           0 ms  ! lag r0 1000
           0 ms  #1 read amina crop
           1 ms  ! lag r0 3000
           1 ms  #2 read bao crop
        1005 ms    r0 orders amina's crop for #1 -> [#1]
        3006 ms    r0 orders bao's crop for #2 -> [#2]
        4020 ms    #1 SLOW in 4020 ms -> nothing (its answer reveals stored data)
        6021 ms    #2 SLOW in 6020 ms -> nothing (its answer reveals stored data)

           2 SLOW   its answer reveals stored data      median 6020 ms
      """)
  })
}

test "the summary lists what's unanswered, and then what's unordered" with scenarios {
  with_tool(() => {
    script = """
      0 note amina aphids
      20 crash r2
      20 crash r3
      20 crash r4
      100 read bao crop
      130 read bao notes
      """
    expect run_command("run - --summary", input: script) == success("""
           1 QUICK  a large quorum agreed on its place  median 10 ms
      Unanswered when the run ended at 5130 ms: #2 #3
      Still unordered: #1
      """)
  })
}

fn expect_output(stdout: Str, script: Str) {
  with_tool(() => {
    expect run_command("run -", input: script) == CommandResult { stdout }
  })
}

test "a profile orders its farmer's fields and nothing else, and takes no place" with scenarios {
  expect_output(whole_output, """
    0 set amina town Kisumu
    20 set amina crop maize
    40 set amina crop beans
    60 note amina aphids
    80 set bao crop rice
    100 profile amina
    140 set amina crop rice
    160 profile amina
    200 profile amina
    """)
}

test "a profile of named fields leaves the others unordered" with scenarios {
  expect_output(named_output, """
    0 set amina crop maize
    20 set amina acres 3
    40 set amina town Meru
    60 profile amina town phone crop
    100 read amina crop
    """)
}

test "a whole profile leaves out unset fields, and sorts the rest by code point" with scenarios {
  expect_output(unset_output, """
    0 read amina phone
    30 change amina crop maize beans
    60 profile amina
    90 set amina profile "new"
    110 set amina Zone 4
    130 change amina acres - 3
    160 profile amina
    """)
}

test "updates that reach the leader after a profile aren't in it, and stay unordered"
    with scenarios {
  expect_output(overtaken_output, """
    0 set amina crop maize
    20 set amina town Kisumu
    100 change amina crop maize beans
    101 profile amina
    103 set amina town Meru
    104 set amina acres 3
    """)
}

test "a profile shows what a new leader recovered" with scenarios {
  expect_output(recovered_output, """
    0 lag r1 40
    0 set amina crop maize
    20 lag r1 0
    20 set amina crop beans
    35 set amina town Meru
    60 crash leader
    100 profile amina
    """)
}

test "a leader that was replaced doesn't answer a profile" with scenarios {
  expect_output(replaced_output, """
    0 split r0
    200 lag r0 1000
    200 set amina crop maize
    220 lag r0 0
    300 profile amina
    """)
}

test "with no majority, even a profile with nothing to order is unanswered" with scenarios {
  expect_output(unconfirmed_output, """
    0 set amina crop maize
    20 profile amina
    60 crash r2
    60 crash r3
    60 crash r4
    100 profile amina
    130 profile bao
    """)
}

test "a profile shows one moment, where two reads show two" with scenarios {
  expect_output(moved_output, moved)
}

test "a profile that names a field twice, or names notes, is refused" with scenarios {
  with_tool(() => {
    script = "0 profile amina crop town\n10 profile amina crop town crop\n"
    expect run_command("run -", input: script) == refusal("line 2: a field is named twice")
    expect run_command("run -", input: "0 profile amina notes")
      == refusal("line 1: a field can't be called notes")
  })
}

test "an update is still quick without one excused replica" with scenarios {
  expect_output(spared_output, """
    0 crash r4
    0 excuse r4
    0 set amina crop maize
    20 note amina armyworm on the east plot
    40 read amina crop
    """)
}

test "an excused replica's reply counts" with scenarios {
  expect_output(counted_output, """
    0 excuse r1
    0 lag r4 40
    0 note amina rain came late
    """)
}

test "changes and profiles take no notice of an excuse" with scenarios {
  expect_output(questions_output, """
    0 set amina crop maize
    20 crash r3
    20 crash r4
    20 excuse r3 r4
    30 change amina crop maize beans
    60 profile amina
    """)
}

test "after `excuse none`, an update waits for every replica again" with scenarios {
  expect_output(withdrawn_output, """
    0 crash r3
    0 crash r4
    0 excuse r3 r4
    10 excuse none
    20 note bao seed arrived
    """)
}

test "an excuse doesn't cover an update that was already sent" with scenarios {
  expect_output(too_late_output, """
    0 crash r3
    0 crash r4
    0 note bao seed arrived
    2 excuse r3 r4
    """)
}

test "an excused replica may take over" with scenarios {
  expect_output(leading_output, """
    0 excuse r1
    0 set amina crop maize
    60 crash r0
    200 read amina crop
    """)
}

test "an excuse that names an unknown replica, or nothing, is refused" with scenarios {
  with_tool(() => {
    expect run_command("run -", input: "0 note amina hello\n5 excuse r4 r5\n")
      == refusal("line 2: no such replica")
    expect run_command("run -", input: "0 excuse\n")
      == refusal("line 1: unknown action, or the wrong number of words after it")
  })
}

test "control characters in a scenario don't reach the terminal" with scenarios {
  with_tool(() => {
    output = run_command("run -", input: "0 note amina a\u{1b}[2Jb").stdout
    expect output.contains("#1 note amina a") and not output.contains("\u{1b}")
  })
}

test "one note with quotes in it isn't shown as two" with scenarios {
  with_tool(() => {
    output = run_command("run -", input: "0 note amina a\", \"b\n20 read amina notes").stdout
    expect output.contains(`-> "a\", \"b" (`)
  })
}

test "bad input is refused before anything runs" with scenarios {
  with_tool(() => {
    expect run_command("run x") == refusal("\"x\": no such file or folder")
    expect run_command("run -", input: "0 heal\n1 crash r5") == refusal("line 2: no such replica")
    expect run_command("run -", input: [u8(255)]) == refusal("the scenario isn't UTF-8")
    expect run_command("run in --replicas 0").exit_code == 2
  })
}

test "a bare CR ends a line, and counts once in an error's line number" with scenarios {
  with_tool(() => {
    script = "# from an old editor\r0 note amina rust\r20 read amina notes\r"
    expect run_command("run -", input: script) == success("""
           0 ms  #1 note amina rust
          10 ms    #1 QUICK in 10 ms -> receipt (reveals nothing, and 4 of 5 replicas filed it at place 0)
          20 ms  #2 read amina notes
          25 ms    r0 orders amina's notes for #2 -> [#1 #2]
          40 ms    #2 SLOW in 20 ms -> "rust" (its answer reveals stored data)

           1 QUICK  a large quorum agreed on its place  median 10 ms
           1 SLOW   its answer reveals stored data      median 20 ms
      """)

    mixed = "0 note amina rust\r\n10 note amina blight\r\r20 note bao seed arrived\n30 crash r9\r"
    expect run_command("run -", input: mixed) == refusal("line 5: no such replica")
  })
}

test "too many replicas are refused with the range that's really allowed" with scenarios {
  with_tool(() => {
    expect run_command("run in --replicas 256")
      == refusal("--replicas must be 1 to 255 (see --help)")
  })
}

test "any count that's out of range is refused with its true range" (count: Int) with scenarios {
  (option, most) = each(
    ("--replicas", 255),
    ("--operations", 200_000_000),
    ("--failures", 200_000_000),
    ("--profiles", 200_000_000),
  )
  least = if option == "--replicas" { 1 } else { 0 }
  with_tool(() => {
    if not (least <= count <= most) {
      expect run_command("random {option} {count}")
        == refusal("{option} must be {least} to {most} (see --help)")
    }
  })
}

test "a random run repeats exactly, from its seed or from its printed scenario" with scenarios {
  with_tool(() => {
    played = run_command("random --seed 7")
    expect played.exit_code == 0 and played.stdout.contains("#40 ")
    expect run_command("random --seed 7") == played
    expect run_command("random --seed 8") != played

    printed = run_command("random --seed 7 --print-scenario").stdout
    expect run_command("run - --seed 7", input: printed) == played
  })
}

test "a random run with profiles repeats from its printed scenario" with scenarios {
  with_tool(() => {
    played = run_command("random --seed 7 --profiles 9")
    expect played.exit_code == 0 and played.stdout.count(" profile ") == 9

    printed = run_command("random --seed 7 --profiles 9 --print-scenario").stdout
    expect run_command("run - --seed 7", input: printed) == played
  })
}

test "a seed with no profiles gives the run that it always has" with scenarios {
  with_tool(() => {
    option = each("", " --profiles 0")
    expect run_command("random --seed 7{option}") == CommandResult { stdout: seed_7_output }
  })
}

type FakeConsole { lines: List<Text> = [] }

FakeConsole is Console {
  fn print(edit self, line: Str) { @lines.push(line) }
  forward line
}

test "a broken rule is printed, and exits with 1" with Console = FakeConsole {} {
  options = Options { summary: each(true, false), command: :random(Mix { print_scenario: false }) }
  expect show(options, Cluster { size: 5 }, History { violations: [:lost(3)] }) == 1
  expect Console.lines.last() == "RULE BROKEN: #3 was answered, and then lost"
  expect not Console.lines.any(line => line.contains("no rule was broken"))
}
