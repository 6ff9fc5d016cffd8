// These tests run the real main on a simulated machine.
import server/scenarios { CommandResult, run_command }

fn with_tool(scene: fn()) {
  scenarios.run(main, autostart: false, files: [("in", "0 note amina rust\n")], scene)
}

fn refusal(message: Str) -> CommandResult {
  CommandResult { exit_code: 2, stderr: "advice-line: {message}\n" }
}

// Playing the script prints just this, and exits with 0. A multi-line string can't end with a
// newline, so that may be left out.
pub fn expect_output(script: Str, output: Str, options: Str = "") {
  stdout = "{output.trim_suffix("\n")}\n"
  with_tool(() => {
    expect run_command("run - {options}", input: script) == CommandResult { stdout }
  })
}

pub fn expect_refusal(script: Str, message: Str) {
  with_tool(() => {
    expect run_command("run -", input: script) == refusal(message)
  })
}

const morning: Str = embed "../scenarios/morning.txt"
const morning_output: Str = embed "../test/golden/morning.out"

test "the timeline says which path each operation took, and why" with scenarios {
  expect_output(morning, morning_output)
}

const recovery: Str = embed "../scenarios/recovery.txt"
const recovery_output: Str = embed "../test/golden/recovery.out"

test "the timeline shows how a new leader rebuilt the order" with scenarios {
  expect_output(recovery, recovery_output)
}

const crossed: Str = embed "../scenarios/crossed.txt"
const crossed_output: Str = embed "../test/golden/crossed.out"

test "the timeline shows what happens to updates that cross on the way" with scenarios {
  expect_output(crossed, crossed_output)
}

const busy_output: Str = embed "../test/golden/busy.out"

test "each read of a growing record shows the notes that it had then" with scenarios {
  script = List.filled_by(7, i => {
    "{50 * i} note amina aphids in plot {i}\n{50 * i + 20} read amina notes\n"
  })

  expect_output(script.join(""), busy_output)
}

test "the options choose the cluster's size, and leave out the timeline" with scenarios {
  with_tool(() => {
    output = run_command("run in --replicas 7 --summary").stdout
    expect output.starts_with("7 replicas, led by r0. A quick receipt takes 6,")
    expect output.contains("1 QUICK") and not output.contains("rust")
  })
}

test "an operation that no majority can order is reported as unanswered" with scenarios {
  with_tool(() => {
    result = run_command("run - --replicas 2", input: "0 crash r1\n0 read amina notes")
    expect result.exit_code == 0
    expect result.stdout.contains("Unanswered when the run ended at 5000 ms: #1\n")
  })
}

// Every replica is up, and the answer would come at 6030 ms.
test "an answer that's on its way is only said to have missed the run's end" with scenarios {
  expect_output(
    "0 lag r0 3000\n10 read amina crop\n",
    """
      5 replicas, led by r0. A quick receipt takes 4, and an ordering takes 3.

           0 ms  ! lag r0 3000
          10 ms  #1 read amina crop
        3015 ms    r0 orders amina's crop for #1 -> [#1]

      Unanswered when the run ended at 5010 ms: #1
      Checked every answer and 0 recoveries: no rule was broken.
      """,
  )
}

test "the run's end is counted from its last answer, if that's after its last step" with scenarios {
  script = "0 lag r0 1000\n0 read amina crop\n1500 lag r0 9000\n1500 read bao crop\n"
  expect_output(script, """
    5 replicas, led by r0. A quick receipt takes 4, and an ordering takes 3.

         0 ms  ! lag r0 1000
         0 ms  #1 read amina crop
      1005 ms    r0 orders amina's crop for #1 -> [#1]
      1500 ms  ! lag r0 9000
      1500 ms  #2 read bao crop
      2020 ms    #1 SLOW in 2020 ms -> nothing (its answer reveals stored data)

         1 SLOW   its answer reveals stored data      median 2020 ms
    Unanswered when the run ended at 7020 ms: #2
    Checked every answer and 0 recoveries: no rule was broken.
    """)
}

// The steps alone would end the run at 5001 ms.
test "an answer keeps the run going for the next one" with scenarios {
  script = "0 lag r0 1000\n0 read amina crop\n1 lag r0 3000\n1 read bao crop\n"
  expect_output(script, """
    5 replicas, led by r0. A quick receipt takes 4, and an ordering takes 3.

         0 ms  ! lag r0 1000
         0 ms  #1 read amina crop
         1 ms  ! lag r0 3000
         1 ms  #2 read bao crop
      1005 ms    r0 orders amina's crop for #1 -> [#1]
      3006 ms    r0 orders bao's crop for #2 -> [#2]
      4020 ms    #1 SLOW in 4020 ms -> nothing (its answer reveals stored data)
      6021 ms    #2 SLOW in 6020 ms -> nothing (its answer reveals stored data)

         2 SLOW   its answer reveals stored data      median 6020 ms
    Checked every answer and 0 recoveries: no rule was broken.
    """)
}

test "the summary lists what's unanswered, and then what's unordered" with scenarios {
  script = """
    0 note amina aphids
    20 crash r2
    20 crash r3
    20 crash r4
    100 read bao crop
    130 read bao notes
    """
  expect_output(
    script,
    """
      5 replicas, led by r0. A quick receipt takes 4, and an ordering takes 3.

           1 QUICK  a large quorum agreed on its place  median 10 ms
      Unanswered when the run ended at 5130 ms: #2 #3
      Still unordered: #1
      Checked every answer and 0 recoveries: no rule was broken.
      """,
    "--summary",
  )
}

test "a profile orders its farmer's fields and nothing else, and takes no place" with scenarios {
  script = """
    0 set amina town Kisumu
    20 set amina crop maize
    40 set amina crop beans
    60 note amina aphids
    80 set bao crop rice
    100 profile amina
    140 set amina crop rice
    160 profile amina
    200 profile amina
    """
  expect_output(script, """
    5 replicas, led by r0. A quick receipt takes 4, and an ordering takes 3.

         0 ms  #1 set amina town Kisumu
        10 ms    #1 QUICK in 10 ms -> receipt (reveals nothing, and 4 of 5 replicas filed it at place 0)
        20 ms  #2 set amina crop maize
        30 ms    #2 QUICK in 10 ms -> receipt (reveals nothing, and 4 of 5 replicas filed it at place 0)
        40 ms  #3 set amina crop beans
        50 ms    #3 QUICK in 10 ms -> receipt (reveals nothing, and 4 of 5 replicas filed it at place 1)
        60 ms  #4 note amina aphids
        70 ms    #4 QUICK in 10 ms -> receipt (reveals nothing, and 4 of 5 replicas filed it at place 0)
        80 ms  #5 set bao crop rice
        90 ms    #5 QUICK in 10 ms -> receipt (reveals nothing, and 4 of 5 replicas filed it at place 0)
       100 ms  #6 profile amina
       105 ms    r0 orders amina's crop for #6 -> [#2 #3]
       105 ms    r0 orders amina's town for #6 -> [#1]
       120 ms    #6 SLOW in 20 ms -> crop "beans", town "Kisumu" (its answer reveals stored data)
       140 ms  #7 set amina crop rice
       150 ms    #7 QUICK in 10 ms -> receipt (reveals nothing, and 4 of 5 replicas filed it at place 2)
       160 ms  #8 profile amina
       165 ms    r0 orders amina's crop for #8 -> [#7]
       180 ms    #8 SLOW in 20 ms -> crop "rice", town "Kisumu" (its answer reveals stored data)
       200 ms  #9 profile amina
       220 ms    #9 SLOW in 20 ms -> crop "rice", town "Kisumu" (its answer reveals stored data)

         6 QUICK  a large quorum agreed on its place  median 10 ms
         3 SLOW   its answer reveals stored data      median 20 ms
    Still unordered: #4 #5
    Checked every answer and 0 recoveries: no rule was broken.
    """)
}

test "a profile of named fields leaves the others unordered" with scenarios {
  script = """
    0 set amina crop maize
    20 set amina acres 3
    40 set amina town Meru
    60 profile amina town phone crop
    100 read amina crop
    """
  expect_output(script, """
    5 replicas, led by r0. A quick receipt takes 4, and an ordering takes 3.

         0 ms  #1 set amina crop maize
        10 ms    #1 QUICK in 10 ms -> receipt (reveals nothing, and 4 of 5 replicas filed it at place 0)
        20 ms  #2 set amina acres 3
        30 ms    #2 QUICK in 10 ms -> receipt (reveals nothing, and 4 of 5 replicas filed it at place 0)
        40 ms  #3 set amina town Meru
        50 ms    #3 QUICK in 10 ms -> receipt (reveals nothing, and 4 of 5 replicas filed it at place 0)
        60 ms  #4 profile amina town phone crop
        65 ms    r0 orders amina's crop for #4 -> [#1]
        65 ms    r0 orders amina's town for #4 -> [#3]
        80 ms    #4 SLOW in 20 ms -> crop "maize", phone nothing, town "Meru" (its answer reveals stored data)
       100 ms  #5 read amina crop
       105 ms    r0 orders amina's crop for #5 -> [#5]
       120 ms    #5 SLOW in 20 ms -> "maize" (its answer reveals stored data)

         3 QUICK  a large quorum agreed on its place  median 10 ms
         2 SLOW   its answer reveals stored data      median 20 ms
    Still unordered: #2
    Checked every answer and 0 recoveries: no rule was broken.
    """)
}

test "a whole profile leaves out unset fields, and sorts the rest by code point" with scenarios {
  script = """
    0 read amina phone
    30 change amina crop maize beans
    60 profile amina
    90 set amina profile "new"
    110 set amina Zone 4
    130 change amina acres - 3
    160 profile amina
    """
  expect_output(script, """
    5 replicas, led by r0. A quick receipt takes 4, and an ordering takes 3.

         0 ms  #1 read amina phone
         5 ms    r0 orders amina's phone for #1 -> [#1]
        20 ms    #1 SLOW in 20 ms -> nothing (its answer reveals stored data)
        30 ms  #2 change amina crop maize beans
        35 ms    r0 orders amina's crop for #2 -> [#2]
        50 ms    #2 SLOW in 20 ms -> not changed, found nothing (its answer reveals stored data)
        60 ms  #3 profile amina
        80 ms    #3 SLOW in 20 ms -> no fields (its answer reveals stored data)
        90 ms  #4 set amina profile "new"
       100 ms    #4 QUICK in 10 ms -> receipt (reveals nothing, and 4 of 5 replicas filed it at place 0)
       110 ms  #5 set amina Zone 4
       120 ms    #5 QUICK in 10 ms -> receipt (reveals nothing, and 4 of 5 replicas filed it at place 0)
       130 ms  #6 change amina acres - 3
       135 ms    r0 orders amina's acres for #6 -> [#6]
       150 ms    #6 SLOW in 20 ms -> changed (its answer reveals stored data)
       160 ms  #7 profile amina
       165 ms    r0 orders amina's Zone for #7 -> [#5]
       165 ms    r0 orders amina's profile for #7 -> [#4]
       180 ms    #7 SLOW in 20 ms -> Zone "4", acres "3", profile "\\"new\\"" (its answer reveals stored data)

         2 QUICK  a large quorum agreed on its place  median 10 ms
         5 SLOW   its answer reveals stored data      median 20 ms
    Checked every answer and 0 recoveries: no rule was broken.
    """)
}

test "updates that reach the leader after a profile aren't in it, and stay unordered"
    with scenarios {
  script = """
    0 set amina crop maize
    20 set amina town Kisumu
    100 change amina crop maize beans
    101 profile amina
    103 set amina town Meru
    104 set amina acres 3
    """
  expect_output(script, """
    5 replicas, led by r0. A quick receipt takes 4, and an ordering takes 3.

         0 ms  #1 set amina crop maize
        10 ms    #1 QUICK in 10 ms -> receipt (reveals nothing, and 4 of 5 replicas filed it at place 0)
        20 ms  #2 set amina town Kisumu
        30 ms    #2 QUICK in 10 ms -> receipt (reveals nothing, and 4 of 5 replicas filed it at place 0)
       100 ms  #3 change amina crop maize beans
       101 ms  #4 profile amina
       103 ms  #5 set amina town Meru
       104 ms  #6 set amina acres 3
       105 ms    r0 orders amina's crop for #3 -> [#1 #3]
       106 ms    r0 orders amina's town for #4 -> [#2]
       113 ms    #5 QUICK in 10 ms -> receipt (reveals nothing, and 4 of 5 replicas filed it at place 1)
       114 ms    #6 QUICK in 10 ms -> receipt (reveals nothing, and 4 of 5 replicas filed it at place 0)
       120 ms    #3 SLOW in 20 ms -> changed (its answer reveals stored data)
       121 ms    #4 SLOW in 20 ms -> crop "beans", town "Kisumu" (its answer reveals stored data)

         4 QUICK  a large quorum agreed on its place  median 10 ms
         2 SLOW   its answer reveals stored data      median 20 ms
    Still unordered: #5 #6
    Checked every answer and 0 recoveries: no rule was broken.
    """)
}

test "a profile shows what a new leader recovered" with scenarios {
  script = """
    0 lag r1 40
    0 set amina crop maize
    20 lag r1 0
    20 set amina crop beans
    35 set amina town Meru
    60 crash leader
    100 profile amina
    """
  expect_output(script, """
    5 replicas, led by r0. A quick receipt takes 4, and an ordering takes 3.

         0 ms  ! lag r1 40
         0 ms  #1 set amina crop maize
        10 ms    #1 QUICK in 10 ms -> receipt (reveals nothing, and 4 of 5 replicas filed it at place 0)
        20 ms  ! lag r1 0
        20 ms  #2 set amina crop beans
        30 ms    #2 QUICK in 10 ms -> receipt (reveals nothing, and 4 of 5 replicas filed it at place 1)
        35 ms  #3 set amina town Meru
        45 ms    #3 QUICK in 10 ms -> receipt (reveals nothing, and 4 of 5 replicas filed it at place 0)
        60 ms  ! crash r0
       100 ms  #4 profile amina
       140 ms  r1 takes over for view 1, with reports from r1 r2 r3
       140 ms    r1 rebuilds amina's crop from r1 [#2 #1], r2 [#1 #2], r3 [#1 #2] -> [#1 #2]
       140 ms    r1 rebuilds amina's town from r1 [#3], r2 [#3], r3 [#3] -> [#3]
       180 ms    #4 SLOW in 80 ms -> crop "beans", town "Meru" (its answer reveals stored data)

         3 QUICK  a large quorum agreed on its place  median 10 ms
         1 SLOW   its answer reveals stored data      median 80 ms
    Checked every answer and 1 recovery: no rule was broken.
    """)
}

test "a leader that was replaced doesn't answer a profile" with scenarios {
  script = """
    0 split r0
    200 lag r0 1000
    200 set amina crop maize
    220 lag r0 0
    300 profile amina
    """
  expect_output(script, """
    5 replicas, led by r0. A quick receipt takes 4, and an ordering takes 3.

         0 ms  ! split r0
        80 ms  r1 takes over for view 1, with reports from r1 r2 r3
       200 ms  ! lag r0 1000
       200 ms  #1 set amina crop maize
       210 ms    #1 QUICK in 10 ms -> receipt (reveals nothing, and 4 of 5 replicas filed it at place 0)
       220 ms  ! lag r0 0
       300 ms  #2 profile amina
       305 ms    r1 orders amina's crop for #2 -> [#1]
       320 ms    #2 SLOW in 20 ms -> crop "maize" (its answer reveals stored data)

         1 QUICK  a large quorum agreed on its place  median 10 ms
         1 SLOW   its answer reveals stored data      median 20 ms
    Checked every answer and 1 recovery: no rule was broken.
    """)
}

test "with no majority, even a profile with nothing to order is unanswered" with scenarios {
  script = """
    0 set amina crop maize
    20 profile amina
    60 crash r2
    60 crash r3
    60 crash r4
    100 profile amina
    130 profile bao
    """
  expect_output(script, """
    5 replicas, led by r0. A quick receipt takes 4, and an ordering takes 3.

         0 ms  #1 set amina crop maize
        10 ms    #1 QUICK in 10 ms -> receipt (reveals nothing, and 4 of 5 replicas filed it at place 0)
        20 ms  #2 profile amina
        25 ms    r0 orders amina's crop for #2 -> [#1]
        40 ms    #2 SLOW in 20 ms -> crop "maize" (its answer reveals stored data)
        60 ms  ! crash r2
        60 ms  ! crash r3
        60 ms  ! crash r4
       100 ms  #3 profile amina
       130 ms  #4 profile bao

         1 QUICK  a large quorum agreed on its place  median 10 ms
         1 SLOW   its answer reveals stored data      median 20 ms
    Unanswered when the run ended at 5130 ms: #3 #4
    Checked every answer and 0 recoveries: no rule was broken.
    """)
}

const moved: Str = embed "../scenarios/moved.txt"
const moved_output: Str = embed "../test/golden/moved.out"

test "a profile shows one moment, where two reads show two" with scenarios {
  expect_output(moved, moved_output)
}

test "a profile that names a field twice, or names notes, is refused" with scenarios {
  script = "0 profile amina crop town\n10 profile amina crop town crop\n"
  expect_refusal(script, "line 2: a field is named twice")
  expect_refusal("0 profile amina notes", "line 1: a field can't be called notes")
}

test "an update is still quick without one excused replica" with scenarios {
  script = """
    0 crash r4
    0 excuse r4
    0 set amina crop maize
    20 note amina armyworm on the east plot
    40 read amina crop
    """
  expect_output(script, """
    5 replicas, led by r0. A quick receipt takes 4, and an ordering takes 3.

         0 ms  ! crash r4
         0 ms  ! excuse r4
         0 ms  #1 set amina crop maize
        10 ms    #1 QUICK in 10 ms -> receipt (reveals nothing, and 4 of 5 replicas filed it at place 0)
        20 ms  #2 note amina armyworm on the east plot
        30 ms    #2 QUICK in 10 ms -> receipt (reveals nothing, and 4 of 5 replicas filed it at place 0)
        40 ms  #3 read amina crop
        45 ms    r0 orders amina's crop for #3 -> [#1 #3]
        60 ms    #3 SLOW in 20 ms -> "maize" (its answer reveals stored data)

         2 QUICK  a large quorum agreed on its place  median 10 ms
         1 SLOW   its answer reveals stored data      median 20 ms
    Still unordered: #2
    Checked every answer and 0 recoveries: no rule was broken.
    """)
}

test "an excused replica's reply counts" with scenarios {
  script = """
    0 excuse r1
    0 lag r4 40
    0 note amina rain came late
    """
  expect_output(script, """
    5 replicas, led by r0. A quick receipt takes 4, and an ordering takes 3.

         0 ms  ! excuse r1
         0 ms  ! lag r4 40
         0 ms  #1 note amina rain came late
        10 ms    #1 QUICK in 10 ms -> receipt (reveals nothing, and 4 of 5 replicas filed it at place 0)

         1 QUICK  a large quorum agreed on its place  median 10 ms
    Still unordered: #1
    Checked every answer and 0 recoveries: no rule was broken.
    """)
}

test "changes and profiles take no notice of an excuse" with scenarios {
  script = """
    0 set amina crop maize
    20 crash r3
    20 crash r4
    20 excuse r3 r4
    30 change amina crop maize beans
    60 profile amina
    """
  expect_output(script, """
    5 replicas, led by r0. A quick receipt takes 4, and an ordering takes 3.

         0 ms  #1 set amina crop maize
        10 ms    #1 QUICK in 10 ms -> receipt (reveals nothing, and 4 of 5 replicas filed it at place 0)
        20 ms  ! crash r3
        20 ms  ! crash r4
        20 ms  ! excuse r3 r4
        30 ms  #2 change amina crop maize beans
        35 ms    r0 orders amina's crop for #2 -> [#1 #2]
        50 ms    #2 SLOW in 20 ms -> changed (its answer reveals stored data)
        60 ms  #3 profile amina
        80 ms    #3 SLOW in 20 ms -> crop "beans" (its answer reveals stored data)

         1 QUICK  a large quorum agreed on its place  median 10 ms
         2 SLOW   its answer reveals stored data      median 20 ms
    Checked every answer and 0 recoveries: no rule was broken.
    """)
}

test "after `excuse none`, an update waits for every replica again" with scenarios {
  script = """
    0 crash r3
    0 crash r4
    0 excuse r3 r4
    10 excuse none
    20 note bao seed arrived
    """
  expect_output(script, """
    5 replicas, led by r0. A quick receipt takes 4, and an ordering takes 3.

         0 ms  ! crash r3
         0 ms  ! crash r4
         0 ms  ! excuse r3 r4
        10 ms  ! excuse none
        20 ms  #1 note bao seed arrived
        55 ms    r0 orders bao's notes for #1 -> [#1]
        70 ms    #1 SLOW in 50 ms -> receipt (3 of 5 replicas replied in time, and it needed 4)

         1 SLOW   too few replicas replied in time    median 50 ms
    Checked every answer and 0 recoveries: no rule was broken.
    """)
}

test "an excuse doesn't cover an update that was already sent" with scenarios {
  script = """
    0 crash r3
    0 crash r4
    0 note bao seed arrived
    2 excuse r3 r4
    """
  expect_output(script, """
    5 replicas, led by r0. A quick receipt takes 4, and an ordering takes 3.

         0 ms  ! crash r3
         0 ms  ! crash r4
         0 ms  #1 note bao seed arrived
         2 ms  ! excuse r3 r4
        35 ms    r0 orders bao's notes for #1 -> [#1]
        50 ms    #1 SLOW in 50 ms -> receipt (3 of 5 replicas replied in time, and it needed 4)

         1 SLOW   too few replicas replied in time    median 50 ms
    Checked every answer and 0 recoveries: no rule was broken.
    """)
}

test "an excused replica may take over" with scenarios {
  script = """
    0 excuse r1
    0 set amina crop maize
    60 crash r0
    200 read amina crop
    """
  expect_output(script, """
    5 replicas, led by r0. A quick receipt takes 4, and an ordering takes 3.

         0 ms  ! excuse r1
         0 ms  #1 set amina crop maize
        10 ms    #1 QUICK in 10 ms -> receipt (reveals nothing, and 4 of 5 replicas filed it at place 0)
        60 ms  ! crash r0
       140 ms  r1 takes over for view 1, with reports from r1 r2 r3
       140 ms    r1 rebuilds amina's crop from r1 [#1], r2 [#1], r3 [#1] -> [#1]
       200 ms  #2 read amina crop
       205 ms    r1 orders amina's crop for #2 -> [#2]
       220 ms    #2 SLOW in 20 ms -> "maize" (its answer reveals stored data)

         1 QUICK  a large quorum agreed on its place  median 10 ms
         1 SLOW   its answer reveals stored data      median 20 ms
    Checked every answer and 1 recovery: no rule was broken.
    """)
}

test "an excuse that names an unknown replica, or nothing, is refused" with scenarios {
  expect_refusal("0 note amina hello\n5 excuse r4 r5\n", "line 2: no such replica")
  expect_refusal("0 excuse\n", "line 1: unknown action, or the wrong number of words after it")
}

test "control characters in a scenario don't reach the terminal" with scenarios {
  with_tool(() => {
    output = run_command("run -", input: "0 note amina a\u{1b}[2Jb").stdout
    expect output.contains("#1 note amina a") and not output.contains("\u{1b}")
  })
}

test "one note with quotes in it isn't shown as two" with scenarios {
  with_tool(() => {
    output = run_command("run -", input: "0 note amina a\", \"b\n20 read amina notes").stdout
    expect output.contains(`-> "a\", \"b" (`)
  })
}

test "bad input is refused before anything runs" with scenarios {
  with_tool(() => {
    expect run_command("run x") == refusal("\"x\": no such file or folder")
    expect run_command("run -", input: "0 heal\n1 crash r5") == refusal("line 2: no such replica")
    expect run_command("run -", input: [u8(255)]) == refusal("the scenario isn't UTF-8")
    expect run_command("run in --replicas 0").exit_code == 2
  })
}

test "a bare CR ends a line, and counts once in an error's line number" with scenarios {
  script = "# from an old editor\r0 note amina rust\r20 read amina notes\r"
  expect_output(script, """
    5 replicas, led by r0. A quick receipt takes 4, and an ordering takes 3.

         0 ms  #1 note amina rust
        10 ms    #1 QUICK in 10 ms -> receipt (reveals nothing, and 4 of 5 replicas filed it at place 0)
        20 ms  #2 read amina notes
        25 ms    r0 orders amina's notes for #2 -> [#1 #2]
        40 ms    #2 SLOW in 20 ms -> "rust" (its answer reveals stored data)

         1 QUICK  a large quorum agreed on its place  median 10 ms
         1 SLOW   its answer reveals stored data      median 20 ms
    Checked every answer and 0 recoveries: no rule was broken.
    """)

  mixed = "0 note amina rust\r\n10 note amina blight\r\r20 note bao seed arrived\n30 crash r9\r"
  expect_refusal(mixed, "line 5: no such replica")
}

test "too many replicas are refused with the range that's really allowed" with scenarios {
  with_tool(() => {
    expect run_command("run in --replicas 256")
      == refusal("--replicas must be 1 to 255 (see --help)")
  })
}

test "any count that's out of range is refused with its true range" (count: Int) with scenarios {
  (option, most) = each(
    ("--replicas", 255),
    ("--operations", 200_000_000),
    ("--failures", 200_000_000),
    ("--profiles", 200_000_000),
  )
  least = if option == "--replicas" { 1 } else { 0 }
  with_tool(() => {
    if not (least <= count <= most) {
      expect run_command("random {option} {count}")
        == refusal("{option} must be {least} to {most} (see --help)")
    }
  })
}

test "a random run repeats exactly, from its seed or from its printed scenario" with scenarios {
  with_tool(() => {
    played = run_command("random --seed 7")
    expect played.exit_code == 0 and played.stdout.contains("#40 ")
    expect run_command("random --seed 7") == played
    expect run_command("random --seed 8") != played

    printed = run_command("random --seed 7 --print-scenario").stdout
    expect run_command("run - --seed 7", input: printed) == played
  })
}

test "a random run with profiles repeats from its printed scenario" with scenarios {
  with_tool(() => {
    played = run_command("random --seed 7 --profiles 9")
    expect played.exit_code == 0 and played.stdout.count(" profile ") == 9

    printed = run_command("random --seed 7 --profiles 9 --print-scenario").stdout
    expect run_command("run - --seed 7", input: printed) == played
  })
}

const seed_7_output: Str = embed "../test/golden/seed_7.out"

test "a seed with no profiles gives the run that it always has" with scenarios {
  with_tool(() => {
    option = each("", " --profiles 0")
    expect run_command("random --seed 7{option}") == CommandResult { stdout: seed_7_output }
  })
}

type FakeConsole { lines: List<Text> = [] }

FakeConsole is Console {
  fn print(edit self, line: Str) { @lines.push(line) }
  forward line
}

test "a broken rule is printed, and exits with 1" with Console = FakeConsole {} {
  options = Options { summary: each(true, false), command: :random(Mix { print_scenario: false }) }
  expect show(options, Cluster { size: 5 }, History { violations: [:lost(3)] }) == 1
  expect Console.lines.last() == "RULE BROKEN: #3 was answered, and then lost"
  expect not Console.lines.any(line => line.contains("no rule was broken"))
}
