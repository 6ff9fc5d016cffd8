// Profiles in whole runs. replica.tests follows them message by message.
import server/scenarios
import ./helpers { profile_answer }
import ./main { expect_output, expect_refusal }
import ./playing { answer_to, play, route_of, took_ms }

test "a profile takes as long as a read, however many fields it covers" {
  (size, count): (u8, Int) = (each(1, 2, 5), each(0, 1, 300))
  sets = List.filled_by(count, i => "0 set amina field{i} {i}\n").join("")
  history = play("{sets}20 profile amina\n20 read bao crop", size)
  expect answer_to(history, count + 1)
    == profile_answer(List.filled_by(count, i => ("field{i}", "{i}")))
  expect route_of(history, count + 1) == :slow(:reveals_data)
  expect took_ms(history, count + 1) == if size == 1 { 10 } else { 20 }
  expect took_ms(history, count + 1) == took_ms(history, count + 2)
}

test "a profile is answered though its sender asks again many times before it's confirmed" {
  history = play("0 set amina crop maize\n20 lag r0 1000\n20 profile amina\n20 read bao crop")
  expect answer_to(history, 2) == profile_answer([("crop", "maize")])
  expect took_ms(history, 2) == 2020 and took_ms(history, 3) == 2020
}

test "a profile that waited out an outage is answered as it was taken" {
  history = play("""
    0 set amina crop maize
    20 crash r2
    20 crash r3
    20 crash r4
    30 profile amina
    40 change amina crop maize rice
    500 restart all
    """)
  expect answer_to(history, 2) == profile_answer([("crop", "maize")])
  expect answer_to(history, 3) == :changed
}

test "a profile orders its farmer's fields and nothing else, and takes no place" with scenarios {
  script = """
    0 set amina town Kisumu
    20 set amina crop maize
    40 set amina crop beans
    60 note amina aphids
    80 set bao crop rice
    100 profile amina
    140 set amina crop rice
    160 profile amina
    200 profile amina
    """
  expect_output(script, """
    5 replicas, led by r0. A quick receipt takes 4, and an ordering takes 3.

         0 ms  #1 set amina town Kisumu
        10 ms    #1 QUICK in 10 ms -> receipt (reveals nothing, and 4 of 5 replicas filed it at place 0)
        20 ms  #2 set amina crop maize
        30 ms    #2 QUICK in 10 ms -> receipt (reveals nothing, and 4 of 5 replicas filed it at place 0)
        40 ms  #3 set amina crop beans
        50 ms    #3 QUICK in 10 ms -> receipt (reveals nothing, and 4 of 5 replicas filed it at place 1)
        60 ms  #4 note amina aphids
        70 ms    #4 QUICK in 10 ms -> receipt (reveals nothing, and 4 of 5 replicas filed it at place 0)
        80 ms  #5 set bao crop rice
        90 ms    #5 QUICK in 10 ms -> receipt (reveals nothing, and 4 of 5 replicas filed it at place 0)
       100 ms  #6 profile amina
       105 ms    r0 orders amina's crop for #6 -> [#2 #3]
       105 ms    r0 orders amina's town for #6 -> [#1]
       120 ms    #6 SLOW in 20 ms -> crop "beans", town "Kisumu" (its answer reveals stored data)
       140 ms  #7 set amina crop rice
       150 ms    #7 QUICK in 10 ms -> receipt (reveals nothing, and 4 of 5 replicas filed it at place 2)
       160 ms  #8 profile amina
       165 ms    r0 orders amina's crop for #8 -> [#7]
       180 ms    #8 SLOW in 20 ms -> crop "rice", town "Kisumu" (its answer reveals stored data)
       200 ms  #9 profile amina
       220 ms    #9 SLOW in 20 ms -> crop "rice", town "Kisumu" (its answer reveals stored data)

         6 QUICK  a large quorum agreed on its place  median 10 ms
         3 SLOW   its answer reveals stored data      median 20 ms
    Still unordered: #4 #5
    Checked every answer and 0 recoveries: no rule was broken.
    """)
}

test "a profile of named fields leaves the others unordered" with scenarios {
  script = """
    0 set amina crop maize
    20 set amina acres 3
    40 set amina town Meru
    60 profile amina town phone crop
    100 read amina crop
    """
  expect_output(script, """
    5 replicas, led by r0. A quick receipt takes 4, and an ordering takes 3.

         0 ms  #1 set amina crop maize
        10 ms    #1 QUICK in 10 ms -> receipt (reveals nothing, and 4 of 5 replicas filed it at place 0)
        20 ms  #2 set amina acres 3
        30 ms    #2 QUICK in 10 ms -> receipt (reveals nothing, and 4 of 5 replicas filed it at place 0)
        40 ms  #3 set amina town Meru
        50 ms    #3 QUICK in 10 ms -> receipt (reveals nothing, and 4 of 5 replicas filed it at place 0)
        60 ms  #4 profile amina town phone crop
        65 ms    r0 orders amina's crop for #4 -> [#1]
        65 ms    r0 orders amina's town for #4 -> [#3]
        80 ms    #4 SLOW in 20 ms -> crop "maize", phone nothing, town "Meru" (its answer reveals stored data)
       100 ms  #5 read amina crop
       105 ms    r0 orders amina's crop for #5 -> [#5]
       120 ms    #5 SLOW in 20 ms -> "maize" (its answer reveals stored data)

         3 QUICK  a large quorum agreed on its place  median 10 ms
         2 SLOW   its answer reveals stored data      median 20 ms
    Still unordered: #2
    Checked every answer and 0 recoveries: no rule was broken.
    """)
}

test "a whole profile leaves out unset fields, and sorts the rest by code point" with scenarios {
  script = """
    0 read amina phone
    30 change amina crop maize beans
    60 profile amina
    90 set amina profile "new"
    110 set amina Zone 4
    130 change amina acres - 3
    160 profile amina
    """
  expect_output(script, """
    5 replicas, led by r0. A quick receipt takes 4, and an ordering takes 3.

         0 ms  #1 read amina phone
         5 ms    r0 orders amina's phone for #1 -> [#1]
        20 ms    #1 SLOW in 20 ms -> nothing (its answer reveals stored data)
        30 ms  #2 change amina crop maize beans
        35 ms    r0 orders amina's crop for #2 -> [#2]
        50 ms    #2 SLOW in 20 ms -> not changed, found nothing (its answer reveals stored data)
        60 ms  #3 profile amina
        80 ms    #3 SLOW in 20 ms -> no fields (its answer reveals stored data)
        90 ms  #4 set amina profile "new"
       100 ms    #4 QUICK in 10 ms -> receipt (reveals nothing, and 4 of 5 replicas filed it at place 0)
       110 ms  #5 set amina Zone 4
       120 ms    #5 QUICK in 10 ms -> receipt (reveals nothing, and 4 of 5 replicas filed it at place 0)
       130 ms  #6 change amina acres - 3
       135 ms    r0 orders amina's acres for #6 -> [#6]
       150 ms    #6 SLOW in 20 ms -> changed (its answer reveals stored data)
       160 ms  #7 profile amina
       165 ms    r0 orders amina's Zone for #7 -> [#5]
       165 ms    r0 orders amina's profile for #7 -> [#4]
       180 ms    #7 SLOW in 20 ms -> Zone "4", acres "3", profile "\\"new\\"" (its answer reveals stored data)

         2 QUICK  a large quorum agreed on its place  median 10 ms
         5 SLOW   its answer reveals stored data      median 20 ms
    Checked every answer and 0 recoveries: no rule was broken.
    """)
}

test "updates that reach the leader after a profile aren't in it, and stay unordered"
    with scenarios {
  script = """
    0 set amina crop maize
    20 set amina town Kisumu
    100 change amina crop maize beans
    101 profile amina
    103 set amina town Meru
    104 set amina acres 3
    """
  expect_output(script, """
    5 replicas, led by r0. A quick receipt takes 4, and an ordering takes 3.

         0 ms  #1 set amina crop maize
        10 ms    #1 QUICK in 10 ms -> receipt (reveals nothing, and 4 of 5 replicas filed it at place 0)
        20 ms  #2 set amina town Kisumu
        30 ms    #2 QUICK in 10 ms -> receipt (reveals nothing, and 4 of 5 replicas filed it at place 0)
       100 ms  #3 change amina crop maize beans
       101 ms  #4 profile amina
       103 ms  #5 set amina town Meru
       104 ms  #6 set amina acres 3
       105 ms    r0 orders amina's crop for #3 -> [#1 #3]
       106 ms    r0 orders amina's town for #4 -> [#2]
       113 ms    #5 QUICK in 10 ms -> receipt (reveals nothing, and 4 of 5 replicas filed it at place 1)
       114 ms    #6 QUICK in 10 ms -> receipt (reveals nothing, and 4 of 5 replicas filed it at place 0)
       120 ms    #3 SLOW in 20 ms -> changed (its answer reveals stored data)
       121 ms    #4 SLOW in 20 ms -> crop "beans", town "Kisumu" (its answer reveals stored data)

         4 QUICK  a large quorum agreed on its place  median 10 ms
         2 SLOW   its answer reveals stored data      median 20 ms
    Still unordered: #5 #6
    Checked every answer and 0 recoveries: no rule was broken.
    """)
}

test "a profile shows what a new leader recovered" with scenarios {
  script = """
    0 lag r1 40
    0 set amina crop maize
    20 lag r1 0
    20 set amina crop beans
    35 set amina town Meru
    60 crash leader
    100 profile amina
    """
  expect_output(script, """
    5 replicas, led by r0. A quick receipt takes 4, and an ordering takes 3.

         0 ms  ! lag r1 40
         0 ms  #1 set amina crop maize
        10 ms    #1 QUICK in 10 ms -> receipt (reveals nothing, and 4 of 5 replicas filed it at place 0)
        20 ms  ! lag r1 0
        20 ms  #2 set amina crop beans
        30 ms    #2 QUICK in 10 ms -> receipt (reveals nothing, and 4 of 5 replicas filed it at place 1)
        35 ms  #3 set amina town Meru
        45 ms    #3 QUICK in 10 ms -> receipt (reveals nothing, and 4 of 5 replicas filed it at place 0)
        60 ms  ! crash r0
       100 ms  #4 profile amina
       140 ms  r1 takes over for view 1, with reports from r1 r2 r3
       140 ms    r1 rebuilds amina's crop from r1 [#2 #1], r2 [#1 #2], r3 [#1 #2] -> [#1 #2]
       140 ms    r1 rebuilds amina's town from r1 [#3], r2 [#3], r3 [#3] -> [#3]
       180 ms    #4 SLOW in 80 ms -> crop "beans", town "Meru" (its answer reveals stored data)

         3 QUICK  a large quorum agreed on its place  median 10 ms
         1 SLOW   its answer reveals stored data      median 80 ms
    Checked every answer and 1 recovery: no rule was broken.
    """)
}

test "a leader that was replaced doesn't answer a profile" with scenarios {
  script = """
    0 split r0
    200 lag r0 1000
    200 set amina crop maize
    220 lag r0 0
    300 profile amina
    """
  expect_output(script, """
    5 replicas, led by r0. A quick receipt takes 4, and an ordering takes 3.

         0 ms  ! split r0
        80 ms  r1 takes over for view 1, with reports from r1 r2 r3
       200 ms  ! lag r0 1000
       200 ms  #1 set amina crop maize
       210 ms    #1 QUICK in 10 ms -> receipt (reveals nothing, and 4 of 5 replicas filed it at place 0)
       220 ms  ! lag r0 0
       300 ms  #2 profile amina
       305 ms    r1 orders amina's crop for #2 -> [#1]
       320 ms    #2 SLOW in 20 ms -> crop "maize" (its answer reveals stored data)

         1 QUICK  a large quorum agreed on its place  median 10 ms
         1 SLOW   its answer reveals stored data      median 20 ms
    Checked every answer and 1 recovery: no rule was broken.
    """)
}

test "with no majority, even a profile with nothing to order is unanswered" with scenarios {
  script = """
    0 set amina crop maize
    20 profile amina
    60 crash r2
    60 crash r3
    60 crash r4
    100 profile amina
    130 profile bao
    """
  expect_output(script, """
    5 replicas, led by r0. A quick receipt takes 4, and an ordering takes 3.

         0 ms  #1 set amina crop maize
        10 ms    #1 QUICK in 10 ms -> receipt (reveals nothing, and 4 of 5 replicas filed it at place 0)
        20 ms  #2 profile amina
        25 ms    r0 orders amina's crop for #2 -> [#1]
        40 ms    #2 SLOW in 20 ms -> crop "maize" (its answer reveals stored data)
        60 ms  ! crash r2
        60 ms  ! crash r3
        60 ms  ! crash r4
       100 ms  #3 profile amina
       130 ms  #4 profile bao

         1 QUICK  a large quorum agreed on its place  median 10 ms
         1 SLOW   its answer reveals stored data      median 20 ms
    Unanswered when the run ended at 5130 ms: #3 #4
    Checked every answer and 0 recoveries: no rule was broken.
    """)
}

const moved: Str = embed "../scenarios/moved.txt"
const moved_output: Str = embed "../test/golden/moved.out"

test "a profile shows one moment, where two reads show two" with scenarios {
  expect_output(moved, moved_output)
}

test "a profile that names a field twice, or names notes, is refused" with scenarios {
  script = "0 profile amina crop town\n10 profile amina crop town crop\n"
  expect_refusal(script, "line 2: a field is named twice")
  expect_refusal("0 profile amina notes", "line 1: a field can't be called notes")
}
