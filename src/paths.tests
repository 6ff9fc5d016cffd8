// Which path an operation takes, why, and how long that takes.
import server/scenarios
import ./helpers { notes_answer }
import ./main { expect_output }
import ./playing { answer_to, crossed_notes, play, route_of, three_down, took_ms }
import ./simulator { times_asked }

test "an update takes one round trip, and a question two" {
  history = play("0 note amina rust\n20 read amina notes", each(3, 4, 5, 9))
  expect route_of(history, 1) is some(:quick(_))
  expect took_ms(history, 1) == 10
  expect route_of(history, 2) == :slow(:reveals_data)
  expect took_ms(history, 2) == 20
  expect answer_to(history, 2) == notes_answer(["rust"])
}

test "only the updates that a question affects get ordered" {
  history = play("""
    0 set amina crop maize
    20 note amina rust
    40 set bao crop rice
    60 set amina town Kisumu
    80 change amina town Kisumu Eldoret
    """)
  expect answer_to(history, 5) == :changed
  expect history.unordered == [1, 2, 3]
}

test "the quick path can spare one replica of five, and the slow path two" {
  history = play("""
    0 crash r4
    0 note amina one
    100 crash r3
    100 note amina two
    200 crash r2
    200 note amina three
    """)
  expect route_of(history, 1) == :quick(:same_place(4, 0))
  expect route_of(history, 2) == :slow(:fell_back(:too_few(3)))
  expect route_of(history, 3) is none
}

test "a sender that's waiting for the leader asks again every 60 ms" {
  expect times_asked("{three_down}\n0 read amina notes") == [5, 65, 125, 185]
  expect times_asked("{three_down}\n0 note amina rust") == [35, 95, 155]
  expect times_asked("{three_down}\n0 excuse r2 r3 r4\n0 note amina rust") == [15, 75, 135, 195]
}

test "updates that cross on the way are still quick if every replica has them" {
  history =
    play("0 lag r2 4\n0 lag r1 4\n0 note amina one\n1 lag r1 0\n1 lag r2 0\n1 note amina two")
  expect route_of(history, 1) == :quick(:every_replica)
  expect route_of(history, 2) == :quick(:every_replica)
  expect history.unordered == [1, 2]
}

test "with a replica down, crossed updates go to the leader, and the next is quick again" {
  history = play("0 crash r4\n{crossed_notes}\n100 note amina three")
  expect route_of(history, 1) == :slow(:fell_back(:places_differ))
  expect route_of(history, 2) == :slow(:fell_back(:places_differ))
  expect route_of(history, 3) == :quick(:same_place(4, 2))
}

test "if every replica replied, but one from an old view, that's the reason for going slow" {
  history = play("0 split r0\n200 lag r2 4\n200 note amina one\n201 lag r2 0\n201 note amina two")
  expect route_of(history, 1) == :slow(:fell_back(:views_differ))
}

// Replica 1 files the note just before it takes over, and the others just after.
test "a leader that replied before it took over isn't called silent" {
  history = play("""
    0 crash r0
    63 lag r2 19
    63 lag r3 19
    63 lag r4 19
    63 note amina rust
    63 lag r2 0
    63 lag r3 0
    63 lag r4 0
    """)
  expect route_of(history, 1) == :slow(:fell_back(:views_differ))
}

const morning: Str = embed "../scenarios/morning.txt"
const morning_output: Str = embed "../test/golden/morning.out"

test "the timeline says which path each operation took, and why" with scenarios {
  expect_output(morning, morning_output)
}

const crossed: Str = embed "../scenarios/crossed.txt"
const crossed_output: Str = embed "../test/golden/crossed.out"

test "the timeline shows what happens to updates that cross on the way" with scenarios {
  expect_output(crossed, crossed_output)
}

test "a change says whether it was made, and what it found if it wasn't" with scenarios {
  script = """
    0 change amina crop - maize
    30 change amina crop - beans
    60 change amina crop maize beans
    90 change amina town Meru Kisumu
    120 read amina crop
    """
  expect_output(script, """
    5 replicas, led by r0. A quick receipt takes 4, and an ordering takes 3.

         0 ms  #1 change amina crop - maize
         5 ms    r0 orders amina's crop for #1 -> [#1]
        20 ms    #1 SLOW in 20 ms -> changed (its answer reveals stored data)
        30 ms  #2 change amina crop - beans
        35 ms    r0 orders amina's crop for #2 -> [#2]
        50 ms    #2 SLOW in 20 ms -> not changed, found "maize" (its answer reveals stored data)
        60 ms  #3 change amina crop maize beans
        65 ms    r0 orders amina's crop for #3 -> [#3]
        80 ms    #3 SLOW in 20 ms -> changed (its answer reveals stored data)
        90 ms  #4 change amina town Meru Kisumu
        95 ms    r0 orders amina's town for #4 -> [#4]
       110 ms    #4 SLOW in 20 ms -> not changed, found nothing (its answer reveals stored data)
       120 ms  #5 read amina crop
       125 ms    r0 orders amina's crop for #5 -> [#5]
       140 ms    #5 SLOW in 20 ms -> "beans" (its answer reveals stored data)

         5 SLOW   its answer reveals stored data      median 20 ms
    Checked every answer and 0 recoveries: no rule was broken.
    """)
}

test "the timeline says when every replica filed an update, at different places" with scenarios {
  script = """
    0 lag r1 4
    0 lag r2 4
    0 note amina one
    1 lag r1 0
    1 lag r2 0
    1 note amina two
    """
  expect_output(script, """
    5 replicas, led by r0. A quick receipt takes 4, and an ordering takes 3.

         0 ms  ! lag r1 4
         0 ms  ! lag r2 4
         0 ms  #1 note amina one
         1 ms  ! lag r1 0
         1 ms  ! lag r2 0
         1 ms  #2 note amina two
        11 ms    #2 QUICK in 10 ms -> receipt (reveals nothing, and every replica filed it, at different places)
        14 ms    #1 QUICK in 14 ms -> receipt (reveals nothing, and every replica filed it, at different places)

         2 QUICK  every replica filed it              median 14 ms
    Still unordered: #1 #2
    Checked every answer and 0 recoveries: no rule was broken.
    """)
}
