// What becomes of updates and questions when a leader is replaced.
import server/scenarios
import ./helpers { notes_answer }
import ./main { expect_output }
import ./playing { answer_to, play, route_of, took_ms }

test "the replacement keeps two receipts in order, though it got the updates the other way round" {
  history = play("""
    0 lag r1 40
    0 set amina crop maize
    20 lag r1 0
    20 set amina crop beans
    60 crash leader
    70 read amina crop
    """)
  expect route_of(history, 1) is some(:quick(_)) and route_of(history, 2) is some(:quick(_))
  expect answer_to(history, 3) == :value("beans")
}

test "a leader that's cut off doesn't answer from stale data" {
  history = play("""
    0 set amina crop maize
    20 split r0
    300 set amina crop beans
    400 read amina crop
    """)
  expect answer_to(history, 3) == :value("beans")
}

test "a leader that's back before anyone misses it still hands over" {
  history = play("0 note amina rust\n20 crash leader\n21 restart all\n30 read amina notes")
  expect history.calls[2].finish?.outcome.view == 1
  expect answer_to(history, 2) == notes_answer(["rust"])
}

test "receipts outlive a crash of every replica" {
  size: u8 = each(1, 2, 3, 5)
  crashes = List.filled_by(size, id => "50 crash r{id}\n").join("")
  history =
    play("0 note amina one\n20 note amina two\n{crashes}90 restart all\n90 read amina notes", size)
  expect answer_to(history, 3) == notes_answer(["one", "two"])
}

test "a cluster of any size is back at once when a long outage ends" {
  size: u8 = each(5, 9, 25)
  notes = List.filled_by(100, i => "0 note farmer{i} rust\n").join("")
  crashes = List.filled_by(size, id => "100 crash r{id}\n").join("")
  restarts = "1000 restart r0\n1000 restart r1\n60000 restart all\n"
  history = play("{notes}{crashes}{restarts}60300 read farmer7 notes", size)
  expect answer_to(history, 101) == notes_answer(["rust"]) and took_ms(history, 101) == 20
}

const recovery: Str = embed "../scenarios/recovery.txt"
const recovery_output: Str = embed "../test/golden/recovery.out"

test "the timeline shows how a new leader rebuilt the order" with scenarios {
  expect_output(recovery, recovery_output)
}

test "a lone replica takes over from itself" with scenarios {
  script = """
    0 set amina crop maize
    20 crash r0
    30 restart r0
    40 read amina crop
    """
  expect_output(
    script,
    """
      1 replica, led by r0. A quick receipt takes 1, and an ordering takes 1.

           0 ms  #1 set amina crop maize
          10 ms    #1 QUICK in 10 ms -> receipt (reveals nothing, and 1 of 1 replicas filed it at place 0)
          20 ms  ! crash r0
          30 ms  ! restart r0
          30 ms  r0 takes over for view 1, with reports from r0
          30 ms    r0 rebuilds amina's crop from r0 [#1] -> [#1]
          40 ms  #2 read amina crop
          45 ms    r0 orders amina's crop for #2 -> [#2]
          50 ms    #2 SLOW in 10 ms -> "maize" (its answer reveals stored data)

           1 QUICK  a large quorum agreed on its place  median 10 ms
           1 SLOW   its answer reveals stored data      median 10 ms
      Checked every answer and 1 recovery: no rule was broken.
      """,
    "--replicas 1",
  )
}
