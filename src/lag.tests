// Slow replicas and slow networks. What they cost is in memory.tests.
import ./helpers { notes_answer }
import ./playing { answer_to, play, route_of, three_down, took_ms }
import ./simulator { times_asked }

test "a sender asks a replica with a long lag less often, until that's mended" {
  script = "{three_down}\n0 lag r0 1000\n0 read amina notes\n"
  expect times_asked(script, 1800) == [1005, 1245, 1485, 1725]
  expect times_asked("{script}100 lag r0 0", 300) == [125, 185, 245]
  expect times_asked("{three_down}\n0 lag r4 1000\n0 read amina notes") == [5, 65, 125, 185]
}

// The last read needs r4, so it has to have caught up by then.
test "a slow follower misses nothing for being sent less" {
  history = play("""
    0 note amina rust
    20 lag r4 30000
    20 crash r0
    200 read amina notes
    300 note amina blight
    70000 lag r4 0
    70100 crash r3
    70100 read amina notes
    """)
  expect took_ms(history, 2) == 20 and took_ms(history, 3) == 50 and took_ms(history, 4) == 20
  expect answer_to(history, 4) == notes_answer(["rust", "blight"])
}

test "a leader that hears late takes its lag twice, however its senders repeat" {
  history = play("0 lag r0 3000\n0 note amina rust\n4000 read amina notes\n20000 heal")
  expect route_of(history, 1) == :slow(:fell_back(:leader_silent))
  expect took_ms(history, 1) == 6050 and took_ms(history, 2) == 6020
}

// In these two, the last step changes nothing, and just keeps the run going.
test "a new leader takes hold though packets are slower than the wait for a heartbeat" {
  script = """
    0 lag r0 148
    0 lag r1 148
    0 lag r2 74
    0 crash leader
    148 restart all
    148 read amina notes
    20000 heal
    """
  expect answer_to(play(script, 3), 1) == notes_answer([])
}

test "a question is answered through heavy jitter" {
  expect answer_to(play("0 jitter 3000\n0 read amina notes\n20000 heal"), 1) == notes_answer([])
}
