// When a sender goes ahead without excused replicas, judged from the scenario and the timeline.
import random
import server/scenarios
import ./history { History }
import ./main { expect_output, expect_refusal }
import ./playing { crossed_notes, play, route_of, three_down, took_ms }
import ./simulator { times_asked }

test "`excuse none` only ends the wait for the whole time once a replica has been excused" {
  var patience = Patience.whole_time
  patience.excuse([])
  expect not patience.has_run_out(3, _ => true)
  expect not patience.has_use_for(:to_sender(1, :declined(2)))

  patience.excuse([2])
  expect patience.has_run_out(3, id => id != 2) and not patience.has_run_out(3, id => id != 1)

  patience.excuse([])
  expect patience.has_run_out(3, _ => true) and not patience.has_run_out(3, id => id != 2)
  expect patience.has_use_for(:to_sender(1, :declined(2)))
}

test "an update doesn't wait for excused replicas that are down" {
  history = play("0 crash r3\n0 crash r4\n0 excuse r3 r4\n0 note amina rust\n0 set bao crop rice")
  id = each(1, 2)
  expect route_of(history, id) == :slow(:fell_back(:too_few(3)))
  expect took_ms(history, id) == 30
}

test "an update is quick, and stays unordered, if the excused reply along with the others" {
  history = play("0 excuse {each("r3 r4", "r0 r1", "r1 r2 r3 r4", "r4 r4 r3")}\n0 note amina rust")
  expect route_of(history, 1) == :quick(:same_place(4, 0))
  expect took_ms(history, 1) == 10
  expect history.unordered == [1]
}

test "an update that the leader was asked to order isn't quick, whatever replies come next" {
  history = play("0 excuse r3 r4\n0 lag r3 1\n0 lag r4 1\n0 note amina rust")
  expect route_of(history, 1) == :slow(:fell_back(:too_few(3)))
  expect took_ms(history, 1) == 30
}

// The second note goes ahead first, and the leader orders both for it.
test "crossed updates don't wait for an excused replica either" {
  history = play("0 crash r4\n0 excuse r4\n{crossed_notes}")
  expect route_of(history, 1) == :slow(:fell_back(:places_differ))
  expect took_ms(history, 1) == 31 and took_ms(history, 2) == 30
}

test "an update still waits for a replica that's down and isn't excused" {
  history = play("0 crash r3\n0 crash r4\n0 excuse r3 r4\n0 excuse r4 r4\n0 note amina rust")
  expect took_ms(history, 1) == 50
}

test "an excuse outlasts a crash, a restart and a heal, and covers what was sent under it" {
  history = play("""
    0 excuse r3 r4
    0 crash r3
    10 restart all
    10 heal
    20 crash r3
    20 crash r4
    20 note amina rust
    21 excuse none
    """)
  expect took_ms(history, 1) == 30
}

test "an update doesn't wait for a replica that has just come back" {
  (size, script): (u8, Str) = each(
    (5, "0 crash r0\n0 crash r4\n0 excuse r0 r4\n500 restart r4\n500 excuse r0\n510"),
    (5, "0 crash r4\n0 excuse r4\n0 split r0\n200 heal\n210"),
    (
      7,
      "0 crash r0\n0 crash r5\n0 crash r6\n0 excuse r0 r5 r6\n500 restart r5\n500 excuse r0 r6\n501",
    ),
    (7, "0 crash r5\n0 crash r6\n0 excuse r5 r6\n0 split r0\n200 heal\n201"),
  )
  history = play("{script} note amina rust", size)
  expect took_ms(history, 1) == 30
  expect route_of(history, 1) is some(:slow(:fell_back(:too_few(_))))
}

test "until a replica has been excused, a sender waits its whole time for one that has come back" {
  comeback = "0 split r0\n200 heal\n210 excuse none\n210 note amina rust"
  expect took_ms(play(comeback, 3), 1) == 50
  expect took_ms(play("0 excuse r0\n{comeback}", 3), 1) == 30
}

test "an update still waits for a replica that's only slow and isn't excused" {
  history = play("0 crash r4\n0 excuse r4\n0 lag r3 10\n0 note amina rust")
  expect route_of(history, 1) == :quick(:same_place(4, 0))
  expect took_ms(history, 1) == 20
}

const all_excused = "0 excuse r0 r1 r2 r3 r4"

test "with every replica excused, an update is still quick if it can be" {
  history = play("{all_excused}\n0 crash r4\n0 note amina rust")
  expect route_of(history, 1) == :quick(:same_place(4, 0))
  expect took_ms(history, 1) == 10
  expect history.unordered == [1]
}

test "with every replica excused, a sender goes ahead after one round trip, even with no reply" {
  expect took_ms(play("{all_excused}\n0 crash r3\n0 crash r4\n0 note amina rust"), 1) == 30
  expect times_asked("{all_excused}\n0 crash r0\n0 crash r1\n{three_down}\n0 note amina rust")
    == [15, 75, 135, 195]
}

test "an update is still quick without one excused replica" with scenarios {
  script = """
    0 crash r4
    0 excuse r4
    0 set amina crop maize
    20 note amina armyworm on the east plot
    40 read amina crop
    """
  expect_output(script, """
    5 replicas, led by r0. A quick receipt takes 4, and an ordering takes 3.

         0 ms  ! crash r4
         0 ms  ! excuse r4
         0 ms  #1 set amina crop maize
        10 ms    #1 QUICK in 10 ms -> receipt (reveals nothing, and 4 of 5 replicas filed it at place 0)
        20 ms  #2 note amina armyworm on the east plot
        30 ms    #2 QUICK in 10 ms -> receipt (reveals nothing, and 4 of 5 replicas filed it at place 0)
        40 ms  #3 read amina crop
        45 ms    r0 orders amina's crop for #3 -> [#1 #3]
        60 ms    #3 SLOW in 20 ms -> "maize" (its answer reveals stored data)

         2 QUICK  a large quorum agreed on its place  median 10 ms
         1 SLOW   its answer reveals stored data      median 20 ms
    Still unordered: #2
    Checked every answer and 0 recoveries: no rule was broken.
    """)
}

test "an excused replica's reply counts" with scenarios {
  script = """
    0 excuse r1
    0 lag r4 40
    0 note amina rain came late
    """
  expect_output(script, """
    5 replicas, led by r0. A quick receipt takes 4, and an ordering takes 3.

         0 ms  ! excuse r1
         0 ms  ! lag r4 40
         0 ms  #1 note amina rain came late
        10 ms    #1 QUICK in 10 ms -> receipt (reveals nothing, and 4 of 5 replicas filed it at place 0)

         1 QUICK  a large quorum agreed on its place  median 10 ms
    Still unordered: #1
    Checked every answer and 0 recoveries: no rule was broken.
    """)
}

test "changes and profiles take no notice of an excuse" with scenarios {
  script = """
    0 set amina crop maize
    20 crash r3
    20 crash r4
    20 excuse r3 r4
    30 change amina crop maize beans
    60 profile amina
    """
  expect_output(script, """
    5 replicas, led by r0. A quick receipt takes 4, and an ordering takes 3.

         0 ms  #1 set amina crop maize
        10 ms    #1 QUICK in 10 ms -> receipt (reveals nothing, and 4 of 5 replicas filed it at place 0)
        20 ms  ! crash r3
        20 ms  ! crash r4
        20 ms  ! excuse r3 r4
        30 ms  #2 change amina crop maize beans
        35 ms    r0 orders amina's crop for #2 -> [#1 #2]
        50 ms    #2 SLOW in 20 ms -> changed (its answer reveals stored data)
        60 ms  #3 profile amina
        80 ms    #3 SLOW in 20 ms -> crop "beans" (its answer reveals stored data)

         1 QUICK  a large quorum agreed on its place  median 10 ms
         2 SLOW   its answer reveals stored data      median 20 ms
    Checked every answer and 0 recoveries: no rule was broken.
    """)
}

test "after `excuse none`, an update waits for every replica again" with scenarios {
  script = """
    0 crash r3
    0 crash r4
    0 excuse r3 r4
    10 excuse none
    20 note bao seed arrived
    """
  expect_output(script, """
    5 replicas, led by r0. A quick receipt takes 4, and an ordering takes 3.

         0 ms  ! crash r3
         0 ms  ! crash r4
         0 ms  ! excuse r3 r4
        10 ms  ! excuse none
        20 ms  #1 note bao seed arrived
        55 ms    r0 orders bao's notes for #1 -> [#1]
        70 ms    #1 SLOW in 50 ms -> receipt (3 of 5 replicas replied in time, and it needed 4)

         1 SLOW   too few replicas replied in time    median 50 ms
    Checked every answer and 0 recoveries: no rule was broken.
    """)
}

test "an excuse doesn't cover an update that was already sent" with scenarios {
  script = """
    0 crash r3
    0 crash r4
    0 note bao seed arrived
    2 excuse r3 r4
    """
  expect_output(script, """
    5 replicas, led by r0. A quick receipt takes 4, and an ordering takes 3.

         0 ms  ! crash r3
         0 ms  ! crash r4
         0 ms  #1 note bao seed arrived
         2 ms  ! excuse r3 r4
        35 ms    r0 orders bao's notes for #1 -> [#1]
        50 ms    #1 SLOW in 50 ms -> receipt (3 of 5 replicas replied in time, and it needed 4)

         1 SLOW   too few replicas replied in time    median 50 ms
    Checked every answer and 0 recoveries: no rule was broken.
    """)
}

test "an excused replica may take over" with scenarios {
  script = """
    0 excuse r1
    0 set amina crop maize
    60 crash r0
    200 read amina crop
    """
  expect_output(script, """
    5 replicas, led by r0. A quick receipt takes 4, and an ordering takes 3.

         0 ms  ! excuse r1
         0 ms  #1 set amina crop maize
        10 ms    #1 QUICK in 10 ms -> receipt (reveals nothing, and 4 of 5 replicas filed it at place 0)
        60 ms  ! crash r0
       140 ms  r1 takes over for view 1, with reports from r1 r2 r3
       140 ms    r1 rebuilds amina's crop from r1 [#1], r2 [#1], r3 [#1] -> [#1]
       200 ms  #2 read amina crop
       205 ms    r1 orders amina's crop for #2 -> [#2]
       220 ms    #2 SLOW in 20 ms -> "maize" (its answer reveals stored data)

         1 QUICK  a large quorum agreed on its place  median 10 ms
         1 SLOW   its answer reveals stored data      median 20 ms
    Checked every answer and 1 recovery: no rule was broken.
    """)
}

test "an excuse that names an unknown replica, or nothing, is refused" with scenarios {
  expect_refusal("0 note amina hello\n5 excuse r4 r5\n", "line 2: no such replica")
  expect_refusal("0 excuse\n", "line 1: unknown action, or the wrong number of words after it")
}

test "an `excuse none` with no excuse before it leaves a sender waiting" with scenarios {
  script = """
    0 split r0
    200 heal
    210 excuse none
    210 note amina rust
    """
  expect_output(
    script,
    """
      3 replicas, led by r0. A quick receipt takes 3, and an ordering takes 2.

           1 SLOW   too few replicas replied in time    median 50 ms
      Checked every answer and 1 recovery: no rule was broken.
      """,
    "--replicas 3 --summary",
  )
}

test "after an earlier excuse, an `excuse none` lets a sender go ahead" with scenarios {
  script = """
    0 excuse r0
    0 split r0
    200 heal
    210 excuse none
    210 note amina rust
    """
  expect_output(
    script,
    """
      3 replicas, led by r0. A quick receipt takes 3, and an ordering takes 2.

           1 SLOW   too few replicas replied in time    median 30 ms
      Checked every answer and 1 recovery: no rule was broken.
      """,
    "--replicas 3 --summary",
  )
}

test "with every replica excused, an update takes 10 ms or 30" with scenarios {
  script = """
    0 excuse r0 r1 r2 r3 r4
    0 note amina rust
    20 crash r3
    20 crash r4
    20 note amina frost
    """
  expect_output(script, """
    5 replicas, led by r0. A quick receipt takes 4, and an ordering takes 3.

         0 ms  ! excuse r0 r1 r2 r3 r4
         0 ms  #1 note amina rust
        10 ms    #1 QUICK in 10 ms -> receipt (reveals nothing, and 4 of 5 replicas filed it at place 0)
        20 ms  ! crash r3
        20 ms  ! crash r4
        20 ms  #2 note amina frost
        35 ms    r0 orders amina's notes for #2 -> [#1 #2]
        50 ms    #2 SLOW in 30 ms -> receipt (3 of 5 replicas replied in time, and it needed 4)

         1 QUICK  a large quorum agreed on its place  median 10 ms
         1 SLOW   too few replicas replied in time    median 30 ms
    Checked every answer and 0 recoveries: no rule was broken.
    """)
}

// How one replica stands for a whole run.
data Standing { is_up: Bool, is_excused: Bool, lag: Int = 0 }

fn play_with(standings: [Standing], requests: Str) -> History {
  var script = "", excused = ""
  for id, standing in standings {
    script.add(if standing.is_up { "0 lag r{id} {standing.lag}\n" } else { "0 crash r{id}\n" })
    if standing.is_excused { excused.add(" r{id}") }
  }

  script.add("0 excuse {if excused.is_empty() { "none" } else { excused }}\n{requests}")
  play(script, u8(standings.size))
}

// The large quorum for each size of cluster, from 1.
const quick_needs = [1, 2, 3, 3, 4, 5, 6, 6, 7]

type Happening = quick_receipt(at: Int) | ordered(at: Int)

// All that should become of one note that's sent at 0 ms, if r0 is up.
fn expected(standings: [Standing]) -> Happening {
  lag = standings[0].lag
  for now in 10..30 {
    filed = standings.filter(each => each.is_up and 10 + each.lag <= now)
    if 10 + lag <= now and filed.size >= quick_needs[standings.size - 1] {
      return :quick_receipt(now)
    }

    awaited = standings.count(each => not each.is_excused)
    if awaited < standings.size and filed.count(each => not each.is_excused) == awaited {
      return :ordered(now + 5 + lag)
    }
  }

  :ordered(30 + 5 + lag)
}

fn happenings(history: History) -> List<Happening> {
  var found = List<Happening>()
  for entry in history.timeline {
    if entry.event is :decided(_, :ordered(_, _, _)) { found.push(:ordered(entry.at)) }
    if entry.event is :finished(id) and route_of(history, id) is some(:quick(_)) {
      found.push(:quick_receipt(entry.at))
    }
  }

  found
}

fn check_one_note(seed: Int) {
  var rng = random.stream(seed, 1), standings = List<Standing>()
  for id in 0..rng.between(1, 9) {
    standings.push(Standing {
      is_up: id == 0 or rng.chance(0.8),
      is_excused: rng.chance(0.5),
      lag: rng.below([1, 3, 30][rng.below(3)]),
    })
  }

  expect (seed, happenings(play_with(standings, "0 note amina rust")))
    == (seed, [expected(standings)])
}

test "in fixed clusters, a note is quick or is ordered just when the model says" {
  set_time_limit(120s)
  for seed in 0..1500 { check_one_note(seed) }
}

test "in any cluster, a note is quick or is ordered just when the model says" (seed: Int) {
  check_one_note(seed)
}

const updates: List<Text> = ["note amina rust", "set amina crop rice", "set amina crop beans"]
const questions: List<Text> = ["read amina notes", "change amina crop rice maize", "profile amina"]

// A minority is down and excused, and some that are up are excused too. Many senders overlap.
fn check_sound_network(size: Int, seed: Int, has_questions: Bool) {
  var rng = random.stream(seed, 1), standings = List<Standing>(), script = "", now = 0
  down = rng.sample(List.filled_by(size - 1, i => i + 1), rng.below((size + 1) / 2))
  for id in 0..size {
    standings.push(Standing {
      is_up: not down.has(id),
      is_excused: down.has(id) or rng.chance(0.5),
    })
  }

  requests = if has_questions { updates + questions } else { updates }
  for _ in 0..30 {
    script.add("{now} {requests[rng.below(requests.size)]}\n")
    now += rng.below(8)
  }

  history = play_with(standings, script)
  can_be_quick = size - down.size >= quick_needs[size - 1]
  for id, call in history.calls {
    took = took_ms(history, id) else panic("seed {seed}: #{id} was unanswered")
    if call.operation.request.reveals_data() {
      expect (seed, id, took) == (seed, id, if size == 1 { 10 } else { 20 })
    } else if has_questions {
      // A question can put the leader's places ahead of the others', so an update may go either
      // way.
      expect (seed, id, took <= 30) == (seed, id, true)
    } else {
      expect (seed, id, took) == (seed, id, if can_be_quick { 10 } else { 30 })
    }
  }
}

test "on a sound network with the absent excused, every update has its receipt within 30 ms" {
  set_time_limit(120s)
  (size, has_questions) = (each(1..10), each(false, true))
  for seed in 0..30 { check_sound_network(size, seed, has_questions) }
}

// A minority, which may include leaders, is down or cut off, and is excused. By 1000 ms the rest
// have a leader. Then some or all come back and are no longer excused, while updates keep coming.
fn check_comeback(size: u8, seed: Int) {
  var rng = random.stream(seed, 1), script = ""
  away = rng.sample(List.filled_by(size, id => "r{id}"), rng.between(1, (size - 1) / 2))
  cut_off = away.first_items(rng.between(0, away.size))
  if not cut_off.is_empty() { script.add("0 split {cut_off.join(" ")}\n") }
  for name in away[cut_off.size..] { script.add("0 crash {name}\n") }
  script.add("0 excuse {away.join(" ")}\n")

  // They may have missed an ordering too.
  if rng.chance(0.5) { script.add("700 note amina frost\n800 read amina notes\n") }

  back_at = 1000 + rng.below(20)
  var still_away = List<Text>()
  if rng.chance(0.7) { script.add("{back_at} heal\n") } else { still_away.extend(cut_off) }
  for name in away[cut_off.size..] {
    if rng.chance(0.7) { script.add("{back_at} restart {name}\n") } else { still_away.push(name) }
  }

  excused = if still_away.is_empty() { "none" } else { still_away.join(" ") }
  script.add("{back_at} excuse {excused}\n")
  for at in back_at..back_at + 40 { script.add("{at} {updates[rng.below(updates.size)]}\n") }

  history = play(script, size)
  late = history.calls.filter((id, _) => not (took_ms(history, id) is some(0..=30)))
  expect (seed, late.keys()) == (seed, [])
}

test "as fixed replicas come back, and the rest stay excused, every receipt is within 30 ms" {
  set_time_limit(120s)
  size: u8 = each(3, 4, 5, 6, 7, 9)
  for seed in 0..60 { check_comeback(size, seed) }
}

test "as any replicas come back, and the rest stay excused, every receipt is within 30 ms" (
  seed: Int,
) {
  check_comeback(each(3, 5, 7), seed)
}
