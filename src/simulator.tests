import ./advice { Answer }
import ./scenario
import ./sender { Route }

fn play(script: Str, size: u8 = 5) -> History {
  cluster = Cluster { size }
  history = run(cluster, scenario.parse(script, cluster), 1)
  expect history.violations == []
  history
}

fn History.route(self, id: Id) -> Route? { @calls[id].finish?.outcome.route }
fn History.answer(self, id: Id) -> Answer? { @calls[id].finish?.outcome.answer }

fn History.took_ms(self, id: Id) -> Int? {
  finish = try @calls[id].finish
  @timeline[finish.at].at - @timeline[@calls[id].sent].at
}

test "an update takes one round trip, and a question two" {
  history = play("0 note amina rust\n20 read amina notes", each(3, 4, 5, 9))
  expect history.route(1) is some(:quick(_))
  expect history.took_ms(1) == 10
  expect history.route(2) == :slow(:reveals_data)
  expect history.took_ms(2) == 20
  expect history.answer(2) == :notes(["rust"])
}

test "only the updates that a question affects get ordered" {
  history = play("""
    0 set amina crop maize
    20 note amina rust
    40 set bao crop rice
    60 set amina town Kisumu
    80 change amina town Kisumu Eldoret
    """)
  expect history.answer(5) == :changed
  expect history.unordered == [1, 2, 3]
}

test "the quick path can spare one replica of five, and the slow path two" {
  history = play("""
    0 crash r4
    0 note amina one
    100 crash r3
    100 note amina two
    200 crash r2
    200 note amina three
    """)
  expect history.route(1) == :quick(:same_place(4, 0))
  expect history.route(2) == :slow(:fell_back(:too_few(3)))
  expect history.route(3) is none
}

// Replica 1 gets the second note first.
const crossed_notes = "0 lag r1 4\n0 note amina one\n1 lag r1 0\n1 note amina two"

test "updates that cross on the way are still quick if every replica has them" {
  history =
    play("0 lag r2 4\n0 lag r1 4\n0 note amina one\n1 lag r1 0\n1 lag r2 0\n1 note amina two")
  expect history.route(1) == :quick(:every_replica)
  expect history.route(2) == :quick(:every_replica)
  expect history.unordered == [1, 2]
}

test "with a replica down, crossed updates go to the leader, and the next is quick again" {
  history = play("0 crash r4\n{crossed_notes}\n100 note amina three")
  expect history.route(1) == :slow(:fell_back(:places_differ))
  expect history.route(2) == :slow(:fell_back(:places_differ))
  expect history.route(3) == :quick(:same_place(4, 2))
}

test "the replacement keeps two receipts in order, though it got the updates the other way round" {
  history = play("""
    0 lag r1 40
    0 set amina crop maize
    20 lag r1 0
    20 set amina crop beans
    60 crash leader
    70 read amina crop
    """)
  expect history.route(1) is some(:quick(_)) and history.route(2) is some(:quick(_))
  expect history.answer(3) == :value("beans")
}

test "a leader that's cut off doesn't answer from stale data" {
  history = play("""
    0 set amina crop maize
    20 split r0
    300 set amina crop beans
    400 read amina crop
    """)
  expect history.answer(3) == :value("beans")
}

test "receipts outlive a crash of every replica" {
  size: u8 = each(1, 2, 3, 5)
  crashes = List.filled_by(size, id => "50 crash r{id}\n").join("")
  history =
    play("0 note amina one\n20 note amina two\n{crashes}90 restart all\n90 read amina notes", size)
  expect history.answer(3) == :notes(["one", "two"])
}
