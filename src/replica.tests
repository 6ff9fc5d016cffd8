import ./advice { Answer, Id }
import ./helpers {
  holding, ids, note, notes_answer, notes_key, profile, profile_answer, question, set,
}
import ./protocol { ToSender }

// Five replicas whose messages to each other arrive at once, unless either end is cut off.
type Bench {
  replicas: List<Replica>,
  cut_off: List<ReplicaId> = [],
  replies: List<(Id, ToSender)> = [],
}

fn Bench.new() -> Bench {
  Bench { replicas: List.filled_by(5, id => Replica(Cluster { size: 5 }, id)) }
}

fn Bench.deliver(edit self, from: ReplicaId, out: Outbox) {
  for packet in out.packets {
    match packet {
      :to_sender(id, reply) => @replies.push((id, reply))
      :to_replica(to, message) => if not @cut_off.has(from) and not @cut_off.has(to) {
        @tell([to], message)
      }
    }
  }
}

fn Bench.tell(edit self, replicas: [ReplicaId], message: ToReplica) {
  for id in replicas {
    var out = Outbox {}
    @replicas[id].receive(message, edit out)
    @deliver(id, out)
  }
}

fn Bench.beat(edit self, times: Int = 1) {
  for _ in 0..times {
    for id in 0..@replicas.size {
      var out = Outbox {}
      @replicas[id].beat(edit out)
      @deliver(id, out)
    }
  }
}

fn Bench.answer(self, id: Id) -> Answer? {
  for (to, reply) in @replies {
    if to == id and reply is :answered(_, answer) { return answer }
  }

  none
}

fn Bench.leaders(self) -> List<ReplicaId> {
  @replicas.filter(replica => replica.role is :leading(_)).map(replica => replica.id)
}

fn Bench.log(self, replica: ReplicaId) -> List<Id> {
  ids(@replicas[replica].records[notes_key()].log)
}

const everyone: List<ReplicaId> = [0, 1, 2, 3, 4]

test "an offer is filed at once, and stays unordered" {
  var bench = Bench()
  bench.tell(everyone, :offer(note(1)))
  bench.beat(50)
  expect bench.replies
    == everyone.map(id => (Id(1), ToSender.filed(id, Filing { view: 0, place: 0 })))
  expect everyone.all(id => bench.log(id).is_empty())
}

test "a question orders its record in the leader's arrival order, and no other record" {
  var bench = Bench()
  other = Operation { id: 9, request: :note("bao", "frost") }
  bench.tell(everyone, :offer(other))
  bench.tell([0, 1], :offer(note(2)))
  bench.tell(everyone, :offer(note(1)))
  bench.tell(everyone, :order(question(3)))

  expect bench.answer(3) == notes_answer(["note 2", "note 1"])
  expect everyone.all(id => bench.log(id) == [2, 1, 3])
  expect bench.replicas.all(replica => replica.records[:notes("bao")].arrivals.has(9))
}

test "nothing is answered until a majority stores it, and lost appends are sent again" {
  var bench = Bench { ..Bench(), cut_off: [2, 3, 4] }
  bench.tell([0], :order(note(1)))
  bench.tell([0], :order(question(2)))
  expect bench.replies.is_empty()

  bench.cut_off = [3, 4]
  bench.tell([0], :order(question(3)))
  expect bench.log(2).is_empty()
  expect bench.replies.is_empty()

  bench.beat()
  expect bench.answer(1) == :receipt
  expect bench.answer(3) == notes_answer(["note 1"])
}

test "a repeated question gets its first answer again" {
  var bench = Bench()
  bench.tell([0], :order(question(1)))
  bench.tell([0], :order(note(2)))
  bench.replies.clear()
  bench.tell([0], :order(question(1)))
  expect bench.answer(1) == notes_answer([])
}

test "the next leader rebuilds an order that its own list contradicts" {
  var bench = Bench()
  bench.tell([0, 2, 3, 4], :offer(note(1)))
  bench.tell(everyone, :offer(note(2)))
  bench.tell([1], :offer(note(1)))
  bench.cut_off = [0]
  bench.beat(6)

  expect bench.leaders() == [0, 1]
  expect everyone[1..].all(id => bench.log(id) == [1, 2])
  bench.tell(everyone, :order(question(3)))
  expect bench.answer(3) == notes_answer(["note 1", "note 2"])
}

test "a replaced leader answers nothing, and gives up its log when it hears of the new view" {
  var bench = Bench { ..Bench(), cut_off: [0] }
  bench.beat(6)
  bench.tell([1, 2, 3, 4], :offer(note(1)))
  bench.tell([0], :order(question(2)))
  bench.cut_off = []
  bench.beat(2)

  expect bench.answer(2) is none
  expect bench.leaders() == [1]
  expect bench.replicas[0].records[notes_key()].log.is_empty()
}

test "a minority can't unseat the leader" {
  var bench = Bench { ..Bench(), cut_off: [3, 4] }
  bench.beat(20)
  bench.cut_off = []
  bench.beat(2)
  expect bench.replicas.all(replica => replica.view == 0)
}

test "if the next in turn is down too, the one after takes over" {
  var bench = Bench { ..Bench(), cut_off: [0, 1] }
  bench.tell([0, 1, 2, 3], :offer(note(1)))
  bench.beat(12)
  expect bench.replicas[2].active_view == 2
  expect bench.log(2) == [1]
}

test "a replica files nothing between views, and says so" {
  var bench = Bench { ..Bench(), cut_off: [2] }
  bench.tell([2], :peer(1, 1, :heartbeat(0)))
  bench.tell([2], :offer(note(1)))
  expect bench.replies == [(Id(1), ToSender.declined(2))]
  expect bench.replicas[2].records.is_empty()
}

test "a repeated start doesn't wipe the arrival list" {
  var bench = Bench { ..Bench(), cut_off: [0] }
  bench.beat(6)
  bench.tell([2], :offer(note(1)))
  bench.tell([2], :peer(1, 1, :start(Map())))
  expect bench.replicas[2].records[notes_key()].arrivals.has(1)
}

test "a leader that restarts hands over, and what it had acknowledged survives" {
  var bench = Bench(), out = Outbox {}
  bench.tell(everyone, :offer(note(1)))
  bench.replicas[0].restart(edit out)
  bench.beat(6)
  expect bench.leaders() == [1]
  expect everyone.all(id => bench.log(id) == [1])
}

test "the account of a rebuild leaves out what another replica had already ordered" {
  behind = holding([1, 2])
  var ahead = Record([note(1)])
  expect describe_rebuild(notes_key(), [0], [ahead], [note(1)]) is none

  _ = ahead.file(note(2))
  expect describe_rebuild(notes_key(), [0, 1], [behind, ahead], [note(1), note(2)])
    == :rebuilt(notes_key(), [(0, [2]), (1, [2])], [2])
}

test "an append that overtakes the start of its view isn't stored" {
  var bench = Bench { ..Bench(), cut_off: [2] }
  bench.tell([2], :peer(1, 1, :append(notes_key(), 0, [note(1)])))
  expect bench.replicas[2].records.is_empty()
}

test "a new leader doesn't vouch for a recovered update until a majority stores it" {
  var bench = Bench { ..Bench(), cut_off: [1] }
  bench.tell([1, 2, 3], :offer(note(1)))
  for id in [2, 3] {
    bench.tell([1], :peer(id, 1, :report(0, bench.replicas[id].report())))
  }

  bench.tell([1], :order(note(1)))
  expect bench.log(1) == [1]
  expect bench.answer(1) is none

  bench.cut_off = []
  bench.beat(2)
  expect bench.answer(1) == :receipt
}

test "a follower doesn't store an append from an earlier view" {
  var bench = Bench { ..Bench(), cut_off: [0] }
  bench.beat(6)
  bench.tell([2], :peer(0, 0, :append(notes_key(), 0, [note(1)])))
  expect bench.replicas[2].records.is_empty()

  bench.tell([1], :order(note(2)))
  expect bench.log(2) == [2]
}

// A replica leads every fifth view, so replies to its last turn can reach it in the next.
test "a leader doesn't count what was stored in an earlier view" {
  var bench = Bench()
  for id in [1, 2] {
    bench.tell([0], :peer(id, 5, :report(0, bench.replicas[id].report())))
  }

  bench.cut_off = [0]
  bench.tell([0], :order(question(1)))

  for id in [1, 2] { bench.tell([0], :peer(id, 0, :stored([(notes_key(), 1)]))) }
  expect bench.answer(1) is none

  for id in [1, 2] { bench.tell([0], :peer(id, 5, :stored([(notes_key(), 1)]))) }
  expect bench.answer(1) == notes_answer([])
}

test "a gathering leader doesn't count a report for an earlier view" {
  var bench = Bench { ..Bench(), cut_off: [1] }
  empty = bench.replicas[2].report()
  bench.tell([0, 2, 3, 4], :offer(note(1)))
  bench.tell([1], :peer(2, 6, :complaint(0)))

  for id in [2, 3] { bench.tell([1], :peer(id, 1, :report(0, empty))) }
  expect bench.replicas[1].role is :gathering(_, _)

  for id in [2, 3] {
    bench.tell([1], :peer(id, 6, :report(0, bench.replicas[id].report())))
  }

  expect bench.log(1) == [1]
}

test "a replica doesn't join a view from the start of an earlier one" {
  var bench = Bench { ..Bench(), cut_off: [3] }
  bench.tell([3], :offer(note(1)))
  bench.tell([3], :peer(2, 2, :heartbeat(0)))
  bench.tell([3], :peer(1, 1, :start(Map())))
  expect bench.replicas[3].role is :joining(_)
  expect bench.replicas[3].records[notes_key()].arrivals.has(1)
}

test "a leader that restarts while it gathers reports calls for the next view" {
  var bench = Bench { ..Bench(), cut_off: [1] }, out = Outbox {}
  bench.tell([1], :peer(2, 1, :report(0, bench.replicas[2].report())))
  bench.replicas[1].restart(edit out)
  expect bench.replicas[1].view == 2

  bench.tell([1], :peer(3, 1, :report(0, bench.replicas[3].report())))
  expect bench.replicas[1].role is :joining(_)
}

test "a follower that restarts keeps its view and what it stored" {
  var bench = Bench(), out = Outbox {}
  bench.tell(everyone, :order(note(1)))
  bench.tell(everyone, :offer(note(2)))
  bench.replicas[2].restart(edit out)
  expect bench.replicas[2].view == 0 and bench.replicas[2].role is :following
  expect bench.log(2) == [1]
  expect bench.replicas[2].records[notes_key()].arrivals.keys() == [2]
}

test "a replica that still hears the leader doesn't move on, whoever complains" {
  var bench = Bench()
  for id in [2, 3, 4] { bench.tell([1], :peer(id, 0, :complaint(0))) }
  expect bench.replicas.all(replica => replica.view == 0 and replica.agreeing.is_empty())
}

// These replicas agree with the complaint that replica 1 made in this silence.
fn Bench.agree(edit self, silence: Silence, replicas: [ReplicaId]) {
  for id in replicas { @tell([1], :peer(id, 0, :agreement(silence))) }
}

test "agreement is forgotten when the leader is heard again, and in a crash" {
  var bench = Bench { ..Bench(), cut_off: [1] }, out = Outbox {}
  bench.beat(4)
  first_silence = bench.replicas[1].silence
  bench.agree(first_silence, [4])
  if each(true, false) {
    bench.tell([1], :peer(0, 0, :heartbeat(0)))
  } else {
    bench.replicas[1].restart(edit out)
  }

  bench.beat(10)
  bench.agree(first_silence, [2, 3])
  bench.agree(bench.replicas[1].silence, [2, 2])
  expect bench.replicas[1].view == 0

  bench.agree(bench.replicas[1].silence, [3])
  expect bench.replicas[1].view == 1
}

test "a repeated request is answered again, and those behind it are not" {
  var bench = Bench()
  for id in [1, 2] { bench.tell([0], :order(note(id))) }
  bench.replies.clear()
  bench.tell([0], :order(note(1)))
  expect bench.replies == [(Id(1), ToSender.answered(0, :receipt))]
}

// Followers 1 and 2 tell the leader that they have this much of the log.
fn Bench.confirm(edit self, key: Key, size: Size) {
  for id in [1, 2] { @tell([0], :peer(id, 0, :stored([(key, size)]))) }
}

test "a profile waits for each of its fields, and for its leader to be confirmed" {
  var bench = Bench { ..Bench(), cut_off: [0] }
  bench.tell([0], :order(set(1, "crop", "maize")))
  bench.tell([0], :offer(set(2, "town", "Meru")))
  bench.tell([0], :order(profile(3)))

  var keys: List<Key> = [:field("amina", "crop"), :field("amina", "town"), :profiles("amina")]
  last = keys.remove(each(0..3))
  for key in keys { bench.confirm(key, 1) }
  bench.tell([0], :order(profile(3)))
  expect bench.answer(3) is none

  bench.confirm(last, 1)
  expect bench.answer(3) == profile_answer([("crop", "maize"), ("town", "Meru")])
}

test "a profile doesn't wait for a field that it doesn't name, or for a later update" {
  var bench = Bench { ..Bench(), cut_off: [0] }
  bench.tell([0], :order(set(1, "town", "Meru")))
  bench.tell([0], :order(profile(2, ["crop"])))
  bench.tell([0], :order(set(3, "crop", "rice")))
  bench.confirm(:profiles("amina"), 1)
  expect bench.answer(2) == profile_answer([])
}

test "a late confirmation of one profile doesn't count for the next" {
  var bench = Bench()
  bench.tell([0], :order(profile(1)))
  bench.cut_off = [0]
  bench.tell([0], :order(profile(2)))
  bench.confirm(:profiles("amina"), 1)
  expect bench.answer(1) == profile_answer([]) and bench.answer(2) is none
}

test "a repeated profile gets its first answer again, and orders nothing" {
  var bench = Bench()
  bench.tell(everyone, :offer(set(1, "crop", "maize")))
  bench.tell([0], :order(profile(2)))
  bench.tell([0], :order(set(3, "crop", "rice")))
  bench.tell(everyone, :offer(set(4, "town", "Meru")))
  bench.replies.clear()
  bench.tell([0], :order(profile(2)))
  expect bench.answer(2) == profile_answer([("crop", "maize")])
  expect bench.replicas[0].records[:field("amina", "town")].arrivals.has(4)
}

test "a new leader answers a profile that it recovered as things stood when it took over" {
  var bench = Bench()
  bench.tell(everyone, :offer(set(1, "crop", "maize")))
  bench.tell([0], :order(profile(2)))
  bench.tell(everyone, :offer(set(3, "town", "Meru")))
  bench.cut_off = [0]
  bench.beat(6)

  bench.tell([1], :order(set(4, "crop", "rice")))
  bench.tell([1], :order(set(5, "acres", "3")))
  bench.replies.clear()
  bench.tell([1], :order(profile(2)))
  expect bench.answer(2) == profile_answer([("crop", "maize"), ("town", "Meru")])
}

test "a leader that leads again has forgotten its old cuts, and has to be confirmed again" {
  var bench = Bench()
  bench.tell([0], :order(profile(1)))
  bench.tell(everyone, :offer(set(2, "crop", "maize")))
  bench.cut_off = [0]
  for id in [1, 2] {
    bench.tell([0], :peer(id, 5, :report(0, bench.replicas[id].report())))
  }

  bench.replies.clear()
  bench.tell([0], :order(profile(1)))
  expect bench.answer(1) is none

  bench.cut_off = []
  bench.beat(2)
  expect bench.answer(1) == profile_answer([("crop", "maize")])
}
