// The rules of NOTES.md, proved for a whole cluster. None of this is built into the program.
//
// A Run is anything that replicas can do between them, if each step is one that `can_become`
// allows. That's proved of `receive`, `beat` and `restart`. The network may lose, repeat, delay or
// misdeliver any packet, but it can't make one up. A crashed replica just takes no steps.
part proofs/runs, proofs/logs, proofs/answers, proofs/receipts, proofs/profiles

import ./advice { Answer, Id, Key, Operation, Request, asks_for, reflects, value_after }
import ./cuts { Slot }
import ./protocol { Packet, Report, ToReplica }
import ./quorum { Cluster, Filing, Grounds, Place, ReplicaId, View, is_backed }
import ./record { Record, has_no_repeats, includes, precedes }
import ./recovery { Witness, came_later, copies_from, is_faithful, quick_receipt_is_honored }
import ./replica { Replica, copies_in, copy_in, latest_view, record_in }

// What one replica did at one time: what it was given, what it became and what it sent. If the
// input is from another replica, `cause` is the time when that one sent it.
pub spec data Turn { input: ToReplica?, cause: Int, state: Replica, packets: List<Packet> }

// What an operation asks for, and when its sender first sent it.
pub spec data Call { request: Request, sent_at: Int }

// `turns` has a row for each time, with a turn for each replica.
pub spec data Run { cluster: Cluster, calls: SpecMap<Id, Call>, turns: List<List<Turn>> }
  where turns.size > 0 and every row in turns { row.size == cluster.size }

pub spec fn Run.has(self, id: Int, time: Int) -> Bool {
  0 <= id < @cluster.size and 0 <= time < @turns.size
}

pub spec fn Run.turn(self, id: Int, time: Int) -> Turn {
  require @has(id, time)

  @turns[time][id]
}

pub spec fn Run.state(self, id: Int, time: Int) -> Replica {
  require @has(id, time)

  @turn(id, time).state
}

pub spec fn Run.was_sent(self, operation: Operation, by: Int) -> Bool {
  @calls.get(operation.id) is some(call)
    and call.request == operation.request
    and call.sent_at <= by
}

pub spec fn Run.is_possible(self) -> Bool {
  opaque

  every time in 0..@turns.size {
    every id in 0..@cluster.size { @is_possible_turn(id, time) }
  }
}

pub spec fn Run.is_possible_turn(self, id: Int, time: Int) -> Bool {
  require @has(id, time)

  turn = @turn(id, time)
  if time == 0 {
    return turn.state.is_new(@cluster, id) and turn.packets.is_empty()
  }

  @state(id, time - 1).can_become(turn.state, turn.input, turn.packets) and match turn.input {
    none => true
    some(:offer(update)) => @was_sent(update, time)
    some(:order(operation)) => @was_sent(operation, time)
    some(:peer(from, _, _)) => @has(from, turn.cause)
      and turn.cause < time
      and any packet in @turn(from, turn.cause).packets {
        packet is :to_replica(_, message) and identical(some(message), turn.input)
      }
  }
}

// A replica may also sit a turn out, so the steps of a Run needn't be in time with each other.
pub proof fn replica_may_wait(replica: Replica) { claim replica.can_become(replica, none, []) }

// A record only ever holds operations on that record, just as their senders sent them.
pub proof fn nothing_is_made_up(run: Run, id: Int, time: Int, key: Key, operation: Operation) {
  require run.is_possible() and run.has(id, time)
  require run.state(id, time).record(key).holds(operation)
  claim run.was_sent(operation, time) and operation.request.key() == key

  was_sent_before(run, id, time, key, operation)
}

// The last time before `end` at which the view's leader was still in it, if it ever started it.
pub spec fn Run.last_led(self, view: View, end: Int) -> Int? {
  require end <= @turns.size
  claim if result is some(time) {
    0 <= time < end and @state(@cluster.leader_of(view), time).active_view == view
  }

  if end <= 0 { return none }
  if @state(@cluster.leader_of(view), end - 1).active_view == view { return end - 1 }
  @last_led(view, end - 1)
}

// The order that a view gives a record, which is all that its leader ever logged.
pub spec fn Run.order(self, view: View, key: Key) -> [Operation] {
  opaque

  time = @last_led(view, @turns.size) else return []
  @state(@cluster.leader_of(view), time).record(key).log
}

// The replicas of one view never disagree about an order, and nothing is in an order twice.
pub proof fn logs_follow_one_order(run: Run, id: Int, time: Int, key: Key) {
  require run.is_possible() and run.has(id, time)

  spec state = run.state(id, time)
  claim state.record(key).log.is_prefix_of(run.order(state.active_view, key))
  claim has_no_repeats(run.order(state.active_view, key))

  log_follows_order(run, id, time, key)
  order_has_no_repeats(run, state.active_view, key)
}

// What's ahead of an operation in the order that a view gives its record.
pub spec fn Run.ahead_of(self, operation: Operation, view: View) -> [Operation] {
  order = @order(view, operation.request.key())
  order[..order.find_where(each => each.id == operation.id) else order.size]
}

// At this time, this replica sent the operation's sender an answer on the slow path.
pub spec data Reply { by: Int, at: Int, operation: Operation, view: View, answer: Answer }

pub spec fn Reply.key(self) -> Key { @operation.request.key() }

pub spec fn Run.gave(self, reply: Reply) -> Bool {
  @has(reply.by, reply.at)
    and @calls.get(reply.operation.id)?.request == reply.operation.request
    and any packet in @turn(reply.by, reply.at).packets {
      packet is :to_sender(id, :answered(view, answer))
        and id == reply.operation.id
        and view == reply.view
        and answer == reply.answer
    }
}

// By the time of the reply, the replica had these operations at the start of the record's log, in
// the reply's view.
pub spec fn Run.stored(self, id: Int, reply: Reply, operations: [Operation]) -> Bool {
  any time in 0..reply.at + 1 {
    @has(id, time)
      and @state(id, time).is_active()
      and @state(id, time).view == reply.view
      and operations.is_prefix_of(@state(id, time).record(reply.key()).log)
  }
}

pub spec fn Run.majority_stored(self, reply: Reply, operations: [Operation]) -> Bool {
  2 * range_list(0, @cluster.size).count(id => @stored(id, reply, operations)) > @cluster.size
}

// An answer reflects all that's ahead of its operation. It waits until a majority stores that, and
// every later view's log begins with it, so the answer stays true whatever fails afterwards.
pub proof fn answers_stay_true(run: Run, reply: Reply, id: Int, time: Int) {
  require run.is_possible() and run.gave(reply) and run.has(id, time)

  spec ahead = run.ahead_of(reply.operation, reply.view)
  spec state = run.state(id, time)
  claim reflects(reply.answer, ahead, reply.operation.request)
  claim run.majority_stored(reply, ahead + [reply.operation])
  claim if state.active_view > reply.view {
    (ahead + [reply.operation]).is_prefix_of(state.record(reply.key()).log)
  }

  answer_was_committed(run, reply)
  if state.active_view > reply.view {
    committed_is_kept(run, reply, ahead + [reply.operation], id, time)
  }
}

// What a sender can be told that ends its wait. For the quick path, `filings` has an entry for each
// replica, as in Sender.
pub spec type Evidence = answered(Reply) | filed(filings: List<Filing?>, Grounds)

// By time `at`, the replicas had sent enough for the operation's sender to have its outcome.
pub spec data Acknowledgment { operation: Operation, view: View, at: Int, evidence: Evidence }

pub spec fn Run.sent_filing(self, id: Int, time: Int, update: Id, filing: Filing) -> Bool {
  @has(id, time) and any packet in @turn(id, time).packets {
    packet is :to_sender(to, :filed(_, sent)) and to == update and sent == filing
  }
}

pub spec fn Run.acknowledged(self, done: Acknowledgment) -> Bool {
  match done.evidence {
    :answered(reply) => @gave(reply)
      and reply.operation == done.operation
      and reply.view == done.view
      and reply.at <= done.at
    :filed(filings, grounds) => @calls.get(done.operation.id)?.request == done.operation.request
      and filings.size == @cluster.size
      and is_backed(@cluster, filings, done.view, grounds)
      and every id, reply in filings {
        if reply is some(filing) {
          any time in 0..done.at + 1 { @sent_filing(id, time, done.operation.id, filing) }
        }
      }
  }
}

pub spec fn Run.is_sent_after(self, later: Id, done: Acknowledgment) -> Bool {
  @calls.get(later) is some(call) and call.sent_at > done.at
}

// Recovery keeps every acknowledged operation. From the view that acknowledged it on, no log puts
// it after one that was sent later than that.
pub proof fn acknowledgments_are_honored(
  run: Run,
  done: Acknowledgment,
  later: Id,
  id: Int,
  time: Int,
) {
  require run.is_possible() and run.acknowledged(done) and run.has(id, time)

  spec state = run.state(id, time)
  spec log = state.record(done.operation.request.key()).log
  claim if state.active_view > done.view { includes(log, done.operation.id) }
  claim if state.active_view >= done.view and run.is_sent_after(later, done) {
    precedes(log, done.operation.id, later)
  }

  if state.active_view > done.view { later_views_honor(run, done, later, id, time) }
  if state.active_view == done.view { own_view_honors(run, done, later, id, time) }
}

// A read, or a conditional change, reflects every operation on its record that was acknowledged
// before it began.
pub proof fn answers_are_fresh(run: Run, done: Acknowledgment, reply: Reply) {
  require run.is_possible() and run.acknowledged(done) and run.gave(reply)
  require run.is_sent_after(reply.operation.id, done)
  require reply.key() == done.operation.request.key()

  spec ahead = run.ahead_of(reply.operation, reply.view)
  claim reflects(reply.answer, ahead, reply.operation.request)
  claim includes(ahead, done.operation.id)

  answer_was_committed(run, reply)
  committed_follows(run, done, ahead, reply)
}

// When the replica first had the profile in its log, in the view that it's in at `time`.
pub spec fn Run.first_logged(self, id: Int, profile: Operation, time: Int) -> Int {
  require @has(id, time)
  decreases time
  claim 0 <= result <= time

  if time == 0 { return 0 }

  was = @state(id, time - 1)
  if was.active_view == @state(id, time).active_view
      and includes(was.record(profile.request.key()).log, profile.id) {
    @first_logged(id, profile, time - 1)
  } else {
    time
  }
}

pub spec fn Run.gave_profile(self, reply: Reply) -> Bool {
  @gave(reply) and reply.operation.request is :profile(_, _)
}

// The one moment that a profile shows, which is when its leader logged it or recovered it.
pub spec fn Run.moment_of(self, reply: Reply) -> Int {
  require @has(reply.by, reply.at)
  claim 0 <= result <= reply.at

  @first_logged(reply.by, reply.operation, reply.at)
}

// The record's log at that moment.
pub spec fn Run.seen_by(self, reply: Reply, key: Key) -> [Operation] {
  require @has(reply.by, reply.at)

  @state(reply.by, @moment_of(reply)).record(key).log
}

// A profile shows every covered field that was set, and no other, as they all stood at one moment
// between its sending and its answer. It reflects nothing that was sent after that moment.
pub proof fn profiles_show_one_moment(run: Run, reply: Reply, name: Text) {
  require run.is_possible() and run.gave_profile(reply)

  spec key = reply.field(name)
  claim run.was_sent(reply.operation, run.moment_of(reply)) and run.moment_of(reply) <= reply.at
  claim reply.answer is :profile(fields)
    and fields.get(name)
      == if reply.operation.request.covers(key) {
        value_after(run.seen_by(reply, key))
      } else {
        none
      }

  claim every operation in run.seen_by(reply, key) { run.was_sent(operation, run.moment_of(reply)) }

  answer_was_logged(run, reply)
  profile_was_cut(run, reply, name)
  prove every operation in run.seen_by(reply, key) {
    run.was_sent(operation, run.moment_of(reply))
  } by {
    was_sent_before(run, reply.by, run.moment_of(reply), key, operation)
  }
}

// A profile reflects every operation on a covered field that was acknowledged before it began. If
// it reflects an operation on any field, it also reflects those that were acknowledged before that
// was sent.
pub proof fn profiles_miss_nothing(
  run: Run,
  reply: Reply,
  done: Acknowledgment,
  key: Key,
  later: Id,
) {
  require run.is_possible() and run.gave_profile(reply) and run.acknowledged(done)
  require reply.operation.request.covers(done.operation.request.key())

  spec is_reflected = includes(run.seen_by(reply, done.operation.request.key()), done.operation.id)
  claim if done.at < run.moment_of(reply) { is_reflected }
  claim if run.is_sent_after(reply.operation.id, done) { is_reflected }
  claim if includes(run.seen_by(reply, key), later) and run.is_sent_after(later, done) {
    is_reflected
  }

  answer_was_logged(run, reply)
  known_was_sent(run, reply.by, run.moment_of(reply), key, later)
  if done.at < run.moment_of(reply) { moment_has_acknowledged(run, reply, done) }
}

// The reply, as if it were to a read of one of its farmer's fields.
pub spec fn Reply.as_read_of(self, name: Text) -> Reply {
  Reply {
    ..self,
    operation: Operation { id: @operation.id, request: :read_field(@farmer(), name) },
  }
}

pub spec fn Reply.farmer(self) -> Text {
  match @key() {
    :notes(farmer) => farmer
    :field(farmer, _) => farmer
    :profiles(farmer) => farmer
  }
}

pub spec fn Reply.field(self, name: Text) -> Key { :field(@farmer(), name) }

// A profile waits until a majority has stored each field as it's shown, and every later view's log
// begins with the same. `answers_stay_true` adds that a majority has stored the profile itself, in
// its leader's view, which none could do before the profile was sent.
pub proof fn profiles_stay_true(run: Run, reply: Reply, name: Text, id: Int, time: Int) {
  require run.is_possible() and run.gave_profile(reply) and run.has(id, time)
  require reply.operation.request.covers(reply.field(name))

  spec seen = run.seen_by(reply, reply.field(name))
  spec state = run.state(id, time)
  claim seen.is_empty() or run.majority_stored(reply.as_read_of(name), seen)
  claim if state.active_view > reply.view { seen.is_prefix_of(state.record(reply.field(name)).log) }

  seen_was_stored(run, reply, name)
  if not seen.is_empty() and state.active_view > reply.view {
    committed_is_kept(run, reply.as_read_of(name), seen, id, time)
  }
}

// No question that's sent after a profile's answer sees an earlier state of a field that it showed.
// Nor does a profile with a later moment, even if the two overlap.
pub proof fn nothing_goes_back(run: Run, reply: Reply, name: Text, next: Reply) {
  spec key = reply.field(name)

  require run.is_possible() and run.gave_profile(reply) and run.gave(next)
  require reply.operation.request.covers(key)

  spec seen = run.seen_by(reply, key)
  spec is_later = not run.was_sent(next.operation, reply.at)
  claim if is_later and next.key() == key {
    seen.is_prefix_of(run.ahead_of(next.operation, next.view))
  }

  claim if run.gave_profile(next) and (is_later or run.moment_of(reply) < run.moment_of(next)) {
    seen.is_prefix_of(run.seen_by(next, key))
  }

  answer_was_logged(run, next)
  if run.moment_of(reply) < run.moment_of(next) { later_moment_extends(run, reply, name, next) }
  if is_later and next.key() == key { later_read_extends(run, reply, name, next) }
}
