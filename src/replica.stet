// The rules that each replica follows. It has no clock and no network: it's handed messages and
// beats, and puts what it sends in an outbox.
part profiles, view_change, promises

import ./advice { Answer, Fields, Id, Key, Operation, Update, asks_for, value_after, reflects }
import ./answers { Answers, Scratch }
import ./cuts { Cut, Cuts, Slot }
import ./pacing { Beat, Pacer }
import ./progress { Progress }
import ./protocol { Decision, Outbox, Packet, PeerMessage, Report, Silence, ToReplica }
import ./quorum { Cluster, Filing, Place, ReplicaId, View }
import ./record { Record, includes }
import ./recovery
import ./waits { Need, Waits }

// A role lasts for one view at most. What it holds goes with it, except that its own report is
// handed on until a view starts.
type Role =
  | following
  | leading(Tenure)
  | joining(report: Report?)  // waiting for the view's leader to start it, with what it reported
  | gathering(reports: Map<ReplicaId, Report>, Pacer)  // the view's leader, before it can start

// All that a leader keeps while it leads a view. A crash ends it too.
data Tenure {
  progress: Progress,
  pacer: Pacer,  // it goes on counting the beats that it began while gathering
  cuts: Cuts,
  waits: Waits = Waits(),
  answers: Map<Key, Answers> = Map(),  // what it has worked out from each record's log
}

pub type Replica {
  pub readonly cluster: Cluster,
  pub readonly id: ReplicaId,

  // These four are on its disk, and outlive a crash.
  pub readonly view: View = 0,
  pub readonly active_view: View = 0,  // the last view that it followed or led
  pub readonly records: Map<Key, Record> = Map(),
  silence: Silence = 0,

  role: Role,

  // These two last for one silence, which a heartbeat, a new view or a crash ends.
  quiet_beats: Size = 0,             // since it last heard from the leader
  agreeing: Set<ReplicaId> = Set(),  // the others that have missed the leader

  // This only saves the simulator memory. No answer depends on it, so nothing has to clear it.
  scratch: Scratch = Map(),

  // The reports that it last took over with, which only the claims read.
  started_from: ProofOnly<Map<ReplicaId, Report>> = proof_only(Map()),
}
  claim @id < @cluster.size and @active_view <= @view
  claim if @role is :gathering(reports, _) {
    every from, _ in reports { from < @cluster.size }
  }
  // Its role fits its view.
  claim (@role is :following | :leading(_)) == (@active_view == @view)
  claim (@role is :leading(_) | :gathering(_, _)) == (@cluster.leader_of(@view) == @id)
  claim if @role is :leading(tenure) {
    tenure.progress.cluster == @cluster and tenure.progress.leader == @id
  }
  claim if @last_report() is some(report) { @is_shown_by(report) }
  claim if @role is :leading(tenure) {
    every key, answers in tenure.answers { answers.fit(@record(key).log) }
  }
  // No update is filed among the profiles.
  claim every farmer: Text { @record(:profiles(farmer)).arrivals.is_empty() }
  // A leader can find all of a farmer's fields.
  claim if @role is :leading(tenure) {
    every farmer: Text {
      every name: Text {
        tenure.cuts.knows(farmer, name) == @records.has(:field(farmer, name))
      }
    }
  }
  claim every method { (old self).moves_on_to(self) }

pub fn Replica.new(cluster: Cluster, id: ReplicaId) -> Replica {
  require id < cluster.size
  claim result.is_new(cluster, id)

  if cluster.leader_of(0) != id { return Replica { cluster, id, role: :following } }

  tenure = Tenure { progress: Progress(cluster, id), pacer: Pacer(), cuts: Cuts() }
  Replica { cluster, id, role: :leading(tenure) }
}

fn Replica.tenure(self) -> read Tenure {
  :leading(tenure) = @role else panic("only a leader orders and answers")
  tenure
}

pub fn Replica.receive(edit self, message: ToReplica, edit out: Outbox) {
  require if message is :peer(from, _, _) { from != @id and from < @cluster.size }
  claim (old self).can_become(self, message, sent_since(old out, out))

  // A message from an earlier view changes nothing, and gets no reply.
  claim if message is :peer(_, view, _) and view < old @view {
    identical(self, old self) and identical(out, old out)
  }

  claim @sent_truly(old out, out)

  match message {
    :offer(update) => @file(update, edit out)
    :order(operation) => if operation.request is :profile(farmer, named) {
      @order_profile(operation, farmer, named, edit out)
    } else {
      @order(operation, edit out)
    }
    :peer(from, view, body) => {
      if view > @view { @enter_view(view, edit out) }
      if view == @view { @hear(from, body, edit out) }
    }
  }
}

// To be called at a steady rate.
pub fn Replica.beat(edit self, edit out: Outbox) {
  claim (old self).can_become(self, none, sent_since(old out, out))
  claim @sent_truly(old out, out)

  match edit @role {
    :leading(Tenure { pacer, .. }) | :gathering(_, pacer) => {
      pacer.tick()
      @broadcast(:heartbeat(pacer.beat), edit out)
    }
    :following | :joining(_) => @wait_for_leader(edit out)
  }
}

fn Replica.hear(edit self, from: ReplicaId, message: PeerMessage, edit out: Outbox) {
  proved require from != @id and from < @cluster.size
  claim (old self).learned_only(:peer(from, old @view, message), self)
  claim @sent_truly(old out, out)

  match message {
    :heartbeat(beat) => @answer_heartbeat(from, beat, edit out)
    :alive(beat) => @resend_missing(from, beat, edit out)
    :append(key, position, operations) => @append(key, position, operations, edit out)
    :stored(log_sizes) => @confirm_all(from, log_sizes, edit out)
    :complaint(silence) => if @misses_leader() { @send(from, :agreement(silence), edit out) }
    :agreement(silence) => @count_agreement(from, silence, edit out)
    :moved_on => {}  // Its view is all that it has to say.
    :report(beat, report) => if @role is :leading(_) {
      @resend_start(from, beat, edit out)
    } else {
      @collect_report(from, report, edit out)
    }
    :start(logs) => @follow(logs, edit out)
  }
}

fn Replica.send(self, to: ReplicaId, message: PeerMessage, edit out: Outbox) {
  out.packets.push(:to_replica(to, :peer(@id, @view, message)))
}

fn Replica.broadcast(self, message: PeerMessage, edit out: Outbox) {
  claim only_adds(
    old out,
    out,
    packet => packet is :to_replica(_, :peer(from, view, body))
      and from == @id
      and view == @view
      and identical(body, message),
  )

  for to in 0..@cluster.size {
    if to != @id { @send(to, message, edit out) }
  }
}

// The quick path. The leader and its followers do the same, and say nothing to each other.
fn Replica.file(edit self, update: Update, edit out: Outbox) {
  claim (old self).learned_only(:offer(update), self)
  claim @sent_truly(old out, out)

  // The new leader may already have this replica's report, and would never learn of the update.
  if @role is :joining(_) | :gathering(_, _) {
    out.packets.push(:to_sender(update.id, :declined(@id)))
    return
  }

  key = update.request.key()
  if edit @role is :leading(tenure) { tenure.cuts.index_field(key) }
  place = @records.get_or_insert(key, Record()).file(update)
  out.packets.push(:to_sender(update.id, :filed(@id, Filing { view: @view, place })))
}

// The slow path. A read goes in the log too: that a majority then stores it shows that this replica
// was still the leader after the read began.
fn Replica.order(edit self, operation: Operation, edit out: Outbox) {
  proved require operation.request is not :profile(_, _)
  claim (old self).learned_only(:order(operation), self)
  claim @sent_truly(old out, out)

  :leading(tenure) = edit @role else return
  key = operation.request.key()
  tenure.cuts.index_field(key)
  edit record = @records.get_or_insert(key, Record())
  old_size = record.log.size
  position = record.order(operation)
  tenure.progress.owe_answer(operation.id)

  if record.log.size > old_size {
    tenure.progress.grew(key, old_size)
    @announce(key, old_size, operation.id, edit out)
  }

  @answer_committed(key, position, edit out)
}

// Tells the timeline and the followers what it has just ordered for `cause`, which is `key`'s log
// from `first` on.
fn Replica.announce(self, key: Key, first: Size, cause: Id, edit out: Outbox) {
  proved require @role is :leading(_)
  claim @sent_truly(old out, out)

  added = copy @records[key].log[first..]
  out.decisions.push(:ordered(key, cause, added.map(each => each.id)))
  @broadcast(:append(key, first, added), edit out)
}

fn Replica.append(edit self, key: Key, position: Size, operations: [Operation], edit out: Outbox) {
  claim @sent_truly(old out, out)

  if @role is not :following { return }

  edit record = @records.get_or_insert(key, Record())

  // If an earlier message was lost, this one would leave a gap. The leader will send both again.
  already_stored = record.log.size - position
  if 0 <= already_stored < operations.size { record.extend(operations[already_stored..]) }

  size = record.log.size
  @send(@cluster.leader_of(@view), :stored([(key, size)]), edit out)
}

fn Replica.confirm_all(edit self, follower: ReplicaId, log_sizes: [(Key, Size)], edit out: Outbox) {
  claim (old self).only_commits_in(self)
  claim every key: Key {
    (old self).counted_only(:peer(follower, @view, :stored(log_sizes)), self, key)
  }

  claim @sent_truly(old out, out)

  for (key, size) in log_sizes {
    invariant @sent_truly(old out, out) and (old self).only_commits_in(self)
    invariant every other: Key {
      (old self).counted_only(:peer(follower, @view, :stored(log_sizes)), self, other)
    }

    @confirm(follower, key, size, edit out)
  }
}

fn Replica.confirm(edit self, follower: ReplicaId, key: Key, stored: Size, edit out: Outbox) {
  claim (old self).only_commits_in(self)
  claim @sent_truly(old out, out)

  :leading(tenure) = edit @role else return
  log_size = @records[key].log.size
  was_committed = tenure.progress.committed(key, log_size)
  spec before = tenure.progress
  tenure.progress.confirm(follower, key, stored, log_size)
  prove every other: Key {
    every size in 0..=(old self).record(other).log.size {
      if before.has_majority(other, (old self).record(other).log.size, size) {
        tenure.progress.has_majority(other, (old self).record(other).log.size, size)
      }
    }
  } by {
    before.majority_stays(tenure.progress, other, (old self).record(other).log.size, size)
  }

  ready = tenure.waits.release(key, was_committed, tenure.progress.committed(key, log_size))
  @answer_committed(key, was_committed, edit out)
  @answer_profiles(ready, edit out)
}

// Sends the answers that are owed for the committed part of `key`'s log, from position `first` on.
fn Replica.answer_committed(edit self, key: Key, first: Size, edit out: Outbox) {
  claim (old self).only_commits_in(self)
  claim every replica: Int {
    every other: Key {
      @confirmed(replica, other) == (old self).confirmed(replica, other)
    }
  }

  claim @sent_truly(old out, out)

  :leading(tenure) = edit @role else return
  log = @records[key].log
  for position in first..tenure.progress.committed(key, log.size) {
    invariant (old self).sent_truly(old out, out)
    invariant old @role is :leading(was) and tenure.progress.knows_the_same_as(was.progress)

    operation = log[position]
    if tenure.progress.settle(operation.id) {
      edit answers = tenure.answers.get_or_insert_by(key, () => Answers())
      answer = answers.at(log, position, operation.request, edit @scratch)
      prove (old self).can_answer(key, position, operation.id, answer)
      out.packets.push(:to_sender(operation.id, :answered(@view, answer)))
    }
  }
}

fn Replica.resend_missing(edit self, follower: ReplicaId, answered: Beat, edit out: Outbox) {
  claim (old self).only_paces_in(self)
  claim @sent_truly(old out, out)

  :leading(tenure) = edit @role else return
  if tenure.progress.lagging_logs(follower).is_empty() { return }
  if not tenure.pacer.try_repeat(follower, answered) { return }

  for key, stored in tenure.progress.lagging_logs(follower) {
    @send(follower, :append(key, stored, copy @records[key].log[stored..]), edit out)
  }
}
