// The rules that the sender of one operation follows, until it has an answer. It has no clock and
// no network: it's handed replies and alarms, and says in a plan when to send and when to wake it.
import ./advice { Answer, Operation }
import ./excusing { Patience }
import ./network { latency_ms }
import ./pacing
import ./protocol { ToReplica, ToSender }
import ./quorum { Cluster, Filing, Grounds, ReplicaId, Shortfall, View, is_backed, is_true_of }

// Which way an operation went, and why.
pub type Route = quick(Grounds) | slow(SlowReason)
pub type SlowReason = reveals_data | fell_back(Shortfall)

pub data Outcome { answer: Answer, route: Route, view: View }

type Phase = offering(filings: List<Filing?>) | asking_leader(SlowReason)

pub type Sender {
  cluster: Cluster,
  pub readonly operation: Operation,
  patience: Patience,                // as it stood when the operation was sent
  declined: Set<ReplicaId> = Set(),  // those that said they can't file its update
  phase: Phase,
}
  claim (@phase == :asking_leader(:reveals_data)) == @operation.request.reveals_data()
  claim if @phase is :offering(filings) { filings.size == @cluster.size }
  claim every method { @operation == old @operation and @cluster == old @cluster }
  claim every method { @patience == old @patience }

// The filing that it's counting for a replica. It counts none once it has turned to the leader.
pub spec fn Sender.filing_of(self, replica: Int) -> Filing? {
  if @phase is :offering(filings) and filings.get(replica) is some(filing) { filing } else { none }
}

pub fn Sender.new(
  cluster: Cluster,
  take operation: Operation,
  take patience: Patience = :whole_time,
) -> Sender {
  claim result.cluster == cluster and result.operation == operation and result.patience == patience
  claim every replica: Int { result.filing_of(replica) is none }
  claim result.declined.is_empty()
  claim operation.request.reveals_data() or result.phase is :offering(_)

  phase: Phase = if operation.request.reveals_data() {
    :asking_leader(:reveals_data)
  } else {
    :offering(List.filled_by(cluster.size, _ => none))
  }

  Sender { cluster, operation, patience, phase }
}

// Whether it's still on the quick path.
fn Sender.is_offering(self) -> Bool { @phase is :offering(_) }

// Whether it should time out early, since all but the excused have filed or declined its update.
fn Sender.can_go_ahead(self) -> Bool {
  claim result
    == (@is_offering() and @patience is :until_replies(away) and every replica in 0..@cluster.size {
      away.has(replica) or @declined.has(replica) or @filing_of(replica) is not none
    })

  :offering(filings) = @phase else return false
  @patience.has_run_out(filings.size, id => filings[id] is not none or @declined.has(id))
}

// What to send, at first and after each timeout. It goes to every replica, so a sender needn't know
// which one leads.
pub fn Sender.message(self) -> ToReplica {
  claim if @operation.request.reveals_data() { result is :order(_) }
  claim if @phase is :offering(_) { result is :offer(_) }
  claim (result is :offer(update) and update == @operation)
    or (result is :order(operation) and operation == @operation)

  match @phase {
    :offering(_) => :offer(@operation)
    :asking_leader(_) => :order(@operation)
  }
}

// Returns the outcome, if this reply settles it.
pub fn Sender.receive(edit self, reply: ToSender) -> Outcome? {
  // An operation whose answer reveals stored data never takes the quick path.
  claim if result is some(outcome) and outcome.route is :quick(_) {
    not @operation.request.reveals_data() and outcome.answer == :receipt
  }

  // It only counts a filing that it was sent, and only for the replica that made it.
  claim every replica: Int {
    @filing_of(replica) == (old self).filing_of(replica)
      or (reply is :filed(by, filing) and by == replica and @filing_of(replica) == filing)
  }

  // It takes a replica to have declined just if that one has said so.
  claim every replica: ReplicaId {
    @declined.has(replica) == ((old @declined).has(replica) or reply == :declined(replica))
  }

  // An outcome is the leader's own answer, or a receipt that those filings back.
  claim if result is some(outcome) {
    match outcome.route {
      :slow(reason) =>
        reply == :answered(outcome.view, outcome.answer) and @phase == :asking_leader(reason)
      :quick(grounds) => @phase is :offering(filings)
        and is_backed(@cluster, filings, outcome.view, grounds)
        and is_true_of(@cluster, filings, :quick(outcome.view, grounds))
    }
  }

  // No reply changes its path, and it doesn't wait on once it has what it was waiting for.
  claim if old @phase is :offering(_) { @phase is :offering(_) } else { @phase == old @phase }
  claim if reply is :answered(_, _) and @phase is :asking_leader(_) { result is not none }
  claim if reply is :filed(by, filing) and @phase is :offering(filings) {
    @filing_of(by) == filing and every view: View {
      every grounds: Grounds {
        if is_backed(@cluster, filings, view, grounds) { result is not none }
      }
    }
  }

  match reply {
    :filed(replica, filing) => {
      :offering(filings) = edit @phase else return none
      filings[replica] = filing
      :quick(view, grounds) = @cluster.judge(filings) else return none
      Outcome { answer: :receipt, route: :quick(grounds), view }
    }
    :declined(replica) => {
      @declined.add(replica)
      none
    }
    :answered(view, answer) => {
      :asking_leader(reason) = @phase else return none
      Outcome { answer, route: :slow(reason), view }
    }
  }
}

// It's on the same path, or has left the quick one for a reason that's true of its replies.
pub spec fn Sender.only_falls_back_in(self, later: Sender) -> Bool {
  later.phase == @phase
    or (@phase is :offering(filings)
      and later.phase is :asking_leader(:fell_back(shortfall))
      and is_true_of(@cluster, filings, :short(shortfall)))
}

// Gives up on the quick path, if the sender is still on it.
fn Sender.time_out(edit self) {
  claim (old self).only_falls_back_in(self)

  if @phase is :offering(filings) and @cluster.judge(filings) is :short(shortfall) {
    @phase = :asking_leader(:fell_back(shortfall))
  }
}

// The rest of this file is a sender's timing. It offers an update once, and turns to the leader
// when it times out or can go ahead. A question starts there. It then asks until it's answered.
const round_trip_ms = 2 * latency_ms
const quick_timeout_ms = 30
const retry_ms = 60

// The times that it sends one message are numbered from 0.
pub type Round = Size

pub type Alarm = replies_due | time_out | retry(Round)

// Which round of its message to send now, if any, and when to wake it. An alarm rings behind all
// that's already due in its millisecond, and setting one doesn't cancel another.
pub data Plan { send: Round?, wait_ms: Size, alarm: Alarm }

fn ask_leader(round: Round) -> Plan {
  Plan { send: round, wait_ms: retry_ms, alarm: :retry(round + 1) }
}

pub fn Sender.first_plan(self) -> Plan {
  if not @is_offering() { return ask_leader(0) }

  // If every replica is excused, there's no reply to go by. One round trip lets it still be quick.
  if @can_go_ahead() {
    return Plan { send: 0, wait_ms: round_trip_ms, alarm: :replies_due }
  }

  Plan { send: 0, wait_ms: quick_timeout_ms, alarm: :time_out }
}

// After replies that didn't settle it. To go ahead, it times out at the end of this millisecond,
// since other replies in it may still make the update quick. None can once the leader is asked.
pub fn Sender.plan_after_replies(self) -> Plan? {
  if @can_go_ahead() { Plan { send: none, wait_ms: 0, alarm: :time_out } } else { none }
}

pub fn Sender.wake(edit self, alarm: Alarm) -> Plan? {
  claim (old self).only_falls_back_in(self) and identical(@declined, old @declined)

  match alarm {
    :replies_due => @plan_after_replies()
    :time_out => {
      if not @is_offering() { return none }  // It has already gone ahead.
      @time_out()
      ask_leader(0)
    }
    :retry(round) => ask_leader(round)
  }
}

// Whether this round goes to a replica with this lag. A long lag leaves it out of some later ones.
pub fn is_sent_to(round: Round, lag_ms: Size) -> Bool { pacing.is_due(round, lag_ms / retry_ms) }
