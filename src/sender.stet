// The rules that the sender of one operation follows, until it has an answer.
import ./advice { Answer, Operation }
import ./protocol { ToReplica, ToSender }
import ./quorum { Cluster, Filing, Grounds, Shortfall, View }

// Which way an operation went, and why.
pub type Route = quick(Grounds) | slow(SlowReason)
pub type SlowReason = reveals_data | fell_back(Shortfall)

pub data Outcome { answer: Answer, route: Route, view: View }

type Phase = offering(filings: List<Filing?>) | asking_leader(SlowReason)

pub type Sender { cluster: Cluster, pub readonly operation: Operation, phase: Phase }
  claim if @phase is :offering(_) { not @operation.request.reveals_data() }

pub fn Sender.new(cluster: Cluster, take operation: Operation) -> Sender {
  phase: Phase = if operation.request.reveals_data() {
    :asking_leader(:reveals_data)
  } else {
    :offering(List.filled_by(cluster.size, _ => none))
  }

  Sender { cluster, operation, phase }
}

// What to send, at first and after each timeout. It goes to every replica, so a sender needn't know
// which one leads.
pub fn Sender.message(self) -> ToReplica {
  claim if @operation.request.reveals_data() { result is :order(_) }

  match @phase {
    :offering(_) => :offer(@operation)
    :asking_leader(_) => :order(@operation)
  }
}

// Returns the outcome, if this reply settles it.
pub fn Sender.receive(edit self, reply: ToSender) -> Outcome? {
  // An operation whose answer reveals stored data never takes the quick path.
  claim if result is some(outcome) and outcome.route is :quick(_) {
    not @operation.request.reveals_data() and outcome.answer == :receipt
  }

  claim @operation == old @operation

  match reply {
    :filed(replica, filing) => {
      :offering(filings) = edit @phase else return none
      filings[replica] = filing
      :quick(view, grounds) = @cluster.judge(filings) else return none
      Outcome { answer: :receipt, route: :quick(grounds), view }
    }
    :answered(view, answer) => {
      :asking_leader(reason) = @phase else return none
      Outcome { answer, route: :slow(reason), view }
    }
  }
}

// Gives up on the quick path, if the sender is still on it.
pub fn Sender.time_out(edit self) {
  if @phase is :offering(filings) and @cluster.judge(filings) is :short(shortfall) {
    @phase = :asking_leader(:fell_back(shortfall))
  }
}
