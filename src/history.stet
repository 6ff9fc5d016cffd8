// What happened in a simulated run.
import ./advice { Id, Operation }
import ./audit { Violation }
import ./protocol { Decision }
import ./quorum { ReplicaId }
import ./scenario { Action }
import ./sender { Outcome }

pub type Event =
  | sent(Id)
  | finished(Id)
  | performed(Action)  // a step that isn't an operation: a fault, a repair or an excuse
  | decided(ReplicaId, Decision)

pub data Entry { at: Int, event: Event }

// A position in the timeline. Unlike a time, it also orders what happens in the same millisecond.
pub type Instant = Size

pub data Finish { at: Instant, outcome: Outcome }
pub data Call { operation: Operation, sent: Instant, finish: Finish? = none }

pub data History {
  timeline: List<Entry> = [],
  calls: Map<Id, Call> = Map(),  // numbered from 1, in the order that they were sent
  unordered: List<Id> = [],      // what the last leader's arrival lists held at the end
  ended_at: Int = 0,             // in milliseconds
  violations: List<Violation> = [],
}
