// The messages that replicas and senders exchange. Any of them may be lost, repeated or delayed.
import ./advice { Answer, Id, Key, Operation, Update }
import ./pacing { Beat }
import ./quorum { Filing, ReplicaId, View }
import ./record { Record }

pub type ToReplica =
  | offer(Update)     // the quick path: store this without ordering it
  | order(Operation)  // the slow path, which only the leader acts on
  | peer(from: ReplicaId, view: View, PeerMessage)

// A replica numbers its spells of waiting for the leader. Each ends with a heartbeat, a new view or
// a crash.
pub type Silence = Size

pub type PeerMessage =
  | heartbeat(Beat)
  | alive(Beat)  // a follower's reply to a heartbeat
  | append(key: Key, position: Size, operations: List<Operation>)
  | stored(log_sizes: List<(Key, Size)>)
  | complaint(Silence)    // the leader has gone quiet
  | agreement(Silence)    // the reply to a complaint, from a replica that misses the leader too
  | moved_on              // a majority agreed, and the sender has left the last view
  | report(Beat, Report)  // the reply to a heartbeat, until the view has started
  | start(logs: Map<Key, List<Operation>>)

// All that a replica stores, and the last view in which it stored any of it. Copies of a
// report share the records.
pub data Report { active_view: View, records: Frozen<Map<Key, Record>> }

pub type ToSender =
  | filed(by: ReplicaId, Filing)
  | declined(by: ReplicaId)  // it's between views, and can't file the update
  | answered(view: View, Answer)

// Each operation has its own sender, whose address is the operation's id.
pub type Packet = to_replica(ReplicaId, ToReplica) | to_sender(Id, ToSender)

// A replica's account of what it decided, for the timeline. No rule depends on one.
pub type Decision =
  | ordered(key: Key, cause: Id, batch: List<Id>)
  | took_over(view: View, reporters: List<ReplicaId>)
  | rebuilt(key: Key, lists: List<(ReplicaId, List<Id>)>, order: List<Id>)

// All that a replica does to the world in one step.
pub data Outbox { packets: List<Packet> = [], decisions: List<Decision> = [] }
