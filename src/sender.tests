import ./helpers { note, notes_answer, question }

const five = Cluster { size: 5 }

fn filed(replica: ReplicaId) -> ToSender { :filed(replica, Filing { view: 0, place: 0 }) }

test "an update has its receipt as soon as a large quorum has filed it" {
  var sender = Sender(five, note(1))
  expect sender.message() == :offer(note(1))
  for replica in [3, 0, 3, 1] { expect sender.receive(filed(replica)) is none }
  expect sender.receive(filed(4))
    == Outcome { answer: :receipt, route: :quick(:same_place(4, 0)), view: 0 }
}

test "an update that times out goes to the leader, and remembers why" {
  var sender = Sender(five, note(1))
  for replica in 0..3 { _ = sender.receive(filed(replica)) }
  sender.time_out()
  expect sender.message() == :order(note(1))
  expect sender.receive(filed(3)) is none
  expect sender.receive(:answered(0, :receipt))?.route == :slow(:fell_back(:too_few(3)))
}

test "a question waits for the leader, whatever else it's told" {
  var sender = Sender(five, question(1))
  expect sender.message() == :order(question(1))
  for replica in 0..5 { expect sender.receive(filed(replica)) is none }
  expect sender.receive(:answered(2, notes_answer([])))
    == Outcome { answer: notes_answer([]), route: :slow(:reveals_data), view: 2 }
}

test "a sender can go ahead once all but the excused have filed its update" {
  var sender = Sender(five, note(1), :until_replies(Set.of([2, 3, 4])))
  for replica in [0, 3, 0] {
    expect sender.receive(filed(replica)) is none and not sender.can_go_ahead()
  }

  expect sender.receive(filed(1)) is none and sender.can_go_ahead()
}

test "an excused replica's reply counts until the sender has turned to the leader" {
  var sender = Sender(five, note(1), :until_replies(Set.of([3, 4])))
  for replica in 0..3 { _ = sender.receive(filed(replica)) }
  var gone_ahead = copy sender
  gone_ahead.time_out()

  expect sender.receive(filed(4))?.route == :quick(:same_place(4, 0))
  expect gone_ahead.receive(filed(4)) is none and not gone_ahead.can_go_ahead()
}

test "a sender doesn't wait for a replica that declined, and doesn't count it either" {
  var sender = Sender(five, note(1), :until_replies(Set.of([4])))
  for replica in 0..3 { _ = sender.receive(filed(replica)) }
  expect not sender.can_go_ahead()
  expect sender.receive(:declined(3)) is none and sender.can_go_ahead()

  sender.time_out()
  expect sender.receive(:answered(0, :receipt))?.route == :slow(:fell_back(:too_few(3)))
}

test "told of no excuse, a sender doesn't go ahead even when every replica has replied" {
  var sender = Sender(five, note(1))
  for replica in 0..5 {
    expect sender.receive(:filed(replica, Filing { view: replica % 2, place: 0 })) is none
  }

  expect not sender.can_go_ahead()
}

test "an update is offered for 30 ms, and then the leader is asked every 60" {
  var sender = Sender(five, note(1))
  asking = Plan { send: 0, wait_ms: 60, alarm: :retry(1) }
  expect sender.first_plan() == Plan { send: 0, wait_ms: 30, alarm: :time_out }
  expect sender.wake(:time_out) == asking and sender.message() == :order(note(1))
  expect sender.wake(:time_out) is none
  expect sender.wake(:retry(1)) == Plan { send: 1, wait_ms: 60, alarm: :retry(2) }
  expect Sender(five, question(1)).first_plan() == asking
}

test "a sender with no one to wait for times out at the end of one round trip" {
  var sender = Sender(five, note(1), :until_replies(Set.of([0, 1, 2, 3, 4])))
  expect sender.first_plan() == Plan { send: 0, wait_ms: 10, alarm: :replies_due }
  expect sender.wake(:replies_due) == Plan { send: none, wait_ms: 0, alarm: :time_out }
}

// Which of the first request and its five retries go to a replica with this lag.
fn rounds_sent(lag_ms: Size) -> List<Int> {
  List.filled_by(6, round => round).filter(round => is_sent_to(round, lag_ms))
}

test rounds_sent {
  0    => [0, 1, 2, 3, 4, 5]
  479  => [0, 1, 2, 3, 4, 5]
  480  => [0, 2, 4]
  1000 => [0, 4]
}
