// How many replicas each step needs, and when their replies add up to a quick receipt.

pub type ReplicaCount = Int where 1 <= it <= 255
pub type ReplicaId = Size

// Views are numbered from 0, and the replicas take turns to lead them.
pub type View = Size

// Where an update stands in one replica's list: the number of operations on its record that the
// replica knew of when it arrived.
pub type Place = Size

pub data Cluster { size: ReplicaCount }

pub fn Cluster.leader_of(self, view: View) -> ReplicaId { view % @size }

// Enough replicas to commit an operation, or to replace the leader.
pub fn Cluster.majority(self) -> Size {
  claim 2 * (result - 1) <= @size < 2 * result

  @size / 2 + 1
}

// How many replicas a quick receipt can do without.
pub fn Cluster.spare(self) -> Size {
  // However a majority is chosen, most of it took part in any quick receipt.
  claim 2 * result < @majority()

  // That wouldn't be so if it could do without one more.
  claim 2 * (result + 1) >= @majority()

  (@majority() - 1) / 2
}

pub fn Cluster.large_quorum(self) -> Size { @size - @spare() }

// A replica's word that it has stored an update.
pub data Filing { view: View, place: Place }

// Why an update's filings are enough for a quick receipt.
pub type Grounds =
  | same_place(count: Size, place: Place)  // a large quorum, with the leader, agrees on its place
  | every_replica                          // the places differ, but no list lacks it

// Why they aren't.
pub type Shortfall = too_few(count: Size) | leader_silent | views_differ | places_differ

pub type Verdict = quick(view: View, Grounds) | short(Shortfall)

// What a quick receipt in `view` rests on.
pub spec fn is_backed(cluster: Cluster, filings: [Filing?], view: View, grounds: Grounds) -> Bool {
  match grounds {
    :same_place(_, place) => filings[cluster.leader_of(view)] == Filing { view, place }
      and filings.count(filing => filing == Filing { view, place }) >= cluster.large_quorum()
    :every_replica => every filing in filings { filing?.view == view }
  }
}

// Whether the reason that the timeline gives for a verdict is a fact about the replies.
pub spec fn is_true_of(cluster: Cluster, filings: [Filing?], verdict: Verdict) -> Bool {
  replied = filings.count(reply => reply is not none)
  match verdict {
    :quick(view, :same_place(count, place)) =>
      count == filings.count(reply => reply == Filing { view, place })
    :quick(_, :every_replica) => replied == cluster.size and have_two(filings, each => each.place)
    :short(:too_few(count)) => count == replied and count < cluster.large_quorum()
    :short(:leader_silent) => every reply in filings {
      if reply is some(filing) { filings[cluster.leader_of(filing.view)] is none }
    }
    :short(:views_differ) => have_two(filings, each => each.view)
    :short(:places_differ) => replied < cluster.size and have_two(filings, each => each.place)
  }
}

// Whether two of the replies differ in this respect.
spec fn have_two(filings: [Filing?], respect: fn(Filing) -> Int) -> Bool {
  any a in filings {
    any b in filings {
      a is some(one) and b is some(other) and respect(one) != respect(other)
    }
  }
}

// `filings` has an entry for each replica, which is none until it has replied.
//
// The leader has to be among them, since it answers questions from its own list.
//
// A large quorum that disagrees on the place isn't enough. Of five replicas, the three that survive
// can hold `a b c`, `b c a` and `c a b`. If any four would do, a's receipt might have come before b
// was sent, or b's before c, or c's before a, and no recovered order is safe for all three.
pub fn Cluster.judge(self, filings: [Filing?]) -> Verdict {
  require filings.size == @size
  claim if result is :quick(view, grounds) { is_backed(self, filings, view, grounds) }
  claim is_true_of(self, filings, result)

  // No update is sent the slow way once it has earned a quick receipt.
  claim every view: View {
    every grounds: Grounds {
      if is_backed(self, filings, view, grounds) { result is :quick(_, _) }
    }
  }

  for replica, reply in filings {
    filing = reply else continue
    if @leader_of(filing.view) != replica { continue }

    agreeing = filings.count(other => other == filing)
    if agreeing >= @large_quorum() {
      return :quick(filing.view, :same_place(agreeing, filing.place))
    }

    if filings.all(other => other?.view == filing.view) {
      return :quick(filing.view, :every_replica)
    }
  }

  :short(@shortfall(filings))
}

// Says why filings that haven't earned a quick receipt fall short.
fn Cluster.shortfall(self, filings: [Filing?]) -> Shortfall {
  views = filings.filter_map(reply => reply?.view)
  if views.size < @large_quorum() { return :too_few(views.size) }
  if views.any(view => view != views[0]) { return :views_differ }
  if filings[@leader_of(views[0])] is none { :leader_silent } else { :places_differ }
}
