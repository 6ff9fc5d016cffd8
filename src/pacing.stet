// How often something that may have been lost is sent again. Over a slow link, the last copy is
// usually still on its way, so copies that were sent at a steady rate would pile up.
import ./quorum { ReplicaId }

// A leader numbers the beats of its view.
pub type Beat = Size

// With more, a loss is made good sooner, and more copies are on their way at once.
const repeats_per_delay = 4

// How many ticks of a timer should part two copies, on a link that delays them by this many.
fn spacing(delay: Size) -> Size { delay / repeats_per_delay }

// Whether to send a copy at this tick of a steady timer, which sends at most one at each. The first
// copy goes at tick 0.
pub fn is_due(tick: Size, delay: Size) -> Bool { tick % max(spacing(delay), 1) == 0 }

// When a leader last sent each follower what it was missing.
pub type Pacer { pub readonly beat: Beat = 0, repeated_at: Map<ReplicaId, Beat> = Map() }

pub fn Pacer.new() -> Pacer { Pacer {} }

pub fn Pacer.tick(edit self) { @beat += 1 }

// Whether it's time to do so again, for a follower whose reply to beat `answered` has just come. If
// it is, the leader is taken to do so.
pub fn Pacer.try_repeat(edit self, follower: ReplicaId, answered: Beat) -> Bool {
  round_trip = @beat - answered
  if @repeated_at.get(follower) is some(last) and @beat - last < spacing(round_trip) {
    return false
  }

  @repeated_at[follower] = @beat
  true
}
