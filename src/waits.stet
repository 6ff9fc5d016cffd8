// The profiles that a leader can't answer yet, filed under the log entries that they're waiting
// for. So a reply from a follower costs the same however many profiles wait, and on however many
// fields.
import ./advice { Key }
import ./cuts { Slot }

// A majority has to store this many entries of this record's log.
pub data Need { key: Key, size: Size }

pub type Waits {
  waiting_for: Map<Need, List<Slot>> = Map(),
  unmet: Map<Slot, Size> = Map(),  // how many needs each has left
}

pub fn Waits.new() -> Waits { Waits {} }

pub fn Waits.has(self, slot: Slot) -> Bool { @unmet.has(slot) }

pub fn Waits.add(edit self, slot: Slot, needs: [Need]) {
  for need in needs {
    @waiting_for.get_or_insert(need, []).push(slot)
    @unmet.get_or_insert(slot, 0) += 1
  }
}

// Notes that a majority now has `stored` entries of `key`'s log, where it had `was_stored`. Returns
// the profiles that were waiting for nothing else.
pub fn Waits.release(edit self, key: Key, was_stored: Size, stored: Size) -> List<Slot> {
  if @unmet.is_empty() { return [] }

  var ready = List<Slot>()
  for size in was_stored + 1..=stored {
    slots = @waiting_for.swap_remove(Need { key, size }) else continue
    for slot in slots {
      @unmet[slot] -= 1
      if @unmet[slot] == 0 {
        @unmet.swap_remove(slot)
        ready.push(slot)
      }
    }
  }

  ready
}
