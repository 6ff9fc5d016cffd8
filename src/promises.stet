// The terms that a replica's claims are written in.
part of replica

pub spec fn record_in(records: Map<Key, Record>, key: Key) -> Record {
  records.get(key) else Record.empty()
}

pub spec fn Replica.record(self, key: Key) -> Record { record_in(@records, key) }

// It follows or leads its view, and isn't between two.
pub spec fn Replica.is_active(self) -> Bool { @active_view == @view }

pub spec fn Replica.leads(self, view: View) -> Bool { @cluster.leader_of(view) == @id }

// Views only go up. Within one, records only grow. Once a replica has moved on to a later view,
// which it must before it reports for it, it stores nothing more and joins no earlier one.
pub spec fn Replica.moves_on_to(self, later: Replica) -> Bool {
  if later.cluster != @cluster or later.id != @id or later.view < @view { return false }
  if later.active_view != @active_view {
    return later.active_view > @active_view and later.active_view >= @view
  }

  if not @is_active() { return identical(later.records, @records) }

  every key: Key {
    @record(key).grows_into(later.record(key))
      and (not @leads(@view) or @record(key).keeps_turns_in(later.record(key)))
  }
}
