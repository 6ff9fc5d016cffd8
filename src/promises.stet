// The terms that a replica's claims are written in.
part of replica

pub spec fn record_in(records: Map<Key, Record>, key: Key) -> Record {
  records.get(key) else Record.empty()
}

pub spec fn Replica.record(self, key: Key) -> Record { record_in(@records, key) }

// It follows or leads its view, and isn't between two.
pub spec fn Replica.is_active(self) -> Bool { @active_view == @view }

pub spec fn Replica.leads(self, view: View) -> Bool { @cluster.leader_of(view) == @id }

// All that one step may do, given its input, and the packets that it may send. safety.stet proves
// the cluster's rules from this alone.
pub spec fn Replica.can_become(self, later: Replica, input: ToReplica?, packets: [Packet]) -> Bool {
  @moves_on_to(later)
    and @learned_only(input, later)
    and every packet in packets { later.stands_behind(packet) }
}

spec fn sent_since(was: Outbox, now: Outbox) -> [Packet] {
  now.packets[min(was.packets.size, now.packets.size)..]
}

pub spec fn Replica.is_new(self, cluster: Cluster, id: Int) -> Bool {
  @cluster == cluster and @id == id and @view == 0 and every key: Key {
    identical(@record(key), Record.empty()) and every replica: Int { @confirmed(replica, key) == 0 }
  }
}

// Views only go up. Within one, records only grow. Once a replica has moved on to a later view,
// which it must before it reports for it, it stores nothing more and joins no earlier one.
pub spec fn Replica.moves_on_to(self, later: Replica) -> Bool {
  if later.cluster != @cluster or later.id != @id or later.view < @view { return false }
  if later.active_view != @active_view {
    return later.active_view > @active_view and later.active_view >= @view
  }

  if not @is_active() { return identical(later.records, @records) }

  every key: Key {
    @record(key).grows_into(later.record(key))
      and (not @leads(@view) or @record(key).keeps_turns_in(later.record(key)))
  }
}

// How much of `key`'s log this leader believes that `replica` has.
pub spec fn Replica.confirmed(self, replica: Int, key: Key) -> Int {
  :leading(tenure) = @role else return 0
  tenure.progress.confirmed(replica, key, @record(key).log.size)
}

// This leader believes that a majority has the first `size` entries of `key`'s log.
pub spec fn Replica.has_committed(self, key: Key, size: Int) -> Bool {
  @role is :leading(tenure) and tenure.progress.has_majority(key, @record(key).log.size, size)
}

// The answer is the one that operation `id` gets at this position, which a majority has stored.
pub spec fn Replica.can_answer(self, key: Key, position: Int, id: Id, answer: Answer) -> Bool {
  log = @record(key).log
  0 <= position < log.size
    and log[position].id == id
    and reflects(answer, log[..position], log[position].request)
    and @has_committed(key, position + 1)
    and if key is :profiles(farmer) and answer is :profile(fields) {
      @can_show(Slot { farmer, position }, fields)
    } else {
      true
    }
}

// Whether there's a profile in this slot, and it covers the farmer's field of this name.
pub spec fn Replica.covers(self, slot: Slot, name: Text) -> Bool {
  @record(:profiles(slot.farmer)).log.get(slot.position)?.request is some(:profile(_, named))
    and asks_for(named, name)
}

// How many entries of the field's log this leader would show in the profile.
pub spec fn Replica.cut(self, slot: Slot, name: Text) -> Int {
  :leading(tenure) = @role else return 0
  tenure.cuts.size(slot, name)
}

pub spec fn Replica.shown(self, slot: Slot, name: Text) -> [Operation] {
  log = @record(:field(slot.farmer, name)).log
  log[..min(@cut(slot, name), log.size)]
}

// These are the covered fields as they stood at the profile's cut, and no others. A majority has
// stored each up to there.
pub spec fn Replica.can_show(self, slot: Slot, fields: Fields) -> Bool {
  every name: Text {
    if @covers(slot, name) {
      @can_show_field(slot, name, fields.get(name))
    } else {
      not fields.has(name)
    }
  }
}

pub spec fn Replica.can_show_field(self, slot: Slot, name: Text, value: Text?) -> Bool {
  shown = @shown(slot, name)
  value == value_after(shown)
    and (shown.is_empty() or @has_committed(:field(slot.farmer, name), shown.size))
}

// The field's log has this many entries, and no update is waiting behind them.
pub spec fn Replica.ends_at(self, farmer: Text, name: Text, size: Int) -> Bool {
  record = @record(:field(farmer, name))
  record.log.size == size and record.arrivals.is_empty()
}

spec fn Replica.has_opening_cuts(self) -> Bool {
  every slot: Slot {
    every name: Text { @ends_at(slot.farmer, name, @cut(slot, name)) }
  }
}

pub spec fn Replica.has_filed(self, key: Key, id: Id, place: Place) -> Bool {
  record = @record(key)
  place < record.next_place()
    and (includes(record.log, id) or record.arrivals.get(id)?.place == place)
}

pub spec fn log_in(logs: Map<Key, List<Operation>>, key: Key) -> [Operation] {
  if logs.get(key) is some(log) { log } else { [] }
}

// Whether a message to another replica tells the truth about this one.
pub spec fn Replica.means(self, view: View, message: PeerMessage) -> Bool {
  match message {
    :heartbeat(_) | :alive(_) | :complaint(_) | :agreement(_) | :moved_on => true
    :append(key, position, operations) => view == @view
      and @is_active()
      and @leads(view)
      and position + operations.size == @record(key).log.size
      and operations == @record(key).log[position..]
    :stored(sizes) => view == @view
      and @is_active()
      and every entry in sizes { entry.1 <= @record(entry.0).log.size }
    :report(_, report) => view == @view and not @is_active() and @is_shown_by(report)
    :start(logs) => view == @view
      and @is_active()
      and @leads(view)
      and every key: Key { log_in(logs, key) == @record(key).log }
  }
}

pub spec fn Replica.is_shown_by(self, report: Report) -> Bool {
  report.active_view == @active_view and identical(report.records, @records)
}

// Whether a packet tells the truth about this replica.
pub spec fn Replica.stands_behind(self, packet: Packet) -> Bool {
  match packet {
    :to_sender(id, :filed(by, filing)) => by == @id
      and filing.view == @view
      and @is_active()
      and any key: Key { @has_filed(key, id, filing.place) }
    :to_sender(_, :declined(by)) => by == @id and not @is_active()
    :to_sender(id, :answered(view, answer)) => view == @view and any key: Key {
      any position in 0..@record(key).log.size { @can_answer(key, position, id, answer) }
    }
    :to_replica(_, :peer(from, view, message)) => from == @id and @means(view, message)
    :to_replica(_, _) => false
  }
}

pub spec fn only_adds(was: Outbox, now: Outbox, allows: fn(Packet) -> Bool) -> Bool {
  was.packets.size <= now.packets.size and every at, packet in now.packets {
    if at < was.packets.size { identical(packet, was.packets[at]) } else { allows(packet) }
  }
}

pub spec fn Replica.sent_truly(self, was: Outbox, now: Outbox) -> Bool {
  only_adds(was, now, packet => @stands_behind(packet))
}

// What a leader sends before it has started.
spec fn Replica.only_called_out(self, was: Outbox, now: Outbox) -> Bool {
  only_adds(
    was,
    now,
    packet => packet is :to_replica(_, :peer(from, _, :heartbeat(_))) and from == @id,
  )
}

// Nothing has changed, except for when this leader last repeated itself.
spec fn Replica.only_paces_in(self, later: Replica) -> Bool {
  :leading(was) = @role else return identical(later, self)
  :leading(now) = later.role else return false
  identical(later, Replica { ..self, role: :leading(Tenure { ..was, pacer: now.pacer }) })
}

// Nothing has changed, except for the answers that this leader has worked out.
spec fn Replica.only_remembers_in(self, later: Replica) -> Bool {
  :leading(was) = @role else return identical(later, self)
  :leading(now) = later.role else return false
  role = Role.leading(Tenure { ..was, answers: now.answers })
  identical(later, Replica { ..self, role, scratch: later.scratch })
}

// Nothing has changed, except for those and the profiles that are waiting.
spec fn Replica.only_answers_in(self, later: Replica) -> Bool {
  :leading(was) = @role else return identical(later, self)
  :leading(now) = later.role else return false
  role = Role.leading(Tenure { ..was, answers: now.answers, waits: now.waits })
  identical(later, Replica { ..self, role, scratch: later.scratch })
}

spec fn Replica.keeps_cuts_in(self, later: Replica) -> Bool {
  @role is :leading(was) and later.role is :leading(now) and identical(now.cuts, was.cuts)
}

// Nothing has changed, except that more may be committed.
spec fn Replica.only_commits_in(self, later: Replica) -> Bool {
  :leading(was) = @role else return identical(later, self)
  :leading(now) = later.role else return false
  identical(later, Replica { ..self, role: later.role, scratch: later.scratch })
    and identical(now.cuts, was.cuts)
    and identical(now.pacer, was.pacer)
    and every key: Key {
      every size in 0..=@record(key).log.size {
        if @has_committed(key, size) { later.has_committed(key, size) }
      }
    }
}

// It leads the same view, and believes that no follower has more than it did before.
spec fn Replica.only_orders_in(self, later: Replica) -> Bool {
  later.role is :leading(_) and later.view == @view and every key: Key {
    every replica in 0..@cluster.size {
      replica == @id or later.confirmed(replica, key) <= @confirmed(replica, key)
    }
  }
}

// It has only ordered updates that it had filed for these fields.
spec fn Replica.only_orders_fields_in(self, later: Replica, farmer: Text, named: [Text]) -> Bool {
  @only_orders_in(later) and @keeps_cuts_in(later) and every key: Key {
    if key is :field(owner, name) and owner == farmer and asks_for(named, name) {
      later.record(key).holds_only(@record(key))
    } else {
      identical(later.record(key), @record(key))
    }
  }
}

spec fn is_profile(operation: Operation, farmer: Text, named: [Text]) -> Bool {
  operation.request is :profile(whose, fields) and whose == farmer and fields == named
}

// The reports that it has gathered for its view, or that it started the view from.
pub spec fn Replica.reports(self) -> Map<ReplicaId, Report> {
  if @role is :gathering(reports, _) { reports } else { @started_from }
}

pub spec fn latest_view(reports: Map<ReplicaId, Report>) -> View {
  claim every _, report in reports { report.active_view <= result }
  claim reports.is_empty() or any _, report in reports { report.active_view == result }

  reports.entry_list().map(entry => entry.value.active_view).max() else 0
}

// A replica's copy of a record, which is empty unless it reported from the latest view.
pub spec fn copy_in(reports: Map<ReplicaId, Report>, replica: Int, key: Key) -> Record {
  if reports.get(replica) is some(report) and report.active_view == latest_view(reports) {
    record_in(report.records, key)
  } else {
    Record.empty()
  }
}

pub spec fn copies_in(cluster: Cluster, reports: Map<ReplicaId, Report>, key: Key) -> [Record] {
  range_list(0, cluster.size).map(replica => copy_in(reports, replica, key))
}

// This leader has just rebuilt every record from a majority's reports, and knows of no follower
// that has any of it.
pub spec fn Replica.has_recovered(self) -> Bool {
  2 * @reports().size > @cluster.size
    and every from, _ in @reports() { from < @cluster.size }
    and every key: Key {
      recovery.is_rebuilt(@cluster, copies_in(@cluster, @reports(), key), @record(key).log)
        and @record(key).arrivals.is_empty()
        and every replica in 0..@cluster.size { replica == @id or @confirmed(replica, key) == 0 }
    }
}

// All that changed in a step is owed to its input, which is none for a beat or a restart. A message
// from another replica only counts in the view that it was sent in.
pub spec fn Replica.learned_only(self, input: ToReplica?, later: Replica) -> Bool {
  if not @gathered_only(input, later) { return false }
  if not @cut_only(later) { return false }
  if later.active_view != @active_view { return later.was_started_by(input) }

  every key: Key {
    @stored_only(input, later, key)
      and @logged_only(input, later, key)
      and @counted_only(input, later, key)
  }
}

// A leader cuts all of a profile's fields in the step that it first has the profile in its log,
// whether it was asked or recovered it, and never moves that cut within the view.
pub spec fn Replica.cut_only(self, later: Replica) -> Bool {
  if not later.is_active() or not later.leads(later.view) { return true }

  every slot: Slot {
    every name: Text {
      if later.covers(slot, name) {
        if later.active_view == @active_view
            and slot.position < @record(:profiles(slot.farmer)).log.size {
          later.cut(slot, name) == @cut(slot, name)
        } else {
          later.ends_at(slot.farmer, name, later.cut(slot, name))
        }
      }
    }
  }
}

// What another replica said, if that's the input and it was said in `view`.
pub spec fn said_in(view: View, input: ToReplica?) -> PeerMessage? {
  if input is some(:peer(_, sent_in, message)) and sent_in == view { message } else { none }
}

pub spec fn is_from(replica: Int, input: ToReplica?) -> Bool {
  input is some(:peer(from, _, _)) and from == replica
}

// The operation that a sender sent, if that's the input.
pub spec fn asked_in(input: ToReplica?) -> Operation? {
  match input {
    some(:offer(update)) => update
    some(:order(operation)) => operation
    else => none
  }
}

// A leader's reports are its own, and those that were sent to it for this view.
pub spec fn Replica.gathered_only(self, input: ToReplica?, later: Replica) -> Bool {
  if not later.leads(later.view) { return true }
  if later.view == @view and @is_active() { return true }

  every from, report in later.reports() {
    if later.view == @view and identical(@reports().get(from), some(report)) {
      true
    } else if from == @id {
      later.view > @view and @is_shown_by(report)
    } else {
      is_from(from, input)
        and said_in(later.view, input) is some(:report(_, sent))
        and identical(sent, report)
    }
  }
}

// A leader starts its view by recovering, and a follower by taking that leader's logs.
pub spec fn Replica.was_started_by(self, input: ToReplica?) -> Bool {
  if not @is_active() { return false }
  if @leads(@view) { return @has_recovered() }

  said_in(@view, input) is some(:start(logs)) and every key: Key {
    @record(key).log == log_in(logs, key) and @record(key).arrivals.is_empty()
  }
}

// A record gains nothing but a sender's operation on that record, or what the leader appended.
pub spec fn Replica.stored_only(self, input: ToReplica?, later: Replica, key: Key) -> Bool {
  every operation: Operation {
    if later.record(key).holds(operation) and not @record(key).holds(operation) {
      (asked_in(input) == operation and operation.request.key() == key)
        or (said_in(@active_view, input) is some(:append(to, _, entries))
          and to == key
          and entries.has(operation))
    }
  }
}

// A leader's log only grows when it's asked to order something on that record, or for a profile
// that covers it. A follower's only grows by its leader's entries, at the leader's positions.
pub spec fn Replica.logged_only(self, input: ToReplica?, later: Replica, key: Key) -> Bool {
  was = @record(key).log
  now = later.record(key).log
  if now == was { return true }
  if @leads(@active_view) {
    return input is some(:order(operation))
      and (operation.request.key() == key or operation.request.covers(key))
  }

  said_in(@active_view, input) is some(:append(to, position, entries))
    and to == key
    and position <= was.size <= position + entries.size
    and now == was + entries[was.size - position..]
}

// A leader believes that a follower has no more of a log than that follower has said.
pub spec fn Replica.counted_only(self, input: ToReplica?, later: Replica, key: Key) -> Bool {
  every replica in 0..@cluster.size {
    if replica != @id and later.confirmed(replica, key) > @confirmed(replica, key) {
      is_from(replica, input)
        and said_in(@active_view, input) is some(:stored(sizes))
        and any entry in sizes { entry.0 == key and entry.1 >= later.confirmed(replica, key) }
    }
  }
}

proof fn unreported_record_is_empty(cluster: Cluster, reports: Map<ReplicaId, Report>, key: Key) {
  require every _, report in reports {
    report.active_view < latest_view(reports) or not report.records.has(key)
  }

  claim recovery.is_rebuilt(cluster, copies_in(cluster, reports, key), [])

  spec copies = copies_in(cluster, reports, key)
  prove every at in 0..copies.size { identical(copies[at], Record.empty()) }
  prove copies[0].log.is_empty()
}
