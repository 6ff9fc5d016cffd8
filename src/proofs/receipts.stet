// An acknowledged operation is ahead of later ones at its leader, and recovery keeps it there.
part of safety

spec fn Acknowledgment.key(self) -> Key { @operation.request.key() }

// The log has the acknowledged operation, and has it ahead of `later` if that was sent afterwards.
spec fn Run.honors(self, done: Acknowledgment, later: Id, log: [Operation]) -> Bool {
  includes(log, done.operation.id)
    and (not @is_sent_after(later, done) or precedes(log, done.operation.id, later))
}

proof fn prefix_keeps_order(start: [Operation], log: [Operation], first: Id, second: Id) {
  require start.is_prefix_of(log)
  claim if precedes(log, first, second) { precedes(start, first, second) }
  claim if includes(start, first) { includes(log, first) }
  claim if includes(start, first) and precedes(start, first, second) {
    precedes(log, first, second)
  }
}

// A record only knows of an id if it's been sent, and is an operation on that record.
proof fn known_was_sent(run: Run, id: Int, time: Int, key: Key, known: Id) {
  require run.is_possible() and run.has(id, time)

  spec record = run.state(id, time).record(key)
  claim if includes(record.log, known) or record.arrivals.has(known) {
    run.calls.get(known) is some(call) and call.sent_at <= time and call.request.key() == key
  }

  if record.arrivals.get(known) is some(arrival) {
    was_sent_before(run, id, time, key, arrival.update)
  }

  if record.position(known) is some(position) {
    was_sent_before(run, id, time, key, record.log[position])
  }
}

// The replica was in the acknowledgment's view in time, and had the operation there.
spec fn Run.vouches_at(self, done: Acknowledgment, id: Int, time: Int, place: Place) -> Bool {
  @has(id, time)
    and time <= done.at
    and @state(id, time).is_active()
    and @state(id, time).view == done.view
    and @state(id, time).has_filed(done.key(), done.operation.id, place)
}

proof fn filing_was_true(run: Run, done: Acknowledgment, id: Int, time: Int, filing: Filing) {
  require run.is_possible() and run.calls.get(done.operation.id)?.request == done.operation.request
  require time <= done.at
    and filing.view == done.view
    and run.sent_filing(id, time, done.operation.id, filing)
  claim run.vouches_at(done, id, time, filing.place)

  prove every key: Key {
    if run.state(id, time).has_filed(key, done.operation.id, filing.place) { key == done.key() }
  } by {
    known_was_sent(run, id, time, key, done.operation.id)
  }
}

proof fn filer_vouches(run: Run, done: Acknowledgment, id: Int) {
  require run.is_possible() and run.acknowledged(done)
  claim if done.evidence is :filed(filings, _)
      and filings.get(id) is some(some(filing))
      and filing.view == done.view {
    any time in 0..done.at + 1 { run.vouches_at(done, id, time, filing.place) }
  }

  if done.evidence is :filed(filings, _)
      and filings.get(id) is some(some(filing))
      and filing.view == done.view {
    prove every time in 0..done.at + 1 {
      if run.sent_filing(id, time, done.operation.id, filing) {
        run.vouches_at(done, id, time, filing.place)
      }
    } by {
      filing_was_true(run, done, id, time, filing)
    }
  }
}

// Once the view's leader has the operation, whatever is sent later goes behind it.
proof fn leader_keeps_ahead(run: Run, done: Acknowledgment, later: Id, time: Int) {
  spec leader = run.cluster.leader_of(done.view)

  require run.is_possible()
    and run.is_sent_after(later, done)
    and run.has(leader, time)
    and time <= done.at

  spec state = run.state(leader, time)

  require state.is_active() and state.view == done.view
  require includes(state.record(done.key()).log, done.operation.id)
    or state.record(done.key()).arrivals.has(done.operation.id)

  claim precedes(run.order(done.view, done.key()), done.operation.id, later)

  known_was_sent(run, leader, time, done.key(), later)
  prove state.record(done.key()).has_ahead(done.operation.id, later)
  keeps_its_name(run, leader, time)
  last_led_is_last(run, done.view, run.turns.size)
  if run.last_led(done.view, run.turns.size) is some(last) { moves_on(run, leader, time, last) }
}

proof fn order_honors(run: Run, done: Acknowledgment, later: Id) {
  require run.is_possible() and run.acknowledged(done) and run.is_sent_after(later, done)
  claim precedes(run.order(done.view, done.key()), done.operation.id, later)

  spec leader = run.cluster.leader_of(done.view)
  if done.evidence is :answered(reply) {
    turn_is_possible(run, reply.by, reply.at)
    keeps_its_name(run, reply.by, reply.at)
    prove reply.by == leader
    prove every key: Key {
      if includes(run.state(leader, reply.at).record(key).log, done.operation.id) {
        key == done.key()
      }
    } by {
      known_was_sent(run, leader, reply.at, key, done.operation.id)
    }

    leader_keeps_ahead(run, done, later, reply.at)
  }

  // A quick receipt always has the leader's own filing.
  if done.evidence is :filed(filings, _) {
    filer_vouches(run, done, leader)
    prove every time in 0..done.at + 1 {
      if filings[leader] is some(filing) and run.vouches_at(done, leader, time, filing.place) {
        precedes(run.order(done.view, done.key()), done.operation.id, later)
      }
    } by {
      leader_keeps_ahead(run, done, later, time)
    }
  }
}

proof fn own_view_honors(run: Run, done: Acknowledgment, later: Id, id: Int, time: Int) {
  require run.is_possible() and run.acknowledged(done)
  require run.has(id, time) and run.state(id, time).active_view == done.view

  spec log = run.state(id, time).record(done.key()).log
  claim if run.is_sent_after(later, done) { precedes(log, done.operation.id, later) }

  if run.is_sent_after(later, done) {
    order_honors(run, done, later)
    log_follows_order(run, id, time, done.key())
  }
}

spec fn Run.witness(
  self,
  done: Acknowledgment,
  filings: [Filing?],
  reports: Map<ReplicaId, Report>,
  id: Int,
) -> Witness {
  Witness {
    filing: if filings.get(id) is some(reply) { reply } else { none },
    has_reported: reports.has(id),
    copy_of_record: copy_in(reports, id, done.key()),
  }
}

// What `quick_receipt_is_honored` asks of each replica's report.
proof fn report_is_faithful(
  run: Run,
  done: Acknowledgment,
  filings: [Filing?],
  later: Id,
  leader: Int,
  began: Int,
  id: Int,
) {
  require run.is_possible()
    and run.acknowledged(done)
    and run.takes_over(leader, began)
    and run.has(id, began)
  require done.evidence is :filed(given, _) and given == filings

  spec reports = run.state(leader, began).reports()

  require latest_view(reports) <= done.view < run.state(leader, began).view

  spec witness = run.witness(done, filings, reports, id)
  claim is_faithful(witness, done.view, done.operation.id)
  claim if run.is_sent_after(later, done) and not includes(witness.copy_of_record.log, later) {
    came_later(witness, done.view, later)
  }

  claim if reports.has(id) and filings[id]?.view == done.view { latest_view(reports) == done.view }

  if filings[id] is some(filing) and filing.view == done.view and reports.has(id) {
    filer_vouches(run, done, id)
    if range_list(0, done.at + 1).first_where(time => run.vouches_at(done, id, time, filing.place))
        is some(time) {
      report_covers(run, leader, began, id, time, done.key())
      known_was_sent(run, id, time, done.key(), later)
      prove run.state(id, time).record(done.key()).grows_into(witness.copy_of_record)
    }
  }
}

proof fn filers_are_a_majority(cluster: Cluster, filings: [Filing?], view: View, grounds: Grounds) {
  require filings.size == cluster.size and is_backed(cluster, filings, view, grounds)
  claim 2 * range_list(0, cluster.size).count(id => filings[id]?.view == view) > cluster.size

  prove 2 * filings.count(reply => reply?.view == view) > cluster.size
}

// The first recovery after a quick receipt, whose reports are from no later view than that one.
proof fn recovery_honors_filings(
  run: Run,
  done: Acknowledgment,
  filings: [Filing?],
  grounds: Grounds,
  later: Id,
  leader: Int,
  began: Int,
) {
  require run.is_possible() and run.acknowledged(done) and run.takes_over(leader, began)
  require done.evidence is :filed(given, reason) and given == filings and reason == grounds

  spec reports = run.state(leader, began).reports()
  spec recovered = run.state(leader, began).record(done.key()).log

  require latest_view(reports) <= done.view < run.state(leader, began).view

  claim run.honors(done, later, recovered)

  spec ids = range_list(0, run.cluster.size)
  spec witnesses = ids.map(id => run.witness(done, filings, reports, id))
  spec copies = copies_in(run.cluster, reports, done.key())
  spec order = run.order(done.view, done.key())
  recovers_from_one_order(run, leader, began, done.key())
  reporters_are_counted(reports, run.cluster.size)
  prove every id in 0..run.cluster.size {
    is_faithful(witnesses[id], done.view, done.operation.id)
      and (not run.is_sent_after(later, done)
        or includes(copies[id].log, later)
        or came_later(witnesses[id], done.view, later))
      and (not reports.has(id)
        or filings[id]?.view != done.view
        or latest_view(reports) == done.view)
  } by {
    report_is_faithful(run, done, filings, later, leader, began, id)
  }

  filers_are_a_majority(run.cluster, filings, done.view, grounds)
  counts_overlap(ids, id => filings[id]?.view == done.view, id => reports.has(id))
  prove latest_view(reports) == done.view
  if run.is_sent_after(later, done) { order_honors(run, done, later) }

  if ids.first_where(id => includes(copies[id].log, done.operation.id)) is some(id) {
    recovery_extends(run, leader, began, id, done.key())
    prefix_keeps_order(copies[id].log, order, done.operation.id, later)
    prefix_keeps_order(copies[id].log, recovered, done.operation.id, later)
  } else {
    prove every record in copies { not includes(record.log, done.operation.id) }
    if run.is_sent_after(later, done) {
      prove every record in copies { not includes(record.log, later) } by {
        prefix_keeps_order(record.log, order, done.operation.id, later)
      }
    }

    prove identical(copies_from(witnesses), copies)
    prove witnesses.map(witness => witness.filing) == filings
    prove witnesses.count(witness => witness.has_reported) == ids.count(id => reports.has(id))
    quick_receipt_is_honored(
      run.cluster, witnesses, done.view, grounds, done.operation.id, later, recovered,
    )
  }
}

proof fn later_views_honor(run: Run, done: Acknowledgment, later: Id, id: Int, time: Int) {
  require run.is_possible() and run.acknowledged(done)
  require run.has(id, time) and run.state(id, time).active_view > done.view
  decreases time

  spec log = run.state(id, time).record(done.key()).log
  claim run.honors(done, later, log)

  if done.evidence is :answered(reply) {
    spec committed = run.ahead_of(done.operation, done.view) + [done.operation]
    answer_was_committed(run, reply)
    committed_is_kept(run, reply, committed, id, time)
    if run.is_sent_after(later, done) { order_honors(run, done, later) }
  }

  if done.evidence is :filed(filings, grounds) {
    view_has_begun(run, id, time, done.key())
    spec leader = run.cluster.leader_of(run.state(id, time).active_view)
    spec began = run.began_at(id, time)
    spec reports = run.state(leader, began).reports()
    spec recovered = run.state(leader, began).record(done.key()).log
    if latest_view(reports) > done.view {
      prove every from, report in reports {
        if report.active_view == latest_view(reports) { run.honors(done, later, recovered) }
      } by {
        later_views_honor(run, done, later, from, run.reported_at(leader, began, from, report))
        recovery_extends(run, leader, began, from, done.key())
        prefix_keeps_order(
          copy_in(reports, from, done.key()).log,
          recovered,
          done.operation.id,
          later,
        )
      }
    } else {
      recovery_honors_filings(run, done, filings, grounds, later, leader, began)
    }

    prefix_keeps_order(recovered, log, done.operation.id, later)
  }
}

// The replica had reached `view` by `time`.
spec fn Run.had_reached(self, id: Int, view: View, time: Int) -> Bool {
  any then in 0..time + 1 { @has(id, then) and @state(id, then).view >= view }
}

spec fn Run.majority_reached(self, view: View, time: Int) -> Bool {
  2 * range_list(0, @cluster.size).count(id => @had_reached(id, view, time)) > @cluster.size
}

// No view begins until a majority has left the earlier ones.
proof fn majority_moves_first(run: Run, id: Int, time: Int, key: Key, by: Int) {
  require run.is_possible() and run.has(id, time) and time <= by

  spec view = run.state(id, time).active_view
  claim run.majority_reached(view, by)

  if view == 0 {
    prove every from in 0..run.cluster.size {
      run.has(from, 0) and run.state(from, 0).view >= 0 and run.had_reached(from, view, by)
    }
  } else {
    view_has_begun(run, id, time, key)
    spec leader = run.cluster.leader_of(view)
    spec began = run.began_at(id, time)
    spec reports = run.state(leader, began).reports()
    recovers_from_one_order(run, leader, began, key)
    reporters_are_counted(reports, run.cluster.size)
    prove every from, report in reports { run.had_reached(from, view, by) } by {
      prove run.state(from, run.reported_at(leader, began, from, report) + 1).view >= view
    }
  }
}

proof fn majority_reached_in_time(run: Run, done: Acknowledgment) {
  require run.is_possible() and run.acknowledged(done)
  claim run.majority_reached(done.view, done.at)

  if done.evidence is :answered(reply) {
    turn_is_possible(run, reply.by, reply.at)
    majority_moves_first(run, reply.by, reply.at, done.key(), done.at)
  }

  spec leader = run.cluster.leader_of(done.view)
  if done.evidence is :filed(filings, _) and filings[leader] is some(filing) {
    filer_vouches(run, done, leader)
    if range_list(0, done.at + 1)
          .first_where(time => run.vouches_at(done, leader, time, filing.place))
        is some(time) {
      majority_moves_first(run, leader, time, done.key(), done.at)
    }
  }
}

// One of the majority that stores `later` had already reached the acknowledgment's view, so a
// leader that has been replaced can't commit it.
proof fn committed_follows(run: Run, done: Acknowledgment, ahead: [Operation], reply: Reply) {
  spec later = reply.operation

  require run.is_possible() and run.acknowledged(done) and run.is_sent_after(later.id, done)
  require reply.key() == done.key() and run.majority_stored(reply, ahead + [later])

  claim includes(ahead, done.operation.id)

  majority_reached_in_time(run, done)
  counts_overlap(
    range_list(0, run.cluster.size),
    id => run.stored(id, reply, ahead + [later]),
    id => run.had_reached(id, done.view, done.at),
  )
  prove every id in 0..run.cluster.size {
    every time in 0..run.turns.size {
      if run.had_reached(id, done.view, done.at)
          and run.state(id, time).is_active()
          and (ahead + [later]).is_prefix_of(run.state(id, time).record(done.key()).log) {
        includes(ahead, done.operation.id)
      }
    }
  } by {
    spec log = run.state(id, time).record(done.key()).log
    prove log[ahead.size] == later and log[..ahead.size] == ahead
    known_was_sent(run, id, time, done.key(), later.id)
    prove every then in 0..done.at + 1 { run.state(id, then).view <= run.state(id, time).view } by {
      moves_on(run, id, then, time)
    }

    acknowledgments_are_honored(run, done, later.id, id, time)
  }
}
