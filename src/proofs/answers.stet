// An answer rests on a majority, which every later leader's reporters overlap.
part of safety

// The replica was in `view` by time `by`, with at least `size` entries in `key`'s log.
spec fn Run.reached(self, id: Int, view: View, key: Key, size: Int, by: Int) -> Bool {
  any time in 0..by + 1 {
    @has(id, time)
      and @state(id, time).is_active()
      and @state(id, time).view == view
      and size <= @state(id, time).record(key).log.size
  }
}

proof fn confirmed_was_stored(run: Run, leader: Int, time: Int, id: Int, key: Key, size: Int) {
  require run.is_possible() and run.has(leader, time) and run.has(id, time) and id != leader
  require 0 < size <= run.state(leader, time).confirmed(id, key)
  decreases time
  claim run.reached(id, run.state(leader, time).active_view, key, size, time)

  turn_is_possible(run, leader, time)
  keeps_its_name(run, leader, time)
  spec turn = run.turn(leader, time)
  spec was = run.state(leader, time - 1)
  prove was.active_view == turn.state.active_view
  if size <= was.confirmed(id, key) {
    confirmed_was_stored(run, leader, time - 1, id, key, size)
  } else {
    prove was.counted_only(turn.input, turn.state, key)
    input_was_true(run, leader, time)
  }
}

proof fn reached_is_stored(run: Run, id: Int, reply: Reply, operations: [Operation]) {
  require run.is_possible() and run.reached(id, reply.view, reply.key(), operations.size, reply.at)
  require operations.is_prefix_of(run.order(reply.view, reply.key()))
  claim run.stored(id, reply, operations)

  spec key = reply.key()
  prove every time in 0..run.turns.size {
    run.state(id, time)
      .record(key).log
      .is_prefix_of(run.order(run.state(id, time).active_view, key))
  } by {
    log_follows_order(run, id, time, key)
  }
}

proof fn committed_was_stored(run: Run, reply: Reply, size: Int) {
  require run.is_possible() and run.has(reply.by, reply.at)

  spec state = run.state(reply.by, reply.at)
  spec key = reply.key()

  require state.view == reply.view
  require 0 < size <= state.record(key).log.size and state.has_committed(key, size)

  claim run.majority_stored(reply, state.record(key).log[..size])

  keeps_its_name(run, reply.by, reply.at)
  log_follows_order(run, reply.by, reply.at, key)
  spec operations = state.record(key).log[..size]
  prove 2 * range_list(0, run.cluster.size).count(id => state.confirmed(id, key) >= size)
    > run.cluster.size
  prove every id in 0..run.cluster.size {
    if state.confirmed(id, key) >= size { run.stored(id, reply, operations) }
  } by {
    if id != reply.by {
      confirmed_was_stored(run, reply.by, reply.at, id, key, size)
      reached_is_stored(run, id, reply, operations)
    }
  }
}

spec fn Run.has_committed(self, reply: Reply) -> Bool {
  ahead = @ahead_of(reply.operation, reply.view)
  reflects(reply.answer, ahead, reply.operation.request)
    and (ahead + [reply.operation]).is_prefix_of(@order(reply.view, reply.key()))
    and @majority_stored(reply, ahead + [reply.operation])
}

proof fn position_was_committed(run: Run, reply: Reply, key: Key, position: Int) {
  require run.is_possible() and run.gave(reply)

  spec state = run.state(reply.by, reply.at)

  require state.view == reply.view
    and state.can_answer(key, position, reply.operation.id, reply.answer)

  claim run.has_committed(reply)

  spec log = state.record(key).log
  was_sent_before(run, reply.by, reply.at, key, log[position])
  prove log[position] == reply.operation and key == reply.operation.request.key()
  log_follows_order(run, reply.by, reply.at, key)
  order_has_no_repeats(run, reply.view, key)
  prove run.ahead_of(reply.operation, reply.view) == log[..position]
  committed_was_stored(run, reply, position + 1)
}

proof fn answer_was_committed(run: Run, reply: Reply) {
  require run.is_possible() and run.gave(reply)
  claim run.has_committed(reply)

  turn_is_possible(run, reply.by, reply.at)
  spec state = run.state(reply.by, reply.at)
  prove every key: Key {
    every position in 0..state.record(key).log.size {
      if state.can_answer(key, position, reply.operation.id, reply.answer) {
        run.has_committed(reply)
      }
    }
  } by {
    position_was_committed(run, reply, key, position)
  }
}

proof fn reporters_are_counted(reports: Map<ReplicaId, Report>, size: Int) {
  require every from, _ in reports { from < size }
  claim range_list(0, size).count(id => reports.has(id)) >= reports.size

  spec reporters = range_list(0, size).filter(id => reports.has(id))
  prove every entry in reports.entry_list() { reporters.has(entry.key) } by {
    prove range_list(0, size)[entry.key] == entry.key
  }

  pigeonhole(reports.entry_list(), entry => Int(entry.key), reporters)
}

// A replica that was in `view` reports, for any later one, all that it had then.
proof fn report_covers(run: Run, leader: Int, began: Int, id: Int, time: Int, key: Key) {
  require run.is_possible() and run.takes_over(leader, began) and run.has(id, time)

  spec state = run.state(id, time)

  require state.is_active() and state.view < run.state(leader, began).view

  claim if run.state(leader, began).reports().get(id) is some(report) {
    report.active_view > state.view
      or (report.active_view == state.view
        and state.record(key).grows_into(record_in(report.records, key)))
  }

  if run.state(leader, began).reports().get(id) is some(report) {
    spec made = run.reported_at(leader, began, id, report)
    if time > made { moves_on(run, id, made + 1, time) } else { moves_on(run, id, time, made) }
  }
}

// A new leader's log begins with any log that was reported from the latest view.
proof fn recovery_extends(run: Run, leader: Int, began: Int, id: Int, key: Key) {
  require run.is_possible() and run.takes_over(leader, began) and run.has(id, began)

  spec state = run.state(leader, began)
  claim copy_in(state.reports(), id, key).log.is_prefix_of(state.record(key).log)

  recovers_from_one_order(run, leader, began, key)
  spec copies = copies_in(run.cluster, state.reports(), key)
  prove identical(copies[id], copy_in(state.reports(), id, key))
  prove any longest in copies {
    longest.log.is_prefix_of(state.record(key).log) and copies[id].log.size <= longest.log.size
  }
}

proof fn committed_is_kept(run: Run, reply: Reply, operations: [Operation], id: Int, time: Int) {
  spec view = reply.view
  spec key = reply.key()

  require run.is_possible() and run.majority_stored(reply, operations)
  require run.has(id, time) and run.state(id, time).active_view > view
  decreases time

  claim operations.is_prefix_of(run.state(id, time).record(key).log)

  view_has_begun(run, id, time, key)
  spec leader = run.cluster.leader_of(run.state(id, time).active_view)
  spec began = run.began_at(id, time)
  spec reports = run.state(leader, began).reports()
  spec recovered = run.state(leader, began).record(key).log
  recovers_from_one_order(run, leader, began, key)
  if latest_view(reports) > view {
    prove every from, report in reports {
      if report.active_view == latest_view(reports) { operations.is_prefix_of(recovered) }
    } by {
      committed_is_kept(run, reply, operations, from, run.reported_at(leader, began, from, report))
      recovery_extends(run, leader, began, from, key)
    }
  } else {
    reporters_are_counted(reports, run.cluster.size)
    counts_overlap(
      range_list(0, run.cluster.size),
      from => run.stored(from, reply, operations),
      from => reports.has(from),
    )
    prove every from in 0..run.cluster.size {
      every then in 0..run.turns.size {
        if reports.has(from)
            and run.state(from, then).is_active()
            and run.state(from, then).view == view
            and operations.is_prefix_of(run.state(from, then).record(key).log) {
          operations.is_prefix_of(recovered)
        }
      }
    } by {
      report_covers(run, leader, began, from, then, key)
      recovery_extends(run, leader, began, from, key)
    }
  }
}
