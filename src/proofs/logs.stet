// Every log is a prefix of its view's order, and begins with what that view's leader recovered.
part of safety

proof fn last_led_is_last(run: Run, view: View, end: Int) {
  require end <= run.turns.size

  spec leader = run.cluster.leader_of(view)
  claim every time in 0..end {
    if run.state(leader, time).active_view == view {
      run.last_led(view, end) is some(last) and time <= last
    }
  }

  if end > 0 { last_led_is_last(run, view, end - 1) }
}

proof fn leader_follows_order(run: Run, view: View, time: Int, key: Key) {
  spec leader = run.cluster.leader_of(view)

  require run.is_possible() and run.has(leader, time)
  require run.state(leader, time).active_view == view

  claim run.state(leader, time).record(key).log.is_prefix_of(run.order(view, key))

  last_led_is_last(run, view, run.turns.size)
  if run.last_led(view, run.turns.size) is some(last) { moves_on(run, leader, time, last) }
}

proof fn log_follows_order(run: Run, id: Int, time: Int, key: Key) {
  require run.is_possible() and run.has(id, time)
  decreases time

  spec state = run.state(id, time)
  claim state.record(key).log.is_prefix_of(run.order(state.active_view, key))

  turn_is_possible(run, id, time)
  keeps_its_name(run, id, time)
  spec turn = run.turn(id, time)
  spec view = state.active_view
  if state.leads(view) {
    leader_follows_order(run, view, time, key)
  } else if time > 0 {
    spec was = run.state(id, time - 1)
    log_follows_order(run, id, time - 1, key)
    input_was_true(run, id, time)
    if was.active_view != view {
      if turn.input is some(:peer(from, _, _)) { leader_follows_order(run, view, turn.cause, key) }
    } else if was.record(key).log != state.record(key).log {
      prove was.logged_only(turn.input, state, key)
      if turn.input is some(:peer(from, _, :append(_, position, _))) {
        leader_follows_order(run, view, turn.cause, key)
      }
    }
  }
}

// The view's leader took over for it at this time.
spec fn Run.begins(self, view: View, time: Int) -> Bool {
  leader = @cluster.leader_of(view)
  @takes_over(leader, time) and @state(leader, time).active_view == view
}

// The view began no later than `time`, and the replica has all that it began with.
spec fn Run.builds_on(self, id: Int, time: Int, key: Key, began: Int) -> Bool {
  require @has(id, time)

  state = @state(id, time)
  began <= time
    and @begins(state.active_view, began)
    and @state(@cluster.leader_of(state.active_view), began)
      .record(key).log
      .is_prefix_of(state.record(key).log)
}

// When the view that the replica is in began.
spec fn Run.began_at(self, id: Int, time: Int) -> Int {
  decreases max(time, 0)

  if not @has(id, time) or time == 0 { return 0 }
  if @takes_over(id, time) { return time }

  turn = @turn(id, time)
  if @state(id, time - 1).active_view == turn.state.active_view { return @began_at(id, time - 1) }
  if turn.input is some(:peer(from, _, _)) and turn.cause < time {
    @began_at(from, turn.cause)
  } else {
    0
  }
}

proof fn view_has_begun(run: Run, id: Int, time: Int, key: Key) {
  require run.is_possible() and run.has(id, time) and run.state(id, time).active_view > 0
  decreases time
  claim run.builds_on(id, time, key, run.began_at(id, time))

  turn_is_possible(run, id, time)
  keeps_its_name(run, id, time)
  spec turn = run.turn(id, time)
  if run.state(id, time - 1).active_view == turn.state.active_view {
    view_has_begun(run, id, time - 1, key)
    prove run.state(id, time - 1).record(key).log.is_prefix_of(turn.state.record(key).log)
  } else if not run.takes_over(id, time) and turn.input is some(:peer(from, _, _)) {
    input_was_true(run, id, time)
    view_has_begun(run, from, turn.cause, key)
  }
}

// The leader who takes over at `time` has recovered, from logs of one earlier view.
proof fn recovers_from_one_order(run: Run, id: Int, time: Int, key: Key) {
  require run.is_possible() and run.takes_over(id, time)

  spec state = run.state(id, time)
  spec reports = state.reports()
  claim state.cluster == run.cluster and state.is_active() and state.has_recovered()
  claim latest_view(reports) < state.view
  claim every record in copies_in(run.cluster, reports, key) {
    record.log.is_prefix_of(run.order(latest_view(reports), key))
  }

  keeps_its_name(run, id, time)
  prove every from, report in reports {
    report.active_view < state.view
      and record_in(report.records, key).log.is_prefix_of(run.order(report.active_view, key))
  } by {
    log_follows_order(run, from, run.reported_at(id, time, from, report), key)
  }
}

proof fn order_has_no_repeats(run: Run, view: View, key: Key) {
  require run.is_possible()
  decreases view
  claim has_no_repeats(run.order(view, key))

  spec leader = run.cluster.leader_of(view)
  if run.last_led(view, run.turns.size) is some(last) {
    spec began = if view == 0 { 0 } else { run.began_at(leader, last) }
    if view == 0 {
      turn_is_possible(run, leader, 0)
    } else {
      view_has_begun(run, leader, last, key)
      spec reports = run.state(leader, began).reports()
      recovers_from_one_order(run, leader, began, key)
      order_has_no_repeats(run, latest_view(reports), key)
      prove every record in copies_in(run.cluster, reports, key) { has_no_repeats(record.log) }
    }

    prove has_no_repeats(run.state(leader, began).record(key).log)
    moves_on(run, leader, began, last)
  }
}
