// Follows what a replica has back to the earlier turn that it came from.
part of safety

proof fn turn_is_possible(run: Run, id: Int, time: Int) {
  require run.is_possible() and run.has(id, time)
  claim run.is_possible_turn(id, time)
}

proof fn moves_add_up(a: Replica, b: Replica, c: Replica) {
  require a.moves_on_to(b) and b.moves_on_to(c)
  claim a.moves_on_to(c)

  if a.is_active() and c.active_view == a.active_view {
    prove every key: Key {
      a.record(key).grows_into(c.record(key))
        and (not a.leads(a.view) or a.record(key).keeps_turns_in(c.record(key)))
    }
  }
}

proof fn moves_on(run: Run, id: Int, earlier: Int, time: Int) {
  require run.is_possible() and run.has(id, time) and 0 <= earlier <= time
  decreases time - earlier
  claim run.state(id, earlier).moves_on_to(run.state(id, time))

  if earlier < time {
    moves_on(run, id, earlier, time - 1)
    moves_add_up(run.state(id, earlier), run.state(id, time - 1), run.state(id, time))
  }
}

proof fn keeps_its_name(run: Run, id: Int, time: Int) {
  require run.is_possible() and run.has(id, time)
  claim run.state(id, time).id == id and run.state(id, time).cluster == run.cluster

  moves_on(run, id, 0, time)
}

// What a replica hears from another was true of that one when it was sent.
proof fn input_was_true(run: Run, id: Int, time: Int) {
  require run.is_possible() and run.has(id, time) and time > 0

  spec turn = run.turn(id, time)
  claim if turn.input is some(:peer(from, view, message)) {
    run.has(from, turn.cause)
      and turn.cause < time
      and run.state(from, turn.cause).means(view, message)
      and run.state(from, turn.cause).id == from
      and run.state(from, turn.cause).cluster == run.cluster
  }

  if turn.input is some(:peer(from, _, _)) { keeps_its_name(run, from, turn.cause) }
}

// At this time, the replica started a view as its leader.
spec fn Run.takes_over(self, id: Int, time: Int) -> Bool {
  @has(id, time)
    and time > 0
    and @state(id, time).active_view != @state(id, time - 1).active_view
    and @state(id, time).leads(@state(id, time).view)
}

// The report shows its replica at `time`, and that replica did nothing afterwards before `view`.
spec fn Run.reports_at(self, id: Int, time: Int, view: View, report: Report) -> Bool {
  @has(id, time)
    and @has(id, time + 1)
    and @state(id, time).is_shown_by(report)
    and report.active_view < view
    and @state(id, time + 1).view >= view
}

proof fn report_was_true(run: Run, id: Int, time: Int, from: Int, report: Report) {
  require run.is_possible() and run.has(id, time)

  spec leader = run.state(id, time)

  require run.takes_over(id, time) or (leader.leads(leader.view) and not leader.is_active())
  require identical(leader.reports().get(from), some(report))
  decreases time

  claim any made in 0..time { run.reports_at(from, made, leader.view, report) }

  turn_is_possible(run, id, time)
  keeps_its_name(run, id, time)
  spec was = run.state(id, time - 1)
  spec cause = run.turn(id, time).cause
  prove was.gathered_only(run.turn(id, time).input, leader)
  if was.view == leader.view and identical(was.reports().get(from), some(report)) {
    report_was_true(run, id, time - 1, from, report)
  } else if from == id {
    // A leader takes its own report in the step that enters the view.
    prove run.reports_at(from, time - 1, leader.view, report)
  } else {
    input_was_true(run, id, time)
    moves_on(run, from, cause, cause + 1)
    prove run.reports_at(from, cause, leader.view, report)
  }
}

// When the replica `from` made the report that this leader took over with.
spec fn Run.reported_at(self, id: Int, time: Int, from: Int, report: Report) -> Int {
  opaque

  require @is_possible() and @takes_over(id, time)
  require identical(@state(id, time).reports().get(from), some(report))
  claim result < time and @reports_at(from, result, @state(id, time).view, report)

  report_was_true(self, id, time, from, report)
  range_list(0, time).first_where(made => @reports_at(from, made, @state(id, time).view, report))
    else 0
}

proof fn was_sent_before(run: Run, id: Int, time: Int, key: Key, operation: Operation) {
  require run.is_possible() and run.has(id, time)
  require run.state(id, time).record(key).holds(operation)
  decreases time
  claim run.was_sent(operation, time) and operation.request.key() == key

  turn_is_possible(run, id, time)
  keeps_its_name(run, id, time)
  prove time > 0
  spec turn = run.turn(id, time)
  spec was = run.state(id, time - 1)
  if run.takes_over(id, time) {
    spec reports = turn.state.reports()
    prove turn.state.has_recovered()
    prove any record in copies_in(run.cluster, reports, key) { record.holds(operation) }
    prove every from in 0..run.cluster.size {
      if copy_in(reports, from, key).holds(operation) {
        run.was_sent(operation, time) and operation.request.key() == key
      }
    } by {
      if reports.get(from) is some(report) {
        was_sent_before(run, from, run.reported_at(id, time, from, report), key, operation)
      }
    }
  } else if was.record(key).holds(operation) {
    was_sent_before(run, id, time - 1, key, operation)
  } else if turn.input is some(:peer(from, _, _)) {
    input_was_true(run, id, time)
    prove run.state(from, turn.cause).record(key).log.has(operation)
    was_sent_before(run, from, turn.cause, key, operation)
  }
}
