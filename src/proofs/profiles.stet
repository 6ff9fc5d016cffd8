// A profile's cut is its leader's logs at one moment, and a majority followed that leader
// afterwards.
part of safety

// From `first_logged` on, the replica has had the operation, in the one view. Before that it
// hadn't.
proof fn first_logged_is_first(run: Run, id: Int, operation: Operation, time: Int) {
  require run.is_possible() and run.has(id, time)

  spec key = operation.request.key()
  spec view = run.state(id, time).active_view

  require includes(run.state(id, time).record(key).log, operation.id)
  decreases time

  spec first = run.first_logged(id, operation, time)
  claim run.state(id, first).active_view == view
    and includes(run.state(id, first).record(key).log, operation.id)
  claim every then in 0..first {
    run.state(id, then).active_view != view
      or not includes(run.state(id, then).record(key).log, operation.id)
  }

  if first < time {
    first_logged_is_first(run, id, operation, time - 1)
  } else {
    prove every then in 0..time {
      run.state(id, then).active_view != view
        or not includes(run.state(id, then).record(key).log, operation.id)
    } by {
      moves_on(run, id, then, time - 1)
    }
  }
}

// The replica leads the reply's view, and has its operation in the log.
spec fn Run.has_logged(self, reply: Reply, time: Int) -> Bool {
  @has(reply.by, time)
    and @state(reply.by, time).active_view == reply.view
    and includes(@state(reply.by, time).record(reply.key()).log, reply.operation.id)
}

// This holds of any slow answer, whose moment is when the leader logged it.
proof fn answer_was_logged(run: Run, reply: Reply) {
  require run.is_possible() and run.gave(reply)

  spec moment = run.moment_of(reply)
  claim reply.by == run.cluster.leader_of(reply.view)
  claim run.has_logged(reply, moment) and run.has_logged(reply, reply.at)
  claim run.state(reply.by, moment).view == reply.view
    and run.state(reply.by, reply.at).view == reply.view
  claim every then in 0..moment { not run.has_logged(reply, then) }
  claim run.was_sent(reply.operation, moment)

  turn_is_possible(run, reply.by, reply.at)
  keeps_its_name(run, reply.by, reply.at)
  prove every key: Key {
    if includes(run.state(reply.by, reply.at).record(key).log, reply.operation.id) {
      key == reply.key()
    }
  } by {
    known_was_sent(run, reply.by, reply.at, key, reply.operation.id)
  }

  prove run.has_logged(reply, reply.at)
  first_logged_is_first(run, reply.by, reply.operation, reply.at)
  moves_on(run, reply.by, moment, reply.at)
  known_was_sent(run, reply.by, moment, reply.key(), reply.operation.id)
}

proof fn cut_stays(run: Run, id: Int, time: Int, profile: Operation, slot: Slot, name: Text) {
  require run.is_possible() and run.has(id, time)

  spec state = run.state(id, time)
  spec key = Key.profiles(slot.farmer)

  require state.is_active() and state.leads(state.view) and state.covers(slot, name)
  require profile.request.key() == key and state.record(key).log[slot.position].id == profile.id
  decreases time

  claim run.state(id, run.first_logged(id, profile, time))
    .ends_at(slot.farmer, name, state.cut(slot, name))

  turn_is_possible(run, id, time)
  spec was = run.state(id, time - 1)
  if was.active_view == state.active_view {
    prove was.is_active() and was.record(key).log.is_prefix_of(state.record(key).log)
    if slot.position < was.record(key).log.size {
      cut_stays(run, id, time - 1, profile, slot, name)
    } else {
      logs_follow_one_order(run, id, time, key)
      prove not includes(was.record(key).log, profile.id)
    }
  }
}

// What the leader's promise about a field comes to, in terms of the profile's moment.
spec fn Run.was_cut(self, reply: Reply, name: Text) -> Bool {
  require @has(reply.by, reply.at)

  :profile(fields) = reply.answer else return false
  key = reply.field(name)
  if not reply.operation.request.covers(key) { return not fields.has(name) }

  seen = @seen_by(reply, key)
  state = @state(reply.by, reply.at)
  fields.get(name) == value_after(seen)
    and @state(reply.by, @moment_of(reply)).record(key).arrivals.is_empty()
    and seen.is_prefix_of(state.record(key).log)
    and (seen.is_empty() or state.has_committed(key, seen.size))
}

proof fn position_was_cut(run: Run, reply: Reply, key: Key, position: Int, name: Text) {
  require run.is_possible() and run.gave_profile(reply)

  spec state = run.state(reply.by, reply.at)

  require state.can_answer(key, position, reply.operation.id, reply.answer)

  claim run.was_cut(reply, name)

  spec log = state.record(key).log
  was_sent_before(run, reply.by, reply.at, key, log[position])
  prove log[position] == reply.operation and key == :profiles(reply.farmer())
  spec slot = Slot { farmer: reply.farmer(), position }
  if state.covers(slot, name) {
    answer_was_logged(run, reply)
    cut_stays(run, reply.by, reply.at, reply.operation, slot, name)
    moves_on(run, reply.by, run.moment_of(reply), reply.at)
    prove run.seen_by(reply, reply.field(name)).is_prefix_of(state.record(reply.field(name)).log)
  }
}

proof fn profile_was_cut(run: Run, reply: Reply, name: Text) {
  require run.is_possible() and run.gave_profile(reply)
  claim run.was_cut(reply, name)

  turn_is_possible(run, reply.by, reply.at)
  spec state = run.state(reply.by, reply.at)
  prove every key: Key {
    every position in 0..state.record(key).log.size {
      if state.can_answer(key, position, reply.operation.id, reply.answer) {
        run.was_cut(reply, name)
      }
    }
  } by {
    position_was_cut(run, reply, key, position, name)
  }
}

proof fn seen_was_stored(run: Run, reply: Reply, name: Text) {
  require run.is_possible() and run.gave_profile(reply)
  require reply.operation.request.covers(reply.field(name))

  spec seen = run.seen_by(reply, reply.field(name))
  claim seen.is_empty() or run.majority_stored(reply.as_read_of(name), seen)

  answer_was_logged(run, reply)
  profile_was_cut(run, reply, name)
  if not seen.is_empty() { committed_was_stored(run, reply.as_read_of(name), seen.size) }
}

// A replica only logs what the leader of its view has logged.
proof fn leader_logs_first(run: Run, reply: Reply, id: Int, time: Int) {
  require run.is_possible() and run.has(id, time) and reply.by == run.cluster.leader_of(reply.view)
  require run.state(id, time).active_view == reply.view
  require includes(run.state(id, time).record(reply.key()).log, reply.operation.id)
  decreases time

  claim any then in 0..time + 1 { run.has_logged(reply, then) }

  turn_is_possible(run, id, time)
  keeps_its_name(run, id, time)
  spec turn = run.turn(id, time)
  spec was = run.state(id, time - 1)
  if was.active_view == reply.view and includes(was.record(reply.key()).log, reply.operation.id) {
    leader_logs_first(run, reply, id, time - 1)
  } else if id != reply.by {
    input_was_true(run, id, time)
    if was.active_view == reply.view { prove was.logged_only(turn.input, turn.state, reply.key()) }
  }
}

// A majority stored the operation after its moment, so no majority had left its view before then.
proof fn view_was_current(run: Run, reply: Reply, view: View, by: Int) {
  require run.is_possible() and run.gave(reply)
  require by < run.moment_of(reply) and run.majority_reached(view, by)
  claim view <= reply.view

  spec ahead = run.ahead_of(reply.operation, reply.view)
  spec committed = ahead + [reply.operation]
  answer_was_committed(run, reply)
  answer_was_logged(run, reply)
  counts_overlap(
    range_list(0, run.cluster.size),
    id => run.stored(id, reply, committed),
    id => run.had_reached(id, view, by),
  )
  prove every id in 0..run.cluster.size {
    every time in 0..run.turns.size {
      if run.had_reached(id, view, by)
          and run.state(id, time).is_active()
          and run.state(id, time).view == reply.view
          and committed.is_prefix_of(run.state(id, time).record(reply.key()).log) {
        view <= reply.view
      }
    }
  } by {
    prove run.state(id, time).record(reply.key()).log[ahead.size] == reply.operation
    leader_logs_first(run, reply, id, time)
    prove every then in 0..by + 1 { run.state(id, then).view <= run.state(id, time).view } by {
      moves_on(run, id, then, time)
    }
  }
}

// The leader of the acknowledgment's view had the operation by then, and keeps it through the view.
proof fn leader_has_acknowledged(run: Run, done: Acknowledgment, time: Int) {
  spec leader = run.cluster.leader_of(done.view)

  require run.is_possible() and run.acknowledged(done) and run.has(leader, time) and done.at <= time
  require run.state(leader, time).active_view == done.view

  spec record = run.state(leader, time).record(done.key())
  claim includes(record.log, done.operation.id) or record.arrivals.has(done.operation.id)

  if done.evidence is :answered(reply) {
    answer_was_logged(run, reply)
    moves_on(run, leader, reply.at, time)
  }

  if done.evidence is :filed(filings, _) and filings[leader] is some(filing) {
    filer_vouches(run, done, leader)
    if range_list(0, done.at + 1)
          .first_where(then => run.vouches_at(done, leader, then, filing.place))
        is some(then) {
      // What it had then, it still has.
      moves_on(run, leader, then, time)
      spec earlier = run.state(leader, then).record(done.key())
      prove earlier.grows_into(record)
      prove includes(earlier.log, done.operation.id) or earlier.arrivals.has(done.operation.id)
    }
  }
}

proof fn moment_has_acknowledged(run: Run, reply: Reply, done: Acknowledgment) {
  require run.is_possible() and run.gave_profile(reply) and run.acknowledged(done)
  require reply.operation.request.covers(done.key()) and done.at < run.moment_of(reply)
  claim includes(run.seen_by(reply, done.key()), done.operation.id)

  answer_was_logged(run, reply)
  majority_reached_in_time(run, done)
  view_was_current(run, reply, done.view, done.at)
  if done.view < reply.view {
    later_views_honor(run, done, done.operation.id, reply.by, run.moment_of(reply))
  } else if done.key() is :field(_, name) {
    leader_has_acknowledged(run, done, run.moment_of(reply))
    profile_was_cut(run, reply, name)
  }
}

proof fn later_moment_extends(run: Run, reply: Reply, name: Text, next: Reply) {
  spec key = reply.field(name)

  require run.is_possible() and run.gave_profile(reply) and run.gave(next)
  require reply.operation.request.covers(key) and run.moment_of(reply) < run.moment_of(next)

  claim run.seen_by(reply, key).is_prefix_of(run.seen_by(next, key))

  answer_was_logged(run, reply)
  answer_was_logged(run, next)
  majority_moves_first(run, reply.by, run.moment_of(reply), key, run.moment_of(reply))
  view_was_current(run, next, reply.view, run.moment_of(reply))
  if next.view == reply.view {
    moves_on(run, reply.by, run.moment_of(reply), run.moment_of(next))
  } else {
    profiles_stay_true(run, reply, name, next.by, run.moment_of(next))
  }
}

proof fn later_read_extends(run: Run, reply: Reply, name: Text, next: Reply) {
  spec key = reply.field(name)

  require run.is_possible() and run.gave_profile(reply) and run.gave(next)
  require reply.operation.request.covers(key) and next.key() == key
  require not run.was_sent(next.operation, reply.at)

  spec seen = run.seen_by(reply, key)
  claim seen.is_prefix_of(run.ahead_of(next.operation, next.view))

  answer_was_logged(run, next)
  later_moment_extends(run, reply, name, next)
  log_follows_order(run, next.by, run.moment_of(next), key)
  known_was_sent(run, reply.by, run.moment_of(reply), key, next.operation.id)
}
