// Replacing the leader. A majority agrees that it's gone, the next replica in turn gathers a
// majority's reports and rebuilds every record from them, and the others take its logs in place of
// their own.
part of replica

const beats_before_complaint = 4

// In a silence that's longer than this, the replicas complain in turn, so many at each beat.
const beats_before_turns = 50
const complaints_per_beat = 5

// A crash ends the silence that it was counting, and a leader's role: it has lost track of its
// followers, so it stands down. Any other role holds only what follows from its disk, and is kept.
pub fn Replica.restart(edit self, edit out: Outbox) {
  claim (old self).can_become(self, none, sent_since(old out, out))
  claim @sent_truly(old out, out)

  // A leader calls for the next view, even if it was still gathering reports.
  claim if (old self).leads(old @view) { @view == old @view + 1 } else { @view == old @view }

  @trust_leader()
  if @cluster.leader_of(@view) == @id { @enter_view(@view + 1, edit out) }
}

fn Replica.trust_leader(edit self) {
  @quiet_beats = 0
  @silence += 1
  @agreeing.clear()
}

fn Replica.answer_heartbeat(edit self, leader: ReplicaId, beat: Beat, edit out: Outbox) {
  @trust_leader()
  if @role is :joining(_) {
    report = @report()
    @role = :joining(report)
    @send(leader, :report(beat, report), edit out)
  } else {
    @send(leader, :alive(beat), edit out)
  }
}

// Nothing that it stores can change between views, so one copy serves until it starts another.
fn Replica.report(self) -> Report {
  @last_report() else Report { active_view: @active_view, records: Frozen.of(@records) }
}

fn Replica.last_report(self) -> Report? {
  match @role {
    :joining(report) => report
    :gathering(reports, _) => reports.get(@id)
    :following | :leading(_) => none
  }
}

fn Replica.misses_leader(self) -> Bool { @quiet_beats >= beats_before_complaint }

fn Replica.wait_for_leader(edit self, edit out: Outbox) {
  @quiet_beats += 1
  if @misses_leader() and @has_turn_to_complain() { @broadcast(:complaint(@silence), edit out) }
}

// A complaint goes to everyone. If all made one at each beat, an outage would cost the square of
// the cluster's size, and one that gets a majority is enough.
fn Replica.has_turn_to_complain(self) -> Bool {
  turns = Int(@cluster.size).ceil_div(complaints_per_beat)
  @quiet_beats <= beats_before_turns or (@quiet_beats + @id) % turns == 0
}

// It takes a majority to move on, so that one replica that's cut off can't unseat a working leader.
//
// The others' own complaints don't count, and nor do replies from an earlier silence. On a slow
// network those are still arriving when a new leader is first heard, and would unseat each in turn.
// A reply takes a round trip, so the slower the network, the longer a leader has to be heard.
fn Replica.count_agreement(edit self, from: ReplicaId, silence: Silence, edit out: Outbox) {
  if silence != @silence { return }

  @agreeing.add(from)
  if @agreeing.size + 1 < @cluster.majority() { return }

  // It no longer answers complaints about the old view, so the others might not get their majority.
  @enter_view(@view + 1, edit out)
  @broadcast(:moved_on, edit out)
}

// Ends its role in the last view. From here on, it stores nothing for an earlier one.
fn Replica.enter_view(edit self, view: View, edit out: Outbox) {
  proved require view > @view
  claim @sent_truly(old out, out)
  claim @cluster.size == 1 or @only_called_out(old out, out)

  @trust_leader()
  if @cluster.leader_of(view) != @id {
    @role = :joining(@last_report())
    @view = view
    return
  }

  (report, pacer) = (@report(), Pacer())
  @role = :gathering(Map(), pacer)
  @view = view
  @broadcast(:heartbeat(pacer.beat), edit out)
  @collect_report(@id, report, edit out)
}

fn Replica.collect_report(edit self, from: ReplicaId, report: Report, edit out: Outbox) {
  proved require from < @cluster.size and (from != @id or @is_shown_by(report))
  claim @sent_truly(old out, out)

  :gathering(reports, pacer) = edit @role else return
  reports[from] = report
  if reports.size >= @cluster.majority() { @take_over(copy reports, copy pacer, edit out) }
}

// For a follower that reports once the view has started.
fn Replica.resend_start(edit self, follower: ReplicaId, answered: Beat, edit out: Outbox) {
  proved require @role is :leading(_)
  claim (old self).only_paces_in(self)
  claim @sent_truly(old out, out)

  :leading(tenure) = edit @role else panic("only a leader starts a view")
  if tenure.pacer.try_repeat(follower, answered) { @send(follower, :start(@logs()), edit out) }
}

fn Replica.take_over(
  edit self,
  reports: Map<ReplicaId, Report>,
  take pacer: Pacer,
  edit out: Outbox,
) {
  proved require @role is :gathering(_, _)
  proved require every from, _ in reports { from < @cluster.size }
  proved require reports.size >= @cluster.majority()
  claim @role is :leading(_) and @view == old @view
  claim identical(@reports(), reports)
  claim @has_recovered() and @has_opening_cuts()
  claim @sent_truly(old out, out)

  reporters = reports.keys().sorted()
  out.decisions.push(:took_over(@view, reporters))

  current = latest_reports(reports)
  keys = keys_in(current)
  prove every key: Key {
    keys.has(key) or recovery.is_rebuilt(@cluster, copies_in(@cluster, reports, key), [])
  } by {
    if not keys.has(key) { unreported_record_is_empty(@cluster, reports, key) }
  }

  var logs = Map<Key, List<Operation>>(), progress = Progress(@cluster, @id)
  for key in keys {
    invariant progress.cluster == @cluster and progress.leader == @id
    invariant every done: Key { logs.has(done) == (keys.has(done) and not _rest.has(done)) }
    invariant every done, log in logs {
      recovery.is_rebuilt(@cluster, copies_in(@cluster, reports, done), log)
    }

    invariant every done: Key {
      every replica in 0..@cluster.size {
        replica == @id or progress.confirmed(replica, done, log_in(logs, done).size) == 0
      }
    }

    copies = List.filled_by(@cluster.size, id => copy_from(current, id, key))
    prove identical(copies, copies_in(@cluster, reports, key))
    logs[key] = recovery.rebuild(@cluster, copies)
    progress.grew(key, 0)
    if describe_rebuild(key, reporters, copies, logs[key]) is some(how) { out.decisions.push(how) }
  }

  @started_from = proof_only(reports)
  @start_view(logs, :leading(Tenure { progress, pacer, cuts: Cuts(logs) }))
  for id in reporters {
    if id != @id { @send(id, :start(copy logs), edit out) }
  }
}

// The latest view began with all that was acknowledged before it, so older reports add nothing.
fn latest_reports(reports: Map<ReplicaId, Report>) -> Map<ReplicaId, Report> {
  claim every id: ReplicaId {
    if reports.get(id) is some(report) and report.active_view == latest_view(reports) {
      identical(result.get(id), reports.get(id))
    } else {
      not result.has(id)
    }
  }

  latest = reports.map((_, report) => report.active_view).max() else panic("a majority reported")
  prove latest == latest_view(reports)
  reports.filter((_, report) => report.active_view == latest)
}

fn keys_in(reports: Map<ReplicaId, Report>) -> Set<Key> {
  claim every _, report in reports {
    every key, _ in report.records { result.has(key) }
  }

  var keys = Set<Key>()
  for _, report in reports { keys.extend(report.records.keys()) }

  keys
}

fn copy_from(reports: Map<ReplicaId, Report>, id: ReplicaId, key: Key) -> Record {
  claim identical(
    result,
    if reports.get(id) is some(report) { record_in(report.records, key) } else { Record.empty() },
  )

  reports.get(id)?.records.get(key) else Record()
}

// Shows only the updates that weren't in any log, and is none if the lists held no such update.
fn describe_rebuild(
  key: Key,
  reporters: [ReplicaId],
  copies: [Record],
  log: [Operation],
) -> Decision? {
  longest = try copies.max_by(record => record.log.size)
  lists = reporters.map(replica => {
    (replica, copies[replica].arrivals.keys().filter(id => longest.position(id) is none))
  })

  if lists.all(((_, list)) => list.is_empty()) { return none }
  :rebuilt(key, lists, log[longest.log.size..].map(operation => operation.id))
}

fn Replica.follow(edit self, logs: Map<Key, List<Operation>>, edit out: Outbox) {
  claim @sent_truly(old out, out)

  // A repeat must not wipe what has been filed since.
  if @role is not :joining(_) { return }

  @start_view(logs, :following)
  @send(@cluster.leader_of(@view), :stored(logs.map((key, log) => (key, log.size))), edit out)
}

fn Replica.start_view(edit self, logs: Map<Key, List<Operation>>, take role: Role) {
  proved require not @is_active()
  proved require if @leads(@view) {
    role is :leading(tenure)
      and tenure.progress.cluster == @cluster
      and tenure.progress.leader == @id
      and tenure.cuts.open_with(logs)
      and tenure.answers.is_empty()
  } else {
    role is :following
  }

  claim identical(@role, role)
    and @view == old @view
    and identical(@started_from, old @started_from)
  claim every key: Key {
    @record(key).log == log_in(logs, key) and @record(key).arrivals.is_empty()
  }

  claim if role is :leading(_) { @has_opening_cuts() }

  @records = Map.of_pairs(logs.map((key, log) => (key, Record(log))))
  @active_view = @view
  @role = role
}

fn Replica.logs(self) -> Map<Key, List<Operation>> {
  claim every key: Key { log_in(result, key) == @record(key).log }

  Map.of_pairs(@records.map((key, record) => (key, record.log)))
}
