// Plays a scenario on replicas, senders and a network, in simulated time. The same scenario and
// seed always give the same history.
import ./advice { Id, Operation, Request }
import ./audit { Orders }
import ./excusing { Patience }
import ./history { Call, Entry, Event, Finish, History, Instant }
import ./network { Network }
import ./protocol { Outbox, Packet, ToSender }
import ./quorum { Cluster, ReplicaId, View }
import ./replica { Replica }
import ./scenario { Action, Step }
import ./sender { Alarm, Plan, Sender, is_sent_to }

const beat_ms = 20

// A run ends this long after the last step or answer.
const quiet_ms = 5000

type Task = perform(Action) | deliver(Packet) | beat | wake(Id, Alarm)

// Tasks for the same millisecond run in the order that they were scheduled.
data Scheduled { at: Int, sequence: Int, task: Task }

fn is_sooner(a: Scheduled, b: Scheduled) -> Bool { (a.at, a.sequence) < (b.at, b.sequence) }

type Simulation {
  cluster: Cluster,
  network: Network,
  replicas: List<Replica>,
  crashed: Set<ReplicaId> = Set(),
  patience: Patience = :whole_time,  // what each new sender is told
  senders: Map<Id, Sender> = Map(),  // those that are still waiting
  queue: Heap<Scheduled> = Heap(),
  scheduled_count: Int = 0,
  now: Int = 0,
  ends_at: Int = quiet_ms,
  history: History = History {},
}
  // No step forgets a broken rule, or keeps quiet about one that it found.
  claim every method {
    if @history.violations.is_empty() { (old @history.violations).is_empty() and audits_passed() }
  }

spec fn audits_passed() -> Bool {
  every audit.check_orders(_, _, _) returned found { found.is_empty() }
    and every audit.check_answers(_, _) returned found { found.is_empty() }
    and every audit.check_profiles(_, _) returned found { found.is_empty() }
}

pub fn run(cluster: Cluster, steps: [Step], seed: Int) -> History {
  // A run that reports no broken rule was audited, and no audit found one.
  claim audit.check_orders returned _ and audit.check_answers returned _
  claim audit.check_profiles returned _
  claim if result.violations.is_empty() { audits_passed() }

  var simulation = Simulation(cluster, steps, seed)
  while simulation.advance() {}
  simulation.finish()
  simulation.history
}

fn Simulation.new(cluster: Cluster, steps: [Step], seed: Int) -> Simulation {
  replicas = List.filled_by(cluster.size, id => Replica(cluster, id))
  var simulation = Simulation { cluster, network: Network(seed), replicas }
  for step in steps {
    simulation.schedule(step.at, :perform(step.action))
    simulation.keep_running_after(step.at)
  }

  simulation.schedule(0, :beat)
  simulation
}

// Runs the next task, or returns false if the run is over.
fn Simulation.advance(edit self) -> Bool {
  next = @queue.pop(is_sooner) else return false
  if next.at > @ends_at { return false }

  @now = next.at
  @run_task(next.task)
  true
}

fn Simulation.schedule(edit self, at: Int, take task: Task) {
  @queue.push(Scheduled { at, sequence: @scheduled_count, task }, is_sooner)
  @scheduled_count += 1
}

fn Simulation.keep_running_after(edit self, at: Int) { @ends_at = max(@ends_at, at + quiet_ms) }

fn Simulation.log(edit self, take event: Event) -> ignorable Instant {
  @history.timeline.push(Entry { at: @now, event })
  @history.timeline.size - 1
}

fn Simulation.run_task(edit self, task: Task) {
  match task {
    :perform(action) => @perform(action)
    :deliver(:to_replica(id, message)) =>
      @step_replica(id, (replica, out) => replica.receive(message, edit out))
    :deliver(:to_sender(id, reply)) => @reply(id, reply)
    :beat => {
      for id in 0..@replicas.size { @step_replica(id, (replica, out) => replica.beat(edit out)) }
      @schedule(@now + beat_ms, :beat)
    }
    :wake(id, alarm) => if edit @senders.get(id) is some(sender) {
      if sender.wake(alarm) is some(plan) { @carry_out(id, plan) }
    }
  }
}

fn Simulation.perform(edit self, action: Action) {
  match action {
    :ask(request) => @start_call(request)
    :crash(id) => {
      @log(:performed(action))
      @crashed.add(id)
    }
    :crash_leader => @perform(:crash(@latest_leader()))
    :restart(id) => if @crashed.swap_remove(id) {
      @log(:performed(action))
      @step_replica(id, (replica, out) => replica.restart(edit out))
    }
    :restart_all => for id in 0..@replicas.size { @perform(:restart(id)) }
    :network(condition) => {
      @log(:performed(action))
      @network.set(condition)
    }
    :excuse(replicas) => {
      @log(:performed(action))
      @patience.excuse(replicas)
    }
  }
}

// The leader of the latest view that has started, even if it has since crashed.
fn Simulation.latest_leader(self) -> ReplicaId {
  view = @replicas.map(replica => replica.active_view).max() else panic("there's a replica")
  @cluster.leader_of(view)
}

fn Simulation.step_replica(edit self, id: ReplicaId, step: fn(edit Replica, edit Outbox)) {
  if @crashed.has(id) { return }

  var out = Outbox {}
  step(edit @replicas[id], edit out)
  for decision in take out.decisions {
    if decision is :took_over(view, _) { @audit_orders(id, view - 1) }
    @log(:decided(id, decision))
  }

  for packet in out.packets { @transmit(packet) }
}

fn Simulation.transmit(edit self, packet: Packet) {
  if not @patience.has_use_for(packet) { return }

  for delay in @network.delays(packet) { @schedule(@now + delay, :deliver(packet)) }
}

fn Simulation.start_call(edit self, request: Request) {
  operation = Operation { id: @history.calls.size + 1, request }
  sent = @log(:sent(operation.id))
  @history.calls[operation.id] = Call { operation, sent }
  @senders[operation.id] = Sender(@cluster, operation, @patience)
  @carry_out(operation.id, @senders[operation.id].first_plan())
}

fn Simulation.carry_out(edit self, id: Id, plan: Plan) {
  if plan.send is some(round) {
    message = @senders[id].message()
    for to in 0..@replicas.size {
      // The lag stands in for what a real sender's connection would have measured.
      if is_sent_to(round, @network.lag_of(to)) { @transmit(:to_replica(to, copy message)) }
    }
  }

  @schedule(@now + plan.wait_ms, :wake(id, plan.alarm))
}

fn Simulation.reply(edit self, id: Id, reply: ToSender) {
  edit sender = @senders.get(id) else return
  outcome = sender.receive(reply) else {
    if sender.plan_after_replies() is some(plan) { @carry_out(id, plan) }
    return
  }

  @senders.swap_remove(id)
  at = @log(:finished(id))
  @history.calls[id].finish = Finish { at, outcome }
  @keep_running_after(@now)
}

// Each record's log, and then its arrivals, in the order that this replica would give them.
fn Simulation.orders(self, id: ReplicaId) -> Orders {
  Map.of_pairs(@replicas[id].records.map((key, record) => {
    (key, record.log.map(operation => operation.id) + record.arrivals.keys())
  }))
}

fn Simulation.audit_orders(edit self, leader: ReplicaId, last_view: View) {
  @history.violations.append(audit.check_orders(@history.calls, @orders(leader), last_view))
}

fn Simulation.finish(edit self) {
  @history.ended_at = @ends_at

  leader = @latest_leader()
  for _, record in @replicas[leader].records { @history.unordered.append(record.arrivals.keys()) }
  @history.unordered.sort()

  @audit_orders(leader, @replicas[leader].active_view)
  orders = @orders(leader)
  @history.violations.append(audit.check_answers(@history.calls, orders))
  @history.violations.append(audit.check_profiles(@history.calls, orders))
}
