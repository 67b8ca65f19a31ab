// Runs nodes against simulated servers. True time starts at 0, and jumps from one job to the next.
part crashes, proofs/cluster

import random
import /src/disk { RoundId }
import /src/drift
import /src/estimate { Margin, Reading }
import /src/node { Config }
import /src/round { Attempt, Reply }
import ./agenda { Agenda }
import ./events { Event, Happening, Status }
import ./faults { Faults }
import ./machine { Machine }
import ./network { Conditions, Network, Traffic }

pub data Plan {
  seed: Int,
  duration: Int,
  nodes: Size,
  config: Config,
  drift: drift.Limit,  // Each clock's real error is drawn from within this, either way.
  margin: Margin,      // The widest that a server claims.
  conditions: Conditions,
  faults: Faults = Faults {},
} where duration > 0

// The conditions of rule 6 in NOTES.md. They ask nothing of the network, crashes or outages.
pub spec fn Plan.is_fair(self) -> Bool {
  @drift <= @config.drift_limit and machine.has_honest_majority(@faults, @config)
}

// The plain case, which also shows that `is_fair` doesn't ask for too much.
pub proof fn a_minority_of_liars_is_fair(plan: Plan) {
  require plan.drift <= plan.config.drift_limit
  require plan.config.servers
    < 2 * range_list(0, plan.config.servers).count(server => plan.faults.never_lies(server))
  claim plan.is_fair()
}

type Job =
  | boot(node: Int)
  | crash(node: Int)
  | crash_at_random(node: Int)
  | end_crash(node: Int)
  | wake(node: Int)
  | ask_again(node: Int)
  | deliver_request(node: Int, server: Int, RoundId, Attempt)
  | deliver_reply(node: Int, Reply)

type Cluster {
  plan: Plan,
  machines: List<Machine>,
  network: Network,
  server_rng: random.Rng,
  crash_rng: random.Rng,
  crashes: List<Crashes>,  // Each node's.
  jobs: Agenda<Job>,
  now: Int = 0,
}
  // Time never runs backward.
  claim @now <= @plan.duration and every entry in @jobs.pending() { entry.time >= @now }
  // These two carry rule 6 from one job to the next.
  claim if @plan.is_fair() {
    every entry in @jobs.pending() { entry.item.is_genuine(@machines, @plan.faults, @now) }
  }
  claim if @plan.is_fair() {
    every each in @machines { each.is_sound(@plan.faults, @plan.config, @now) }
  }
  claim every method { identical(@plan, old @plan) }

// Each source of chance has its own stream, so that changing the network keeps the same clocks.
type Stream = clocks | network | servers | crashes

fn Stream.rng(self, seed: Int) -> random.Rng { random.stream(seed, Int(self)) }

// Passes each event to `report` as it happens, and keeps only the jobs that are still to come.
pub fn run<E>(plan: Plan, report: fn(Event) fails E) -> Traffic {
  // In a fair run, no node's interval misses the true time, just before an event or just after.
  claim before announce(event, _) {
    if plan.is_fair() {
      not event.before.is_wrong_at(event.time) and not event.after.is_wrong_at(event.time)
    }
  }

  // Nor does a node refuse a majority or step to one, whatever its patience.
  claim before announce(event, _) {
    if plan.is_fair() { not event.is_dispute() }
  }

  var cluster = Cluster.new(plan)
  cluster.schedule_crashes()
  while cluster.advance() is some(job) {
    if cluster.perform(job) is some(event) { announce(event, report) }
  }

  for index in 0..plan.nodes {
    announce(cluster.event(index, :ended, cluster.status(index)), report)
  }

  cluster.network.traffic
}

// Call `report` only through this, or the claim on `run` won't see the call.
fn announce<E>(event: Event, report: fn(Event) fails E) { report(event) }

fn Cluster.new(plan: Plan) -> Cluster {
  claim identical(result.plan, plan) and result.now == 0

  var clock_rng = Stream.clocks.rng(plan.seed), machines = List<Machine>(), jobs = Agenda.new<Job>()
  for index in 0..plan.nodes {
    machines.push(Machine.new(clock_rng.between(-plan.drift, plan.drift)))
    jobs.add(0, :boot(index))
  }

  Cluster {
    plan,
    machines,
    network: Network.new(plan.conditions, Stream.network.rng(plan.seed)),
    server_rng: Stream.servers.rng(plan.seed),
    crash_rng: Stream.crashes.rng(plan.seed),
    crashes: List.filled(plan.nodes, Crashes {}),
    jobs,
  }
}

// Moves the time on to the next job and returns it, or else to the end of the run.
fn Cluster.advance(edit self) -> Job? {
  claim if result is some(job) { @may_do(job) }

  next = @jobs.next_before(@plan.duration)
  later = next?.time else @plan.duration
  @now = later
  next?.item
}

fn Cluster.perform(edit self, job: Job) -> Event? {
  proved require @may_do(job)
  claim @is_right(result)

  match job {
    :boot(index) => @boot(index)
    :crash(index) => @crash(index)
    :crash_at_random(index) => @crash_at_random(index)
    :end_crash(index) => @end_crash(index)
    :wake(index) => @wake(index)
    :ask_again(index) => @ask_again(index)
    :deliver_reply(index, reply) => @deliver_reply(index, reply)
    :deliver_request(index, server, id, attempt) => {
      @serve(index, server, id, attempt)
      none
    }
  }
}

fn Cluster.boot(edit self, index: Int) -> Event? {
  claim @is_right(result)

  @machines[index].boot(@plan.config, @now)
  @set_alarm(index)
  @event(index, :booted(@machines[index].clock.error), before: :down)
}

fn Cluster.wake(edit self, index: Int) -> Event? {
  claim @is_right(result)

  before = @status(index)
  step = @machines[index].wake(@now) else return none  // This alarm was set before a crash.
  if step is :polled(id) {
    @send_requests(index, id, :first)
    if @machines[index].retry_alarm() is some(due) { @jobs.add(due, :ask_again(index)) }
  }

  @set_alarm(index)
  @event(index, :woke(step), before)
}

// This is a job of its own, so that polls and closes keep their places even among jobs that tie.
fn Cluster.ask_again(edit self, index: Int) -> Event? {
  claim @is_right(result)

  before = @status(index)
  step = try @machines[index].ask_again(@now)
  if step is :asked_again(id, _) { @send_requests(index, id, :second) }
  @event(index, :woke(step), before)
}

fn Cluster.send_requests(edit self, index: Int, id: RoundId, attempt: Attempt) {
  proved require 0 <= index < @machines.size and @machines[index].has_asked(id, attempt)

  // No request goes to a server that has voted.
  claim before Cluster.send(sender, job) {
    job is :deliver_request(_, server, _, _)
      and sender.machines[index].open_round() is some(current)
      and not current.has_voted(server)
  }

  if @plan.faults.is_cut_off(index, @now) { return }
  for server in 0..@plan.config.servers {
    if @machines[index].awaits(server) { @send(:deliver_request(index, server, id, attempt)) }
  }
}

fn Cluster.set_alarm(edit self, index: Int) {
  // The alarm may be due already, if a round closed just as the next should start.
  @jobs.add(max(@machines[index].alarm(), @now), :wake(index))
}

// A server keeps no state, so it answers a repeated request again, with a new reading.
fn Cluster.serve(edit self, index: Int, server: Int, id: RoundId, attempt: Attempt) {
  proved require @may_do(:deliver_request(index, server, id, attempt))

  offset = @plan.faults.server_offset(server, @now) else return
  margin = @server_rng.between(@plan.margin / 2, @plan.margin)
  reading = Reading { time: @now + offset + @server_rng.between(-margin, margin), margin }
  prove reading.is_true_at(@now) or @plan.faults.is_lying(server, @now)
  @send(:deliver_reply(index, Reply { round: id, attempt, server, reading }))
}

fn Cluster.deliver_reply(edit self, index: Int, reply: Reply) -> Event? {
  proved require @may_do(:deliver_reply(index, reply))
  claim @is_right(result)

  if @plan.faults.is_cut_off(index, @now) { return none }
  before = @status(index)
  fate = try @machines[index].receive(reply, @now)
  @event(index, :received(reply, fate), before)
}

fn Cluster.send(edit self, delivery: Job) {
  proved require @may_do(delivery)

  for delay in @network.send() { @jobs.add(@now + delay, delivery) }
}

fn Cluster.status(self, index: Int) -> Status {
  claim if @plan.is_fair() { not result.is_wrong_at(@now) }

  @machines[index].status(@now)
}

fn Cluster.event(self, index: Int, what: Happening, before: Status) -> Event {
  Event { time: @now, node: index, what, before, after: @status(index) }
}
