// Plays a script. It stands in for the clock, the channels and the user, and decides no priorities:
// each process learns only of its own events and the messages that reach it.
import ./agenda { Agenda, Slot }
import ./leases { Leases }
import ./loans { Grant, Hop, Priority, ProcessId, Time }
import ./network { Link, Network }
import ./process { Input, Message, Process, Refusal, grants_in }
import ./script { Action, Script }
import ./timeline { Timeline, describes }

// `arrives` is none if the message was lost.
pub data Transmission { sent: Time, from: ProcessId, message: Message, arrives: Time? }

pub data LateGrant { at: Time, process: ProcessId, refusal: Refusal }

// A moment at which a running process lent its own priority, for the first time or again.
pub data Renewal { origin: ProcessId, priority: Priority, at: Time }

pub data Outcome {
  timelines: List<Timeline>,          // One for each of the script's members.
  late_grants: List<LateGrant> = [],  // Those that were refused, though they hadn't expired.
  log: List<Transmission> = [],       // Empty unless it was asked for.
  sent: Int = 0,
  lost: Int = 0,
  expired_on_arrival: Int = 0,

  // Only the origin's own step adds to this. The claims judge every loan by it.
  renewals: ProofOnly<List<Renewal>> = proof_only([]),
}

type Simulation {
  script: read Script,
  leases: Leases,
  keeps_log: Bool,
  network: Network,
  processes: List<Process?> = [],  // A process that's down is none.
  visible_tab: ProcessId? = none,
  agenda: Agenda = Agenda(),
  now: Time = 0,
  outcome: Outcome,
}
  claim every number, slot in @processes {
    if slot is some(process) {
      process.id.number == number and identical(process.ledger.leases, @leases)
    }
  }

  // Each process renews at its own period, or else the script's, in every life.
  claim every number, slot in @processes {
    if slot is some(process) {
      @script.members.get(number) is some(member)
        and process.renewal == (member.timing?.renewal else @script.timing.renewal)
    }
  }

  // Every grant that any process has received, or that's on its way, was issued by its origin, at
  // the priority and the time that it names.
  claim every slot in @processes {
    if slot is some(process) { @outcome.issued_all(process.ledger.received) }
  }

  claim every slot: Slot {
    every input in @agenda.inputs(slot) { @outcome.issued_all(grants_in(input)) }
  }

  claim @outcome.names_only_issued_loans()

  // The clock never passes an expiry or a renewal without a step, so every loan that's held
  // anywhere was issued within the last lease.
  claim every slot in @processes {
    if slot is some(process) { process.can_sleep_until(@now) }
  }

  claim every slot: Slot { not @agenda.is_due(slot) or slot.at >= @now }

  // The timelines keep up with the processes.
  claim @outcome.timelines.size == @processes.size
  claim every number, timeline in @outcome.timelines {
    shows(timeline, @processes[number]) and timeline.ends_boosts_in_time(@leases, @now)
  }

spec fn shows(timeline: Timeline, slot: Process?) -> Bool {
  state = timeline.spans.last()?.state else :down
  if slot is some(process) and process.last_step is not none {
    describes(state, process)
  } else {
    state is :down
  }
}

// Says that the process is down, or has nothing to wait for, or is booked for a step in time.
spec fn Simulation.will_wake(self, id: ProcessId) -> Bool {
  if @processes.get(id.number) is some(some(process)) {
    process.is_idle() or any at: Time {
      @agenda.is_due(Slot { at, id }) and process.can_sleep_until(at)
    }
  } else {
    true
  }
}

spec fn Simulation.will_wake_all(self) -> Bool {
  every id: ProcessId { @will_wake(id) }
}

spec fn Outcome.issued(self, grant: Grant) -> Bool {
  loan = grant.loan
  @renewals.has(Renewal { origin: loan.origin, priority: loan.priority, at: grant.issued })
}

spec fn Outcome.issued_all(self, grants: [Grant]) -> Bool {
  every grant in grants { @issued(grant) }
}

pub spec fn Outcome.names_only_issued_loans(self) -> Bool {
  every timeline in @timelines {
    every span in timeline.spans {
      if span.state is :boosted(boost) { @issued(boost.grant) }
    }
  }
}

// The process's renewal in this step, if any of these messages has one.
spec fn renewals_by(process: Process, messages: [Message]) -> [Renewal] {
  has_lent_its_own = any message in messages {
    any grant in message.grants {
      grant.loan.origin == process.id and grant.loan.path.size == 1
    }
  }

  if not has_lent_its_own { return [] }
  [Renewal { origin: process.id, priority: process.own_priority, at: process.ledger.now }]
}

pub fn run(script: Script, keeps_log: Bool = false) -> Outcome {
  // A circle can't keep a loan alive: every boost, of any process, ends within one lease of a
  // moment at which its origin was running at that priority, and lent it.
  claim result.names_only_issued_loans()
  claim every timeline in result.timelines {
    timeline.ends_boosts_in_time(script.leases(), script.end)
  }

  var simulation = Simulation {
    script,
    leases: script.leases(),
    keeps_log,
    network: Network.new(script.conditions, script.seed),
    processes: script.members.map(_ => none),
    outcome: Outcome { timelines: script.members.map(_ => Timeline()) },
  }

  for number in 0..script.members.size { simulation.start(ProcessId { number }) }

  for event in script.events {
    simulation.run_until(event.at)
    simulation.perform(event.action)
  }

  simulation.run_until(script.end)
  take simulation.outcome
}

// Runs every millisecond before `time` in which something is due.
fn Simulation.run_until(edit self, time: Time) {
  require time >= @now
  proved require @will_wake_all()
  claim @will_wake_all() and @now == time and identical(@leases, old @leases)

  while @agenda.pop_before(time) is some(turn) {
    invariant @will_wake_all()

    @now = turn.at
    for id, inputs in turn.inboxes {
      invariant every other: ProcessId { _rest.has(other) or @will_wake(other) }
      invariant every _, waiting in turn.inboxes {
        every input in waiting { @outcome.issued_all(grants_in(input)) }
      }

      @step(id, inputs)
    }
  }

  @now = time
}

// All that this schedules is for a later millisecond, so no process steps twice in one.
fn Simulation.step(edit self, id: ProcessId, inputs: [Input]) {
  proved require every input in inputs { @outcome.issued_all(grants_in(input)) }
  claim every renewal in old @outcome.renewals { @outcome.renewals.has(renewal) }
  claim @now == old @now and identical(@leases, old @leases)
  claim every other: ProcessId {
    if other == id or (old self).will_wake(other) { @will_wake(other) }
  }

  edit process = @processes[id.number] else return
  output = process.step(@now, inputs)
  @outcome.renewals = proof_only(@outcome.renewals + renewals_by(process, output.messages))
  prove @outcome.issued_all(process.ledger.received)
  prove every message in output.messages { @outcome.issued_all(message.grants) }
  @outcome.timelines[id.number].record(process)
  if process.next_deadline() is some(deadline) { @agenda.wake(Slot { at: deadline, id }) }

  for message in take output.messages { @send(id, message) }
  for refusal in output.refusals {
    // It may have been withdrawn too, but how long that's remembered shouldn't show in the report.
    if @now >= @leases.expiry(refusal.grant) {
      @outcome.expired_on_arrival += 1
    } else {
      @outcome.late_grants.push(LateGrant { at: @now, process: id, refusal })
    }
  }
}

fn Simulation.send(edit self, from: ProcessId, take message: Message) {
  proved require @outcome.issued_all(message.grants)
  claim identical(@outcome.renewals, old @outcome.renewals)
  claim every id: ProcessId {
    if (old self).will_wake(id) { @will_wake(id) }
  }

  arrives = @network.transit_time(Link { from, to: message.to }).map(delay => @now + delay)
  @outcome.sent += 1
  if @keeps_log {
    @outcome.log.push(Transmission { sent: @now, from, message, arrives })
  }

  if arrives is some(time) {
    @agenda.add(Slot { at: time, id: message.to }, :message(message))
  } else {
    @outcome.lost += 1
  }
}

fn Simulation.tell(edit self, id: ProcessId, take input: Input) {
  proved require input is not :message(_)

  @agenda.add(Slot { at: @now, id }, input)
}

fn Simulation.perform(edit self, action: Action) {
  claim if (old self).will_wake_all() { @will_wake_all() }

  match action {
    :request(id) => {
      request = @script.request(id)
      @tell(request.from, :request_sent(Hop { request: id, to: request.to }))
    }
    :reply(id) => {
      @tell(@script.request(id).to, :request_ended(id))
      @tell(@script.request(id).from, :request_ended(id))
    }
    :cancel(id) => @tell(@script.request(id).from, :request_ended(id))
    :switch(tab) => @switch_to(tab)
    :crash(id) => {
      @processes[id.number] = none
      @outcome.timelines[id.number].record_crash(@now)
    }
    :restart(id) => {
      @start(id)
      @tell(id, :restarted)
    }
    :link(link, conditions) => @network.set_conditions(link, conditions)
  }
}

fn Simulation.switch_to(edit self, tab: ProcessId) {
  if @visible_tab == tab { return }
  previous = replace(edit @visible_tab, tab)
  if previous is some(hidden) { @tell(hidden, :priority_changed(@own_priority(hidden))) }
  @tell(tab, :priority_changed(@own_priority(tab)))
}

fn Simulation.start(edit self, id: ProcessId) {
  require @processes[id.number] is none
  claim if (old self).will_wake_all() { @will_wake_all() }

  renewal = @script.timing_of(@script.member(id)).renewal
  @processes[id.number] = Process.new(id, @own_priority(id), renewal, @leases, @now)

  // What came earlier in this millisecond was for the process that crashed.
  @agenda.reset(Slot { at: @now, id })
}

fn Simulation.own_priority(self, id: ProcessId) -> Priority {
  @script.member(id).own_priority(@visible_tab == id)
}
