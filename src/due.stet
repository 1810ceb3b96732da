// Works out the priority that each process is due, as a central scheduler would. It goes by the
// script alone, so the answer is the same for every seed.
import sorted { SortedSet }
import ./history { History }
import ./loans { Hop, Loan, ProcessId, RequestId }
import ./script { Action, Script }

type Node {
  // Its due priority, and the chain that it comes by. The path is empty if it's its own.
  due: Loan,

  // The numbers of the requests that are pending on it, by waiter. No set is empty.
  waiters: Map<ProcessId, SortedSet<Size>> = Map(),
  waits_on: Set<ProcessId> = Set(),
}

// An event only costs time for the processes whose chain it changes, and for their neighbors.
type Scheduler {
  script: read Script,
  nodes: List<Node>,
  visible_tab: ProcessId? = none,

  // What this millisecond's events have left to do.
  broken: List<ProcessId> = [],
  opened: List<RequestId> = [],

  // Those whose chain has changed and is still to be passed on, best first.
  changed: SortedSet<Rank> = SortedSet(),
}

// The negated priority, the length of the chain, and the number of the process that it leads to.
type Rank = (Int, Size, Size)

// Returns a history for each of the script's members. A due priority is given as the loan that
// would bring it, along the shortest chain of pending requests.
pub fn histories(script: Script, keeps_paths: Bool = true) -> List<History<Loan>> {
  var scheduler = Scheduler { script, nodes: [] }
  var found = script.members.map(_ => History<Loan>())
  for number in 0..script.members.size {
    own = scheduler.own_loan(ProcessId { number })
    found[number].record(0, own)
    scheduler.nodes.push(Node { due: own })
  }

  for events in script.events.chunks_by(event => event.at) {
    for event in events { scheduler.perform(event.action) }
    scheduler.mend_chains()
    while scheduler.pass_on_next() is some(id) {
      due = scheduler.nodes[id.number].due
      found[id.number].record(
        events[0].at,
        if keeps_paths { due } else { Loan { ..due, path: [] } },
      )
    }
  }

  found
}

fn Scheduler.own_loan(self, id: ProcessId) -> Loan {
  Loan { origin: id, priority: @script.member(id).own_priority(@visible_tab == id), path: [] }
}

// A process that's down waits on nobody, so no chain leads through it.
fn Scheduler.perform(edit self, action: Action) {
  match action {
    :request(id) => @open(id)
    :reply(id) | :cancel(id) => @close(id)
    :switch(tab) => {
      if replace(edit @visible_tab, tab) is some(hidden) { @broken.push(hidden) }
      @broken.push(tab)
    }
    :crash(id) => for receiver in @nodes[id.number].waits_on.keys() {
      for number in @requests_between(id, receiver).keys() { @close(RequestId { number }) }
    }
    :restart(_) | :link(_, _) => {}
  }
}

fn Scheduler.requests_between(self, from: ProcessId, to: ProcessId) -> read SortedSet<Size> {
  @nodes[to.number].waiters.get(from) else panic("both ends know of a pending request")
}

fn Scheduler.open(edit self, id: RequestId) {
  request = @script.request(id)
  _ = @nodes[request.to.number].waiters.get_or_insert(request.from, SortedSet()).add(id.number)
  @nodes[request.from.number].waits_on.add(request.to)
  @opened.push(id)
}

// The request may be over already, since a reply can follow a cancellation or a crash.
fn Scheduler.close(edit self, id: RequestId) {
  request = @script.request(id)
  edit receiver = @nodes[request.to.number]
  edit pending = receiver.waiters.get(request.from) else return
  _ = pending.remove(id.number)
  if receiver.due.path.last()?.request == id { @broken.push(request.to) }
  if pending.is_empty() {
    _ = receiver.waiters.swap_remove(request.from)
    _ = @nodes[request.from.number].waits_on.swap_remove(request.to)
  }
}

// Drops every chain that rested on something that has changed, before it looks for new ones.
// Otherwise a circle of waiters could keep one alive.
fn Scheduler.mend_chains(edit self) {
  var dropped = Set<ProcessId>()
  while @broken.pop() is some(id) {
    if not dropped.add(id) { continue }
    @assign(id, @own_loan(id))
    for receiver in @nodes[id.number].waits_on {
      last = @nodes[receiver.number].due.path.last() else continue
      if @script.request(last.request).from == id { @broken.push(receiver) }
    }
  }

  for id in dropped {
    for waiter in @nodes[id.number].waiters.keys() { @offer(waiter, id) }
  }

  while @opened.pop() is some(id) {
    request = @script.request(id)
    if @nodes[request.from.number].waits_on.has(request.to) { @offer(request.from, request.to) }
  }
}

// Offers the best of the changed chains to those that its process waits on, and returns that
// process. As in Dijkstra's algorithm, nothing that comes later can better it.
fn Scheduler.pass_on_next(edit self) -> ProcessId? {
  (_, _, number) = try @changed.pop_first()
  id = ProcessId { number }
  for receiver in @nodes[number].waits_on.keys() { @offer(id, receiver) }
  id
}

// Extends the waiter's chain by its earliest request to the receiver, which keeps the better one.
fn Scheduler.offer(edit self, waiter: ProcessId, receiver: ProcessId) {
  number = @requests_between(waiter, receiver).first() else panic("no set is empty")
  loan = @nodes[waiter.number].due.extended(Hop { request: RequestId { number }, to: receiver })
  if is_better(loan, @nodes[receiver.number].due) { @assign(receiver, loan) }
}

fn Scheduler.assign(edit self, id: ProcessId, take loan: Loan) {
  edit node = @nodes[id.number]
  _ = @changed.remove(rank(id, node.due))
  _ = @changed.add(rank(id, loan))
  node.due = loan
}

fn rank(id: ProcessId, loan: Loan) -> Rank { (-loan.priority, loan.path.size, id.number) }

// Requests are numbered in the order of the script.
fn is_better(one: Loan, other: Loan) -> Bool {
  if one.priority != other.priority { return one.priority > other.priority }
  if one.path.size != other.path.size { return one.path.size < other.path.size }
  one.path.map(hop => hop.request.number) < other.path.map(hop => hop.request.number)
}
