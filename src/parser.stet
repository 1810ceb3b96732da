// Reads a script, and refuses one that asks for something impossible, such as a reply from a
// process that has crashed. README.md has the format.
import ./loans { Period, Priority, ProcessId, RequestId, Time }
import ./network { Conditions, Delay, Link, Percent }
import ./script { Action, Event, Member, Request, Script, Timing }

// About 30,000 years, which leaves room to add times without overflow.
const max_ms = 1_000_000_000_000_000

const line_forms: List<Text> = [
  "process NAME priority N [lease MS renew MS]",
  "tab NAME hidden N visible N [lease MS renew MS]",
  "lease MS renew MS",
  "network [delay MS[..MS]] [loss N%]",
  "seed N",
  "at TIME EVENT",
]

const event_forms: List<Text> = [
  "request NAME FROM -> TO",
  "reply REQUEST",
  "cancel REQUEST",
  "switch TAB",
  "crash PROCESS",
  "restart PROCESS",
  "link FROM -> TO [delay MS[..MS]] [loss N%]",
  "end",
]

pub data ScriptError { line: Int, message: Text }

type Mistake { message: Text }

type Parser {
  script: Script = Script {},
  processes: Map<Text, ProcessId> = Map(),
  requests: Map<Text, RequestId> = Map(),
  down: Set<ProcessId> = Set(),

  // The two ends of a request can disagree, as when a reply crosses a cancellation.
  awaited: List<Set<RequestId>> = [],  // By waiter, so that a crash visits nobody else's.
  answered: Set<RequestId> = Set(),
  end: Time? = none,
}

pub fn parse(text: Str) -> Script {
  var parser = Parser {}, number = 0

  // A lone CR ends a line too, though `lines` splits only at LF and CR LF.
  for lines in text.lines() {
    for line in lines.split('\r') {
      number += 1
      (code, _) = line.cut('#')
      parser.read_line(code.words().list()) catch e {
        fail ScriptError { line: number, message: e.message }
      }
    }
  }

  end = parser.end else (parser.latest_time() + 2 * parser.longest_lease())
  Script { ..parser.script, end }
}

fn Parser.longest_lease(self) -> Period {
  if @script.members.is_empty() { @script.timing.lease } else { @script.leases().longest }
}

fn Parser.latest_time(self) -> Time { @script.events.last()?.at else 0 }

fn Parser.read_line(edit self, words: [Str]) {
  if words.is_empty() { return }
  if @end is not none { fail Mistake { message: "nothing can follow the end" } }
  if words is ["at", time, ..] { return @read_event(milliseconds(time, 0), words[2..]) }
  if not @script.events.is_empty() {
    fail Mistake { message: "after the first event, each line has to begin with: at TIME" }
  }

  match words {
    ["process", name, "priority", priority, ..] => {
      @declare(Member { name, priority: level(priority), timing: own_timing(words[4..]) })
    }
    ["tab", name, "hidden", hidden, "visible", visible, ..] => {
      @declare(Member {
        name,
        priority: level(hidden),
        visible_priority: level(visible),
        timing: own_timing(words[6..]),
      })
    }
    ["lease", ..] => @script.timing = timing(words)
    ["network", ..] => @script.conditions = conditions(words[1..], @script.conditions)
    ["seed", seed] => @script.seed = seed.to_int() else fail expected("a whole number", seed)
    else => fail misshapen(words, line_forms)
  }
}

fn Parser.declare(edit self, take member: Member) {
  check_name(member.name)
  if @processes.has(member.name) { fail Mistake { message: "{member.name} is declared twice" } }
  @processes[member.name] = ProcessId { number: @script.members.size }
  @script.members.push(member)
  @awaited.push(Set())
}

fn Parser.read_event(edit self, at: Time, words: [Str]) {
  if at < @latest_time() {
    fail Mistake { message: "time goes backward, from {@latest_time()} to {at}" }
  }

  if words is ["end"] {
    if at == @latest_time() {
      fail Mistake { message: "the end has to be later than {at}" }
    }

    @end = at
    return
  }

  action = @read_action(words)
  @script.events.push(Event { at, action })
}

fn Parser.read_action(edit self, words: [Str]) -> Action {
  match words {
    ["request", name, from, "->", to] => :request(@open_request(name, from, to))
    ["reply", name] => :reply(@answer_request(name))
    ["cancel", name] => {
      id = @request(name)
      if @stop_waiting(id) { return :cancel(id) }
      fail Mistake { message: "nobody is waiting for {name} any more" }
    }
    ["switch", name] => {
      id = @process(name)
      if @script.member(id).visible_priority is not none { return :switch(id) }
      fail Mistake { message: "{name} isn't a tab" }
    }
    ["crash", name] => {
      id = @process(name)
      @check_running(id)
      @down.add(id)
      @awaited[id.number].clear()
      :crash(id)
    }
    ["restart", name] => {
      id = @process(name)
      if @down.swap_remove(id) { return :restart(id) }
      fail Mistake { message: "{name} hasn't crashed" }
    }
    ["link", from, "->", to, ..] => {
      link = Link { from: @process(from), to: @process(to) }
      :link(link, conditions(words[4..], @script.conditions))
    }
    else => fail misshapen(words, event_forms)
  }
}

fn Parser.open_request(edit self, name: Str, from: Str, to: Str) -> RequestId {
  check_name(name)
  if @requests.has(name) {
    fail Mistake { message: "there has already been a request {name}" }
  }

  request = Request { name, from: @process(from), to: @process(to) }
  @check_running(request.from)

  id = RequestId { number: @script.requests.size }
  @awaited[request.from.number].add(id)
  @script.requests.push(request)
  @requests[name] = id
  id
}

fn Parser.answer_request(edit self, name: Str) -> RequestId {
  id = @request(name)
  if @answered.has(id) { fail Mistake { message: "{name} has already had its reply" } }
  @check_running(@script.request(id).to)
  @answered.add(id)
  _ = @stop_waiting(id)
  id
}

// Returns false if its waiter had stopped already.
fn Parser.stop_waiting(edit self, id: RequestId) -> Bool {
  @awaited[@script.request(id).from.number].swap_remove(id)
}

fn Parser.process(self, name: Str) -> ProcessId {
  @processes.get(name) else fail Mistake { message: "there's no process {name}" }
}

fn Parser.request(self, name: Str) -> RequestId {
  @requests.get(name) else fail Mistake { message: "there's no request {name}" }
}

fn Parser.check_running(self, id: ProcessId) {
  if @down.has(id) {
    fail Mistake { message: "{@script.member(id).name} is down" }
  }
}

// Names are printed in the report, where a control character could disguise it.
fn check_name(name: Str) {
  if name.char_list().any(char => char.is_unsafe_to_print()) {
    fail Mistake { message: "a name can't hold a control character" }
  }
}

// Reads what follows a declaration's priorities.
fn own_timing(words: [Str]) -> Timing? {
  if words.is_empty() { none } else { timing(words) }
}

fn timing(words: [Str]) -> Timing {
  ["lease", lease, "renew", renewal] =
    words else fail expected("lease MS renew MS", words.join(" "))
  Timing { lease: milliseconds(lease, 1), renewal: milliseconds(renewal, 1) }
}

// Whatever the words leave out is taken from `usual`.
fn conditions(words: [Str], usual: Conditions) -> Conditions {
  match words {
    [] => usual
    ["delay", range] => Conditions { ..usual, delay: delay(range) }
    ["loss", share] => Conditions { ..usual, loss: percent(share) }
    ["delay", range, "loss", share] | ["loss", share, "delay", range] => {
      Conditions { delay: delay(range), loss: percent(share) }
    }
    else => fail expected("[delay MS[..MS]] [loss N%]", words.join(" "))
  }
}

fn delay(word: Str) -> Delay {
  (low, high) = word.cut_text("..")
  shortest = milliseconds(low, 1)
  Delay { shortest, longest: milliseconds(high else low, shortest) }
}

fn percent(word: Str) -> Percent {
  if word.strip_suffix("%")?.to_int() is some(number) and 0 <= number <= 100 { return number }
  fail expected("a loss from 0% to 100%", word)
}

fn milliseconds(word: Str, least: Time) -> Time {
  if word.to_int() is some(number) and least <= number <= max_ms { return number }
  fail expected("milliseconds from {least} to 10^15", word)
}

fn level(word: Str) -> Priority {
  if word.to_int() is some(number) and Priority.of(number) is some(priority) { return priority }
  fail expected("a priority from 0 to 2^56", word)
}

fn expected(wanted: Str, found: Str) -> Mistake {
  Mistake { message: "expected {wanted}, but found '{found}'" }
}

// Says how a line with this first word should look, or else which first words there are.
fn misshapen(words: [Str], forms: [Text]) -> Mistake {
  keywords = forms.map(form => form.cut(' ').0)
  wanted = if keywords.find_where(keyword => keyword == words.first()) is some(index) {
    forms[index]
  } else {
    "one of {keywords.join(", ")}"
  }

  expected(wanted, words.join(" "))
}
