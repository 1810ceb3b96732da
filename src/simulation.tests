import ./generators { script_of }
import ./parser

// Every message takes 5 ms, and a loan lasts 400 ms and is renewed every 100.
const cast = """
  tab a hidden 1 visible 9
  tab z hidden 1 visible 9
  process b priority 2
  process c priority 2
  process d priority 2
  at 0 switch a
  """

// Plays these events, which are separated by semicolons, and lists when one process's priority
// changed, as TIME=PRIORITY.
fn priorities(name: Str, events: Str) -> Text {
  script = script_of("{cast}; {events}")
  index = script.members.find_where(member => member.name == name) else panic("no such process")
  var spans = copy run(script).timelines[index].spans
  spans.dedup_by(span => span.state.priority())
  spans
    .map(span => "{span.from}={span.state.priority().map(level => "{level}") else "down"}")
    .join(" ")
}

const chain = "at 0 request ab a -> b; at 0 request bc b -> c; at 0 request cd c -> d"

test "urgency runs down a chain, and a tab switch takes it back" {
  events = "{chain}; at 1000 switch z"
  expect priorities("a", events) == "0=9 1000=1"
  expect priorities("b", events) == "0=2 5=9 1005=2"
  expect priorities("d", events) == "0=2 15=9 1015=2"
}

test "a request that ends takes back only what lies beyond it" {
  expect priorities("b", "{chain}; at 150 reply bc") == "0=2 5=9"
  expect priorities("c", "{chain}; at 150 reply bc") == "0=2 10=9 150=2"
  expect priorities("c", "{chain}; at 150 cancel bc") == "0=2 10=9 155=2"
  expect priorities("d", "{chain}; at 150 cancel bc") == "0=2 15=9 160=2"
}

test "a new request passes on a loan without waiting for its renewal" {
  expect priorities("c", "at 0 request ab a -> b; at 30 request bc b -> c") == "0=2 35=9"
}

test "a circle lets go one lease after the last renewal of an origin that crashed" {
  events = "{chain}; at 0 request db d -> b; at 250 crash a; at 60000 end"
  expect priorities("b", events) == "0=2 5=9 600=2"
  expect priorities("c", events) == "0=2 10=9 600=2"
  expect priorities("d", events) == "0=2 15=9 600=2"
}

test "an origin in a circle doesn't get its own urgency back" {
  events = "at 0 request ab a -> b; at 0 request ba b -> a; at 0 request aa a -> a; at 250 switch z"
  expect priorities("a", events) == "0=9 250=2"
  expect priorities("b", events) == "0=2 5=9 255=2"
}

test "a loan whose withdrawal is lost runs out" {
  events = "at 0 request ab a -> b; at 150 link a -> b loss 100%; at 160 cancel ab"
  expect priorities("b", events) == "0=2 5=9 500=2"
}

test "a loan that only expired comes back with the next renewal" {
  events = "at 0 request ab a -> b; at 50 link a -> b loss 100%; at 650 link a -> b"
  expect priorities("b", events) == "0=2 5=9 400=2 705=9"
}

test "urgency gets down a chain again once a slow link has recovered" {
  events = "{chain}; at 50 link b -> c delay 900; at 650 link b -> c; at 3000 end"
  expect priorities("d", events) == "0=2 15=9 400=2 715=9"
}

// The renewal of time 100 arrives at 300, long after the withdrawal of time 120.
const overtaken = "at 0 request ab a -> b; at 100 link a -> b delay 200; at 101 link a -> b"

test "a late renewal doesn't revive a loan, even after a restart" {
  withdrawn = "{overtaken}; at 120 {each("cancel ab", "switch z")}"
  expect priorities("b", withdrawn) == "0=2 5=9 125=2"
  expect priorities("b", "{withdrawn}; at 150 crash b; at 160 restart b")
    == "0=2 5=9 125=2 150=down 160=2"
}

test "nor does a late renewal that took another path" {
  diamond = "at 0 link c -> d delay 200; {chain}; at 0 request bd b -> d"
  expect priorities("d", "{diamond}; at 120 cancel ab") == "0=2 10=9 130=2"
}

test "nor does one whose withdrawal is lost or slow, once the tab's lower priority has arrived" {
  // The renewal of time 100 arrives at 450, and the hidden tab's renewal of time 250 at 255.
  events = "at 0 request ab a -> b; at 100 link a -> b delay 350; "
    + "at 101 link a -> b {each("loss 100%", "delay 900")}; at 150 switch z; at 151 link a -> b"
  expect priorities("b", events) == "0=2 5=9 255=2"
}

test "a renewal that arrives both withdrawn and expired counts as expired" {
  delay = each(400, 420, 460)
  events = "at 0 request ab a -> b; at 100 link a -> b delay {delay}; at 101 link a -> b"
  outcome = run(script_of("{cast}; {events}; at 150 cancel ab"))
  expect outcome.expired_on_arrival == 1 and outcome.late_grants.is_empty()
}

test "a tab that's shown again lends again" {
  events = "{overtaken}; at 120 switch z; at 140 switch a"
  expect priorities("b", events) == "0=2 5=9 125=2 145=9"
}

test "a restart forgets the process's own requests, but not those that wait on it" {
  events = "{chain}; at 150 crash b; at 150 restart b"
  expect priorities("b", events) == "0=2 5=9 150=2 205=9"
  expect priorities("c", events) == "0=2 10=9 500=2"
}

test "a tab that's shown while it's down restarts as the visible one" {
  expect priorities("z", "at 0 crash z; at 10 switch z; at 20 restart z") == "0=down 20=9"
}

test "idle time costs nothing" {
  events = "at 999999999999000 request ab a -> b; at 1000000000000000 end"
  expect priorities("b", events) == "0=2 999999999999005=9"
}

test "of equal loans, the timeline names the last to expire, and not the last issued" {
  script = parser.parse("""
    process disk priority 0
    process long priority 5 lease 900 renew 800
    process short priority 5 lease 50 renew 800
    at 0 link long -> disk delay 15
    at 0 request one long -> disk
    at 10 request two short -> disk
    at 500 end
    """)
  [_, span] = run(script).timelines[0].spans else panic("one boost lasts to the end")
  expect span.from == 15 and span.state is :boosted(boost) and boost.grant.loan.origin.number == 1
}

test "a late renewal with a long lease is still refused after the holder's own lease" {
  // The renewal of time 100 arrives at 1600, and is good until 2100.
  script = parser.parse("""
    process disk priority 0 lease 50 renew 10
    process sync priority 5 lease 2000 renew 100
    at 0 request save sync -> disk
    at 100 link sync -> disk delay 1500
    at 101 link sync -> disk
    at 120 {each("cancel", "reply")} save
    """)
  outcome = run(script)
  expect outcome.timelines[0].spans.map(span => span.state.priority()) == [0, 5, 0]
  expect outcome.late_grants.map(late => late.at) == [1600]
}
