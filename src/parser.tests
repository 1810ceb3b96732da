import ./generators { script_of }

const cast = "tab a hidden 1 visible 9\nprocess b priority 2\n"

test "reads every kind of line" {
  script = parse("""
    lease 300 renew 50  # A comment.
    network delay 2..8 loss 10%
    seed -4

    tab a hidden 1 visible 9
    process b priority 2
    at 0 switch a
    at 5 request r a -> b
    at 5 link a -> b loss 100%
    at 6 cancel r
    at 7 reply r
    at 8 crash b
    at 9 restart b
    at 20 end
    """)
  a = ProcessId { number: 0 }
  b = ProcessId { number: 1 }
  r = RequestId { number: 0 }
  delay = Delay { shortest: 2, longest: 8 }
  expect script == Script {
    timing: Timing { lease: 300, renewal: 50 },
    conditions: Conditions { delay, loss: 10 },
    seed: -4,
    members: [
      Member { name: "a", priority: 1, visible_priority: 9 },
      Member { name: "b", priority: 2 },
    ],
    requests: [Request { name: "r", from: a, to: b }],
    events: [
      Event { at: 0, action: :switch(a) },
      Event { at: 5, action: :request(r) },
      Event { at: 5, action: :link(Link { from: a, to: b }, Conditions { delay, loss: 100 }) },
      Event { at: 6, action: :cancel(r) },
      Event { at: 7, action: :reply(r) },
      Event { at: 8, action: :crash(b) },
      Event { at: 9, action: :restart(b) },
    ],
    end: 20,
  }
}

expect parse(cast + "at 50 switch a").end == 850

test "a process goes by its own timings, or else the script's, wherever those stand" {
  declared = "tab a hidden 1 visible 9 lease 7 renew 3  # Its own.\nprocess b priority 2"
  script = parse(each("lease 50 renew 20\n{declared}", "{declared}\nlease 50 renew 20"))
  expect script.members.map(member => script.timing_of(member))
    == [Timing { lease: 7, renewal: 3 }, Timing { lease: 50, renewal: 20 }]
}

// When the run ends, given these lines, which are separated by semicolons.
fn end_of(lines: Str) -> Time { script_of(lines).end }

test end_of {
  "lease 70 renew 9"                        => 140
  "process a priority 1 lease 30 renew 900" => 60
  "process a priority 1 lease 30 renew 9; process b priority 1" => 800
  "process a priority 1; process b priority 1 lease 500 renew 9; at 7 crash b" => 1007
}

expect parse("\n\nseed x") fails ScriptError {
  line: 3,
  message: "expected a whole number, but found 'x'",
}

// What's wrong with these lines, which are separated by semicolons and follow the cast.
fn mistake(lines: Str) -> Text {
  _ = script_of(cast + lines) catch e { return e.message }
  "nothing"
}

test mistake {
  "process a priority 1"                         => "a is declared twice"
  "process c priority -1"                        => "expected a priority from 0 to 2^56, but found '-1'"
  "process c\u{1b} priority 1"                   => "a name can't hold a control character"
  "tab c 1 9"                                    => "expected tab NAME hidden N visible N [lease MS renew MS], but found 'tab c 1 9'"
  "tab c hidden 1 visible 9 lease 5"             => "expected lease MS renew MS, but found 'lease 5'"
  "process c priority 1 renew 2"                 => "expected lease MS renew MS, but found 'renew 2'"
  "process c priority 1 renew 2 lease 5"         => "expected lease MS renew MS, but found 'renew 2 lease 5'"
  "process c priority 1 lease 5 renew 2 x"       => "expected lease MS renew MS, but found 'lease 5 renew 2 x'"
  "process c priority 1 lease 5 renew 0"         => "expected milliseconds from 1 to 10^15, but found '0'"
  "process c priority 1 lease 1000000000000001 renew 2" => "expected milliseconds from 1 to 10^15, but found '1000000000000001'"
  "lease 5"                                      => "expected lease MS renew MS, but found 'lease 5'"
  "crash a"                                      => "expected one of process, tab, lease, network, seed, at, but found 'crash a'"
  "lease 0 renew 1"                              => "expected milliseconds from 1 to 10^15, but found '0'"
  "network delay 9..3"                           => "expected milliseconds from 9 to 10^15, but found '3'"
  "network loss 101%"                            => "expected a loss from 0% to 100%, but found '101%'"
  "network slow"                                 => "expected [delay MS[..MS]] [loss N%], but found 'slow'"
  "at 1000000000000001 end"                      => "expected milliseconds from 0 to 10^15, but found '1000000000000001'"
  "at 1 reply"                                   => "expected reply REQUEST, but found 'reply'"
  "at 1 crash a; seed 2"                         => "after the first event, each line has to begin with: at TIME"
  "at 2 crash a; at 1 crash b"                   => "time goes backward, from 2 to 1"
  "at 2 crash a; at 2 end"                       => "the end has to be later than 2"
  "at 2 end; at 3 crash a"                       => "nothing can follow the end"
  "at 1 switch b"                                => "b isn't a tab"
  "at 1 crash c"                                 => "there's no process c"
  "at 1 reply r"                                 => "there's no request r"
  "at 1 restart a"                               => "a hasn't crashed"
  "at 1 crash a; at 2 crash a"                   => "a is down"
  "at 1 crash a; at 2 request r a -> b"          => "a is down"
  "at 1 crash b; at 2 request r a -> b; at 3 reply r" => "b is down"
  "at 1 request r a -> b; at 2 request r b -> a" => "there has already been a request r"
  "at 1 request r a -> b; at 2 reply r; at 3 reply r" => "r has already had its reply"
  "at 1 request r a -> b; at 2 reply r; at 3 cancel r" => "nobody is waiting for r any more"
  "at 1 request r a -> b; at 2 crash a; at 3 cancel r" => "nobody is waiting for r any more"
  "at 1 request r a -> b; at 2 crash a; at 3 reply r" => "nothing"
  "at 1 request r a -> b; at 2 crash b; at 3 cancel r" => "nothing"
}

table LineEnd | text: Str {
  lf          | "\n"
  cr_lf       | "\r\n"
  cr          | "\r"
}

type Filler = blank | comment | declaration | commented_declaration

test "every line is read and counted, however each one ends" (lines: List<(Filler, LineEnd)>) {
  var text = "", names = List<Text>()
  for index, (filler, end) in lines {
    if filler is :declaration | :commented_declaration {
      text.add("process p{index} priority 1")
      names.push("p{index}")
    }

    if filler is :comment | :commented_declaration { text.add("# a comment") }

    // With nothing between them, these would be one line end.
    if text.ends_with("\r") and end is :lf { text.add(" ") }
    text.add(end.text)
  }

  expect parse(text).members.map(member => member.name) == names
  expect parse("{text}at 0 crash gpu") fails ScriptError {
    line: lines.size + 1,
    message: "there's no process gpu",
  }
}
