// Writes up a run: each process's timeline with the reason for every boost, what was refused, and
// where a priority wasn't the one that was due. It also sums up the runs of many seeds.
import unicode
import ./gaps { Cause, Evidence }
import ./history { History }
import ./loans { Loan, ProcessId }
import ./script { Script }
import ./seeds { Spread, Survey }
import ./simulation { Outcome }
import ./timeline { Boost, Timeline }
import ./wording

pub fn timelines(script: Script, outcome: Outcome) -> Text {
  var text = "Timelines (ms, priority, reason)\n"
  for number, member in script.members {
    text.add("\n{member.name}\n{timeline_table(script, outcome.timelines[number])}")
  }

  text
}

fn timeline_table(script: Script, timeline: Timeline) -> Text {
  var rows = List<List<Text>>()
  for index, span in timeline.spans {
    period = "  {span.from}..{timeline.spans.get(index + 1)?.from else script.end}"
    match span.state {
      :down => rows.push([period, "-", "down"])
      :own(priority) => rows.push([period, "{priority}", "its own"])
      :boosted(boost) => {
        rows.push([
          period,
          "{boost.grant.loan.priority}",
          "lent by {lender(script, boost.grant.loan)}",
        ])
        rows.push(["", "", "  path: {wording.path(script, boost.grant.loan)}"])
        rows.push(["", "", "  end:  {ending(script, boost)}"])
      }
    }
  }

  unicode.format_table(rows, [:right, :right, :left])
}

fn lender(script: Script, loan: Loan) -> Text {
  origin = script.member(loan.origin)
  if loan.priority == origin.priority { origin.name } else { "{origin.name}, as the visible tab" }
}

fn ending(script: Script, boost: Boost) -> Text {
  match boost.ending {
    :still_held => "still held, last issued at {boost.grant.issued}"
    :lapsed(:expired) => "expired, as no renewal came after the one issued at {boost.grant.issued}"
    :lapsed(flaw) => wording.flaw(script, flaw)
    :outranked => "still valid, but no longer needed"
    :crashed => "lost in the crash"
  }
}

pub fn late_grants(script: Script, outcome: Outcome) -> Text {
  var rows = List<List<Text>>()
  for late in outcome.late_grants {
    grant = late.refusal.grant
    name = script.member(late.process).name
    rows.push([
      "  {late.at}",
      "{name} refused priority {grant.loan.priority}, issued at {grant.issued}",
    ])
    rows.push(["", "  path: {wording.path(script, grant.loan)}"])
    rows.push(["", "  why:  {wording.flaw(script, late.refusal.flaw)}"])
  }

  "Late loans that were refused\n\n{unicode.format_table(rows, [:right, :left])}"
}

pub fn messages(script: Script, outcome: Outcome) -> Text {
  var rows = List<List<Text>>()
  for transmission in outcome.log {
    message = transmission.message
    fate = if transmission.arrives is some(time) { "arrives at {time}" } else { "lost" }
    ends = "{script.member(transmission.from).name} to {script.member(message.to).name}"
    rows.push(["  {transmission.sent}", "{ends}, {fate}"])
    for withdrawal in message.withdrawals {
      rows.push(["", "  withdraw: {wording.withdrawal(script, withdrawal)}"])
    }

    for grant in message.grants {
      path = wording.path(script, grant.loan)
      rows.push(["", "  lend {grant.loan.priority}, issued at {grant.issued}: {path}"])
    }
  }

  "Messages\n\n{unicode.format_table(rows, [:right, :left])}"
}

pub fn totals(script: Script, outcome: Outcome) -> Text {
  "Seed {script.seed}: {outcome.sent.with_noun("message")} sent, {outcome.lost.with_commas()} lost. "
    + "{outcome.expired_on_arrival.with_noun("loan")} expired on the way.\n"
}

pub fn gap_lines(script: Script, evidence: Evidence) -> Text {
  var text = ""
  for number, member in script.members {
    for gap in evidence.gaps(ProcessId { number }) {
      finding = gap.finding
      text.add("{member.name} {gap.from}..{gap.to} ran {finding.ran} due {finding.due} ")
      text.add("({cause(script, finding.cause)}): {wording.path(script, finding.loan)}\n")
    }
  }

  text
}

fn cause(script: Script, reason: Cause) -> Text {
  match reason {
    :low(id, shortfall) => "{script.request(id).name} {shortfall.name}"
    :high(:replied(id)) => "{script.request(id).name} replied"
    :high(:cancelled(id)) => "{script.request(id).name} cancelled"
    :high(:crashed(id)) => "{script.member(id).name} crashed"
    :high(:lowered(id)) => "{script.member(id).name} lowered"
  }
}

pub fn gap_totals(script: Script, outcome: Outcome, dues: [History<Loan>]) -> Text {
  var text = ""
  for number, member in script.members {
    sums = gaps.totals(outcome.timelines[number], dues[number], script.end)
    text.add("{member.name}: low {sums.low} ms, high {sums.high} ms\n")
  }

  text
}

pub fn survey(script: Script, found: Survey) -> Text {
  var text = ""
  for number, member in script.members {
    text.add("{member.name} low: {spread(found.low[number])}\n")
    text.add("{member.name} high: {spread(found.high[number])}\n")
  }

  text + "messages sent: {spread(found.sent)}\n"
}

fn spread(found: Spread) -> Text {
  "median {found.median}, p95 {found.p95}, worst {found.worst} (seed {found.seed})"
}
