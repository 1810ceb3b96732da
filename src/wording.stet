// Puts loans and withdrawals into words, with the names that the script gave.
import ./ledger { Flaw }
import ./loans { Loan, Withdrawal }
import ./script { Script }

// As in "news -[page]-> net -[cache]-> disk".
pub fn path(script: Script, loan: Loan) -> Text {
  var text = copy script.member(loan.origin).name
  for hop in loan.path {
    text.add(" -[{script.request(hop.request).name}]-> {script.member(hop.to).name}")
  }

  text
}

pub fn withdrawal(script: Script, notice: Withdrawal) -> Text {
  match notice.reason {
    :restarted(id) => "{script.member(id).name} restarted at {notice.at}"
    :lowered(id) => "{script.member(id).name} lowered its priority at {notice.at}"
    :request_ended(id) => "request {script.request(id).name} ended at {notice.at}"
  }
}

pub fn flaw(script: Script, reason: Flaw) -> Text {
  match reason {
    :withdrawn(notice) => "withdrawn, as {withdrawal(script, notice)}"
    :expired => "expired"
    :older_than_process => "issued before the process restarted"
  }
}
