// How a process works out what to send in a step.
//
// Through each request it takes back what's no longer valid, renews its own loan when that's due,
// and passes on the latest loan of each origin that's above its own priority. But it may hold far
// more loans than one step touches, so it looks only at what has changed. `Ledger.changes` collects
// that as the step's inputs are handled, and is cleared once `lend` has dealt with it.
//
// What to take back: `Doubts`.
// - `changes.doubted` has each borrowed loan that has expired or had its basis withdrawn.
// - The process's own loans aren't in the ledger, so `Process.own_loans` lists those.
// - Each request checks only what it lent of these, unless the request itself has ended.
//
// What to pass on: `Offers`.
// - `changes.origins` has each origin with a loan that has arrived or is in doubt.
// - A loan can also fall due without changing, when the process's own priority drops below it. So
//   one that's held back is noted in the `Backlog`, which gives it up then.
// - `Wait.floor` is the lowest that the process's own priority has been during a request. Above its
//   floor, a request has carried the latest of every origin's loans that aren't in the backlog, so
//   the changes and the backlog are all that it needs. A request that's new, or whose floor is
//   above today's priority, is offered every loan instead. That's why the backlog can leave out
//   whatever is at or below every floor.
//
// The last three claims on the type `Process` say that nothing is missed this way.
part of process

// The loans that may have been withdrawn or have expired since the process's step at `since`.
data Doubts { loans: List<Loan>, since: Time }

// The borrowed loans that are to be passed on in one step.
data Offers {
  own_priority: Priority,
  changed: List<Grant>,
  all: List<Grant>,  // It's left empty if every request has caught up.
}

fn Offers.for_wait(self, wait: Wait) -> [Grant] {
  from self

  if wait.has_caught_up(@own_priority) { @changed } else { @all }
}

// Tells each process that this one waits on what has changed for it since its last step.
fn Process.lend(edit self, since: Time) -> List<Message> {
  proved require since <= @ledger.now
  claim identical(self, Process {
    ..old self,
    waits: @waits,
    sent: @sent,
    backlog: @backlog,
    own_loans: @own_loans,
  })

  // It has dealt with all of the ledger's changes.
  claim every wait in @waits { wait.doubts_only(@ledger, @own_loans) }
  claim every wait in @waits {
    every loan: Loan { wait.has_kept_up(@sent, @ledger.held, @backlog, loan) }
  }

  claim @sent == old @sent + result
  claim every hop: Hop { @is_waiting(hop) == (old self).is_waiting(hop) }
  claim every message in result { @can_back(message) and @may_send(message) }
  claim every message in result { carries_origins_withdrawals(message, @ledger) }
  claim every wait in @waits { @ledger.now < wait.renew_at and @has_passed_all_on(wait.hop) }
  claim if (old self).is_due_to_renew() {
    every wait in @waits { wait.renew_at == @ledger.now + @renewal }
  }

  claim has_settled_all_invalid(old @sent, @sent, @ledger)

  if @waits.is_empty() { return [] }

  own = Grant { loan: Loan { origin: @id, priority: @own_priority, path: [] }, issued: @ledger.now }
  @own_loans.push_unique(own.loan)
  doubts = @gather_doubts(since)
  offers = choose_offers(edit @backlog, @ledger, @waits, @own_priority, @sent)
  var messages = List<Message>()
  for index, edit wait in @waits {
    // The requests that are done have lent all that they should.
    invariant @sent == old @sent + messages
    invariant every message in messages { @can_back(message) and (old self).may_send(message) }
    invariant every each in @waits { each.has_sent_its_loans(@sent) }
    invariant every each in @waits {
      each.renew_at <= @ledger.now or each.has_renewed(@sent, own.loan, @renewal)
    }

    invariant every done in @waits[..index] { done.is_over or @ledger.now < done.renew_at }

    invariant every at in 0..index {
      was = (old @waits)[at]
      @waits[at].hop == was.hop
        and @waits[at].floor == min(was.floor else @own_priority, @own_priority)
        and (@waits[at].is_over or every source in offers.for_wait(was) {
          has_lent(@sent, source.loan, was.hop, source.issued)
        })
    }

    invariant every each in @waits { each.is_watched(@ledger, @own_loans) }
    invariant every done in @waits[..index] { done.doubts_only(@ledger, @own_loans) }

    // A grant that's no longer valid has been settled, unless its request is still to come.
    invariant every each in @waits { each.is_sound(@ledger) }
    invariant every done in @waits[..index] { not done.is_over or done.has_none_withdrawn(@ledger) }
    invariant every sent in old @sent {
      every grant in sent.grants {
        @ledger.is_valid(grant)
          or is_settled(@sent, @ledger, sent.to, grant)
          or any later in index..@waits.size { @waits[later].tracks(sent.to, grant) }
      }
    }

    invariant tracks_all_unsettled(@waits, @sent, @ledger)

    message = wait.update(@ledger, doubts, own, offers.for_wait(wait), @renewal)
    if not message.withdrawals.is_empty() or not message.grants.is_empty() {
      @sent = proof_only(@sent + [message])
      messages.push(message)
    }
  }

  prove every at in 0..@waits.size {
    if not @waits[at].is_over {
      @has_passed_all_on(@waits[at].hop)
        and every loan: Loan { @waits[at].has_kept_up(@sent, @ledger.held, @backlog, loan) }
    }
  } by {
    was = (old @waits)[at]
    offered = offers.for_wait(was)
    catches_up(was, @waits[at], old @sent, messages, @ledger.held, @backlog, offered, @own_priority)
  }

  @waits.retain(wait => not wait.is_over)
  messages
}

fn Process.gather_doubts(self, since: Time) -> Doubts {
  claim result.since == since
  claim every wait in @waits { wait.doubts_only(@ledger, result.loans) }

  var doubts = Doubts { loans: copy @ledger.changes.doubted, since }

  // The ledger doesn't hold the process's own loans, so its changes never show that a fall in
  // priority or a restart has ended them. There's only one for each priority, so it's cheap to
  // doubt them all for as long as the ledger remembers either.
  if @ledger.knows_end_of(:priority_of(@id)) { doubts.loans.extend(@own_loans) }
  doubts
}

// This isn't a method, since the claims of `Process` don't hold from when loans leave the backlog
// until they have been sent. It's inline as nearly every step calls it.
inline fn choose_offers(
  edit backlog: Backlog,
  ledger: Ledger,
  waits: [Wait],
  own: Priority,
  sent: ProofOnly<List<Message>>,
) -> Offers {
  proved require every wait in waits {
    every loan: Loan {
      ledger.changes.origins.has(loan.origin) or wait.has_kept_up(sent, ledger.held, backlog, loan)
    }
  }

  claim result.own_priority == own
  claim every wait in waits {
    wait.needs_only(result.for_wait(wait), sent, ledger.held, backlog, own)
  }

  held = ledger.held
  floor = lowest_floor(waits, own)
  changed = passing.changed_loans_to_pass_on(edit backlog, held, ledger.changes.origins, own, floor)
  all: List<Grant> = if waits.all(wait => wait.has_caught_up(own)) {
    []
  } else {
    passing.all_loans_to_pass_on(edit backlog, held, own, floor)
  }

  Offers { own_priority: own, changed, all }
}

// The lowest floor that any of the requests will have after this step.
fn lowest_floor(waits: [Wait], own: Priority) -> Priority {
  claim result <= own and every wait in waits { result <= (wait.floor else own) }

  var floor = own
  for wait in waits { floor = min(floor, wait.floor else floor) }
  floor
}
