// A wait is judged truly. `resolve` claims this, and proofs/waits.stet says why.
part of resolution

// Says that the agreement called `id` is reported as delivered, in the draft of `year` or earlier.
spec fn was_delivered_by(settlements: [Settlement], id: Name, year: Int) -> Bool {
  any settlement in settlements {
    settlement.agreement.id == id
      and settlement.original.status == :delivered
      and settlement.original.attempts.last() is some(paid)
      and paid.term.year <= year
  }
}

// Says that a term didn't pay too soon, and that if a wait is blamed, the term has it and the
// reason is true.
spec fn is_true_to_wait(settlements: [Settlement], term: Term, outcome: Outcome) -> Bool {
  if outcome is :not_delivered(id, by_year) {
    term.after is some(wait)
      and id == wait.agreement
      and by_year == term.year - wait.years
      and not was_delivered_by(settlements, id, by_year)
  } else if term.after is some(wait) {
    was_delivered_by(settlements, wait.agreement, term.year - wait.years)
  } else {
    true
  }
}

spec fn keeps_its_waits(settlement: Settlement, settlements: [Settlement]) -> Bool {
  every debt in settlement.debts() {
    every attempt in debt.attempts { is_true_to_wait(settlements, attempt.term, attempt.outcome) }
  }
}
