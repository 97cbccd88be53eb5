// Why a wait is judged truly. The ledger goes by the entries before a term's turn, and those have
// all of the awaited agreement's, since it's senior.
part of resolution

proof fn waits_are_kept(league: League, ledger: Ledger, settlements: [Settlement]) {
  require league.is_valid(), ledger.is_right(), ledger.entries == entries_in(settlements)
  require is_by_seniority(settlements.map(settlement => settlement.agreement), league.agreements)
  require every settlement in settlements { settlement.is_complete() }
  claim every settlement in settlements { keeps_its_waits(settlement, settlements) }

  prove every turn in 0..settlements.size { waits_for_seniors(settlements, turn) } by {
    awaited_come_first(league, settlements, turn)
  }

  prove every turn, settlement in settlements { keeps_its_waits(settlement, settlements) } by {
    turn_keeps_waits(ledger, settlements, turn)
  }
}

spec fn waits_for_seniors(settlements: [Settlement], turn: Int) -> Bool {
  0 <= turn < settlements.size and every term in settlements[turn].agreement.all_terms() {
    if term.after is some(wait) {
      every later in settlements[turn..] { later.agreement.id != wait.agreement }
    }
  }
}

proof fn awaited_come_first(league: League, settlements: [Settlement], turn: Int) {
  require league.is_valid(), 0 <= turn < settlements.size
  require is_by_seniority(settlements.map(settlement => settlement.agreement), league.agreements)
  claim waits_for_seniors(settlements, turn)

  ordered = settlements.map(settlement => settlement.agreement)
  seniors_come_first(ordered, league.agreements)
  prove league.agreements.has(ordered[turn])
}

spec fn are_distinct_and_complete(settlements: [Settlement]) -> Bool {
  settlements.all_distinct(settlement => settlement.agreement.id)
    and every settlement in settlements { settlement.is_complete() }
}

proof fn turn_keeps_waits(ledger: Ledger, settlements: [Settlement], turn: Int) {
  require ledger.is_right(), ledger.entries == entries_in(settlements)
  require are_distinct_and_complete(settlements), waits_for_seniors(settlements, turn)
  claim keeps_its_waits(settlements[turn], settlements)

  own = settlements[turn].entries()
  prove every at, entry in own { is_true_to_wait(settlements, entry.term, entry.outcome) } by {
    entry_keeps_wait(ledger, settlements, turn, at)
  }
}

proof fn entry_keeps_wait(ledger: Ledger, settlements: [Settlement], turn: Int, at: Int) {
  require ledger.is_right(), ledger.entries == entries_in(settlements)
  require are_distinct_and_complete(settlements), waits_for_seniors(settlements, turn)
  require 0 <= at < settlements[turn].entries().size

  spec entry = settlements[turn].entries()[at]
  claim is_true_to_wait(settlements, entry.term, entry.outcome)

  (seniors, own) = (entries_in(settlements[..turn]), settlements[turn].entries())
  entries_around(settlements, turn)
  past = ledger.before(seniors.size + at)
  prove past.entries == seniors + own[..at] and past.calls_for(entry)
  entries_are_own(settlements[turn])
  if entry.term.after is some(wait) {
    others_change_no_delivery(seniors, own[..at], wait.agreement)
    deliveries_are_reported(settlements[..turn], wait.agreement, entry.term.year - wait.years)
  }
}

proof fn entries_around(settlements: [Settlement], turn: Int) {
  require 0 <= turn < settlements.size
  claim entries_in(settlements)
    == entries_in(settlements[..turn])
      + settlements[turn].entries()
      + entries_in(settlements[turn + 1..])
}

proof fn entries_are_own(settlement: Settlement) {
  require settlement.is_complete()
  claim every entry in settlement.entries() {
    entry.agreement == settlement.agreement and settlement.agreement.all_terms().has(entry.term)
  }
}

proof fn others_change_no_delivery(first: [Entry], rest: [Entry], id: Name) {
  require every entry in rest { not entry.delivers(id) }
  claim delivery_year(first + rest, id) == delivery_year(first, id)
  decreases rest.size

  if rest.size > 0 { others_change_no_delivery(first, rest[..rest.size - 1], id) }
}

// The ledger's deliveries are just those that the settlements report.
proof fn deliveries_are_reported(settlements: [Settlement], id: Name, year: Int) {
  require are_distinct_and_complete(settlements)
  claim was_delivered_by(settlements, id, year)
    == (delivery_year(entries_in(settlements), id) is some(delivery) and delivery <= year)
  decreases settlements.size

  if settlements.last() is some(last) {
    seniors = settlements[..settlements.size - 1]
    deliveries_are_reported(seniors, id, year)
    delivery_after(entries_in(seniors), last, id)
  }
}

proof fn delivery_after(past: [Entry], settlement: Settlement, id: Name) {
  require settlement.is_complete()
  claim delivery_year(past + settlement.entries(), id)
    == if settlement.agreement.id == id and settlement.original.status == :delivered {
      settlement.original.attempts.last()?.term.year
    } else {
      delivery_year(past, id)
    }

  if settlement.agreement.id != id or settlement.original.status != :delivered {
    others_change_no_delivery(past, settlement.entries(), id)
  }
}
