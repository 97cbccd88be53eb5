// Why later agreements change nothing. The senior agreements take the same turns in both leagues,
// and `resolve`'s claims allow only one settlement at each turn.
part of resolution

// The first `count` agreements by seniority are the same in both leagues.
proof fn same_senior_agreements(
  league: League,
  longer: League,
  a: [Agreement],
  b: [Agreement],
  count: Int,
) {
  require league.is_valid(), longer.is_valid(), adds_only_juniors(league, longer)
  require is_by_seniority(a, league.agreements), is_by_seniority(b, longer.agreements)
  require 0 <= count <= a.size
  claim count <= b.size and a[..count] == b[..count]

  if count > 0 {
    at = count - 1
    same_senior_agreements(league, longer, a, b, at)
    seniors_come_first(a, league.agreements)
    if b.find(a[at]) is some(found) {
      if found > at {
        // Then `b[at]` would be among the first `at` of `a`, and so be in `b` twice.
        prove league.agreements.has(b[at]) and is_senior(league.agreements, b[at], a[at])
      }
    }
  }
}

spec fn is_by_seniority(ordered: [Agreement], listed: [Agreement]) -> Bool {
  is_permutation(ordered, listed) and every j, junior in ordered {
    every i in 0..j { is_senior(listed, ordered[i], junior) }
  }
}

// With unique ids, no two agreements are senior to each other, so the senior one comes first.
proof fn seniors_come_first(ordered: [Agreement], listed: [Agreement]) {
  require is_by_seniority(ordered, listed), listed.all_distinct(agreement => agreement.id)
  claim ordered.all_distinct(agreement => agreement.id)
  claim every j, junior in ordered {
    every i, senior in ordered {
      if is_senior(listed, senior, junior) { i < j }
    }
  }
}

// Says that an obligation's terms were tried for just as long as their rounds were known.
spec fn stops_in_time(drafts: [Draft], obligation: Obligation) -> Bool {
  every attempt in obligation.attempts { order_of(drafts, RoundId.of(attempt.term)) is not none }
    and if obligation.remaining.first() is some(next) { order_of(drafts, RoundId.of(next)) is none }
}

spec fn is_settled(drafts: [Draft], settlement: Settlement) -> Bool {
  settlement.is_complete()
    and stops_in_time(drafts, settlement.original)
    and every replacement in settlement.replacements { stops_in_time(drafts, replacement) }
}

// Says that the ledger is right if `entries` come next.
spec fn may_follow(past: Ledger, entries: [Entry]) -> Bool {
  opaque
  past.plus(entries).is_right()
}

proof fn split(past: Ledger, first: [Entry], rest: [Entry]) {
  require may_follow(past, first + rest)
  claim may_follow(past, first) and may_follow(past.plus(first), rest)
}

// This lemma and the next five say that two records which follow the same past are equal, for ever
// larger parts of a resolution.
proof fn same_outcome(past: Ledger, a: Entry, b: Entry) {
  require may_follow(past, [a]), may_follow(past, [b])
  require a.agreement == b.agreement, a.term == b.term
  claim a.outcome == b.outcome

  at = past.entries.size
  prove past.plus([a]).before(at) == past and past.plus([a]).entries[at] == a
}

proof fn same_attempts(
  past: Ledger,
  agreement: Agreement,
  a: [Attempt],
  b: [Attempt],
  is_replacement: Bool,
) {
  require may_follow(past, entries_of(agreement, a, is_replacement)),
    may_follow(past, entries_of(agreement, b, is_replacement))
  require every i in 0..min(a.size, b.size) { a[i].term == b[i].term }
  claim every i in 0..min(a.size, b.size) { a[i] == b[i] }
  decreases a.size

  if a.size > 0 and b.size > 0 {
    (first, other) =
      (entries_of(agreement, a, is_replacement)[0], entries_of(agreement, b, is_replacement)[0])
    split(past, [first], entries_of(agreement, a[1..], is_replacement))
    split(past, [other], entries_of(agreement, b[1..], is_replacement))
    same_outcome(past, first, other)
    same_attempts(past.plus([first]), agreement, a[1..], b[1..], is_replacement)
  }
}

proof fn same_obligation(
  past: Ledger,
  agreement: Agreement,
  terms: [Term],
  a: Obligation,
  b: Obligation,
  is_replacement: Bool,
) {
  require may_follow(past, entries_of(agreement, a.attempts, is_replacement))
  require may_follow(past, entries_of(agreement, b.attempts, is_replacement))
  require a.accounts_for(terms), stops_in_time(past.drafts, a)
  require b.accounts_for(terms), stops_in_time(past.drafts, b)
  require not (a.status == :converted and b.status == :expired)
  require not (a.status == :expired and b.status == :converted)
  claim a == b

  same_attempts(past, agreement, a.attempts, b.attempts, is_replacement)
}

proof fn same_replacements(
  past: Ledger,
  agreement: Agreement,
  terms: [Term],
  a: [Obligation],
  b: [Obligation],
) {
  require may_follow(past, entries_of_all(agreement, a)), replaces(past.drafts, terms, a)
  require may_follow(past, entries_of_all(agreement, b)), replaces(past.drafts, terms, b)
  claim a == b
  decreases a.size

  if a.size > 0 {
    (first, other) =
      (entries_of(agreement, a[0].attempts, true), entries_of(agreement, b[0].attempts, true))
    prove entries_of_all(agreement, a) == first + entries_of_all(agreement, a[1..])
    prove entries_of_all(agreement, b) == other + entries_of_all(agreement, b[1..])
    split(past, first, entries_of_all(agreement, a[1..]))
    split(past, other, entries_of_all(agreement, b[1..]))
    same_obligation(past, agreement, [terms[0]], a[0], b[0], true)
    same_replacements(past.plus(first), agreement, terms[1..], a[1..], b[1..])
  }
}

spec fn replaces(drafts: [Draft], terms: [Term], replacements: [Obligation]) -> Bool {
  replacements.size == terms.size and every i, replacement in replacements {
    replacement.accounts_for([terms[i]])
      and replacement.status != :converted
      and stops_in_time(drafts, replacement)
  }
}

proof fn same_settlement(past: Ledger, a: Settlement, b: Settlement) {
  require may_follow(past, a.entries()), is_settled(past.drafts, a)
  require may_follow(past, b.entries()), is_settled(past.drafts, b)
  require a.agreement == b.agreement
  claim a == b

  agreement = a.agreement
  first = entries_of(agreement, a.original.attempts, false)
  split(past, first, entries_of_all(agreement, a.replacements))
  split(
    past,
    entries_of(agreement, b.original.attempts, false),
    entries_of_all(agreement, b.replacements),
  )
  same_obligation(past, agreement, agreement.terms, a.original, b.original, false)
  if a.original.status == :converted {
    same_replacements(
      past.plus(first),
      agreement,
      agreement.converts_to,
      a.replacements,
      b.replacements,
    )
  }
}

proof fn same_settlements(past: Ledger, a: [Settlement], b: [Settlement]) {
  require may_follow(past, entries_in(a)),
    every settlement in a { is_settled(past.drafts, settlement) }
  require may_follow(past, entries_in(b)),
    every settlement in b { is_settled(past.drafts, settlement) }
  require a.size <= b.size, every i, settlement in a { settlement.agreement == b[i].agreement }
  claim a.is_prefix_of(b)
  decreases a.size

  if a.size > 0 {
    prove entries_in(a) == a[0].entries() + entries_in(a[1..])
    prove entries_in(b) == b[0].entries() + entries_in(b[1..])
    split(past, a[0].entries(), entries_in(a[1..]))
    split(past, b[0].entries(), entries_in(b[1..]))
    same_settlement(past, a[0], b[0])
    same_settlements(past.plus(a[0].entries()), a[1..], b[1..])
  }
}

// The part of `resolve`'s claims that this proof uses.
spec fn answers(resolution: Resolution, league: League) -> Bool {
  Resolution { board, settlements } = resolution
  league.is_valid()
    and is_by_seniority(settlements.map(settlement => settlement.agreement), league.agreements)
    and board.ledger == Ledger { drafts: league.drafts, entries: entries_in(settlements) }
    and every settlement in settlements {
      settlement.is_complete() and settlement.agrees_with(board)
    }
}

proof fn same_seniors(league: League, longer: League, a: Resolution, b: Resolution) {
  require adds_only_juniors(league, longer), answers(a, league), answers(b, longer)
  claim a.settlements.is_prefix_of(b.settlements)

  ordered = a.settlements.map(settlement => settlement.agreement)
  same_senior_agreements(
    league,
    longer,
    ordered,
    b.settlements.map(settlement => settlement.agreement),
    ordered.size,
  )
  start = Ledger { drafts: league.drafts, entries: [] }
  prove start.plus(entries_in(a.settlements)) == a.board.ledger
  prove start.plus(entries_in(b.settlements)) == b.board.ledger
  same_settlements(start, a.settlements, b.settlements)
}
