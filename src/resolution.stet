// The library's entry point: works out who owns each pick, and what became of each agreement.
part proofs/ranks, proofs/resolution, proofs/seniority, proofs/waits

import ./agreement { Agreement, Name, RankedPick, Team, Term, by_seniority, outranks }
import ./board { Board, Draft, RoundId }
import ./league { League }
import ./ledger {
  Entry, Holdings, Ledger, delivery_year, fixed_pick, fixes, is_same_words, only_its_round_changes,
  order_of,
}
import ./obligation {
  Attempt, Obligation, Settlement, entries_of, entries_of_all, settle, settlement_stands,
}
import ./outcome { Outcome }
import ./pick { Move }
import ./rank_history { Transfer }

// There's one settlement for each agreement, with the most senior first.
pub data Resolution { board: Board, settlements: List<Settlement> }

// Every attempt that the settlements report, in order.
spec fn entries_in(settlements: [Settlement]) -> [Entry] {
  settlements.flat_map(settlement => settlement.entries())
}

// Says that a move is between an agreement's teams, and that one of its terms puts that position
// of that round at stake. A pick only goes back to the giver in a swap, for an earlier one.
spec fn permits(agreement: Agreement, id: RoundId, position: Int, move: Move) -> Bool {
  move.agreement == agreement.id and any term in agreement.all_terms() {
    is_given = move.from == agreement.from and move.to == agreement.to
    is_returned = move.from == agreement.to and move.to == agreement.from
    (term.year, term.round) == (id.year, id.number)
      and term.protected_top < position
      and match move.swapped_for {
        none => not term.is_swap() and is_given
        some(other) =>
          term.is_swap() and ((is_given and position < other) or (is_returned and other < position))
      }
  }
}

spec fn has_only_permitted_moves(board: Board, league: League) -> Bool {
  every id, round in board.rounds {
    every i, pick in round.picks {
      every move in pick.chain {
        any agreement in league.agreements { permits(agreement, id, i + 1, move) }
      }
    }
  }
}

spec fn waits_only_for_later_drafts(settlement: Settlement, league: League) -> Bool {
  every debt in [settlement.original] + settlement.replacements {
    every term in debt.remaining { league.ends_before(term.year) }
  }
}

// Says that in each round of a draft, every team either earned a pick or forfeited it, and not
// both.
spec fn accounts_for_every_team(board: Board, league: League, draft: Draft) -> Bool {
  every index, _ in draft.rounds {
    board.rounds.get(RoundId { year: draft.year, number: index + 1 }) is some(round)
      and every team in league.teams {
        has_pick = any pick in round.picks { pick.origin == team }
        has_forfeit = any forfeit in draft.forfeits {
          forfeit.team == team and if forfeit.round is some(number) { number == index + 1 }
        }

        has_pick != has_forfeit
      }
  }
}

// Says that an agreement has no term or replacement for a draft whose date had passed.
spec fn is_in_time_for(agreement: Agreement, draft: Draft) -> Bool {
  if draft.date is some(last_day) and agreement.date > last_day {
    every term in agreement.terms + agreement.converts_to { term.year != draft.year }
  }
}

// Says that the agreement called `id` is reported as delivered, in the draft of `year` or earlier.
spec fn was_delivered_by(settlements: [Settlement], id: Name, year: Int) -> Bool {
  any settlement in settlements {
    settlement.agreement.id == id
      and settlement.original.status == :delivered
      and settlement.original.attempts.last() is some(paid)
      and paid.term.year <= year
  }
}

// Says that a term didn't pay too soon, and that if a wait is blamed, the term has it and the
// reason is true.
spec fn is_true_to_wait(settlements: [Settlement], term: Term, outcome: Outcome) -> Bool {
  if outcome is :not_delivered(id, by_year) {
    term.after is some(wait)
      and id == wait.agreement
      and by_year == term.year - wait.years
      and not was_delivered_by(settlements, id, by_year)
  } else if term.after is some(wait) {
    was_delivered_by(settlements, wait.agreement, term.year - wait.years)
  } else {
    true
  }
}

spec fn keeps_its_waits(settlement: Settlement, settlements: [Settlement]) -> Bool {
  every debt in [settlement.original] + settlement.replacements {
    every attempt in debt.attempts { is_true_to_wait(settlements, attempt.term, attempt.outcome) }
  }
}

// The sides of an entry, if it's a payment in round `id`.
spec fn transfers_of(entry: Entry, id: RoundId) -> [Transfer] {
  if RoundId.of(entry.term) != id { return [] }

  Agreement { from, to, .. } = entry.agreement
  Term { pick_among, swap_among, .. } = entry.term
  match entry.outcome {
    :conveyed(position) => [Transfer { position, from, to, among: pick_among }]
    :swapped(better, worse) => [
      Transfer { position: better, from, to, among: pick_among, swapped_for: worse },
      Transfer { position: worse, from: to, to: from, among: swap_among, swapped_for: better },
    ]
    else => []
  }
}

spec fn transfers_in(entries: [Entry], id: RoundId) -> [Transfer] {
  entries.flat_map(entry => transfers_of(entry, id))
}

spec fn is_under(transfer: Transfer, ranked: RankedPick) -> Bool {
  transfer.among is some(words) and is_same_words(words, ranked)
}

// The pick that `team` ends with for the one at `position`, after its swaps among the transfers.
spec fn after_swaps(transfers: [Transfer], team: Team, position: Int) -> Int {
  last = transfers.last() else return position
  held = after_swaps(transfers[..transfers.size - 1], team, position)
  if last.from == team and last.position == held { last.swapped_for else held } else { held }
}

// Says that `team` gets a pick under a group and rank, or conveys one outright under them.
spec fn fixes_anew(transfers: [Transfer], team: Team, ranked: RankedPick) -> Bool {
  any each in transfers {
    is_under(each, ranked) and (each.to == team or (each.from == team and each.swapped_for is none))
  }
}

// Says that `team` gets the pick at `position`, or another under a group and rank.
spec fn gets_again(transfers: [Transfer], team: Team, ranked: RankedPick, position: Int) -> Bool {
  any each in transfers {
    each.to == team and (each.position == position or is_under(each, ranked))
  }
}

// Says that a team which pays in the words of an earlier transfer gives the pick that it got then,
// or what it swapped that for. If it conveyed the pick then, it has been paid again since.
spec fn is_true_to_rank(earlier: Transfer, between: [Transfer], later: Transfer) -> Bool {
  team = later.from
  if later.among is some(ranked) and is_under(earlier, ranked) {
    (if earlier.to == team and not fixes_anew(between, team, ranked) {
      later.position == after_swaps(between, team, earlier.position)
    })
      and (if earlier.from == team and earlier.swapped_for is none {
        gets_again(between, team, ranked, earlier.position)
      })
  }
}

spec fn keeps_ranks_between(entries: [Entry], id: RoundId, i: Int, j: Int) -> Bool {
  0 <= i < j < entries.size and every earlier in transfers_of(entries[i], id) {
    every later in transfers_of(entries[j], id) {
      is_true_to_rank(earlier, transfers_in(entries[i + 1..j], id), later)
    }
  }
}

spec fn keeps_ranks(entries: [Entry], id: RoundId) -> Bool {
  every j in 0..entries.size {
    every i in 0..j { keeps_ranks_between(entries, id, i, j) }
  }
}

// Fails with a `league.Invalid` if the league has a mistake in it.
pub fn resolve(league: League) -> Resolution {
  claim succeeds == league.is_valid()
  claim terminates
  claim never panics

  // Every agreement is settled once, in order of seniority, and none of its terms goes missing.
  claim if succeeds {
    result.settlements.map(settlement => settlement.agreement) == by_seniority(league.agreements)
      and every settlement in result.settlements { settlement.is_complete() }
  }

  // No trade loses, adds or reorders a pick, and every payment is still in its pick's chain at the
  // end.
  claim if succeeds {
    result.board.continues(Board(league.drafts))
      and every draft in league.drafts { result.board.has_picks_of(draft) }
      and every settlement in result.settlements { settlement.agrees_with(result.board) }
  }

  // The board's ledger is just what the settlements report. So by Board's claims, each reported
  // outcome is right for its turn, and every move in a chain is a reported payment, or the other
  // half of its swap.
  claim if succeeds {
    result.board.ledger == Ledger { drafts: league.drafts, entries: entries_in(result.settlements) }
  }

  // No team loses a pick that it protected or never put at stake, or swaps down by its own right.
  claim if succeeds { has_only_permitted_moves(result.board, league) }

  // No debt is left waiting for a draft that's over.
  claim if succeeds {
    every settlement in result.settlements { waits_only_for_later_drafts(settlement, league) }
  }

  // No pick moves up a place because a team was left out, or down because a forfeit was ignored.
  claim if succeeds {
    every draft in league.drafts { accounts_for_every_team(result.board, league, draft) }
  }

  // No agreement claims a pick that's already used.
  claim if succeeds {
    every agreement in league.agreements {
      every draft in league.drafts { is_in_time_for(agreement, draft) }
    }
  }

  // No term pays too soon after the agreement that it waits for, and none is held back by a false
  // reason. This goes by all the settlements, and not just those that came before the term's turn.
  claim if succeeds {
    every settlement in result.settlements { keeps_its_waits(settlement, result.settlements) }
  }

  // Whatever trades come between, no team passes on another pick than it got under a group and
  // rank, and none pays twice under them with a pick that it had once.
  claim if succeeds {
    every id: RoundId { keeps_ranks(entries_in(result.settlements), id) }
  }

  league.validate()
  var board = Board(league.drafts), settlements = List<Settlement>()
  for agreement in by_seniority(league.agreements) {
    // Nothing happens to the board that a settlement doesn't report.
    invariant board.ledger == Ledger { drafts: league.drafts, entries: entries_in(settlements) }

    spec before = board
    settlement = settle(edit board, agreement)
    prove every senior in settlements { senior.agrees_with(board) } by {
      settlement_stands(senior, before, board)
    }

    settlements.push(settlement)
  }

  proof moves_are_permitted(league, board, settlements)
  prove every settlement in settlements { waits_only_for_later_drafts(settlement, league) } by {
    no_debt_is_overdue(league, board, settlement)
  }

  prove every draft in league.drafts { accounts_for_every_team(board, league, draft) } by {
    no_team_is_left_out(league, board, draft)
  }

  proof waits_are_kept(league, board.ledger, settlements)
  proof ranks_are_kept(league, board.ledger, settlements)

  Resolution { board, settlements }
}

// Says that `longer` has the drafts and agreements of `league`, ranked the same way, and that any
// others are junior to them all. Those may be listed anywhere.
pub spec fn adds_only_juniors(league: League, longer: League) -> Bool {
  longer.drafts == league.drafts and every agreement in league.agreements {
    longer.agreements.has(agreement) and every other in longer.agreements {
      if outranks(longer.agreements, other, agreement) {
        league.agreements.has(other) and outranks(league.agreements, other, agreement)
      }
    }
  }
}

// A later agreement never changes what an earlier one gets.
pub proof fn later_agreements_change_nothing(league: League, longer: League) {
  require adds_only_juniors(league, longer)
  claim if resolve(league) returns before and resolve(longer) returns after {
    before.settlements.is_prefix_of(after.settlements)
  }

  if resolve(league) returns before and resolve(longer) returns after {
    same_seniors(league, longer, before, after)
  }
}

// Says that the agreement at `at` has the latest date, and is listed last among those that do.
pub spec fn is_latest(listed: [Agreement], at: Int) -> Bool {
  0 <= at < listed.size and every i, other in listed {
    other.date < listed[at].date or (other.date == listed[at].date and i <= at)
  }
}

// The same in terms of dates alone, so that a mistake in `adds_only_juniors` can't leave the rule
// about nothing. Striking out the latest agreement leaves every other settlement as it was.
pub proof fn latest_agreement_changes_nothing(league: League, longer: League, latest: Int) {
  require is_latest(longer.agreements, latest)
  require league.drafts == longer.drafts, league.agreements == longer.agreements.without(latest)
  claim if resolve(league) returns before and resolve(longer) returns after {
    before.settlements.is_prefix_of(after.settlements)
  }

  if longer.is_valid() { later_agreements_change_nothing(league, longer) }
}
