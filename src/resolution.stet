// The library's entry point: works out who owns each pick, and what became of each agreement.
// For each subject, specs/ defines the words that the claims use, and proofs/ has their lemmas.
part specs/drafts, specs/moves, specs/ranks, specs/seniority, specs/waits
part proofs/drafts, proofs/moves, proofs/ranks, proofs/seniority, proofs/waits

import ./agreement { Agreement, Name, RankedPick, Team, Term, by_seniority, is_senior }
import ./board { Board, Draft, RoundId }
import ./checker { validate }
import ./league { League }
import ./ledger {
  Entry, Holdings, Ledger, delivery_year, fixed_pick, fixes, is_same_words, only_its_round_changes,
  order_of,
}
import ./obligation {
  Attempt, Obligation, Settlement, entries_of, entries_of_all, settle, settlement_stands,
}
import ./outcome { Outcome }
import ./pick { Move }
import ./rank_history { Transfer }

// There's one settlement for each agreement, with the most senior first.
pub data Resolution { board: Board, settlements: List<Settlement> }

// Fails with an `Invalid` if the league has a mistake in it.
pub fn resolve(league: League) -> Resolution {
  claim succeeds == league.is_valid()
  claim terminates
  claim never panics

  // Every agreement is settled once, in order of seniority, and none of its terms goes missing.
  claim if succeeds {
    result.settlements.map(settlement => settlement.agreement) == by_seniority(league.agreements)
      and every settlement in result.settlements { settlement.is_complete() }
  }

  // No trade loses, adds or reorders a pick, and every payment is still in its pick's chain at the
  // end.
  claim if succeeds {
    result.board.continues(Board(league.drafts))
      and every draft in league.drafts { result.board.has_picks_of(draft) }
      and every settlement in result.settlements { settlement.agrees_with(result.board) }
  }

  // The board's ledger is just what the settlements report. So by Board's claims, each reported
  // outcome is right for its turn, and every move in a chain is a reported payment, or the other
  // half of its swap.
  claim if succeeds {
    result.board.ledger == Ledger { drafts: league.drafts, entries: entries_in(result.settlements) }
  }

  // No team loses a pick that it protected or never put at stake, or swaps down by its own right.
  claim if succeeds { has_only_permitted_moves(result.board, league) }

  // No debt is left waiting for a draft that's over.
  claim if succeeds {
    every settlement in result.settlements { waits_only_for_later_drafts(settlement, league) }
  }

  // No pick moves up a place because a team was left out, or down because a forfeit was ignored.
  claim if succeeds {
    every draft in league.drafts { accounts_for_every_team(result.board, league, draft) }
  }

  // No agreement claims a pick that's already used.
  claim if succeeds {
    every agreement in league.agreements {
      every draft in league.drafts { is_in_time_for(agreement, draft) }
    }
  }

  // No term pays too soon after the agreement that it waits for, and none is held back by a false
  // reason. This goes by all the settlements, and not just those that came before the term's turn.
  claim if succeeds {
    every settlement in result.settlements { keeps_its_waits(settlement, result.settlements) }
  }

  // Whatever trades come between, no team passes on another pick than it got under a group and
  // rank, and none pays twice under them with a pick that it had once.
  claim if succeeds {
    every id: RoundId { keeps_ranks(entries_in(result.settlements), id) }
  }

  validate(league)
  var board = Board(league.drafts), settlements = List<Settlement>()
  for agreement in by_seniority(league.agreements) {
    // Nothing happens to the board that a settlement doesn't report.
    invariant board.ledger == Ledger { drafts: league.drafts, entries: entries_in(settlements) }

    spec before = board
    settlement = settle(edit board, agreement)
    prove every senior in settlements { senior.agrees_with(board) } by {
      settlement_stands(senior, before, board)
    }

    settlements.push(settlement)
  }

  proof moves_are_permitted(league, board, settlements)
  prove every settlement in settlements { waits_only_for_later_drafts(settlement, league) } by {
    no_debt_is_overdue(league, board, settlement)
  }

  prove every draft in league.drafts { accounts_for_every_team(board, league, draft) } by {
    no_team_is_left_out(league, board, draft)
  }

  proof waits_are_kept(league, board.ledger, settlements)
  proof ranks_are_kept(league, board.ledger, settlements)

  Resolution { board, settlements }
}

// Every attempt that the settlements report, in order.
spec fn entries_in(settlements: [Settlement]) -> [Entry] {
  settlements.flat_map(settlement => settlement.entries())
}
