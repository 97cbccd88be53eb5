// The library's entry point: works out who owns each pick, and what became of each agreement.
import ./agreement { by_seniority }
import ./board { Board }
import ./league { League }
import ./ledger { Entry, Ledger }
import ./obligation { Settlement, settle, settlement_stands }

// There's one settlement for each agreement, with the most senior first.
pub data Resolution { board: Board, settlements: List<Settlement> }

// Every attempt that the settlements report, in order.
spec fn entries_in(settlements: [Settlement]) -> [Entry] {
  settlements.flat_map(settlement => settlement.entries())
}

// Fails with a `league.Invalid` if the league has a mistake in it.
pub fn resolve(league: League) -> Resolution {
  claim succeeds == league.is_valid()

  // Every agreement is settled once, in order of seniority, and none of its terms goes missing.
  claim if succeeds {
    result.settlements.map(settlement => settlement.agreement) == by_seniority(league.agreements)
      and every settlement in result.settlements { settlement.is_complete() }
  }

  // No trade loses, adds or reorders a pick, and every payment is still in its pick's chain at the
  // end.
  claim if succeeds {
    result.board.continues(Board(league.drafts))
      and every draft in league.drafts { result.board.has_picks_of(draft) }
      and every settlement in result.settlements { settlement.agrees_with(result.board) }
  }

  // The board's ledger is just what the settlements report. So by Board's claims, each reported
  // outcome is right for its turn, and every move in a chain is a reported payment, or the other
  // half of its swap.
  claim if succeeds {
    result.board.ledger == Ledger { drafts: league.drafts, entries: entries_in(result.settlements) }
  }

  league.validate()
  var board = Board(league.drafts), settlements = List<Settlement>()
  spec untraded = board
  for agreement in by_seniority(league.agreements) {
    invariant board.continues(untraded)
    invariant board.ledger == Ledger { drafts: league.drafts, entries: entries_in(settlements) }
    invariant every senior in settlements { senior.agrees_with(board) }

    spec before = board
    settlement = settle(edit board, agreement)
    prove every senior in settlements { senior.agrees_with(board) } by {
      settlement_stands(senior, before, board)
    }

    settlements.push(settlement)
  }

  Resolution { board, settlements }
}
