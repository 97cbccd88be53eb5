// Why no pick is taken without a promise. Every move comes from an entry in the ledger, and every
// entry is the right outcome of one of its agreement's terms.
part of resolution

spec fn is_agreed(league: League, entry: Entry) -> Bool {
  league.agreements.has(entry.agreement) and entry.agreement.all_terms().has(entry.term)
}

proof fn moves_are_permitted(league: League, board: Board, settlements: [Settlement]) {
  require board.ledger.entries == entries_in(settlements)
  require every settlement in settlements {
    settlement.is_complete() and league.agreements.has(settlement.agreement)
  }

  claim has_only_permitted_moves(board, league)

  prove every settlement in settlements {
    every entry in settlement.entries() { is_agreed(league, entry) }
  } by {
    entries_are_agreed(league, settlement)
  }

  prove every id, round in board.rounds {
    every i, pick in round.picks {
      every move in pick.chain {
        any agreement in league.agreements { permits(agreement, id, i + 1, move) }
      }
    }
  } by {
    chain_is_permitted(league, board.ledger, id, i + 1)
  }
}

proof fn entries_are_agreed(league: League, settlement: Settlement) {
  require settlement.is_complete(), league.agreements.has(settlement.agreement)
  claim every entry in settlement.entries() { is_agreed(league, entry) }

  terms = settlement.agreement.all_terms()
  prove every attempt in settlement.original.attempts { terms.has(attempt.term) }
}

proof fn chain_is_permitted(league: League, ledger: Ledger, id: RoundId, position: Int) {
  require ledger.is_right(), every entry in ledger.entries { is_agreed(league, entry) }
  claim every move in ledger.chain(id, position) {
    any agreement in league.agreements { permits(agreement, id, position, move) }
  }

  prove every entry in ledger.entries {
    every move in entry.outcome.moves(entry.agreement, position) {
      permits(entry.agreement, RoundId.of(entry.term), position, move)
    }
  }
}
