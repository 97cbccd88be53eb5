// No pick is taken without a promise. `resolve` claims this, and proofs/moves.stet says why.
part of resolution

// Says that a move is between an agreement's teams, and that one of its terms puts that position
// of that round at stake. A pick only goes back to the giver in a swap, for an earlier one.
spec fn permits(agreement: Agreement, id: RoundId, position: Int, move: Move) -> Bool {
  move.agreement == agreement.id and any term in agreement.all_terms() {
    is_given = move.from == agreement.from and move.to == agreement.to
    is_returned = move.from == agreement.to and move.to == agreement.from
    (term.year, term.round) == (id.year, id.number)
      and term.protected_top < position
      and match move.swapped_for {
        none => not term.is_swap() and is_given
        some(other) =>
          term.is_swap() and ((is_given and position < other) or (is_returned and other < position))
      }
  }
}

spec fn has_only_permitted_moves(board: Board, league: League) -> Bool {
  every id, round in board.rounds {
    every i, pick in round.picks {
      every move in pick.chain {
        any agreement in league.agreements { permits(agreement, id, i + 1, move) }
      }
    }
  }
}
