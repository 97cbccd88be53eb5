// Why the answer fits the drafts. A valid league gives every round that's due, with each team that
// hasn't forfeited it, and the board keeps those rounds.
part of resolution

proof fn no_debt_is_overdue(league: League, board: Board, settlement: Settlement) {
  require league.is_valid(), league.agreements.has(settlement.agreement)
  require every draft in league.drafts { board.has_picks_of(draft) }
  require settlement.is_complete(), settlement.agrees_with(board)
  claim waits_only_for_later_drafts(settlement, league)

  prove every term in settlement.agreement.all_terms() {
    board.can_decide(term) or league.ends_before(term.year)
  } by {
    due_round_is_known(league, board, term)
  }
}

proof fn due_round_is_known(league: League, board: Board, term: Term) {
  require every draft in league.drafts { board.has_picks_of(draft) }
  claim every draft in league.drafts {
    if draft.year == term.year and term.round <= draft.rounds.size { board.can_decide(term) }
  }

  due = league.drafts.first_where(
    draft => draft.year == term.year and term.round <= draft.rounds.size
  )
  if due is some(draft) {
    index = term.round - 1
    prove board.has_picks_of(draft) and 0 <= index < draft.rounds.size
    prove board.rounds.get(RoundId { year: draft.year, number: index + 1 }) is some(round)
      and round.follows(draft.rounds[index])
  }
}

proof fn no_team_is_left_out(league: League, board: Board, draft: Draft) {
  require league.is_valid(), league.drafts.has(draft), board.has_picks_of(draft)
  claim accounts_for_every_team(board, league, draft)
}
