// The answer fits the drafts: no debt waits for one that's over, no team is left out of one, and no
// trade comes too late for one. `resolve` claims these, and proofs/drafts.stet says why.
part of resolution

spec fn waits_only_for_later_drafts(settlement: Settlement, league: League) -> Bool {
  every debt in settlement.debts() {
    every term in debt.remaining { league.ends_before(term.year) }
  }
}

// Says that in each round of a draft, every team either earned a pick or forfeited it, and not
// both.
spec fn accounts_for_every_team(board: Board, league: League, draft: Draft) -> Bool {
  every index, _ in draft.rounds {
    board.rounds.get(RoundId { year: draft.year, number: index + 1 }) is some(round)
      and every team in league.teams {
        has_pick = any pick in round.picks { pick.origin == team }
        has_forfeit = any forfeit in draft.forfeits {
          forfeit.team == team and if forfeit.round is some(number) { number == index + 1 }
        }

        has_pick != has_forfeit
      }
  }
}

// Says that an agreement has no term or replacement for a draft whose date had passed.
spec fn is_in_time_for(agreement: Agreement, draft: Draft) -> Bool {
  if draft.date is some(last_day) and agreement.date > last_day {
    every term in agreement.terms + agreement.converts_to { term.year != draft.year }
  }
}
