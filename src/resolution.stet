// The library's entry point: works out who owns each pick, and what became of each agreement.
import ./agreement { by_seniority }
import ./board { Board }
import ./league { League }
import ./obligation { Settlement, settle }

// There's one settlement for each agreement, with the most senior first.
pub data Resolution { board: Board, settlements: List<Settlement> }

// Fails with a `league.Invalid` if the league has a mistake in it.
pub fn resolve(league: League) -> Resolution {
  // Every agreement is settled once, in order of seniority, and none of its terms goes missing.
  claim if succeeds {
    result.settlements.map(settlement => settlement.agreement) == by_seniority(league.agreements)
      and every settlement in result.settlements { settlement.is_complete() }
  }

  league.validate()
  var board = Board(league.drafts), settlements = List<Settlement>()
  for agreement in by_seniority(league.agreements) {
    settlements.push(settle(edit board, agreement))
  }

  Resolution { board, settlements }
}
