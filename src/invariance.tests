// Changes to a generated league that have to leave its answer, or a part of it, as it was.
import ./answers { debts_of, summary }
import ./league { League }
import ./resolution { resolve }
import ./round { is_same_round }
import ./small_league { SmallLeague }

test "later agreements never change what earlier ones get" (small: SmallLeague) {
  league = small.each_league()
  settlements = resolve(league).settlements
  for count in 0..settlements.size {
    agreements = settlements[..count].map(settlement => settlement.agreement)
    expect resolve(League { ..league, agreements }).settlements == settlements[..count]
  }
}

test "holding another draft never changes an earlier one" (small: SmallLeague) {
  league = small.each_league()
  rounds = resolve(league).board.rounds
  for id, round in resolve(League { ..league, drafts: league.drafts[..1] }).board.rounds {
    expect round.picks == rounds[id].picks
  }
}

test "holding another draft changes only the debts that were carried forward" (small: SmallLeague) {
  league = small.each_league()
  settlements = resolve(league).settlements
  for index, earlier in resolve(League { ..league, drafts: league.drafts[..1] }).settlements {
    debts = debts_of(settlements[index])
    for at, debt in debts_of(earlier) {
      if debt.status == :carried_forward {
        expect debts[at].attempts.first_items(debt.attempts.size) == debt.attempts
      } else {
        expect debts[at] == debt
      }
    }
  }
}

test "the order in which drafts are listed changes no result" (small: SmallLeague) {
  league = small.each_league()
  forward = resolve(league)
  backward = resolve(League { ..league, drafts: league.drafts.reversed() })
  expect backward.settlements == forward.settlements
  expect backward.board.rounds.size == forward.board.rounds.size
  for id, round in forward.board.rounds { expect is_same_round(backward.board.rounds[id], round) }
}

test "the order in which a group lists its teams changes no result" (small: SmallLeague) {
  league = each(small.long_ranked_round(), small.with_ranks(small.league()))
  expect summary(resolve(small.with_groups_shuffled(league))) == summary(resolve(league))
}
