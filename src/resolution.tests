import ./agreement { Agreement, Team, Term }
import ./answers { all_owners, debts_of }
import ./board { Draft, RoundId }
import ./invalid { Invalid }
import ./samples { first_round, pick_of, swap_for, trade }
import ./small_league { SmallLeague }

// Resolves the drafts of 2027 and 2028, in which the order of both rounds is always A, B, C.
fn resolved(agreements: List<Agreement>) -> Resolution {
  drafts = [2027, 2028].map(year => Draft { year, rounds: [["A", "B", "C"], ["A", "B", "C"]] })
  resolve(League { teams: ["A", "B", "C"], drafts, agreements })
}

test "with no agreements, every team keeps its picks" {
  expect all_owners(resolved([]).board) == "ABC ABC ABC ABC"
}

test "a debt that rolls over keeps its seniority, and pushes a later one back" {
  result = resolved([
    trade("junior", "A", "C", [first_round(2028), first_round(2029)], date: "2026-01-01"),
    trade("senior", "A", "B", [first_round(2027, 1), first_round(2028)], date: "2025-01-01"),
  ])

  expect all_owners(result.board) == "ABC ABC BBC ABC"
  junior = result.settlements[1].original
  expect junior.attempts[0].outcome == :not_held("A", "A")
  expect junior.status == :carried_forward and junior.remaining == [first_round(2029)]
}

test "a debt that converts keeps its seniority" {
  second = Term { year: 2028, round: 2 }
  result = resolved([
    trade("junior", "A", "C", [second], date: "2026-01-01"),
    Agreement { ..trade("senior", "A", "B", [first_round(2027, 1)]), converts_to: [second] },
  ])

  expect all_owners(result.board) == "ABC ABC ABC BBC"
  expect result.settlements.map(each => each.original.status) == [:converted, :expired]
}

test "a pick that's still owed can be traded on, and follows in the year that it arrives" {
  whichever_year = [2027, 2028].map(year => Term { year, round: 1, pick_of: "A" })
  result = resolved([
    trade("owed", "A", "B", [first_round(2027, 1), first_round(2028)]),
    trade("traded on", "B", "C", whichever_year),
  ])

  expect all_owners(result.board) == "ABC ABC CBC ABC"
}

test "a debt that's due in a draft with no order is refused, and not carried past it" {
  expect resolved([trade("t", "A", "B", [first_round(2026)])]) fails Invalid {
    problem: :missing_order(2026, 1),
    ..,
  }
}

// B swaps its #2 for A's #1.
const swap_up = trade("swap", "A", "B", [swap_for("B")])

test "a pick that's promised twice is paid once, even by a team that holds both swapped picks" {
  result = resolved([
    swap_up,
    trade("bought", "A", "B", [pick_of("A")]),
    trade("senior", "B", "C", [pick_of("A")]),
    trade("junior", "B", "C", [pick_of("A")]),
    trade("own", "B", "A", [pick_of("B")]),
  ])

  expect result.settlements[3].original.attempts[0].outcome == :not_held("B", "A")
  expect result.settlements[4].original.attempts[0].outcome == :conveyed(1)
  expect all_owners(result.board) == "ACC ABC ABC ABC"
}

test "a pick that's promised twice is paid once, even if the other swapped pick arrives between" {
  result = resolved([
    swap_up,
    trade("senior", "A", "C", [pick_of("A")]),
    trade("bought", "B", "A", [pick_of("B")]),
    trade("junior", "A", "C", [pick_of("A")]),
  ])

  expect result.settlements[3].original.attempts[0].outcome == :not_held("A", "A")
  expect all_owners(result.board) == "ACC ABC ABC ABC"
}

test "a team that's paid a swapped pick again can pass it on again" {
  result = resolved([
    swap_up,
    trade("out", "B", "C", [pick_of("A")]),
    trade("back", "C", "B", [pick_of("A")]),
    trade("out again", "B", "C", [pick_of("A")]),
  ])

  expect all_owners(result.board) == "CAC ABC ABC ABC"
}

// Follows a report's payments in one round. A team that has conveyed a pick may pay with that name
// again only after it's been paid under that name, or has got the pick that stands for it.
fn expect_each_pick_spent_once(result: Resolution, id: RoundId) {
  var names = result.board.rounds[id].picks.map(pick => pick.origin)
  var spent = List<(Team, Team)>()
  for settlement in result.settlements {
    Agreement { from, to, .. } = settlement.agreement
    for debt in debts_of(settlement) {
      Attempt { term, outcome } = debt.attempts.last() else continue
      if RoundId.of(term) != id or not outcome.is_payment() { continue }

      promised = term.pick_of else from
      expect not spent.has((from, promised))
      spent.retain(each => each != (to, promised))
      if outcome is :conveyed(position) {
        spent.retain(each => each != (to, names[position - 1]))
        spent.push((from, promised))
      } else if outcome is :swapped(position, offered) and term.swap_for is some(returned) {
        expect not spent.has((to, returned))
        spent.retain(each => each != (from, returned))
        names.swap(position - 1, offered - 1)
      }
    }
  }
}

test "no team pays twice with a pick that it got once" (small: SmallLeague) {
  result = resolve(small.in_one_round())
  for id, _ in result.board.rounds { expect_each_pick_spent_once(result, id) }
}

test "a swap right converts if its holder has traded away the pick that it would give back" {
  convertible = Agreement { ..swap_up, converts_to: [Term { year: 2028, round: 2 }] }
  expect all_owners(resolved([trade("sold", "B", "C", [pick_of("B")]), convertible]).board)
    == "ACC ABC ABC BBC"
}

test "an agreement from the last day of a year can claim that year's draft, if that's undated" {
  late = trade("t", "A", "B", [first_round(2027)], date: "2027-12-31")
  expect all_owners(resolved([late]).board) == "BBC ABC ABC ABC"
}
