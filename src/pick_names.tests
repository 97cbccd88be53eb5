// The names under which a team can give a pick that it got by trade.
import ./agreement { Agreement, Name, Team, Term }
import ./answers { debts_of, report_on }
import ./league { League }
import ./resolution { resolve }
import ./samples { monthly, pick_of, trade }
import ./small_league { SmallLeague }

fn swap_right(id: Name, from: Team, to: Team) -> Agreement {
  trade(id, from, to, [Term { ..pick_of("ATL"), swap_for: to }])
}

test "the winner of a second swap passes the pick on, once, under the name that it won it by" {
  agreements = monthly([
    swap_right("first-swap", "ATL", "BOS"),
    swap_right("second-swap", "ATL", "CHI"),
    trade("passed-on", "CHI", "DEN", [pick_of("ATL")]),
    trade("again", "CHI", "BOS", [pick_of("ATL")]),
    trade("onward", "DEN", "BOS", [pick_of("ATL")]),
  ])

  expect report_on(["ATL BOS CHI DEN"], agreements) == """
    2027 round 1
      #1  BOS  ATL -> BOS (first-swap, swap for #2)
      #2  BOS  BOS -> ATL (first-swap, swap for #1) -> CHI (second-swap, swap for #3) -> DEN (passed-on) -> BOS (onward)
      #3  ATL  CHI -> ATL (second-swap, swap for #2)
      #4  DEN  own pick

    Agreements, most senior first
      first-swap (2025-01-01), ATL to BOS: delivered
        ATL's 2027 round 1 in a swap for BOS's: took #1 for #2
      second-swap (2025-02-01), ATL to CHI: delivered
        ATL's 2027 round 1 in a swap for CHI's: took #2 for #3
      passed-on (2025-03-01), CHI to DEN: delivered
        ATL's 2027 round 1: conveyed #2
      again (2025-04-01), CHI to BOS: expired
        ATL's 2027 round 1: CHI didn't hold ATL's pick
      onward (2025-05-01), DEN to BOS: delivered
        ATL's 2027 round 1: conveyed #2

    """
}

test "the loser of a swap passes on the pick that came back, and protections go by that pick" {
  agreements = monthly([
    swap_right("first-swap", "ATL", "BOS"),
    swap_right("second-swap", "BOS", "CHI"),
    trade("guarded", "BOS", "DEN", [Term { ..pick_of("ATL"), protected_top: 3 }]),
    trade("passed-on", "BOS", "DEN", [Term { ..pick_of("ATL"), protected_top: 2 }]),
  ])

  expect report_on(["ATL BOS CHI DEN"], agreements) == """
    2027 round 1
      #1  CHI  ATL -> BOS (first-swap, swap for #2) -> CHI (second-swap, swap for #3)
      #2  ATL  BOS -> ATL (first-swap, swap for #1)
      #3  DEN  CHI -> BOS (second-swap, swap for #1) -> DEN (passed-on)
      #4  DEN  own pick

    Agreements, most senior first
      first-swap (2025-01-01), ATL to BOS: delivered
        ATL's 2027 round 1 in a swap for BOS's: took #1 for #2
      second-swap (2025-02-01), BOS to CHI: delivered
        ATL's 2027 round 1 in a swap for CHI's: took #1 for #3
      guarded (2025-03-01), BOS to DEN: expired
        ATL's 2027 round 1, top 3 protected: stayed home at #3
      passed-on (2025-04-01), BOS to DEN: delivered
        ATL's 2027 round 1, top 2 protected: conveyed #3

    """
}

test "a team with two picks that it got under one name gives the earlier, and only that" {
  agreements = monthly([
    swap_right("first-swap", "ATL", "BOS"),
    swap_right("second-swap", "ATL", "CHI"),
    swap_right("third-swap", "ATL", "DEN"),
    trade("sold", "DEN", "CHI", [pick_of("ATL")]),
    trade("passed-on", "CHI", "LAC", [pick_of("ATL")]),
    trade("again", "CHI", "BOS", [pick_of("ATL")]),
  ])

  expect report_on(["ATL BOS CHI DEN LAC"], agreements) == """
    2027 round 1
      #1  BOS  ATL -> BOS (first-swap, swap for #2)
      #2  LAC  BOS -> ATL (first-swap, swap for #1) -> CHI (second-swap, swap for #3) -> LAC (passed-on)
      #3  CHI  CHI -> ATL (second-swap, swap for #2) -> DEN (third-swap, swap for #4) -> CHI (sold)
      #4  ATL  DEN -> ATL (third-swap, swap for #3)
      #5  LAC  own pick

    Agreements, most senior first
      first-swap (2025-01-01), ATL to BOS: delivered
        ATL's 2027 round 1 in a swap for BOS's: took #1 for #2
      second-swap (2025-02-01), ATL to CHI: delivered
        ATL's 2027 round 1 in a swap for CHI's: took #2 for #3
      third-swap (2025-03-01), ATL to DEN: delivered
        ATL's 2027 round 1 in a swap for DEN's: took #3 for #4
      sold (2025-04-01), DEN to CHI: delivered
        ATL's 2027 round 1: conveyed #3
      passed-on (2025-05-01), CHI to LAC: delivered
        ATL's 2027 round 1: conveyed #2
      again (2025-06-01), CHI to BOS: expired
        ATL's 2027 round 1: CHI didn't hold ATL's pick

    """
}

// Adds a promise of `name`'s pick that's junior to all the others, and says whether it's paid.
fn can_give(league: League, team: Team, name: Team) -> Bool {
  other = league.teams.first_where(each => each != team) else panic("a trade has two teams")
  probe = trade("probe", team, other, [pick_of(name)], date: "2026-12-31")
  settlements = resolve(League { ..league, agreements: league.agreements + [probe] }).settlements
  settlements.last()?.original.status == :delivered
}

test "a team that's just been paid has a pick under each of the term's names" (small: SmallLeague) {
  whole = small.in_one_round()
  var league = League { ..whole, agreements: [] }
  for settlement in resolve(whole).settlements {
    league.agreements.push(settlement.agreement)
    debts = debts_of(settlement)
    paid = debts.last_where(debt => debt.status == :delivered) else continue
    term = paid.attempts[paid.attempts.size - 1].term
    Agreement { from, to, .. } = settlement.agreement
    promised = term.pick_of else from
    expect can_give(league, to, promised)
    if term.swap_for is some(returned) {
      expect can_give(league, to, returned)
      expect can_give(league, from, promised) and can_give(league, from, returned)
    }
  }
}
