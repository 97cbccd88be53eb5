// The pick that a group and rank come to mean for a team that has traded under them.
import ./agreement { Agreement, RankedPick, Team, Term }
import ./answers { debts_of, report_on }
import ./league { League }
import ./obligation { Attempt }
import ./resolution { resolve }
import ./samples { among, best, monthly, own_pick, pick_of, swap_for, trade, worst }
import ./small_league { SmallLeague }

const order: Str = "ATL BOS CHI DEN MIA"

// BOS takes ATL's #1 for its own #2.
const the_swap = trade("swap", "ATL", "BOS", [swap_for("BOS")])

fn the_best() -> Term { among(best(1, "ATL/BOS")) }
fn the_worst() -> Term { among(worst(1, "ATL/BOS")) }

test "a team that buys the best and the worst of a swap's picks passes each on in those words" {
  agreements = monthly([
    the_swap,
    trade("buy-best", "BOS", "CHI", [the_best()]),
    trade("buy-worst", "ATL", "CHI", [the_worst()]),
    trade("sell-best", "CHI", "DEN", [the_best()]),
    trade("sell-worst", "CHI", "MIA", [the_worst()]),
  ])

  expect report_on([order], agreements) == """
    2027 round 1
      #1  DEN  ATL -> BOS (swap, swap for #2) -> CHI (buy-best) -> DEN (sell-best)
      #2  MIA  BOS -> ATL (swap, swap for #1) -> CHI (buy-worst) -> MIA (sell-worst)
      #3  CHI  own pick
      #4  DEN  own pick
      #5  MIA  own pick

    Agreements, most senior first
      swap (2025-01-01), ATL to BOS: delivered
        ATL's 2027 round 1 in a swap for BOS's: took #1 for #2
      buy-best (2025-02-01), BOS to CHI: delivered
        the best of ATL/BOS in 2027 round 1: conveyed #1
      buy-worst (2025-03-01), ATL to CHI: delivered
        the worst of ATL/BOS in 2027 round 1: conveyed #2
      sell-best (2025-04-01), CHI to DEN: delivered
        the best of ATL/BOS in 2027 round 1: conveyed #1
      sell-worst (2025-05-01), CHI to MIA: delivered
        the worst of ATL/BOS in 2027 round 1: conveyed #2

    """
}

test "the best means the pick that a swap won under it, and then the one that comes back for that" {
  agreements = monthly([
    the_swap,
    trade("buy", "ATL", "CHI", [own_pick]),
    trade("win-best", "BOS", "CHI", [Term { ..the_best(), swap_for: "CHI" }]),
    trade("guarded", "CHI", "DEN", [Term { ..among(best(1, "BOS/ATL")), protected_top: 1 }]),
    trade("lose-it", "CHI", "MIA", [swap_for("MIA")]),
    trade("sell-best", "CHI", "DEN", [the_best()]),
  ])

  expect report_on([order], agreements) == """
    2027 round 1
      #1  MIA  ATL -> BOS (swap, swap for #2) -> CHI (win-best, swap for #3) -> MIA (lose-it, swap for #5)
      #2  CHI  BOS -> ATL (swap, swap for #1) -> CHI (buy)
      #3  BOS  CHI -> BOS (win-best, swap for #1)
      #4  DEN  own pick
      #5  DEN  MIA -> CHI (lose-it, swap for #1) -> DEN (sell-best)

    Agreements, most senior first
      swap (2025-01-01), ATL to BOS: delivered
        ATL's 2027 round 1 in a swap for BOS's: took #1 for #2
      buy (2025-02-01), ATL to CHI: delivered
        ATL's 2027 round 1: conveyed #2
      win-best (2025-03-01), BOS to CHI: delivered
        the best of ATL/BOS in 2027 round 1 in a swap for CHI's: took #1 for #3
      guarded (2025-04-01), CHI to DEN: expired
        the best of BOS/ATL in 2027 round 1, top 1 protected: stayed home at #1
      lose-it (2025-05-01), CHI to MIA: delivered
        CHI's 2027 round 1 in a swap for MIA's: took #1 for #5
      sell-best (2025-06-01), CHI to DEN: delivered
        the best of ATL/BOS in 2027 round 1: conveyed #5

    """
}

test "the best that's promised again pays only once the team has that very pick back" {
  agreements = monthly([
    the_swap,
    trade("sell-best", "BOS", "DEN", [the_best()]),
    trade("buy", "ATL", "BOS", [own_pick]),
    trade("again", "BOS", "MIA", [the_best()]),
    trade("buy-back", "DEN", "BOS", [pick_of("BOS")]),
    trade("third-time", "BOS", "CHI", [among(best(1, "BOS/ATL"))]),
  ])

  expect report_on([order], agreements) == """
    2027 round 1
      #1  CHI  ATL -> BOS (swap, swap for #2) -> DEN (sell-best) -> BOS (buy-back) -> CHI (third-time)
      #2  BOS  BOS -> ATL (swap, swap for #1) -> BOS (buy)
      #3  CHI  own pick
      #4  DEN  own pick
      #5  MIA  own pick

    Agreements, most senior first
      swap (2025-01-01), ATL to BOS: delivered
        ATL's 2027 round 1 in a swap for BOS's: took #1 for #2
      sell-best (2025-02-01), BOS to DEN: delivered
        the best of ATL/BOS in 2027 round 1: conveyed #1
      buy (2025-03-01), ATL to BOS: delivered
        ATL's 2027 round 1: conveyed #2
      again (2025-04-01), BOS to MIA: expired
        the best of ATL/BOS in 2027 round 1: BOS didn't hold the best of ATL/BOS
      buy-back (2025-05-01), DEN to BOS: delivered
        BOS's 2027 round 1: conveyed #1
      third-time (2025-06-01), BOS to CHI: delivered
        the best of BOS/ATL in 2027 round 1: conveyed #1

    """
}

test "a second promise of the best doesn't take a pick that was bought as the worst" {
  agreements = monthly([
    the_swap,
    trade("buy-best", "BOS", "CHI", [the_best()]),
    trade("sell-best", "CHI", "DEN", [the_best()]),
    trade("buy-worst", "ATL", "CHI", [the_worst()]),
    trade("again", "CHI", "BOS", [the_best()]),
    trade("sell-worst", "CHI", "MIA", [the_worst()]),
  ])

  expect report_on([order], agreements) == """
    2027 round 1
      #1  DEN  ATL -> BOS (swap, swap for #2) -> CHI (buy-best) -> DEN (sell-best)
      #2  MIA  BOS -> ATL (swap, swap for #1) -> CHI (buy-worst) -> MIA (sell-worst)
      #3  CHI  own pick
      #4  DEN  own pick
      #5  MIA  own pick

    Agreements, most senior first
      swap (2025-01-01), ATL to BOS: delivered
        ATL's 2027 round 1 in a swap for BOS's: took #1 for #2
      buy-best (2025-02-01), BOS to CHI: delivered
        the best of ATL/BOS in 2027 round 1: conveyed #1
      sell-best (2025-03-01), CHI to DEN: delivered
        the best of ATL/BOS in 2027 round 1: conveyed #1
      buy-worst (2025-04-01), ATL to CHI: delivered
        the worst of ATL/BOS in 2027 round 1: conveyed #2
      again (2025-05-01), CHI to BOS: expired
        the best of ATL/BOS in 2027 round 1: CHI didn't hold the best of ATL/BOS
      sell-worst (2025-06-01), CHI to MIA: delivered
        the worst of ATL/BOS in 2027 round 1: conveyed #2

    """
}

test "a pick that one rank means is counted for the others, even if no name finds it" {
  agreements = monthly([
    the_swap,
    trade("buy", "ATL", "CHI", [own_pick]),
    trade("win-best", "BOS", "CHI", [Term { ..the_best(), swap_for: "CHI" }]),
    trade("sell-second", "CHI", "MIA", [among(best(2, "ATL/BOS"))]),
    trade("sell-best", "CHI", "DEN", [the_best()]),
  ])

  expect report_on([order], agreements) == """
    2027 round 1
      #1  DEN  ATL -> BOS (swap, swap for #2) -> CHI (win-best, swap for #3) -> DEN (sell-best)
      #2  MIA  BOS -> ATL (swap, swap for #1) -> CHI (buy) -> MIA (sell-second)
      #3  BOS  CHI -> BOS (win-best, swap for #1)
      #4  DEN  own pick
      #5  MIA  own pick

    Agreements, most senior first
      swap (2025-01-01), ATL to BOS: delivered
        ATL's 2027 round 1 in a swap for BOS's: took #1 for #2
      buy (2025-02-01), ATL to CHI: delivered
        ATL's 2027 round 1: conveyed #2
      win-best (2025-03-01), BOS to CHI: delivered
        the best of ATL/BOS in 2027 round 1 in a swap for CHI's: took #1 for #3
      sell-second (2025-04-01), CHI to MIA: delivered
        the 2nd best of ATL/BOS in 2027 round 1: conveyed #2
      sell-best (2025-05-01), CHI to DEN: delivered
        the best of ATL/BOS in 2027 round 1: conveyed #1

    """
}

test "the worst finds nothing once the group's only pick is sold, however it's listed" {
  group = each("ATL/BOS", "BOS/ATL")
  agreements = monthly([
    trade("first-swap", "BOS", "CHI", [swap_for("CHI")]),
    trade("buy", "CHI", "BOS", [own_pick]),
    trade("second-swap", "ATL", "BOS", [swap_for("BOS")]),
    trade("sell-best", "BOS", "DEN", [among(best(1, group))]),
    trade("sell-worst", "BOS", "MIA", [among(worst(1, group))]),
    trade("sell-own", "BOS", "ATL", [own_pick]),
    trade("sell-chi", "BOS", "CHI", [pick_of("CHI")]),
  ])

  expect report_on([order], agreements).replace(group, "ATL/BOS") == """
    2027 round 1
      #1  DEN  ATL -> BOS (second-swap, swap for #3) -> DEN (sell-best)
      #2  CHI  BOS -> CHI (first-swap, swap for #3) -> BOS (buy) -> CHI (sell-chi)
      #3  ATL  CHI -> BOS (first-swap, swap for #2) -> ATL (second-swap, swap for #1)
      #4  DEN  own pick
      #5  MIA  own pick

    Agreements, most senior first
      first-swap (2025-01-01), BOS to CHI: delivered
        BOS's 2027 round 1 in a swap for CHI's: took #2 for #3
      buy (2025-02-01), CHI to BOS: delivered
        CHI's 2027 round 1: conveyed #2
      second-swap (2025-03-01), ATL to BOS: delivered
        ATL's 2027 round 1 in a swap for BOS's: took #1 for #3
      sell-best (2025-04-01), BOS to DEN: delivered
        the best of ATL/BOS in 2027 round 1: conveyed #1
      sell-worst (2025-05-01), BOS to MIA: expired
        the worst of ATL/BOS in 2027 round 1: BOS didn't hold the worst of ATL/BOS
      sell-own (2025-06-01), BOS to ATL: expired
        BOS's 2027 round 1: BOS didn't hold its own pick
      sell-chi (2025-07-01), BOS to CHI: delivered
        CHI's 2027 round 1: conveyed #2

    """
}

// What a report says of one side of a term. `position` is none if `from` had no pick to give.
data Offer {
  from: Team,
  to: Team,
  among: Frozen<RankedPick>?,
  position: Int? = none,
  is_paid: Bool = false,
  swapped_for: Int? = none,
}

// A group and rank, for one team.
type Words = (Team, List<Team>, Int?, Int?)

fn Offer.words_for(self, team: Team) -> Words? {
  ranked = try @among
  (team, ranked.teams.sorted(), ranked.best, ranked.worst)
}

fn offers_in(agreement: Agreement, attempt: Attempt) -> List<Offer> {
  Agreement { from, to, .. } = agreement
  is_paid = attempt.outcome.is_payment()
  promised = Offer { from, to, among: attempt.term.pick_among, is_paid }
  returned = Offer { from: to, to: from, among: attempt.term.swap_among, is_paid }
  match attempt.outcome {
    :conveyed(position) | :protected(position) => [Offer { ..promised, position }]
    :swapped(position, offered) | :not_better(position, offered) => [
      Offer { ..promised, position, swapped_for: offered },
      Offer { ..returned, position: offered, swapped_for: position },
    ]
    :not_held(team, _) | :not_held_among(team, _) => [
      if team == from { promised } else { returned },
    ]
    :not_delivered(_, _) => []
  }
}

// The offers of each term that was tried, in order.
fn turns_of(league: League) -> List<List<Offer>> {
  resolve(league).settlements.flat_map(settlement => {
    debts = debts_of(settlement)
    debts.flat_map(debt => debt.attempts.map(attempt => offers_in(settlement.agreement, attempt)))
  })
}

test "a team passes on the pick that it got under a rank, or its swap" (small: SmallLeague) {
  league = small.long_ranked_round()
  var owners = copy league.drafts[0].rounds[0], got = Map<Words, Int>()
  for offers in turns_of(league) {
    for offer in offers {
      words = offer.words_for(offer.from) else continue
      pick = got.get(words) else continue
      expect offer.position == if owners[pick - 1] == offer.from { some(pick) } else { none }
    }

    for offer in offers.filter(offer => offer.is_paid) {
      position = offer.position else panic("a payment has a pick")
      owners[position - 1] = offer.to
      if offer.words_for(offer.to) is some(words) { got[words] = position }

      returned = offer.swapped_for else continue
      for words in got.keys() {
        if words.0 == offer.from and got[words] == position { got[words] = returned }
      }
    }
  }
}

test "a rank pays again only after its pick comes back, or another under it" (small: SmallLeague) {
  var gone = Map<Words, Int?>()
  for offers in turns_of(each(small.long_ranked_round(), small.with_ranks(small.in_one_round()))) {
    paid = offers.filter(offer => offer.is_paid)
    for offer in paid {
      words = offer.words_for(offer.from) else continue
      expect not gone.has(words)
      if offer.swapped_for is none { gone[words] = offer.position }
    }

    for offer in paid {
      gone.retain((words, position) => {
        words.0 != offer.to or (position != offer.position and words != offer.words_for(offer.to))
      })
    }
  }
}
