// What each kind of payment does to a round, as `Round.apply` claims. These say what a team can
// count on, beside the exact rules in ledger.stet. Their lemmas are in proofs/payments.stet.
part of round

// Says that each pick's chain has grown since `before` by just the moves that an outcome makes.
spec fn Round.has_moves(self, before: Round, agreement: Agreement, outcome: Outcome) -> Bool {
  @picks.size == before.picks.size and every i, pick in @picks {
    pick.chain == before.picks[i].chain + outcome.moves(agreement, i + 1)
  }
}

// Says that a term conveyed the pick at `position` outright.
spec fn is_conveyance(
  before: Round,
  after: Round,
  agreement: Agreement,
  term: Term,
  position: Int,
) -> Bool {
  Agreement { from, to, .. } = agreement
  names = before.holdings.promised_names(from, term, position)

  // The pick goes from the giver to the receiver, and no other pick moves.
  is_moved = not term.is_swap()
    and changes_hands(before, after, position, from, to)
    and every i, pick in after.picks { i == position - 1 or before.picks.get(i) == pick }

  // The receiver has a pick to give under each name that the term used, and that very pick to give
  // under its group and rank.
  can_pass_on = after.holdings.has_each_name(to, names)
    and if term.pick_among is some(ranked) { after.holdings.gives_under(to, ranked, position) }

  // A second promise finds nothing to take, under any of those names or that group and rank.
  pays_once = every name in names { after.holdings.meant(from, name) is none }
    and if term.pick_among is some(ranked) { after.holdings.gives_under(from, ranked, none) }

  is_moved and can_pass_on and (from == to or pays_once)
}

// Says that a term swapped the picks at `better` and `worse`.
spec fn is_exchange(
  before: Round,
  after: Round,
  agreement: Agreement,
  term: Term,
  better: Int,
  worse: Int,
) -> Bool {
  Agreement { from, to, .. } = agreement
  names = before.holdings.promised_names(from, term, better)
    + before.holdings.returned_names(to, term, worse)

  // The receiver gets the earlier pick and the giver the later one, and no other pick moves.
  are_moved = term.is_swap()
    and better < worse
    and changes_hands(before, after, better, from, to)
    and changes_hands(before, after, worse, to, from)
    and every i, pick in after.picks {
      i == better - 1 or i == worse - 1 or before.picks.get(i) == pick
    }

  // Both teams have a pick to give under each name that the term used.
  have_names = after.holdings.has_each_name(to, names) and after.holdings.has_each_name(from, names)

  // A team that got its pick under a group and rank has that very pick to give under them.
  have_ranks = (if term.pick_among is some(ranked) {
    after.holdings.gives_under(to, ranked, better)
  }) and (if term.swap_among is some(ranked) { after.holdings.gives_under(from, ranked, worse) })

  are_moved and have_names and (from == to or have_ranks)
}

spec fn changes_hands(before: Round, after: Round, position: Int, from: Team, to: Team) -> Bool {
  before.picks.get(position - 1)?.owner == from and after.picks.get(position - 1)?.owner == to
}
