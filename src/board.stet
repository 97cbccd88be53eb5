// Every round whose order is known.
import ./agreement { Agreement, Team, Term }
import ./round { Outcome, Round }

// Each round lists the teams that earned its picks, in order, before any trades.
pub data Draft { year: Int, rounds: List<List<Team>> }

pub data RoundId { year: Int, number: Int }
pub type Board { pub readonly rounds: Map<RoundId, Round> }

pub fn RoundId.of(term: Term) -> RoundId { RoundId { year: term.year, number: term.round } }

pub spec fn has_one_per_year(drafts: [Draft]) -> Bool {
  every i, draft in drafts {
    every j in 0..i { drafts[j].year != draft.year }
  }
}

// Says that each of a draft's rounds is on the board, with exactly the picks of its order.
pub spec fn Board.has_picks_of(self, draft: Draft) -> Bool {
  every index, order in draft.rounds {
    @rounds.get(RoundId { year: draft.year, number: index + 1 }) is some(round)
      and round.follows(order)
  }
}

pub fn Board.new(drafts: [Draft]) -> Board {
  claim if has_one_per_year(drafts) {
    every draft in drafts { result.has_picks_of(draft) }
  }

  var board = Board { rounds: Map() }
  for draft in drafts { board.add(draft) }
  board
}

fn Board.add(edit self, draft: Draft) {
  claim @has_picks_of(draft)
  claim every id: RoundId {
    id.year == draft.year or identical(@rounds.get(id), (old @rounds).get(id))
  }

  for index, order in draft.rounds {
    @rounds[RoundId { year: draft.year, number: index + 1 }] = Round(order)
  }
}

pub spec fn Board.can_decide(self, term: Term) -> Bool { @rounds.has(RoundId.of(term)) }

// Says that the board has the same rounds as `earlier`, and that each continues from there.
pub spec fn Board.continues(self, earlier: Board) -> Bool {
  every id: RoundId {
    @rounds.has(id) == earlier.rounds.has(id)
      and if @rounds.has(id) { @rounds[id].continues(earlier.rounds[id]) }
  }
}

pub spec fn Board.confirms(self, agreement: Agreement, term: Term, outcome: Outcome) -> Bool {
  @can_decide(term) and @rounds[RoundId.of(term)].confirms(agreement, outcome)
}

// Returns none if the order of the term's round isn't known.
pub fn Board.apply(edit self, agreement: Agreement, term: Term) -> Outcome? {
  claim @continues(old self)
  claim if result is some(outcome) {
    @confirms(agreement, term, outcome)
  } else {
    not @can_decide(term)
  }

  edit round = @rounds.get(RoundId.of(term)) else return none
  round.apply(agreement, term)
}
