// Every round whose order is known.
import time
import ./agreement { Agreement, Name, RoundNumber, Team, Term }
import ./ledger { Entry, Ledger, delivery_year, only_its_round_changes, order_of, stays_right }
import ./outcome { Outcome }
import ./round { Round }

// Each round lists the teams that earned its picks, in order, before any trades.
pub data Draft {
  year: Int,
  rounds: List<List<Team>>,
  forfeits: List<Forfeit> = [],
  date: time.Date? = none,  // The last day on which its picks can be traded.
}

// A team has no pick in this round, or in any round of the draft if none is given.
pub data Forfeit { team: Team, round: RoundNumber? = none }

pub data RoundId { year: Int, number: Int }

pub type Board {
  pub readonly rounds: Map<RoundId, Round>,
  delivered_in: Map<Name, Int>,  // The year in which each agreement was delivered, if it has been.
  internal readonly ledger: ProofOnly<Ledger>,
}
  // It has exactly the drafts' rounds, and nothing happens to them that isn't in the ledger.
  claim every id: RoundId {
    @rounds.has(id) == (order_of(@ledger.drafts, id) is not none)
  }
  claim every id: RoundId {
    if @rounds.has(id) { @ledger.explains(id, @rounds[id]) }
  }
  claim every id: Name { @delivered_in.get(id) == delivery_year(@ledger.entries, id) }
  claim @ledger.is_right()

pub fn RoundId.of(term: Term) -> RoundId {
  // Other claims call this too, so they wouldn't notice a mistake in it.
  claim result.year == term.year and result.number == term.round

  RoundId { year: term.year, number: term.round }
}

pub spec fn has_one_per_year(drafts: [Draft]) -> Bool {
  every i, draft in drafts {
    every j in 0..i { drafts[j].year != draft.year }
  }
}

// Says that each of a draft's rounds is on the board, with exactly the picks of its order.
pub spec fn Board.has_picks_of(self, draft: Draft) -> Bool {
  every index, order in draft.rounds {
    @rounds.get(RoundId { year: draft.year, number: index + 1 }) is some(round)
      and round.follows(order)
  }
}

pub spec fn Draft.has_one_pick_per_team(self) -> Bool {
  every order in @rounds { order.all_distinct(team => team) }
}

internal fn Board.new(drafts: [Draft]) -> Board {
  proved require every draft in drafts { draft.has_one_pick_per_team() }
  claim result.ledger == Ledger { drafts, entries: [] }
  claim if has_one_per_year(drafts) {
    every draft in drafts { result.has_picks_of(draft) }
  }

  var rounds = Map<RoundId, Round>()
  for at, draft in drafts {
    invariant every id: RoundId {
      match order_of(drafts[..at], id) {
        some(order) => rounds.has(id) and rounds[id].is_untraded(order)
        none => not rounds.has(id)
      }
    }

    add_rounds(edit rounds, draft)
  }

  Board { rounds, delivered_in: Map(), ledger: proof_only(Ledger { drafts, entries: [] }) }
}

fn add_rounds(edit rounds: Map<RoundId, Round>, draft: Draft) {
  proved require draft.has_one_pick_per_team()
  claim every id: RoundId {
    if id.year == draft.year and 1 <= id.number <= draft.rounds.size {
      rounds.has(id) and rounds[id].is_untraded(draft.rounds[id.number - 1])
    } else {
      identical(rounds.get(id), (old rounds).get(id))
    }
  }

  for index, order in draft.rounds {
    rounds[RoundId { year: draft.year, number: index + 1 }] = Round(order)
  }
}

pub spec fn Board.can_decide(self, term: Term) -> Bool { @rounds.has(RoundId.of(term)) }

// Says that the board has the same rounds as `earlier`, and that each continues from there.
pub spec fn Board.continues(self, earlier: Board) -> Bool {
  every id: RoundId {
    @rounds.has(id) == earlier.rounds.has(id)
      and if @rounds.has(id) { @rounds[id].continues(earlier.rounds[id]) }
  }
}

pub spec fn Board.confirms(self, agreement: Agreement, term: Term, outcome: Outcome) -> Bool {
  @can_decide(term) and @rounds[RoundId.of(term)].confirms(agreement, outcome)
}

// Returns the reason that a term can't pay, if it has a wait that isn't met.
fn Board.unmet_wait(self, term: Term) -> Outcome? {
  proved require term.can_count_back()

  wait = try term.after
  by_year = term.year - wait.years
  if @delivered_in.get(wait.agreement) is some(year) and year <= by_year { return none }
  :not_delivered(wait.agreement, by_year)
}

// Returns none if the order of the term's round isn't known.
internal fn Board.apply(
  edit self,
  agreement: Agreement,
  term: Term,
  is_replacement: Bool,
) -> Outcome? {
  proved require term.can_count_back()
  claim @continues(old self)
  claim if result is some(outcome) {
    @confirms(agreement, term, outcome)
      and @ledger == (old @ledger).plus([Entry { agreement, term, outcome, is_replacement }])
  } else {
    not @can_decide(term) and @ledger == old @ledger
  }

  if not @rounds.has(RoundId.of(term)) { return none }

  outcome = @unmet_wait(term) else @rounds[RoundId.of(term)].apply(agreement, term)
  if outcome.is_payment() and not is_replacement { @delivered_in[agreement.id] = term.year }

  spec entry = Entry { agreement, term, outcome, is_replacement }
  prove @ledger.calls_for(entry)
  proof stays_right(@ledger, entry)
  @ledger = proof_only(@ledger.plus([entry]))
  prove every id: RoundId {
    if @rounds.has(id) { @ledger.explains(id, @rounds[id]) }
  } by {
    only_its_round_changes(old @ledger, entry, id)
  }

  outcome
}
