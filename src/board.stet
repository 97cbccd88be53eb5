// Every round whose order is known.
import ./agreement { Agreement, Team, Term }
import ./round { Outcome, Round }

// Each round lists the teams that earned its picks, in order, before any trades.
pub data Draft { year: Int, rounds: List<List<Team>> }

pub data RoundId { year: Int, number: Int }
pub type Board { pub readonly rounds: Map<RoundId, Round> }

pub fn RoundId.of(term: Term) -> RoundId { RoundId { year: term.year, number: term.round } }

pub fn Board.new(drafts: [Draft]) -> Board {
  var rounds = Map<RoundId, Round>()
  for draft in drafts {
    for index, order in draft.rounds {
      rounds[RoundId { year: draft.year, number: index + 1 }] = Round(order)
    }
  }

  Board { rounds }
}

pub fn Board.can_decide(self, term: Term) -> Bool { @rounds.has(RoundId.of(term)) }

// Returns none if the order of the term's round isn't known.
pub fn Board.apply(edit self, agreement: Agreement, term: Term) -> Outcome? {
  edit round = @rounds.get(RoundId.of(term)) else return none
  round.apply(agreement, term)
}
