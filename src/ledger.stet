// The record of every term that was tried, and what the board has to look like as a result. Only
// proofs use it. It states the rules apart from the code that follows them, so keep the two apart.
import ./agreement { Agreement, Team, Term }
import ./board { Draft, RoundId }
import ./pick { Move }
import ./round { Outcome, Round }

pub data Entry { agreement: Agreement, term: Term, outcome: Outcome }

// The entries are in the order in which they were tried.
pub spec data Ledger { drafts: List<Draft>, entries: List<Entry> }

pub spec fn Ledger.plus(self, entries: [Entry]) -> Ledger {
  Ledger { drafts: @drafts, entries: @entries + entries }
}

// The teams that earned a round's picks, or none if its order isn't known.
pub spec fn order_of(drafts: [Draft], id: RoundId) -> List<Team>? {
  draft = try drafts.last()
  if draft.year == id.year and 1 <= id.number <= draft.rounds.size {
    draft.rounds[id.number - 1]
  } else {
    order_of(drafts[..drafts.size - 1], id)
  }
}

// The moves that the recorded payments make of one pick, in order.
pub spec fn Ledger.chain(self, id: RoundId, position: Int) -> [Move] {
  @entries.flat_map(entry => {
    if RoundId.of(entry.term) == id { entry.outcome.moves(entry.agreement, position) } else { [] }
  })
}

// Says that a round has the picks of its draft order, with the recorded moves and no others.
pub spec fn Ledger.explains(self, id: RoundId, round: Round) -> Bool {
  order_of(@drafts, id) is some(order)
    and round.follows(order)
    and every i, pick in round.picks { pick.chain == @chain(id, i + 1) }
}
