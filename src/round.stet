// One round of one draft, and what a single term of an agreement does to it.
import ./agreement { Agreement, Team, Term }
import ./pick { Move, Pick }

// What came of a term. A position is a pick's place in its round, counted from 1.
pub type Outcome =
  | conveyed(position: Int)
  | protected(position: Int)
  | not_held(team: Team, pick_of: Team)

pub fn Outcome.is_payment(self) -> Bool {
  match self {
    :conveyed(_) => true
    :protected(_) | :not_held(_, _) => false
  }
}

// The picks are in draft order.
pub type Round { pub readonly picks: List<Pick> }

pub fn Round.new(order: [Team]) -> Round { Round { picks: order.map(team => Pick(team)) } }

// Returns the index of `pick_of`'s pick, if `team` holds it.
fn Round.find_held(self, team: Team, pick_of: Team) -> Int? {
  @picks.find_where(pick => pick.owner == team and pick.origin == pick_of)
}

// Says what a term would get from the round as it stands.
fn Round.decide(self, agreement: Agreement, term: Term) -> Outcome {
  pick_of = term.pick_of else agreement.from
  index = @find_held(agreement.from, pick_of) else return :not_held(agreement.from, pick_of)
  position = index + 1
  if position <= term.protected_top { :protected(position) } else { :conveyed(position) }
}

// Pays a term if it can be paid, and says what happened.
pub fn Round.apply(edit self, agreement: Agreement, term: Term) -> Outcome {
  spec before = old @picks

  // No pick is lost, added or reordered, and a term that isn't paid changes nothing.
  claim @picks.size == before.size and every i, pick in @picks { pick.origin == before[i].origin }
  claim result.is_payment() or identical(self, old self)

  // Nothing in the protected range changes hands.
  claim every i, pick in @picks {
    if i < term.protected_top { pick == before[i] }
  }

  // A pick that's conveyed goes from the giver to the receiver, and no other pick moves.
  claim if result is :conveyed(position) {
    1 <= position <= @picks.size
      and before[position - 1].owner == agreement.from
      and @picks[position - 1].owner == agreement.to
      and every i, pick in @picks { i == position - 1 or pick == before[i] }
  }

  outcome = @decide(agreement, term)
  move = Move {
    agreement: agreement.id,
    date: agreement.date,
    from: agreement.from,
    to: agreement.to,
  }

  match outcome {
    :conveyed(position) => @picks[position - 1].hand_over(move)
    :protected(_) | :not_held(_, _) => {}
  }

  outcome
}
