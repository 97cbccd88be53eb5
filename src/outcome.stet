// What comes of trying one term of an agreement.
import ./agreement { Agreement, Name, RankedPick, Side, Team }
import ./pick { Move }

// A position is a pick's place in its round, counted from 1.
pub type Outcome =
  | conveyed(position: Int)
  | swapped(position: Int, offered: Int)
  | protected(position: Int)
  | not_better(position: Int, offered: Int)
  | not_held(team: Team, pick_of: Team)
  | not_held_among(team: Team, ranked: Frozen<RankedPick>)
  | not_delivered(agreement: Name, by_year: Int)

internal fn not_held(team: Team, side: Side) -> Outcome {
  match side {
    :named(name) => :not_held(team, name)
    :ranked(ranked) => :not_held_among(team, ranked)
  }
}

pub fn Outcome.is_payment(self) -> Bool {
  match self {
    :conveyed(_) | :swapped(_, _) => true
    :protected(_) | :not_better(_, _) | :not_held(_, _) | :not_held_among(_, _) => false
    :not_delivered(_, _) => false
  }
}

// The move, if any, that an outcome makes of the pick at `position`.
pub spec fn Outcome.moves(self, agreement: Agreement, position: Int) -> [Move] {
  Agreement { id, date, from, to, .. } = agreement
  match self {
    :conveyed(given) if position == given => [Move { agreement: id, date, from, to }]
    :swapped(given, returned) if position == given => {
      [Move { agreement: id, date, from, to, swapped_for: returned }]
    }
    :swapped(given, returned) if position == returned => {
      [Move { agreement: id, date, from: to, to: from, swapped_for: given }]
    }
    else => []
  }
}
