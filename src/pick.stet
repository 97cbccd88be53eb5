// A pick, and the chain of agreements that brought it to its owner.
import time
import ./agreement { Name, Team }

// One link in a pick's chain.
pub data Move {
  agreement: Name,
  date: time.Date,
  from: Team,
  to: Team,
  swapped_for: Int? = none,  // In a swap, the position of the pick that went the other way.
}

// `origin` is the team that earned the pick.
pub type Pick {
  pub readonly origin: Team,
  pub readonly owner: Team,
  pub readonly chain: List<Move>,
}
  // The chain leads from the origin to the owner, with no gap.
  claim every i, move in @chain {
    move.from == if i == 0 { @origin } else { @chain[i - 1].to }
  }
  claim @owner == if @chain.last() is some(move) { move.to } else { @origin }

internal fn Pick.new(origin: Team) -> Pick { Pick { origin, owner: origin, chain: [] } }

internal fn Pick.hand_over(edit self, take move: Move) {
  // No team ever gives away a pick that it doesn't own.
  proved require move.from == @owner

  @owner = move.to
  @chain.push(move)
}
