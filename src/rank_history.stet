// What one round's payments under groups and ranks mean for the terms that come after them.
import ./agreement { RankedPick, Team }
import ./ledger { fixed_name, has_conveyed, is_same_group, is_same_words }

// A pick that moved under a group and rank, which meant `name`. `conveyed` is its position if it
// went outright, and none if it went in a swap.
pub data RankedMove { ranked: RankedPick, name: Team, from: Team, to: Team, conveyed: Int? = none }

// `conveyed` has the positions of the picks that a team has conveyed outright under a group, and
// `fixed` has the name that a group and rank have come to mean for a team. Groups are sorted in
// both, since the order of its teams doesn't make another group.
pub type RankHistory {
  internal readonly moves: ProofOnly<List<RankedMove>>,
  conveyed: Map<(Team, List<Team>), List<Int>>,
  fixed: Map<(Team, RankedPick), Team>,
}
  claim every team: Team {
    every ranked: RankedPick {
      @fixed.get((team, sort_group(ranked))) == fixed_name(@moves, team, ranked)
    }
  }
  claim every team: Team {
    every ranked: RankedPick {
      every position: Int {
        (@conveyed.get((team, sort_group(ranked).teams)) is some(positions)
            and positions.has(position))
          == has_conveyed(@moves, team, ranked, position)
      }
    }
  }

fn sort_group(ranked: RankedPick) -> RankedPick {
  RankedPick { ..ranked, teams: ranked.teams.sorted() }
}

proof fn sorts_alike(a: RankedPick, b: RankedPick) {
  claim (sort_group(a).teams == sort_group(b).teams) == is_same_group(a, b)
  claim (sort_group(a) == sort_group(b)) == is_same_words(a, b)
}

internal fn RankHistory.new() -> RankHistory {
  RankHistory { moves: proof_only([]), conveyed: Map(), fixed: Map() }
}

internal fn RankHistory.conveyed_under(self, team: Team, ranked: RankedPick) -> List<Int> {
  claim every position: Int {
    result.has(position) == has_conveyed(@moves, team, ranked, position)
  }

  @conveyed.get((team, sort_group(ranked).teams)) else []
}

internal fn RankHistory.name_for(self, team: Team, ranked: RankedPick) -> Team? {
  claim result == fixed_name(@moves, team, ranked)

  @fixed.get((team, sort_group(ranked)))
}

internal fn RankHistory.record(edit self, move: RankedMove) {
  claim @moves == old @moves + [move]

  sorted = sort_group(move.ranked)
  @moves = proof_only(@moves + [move])
  @fixed[(move.to, sorted)] = move.name
  if move.conveyed is some(position) {
    @fixed[(move.from, sorted)] = move.name
    @conveyed.get_or_insert((move.from, sorted.teams), []).push_unique(position)
  }

  prove every other: RankedPick {
    (sort_group(other).teams == sort_group(move.ranked).teams) == is_same_group(move.ranked, other)
      and (sort_group(other) == sort_group(move.ranked)) == is_same_words(move.ranked, other)
  } by {
    sorts_alike(move.ranked, other)
  }
}
