// What one round's payments under groups and ranks mean for the terms that come after them.
import ./agreement { RankedPick, Team }
import ./ledger { fixed_pick, has_conveyed, is_fixed_in_group, is_same_group }
import ./markers { Marker, Markers }

// One side of a payment. `among` is its group and rank, if it has them, and `swapped_for` is the
// position of the pick that went the other way, if it's a swap.
pub data Transfer {
  position: Int,
  from: Team,
  to: Team,
  among: Frozen<RankedPick>?,
  swapped_for: Int? = none,
}

// A `best` and a `worst`.
type Rank = (Int?, Int?)
type Fixed = Map<(Team, List<Team>), Map<Rank, Marker>>

// For a team and a group, `conveyed` has the positions of the picks that the team has conveyed
// outright under it, and `fixed` has a marker on the pick that each of its ranks has come to mean.
// Groups are sorted in both, since the order of its teams doesn't make another group.
pub type RankHistory {
  internal readonly transfers: ProofOnly<List<Transfer>>,
  conveyed: Map<(Team, List<Team>), List<Int>>,
  fixed: Fixed,
  markers: Markers,
}
  claim every team: Team {
    every ranked: RankedPick {
      match fixed_pick(@transfers, team, ranked) {
        some(position) => {
          marker_for(@fixed, team, ranked) is some(marker)
            and @markers.places.get(marker) == (team, position)
        }
        none => marker_for(@fixed, team, ranked) is none
      }
    }
  }
  claim every team: Team {
    every ranked: RankedPick {
      every position: Int {
        (@conveyed.get((team, group_of(ranked))) is some(positions) and positions.has(position))
          == has_conveyed(@transfers, team, ranked, position)
      }
    }
  }

fn group_of(ranked: RankedPick) -> List<Team> { ranked.teams.sorted() }
fn rank_of(ranked: RankedPick) -> Rank { (ranked.best, ranked.worst) }

fn marker_for(fixed: Fixed, team: Team, ranked: RankedPick) -> Marker? {
  (try fixed.get((team, group_of(ranked)))).get(rank_of(ranked))
}

proof fn sorts_alike(a: RankedPick, b: RankedPick) {
  claim (group_of(a) == group_of(b)) == is_same_group(a, b)
}

internal fn RankHistory.new() -> RankHistory {
  RankHistory { transfers: proof_only([]), conveyed: Map(), fixed: Map(), markers: Markers() }
}

internal fn RankHistory.conveyed_under(self, team: Team, ranked: RankedPick) -> List<Int> {
  claim every position: Int {
    result.has(position) == has_conveyed(@transfers, team, ranked, position)
  }

  @conveyed.get((team, group_of(ranked))) else []
}

// Returns the position of the pick that a group and rank have come to mean for `team`, if any.
internal fn RankHistory.pick_for(self, team: Team, ranked: RankedPick) -> Int? {
  claim result == fixed_pick(@transfers, team, ranked)

  @markers.position_of(try marker_for(@fixed, team, ranked))
}

// Returns the positions of the picks that any of a group's ranks have come to mean for `team`.
internal fn RankHistory.fixed_under(self, team: Team, ranked: RankedPick) -> List<Int> {
  claim every position: Int {
    result.has(position) == is_fixed_in_group(@transfers, team, ranked, position)
  }

  prove every words: RankedPick {
    if is_same_group(words, ranked) { group_of(words) == group_of(ranked) }
  } by {
    sorts_alike(words, ranked)
  }

  ranks = @fixed.get((team, group_of(ranked))) else return []
  prove every rank, marker in ranks {
    @markers.places.get(marker) is some((_, position))
      and is_fixed_in_group(@transfers, team, ranked, position)
  } by {
    words = RankedPick { teams: ranked.teams, best: rank.0, worst: rank.1 }
    prove is_same_group(words, ranked) and marker_for(@fixed, team, words) == marker
  }

  positions = ranks.values().map(marker => @markers.position_of(marker))
  prove every words: RankedPick {
    if is_same_group(words, ranked) and fixed_pick(@transfers, team, words) is some(position) {
      positions.has(position)
    }
  } by {
    prove ranks.get(rank_of(words)) == marker_for(@fixed, team, words)
    prove ranks.get(rank_of(words)) is some(marker) and ranks.values().has(marker)
  }

  positions
}

internal fn RankHistory.record(edit self, transfer: Transfer) {
  claim @transfers == old @transfers + [transfer]

  Transfer { position, from, to, among, swapped_for } = transfer
  @transfers = proof_only(@transfers + [transfer])
  if swapped_for is some(returned) { @markers.move((from, position), (from, returned)) }

  ranked = among else return
  (group, rank) = (group_of(ranked), rank_of(ranked))
  @fixed.get_or_insert((to, group), Map()).put(rank, @markers.mark((to, position)))
  if swapped_for is none {
    @fixed.get_or_insert((from, group), Map()).put(rank, @markers.mark((from, position)))
    @conveyed.get_or_insert((from, group), []).push_unique(position)
  }

  prove every other: RankedPick {
    (group_of(other) == group_of(ranked)) == is_same_group(ranked, other)
  } by {
    sorts_alike(ranked, other)
  }
}
