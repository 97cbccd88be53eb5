// What one round's payments under groups and ranks mean for the terms that come after them.
import ./agreement { RankedPick, Team }

// A group's teams are sorted in every key, since their order doesn't make it another group.
// `conveyed` has the positions of the picks that a team has conveyed outright under a group.
// `fixed` has the name that a group and rank have come to mean for a team.
pub type RankHistory {
  conveyed: Map<(Team, List<Team>), Set<Int>>,
  fixed: Map<(Team, RankedPick), Team>,
}

fn sort_group(ranked: RankedPick) -> RankedPick {
  RankedPick { ..ranked, teams: ranked.teams.sorted() }
}

internal fn RankHistory.new() -> RankHistory { RankHistory { conveyed: Map(), fixed: Map() } }

internal fn RankHistory.conveyed_under(self, team: Team, group: [Team]) -> Set<Int> {
  @conveyed.get((team, group.sorted())) else Set()
}

internal fn RankHistory.fixed_name(self, team: Team, ranked: RankedPick) -> Team? {
  @fixed.get((team, sort_group(ranked)))
}

internal fn RankHistory.fix_name(edit self, team: Team, ranked: RankedPick, name: Team) {
  @fixed[(team, sort_group(ranked))] = name
}

internal fn RankHistory.record_conveyed(edit self, team: Team, ranked: RankedPick, position: Int) {
  @conveyed.get_or_insert((team, ranked.teams.sorted()), Set()).add(position)
}
