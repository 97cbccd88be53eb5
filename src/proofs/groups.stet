// Why a rank finds at most one of a group's picks, and the same one however the group is listed.
part of ledger

// No two picks that take places in a ranking have the same rank.
pub proof fn one_pick_per_rank(holdings: Holdings, team: Team, ranked: RankedPick, a: Int, b: Int) {
  require 1 <= a <= holdings.slots.size, 1 <= b <= holdings.slots.size
  claim if holdings.takes_place(team, ranked, a)
      and holdings.has_rank(team, ranked, a)
      and holdings.takes_place(team, ranked, b)
      and holdings.has_rank(team, ranked, b) {
    a == b
  }
}

proof fn places_alike(
  holdings: Holdings,
  team: Team,
  a: RankedPick,
  b: RankedPick,
  start: Int,
  end: Int,
) {
  require every position in start..end {
    holdings.takes_place(team, a, position) == holdings.takes_place(team, b, position)
  }

  claim holdings.places(team, a, start, end) == holdings.places(team, b, start, end)
  decreases end - start

  if start < end { places_alike(holdings, team, a, b, start, end - 1) }
}

proof fn fixed_alike(transfers: [Transfer], team: Team, a: RankedPick, b: RankedPick) {
  claim if is_same_words(a, b) {
    fixed_pick(transfers, team, a) == fixed_pick(transfers, team, b)
  }
}
