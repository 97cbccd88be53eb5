// A group can be listed in any order. proofs/groups.stet says why.
part of ledger

// However a side lists its group, it gives the same pick, under the same names.
pub proof fn listing_changes_no_side(holdings: Holdings, team: Team, a: RankedPick, b: RankedPick) {
  require is_same_words(a, b)
  claim holdings.ranked_pick(team, a) == holdings.ranked_pick(team, b)
  claim every position: Int {
    is_permutation(holdings.group_names(team, a, position), holdings.group_names(team, b, position))
  }

  fixed_alike(holdings.transfers, team, a, b)
  prove every position: Int {
    holdings.is_found(team, a, position) == holdings.is_found(team, b, position)
      and holdings.takes_place(team, a, position) == holdings.takes_place(team, b, position)
  }

  prove every position in 1..=holdings.slots.size {
    holdings.has_rank(team, a, position) == holdings.has_rank(team, b, position)
  } by {
    places_alike(holdings, team, a, b, 1, position)
    places_alike(holdings, team, a, b, position + 1, holdings.slots.size + 1)
  }

  if holdings.pick_at_rank(team, a) is some(first)
      and holdings.pick_at_rank(team, b) is some(second) {
    one_pick_per_rank(holdings, team, a, first, second)
  }
}
