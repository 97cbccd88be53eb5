// A rank stays on its pick. `resolve` claims this, and proofs/ranks.stet says why.
part of resolution

// The sides of an entry, if it's a payment in round `id`.
spec fn transfers_of(entry: Entry, id: RoundId) -> [Transfer] {
  if RoundId.of(entry.term) != id { return [] }

  Agreement { from, to, .. } = entry.agreement
  Term { pick_among, swap_among, .. } = entry.term
  match entry.outcome {
    :conveyed(position) => [Transfer { position, from, to, among: pick_among }]
    :swapped(better, worse) => [
      Transfer { position: better, from, to, among: pick_among, swapped_for: worse },
      Transfer { position: worse, from: to, to: from, among: swap_among, swapped_for: better },
    ]
    else => []
  }
}

spec fn transfers_in(entries: [Entry], id: RoundId) -> [Transfer] {
  entries.flat_map(entry => transfers_of(entry, id))
}

spec fn is_under(transfer: Transfer, ranked: RankedPick) -> Bool {
  transfer.among is some(words) and is_same_words(words, ranked)
}

// The pick that `team` ends with for the one at `position`, after its swaps among the transfers.
spec fn after_swaps(transfers: [Transfer], team: Team, position: Int) -> Int {
  last = transfers.last() else return position
  held = after_swaps(transfers[..transfers.size - 1], team, position)
  if last.from == team and last.position == held { last.swapped_for else held } else { held }
}

// Says that `team` gets a pick under a group and rank, or conveys one outright under them.
spec fn fixes_anew(transfers: [Transfer], team: Team, ranked: RankedPick) -> Bool {
  any each in transfers {
    is_under(each, ranked) and (each.to == team or (each.from == team and each.swapped_for is none))
  }
}

// Says that `team` gets the pick at `position`, or another under a group and rank.
spec fn gets_again(transfers: [Transfer], team: Team, ranked: RankedPick, position: Int) -> Bool {
  any each in transfers {
    each.to == team and (each.position == position or is_under(each, ranked))
  }
}

// Says that a team which pays in the words of an earlier transfer gives the pick that it got then,
// or what it swapped that for. If it conveyed the pick then, it has been paid again since.
spec fn is_true_to_rank(earlier: Transfer, between: [Transfer], later: Transfer) -> Bool {
  team = later.from
  if later.among is some(ranked) and is_under(earlier, ranked) {
    (if earlier.to == team and not fixes_anew(between, team, ranked) {
      later.position == after_swaps(between, team, earlier.position)
    })
      and (if earlier.from == team and earlier.swapped_for is none {
        gets_again(between, team, ranked, earlier.position)
      })
  }
}

spec fn keeps_ranks_between(entries: [Entry], id: RoundId, i: Int, j: Int) -> Bool {
  0 <= i < j < entries.size and every earlier in transfers_of(entries[i], id) {
    every later in transfers_of(entries[j], id) {
      is_true_to_rank(earlier, transfers_in(entries[i + 1..j], id), later)
    }
  }
}

spec fn keeps_ranks(entries: [Entry], id: RoundId) -> Bool {
  every j in 0..entries.size {
    every i in 0..j { keeps_ranks_between(entries, id, i, j) }
  }
}
