// Why a rank stays on its pick. The ledger's `fixed_pick` follows the reported transfers, and a
// side that pays gives no other pick than that.
part of resolution

proof fn ranks_are_kept(league: League, ledger: Ledger, settlements: [Settlement]) {
  require league.is_valid(), ledger.is_right(), ledger.entries == entries_in(settlements)
  require every settlement in settlements { league.agreements.has(settlement.agreement) }
  claim every id: RoundId { keeps_ranks(ledger.entries, id) }

  prove every settlement in settlements {
    every entry in settlement.entries() { entry.agreement.from != entry.agreement.to }
  }

  prove every id: RoundId { keeps_ranks(ledger.entries, id) } by { round_keeps_ranks(ledger, id) }
}

spec fn is_right_without_self_trades(ledger: Ledger) -> Bool {
  ledger.is_right() and every entry in ledger.entries { entry.agreement.from != entry.agreement.to }
}

proof fn round_keeps_ranks(ledger: Ledger, id: RoundId) {
  require is_right_without_self_trades(ledger)
  claim keeps_ranks(ledger.entries, id)

  prove every j in 0..ledger.entries.size {
    every i in 0..j { keeps_ranks_between(ledger.entries, id, i, j) }
  } by {
    turns_keep_ranks(ledger, id, i, j)
  }
}

proof fn turns_keep_ranks(ledger: Ledger, id: RoundId, i: Int, j: Int) {
  require is_right_without_self_trades(ledger), 0 <= i < j < ledger.entries.size
  claim keeps_ranks_between(ledger.entries, id, i, j)

  prove every earlier in transfers_of(ledger.entries[i], id) {
    every later in transfers_of(ledger.entries[j], id) {
      is_true_to_rank(earlier, transfers_in(ledger.entries[i + 1..j], id), later)
    }
  } by {
    transfer_keeps_rank(ledger, id, i, j, earlier, later)
  }
}

proof fn transfer_keeps_rank(
  ledger: Ledger,
  id: RoundId,
  i: Int,
  j: Int,
  earlier: Transfer,
  later: Transfer,
) {
  require is_right_without_self_trades(ledger), 0 <= i < j < ledger.entries.size
  require transfers_of(ledger.entries[i], id).has(earlier)
  require transfers_of(ledger.entries[j], id).has(later)

  spec between = transfers_in(ledger.entries[i + 1..j], id)
  claim is_true_to_rank(earlier, between, later)

  if later.among is some(ranked) and is_under(earlier, ranked) {
    team = later.from
    turn_is_recorded(ledger, id, i)
    turn_is_recorded(ledger, id, j)
    turns_are_recorded(ledger, id, i + 1, j)
    (start, end) = (ledger.before(i + 1).holdings(id), ledger.before(j).holdings(id))
    prove end.ranked_pick(team, ranked) == later.position and end.owns(team, later.position)
    if fixes(earlier, team, ranked) {
      follows_swaps(start.transfers, between, team, ranked, earlier.position)
      if earlier.from == team and earlier.swapped_for is none {
        stays_gone(ledger, id, i + 1, j, team, ranked, earlier.position)
      }
    }
  }
}

// Says that `transfers` are all that lead from `before` to `after`, and that each gives the pick
// that its team had to give.
spec fn leads_to(before: Holdings, transfers: [Transfer], after: Holdings) -> Bool {
  after.transfers == before.transfers + transfers
    and every each in transfers {
      before.owns(each.from, each.position)
        and after.owns(each.to, each.position)
        and if each.among is some(ranked) { before.ranked_pick(each.from, ranked) == each.position }
    }
    and after.slots.size == before.slots.size
    and every index, slot in after.slots {
      slot == before.slots[index] or any each in transfers { each.position == index + 1 }
    }
}

proof fn turn_is_recorded(ledger: Ledger, id: RoundId, at: Int) {
  require ledger.is_right(), 0 <= at < ledger.entries.size
  claim leads_to(
    ledger.before(at).holdings(id),
    transfers_of(ledger.entries[at], id),
    ledger.before(at + 1).holdings(id),
  )

  (past, entry) = (ledger.before(at), ledger.entries[at])
  only_its_round_changes(past, entry, id)
  if RoundId.of(entry.term) == id and entry.outcome.is_payment() {
    payment_is_recorded(past.holdings(id), entry, id)
  }
}

proof fn payment_is_recorded(before: Holdings, entry: Entry, id: RoundId) {
  require RoundId.of(entry.term) == id, entry.outcome.is_payment(), entry.is_right(before)
  claim leads_to(before, transfers_of(entry, id), entry.leaves(before))
}

proof fn turns_are_recorded(ledger: Ledger, id: RoundId, start: Int, end: Int) {
  require ledger.is_right(), 0 <= start <= end <= ledger.entries.size
  claim ledger.before(end).holdings(id).transfers
    == ledger.before(start).holdings(id).transfers + transfers_in(ledger.entries[start..end], id)
  decreases end

  if start < end {
    turns_are_recorded(ledger, id, start, end - 1)
    turn_is_recorded(ledger, id, end - 1)
  }
}

proof fn follows_swaps(
  past: [Transfer],
  since: [Transfer],
  team: Team,
  ranked: RankedPick,
  position: Int,
) {
  require fixed_pick(past, team, ranked) == position
  claim if not fixes_anew(since, team, ranked) {
    fixed_pick(past + since, team, ranked) == after_swaps(since, team, position)
  }

  decreases since.size

  if since.size > 0 {
    follows_swaps(past, since[..since.size - 1], team, ranked, position)
  }
}

// Words whose pick is gone can't pay, and the team can't swap that pick, so they go on meaning it.
proof fn stays_gone(
  ledger: Ledger,
  id: RoundId,
  start: Int,
  end: Int,
  team: Team,
  ranked: RankedPick,
  position: Int,
) {
  require ledger.is_right(), 0 <= start <= end <= ledger.entries.size
  require is_gone(ledger.before(start).holdings(id), team, ranked, position)
  claim gets_again(transfers_in(ledger.entries[start..end], id), team, ranked, position)
    or is_gone(ledger.before(end).holdings(id), team, ranked, position)
  decreases end

  if start < end {
    stays_gone(ledger, id, start, end - 1, team, ranked, position)
    turn_is_recorded(ledger, id, end - 1)
    (before, after) = (ledger.before(end - 1).holdings(id), ledger.before(end).holdings(id))
    turn_leaves_gone(
      before,
      transfers_of(ledger.entries[end - 1], id),
      after,
      team,
      ranked,
      position,
    )
  }
}

spec fn is_gone(holdings: Holdings, team: Team, ranked: RankedPick, position: Int) -> Bool {
  fixed_pick(holdings.transfers, team, ranked) == position and not holdings.owns(team, position)
}

proof fn turn_leaves_gone(
  before: Holdings,
  transfers: [Transfer],
  after: Holdings,
  team: Team,
  ranked: RankedPick,
  position: Int,
) {
  require leads_to(before, transfers, after)
  claim if is_gone(before, team, ranked, position) {
    gets_again(transfers, team, ranked, position) or is_gone(after, team, ranked, position)
  }

  if is_gone(before, team, ranked, position) and not gets_again(transfers, team, ranked, position) {
    follows_swaps(before.transfers, transfers, team, ranked, position)
    stays_unswapped(transfers, team, position)
  }
}

proof fn stays_unswapped(transfers: [Transfer], team: Team, position: Int) {
  require every each in transfers { each.from != team or each.position != position }
  claim after_swaps(transfers, team, position) == position
  decreases transfers.size

  if transfers.size > 0 {
    stays_unswapped(transfers[..transfers.size - 1], team, position)
  }
}
