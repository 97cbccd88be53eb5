// The record of every term that was tried, and what the board has to look like as a result. Only
// proofs use it. It states the rules apart from the code that follows them, so keep the two apart.
import ./agreement { Agreement, Team, Term }
import ./board { Draft, RoundId }
import ./pick { Move }
import ./round { Outcome, Round }

pub data Entry { agreement: Agreement, term: Term, outcome: Outcome }

// A pick at some point in the ledger. `stands_for` is the team whose pick agreements mean by it,
// and `traded_as` has the names in the term that last moved it.
pub data Slot { origin: Team, owner: Team, stands_for: Team, traded_as: List<Team> }

// The entries are in the order in which they were tried.
pub spec data Ledger { drafts: List<Draft>, entries: List<Entry> }

pub spec fn Ledger.plus(self, entries: [Entry]) -> Ledger {
  Ledger { drafts: @drafts, entries: @entries + entries }
}

// The ledger as it stood before the entry at index `at`.
pub spec fn Ledger.before(self, at: Int) -> Ledger {
  require 0 <= at <= @entries.size

  Ledger { drafts: @drafts, entries: @entries[..at] }
}

// The teams that earned a round's picks, or none if its order isn't known.
pub spec fn order_of(drafts: [Draft], id: RoundId) -> List<Team>? {
  draft = try drafts.last()
  if draft.year == id.year and 1 <= id.number <= draft.rounds.size {
    draft.rounds[id.number - 1]
  } else {
    order_of(drafts[..drafts.size - 1], id)
  }
}

// The moves that the recorded payments make of one pick, in order.
pub spec fn Ledger.chain(self, id: RoundId, position: Int) -> [Move] {
  @entries.flat_map(entry => {
    if RoundId.of(entry.term) == id { entry.outcome.moves(entry.agreement, position) } else { [] }
  })
}

// Says that a round has the picks of its draft order, with the recorded moves and no others.
pub spec fn Ledger.explains(self, id: RoundId, round: Round) -> Bool {
  order_of(@drafts, id) is some(order)
    and round.follows(order)
    and round.slots() == @slots(id)
    and every team: Team {
      every name: Team { round.has_spent(team, name) == @has_spent(id, team, name) }
    }
    and every i, pick in round.picks { pick.chain == @chain(id, i + 1) }
}

// Who holds each pick of a round after all the entries.
pub spec fn Ledger.slots(self, id: RoundId) -> [Slot] {
  decreases @entries.size

  entry = @entries.last() else {
    order = order_of(@drafts, id) else return []
    return order.map(team => Slot { origin: team, owner: team, stands_for: team, traded_as: [] })
  }

  slots = @before(@entries.size - 1).slots(id)
  if RoundId.of(entry.term) == id { entry.leaves(slots) } else { slots }
}

// Who holds each pick of an entry's round, given who held it just before.
pub spec fn Entry.leaves(self, slots: [Slot]) -> [Slot] {
  Agreement { from, to, .. } = @agreement
  pick_of = @term.pick_of else from
  traded_as: List<Team> = if @term.swap_for is some(name) { [pick_of, name] } else { [pick_of] }
  match @outcome {
    :conveyed(position) if 1 <= position <= slots.size => {
      slots.with_item_at(position - 1, Slot { ..slots[position - 1], owner: to, traded_as })
    }
    :swapped(better, worse) if 1 <= better < worse <= slots.size => {
      (given, returned) = (slots[better - 1], slots[worse - 1])
      slots
        .with_item_at(better - 1, Slot {
          ..given,
          owner: to,
          stands_for: returned.stands_for,
          traded_as,
        })
        .with_item_at(worse - 1, Slot {
          ..returned,
          owner: from,
          stands_for: given.stands_for,
          traded_as,
        })
    }
    else => slots
  }
}

// Says that `team` has conveyed `name`'s pick in a round, and hasn't been paid that pick since.
pub spec fn Ledger.has_spent(self, id: RoundId, team: Team, name: Team) -> Bool {
  decreases @entries.size

  entry = @entries.last() else return false
  had_spent = @before(@entries.size - 1).has_spent(id, team, name)
  if RoundId.of(entry.term) == id { entry.leaves_spent(team, name, had_spent) } else { had_spent }
}

// Says the same just after an entry, given whether it was so just before.
pub spec fn Entry.leaves_spent(self, team: Team, name: Team, had_spent: Bool) -> Bool {
  Agreement { from, to, .. } = @agreement
  is_promised = name == (@term.pick_of else from)
  gives = team == from and is_promised
  gets = team == to and is_promised
  gets_back = team == from and @term.swap_for == name
  match @outcome {
    :conveyed(_) => (had_spent or gives) and not gets
    :swapped(_, _) => had_spent and not gets and not gets_back
    else => had_spent
  }
}

// The position of the pick that `team` means by `pick_of`'s: the one that it holds in that one's
// place. Failing that, and unless it has spent that name, it's the original, or else the earliest
// that was last traded under that name.
pub spec fn meant(slots: [Slot], team: Team, pick_of: Team, has_spent: Bool) -> Int? {
  in_its_place = slots.find_where(slot => slot.owner == team and slot.stands_for == pick_of)
  original = slots.find_where(slot => slot.owner == team and slot.origin == pick_of)
  so_traded = slots.find_where(slot => slot.owner == team and slot.traded_as.has(pick_of))
  index = try (if has_spent { in_its_place } else { in_its_place else original else so_traded })
  index + 1
}

// Says that an entry has the one outcome that its term calls for, given who holds each pick.
pub spec fn Entry.is_right(self, slots: [Slot], has_spent: fn(Team, Team) -> Bool) -> Bool {
  Agreement { from, to, .. } = @agreement
  pick_of = @term.pick_of else from
  position = meant(slots, from, pick_of, has_spent(from, pick_of))
    else return @outcome == :not_held(from, pick_of)
  if position <= @term.protected_top { return @outcome is :protected(at) and at == position }

  swap_for = @term.swap_for else return @outcome is :conveyed(at) and at == position
  offered = meant(slots, to, swap_for, has_spent(to, swap_for))
    else return @outcome == :not_held(to, swap_for)
  if position < offered {
    @outcome is :swapped(at, other) and at == position and other == offered
  } else {
    @outcome is :not_better(at, other) and at == position and other == offered
  }
}

// Says that an entry is right if it comes next.
pub spec fn Ledger.calls_for(self, entry: Entry) -> Bool {
  id = RoundId.of(entry.term)
  entry.is_right(@slots(id), (team, name) => @has_spent(id, team, name))
}

// Says that every term was decided rightly, on just what the entries before it had left.
pub spec fn Ledger.is_right(self) -> Bool {
  every at, entry in @entries { @before(at).calls_for(entry) }
}

pub proof fn stays_right(ledger: Ledger, entry: Entry) {
  require ledger.is_right(), ledger.calls_for(entry)
  claim ledger.plus([entry]).is_right()
}

// A new entry changes only its own round.
pub proof fn only_its_round_changes(ledger: Ledger, entry: Entry, id: RoundId) {
  spec after = ledger.plus([entry])
  spec is_own = RoundId.of(entry.term) == id

  claim after.slots(id) == if is_own { entry.leaves(ledger.slots(id)) } else { ledger.slots(id) }
  claim every team: Team {
    every name: Team {
      had_spent = ledger.has_spent(id, team, name)
      after.has_spent(id, team, name)
        == if is_own { entry.leaves_spent(team, name, had_spent) } else { had_spent }
    }
  }
}
