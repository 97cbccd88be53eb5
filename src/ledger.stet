// The record of every term that was tried, and what the board has to look like as a result. Only
// proofs use it. It states the rules apart from the code that follows them, so keep the two apart.
part specs/groups
part proofs/entries, proofs/groups, proofs/payments

import ./agreement { Agreement, Name, RankedPick, Team, Term, Wait }
import ./board { Draft, RoundId }
import ./outcome { Outcome }
import ./pick { Move }
import ./rank_history { Transfer }
import ./round { Round }

pub data Entry { agreement: Agreement, term: Term, outcome: Outcome, is_replacement: Bool = false }

// A pick at some point in the ledger. `stands_for` is the team whose pick agreements mean by it,
// and `traded_as` has the names in the term that last moved it.
pub spec data Slot { origin: Team, owner: Team, stands_for: Team, traded_as: List<Team> }

// How a round stands at some point in the ledger. `spent` has `(team, name)` if the team has
// conveyed that pick, and hasn't been paid it since.
pub spec data Holdings { slots: List<Slot>, spent: List<(Team, Team)>, transfers: List<Transfer> }

// The entries are in the order in which they were tried.
pub spec data Ledger { drafts: List<Draft>, entries: List<Entry> }

pub spec fn Ledger.plus(self, entries: [Entry]) -> Ledger {
  Ledger { drafts: @drafts, entries: @entries + entries }
}

// The ledger as it stood before the entry at index `at`.
pub spec fn Ledger.before(self, at: Int) -> Ledger {
  require 0 <= at <= @entries.size

  Ledger { drafts: @drafts, entries: @entries[..at] }
}

// The teams that earned a round's picks, or none if its order isn't known.
pub spec fn order_of(drafts: [Draft], id: RoundId) -> List<Team>? {
  draft = try drafts.last()
  if draft.year == id.year and 1 <= id.number <= draft.rounds.size {
    draft.rounds[id.number - 1]
  } else {
    order_of(drafts[..drafts.size - 1], id)
  }
}

// The moves that the recorded payments make of one pick, in order.
pub spec fn Ledger.chain(self, id: RoundId, position: Int) -> [Move] {
  @entries.flat_map(entry => {
    if RoundId.of(entry.term) == id { entry.outcome.moves(entry.agreement, position) } else { [] }
  })
}

// Says that a round has the picks of its draft order, with the recorded moves and no others.
pub spec fn Ledger.explains(self, id: RoundId, round: Round) -> Bool {
  order_of(@drafts, id) is some(order)
    and round.follows(order)
    and round.holdings == @holdings(id)
    and every i, pick in round.picks { pick.chain == @chain(id, i + 1) }
}

// How a round stands after all the entries.
pub spec fn Ledger.holdings(self, id: RoundId) -> Holdings {
  decreases @entries.size

  entry = @entries.last() else return untraded(order_of(@drafts, id) else [])
  holdings = @before(@entries.size - 1).holdings(id)
  if RoundId.of(entry.term) == id { entry.leaves(holdings) } else { holdings }
}

pub spec fn untraded(order: [Team]) -> Holdings {
  Holdings {
    slots: order.map(team => Slot { origin: team, owner: team, stands_for: team, traded_as: [] }),
    spent: [],
    transfers: [],
  }
}

// How an entry's round stands after it, given how it stood just before.
pub spec fn Entry.leaves(self, before: Holdings) -> Holdings {
  match @outcome {
    :conveyed(position) => before.after_conveying(@agreement, @term, position)
    :swapped(better, worse) => before.after_swapping(@agreement, @term, better, worse)
    else => before
  }
}

pub spec fn Holdings.after_conveying(
  self,
  agreement: Agreement,
  term: Term,
  position: Int,
) -> Holdings {
  if position < 1 or position > @slots.size { return self }

  Agreement { from, to, .. } = agreement
  names = @promised_names(from, term, position)
  given = Slot { ..@slots[position - 1], owner: to, traded_as: names }
  Holdings {
    slots: @slots.with_item_at(position - 1, given),
    spent: (@spent + names.map(name => (from, name))).filter(
      ((team, name)) => not (team == to and names.has(name))
    ),
    transfers: @transfers + [Transfer { position, from, to, among: term.pick_among }],
  }
}

pub spec fn Holdings.after_swapping(
  self,
  agreement: Agreement,
  term: Term,
  better: Int,
  worse: Int,
) -> Holdings {
  if not (1 <= better < worse <= @slots.size) { return self }

  Agreement { from, to, .. } = agreement
  (given, returned) = (@slots[better - 1], @slots[worse - 1])
  better_names = @promised_names(from, term, better)
  worse_names = @returned_names(to, term, worse)
  traded_as = better_names + worse_names
  Holdings {
    slots: @slots
      .with_item_at(better - 1, Slot {
        ..given,
        owner: to,
        stands_for: returned.stands_for,
        traded_as,
      })
      .with_item_at(worse - 1, Slot {
        ..returned,
        owner: from,
        stands_for: given.stands_for,
        traded_as,
      }),
    spent: @spent.filter(((team, name)) => {
      not (team == to and better_names.has(name)) and not (team == from and worse_names.has(name))
    }),
    transfers: @transfers
      + [Transfer { position: better, from, to, among: term.pick_among, swapped_for: worse }]
      + [
        Transfer {
          position: worse,
          from: to,
          to: from,
          among: term.swap_among,
          swapped_for: better,
        },
      ],
  }
}

pub spec fn Holdings.owns(self, team: Team, position: Int) -> Bool {
  1 <= position <= @slots.size and @slots[position - 1].owner == team
}

// The position of the pick that `team` means by `pick_of`'s: the one that it holds in that one's
// place. Failing that, and unless it has spent that name, it's the original, or else the earliest
// that was last traded under that name.
pub spec fn Holdings.meant(self, team: Team, pick_of: Team) -> Int? {
  in_its_place = @slots.find_where(slot => slot.owner == team and slot.stands_for == pick_of)
  original = @slots.find_where(slot => slot.owner == team and slot.origin == pick_of)
  so_traded = @slots.find_where(slot => slot.owner == team and slot.traded_as.has(pick_of))
  has_spent = @spent.has((team, pick_of))
  index = try (if has_spent { in_its_place } else { in_its_place else original else so_traded })
  index + 1
}

pub spec fn is_same_group(a: RankedPick, b: RankedPick) -> Bool { is_permutation(a.teams, b.teams) }

pub spec fn is_same_words(a: RankedPick, b: RankedPick) -> Bool {
  is_same_group(a, b) and a.best == b.best and a.worst == b.worst
}

// Says that `team` has conveyed the pick at `position` outright under a group, at any rank.
pub spec fn has_conveyed(
  transfers: [Transfer],
  team: Team,
  ranked: RankedPick,
  position: Int,
) -> Bool {
  any each in transfers {
    each.from == team
      and each.position == position
      and each.swapped_for is none
      and each.among is some(words)
      and is_same_group(words, ranked)
  }
}

// Says that in a transfer, `team` gets a pick in these words, or conveys one outright.
pub spec fn fixes(transfer: Transfer, team: Team, ranked: RankedPick) -> Bool {
  (transfer.to == team or (transfer.from == team and transfer.swapped_for is none))
    and transfer.among is some(words)
    and is_same_words(words, ranked)
}

// The position of the pick that last fixed these words for `team`, or of the one that has come back
// for it through the team's swaps since.
pub spec fn fixed_pick(transfers: [Transfer], team: Team, ranked: RankedPick) -> Int? {
  last = try transfers.last()
  if fixes(last, team, ranked) { return last.position }

  earlier = fixed_pick(transfers[..transfers.size - 1], team, ranked)
  if last.from == team and earlier == last.position {
    last.swapped_for else earlier
  } else {
    earlier
  }
}

// Says that some rank of a group has come to mean the pick at `position` for `team`.
pub spec fn is_fixed_in_group(
  transfers: [Transfer],
  team: Team,
  ranked: RankedPick,
  position: Int,
) -> Bool {
  any words: RankedPick {
    is_same_group(words, ranked) and fixed_pick(transfers, team, words) == position
  }
}

// Says that `team` holds the pick at `position` as one of a group's.
pub spec fn Holdings.is_found(self, team: Team, ranked: RankedPick, position: Int) -> Bool {
  any name in ranked.teams { @meant(team, name) == position }
    or (@owns(team, position) and is_fixed_in_group(@transfers, team, ranked, position))
}

// Says that the pick at `position` takes a place in `team`'s ranking of a group.
pub spec fn Holdings.takes_place(self, team: Team, ranked: RankedPick, position: Int) -> Bool {
  @is_found(team, ranked, position) or has_conveyed(@transfers, team, ranked, position)
}

// How many picks from position `start` up to but not including `end` take a place in that ranking.
pub spec fn Holdings.places(self, team: Team, ranked: RankedPick, start: Int, end: Int) -> Int {
  range_list(start, end).count(position => @takes_place(team, ranked, position))
}

// Says that the right number of places come before `position`, or after it for a worst.
pub spec fn Holdings.has_rank(self, team: Team, ranked: RankedPick, position: Int) -> Bool {
  if ranked.best is some(rank) {
    rank == 1 + @places(team, ranked, 1, position)
  } else {
    ranked.worst is some(rank) and rank == 1 + @places(team, ranked, position + 1, @slots.size + 1)
  }
}

// The position of the pick that has the rank, if it's one of those that are found.
pub spec fn Holdings.pick_at_rank(self, team: Team, ranked: RankedPick) -> Int? {
  opaque

  claim match result {
    some(position) => {
      1 <= position <= @slots.size
        and @is_found(team, ranked, position)
        and @has_rank(team, ranked, position)
    }
    none => every position in 1..=@slots.size {
      not (@is_found(team, ranked, position) and @has_rank(team, ranked, position))
    }
  }

  range_list(1, @slots.size + 1).first_where(position => {
    @is_found(team, ranked, position) and @has_rank(team, ranked, position)
  })
}

// The position of the pick that `team` has to give under a group and rank.
pub spec fn Holdings.ranked_pick(self, team: Team, ranked: RankedPick) -> Int? {
  opaque
  position = fixed_pick(@transfers, team, ranked) else return @pick_at_rank(team, ranked)
  if @owns(team, position) { position } else { none }
}

// The position of the pick that a term promises, or none if `from` has none to give.
pub spec fn Holdings.promised_pick(self, from: Team, term: Term) -> Int? {
  if term.pick_among is some(ranked) { return @ranked_pick(from, ranked) }
  @meant(from, term.pick_of else from)
}

// The same for the pick that's given back, which is also none if the term isn't a swap right.
pub spec fn Holdings.returned_pick(self, to: Team, term: Term) -> Int? {
  if term.swap_among is some(ranked) {
    @ranked_pick(to, ranked)
  } else {
    @meant(to, try term.swap_for)
  }
}

// The names that a ranked side uses if `team` gives the pick at `position`.
pub spec fn Holdings.group_names(self, team: Team, ranked: RankedPick, position: Int) -> [Team] {
  ranked.teams.filter(name => @meant(team, name) == position)
}

// The names under which a term moves the pick that it promises, which is at `position`.
pub spec fn Holdings.promised_names(self, from: Team, term: Term, position: Int) -> [Team] {
  if term.pick_among is some(ranked) { return @group_names(from, ranked, position) }
  [term.pick_of else from]
}

// The same for the pick that's given back.
pub spec fn Holdings.returned_names(self, to: Team, term: Term, position: Int) -> [Team] {
  if term.swap_among is some(ranked) { return @group_names(to, ranked, position) }
  if term.swap_for is some(name) { [name] } else { [] }
}

// Says that `team` has a pick to give under each of these names.
pub spec fn Holdings.has_each_name(self, team: Team, names: [Team]) -> Bool {
  every name in names { @meant(team, name) is not none }
}

// Says that `team` would give the pick at `position` under a group and rank, however the group is
// listed, or if `position` is none, that it has none to give.
pub spec fn Holdings.gives_under(self, team: Team, ranked: RankedPick, position: Int?) -> Bool {
  every again: RankedPick {
    if is_same_words(ranked, again) { @ranked_pick(team, again) == position }
  }
}

// Says that an outcome blames `team` for lacking a side's pick, in the words of the term.
spec fn blames(outcome: Outcome, team: Team, name: Team?, among: Frozen<RankedPick>?) -> Bool {
  if among is some(ranked) {
    outcome == :not_held_among(team, ranked)
  } else {
    name is some(pick_of) and outcome == :not_held(team, pick_of)
  }
}

// Says that an entry has the one outcome that its term calls for, given how its round stands.
pub spec fn Entry.is_right(self, holdings: Holdings) -> Bool {
  Agreement { from, to, .. } = @agreement
  position = holdings.promised_pick(from, @term)
    else return blames(@outcome, from, @term.pick_of else from, @term.pick_among)
  if position <= @term.protected_top { return @outcome is :protected(at) and at == position }
  if not @term.is_swap() { return @outcome is :conveyed(at) and at == position }

  offered = holdings.returned_pick(to, @term)
    else return blames(@outcome, to, @term.swap_for, @term.swap_among)
  if position < offered {
    @outcome is :swapped(at, other) and at == position and other == offered
  } else {
    @outcome is :not_better(at, other) and at == position and other == offered
  }
}

// Says that an entry pays the agreement called `id` by one of its own terms.
pub spec fn Entry.delivers(self, id: Name) -> Bool {
  @agreement.id == id and not @is_replacement and @outcome is :conveyed(_) | :swapped(_, _)
}

// The year in which the entries deliver an agreement, if they do.
pub spec fn delivery_year(entries: [Entry], id: Name) -> Int? {
  entry = try entries.last()
  if entry.delivers(id) { entry.term.year } else { delivery_year(entries[..entries.size - 1], id) }
}

pub spec fn Ledger.meets(self, wait: Wait, year: Int) -> Bool {
  delivery_year(@entries, wait.agreement) is some(delivery) and delivery + wait.years <= year
}

// Says that an entry is right if it comes next. Its wait is checked before anything else.
pub spec fn Ledger.calls_for(self, entry: Entry) -> Bool {
  if entry.term.after is some(wait) and not @meets(wait, entry.term.year) {
    return entry.outcome is :not_delivered(id, by_year)
      and id == wait.agreement
      and by_year + wait.years == entry.term.year
  }

  entry.is_right(@holdings(RoundId.of(entry.term)))
}

// Says that every term was decided rightly, on just what the entries before it had left.
pub spec fn Ledger.is_right(self) -> Bool {
  every at, entry in @entries { @before(at).calls_for(entry) }
}
