// The record of every term that was tried, and what the board has to look like as a result. Only
// proofs use it. It states the rules apart from the code that follows them, so keep the two apart.
import ./agreement { Agreement, Name, RankedPick, Team, Term, Wait }
import ./board { Draft, RoundId }
import ./pick { Move }
import ./rank_history { RankedMove }
import ./round { Outcome, Round }

pub data Entry { agreement: Agreement, term: Term, outcome: Outcome, is_replacement: Bool = false }

// A pick at some point in the ledger. `stands_for` is the team whose pick agreements mean by it,
// and `traded_as` has the names in the term that last moved it.
pub data Slot { origin: Team, owner: Team, stands_for: Team, traded_as: List<Team> }

// How a round stands at some point in the ledger. `spent` has `(team, name)` if the team has
// conveyed that pick, and hasn't been paid it since.
pub spec data Holdings {
  slots: List<Slot>,
  spent: List<(Team, Team)>,
  ranked_moves: List<RankedMove>,
}

// The entries are in the order in which they were tried.
pub spec data Ledger { drafts: List<Draft>, entries: List<Entry> }

pub spec fn Ledger.plus(self, entries: [Entry]) -> Ledger {
  Ledger { drafts: @drafts, entries: @entries + entries }
}

// The ledger as it stood before the entry at index `at`.
pub spec fn Ledger.before(self, at: Int) -> Ledger {
  require 0 <= at <= @entries.size

  Ledger { drafts: @drafts, entries: @entries[..at] }
}

// The teams that earned a round's picks, or none if its order isn't known.
pub spec fn order_of(drafts: [Draft], id: RoundId) -> List<Team>? {
  draft = try drafts.last()
  if draft.year == id.year and 1 <= id.number <= draft.rounds.size {
    draft.rounds[id.number - 1]
  } else {
    order_of(drafts[..drafts.size - 1], id)
  }
}

// The moves that the recorded payments make of one pick, in order.
pub spec fn Ledger.chain(self, id: RoundId, position: Int) -> [Move] {
  @entries.flat_map(entry => {
    if RoundId.of(entry.term) == id { entry.outcome.moves(entry.agreement, position) } else { [] }
  })
}

// Says that a round has the picks of its draft order, with the recorded moves and no others.
pub spec fn Ledger.explains(self, id: RoundId, round: Round) -> Bool {
  order_of(@drafts, id) is some(order)
    and round.follows(order)
    and round.holdings == @holdings(id)
    and every i, pick in round.picks { pick.chain == @chain(id, i + 1) }
}

// How a round stands after all the entries.
pub spec fn Ledger.holdings(self, id: RoundId) -> Holdings {
  decreases @entries.size

  entry = @entries.last() else return untraded(order_of(@drafts, id) else [])
  holdings = @before(@entries.size - 1).holdings(id)
  if RoundId.of(entry.term) == id { entry.leaves(holdings) } else { holdings }
}

pub spec fn untraded(order: [Team]) -> Holdings {
  Holdings {
    slots: order.map(team => Slot { origin: team, owner: team, stands_for: team, traded_as: [] }),
    spent: [],
    ranked_moves: [],
  }
}

// How an entry's round stands after it, given how it stood just before.
pub spec fn Entry.leaves(self, before: Holdings) -> Holdings {
  pick_of = before.promised_name(@agreement.from, @term) else return before
  match @outcome {
    :conveyed(position) => before.after_conveying(@agreement, @term, position, pick_of)
    :swapped(better, worse) => {
      swap_for = before.returned_name(@agreement.to, @term) else return before
      before.after_swapping(@agreement, @term, better, worse, pick_of, swap_for)
    }
    else => before
  }
}

pub spec fn Holdings.after_conveying(
  self,
  agreement: Agreement,
  term: Term,
  position: Int,
  pick_of: Team,
) -> Holdings {
  if position < 1 or position > @slots.size { return self }

  Agreement { from, to, .. } = agreement
  given = Slot { ..@slots[position - 1], owner: to, traded_as: [pick_of] }
  Holdings {
    slots: @slots.with_item_at(position - 1, given),
    spent: (@spent + [(from, pick_of)]).filter(each => each != (to, pick_of)),
    ranked_moves: @ranked_moves
      + moves_under(term.pick_among, pick_of, from, to, Size.of(position)),
  }
}

pub spec fn Holdings.after_swapping(
  self,
  agreement: Agreement,
  term: Term,
  better: Int,
  worse: Int,
  pick_of: Team,
  swap_for: Team,
) -> Holdings {
  if not (1 <= better < worse <= @slots.size) { return self }

  Agreement { from, to, .. } = agreement
  (given, returned) = (@slots[better - 1], @slots[worse - 1])
  traded_as: List<Team> = [pick_of, swap_for]
  Holdings {
    slots: @slots
      .with_item_at(better - 1, Slot {
        ..given,
        owner: to,
        stands_for: returned.stands_for,
        traded_as,
      })
      .with_item_at(worse - 1, Slot {
        ..returned,
        owner: from,
        stands_for: given.stands_for,
        traded_as,
      }),
    spent: @spent.filter(each => each != (to, pick_of) and each != (from, swap_for)),
    ranked_moves: @ranked_moves
      + moves_under(term.pick_among, pick_of, from, to, none)
      + moves_under(term.swap_among, swap_for, to, from, none),
  }
}

// The record of one side of a payment, if that side is ranked.
spec fn moves_under(
  among: Frozen<RankedPick>?,
  name: Team,
  from: Team,
  to: Team,
  conveyed: Size?,
) -> [RankedMove] {
  if among is some(ranked) { [RankedMove { ranked, name, from, to, conveyed }] } else { [] }
}

// The position of the pick that `team` means by `pick_of`'s: the one that it holds in that one's
// place. Failing that, and unless it has spent that name, it's the original, or else the earliest
// that was last traded under that name.
pub spec fn Holdings.meant(self, team: Team, pick_of: Team) -> Int? {
  in_its_place = @slots.find_where(slot => slot.owner == team and slot.stands_for == pick_of)
  original = @slots.find_where(slot => slot.owner == team and slot.origin == pick_of)
  so_traded = @slots.find_where(slot => slot.owner == team and slot.traded_as.has(pick_of))
  has_spent = @spent.has((team, pick_of))
  index = try (if has_spent { in_its_place } else { in_its_place else original else so_traded })
  index + 1
}

pub spec fn is_same_group(a: RankedPick, b: RankedPick) -> Bool { is_permutation(a.teams, b.teams) }

pub spec fn is_same_words(a: RankedPick, b: RankedPick) -> Bool {
  is_same_group(a, b) and a.best == b.best and a.worst == b.worst
}

// Says that `team` has conveyed the pick at `position` outright under a group, at any rank.
pub spec fn has_conveyed(
  moves: [RankedMove],
  team: Team,
  ranked: RankedPick,
  position: Int,
) -> Bool {
  any move in moves {
    move.from == team and move.conveyed == position and is_same_group(move.ranked, ranked)
  }
}

// The name that was used when `team` last got a pick in these words, or conveyed one outright.
pub spec fn fixed_name(moves: [RankedMove], team: Team, ranked: RankedPick) -> Team? {
  move = try moves.last()
  is_party = move.to == team or (move.from == team and move.conveyed is not none)
  if is_party and is_same_words(move.ranked, ranked) {
    move.name
  } else {
    fixed_name(moves[..moves.size - 1], team, ranked)
  }
}

// Says that the pick at `position` takes a place in `team`'s ranking of a group.
pub spec fn Holdings.takes_place(self, team: Team, ranked: RankedPick, position: Int) -> Bool {
  any name in ranked.teams { @meant(team, name) == position }
    or has_conveyed(@ranked_moves, team, ranked, position)
}

// How many picks from position `start` up to but not including `end` take a place in that ranking.
pub spec fn Holdings.places(self, team: Team, ranked: RankedPick, start: Int, end: Int) -> Int {
  range_list(start, end).count(position => @takes_place(team, ranked, position))
}

// Says that the right number of places come before `position`, or after it for a worst.
pub spec fn Holdings.has_rank(self, team: Team, ranked: RankedPick, position: Int) -> Bool {
  if ranked.best is some(rank) {
    rank == 1 + @places(team, ranked, 1, position)
  } else {
    ranked.worst is some(rank) and rank == 1 + @places(team, ranked, position + 1, @slots.size + 1)
  }
}

// The first of a group's names that finds the pick with the rank.
pub spec fn Holdings.name_at_rank(self, team: Team, ranked: RankedPick) -> Team? {
  ranked.teams.first_where(name => {
    @meant(team, name) is some(position) and @has_rank(team, ranked, position)
  })
}

pub spec fn Holdings.ranked_name(self, team: Team, ranked: RankedPick) -> Team? {
  opaque
  fixed_name(@ranked_moves, team, ranked) else @name_at_rank(team, ranked)
}

// The name of the pick that a term promises, or none if its rank means no pick.
pub spec fn Holdings.promised_name(self, from: Team, term: Term) -> Team? {
  if term.pick_among is some(ranked) { @ranked_name(from, ranked) } else { term.pick_of else from }
}

// The same for the pick that's given back, which is also none if the term isn't a swap right.
pub spec fn Holdings.returned_name(self, to: Team, term: Term) -> Team? {
  if term.swap_among is some(ranked) { @ranked_name(to, ranked) } else { term.swap_for }
}

// Says that an outcome blames `team` for lacking a side's pick, in the words of the term.
spec fn blames(outcome: Outcome, team: Team, name: Team?, among: Frozen<RankedPick>?) -> Bool {
  if among is some(ranked) {
    outcome == :not_held_among(team, ranked)
  } else {
    name is some(pick_of) and outcome == :not_held(team, pick_of)
  }
}

// Says that an entry has the one outcome that its term calls for, given how its round stands.
pub spec fn Entry.is_right(self, holdings: Holdings) -> Bool {
  Agreement { from, to, .. } = @agreement
  pick_of = holdings.promised_name(from, @term)
  position = (if pick_of is some(name) { holdings.meant(from, name) } else { none })
    else return blames(@outcome, from, pick_of, @term.pick_among)
  if position <= @term.protected_top { return @outcome is :protected(at) and at == position }
  if not @term.is_swap() { return @outcome is :conveyed(at) and at == position }

  swap_for = holdings.returned_name(to, @term)
  offered = (if swap_for is some(name) { holdings.meant(to, name) } else { none })
    else return blames(@outcome, to, swap_for, @term.swap_among)
  if position < offered {
    @outcome is :swapped(at, other) and at == position and other == offered
  } else {
    @outcome is :not_better(at, other) and at == position and other == offered
  }
}

// Says that an entry pays the agreement called `id` by one of its own terms.
pub spec fn Entry.delivers(self, id: Name) -> Bool {
  @agreement.id == id and not @is_replacement and @outcome is :conveyed(_) | :swapped(_, _)
}

// The year in which the entries deliver an agreement, if they do.
pub spec fn delivery_year(entries: [Entry], id: Name) -> Int? {
  entry = try entries.last()
  if entry.delivers(id) { entry.term.year } else { delivery_year(entries[..entries.size - 1], id) }
}

pub spec fn Ledger.meets(self, wait: Wait, year: Int) -> Bool {
  delivery_year(@entries, wait.agreement) is some(delivery) and delivery + wait.years <= year
}

// Says that an entry is right if it comes next. Its wait is checked before anything else.
pub spec fn Ledger.calls_for(self, entry: Entry) -> Bool {
  if entry.term.after is some(wait) and not @meets(wait, entry.term.year) {
    return entry.outcome is :not_delivered(id, by_year)
      and id == wait.agreement
      and by_year + wait.years == entry.term.year
  }

  entry.is_right(@holdings(RoundId.of(entry.term)))
}

// Says that every term was decided rightly, on just what the entries before it had left.
pub spec fn Ledger.is_right(self) -> Bool {
  every at, entry in @entries { @before(at).calls_for(entry) }
}

pub proof fn stays_right(ledger: Ledger, entry: Entry) {
  require ledger.is_right(), ledger.calls_for(entry)
  claim ledger.plus([entry]).is_right()
}

// A new entry changes only its own round.
pub proof fn only_its_round_changes(ledger: Ledger, entry: Entry, id: RoundId) {
  spec before = ledger.holdings(id)

  claim ledger.plus([entry]).holdings(id)
    == if RoundId.of(entry.term) == id { entry.leaves(before) } else { before }
}

// No two picks that take places in a ranking have the same rank.
pub proof fn one_pick_per_rank(holdings: Holdings, team: Team, ranked: RankedPick, a: Int, b: Int) {
  require 1 <= a <= holdings.slots.size, 1 <= b <= holdings.slots.size
  claim if holdings.takes_place(team, ranked, a)
      and holdings.has_rank(team, ranked, a)
      and holdings.takes_place(team, ranked, b)
      and holdings.has_rank(team, ranked, b) {
    a == b
  }
}
