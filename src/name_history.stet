// What one round's payments mean for the names, such as "ATL's pick", in the terms after them.
import ./agreement { Agreement, Team }
import ./ledger { Holdings, Slot }
import ./pick { Pick }

// `stands_for` is the team whose pick agreements mean by this one. That's its origin until a swap,
// in which the two picks take each other's place. `traded_as` has the names in the term that last
// moved it.
pub data PickNames { stands_for: Team, traded_as: List<Team> = [] }

// `by_pick` is in draft order. `spent` has `(team, name)` if the team has conveyed that pick, and
// hasn't been paid it since.
pub type NameHistory {
  internal readonly by_pick: List<PickNames>,
  internal readonly spent: Set<(Team, Team)>,
}
  claim @by_pick.all_distinct(names => names.stands_for)

internal fn NameHistory.new(order: [Team]) -> NameHistory {
  proved require order.all_distinct(team => team)

  NameHistory { by_pick: order.map(team => PickNames { stands_for: team }), spent: Set() }
}

// Says that `holdings` has just these picks and names, in the ledger's terms.
internal spec fn NameHistory.matches(self, picks: [Pick], holdings: Holdings) -> Bool {
  @by_pick.size == picks.size
    and holdings.slots.size == picks.size
    and every i, pick in picks {
      PickNames { stands_for, traded_as } = @by_pick[i]
      holdings.slots[i] == Slot { origin: pick.origin, owner: pick.owner, stands_for, traded_as }
    }
    and every pair: (Team, Team) { holdings.spent.has(pair) == @spent.has(pair) }
}

// Returns the position of the pick that `team` would give if it promised `name`'s. That's the one
// which stands for it after the swaps so far. Failing that, and unless the team has spent that
// name, it's the original, or else the earliest that was last traded under that name.
internal fn NameHistory.find(
  self,
  picks: [Pick],
  team: Team,
  name: Team,
  holdings: ProofOnly<Holdings>,
) -> Int? {
  proved require @matches(picks, holdings)
  claim result == holdings.meant(team, name)

  var original: Int? = none, so_traded: Int? = none
  for index, pick in picks {
    invariant original
      == holdings.slots[..index].find_where(slot => slot.owner == team and slot.origin == name)
    invariant so_traded
      == holdings.slots[..index].find_where(slot => slot.owner == team and slot.traded_as.has(name))

    if pick.owner != team { continue }
    if @by_pick[index].stands_for == name { return index + 1 }
    if original is none and pick.origin == name { original = index }
    if so_traded is none and @by_pick[index].traded_as.has(name) { so_traded = index }
  }

  prove holdings.slots.find_where(slot => slot.owner == team and slot.stands_for == name) is none

  // Any other would be a second pick under one name, so a repeated promise would take both.
  if @spent.has((team, name)) { return none }

  (original else so_traded).map(index => index + 1)
}

// Records that `agreement` conveyed the pick at `position` outright, under these names.
internal fn NameHistory.record_conveyance(
  edit self,
  agreement: Agreement,
  position: Int,
  take names: List<Team>,
) {
  proved require 1 <= position <= @by_pick.size
  claim @by_pick == (old @by_pick).with_item_at(position - 1, PickNames {
    stands_for: (old @by_pick)[position - 1].stands_for,
    traded_as: old names,
  })

  claim every pair: (Team, Team) {
    (team, name) = pair
    is_spent = (old @spent).has(pair) or (team == agreement.from and (old names).has(name))
    @spent.has(pair) == (is_spent and not (team == agreement.to and (old names).has(name)))
  }

  @spend(agreement.from, names)
  @restore(agreement.to, names)
  @by_pick[position - 1].traded_as = names
}

// Records that `agreement` swapped two picks, each under its own names. A swap spends no name.
internal fn NameHistory.record_swap(
  edit self,
  agreement: Agreement,
  better: Int,
  better_names: [Team],
  worse: Int,
  worse_names: [Team],
) {
  proved require 1 <= better < worse <= @by_pick.size

  spec before = old @by_pick
  spec traded_as = better_names + worse_names
  claim @by_pick
    == before
      .with_item_at(better - 1, PickNames { stands_for: before[worse - 1].stands_for, traded_as })
      .with_item_at(worse - 1, PickNames { stands_for: before[better - 1].stands_for, traded_as })
  claim every pair: (Team, Team) {
    (team, name) = pair
    is_restored = (team == agreement.to and better_names.has(name))
      or (team == agreement.from and worse_names.has(name))
    @spent.has(pair) == ((old @spent).has(pair) and not is_restored)
  }

  @restore(agreement.to, better_names)
  @restore(agreement.from, worse_names)
  @by_pick.swap(better - 1, worse - 1)
  @by_pick[better - 1].traded_as = better_names + worse_names
  @by_pick[worse - 1].traded_as = better_names + worse_names
}

fn NameHistory.spend(edit self, team: Team, names: [Team]) {
  claim every pair: (Team, Team) {
    @spent.has(pair) == ((old @spent).has(pair) or (pair.0 == team and names.has(pair.1)))
  }

  for name in names { @spent.add((team, name)) }
}

fn NameHistory.restore(edit self, team: Team, names: [Team]) {
  claim every pair: (Team, Team) {
    @spent.has(pair) == ((old @spent).has(pair) and not (pair.0 == team and names.has(pair.1)))
  }

  for name in names { _ = @spent.swap_remove((team, name)) }
}
