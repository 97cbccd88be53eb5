// Compares the library with a plain model on generated leagues. The library follows one agreement
// through all the years. The model lives through one draft at a time, as a league office does, with
// a queue of open debts.
import ./agreement { Agreement, RankedPick, Team, Term, Wait }
import ./answers { summary }
import ./board { Draft }
import ./league { League }
import ./resolution { resolve }
import ./small_league { SmallLeague }

data Slot {
  year: Int,
  round: Int,
  position: Int,
  origin: Team,
  known_as: Team,
  owner: Team,
  via: List<Text> = [],
  last_term_names: List<Team> = [],
}

// `path` is [i] for the debt of the i-th most senior agreement, and [i, j] for its replacements.
data Debt {
  path: List<Int>,
  agreement: Agreement,
  terms: List<Term>,
  status: Text = "carried_forward",
  paid_in: Int? = none,
}

// One pick's side of a payment, under the names that the term gave it.
data Transfer {
  year: Int,
  round: Int,
  names: List<Team>,
  from: Team,
  to: Team,
  is_swap: Bool,
  ranked: Frozen<RankedPick>?,
  slot: Int,
}

// A group and rank have come to mean the pick in `slot` for `team`.
data Meaning { year: Int, round: Int, team: Team, ranked: RankedPick, slot: Int }

type Model {
  slots: List<Slot> = [],
  debts: List<Debt> = [],
  transfers: List<Transfer> = [],
  meanings: List<Meaning> = [],
}

fn Model.new(league: League) -> Model {
  var model = Model {}
  for index, agreement in league.agreements {
    turn = league.agreements.count(other => other.date < agreement.date)
      + league.agreements[..index].count(other => other.date == agreement.date)
    model.debts.push(Debt { path: [turn], agreement, terms: agreement.terms })
  }

  model.debts.sort_by(debt => debt.path)
  for draft in league.drafts { model.hold(draft) }
  model
}

fn Model.hold(edit self, draft: Draft) {
  for round, order in draft.rounds {
    for index, team in order {
      @slots.push(Slot {
        year: draft.year,
        round: round + 1,
        position: index + 1,
        origin: team,
        known_as: team,
        owner: team,
      })
    }
  }

  while @debts.find_where(debt => debt.terms.first()?.year == draft.year) is some(next) {
    var debt = @debts.remove(next)
    if @pay(debt.agreement, debt.terms.remove(0)) {
      debt.status = "delivered"
      debt.paid_in = draft.year
      debt.terms.clear()
    } else if debt.terms.is_empty() {
      debt.status = "expired"
      if debt.path.size == 1 {
        for index, term in debt.agreement.converts_to {
          debt.status = "converted"
          @debts.push(Debt {
            path: [debt.path[0], index],
            agreement: debt.agreement,
            terms: [term],
          })
        }
      }
    }

    @debts.push(debt)
    @debts.sort_by(each => each.path)
  }
}

fn Model.held(self, term: Term, team: Team, name: Team) -> Int? {
  var found: Int? = none, by_last_term = List<Int>()
  for index, slot in @slots {
    if slot.year != term.year or slot.round != term.round or slot.owner != team { continue }
    if slot.known_as == name { return index }
    if slot.origin == name { found = index }
    if slot.last_term_names.has(name) { by_last_term.push(index) }
  }

  latest = @transfers.last_where(each => {
    (each.year, each.round) == (term.year, term.round)
      and each.names.has(name)
      and (each.to == team or (each.from == team and not each.is_swap))
  })

  if latest?.from == team { none } else { found else by_last_term.min() }
}

fn is_same_group(a: RankedPick, b: RankedPick) -> Bool { Set.of(a.teams) == Set.of(b.teams) }

fn Model.ranked_slot(self, term: Term, team: Team, ranked: RankedPick) -> Int? {
  meanings = @meanings.filter(each => {
    (each.year, each.round, each.team) == (term.year, term.round, team)
      and is_same_group(each.ranked, ranked)
  })

  fixed = meanings.first_where(
    each => (each.ranked.best, each.ranked.worst) == (ranked.best, ranked.worst)
  )
  if fixed is some(meaning) {
    return if @slots[meaning.slot].owner == team { meaning.slot } else { none }
  }

  found = ranked.teams.filter_map(name => @held(term, team, name))
    + meanings.map(each => each.slot).filter(slot => @slots[slot].owner == team)
  conveyed = @transfers.filter(each => {
    (each.year, each.round, each.from) == (term.year, term.round, team)
      and not each.is_swap
      and each.ranked is some(other)
      and is_same_group(other, ranked)
  })

  var order = Set.of(found + conveyed.map(each => each.slot)).keys().sorted()
  if ranked.worst is not none { order.reverse() }
  rank = try (ranked.best else ranked.worst)
  slot = try order.get(rank - 1)
  if found.has(slot) { slot } else { none }
}

// The slot that `team` would give for one side of a term, and the names that the side would use.
fn Model.choose(
  self,
  term: Term,
  team: Team,
  name: Team?,
  among: Frozen<RankedPick>?,
) -> (Int, List<Team>)? {
  if among is some(ranked) {
    slot = try @ranked_slot(term, team, ranked)
    return (slot, ranked.teams.filter(each => @held(term, team, each) == slot))
  }

  (try @held(term, team, try name), [try name])
}

fn Model.has_waited(self, wait: Wait, year: Int) -> Bool {
  @debts.any(debt => {
    debt.agreement.id == wait.agreement
      and debt.path.size == 1
      and debt.paid_in is some(delivery)
      and year - delivery >= wait.years
  })
}

fn Model.pay(edit self, agreement: Agreement, term: Term) -> Bool {
  if term.after is some(wait) and not @has_waited(wait, term.year) { return false }

  Agreement { from, to, .. } = agreement
  Term { year, round, .. } = term
  (wanted, pick_of) = @choose(term, from, term.pick_of else from, term.pick_among) else return false
  if @slots[wanted].position <= term.protected_top { return false }

  is_swap = term.swap_for is not none or term.swap_among is not none
  var sides: List<Transfer> = [
    Transfer {
      year,
      round,
      names: pick_of,
      from,
      to,
      is_swap,
      ranked: term.pick_among,
      slot: wanted,
    },
  ]
  if is_swap {
    (offered, names) = @choose(term, to, term.swap_for, term.swap_among) else return false
    if @slots[offered].position < @slots[wanted].position { return false }

    @slots.edit_two(wanted, offered, (a, b) => swap(edit a.known_as, edit b.known_as))
    for edit meaning in @meanings {
      if (meaning.team, meaning.slot) == (from, wanted) { meaning.slot = offered }
      if (meaning.team, meaning.slot) == (to, offered) { meaning.slot = wanted }
    }

    sides.push(Transfer {
      ..sides[0],
      names,
      from: to,
      to: from,
      ranked: term.swap_among,
      slot: offered,
    })
  }

  for side in sides {
    @slots[side.slot].owner = side.to
    @slots[side.slot].via.push(agreement.id)
    @slots[side.slot].last_term_names = sides.flat_map(each => each.names)
    @transfers.push(side)
    if side.ranked is some(ranked) {
      @fix(Meaning { year, round, team: side.to, ranked, slot: side.slot })
      if not is_swap {
        @fix(Meaning { year, round, team: from, ranked, slot: side.slot })
      }
    }
  }

  true
}

fn Model.fix(edit self, meaning: Meaning) {
  var latest = meaning
  latest.ranked.teams.sort()
  @meanings.retain(each => Meaning { ..each, slot: latest.slot } != latest)
  @meanings.push(latest)
}

// The same lines that `summary` gives for the library's answer.
fn Model.summary(self) -> List<Text> {
  @slots.map(
    slot => "{slot.year} {slot.round} {slot.position} {slot.origin} {slot.owner} {slot.via}"
  ) + @debts.map(debt => "{debt.agreement.id} {debt.status} {debt.terms.size}")
}

test "the library agrees with the model" (small: SmallLeague) {
  plain = each(small.league(), small.in_one_round())
  unwaiting = each(plain, small.with_ranks(plain))
  league = each(unwaiting, small.with_waits(unwaiting))
  expect summary(resolve(league)) == Model(league).summary()
}

test "the library agrees with the model on a long round of ranked trades" (small: SmallLeague) {
  league = small.long_ranked_round()
  expect summary(resolve(league)) == Model(league).summary()
}

test "busy leagues reach every status and long chains, and agree with the model" {
  var statuses = Set<Text>(), longest_chain = 0
  for seed in 0..300 {
    league = SmallLeague { seed: u32(seed), agreements: 24 }.league()
    model = Model(league)
    expect summary(resolve(league)) == model.summary()
    for debt in model.debts { statuses.add(debt.status) }
    for slot in model.slots { longest_chain = max(longest_chain, slot.via.size) }
  }

  expect statuses.size == 4 and longest_chain >= 5
}

test "busy rounds pay at several ranks, outright and in swaps, and agree with the model" {
  var kinds = Set<(Int?, Int?, Bool)>()
  for seed in 0..1000 {
    small = SmallLeague { seed: u32(seed), agreements: 24 }
    league = small.with_ranks(small.in_one_round())
    model = Model(league)
    expect summary(resolve(league)) == model.summary()
    for transfer in model.transfers {
      if transfer.ranked is some(ranked) {
        kinds.add((ranked.best, ranked.worst, transfer.is_swap))
      }
    }
  }

  for rank in 1..=3 {
    for is_swap in [false, true] {
      expect kinds.has((rank, none, is_swap)) and kinds.has((none, rank, is_swap))
    }
  }
}

test "busy leagues meet and miss waits of each length, and agree with the model" {
  var kinds = Set<(Int, Bool)>()
  for seed in 0..500 {
    small = SmallLeague { seed: u32(seed), agreements: 24 }
    league = small.with_waits(small.league())
    result = resolve(league)
    expect summary(result) == Model(league).summary()
    for settlement in result.settlements {
      for attempt in settlement.original.attempts {
        wait = attempt.term.after else continue
        if attempt.outcome.is_payment() { kinds.add((wait.years, true)) }
        if attempt.outcome is :not_delivered(_, _) { kinds.add((wait.years, false)) }
      }
    }
  }

  expect kinds.size == 4
}
