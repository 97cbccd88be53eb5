// One round of one draft, and what a single term of an agreement does to it.
part specs/payments

import ./agreement { Agreement, RankedPick, Side, Team, Term }
import ./ledger {
  Entry, Holdings, conveying_hands_on, one_pick_per_rank, swapping_hands_on, untraded,
}
import ./name_history { NameHistory }
import ./outcome { Outcome, not_held }
import ./pick { Move, Pick }
import ./rank_history { RankHistory, Transfer }

// The picks are in draft order.
pub type Round {
  pub readonly picks: List<Pick>,
  names: NameHistory,
  ranks: RankHistory,
  internal readonly holdings: ProofOnly<Holdings>,
}
  // `holdings` says the same as the other fields, in the ledger's terms.
  claim @names.matches(@picks, @holdings)
  claim @holdings.transfers == @ranks.transfers

internal fn Round.new(order: [Team]) -> Round {
  proved require order.all_distinct(team => team)
  claim result.is_untraded(order)

  Round {
    picks: order.map(team => Pick(team)),
    names: NameHistory(order),
    ranks: RankHistory(),
    holdings: proof_only(untraded(order)),
  }
}

pub spec fn Round.follows(self, order: [Team]) -> Bool {
  @picks.size == order.size and every i, pick in @picks { pick.origin == order[i] }
}

pub spec fn Round.is_untraded(self, order: [Team]) -> Bool {
  @follows(order)
    and @holdings == untraded(order)
    and every pick in @picks { pick.chain.is_empty() }
}

// Says that the same picks are in the same order as in `earlier`, and that no move was undone.
pub spec fn Round.continues(self, earlier: Round) -> Bool {
  @picks.size == earlier.picks.size and every i, pick in earlier.picks {
    @picks[i].origin == pick.origin and every move in pick.chain { @picks[i].chain.has(move) }
  }
}

// Says that if an outcome is a payment, the paid pick's chain has the move to the receiver.
pub spec fn Round.confirms(self, agreement: Agreement, outcome: Outcome) -> Bool {
  match outcome {
    :conveyed(position) | :swapped(position, _) => 1 <= position <= @picks.size
      and any move in @picks[position - 1].chain {
        move.agreement == agreement.id and move.from == agreement.from and move.to == agreement.to
      }
    :protected(_) | :not_better(_, _) | :not_held(_, _) | :not_held_among(_, _) => true
    :not_delivered(_, _) => true
  }
}

// Returns the position of the pick that `team` would give if it promised `name`'s.
fn Round.find_named(self, team: Team, name: Team) -> Int? {
  claim result == @holdings.meant(team, name)

  @names.find(@picks, team, name, @holdings)
}

// Ranks the picks that `team` holds under a group's names or ranks, along with those that it has
// conveyed under the group. Returns the position of the one at the rank, unless that's gone.
fn Round.find_at_rank(self, team: Team, ranked: RankedPick) -> Int? {
  claim result == @holdings.pick_at_rank(team, ranked)

  // "The best" never passes over an earlier pick that the team holds or has conveyed under the
  // group, and "the worst" never passes over a later one.
  claim if result is some(chosen) {
    @holdings.is_found(team, ranked, chosen) and every other in 1..=@picks.size {
      if @holdings.takes_place(team, ranked, other) {
        (if ranked.best == 1 { chosen <= other })
          and (if ranked.best is none and ranked.worst == 1 { chosen >= other })
      }
    }
  }

  found = ranked.teams.filter_map(name => @find_named(team, name))
    + @ranks.fixed_under(team, ranked).filter(position => @owns(team, position))
  prove every position: Int {
    found.has(position) == @holdings.is_found(team, ranked, position)
  }

  conveyed = @ranks.conveyed_under(team, ranked)
  rank = ranked.best else ranked.worst
  var count = 0
  for passed in 0..@picks.size {
    // `count` is how many of the picks that were passed take a place, and none that was found has
    // the rank.
    invariant count == @places_passed(team, ranked, passed)
    invariant every other in 1..=@picks.size {
      if @renumber(ranked, other) <= passed {
        (if found.has(other) { not @holdings.has_rank(team, ranked, other) })
          and (if count == 0 { not @holdings.takes_place(team, ranked, other) })
      }
    }

    position = @renumber(ranked, passed + 1)
    prove (found.has(position) or conveyed.has(position))
      == @holdings.takes_place(team, ranked, position)
    if not found.has(position) and not conveyed.has(position) { continue }

    count += 1
    prove (count == rank) == @holdings.has_rank(team, ranked, position)
    if count == rank {
      prove every other in 1..=@picks.size {
        if found.has(other) and @holdings.has_rank(team, ranked, other) { other == position }
      } by {
        one_pick_per_rank(@holdings, team, ranked, position, other)
      }

      return if found.has(position) { position } else { none }
    }
  }

  none
}

// Numbers the picks from the end that a rank counts from. That turns a position into such a number,
// and the number back into the position.
fn Round.renumber(self, ranked: RankedPick, number: Int) -> Int {
  proved require 1 <= number <= @picks.size

  if ranked.best is none { @picks.size + 1 - number } else { number }
}

// How many of the first `passed` picks from that end take a place in `team`'s ranking.
spec fn Round.places_passed(self, team: Team, ranked: RankedPick, passed: Int) -> Int {
  start = if ranked.best is none { @picks.size + 1 - passed } else { 1 }
  @holdings.places(team, ranked, start, start + passed)
}

fn Round.owns(self, team: Team, position: Int) -> Bool {
  1 <= position <= @picks.size and @picks[position - 1].owner == team
}

// Returns the position of the pick that `team` would give under a group and rank. Once they've come
// to mean a pick, no other will do.
fn Round.find_ranked(self, team: Team, ranked: RankedPick) -> Int? {
  claim result == @holdings.ranked_pick(team, ranked)
  claim if result is some(position) { @owns(team, position) }

  position = @ranks.pick_for(team, ranked) else return @find_at_rank(team, ranked)
  if @owns(team, position) { position } else { none }
}

fn Round.find_side(self, team: Team, side: Side) -> Int? {
  match side {
    :named(name) => @find_named(team, name)
    :ranked(ranked) => @find_ranked(team, ranked)
  }
}

// Returns the names that an offer of `team`'s uses. A ranked side uses all that find the pick, so
// that the order of its group doesn't matter. That may be none.
fn Round.names_used(self, team: Team, offer: Offer) -> List<Team> {
  claim result == match offer.side {
    :named(name) => [name]
    :ranked(ranked) => @holdings.group_names(team, ranked, offer.position)
  }

  match offer.side {
    :named(name) => [name]
    :ranked(ranked) => ranked.teams.filter(name => @find_named(team, name) == offer.position)
  }
}

// One side of a term, and the position of the pick that its team would give for it.
data Offer { side: Side, position: Int }

fn Offer.transfer(self, from: Team, to: Team, swapped_for: Int? = none) -> Transfer {
  Transfer { position: @position, from, to, among: @side.among(), swapped_for }
}

type Decision = convey(Offer) | swap(better: Offer, worse: Offer) | unpaid(reason: Outcome)

fn Decision.outcome(self) -> Outcome {
  match self {
    :convey(given) => :conveyed(given.position)
    :swap(better, worse) => :swapped(better.position, worse.position)
    :unpaid(reason) => reason
  }
}

// Says what a term would get from the round as it stands.
fn Round.decide(self, agreement: Agreement, term: Term) -> Decision {
  claim Entry { agreement, term, outcome: result.outcome() }.is_right(@holdings)
  claim match result {
    :convey(given) => given.side == term.promised(agreement.from)
    :swap(better, worse) => {
      better.side == term.promised(agreement.from) and worse.side == term.returned()
    }
    :unpaid(reason) => not reason.is_payment()
  }

  Agreement { from, to, .. } = agreement
  promised = term.promised(from)
  position = @find_side(from, promised) else return :unpaid(not_held(from, promised))
  if position <= term.protected_top { return :unpaid(:protected(position)) }

  given = Offer { side: promised, position }
  returned = term.returned() else return :convey(given)
  offered = @find_side(to, returned) else return :unpaid(not_held(to, returned))
  if position >= offered { return :unpaid(:not_better(position, offered)) }

  :swap(given, Offer { side: returned, position: offered })
}

// Pays a term if it can be paid, and says what happened.
internal fn Round.apply(edit self, agreement: Agreement, term: Term) -> Outcome {
  spec before = old @picks
  spec entry = Entry { agreement, term, outcome: result }

  claim entry.is_right(old @holdings) and @holdings == entry.leaves(old @holdings)
  claim @continues(old self) and @confirms(agreement, result)
  claim @has_moves(old self, agreement, result)

  // A term counts as paid only if a pick moved, and one that isn't paid changes nothing.
  claim if result.is_payment() { @picks != before } else { identical(self, old self) }

  // Nothing in the protected range changes hands.
  claim every i, pick in @picks {
    if i < term.protected_top { pick == before[i] }
  }

  // A team that's no party to the agreement never loses a pick to it.
  claim every i, pick in before {
    pick.owner == agreement.from or pick.owner == agreement.to or @picks[i] == pick
  }

  claim if result is :conveyed(position) {
    is_conveyance(old self, self, agreement, term, position)
  }

  claim if result is :swapped(better, worse) {
    is_exchange(old self, self, agreement, term, better, worse)
  }

  decision = @decide(agreement, term)
  match decision {
    :convey(given) => {
      proof conveying_hands_on(@holdings, agreement, term, given.position)
      @convey(agreement, term, given)
    }
    :swap(better, worse) => {
      proof swapping_hands_on(@holdings, agreement, term, better.position, worse.position)
      @swap(agreement, term, better, worse)
    }
    :unpaid(_) => {}
  }

  decision.outcome()
}

fn Round.convey(edit self, agreement: Agreement, term: Term, given: Offer) {
  proved require given.side == term.promised(agreement.from)
  proved require @owns(agreement.from, given.position)
  claim @holdings == (old @holdings).after_conveying(agreement, term, given.position)
  claim @has_moves(old self, agreement, :conveyed(given.position))

  Agreement { from, to, .. } = agreement
  names = @names_used(from, given)
  prove names == @holdings.promised_names(from, term, given.position)
  @names.record_conveyance(agreement, given.position, names)
  pay(edit @picks, edit @ranks, agreement, given.transfer(from, to))
  @holdings = proof_only(@holdings.after_conveying(agreement, term, given.position))
  prove every pair: (Team, Team) { @holdings.spent.has(pair) == @names.spent.has(pair) }
}

fn Round.swap(edit self, agreement: Agreement, term: Term, better: Offer, worse: Offer) {
  proved require better.side == term.promised(agreement.from) and worse.side == term.returned()
  proved require @owns(agreement.from, better.position) and @owns(agreement.to, worse.position)
  proved require better.position < worse.position
  claim @holdings
    == (old @holdings).after_swapping(agreement, term, better.position, worse.position)
  claim @has_moves(old self, agreement, :swapped(better.position, worse.position))

  Agreement { from, to, .. } = agreement
  (better_names, worse_names) = (@names_used(from, better), @names_used(to, worse))
  @names.record_swap(agreement, better.position, better_names, worse.position, worse_names)
  pay(edit @picks, edit @ranks, agreement, better.transfer(from, to, swapped_for: worse.position))
  pay(edit @picks, edit @ranks, agreement, worse.transfer(to, from, swapped_for: better.position))
  @holdings = proof_only(@holdings.after_swapping(agreement, term, better.position, worse.position))
}

// Hands over one side of a payment.
fn pay(edit picks: List<Pick>, edit ranks: RankHistory, agreement: Agreement, transfer: Transfer) {
  proved require picks.get(transfer.position - 1)?.owner == transfer.from
  claim picks.size == (old picks).size and every i, pick in old picks {
    picks[i].origin == pick.origin
      and picks[i].owner == if i == transfer.position - 1 { transfer.to } else { pick.owner }
  }

  Transfer { position, from, to, swapped_for, .. } = transfer
  move = Move { agreement: agreement.id, date: agreement.date, from, to, swapped_for }
  picks[position - 1].hand_over(move)
  ranks.record(transfer)
}
