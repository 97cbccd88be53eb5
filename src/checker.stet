// Finds the first mistake in a league, if it has one.
import time
import ./agreement { Agreement, Name, RankedPick, RoundNumber, Team, Term, max_wait_years }
import ./board { Draft, Forfeit, has_one_per_year }
import ./invalid { Invalid, Problem }
import ./league { League }

// Fails with the first mistake. Each of them could give a pick to the wrong team, or leave a debt
// waiting for a draft that's already over.
internal fn validate(league: League) {
  claim succeeds == league.is_valid()

  if first_repeat(league.teams) is some(team) {
    fail Invalid { subject: :teams, problem: :team_listed_twice(team) }
  }

  var checker = Checker {
    league: proof_only(league),
    teams: Set.of(league.teams),
    last_year: league.drafts.map(draft => draft.year).max(),
  }

  for at, draft in league.drafts {
    invariant identical(checker.league, league) and checker.standings.is_empty()
    invariant has_one_per_year(league.drafts[..at]) and checker.has_drafts(league.drafts[..at])
    invariant every checked in league.drafts[..at] { league.allows_draft(checked) }

    checker.add_draft(draft) catch problem { fail Invalid { subject: :draft(draft.year), problem } }
  }

  for at, agreement in league.agreements {
    invariant identical(checker.league, league) and checker.has_drafts(league.drafts)
    invariant checker.has_standings(league.agreements[..at])
    invariant league.agreements[..at].all_distinct(checked => checked.id)
    invariant every checked in league.agreements[..at] { league.allows_agreement(checked) }

    checker.add_agreement(agreement, at) catch problem {
      fail Invalid { subject: :agreement(agreement.id), problem }
    }
  }

  // These come last, since a term may wait for an agreement that's listed after its own.
  for at, agreement in league.agreements {
    invariant every checked in league.agreements[..at] { league.allows_waits(checked) }

    checker.check_waits(agreement, at) catch problem {
      fail Invalid { subject: :agreement(agreement.id), problem }
    }
  }
}

// Checks `league` a piece at a time. It keeps what later pieces need to look up: the teams, the
// last draft's year, and the drafts and agreements that have passed so far.
type Checker {
  league: ProofOnly<League>,
  teams: Set<Team>,
  last_year: Int?,
  drafts_by_year: Map<Int, CheckedDraft> = Map(),
  standings: Map<Name, Standing> = Map(),
}
  claim every team: Team { @teams.has(team) == @league.teams.has(team) }
  claim @teams.size == @league.teams.size
  claim every year: Int {
    @league.ends_before(year) == not (@last_year is some(last) and year <= last)
  }

// An agreement's date and its index in the list. The lower standing is the senior one.
type Standing = (time.Date, Int)

data CheckedDraft { rounds: Int, date: time.Date? }

spec fn Checker.has_drafts(self, drafts: [Draft]) -> Bool {
  every draft in drafts {
    @drafts_by_year.get(draft.year) == CheckedDraft { rounds: draft.rounds.size, date: draft.date }
  }
    and every year: Int {
      if @drafts_by_year.has(year) {
        any draft in drafts { draft.year == year }
      }
    }
}

spec fn Checker.has_standings(self, agreements: [Agreement]) -> Bool {
  every at, agreement in agreements {
    @standings.get(agreement.id) is some((date, index)) and date == agreement.date and index == at
  }
    and every id: Name {
      if @standings.has(id) {
        any agreement in agreements { agreement.id == id }
      }
    }
}

fn Checker.add_draft(edit self, draft: Draft) {
  claim succeeds == (not (old @drafts_by_year).has(draft.year) and @league.allows_draft(draft))

  if @drafts_by_year.has(draft.year) { fail Problem.listed_twice }
  for order in draft.rounds {
    if order.is_empty() { fail Problem.empty_round }
    for team in order { @check_team(team) }
    if first_repeat(order) is some(team) { fail Problem.team_listed_twice(team) }
  }

  @check_forfeits(draft)
  @drafts_by_year[draft.year] = CheckedDraft { rounds: draft.rounds.size, date: draft.date }
}

fn Checker.check_forfeits(self, draft: Draft) {
  claim succeeds == @league.allows_forfeits(draft)

  for forfeit in draft.forfeits { @check_team(forfeit.team) }

  forfeits = Set.of(draft.forfeits)
  for index, order in draft.rounds { @check_round(index + 1, order, forfeits) }
}

// A team that's left out by mistake would move the later picks up, perhaps into their protections.
fn Checker.check_round(self, round: RoundNumber, order: [Team], forfeits: Set<Forfeit>) {
  claim succeeds == every team in @league.teams {
    order.has(team) != (forfeits.has(Forfeit { team }) or forfeits.has(Forfeit { team, round }))
  }

  listed = Set.of(order)
  for team in @teams {
    is_forfeited = forfeits.has(Forfeit { team }) or forfeits.has(Forfeit { team, round })
    if listed.has(team) and is_forfeited { fail Problem.listed_despite_forfeit(round, team) }
    if not listed.has(team) and not is_forfeited { fail Problem.left_out(round, team) }
  }
}

fn Checker.add_agreement(edit self, agreement: Agreement, at: Int) {
  proved require @has_drafts(@league.drafts)
  claim succeeds == (not (old @standings).has(agreement.id) and @league.allows_agreement(agreement))

  if @standings.has(agreement.id) { fail Problem.listed_twice }
  @check_team(agreement.from)
  @check_team(agreement.to)
  if agreement.from == agreement.to { fail Problem.trade_with_itself }

  years = agreement.terms.map(term => term.year)
  final_year = years.last() else fail Problem.no_terms
  if not years.is_sorted() or agreement.converts_to.any(term => term.year < final_year) {
    fail Problem.years_out_of_order
  }

  for term in agreement.terms + agreement.converts_to { @check_term(agreement, term) }
  @standings[agreement.id] = (agreement.date, at)
}

fn Checker.check_term(self, agreement: Agreement, term: Term) {
  proved require @has_drafts(@league.drafts)
  claim succeeds == @league.allows_term(agreement, term)

  pick_of = term.pick_of else agreement.from
  @check_team(pick_of)
  @check_ranked(term.pick_among, is_named: term.pick_of is not none)
  @check_ranked(term.swap_among, is_named: term.swap_for is not none)
  if term.swap_for is some(team) {
    @check_team(team)
    if team == pick_of and term.pick_among is none { fail Problem.swap_for_same_pick }
  }

  draft = @drafts_by_year.get(term.year)
  is_late = draft?.date is some(last_day) and agreement.date > last_day
  if is_late or term.year < agreement.date.year { fail Problem.dated_after_draft(term.year) }
  if term.protected_top > @teams.size { fail Problem.protection_too_wide(term.protected_top) }

  is_due = @last_year is some(last_year) and term.year <= last_year
  has_order = draft?.rounds is some(rounds) and term.round <= rounds
  if is_due and not has_order { fail Problem.missing_order(term.year, term.round) }
}

// Checks the group and rank of one side of a term, if it has them.
fn Checker.check_ranked(self, among: Frozen<RankedPick>?, is_named: Bool) {
  claim succeeds == if among is some(ranked) { not is_named and @league.allows_ranked(ranked) }

  ranked = among else return
  if is_named { fail Problem.named_and_ranked }

  size = ranked.teams.size
  if size < 2 { fail Problem.group_too_small }
  for team in ranked.teams { @check_team(team) }
  if first_repeat(ranked.teams) is some(team) { fail Problem.team_listed_twice(team) }

  if ranked.best is not none and ranked.worst is not none { fail Problem.not_one_rank }
  rank = ranked.best else ranked.worst else fail Problem.not_one_rank
  if rank < 1 or rank > size { fail Problem.rank_out_of_range(rank, size) }
}

fn Checker.check_waits(self, agreement: Agreement, at: Int) {
  proved require @has_standings(@league.agreements) and @league.agreements.get(at) == agreement
  claim succeeds == @league.allows_waits(agreement)

  for term in agreement.terms { @check_wait(agreement, at, term) }
  for term in agreement.converts_to { @check_wait(agreement, at, term) }
}

fn Checker.check_wait(self, agreement: Agreement, at: Int, term: Term) {
  proved require @has_standings(@league.agreements) and @league.agreements.get(at) == agreement
  claim succeeds == if term.after is some(wait) { @league.allows_wait(agreement, wait) }

  wait = term.after else return
  if wait.years < 1 or wait.years > max_wait_years { fail Problem.wait_out_of_range(wait.years) }
  awaited = @standings.get(wait.agreement) else fail Problem.unknown_agreement(wait.agreement)

  // Otherwise a later agreement would decide what an earlier one gets.
  if awaited >= (agreement.date, at) { fail Problem.not_senior(wait.agreement) }
}

fn Checker.check_team(self, team: Team) {
  if not @teams.has(team) { fail Problem.unknown_team(team) }
}

fn first_repeat(teams: [Team]) -> Team? {
  claim (result is none) == teams.all_distinct(team => team)

  var seen = Set<Team>()
  for at, team in teams {
    invariant every other: Team { seen.has(other) == teams[..at].has(other) }

    if seen.has(team) { return team }
    seen.add(team)
  }

  none
}
