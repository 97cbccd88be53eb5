// Everything that a caller provides, and the mistakes in it that are refused.
import json { Json }
import time
import ./agreement { Agreement, Name, RankedPick, RoundNumber, Team, Term, Wait, is_senior }
import ./board { Draft, Forfeit, has_one_per_year }

const max_wait_years = 10

pub data League { teams: List<Team>, drafts: List<Draft>, agreements: List<Agreement> }

League is Json

pub data Invalid { subject: Subject, problem: Problem }
pub type Subject = teams | draft(year: Int) | agreement(id: Name)

pub type Problem =
  | listed_twice
  | team_listed_twice(Team)
  | unknown_team(Team)
  | empty_round
  | left_out(round: Int, team: Team)
  | listed_despite_forfeit(round: Int, team: Team)
  | trade_with_itself
  | no_terms
  | years_out_of_order
  | dated_after_draft(year: Int)
  | missing_order(year: Int, round: Int)
  | protection_too_wide(protected_top: Int)
  | swap_for_same_pick
  | named_and_ranked
  | group_too_small
  | not_one_rank
  | rank_out_of_range(rank: Int, group_size: Int)
  | wait_out_of_range(years: Int)
  | unknown_agreement(id: Name)
  | not_senior(id: Name)

pub Invalid is Shown {
  fn text(self) -> Text {
    subject = match @subject {
      :teams => "teams"
      :draft(year) => "draft {year}"
      :agreement(id) => "agreement {id}"
    }

    "{subject}: {@problem.message()}"
  }
}

fn Problem.message(self) -> Text {
  match self {
    :listed_twice => "it's listed twice"
    :team_listed_twice(team) => "{team} is listed twice"
    :unknown_team(team) => "{team} isn't one of the teams"
    :empty_round => "a round has no picks"
    :left_out(round, team) => "round {round} leaves out {team}, which hasn't forfeited it"
    :listed_despite_forfeit(round, team) => "round {round} lists {team}, which has forfeited it"
    :trade_with_itself => "a team can't trade with itself"
    :no_terms => "it has no terms"
    :years_out_of_order => "a debt can't roll or convert into an earlier year"
    :dated_after_draft(year) => "it's dated after the {year} draft"
    :missing_order(year, round) => "it needs the order of {year} round {round}"
    :protection_too_wide(top) => "top {top} is more picks than a round can have"
    :swap_for_same_pick => "a pick can't be swapped for itself"
    :named_and_ranked => "a pick can't be both named and ranked"
    :group_too_small => "a group needs at least two teams"
    :not_one_rank => "a group needs exactly one of best and worst"
    :rank_out_of_range(rank, size) => "a group of {size} has no rank {rank}"
    :wait_out_of_range(years) => "a wait is from 1 to {max_wait_years} years, not {years}"
    :unknown_agreement(id) => "it waits for {id}, which isn't one of the agreements"
    :not_senior(id) => "it waits for {id}, which isn't senior to it"
  }
}

// Says that a league has none of the mistakes that are refused.
pub spec fn League.is_valid(self) -> Bool {
  @teams.all_distinct(team => team)
    and has_one_per_year(@drafts)
    and @agreements.all_distinct(agreement => agreement.id)
    and every draft in @drafts { @allows_draft(draft) }
    and every agreement in @agreements { @allows_agreement(agreement) }
    and every agreement in @agreements { @allows_waits(agreement) }
}

spec fn League.allows_draft(self, draft: Draft) -> Bool {
  @allows_forfeits(draft) and every order in draft.rounds {
    order.size > 0 and order.all_distinct(team => team) and every team in order { @teams.has(team) }
  }
}

spec fn League.allows_forfeits(self, draft: Draft) -> Bool {
  every forfeit in draft.forfeits { @teams.has(forfeit.team) }
    and every index, order in draft.rounds {
      every team in @teams { order.has(team) != has_forfeited(draft, team, index + 1) }
    }
}

spec fn has_forfeited(draft: Draft, team: Team, round: Int) -> Bool {
  any forfeit in draft.forfeits {
    forfeit.team == team and (forfeit.round is none or forfeit.round == round)
  }
}

spec fn League.allows_agreement(self, agreement: Agreement) -> Bool {
  Agreement { from, to, terms, converts_to, .. } = agreement
  @teams.has(from)
    and @teams.has(to)
    and from != to
    and terms.size > 0
    and every i in 1..terms.size { terms[i - 1].year <= terms[i].year }
    and every term in converts_to { terms[terms.size - 1].year <= term.year }
    and every term in agreement.all_terms() { @allows_term(agreement, term) }
}

spec fn League.allows_term(self, agreement: Agreement, term: Term) -> Bool {
  pick_of = term.pick_of else agreement.from
  has_order = any draft in @drafts { draft.year == term.year and term.round <= draft.rounds.size }
  @teams.has(pick_of)
    and (if term.pick_among is some(ranked) { term.pick_of is none and @allows_ranked(ranked) })
    and (if term.swap_among is some(ranked) { term.swap_for is none and @allows_ranked(ranked) })
    and (if term.swap_for is some(team) {
      @teams.has(team) and (term.pick_among is not none or team != pick_of)
    })
    and agreement.date.year <= term.year
    and every draft in @drafts {
      if draft.year == term.year and draft.date is some(last_day) { agreement.date <= last_day }
    }
    and term.protected_top <= @teams.size
    and (has_order or @ends_before(term.year))
}

spec fn League.allows_ranked(self, ranked: RankedPick) -> Bool {
  RankedPick { teams, best, worst } = ranked
  teams.size >= 2
    and teams.all_distinct(team => team)
    and every team in teams { @teams.has(team) }
    and (best is none) != (worst is none)
    and (if best is some(rank) { 1 <= rank <= teams.size })
    and (if worst is some(rank) { 1 <= rank <= teams.size })
}

spec fn League.allows_waits(self, agreement: Agreement) -> Bool {
  every term in agreement.all_terms() {
    if term.after is some(wait) { @allows_wait(agreement, wait) }
  }
}

spec fn League.allows_wait(self, agreement: Agreement, wait: Wait) -> Bool {
  1 <= wait.years <= 10 and any awaited in @agreements {
    awaited.id == wait.agreement and is_senior(@agreements, awaited, agreement)
  }
}

// Says that all of the league's drafts are earlier than `year`.
pub spec fn League.ends_before(self, year: Int) -> Bool {
  every draft in @drafts { draft.year < year }
}

// Fails with the first mistake. Each of them could give a pick to the wrong team, or leave a debt
// waiting for a draft that's already over.
internal fn League.validate(self) {
  claim succeeds == @is_valid()

  if first_repeat(@teams) is some(team) {
    fail Invalid { subject: :teams, problem: :team_listed_twice(team) }
  }

  var known = Known {
    league: proof_only(self),
    teams: Set.of(@teams),
    last_year: @drafts.map(draft => draft.year).max(),
  }

  for at, draft in @drafts {
    invariant identical(known.league, self) and known.standings.is_empty()
    invariant has_one_per_year(@drafts[..at]) and known.has_drafts(@drafts[..at])
    invariant every checked in @drafts[..at] { @allows_draft(checked) }

    known.add_draft(draft) catch problem { fail Invalid { subject: :draft(draft.year), problem } }
  }

  for at, agreement in @agreements {
    invariant identical(known.league, self) and known.has_drafts(@drafts)
    invariant known.has_standings(@agreements[..at])
    invariant @agreements[..at].all_distinct(checked => checked.id)
    invariant every checked in @agreements[..at] { @allows_agreement(checked) }

    known.add_agreement(agreement, at) catch problem {
      fail Invalid { subject: :agreement(agreement.id), problem }
    }
  }

  // These come last, since a term may wait for an agreement that's listed after its own.
  for at, agreement in @agreements {
    invariant every checked in @agreements[..at] { @allows_waits(checked) }

    known.check_waits(agreement, at) catch problem {
      fail Invalid { subject: :agreement(agreement.id), problem }
    }
  }
}

// What has been checked so far of `league`.
type Known {
  league: ProofOnly<League>,
  teams: Set<Team>,
  last_year: Int?,
  drafts_by_year: Map<Int, KnownDraft> = Map(),
  standings: Map<Name, Standing> = Map(),
}
  claim every team: Team { @teams.has(team) == @league.teams.has(team) }
  claim @teams.size == @league.teams.size
  claim every year: Int {
    @league.ends_before(year) == not (@last_year is some(last) and year <= last)
  }

// An agreement's date and its index in the list. The lower standing is the senior one.
type Standing = (time.Date, Int)

data KnownDraft { rounds: Int, date: time.Date? }

spec fn Known.has_drafts(self, drafts: [Draft]) -> Bool {
  every draft in drafts {
    @drafts_by_year.get(draft.year) == KnownDraft { rounds: draft.rounds.size, date: draft.date }
  }
    and every year: Int {
      if @drafts_by_year.has(year) {
        any draft in drafts { draft.year == year }
      }
    }
}

spec fn Known.has_standings(self, agreements: [Agreement]) -> Bool {
  every at, agreement in agreements {
    @standings.get(agreement.id) is some((date, index)) and date == agreement.date and index == at
  }
    and every id: Name {
      if @standings.has(id) {
        any agreement in agreements { agreement.id == id }
      }
    }
}

fn Known.add_draft(edit self, draft: Draft) {
  claim succeeds == (not (old @drafts_by_year).has(draft.year) and @league.allows_draft(draft))

  if @drafts_by_year.has(draft.year) { fail Problem.listed_twice }
  for order in draft.rounds {
    if order.is_empty() { fail Problem.empty_round }
    for team in order { @check_team(team) }
    if first_repeat(order) is some(team) { fail Problem.team_listed_twice(team) }
  }

  @check_forfeits(draft)
  @drafts_by_year[draft.year] = KnownDraft { rounds: draft.rounds.size, date: draft.date }
}

fn Known.check_forfeits(self, draft: Draft) {
  claim succeeds == @league.allows_forfeits(draft)

  for forfeit in draft.forfeits { @check_team(forfeit.team) }

  forfeits = Set.of(draft.forfeits)
  for index, order in draft.rounds { @check_round(index + 1, order, forfeits) }
}

// A team that's left out by mistake would move the later picks up, perhaps into their protections.
fn Known.check_round(self, round: RoundNumber, order: [Team], forfeits: Set<Forfeit>) {
  claim succeeds == every team in @league.teams {
    order.has(team) != (forfeits.has(Forfeit { team }) or forfeits.has(Forfeit { team, round }))
  }

  listed = Set.of(order)
  for team in @teams {
    is_forfeited = forfeits.has(Forfeit { team }) or forfeits.has(Forfeit { team, round })
    if listed.has(team) and is_forfeited { fail Problem.listed_despite_forfeit(round, team) }
    if not listed.has(team) and not is_forfeited { fail Problem.left_out(round, team) }
  }
}

fn Known.add_agreement(edit self, agreement: Agreement, at: Int) {
  proved require @has_drafts(@league.drafts)
  claim succeeds == (not (old @standings).has(agreement.id) and @league.allows_agreement(agreement))

  if @standings.has(agreement.id) { fail Problem.listed_twice }
  @check_team(agreement.from)
  @check_team(agreement.to)
  if agreement.from == agreement.to { fail Problem.trade_with_itself }

  years = agreement.terms.map(term => term.year)
  final_year = years.last() else fail Problem.no_terms
  if not years.is_sorted() or agreement.converts_to.any(term => term.year < final_year) {
    fail Problem.years_out_of_order
  }

  for term in agreement.terms + agreement.converts_to { @check_term(agreement, term) }
  @standings[agreement.id] = (agreement.date, at)
}

fn Known.check_term(self, agreement: Agreement, term: Term) {
  proved require @has_drafts(@league.drafts)
  claim succeeds == @league.allows_term(agreement, term)

  pick_of = term.pick_of else agreement.from
  @check_team(pick_of)
  @check_ranked(term.pick_among, is_named: term.pick_of is not none)
  @check_ranked(term.swap_among, is_named: term.swap_for is not none)
  if term.swap_for is some(team) {
    @check_team(team)
    if team == pick_of and term.pick_among is none { fail Problem.swap_for_same_pick }
  }

  draft = @drafts_by_year.get(term.year)
  is_late = draft?.date is some(last_day) and agreement.date > last_day
  if is_late or term.year < agreement.date.year { fail Problem.dated_after_draft(term.year) }
  if term.protected_top > @teams.size { fail Problem.protection_too_wide(term.protected_top) }

  is_due = @last_year is some(last_year) and term.year <= last_year
  has_order = draft?.rounds is some(rounds) and term.round <= rounds
  if is_due and not has_order { fail Problem.missing_order(term.year, term.round) }
}

// Checks the group and rank of one side of a term, if it has them.
fn Known.check_ranked(self, among: Frozen<RankedPick>?, is_named: Bool) {
  claim succeeds == if among is some(ranked) { not is_named and @league.allows_ranked(ranked) }

  ranked = among else return
  if is_named { fail Problem.named_and_ranked }

  size = ranked.teams.size
  if size < 2 { fail Problem.group_too_small }
  for team in ranked.teams { @check_team(team) }
  if first_repeat(ranked.teams) is some(team) { fail Problem.team_listed_twice(team) }

  if ranked.best is not none and ranked.worst is not none { fail Problem.not_one_rank }
  rank = ranked.best else ranked.worst else fail Problem.not_one_rank
  if rank < 1 or rank > size { fail Problem.rank_out_of_range(rank, size) }
}

fn Known.check_waits(self, agreement: Agreement, at: Int) {
  proved require @has_standings(@league.agreements) and @league.agreements.get(at) == agreement
  claim succeeds == @league.allows_waits(agreement)

  for term in agreement.terms { @check_wait(agreement, at, term) }
  for term in agreement.converts_to { @check_wait(agreement, at, term) }
}

fn Known.check_wait(self, agreement: Agreement, at: Int, term: Term) {
  proved require @has_standings(@league.agreements) and @league.agreements.get(at) == agreement
  claim succeeds == if term.after is some(wait) { @league.allows_wait(agreement, wait) }

  wait = term.after else return
  if wait.years < 1 or wait.years > max_wait_years { fail Problem.wait_out_of_range(wait.years) }
  awaited = @standings.get(wait.agreement) else fail Problem.unknown_agreement(wait.agreement)

  // Otherwise a later agreement would decide what an earlier one gets.
  if awaited >= (agreement.date, at) { fail Problem.not_senior(wait.agreement) }
}

fn Known.check_team(self, team: Team) {
  if not @teams.has(team) { fail Problem.unknown_team(team) }
}

fn first_repeat(teams: [Team]) -> Team? {
  claim (result is none) == teams.all_distinct(team => team)

  var seen = Set<Team>()
  for at, team in teams {
    invariant every other: Team { seen.has(other) == teams[..at].has(other) }

    if seen.has(team) { return team }
    seen.add(team)
  }

  none
}
