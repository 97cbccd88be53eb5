// Everything that a caller provides, and the mistakes in it that are refused.
import json { Json }
import ./agreement { Agreement, Name, Team, Term }
import ./board { Draft, has_one_per_year }

pub data League { teams: List<Team>, drafts: List<Draft>, agreements: List<Agreement> }

League is Json

pub data Invalid { subject: Subject, problem: Problem }
pub type Subject = teams | draft(year: Int) | agreement(id: Name)

pub type Problem =
  | listed_twice
  | team_listed_twice(Team)
  | unknown_team(Team)
  | empty_round
  | trade_with_itself
  | no_terms
  | years_out_of_order
  | dated_after_draft(year: Int)
  | missing_order(year: Int, round: Int)
  | protection_too_wide(protected_top: Int)
  | swap_for_same_pick

pub Invalid is Shown {
  fn text(self) -> Text {
    subject = match @subject {
      :teams => "teams"
      :draft(year) => "draft {year}"
      :agreement(id) => "agreement {id}"
    }

    "{subject}: {@problem.message()}"
  }
}

fn Problem.message(self) -> Text {
  match self {
    :listed_twice => "it's listed twice"
    :team_listed_twice(team) => "{team} is listed twice"
    :unknown_team(team) => "{team} isn't one of the teams"
    :empty_round => "a round has no picks"
    :trade_with_itself => "a team can't trade with itself"
    :no_terms => "it has no terms"
    :years_out_of_order => "a debt can't roll or convert into an earlier year"
    :dated_after_draft(year) => "it's dated after the {year} draft"
    :missing_order(year, round) => "it needs the order of {year} round {round}"
    :protection_too_wide(top) => "top {top} is more picks than a round can have"
    :swap_for_same_pick => "a pick can't be swapped for itself"
  }
}

// Fails with the first mistake. Each of them could give a pick to the wrong team, or leave a debt
// waiting for a draft that's already over.
pub fn League.validate(self) {
  claim if succeeds { has_one_per_year(@drafts) }

  if first_repeat(@teams) is some(team) {
    fail Invalid { subject: :teams, problem: :team_listed_twice(team) }
  }

  var known = Known { teams: Set.of(@teams), last_year: @drafts.map(draft => draft.year).max() }
  for draft in @drafts {
    known.add_draft(draft) catch problem { fail Invalid { subject: :draft(draft.year), problem } }
  }

  for agreement in @agreements {
    known.add_agreement(agreement) catch problem {
      fail Invalid { subject: :agreement(agreement.id), problem }
    }
  }
}

// What has been checked so far.
type Known {
  teams: Set<Team>,
  last_year: Int?,
  rounds_by_year: Map<Int, Int> = Map(),
  ids: Set<Name> = Set(),
}

fn Known.add_draft(edit self, draft: Draft) {
  if @rounds_by_year.has(draft.year) { fail Problem.listed_twice }
  for order in draft.rounds {
    if order.is_empty() { fail Problem.empty_round }
    for team in order { @check_team(team) }
    if first_repeat(order) is some(team) { fail Problem.team_listed_twice(team) }
  }

  @rounds_by_year[draft.year] = draft.rounds.size
}

fn Known.add_agreement(edit self, agreement: Agreement) {
  if @ids.has(agreement.id) { fail Problem.listed_twice }
  @check_team(agreement.from)
  @check_team(agreement.to)
  if agreement.from == agreement.to { fail Problem.trade_with_itself }

  years = agreement.terms.map(term => term.year)
  final_year = years.last() else fail Problem.no_terms
  if not years.is_sorted() or agreement.converts_to.any(term => term.year < final_year) {
    fail Problem.years_out_of_order
  }

  for term in agreement.terms + agreement.converts_to { @check_term(agreement, term) }
  @ids.add(agreement.id)
}

fn Known.check_term(self, agreement: Agreement, term: Term) {
  pick_of = term.pick_of else agreement.from
  @check_team(pick_of)
  if term.swap_for is some(team) {
    @check_team(team)
    if team == pick_of { fail Problem.swap_for_same_pick }
  }

  if term.year < agreement.date.year { fail Problem.dated_after_draft(term.year) }
  if term.protected_top > @teams.size { fail Problem.protection_too_wide(term.protected_top) }

  is_due = @last_year is some(last_year) and term.year <= last_year
  has_order = @rounds_by_year.get(term.year) is some(rounds) and term.round <= rounds
  if is_due and not has_order { fail Problem.missing_order(term.year, term.round) }
}

fn Known.check_team(self, team: Team) {
  if not @teams.has(team) { fail Problem.unknown_team(team) }
}

fn first_repeat(teams: [Team]) -> Team? {
  var seen = Set<Team>()
  for team in teams {
    if seen.has(team) { return team }
    seen.add(team)
  }

  none
}
