// Why a league is refused, and the words for it.
import ./agreement { Name, Team, max_wait_years }

pub data Invalid { subject: Subject, problem: Problem }
pub type Subject = teams | draft(year: Int) | agreement(id: Name)

pub type Problem =
  | listed_twice
  | team_listed_twice(Team)
  | unknown_team(Team)
  | empty_round
  | left_out(round: Int, team: Team)
  | listed_despite_forfeit(round: Int, team: Team)
  | trade_with_itself
  | no_terms
  | years_out_of_order
  | dated_after_draft(year: Int)
  | missing_order(year: Int, round: Int)
  | protection_too_wide(protected_top: Int)
  | swap_for_same_pick
  | named_and_ranked
  | group_too_small
  | not_one_rank
  | rank_out_of_range(rank: Int, group_size: Int)
  | wait_out_of_range(years: Int)
  | unknown_agreement(id: Name)
  | not_senior(id: Name)

pub Invalid is Shown {
  fn text(self) -> Text {
    subject = match @subject {
      :teams => "teams"
      :draft(year) => "draft {year}"
      :agreement(id) => "agreement {id}"
    }

    "{subject}: {@problem.message()}"
  }
}

fn Problem.message(self) -> Text {
  match self {
    :listed_twice => "it's listed twice"
    :team_listed_twice(team) => "{team} is listed twice"
    :unknown_team(team) => "{team} isn't one of the teams"
    :empty_round => "a round has no picks"
    :left_out(round, team) => "round {round} leaves out {team}, which hasn't forfeited it"
    :listed_despite_forfeit(round, team) => "round {round} lists {team}, which has forfeited it"
    :trade_with_itself => "a team can't trade with itself"
    :no_terms => "it has no terms"
    :years_out_of_order => "a debt can't roll or convert into an earlier year"
    :dated_after_draft(year) => "it's dated after the {year} draft"
    :missing_order(year, round) => "it needs the order of {year} round {round}"
    :protection_too_wide(top) => "top {top} is more picks than a round can have"
    :swap_for_same_pick => "a pick can't be swapped for itself"
    :named_and_ranked => "a pick can't be both named and ranked"
    :group_too_small => "a group needs at least two teams"
    :not_one_rank => "a group needs exactly one of best and worst"
    :rank_out_of_range(rank, size) => "a group of {size} has no rank {rank}"
    :wait_out_of_range(years) => "a wait is from 1 to {max_wait_years} years, not {years}"
    :unknown_agreement(id) => "it waits for {id}, which isn't one of the agreements"
    :not_senior(id) => "it waits for {id}, which isn't senior to it"
  }
}
