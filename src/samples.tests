// Builders that the tests share.
import time
import ./agreement { Agreement, Name, RankedPick, Team, Term, Wait }

pub fn day(text: Str) -> time.Date { time.Date.parse(text) else panic("tests give valid dates") }

pub fn first_round(year: Int, protected_top: Size = 0) -> Term {
  Term { year, round: 1, protected_top }
}

// These four terms are for the first round of 2027.
pub const own_pick = first_round(2027)

pub fn pick_of(team: Team) -> Term { Term { ..own_pick, pick_of: team } }
pub fn swap_for(team: Team) -> Term { Term { ..own_pick, swap_for: team } }
pub fn among(ranked: Frozen<RankedPick>) -> Term { Term { ..own_pick, pick_among: ranked } }

pub fn trade(
  id: Name,
  from: Team,
  to: Team,
  terms: List<Term> = [],
  date: Text = "2025-02-06",
) -> Agreement {
  Agreement { id, date: day(date), from, to, terms }
}

// Dates the agreements a month apart, from 2025-01-01 on.
pub fn monthly(take agreements: List<Agreement>) -> List<Agreement> {
  for index, edit agreement in agreements {
    agreement.date = time.Date { year: 2025 + index / 12, month: 1 + index % 12, day: 1 }
  }

  agreements
}

test "monthly dates go on past the ninth agreement, and into the next year" {
  dates = monthly(List.filled(13, trade("t", "A", "B"))).map(agreement => agreement.date)
  expect dates[0] == day("2025-01-01") and dates[9] == day("2025-10-01")
  expect dates[12] == day("2026-01-01")
}

// `group` is written as the report writes it, as in "A/B/C".
pub fn best(rank: Int, group: Str) -> Frozen<RankedPick> {
  Frozen.of(RankedPick { teams: group.split('/').map(team => team), best: rank })
}

pub fn worst(rank: Int, group: Str) -> Frozen<RankedPick> {
  Frozen.of(RankedPick { teams: group.split('/').map(team => team), worst: rank })
}

pub fn waiting(term: Term, years: Int, agreement: Name) -> Term {
  Term { ..term, after: Frozen.of(Wait { agreement, years }) }
}
