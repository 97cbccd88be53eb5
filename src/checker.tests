import ./samples { best, day, first_round, own_pick, pick_of, swap_for, trade, waiting, worst }

fn valid_league() -> League {
  League {
    teams: ["A", "B"],
    drafts: [
      Draft { year: 2029, rounds: [["B"]], forfeits: [Forfeit { team: "A" }] },
      Draft { year: 2027, rounds: [["A", "B"]] },
    ],
    agreements: [trade("t", "A", "B", [first_round(2027)], date: "2026-12-31")],
  }
}

// Makes one change to a valid league, and returns the reason that it's refused, or "ok".
fn verdict(change: fn(edit League)) -> Text {
  var league = valid_league()
  change(edit league)
  validate(league) catch invalid { return "{invalid}" }
  "ok"
}

fn verdict_on(term: Term) -> Text { verdict(league => league.agreements[0].terms = [term]) }

test "drafts may come in any order, skip years, have forfeits or be missing altogether" {
  expect verdict(_ => {}) == "ok"
  expect verdict(league => league.drafts.clear()) == "ok"
  validate(League { teams: [], drafts: [], agreements: [] })
}

test "mistakes in the teams and the draft order" {
  expect verdict(league => league.teams.push("A")) == "teams: A is listed twice"
  expect verdict(league => league.drafts[0].year = 2027) == "draft 2027: it's listed twice"
  expect verdict(league => league.drafts[0].rounds.push([])) == "draft 2029: a round has no picks"
  expect verdict(league => league.drafts[0].rounds[0].push("B")) == "draft 2029: B is listed twice"
  expect verdict(league => league.drafts[0].rounds[0].push("a"))
    == "draft 2029: a isn't one of the teams"
}

// The verdict once the 2027 draft has these rounds and forfeits.
fn verdict_on_draft(rounds: List<List<Team>>, forfeits: List<Forfeit>) -> Text {
  verdict(league => league.drafts[1] = Draft { year: 2027, rounds, forfeits })
}

const a_in_every_round = Forfeit { team: "A" }
const a_in_round_2 = Forfeit { team: "A", round: 2 }

test "a round lists exactly the teams that haven't forfeited it" {
  expect verdict_on_draft([["A", "B"], ["B"]], [a_in_round_2]) == "ok"
  expect verdict_on_draft([["B"], ["B"]], [a_in_every_round]) == "ok"
  expect verdict_on_draft([["A", "B"], ["B"]], [])
    == "draft 2027: round 2 leaves out A, which hasn't forfeited it"
  expect verdict_on_draft([["B"], ["B"]], [a_in_round_2])
    == "draft 2027: round 1 leaves out A, which hasn't forfeited it"
  expect verdict_on_draft([["A", "B"], ["A"]], [a_in_round_2])
    == "draft 2027: round 2 lists A, which has forfeited it"
  expect verdict_on_draft([["B"], ["B", "A"]], [a_in_every_round])
    == "draft 2027: round 2 lists A, which has forfeited it"
}

test "a forfeit may be repeated, or be for a round that isn't listed" {
  expect verdict_on_draft([["B"], ["B"]], [a_in_round_2, a_in_every_round, a_in_round_2]) == "ok"
  expect verdict_on_draft([["A", "B"]], [a_in_round_2]) == "ok"
}

test "a forfeit's team has to exist, even if its round isn't listed" {
  expect verdict_on_draft([["A", "B"]], [Forfeit { team: "X", round: 2 }])
    == "draft 2027: X isn't one of the teams"
}

test "a round can't be empty, even if every team has forfeited it" {
  expect verdict_on_draft([["A", "B"], []], [a_in_round_2, Forfeit { team: "B", round: 2 }])
    == "draft 2027: a round has no picks"
}

test "mistakes in an agreement" {
  expect verdict(league => league.agreements.push(league.agreements[0]))
    == "agreement t: it's listed twice"
  expect verdict(league => league.agreements[0].to = "A")
    == "agreement t: a team can't trade with itself"
  expect verdict(league => league.agreements[0].terms.clear()) == "agreement t: it has no terms"
  expect verdict_on(swap_for("A")) == "agreement t: a pick can't be swapped for itself"
}

test "every team that an agreement names has to exist" {
  unknown = "agreement t: X isn't one of the teams"
  expect verdict(league => league.agreements[0].from = "X") == unknown
  expect verdict(league => league.agreements[0].to = "X") == unknown
  expect verdict_on(pick_of("X")) == unknown
  expect verdict_on(swap_for("X")) == unknown
}

test "a debt never goes back in time" {
  backward = "agreement t: a debt can't roll or convert into an earlier year"
  expect verdict(league => league.agreements[0].terms.insert(0, first_round(2029))) == backward
  expect verdict(league => league.agreements[0].converts_to.push(first_round(2026))) == backward
  expect verdict(league => league.agreements[0].converts_to.push(first_round(2027))) == "ok"
  expect verdict_on(first_round(2025)) == "agreement t: it's dated after the 2025 draft"
}

// The verdict on an agreement that's made on `date`, if the 2029 draft is dated `last_day`.
fn verdict_on_dates(
  date: Str,
  last_day: Str,
  terms: List<Term> = [first_round(2029)],
  converts_to: List<Term> = [],
) -> Text {
  verdict(league => {
    league.drafts[0].date = day(last_day)
    league.agreements = [Agreement { ..trade("t", "A", "B", terms, date), converts_to }]
  })
}

const too_late: Str = "agreement t: it's dated after the 2029 draft"

test "a draft's picks can be traded up to and on its date" {
  expect verdict_on_dates(each("2028-12-31", "2029-06-23", "2029-06-24"), "2029-06-24") == "ok"
  expect verdict_on_dates(each("2029-06-25", "2029-07-01"), "2029-06-24") == too_late
  expect verdict_on_dates("2029-06-25", "2029-06-24", [first_round(2030)]) == "ok"
}

test "a draft's date covers a later term or a replacement that would never be reached" {
  (paid, unreached) = (first_round(2027), first_round(2029))
  expect verdict_on_dates("2027-01-02", "2027-01-01", [paid]) == "ok"
  expect verdict_on_dates("2027-01-02", "2027-01-01", [paid, unreached]) == too_late
  expect verdict_on_dates("2027-01-02", "2027-01-01", [paid], [unreached]) == too_late
}

test "a draft's date may be in another year, and the calendar year is still checked" {
  expect verdict_on_dates("2028-11-30", "2028-11-30") == "ok"
  expect verdict_on_dates("2028-12-01", "2028-11-30") == too_late
  expect verdict_on_dates("2029-12-31", "2030-02-01") == "ok"
  expect verdict_on_dates("2030-01-01", "2030-02-01") == too_late
}

test "a term that's due needs its round's order" {
  year = each(2026, 2028)
  expect verdict_on(first_round(year)) == "agreement t: it needs the order of {year} round 1"
  expect verdict(league => league.agreements[0].converts_to.push(Term { year: 2029, round: 2 }))
    == "agreement t: it needs the order of 2029 round 2"
  expect verdict_on(Term { year: each(2030, Int.max_value()), round: 2 }) == "ok"
}

test "a protection counts within its round" {
  expect verdict_on(first_round(2027, 2)) == "ok"
  expect verdict_on(first_round(2027, 3))
    == "agreement t: top 3 is more picks than a round can have"
}

// Tries it on each side of a term.
fn verdict_on_rank(ranked: Frozen<RankedPick>) -> Text {
  verdict_on(each(Term { ..own_pick, pick_among: ranked }, Term { ..own_pick, swap_among: ranked }))
}

test "a group has two or more of the teams, once each" {
  expect verdict_on_rank(best(1, "A")) == "agreement t: a group needs at least two teams"
  expect verdict_on_rank(Frozen.of(RankedPick { teams: [], best: 1 }))
    == "agreement t: a group needs at least two teams"
  expect verdict_on_rank(best(1, "A/B/A")) == "agreement t: A is listed twice"
  expect verdict_on_rank(best(1, "A/X")) == "agreement t: X isn't one of the teams"
}

test "a group has one rank, from 1 to its size" {
  expect verdict_on_rank(each(best(1, "A/B"), best(2, "A/B"), worst(2, "B/A"))) == "ok"

  rank = each(Int.min_value(), 0, 3)
  expect verdict_on_rank(each(best(rank, "A/B"), worst(rank, "A/B")))
    == "agreement t: a group of 2 has no rank {rank}"

  neither = RankedPick { teams: ["A", "B"] }
  expect verdict_on_rank(Frozen.of(each(neither, RankedPick { ..neither, best: 1, worst: 2 })))
    == "agreement t: a group needs exactly one of best and worst"
}

test "a side can't be both named and ranked" {
  promised = Term { ..first_round(2027), pick_of: "A", pick_among: best(1, "A/B") }
  returned = Term { ..first_round(2027), swap_for: "B", swap_among: best(1, "A/B") }
  expect verdict_on(each(promised, returned))
    == "agreement t: a pick can't be both named and ranked"
}

test "a swap with a ranked side may share names between its sides" {
  ranked = Term { ..first_round(2027), pick_among: best(1, "A/B") }
  expect verdict_on(Term { ..ranked, swap_for: each("A", "B") }) == "ok"
  expect verdict_on(Term { ..ranked, swap_among: best(1, "A/B") }) == "ok"
}

// Tries it in a term that's due, and in a term and a replacement for a draft that isn't given.
fn verdict_on_wait(years: Int, id: Name) -> Text {
  (due, later) = (first_round(2029), waiting(first_round(2030), years, id))
  agreement = each(
    trade("w", "B", "A", [waiting(due, years, id)], "2027-01-01"),
    trade("w", "B", "A", [due, later], "2027-01-01"),
    Agreement { ..trade("w", "B", "A", [due], "2027-01-01"), converts_to: [later] },
  )

  verdict(league => league.agreements.insert(each(0, 1), agreement))
}

test "a wait is from 1 to 10 years" {
  expect verdict_on_wait(each(1, 10), "t") == "ok"

  years = each(Int.min_value(), -1, 0, 11, Int.max_value())
  expect verdict_on_wait(years, "t") == "agreement w: a wait is from 1 to 10 years, not {years}"
}

test "a wait names one of the agreements, exactly" {
  expect verdict_on_wait(1, "T") == "agreement w: it waits for T, which isn't one of the agreements"
}

test "an agreement can't wait for itself" {
  expect verdict_on_wait(1, "w") == "agreement w: it waits for w, which isn't senior to it"
}

// The verdict on an agreement that waits for t, is made on `date` and is listed at index `at`.
fn verdict_on_standing(date: Str, at: Int) -> Text {
  agreement = trade("w", "B", "A", [waiting(first_round(2029), 1, "t")], date)
  verdict(league => league.agreements.insert(at, agreement))
}

test "a term waits only for a senior agreement, by date and then as they're listed" {
  junior = "agreement w: it waits for t, which isn't senior to it"
  expect verdict_on_standing("2027-01-01", each(0, 1)) == "ok"
  expect verdict_on_standing("2026-12-31", 1) == "ok"
  expect verdict_on_standing("2026-12-31", 0) == junior
  expect verdict_on_standing("2026-12-30", each(0, 1)) == junior
}
