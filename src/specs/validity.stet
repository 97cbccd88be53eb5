// Which leagues are accepted. Only proofs use this. It states the rules apart from checker.stet,
// which is proved to follow them, so keep the two apart.
part of league

// Says that a league has none of the mistakes that are refused.
pub spec fn League.is_valid(self) -> Bool {
  @teams.all_distinct(team => team)
    and has_one_per_year(@drafts)
    and @agreements.all_distinct(agreement => agreement.id)
    and every draft in @drafts { @allows_draft(draft) }
    and every agreement in @agreements { @allows_agreement(agreement) }
    and every agreement in @agreements { @allows_waits(agreement) }
}

internal spec fn League.allows_draft(self, draft: Draft) -> Bool {
  @allows_forfeits(draft) and every order in draft.rounds {
    order.size > 0 and order.all_distinct(team => team) and every team in order { @teams.has(team) }
  }
}

internal spec fn League.allows_forfeits(self, draft: Draft) -> Bool {
  every forfeit in draft.forfeits { @teams.has(forfeit.team) }
    and every index, order in draft.rounds {
      every team in @teams { order.has(team) != has_forfeited(draft, team, index + 1) }
    }
}

spec fn has_forfeited(draft: Draft, team: Team, round: Int) -> Bool {
  any forfeit in draft.forfeits {
    forfeit.team == team and (forfeit.round is none or forfeit.round == round)
  }
}

internal spec fn League.allows_agreement(self, agreement: Agreement) -> Bool {
  Agreement { from, to, terms, converts_to, .. } = agreement
  @teams.has(from)
    and @teams.has(to)
    and from != to
    and terms.size > 0
    and every i in 1..terms.size { terms[i - 1].year <= terms[i].year }
    and every term in converts_to { terms[terms.size - 1].year <= term.year }
    and every term in agreement.all_terms() { @allows_term(agreement, term) }
}

internal spec fn League.allows_term(self, agreement: Agreement, term: Term) -> Bool {
  pick_of = term.pick_of else agreement.from
  has_order = any draft in @drafts { draft.year == term.year and term.round <= draft.rounds.size }
  @teams.has(pick_of)
    and (if term.pick_among is some(ranked) { term.pick_of is none and @allows_ranked(ranked) })
    and (if term.swap_among is some(ranked) { term.swap_for is none and @allows_ranked(ranked) })
    and (if term.swap_for is some(team) {
      @teams.has(team) and (term.pick_among is not none or team != pick_of)
    })
    and agreement.date.year <= term.year
    and every draft in @drafts {
      if draft.year == term.year and draft.date is some(last_day) { agreement.date <= last_day }
    }
    and term.protected_top <= @teams.size
    and (has_order or @ends_before(term.year))
}

internal spec fn League.allows_ranked(self, ranked: RankedPick) -> Bool {
  RankedPick { teams, best, worst } = ranked
  teams.size >= 2
    and teams.all_distinct(team => team)
    and every team in teams { @teams.has(team) }
    and (best is none) != (worst is none)
    and (if best is some(rank) { 1 <= rank <= teams.size })
    and (if worst is some(rank) { 1 <= rank <= teams.size })
}

internal spec fn League.allows_waits(self, agreement: Agreement) -> Bool {
  every term in agreement.all_terms() {
    if term.after is some(wait) { @allows_wait(agreement, wait) }
  }
}

// The limit is written out, and isn't `max_wait_years`, so that a slip in that constant fails the
// proof and doesn't change the rule along with the code.
internal spec fn League.allows_wait(self, agreement: Agreement, wait: Wait) -> Bool {
  1 <= wait.years <= 10 and any awaited in @agreements {
    awaited.id == wait.agreement and is_senior(@agreements, awaited, agreement)
  }
}

// Says that all of the league's drafts are earlier than `year`.
pub spec fn League.ends_before(self, year: Int) -> Bool {
  every draft in @drafts { draft.year < year }
}
