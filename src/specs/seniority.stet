// Later agreements change nothing. That compares two calls of `resolve`, so it's claimed here and
// not on that function, and proofs/seniority.stet says why.
part of resolution

// Says that `longer` has the drafts and agreements of `league`, ordered the same way, and that any
// others are junior to them all. Those may be listed anywhere.
pub spec fn adds_only_juniors(league: League, longer: League) -> Bool {
  longer.drafts == league.drafts and every agreement in league.agreements {
    longer.agreements.has(agreement) and every other in longer.agreements {
      if is_senior(longer.agreements, other, agreement) {
        league.agreements.has(other) and is_senior(league.agreements, other, agreement)
      }
    }
  }
}

// A later agreement never changes what an earlier one gets.
pub proof fn later_agreements_change_nothing(league: League, longer: League) {
  require adds_only_juniors(league, longer)
  claim if resolve(league) returns before and resolve(longer) returns after {
    before.settlements.is_prefix_of(after.settlements)
  }

  if resolve(league) returns before and resolve(longer) returns after {
    same_seniors(league, longer, before, after)
  }
}

// Says that the agreement at `at` has the latest date, and is listed last among those that do.
pub spec fn is_latest(listed: [Agreement], at: Int) -> Bool {
  0 <= at < listed.size and every i, other in listed {
    other.date < listed[at].date or (other.date == listed[at].date and i <= at)
  }
}

// The same in terms of dates alone, so that a mistake in `adds_only_juniors` can't leave the rule
// about nothing. Striking out the latest agreement leaves every other settlement as it was.
pub proof fn latest_agreement_changes_nothing(league: League, longer: League, latest: Int) {
  require is_latest(longer.agreements, latest)
  require league.drafts == longer.drafts, league.agreements == longer.agreements.without(latest)
  claim if resolve(league) returns before and resolve(longer) returns after {
    before.settlements.is_prefix_of(after.settlements)
  }

  if longer.is_valid() { later_agreements_change_nothing(league, longer) }
}
