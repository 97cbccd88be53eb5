// Generates valid leagues that are small enough for agreements to compete for the same picks.
import random
import ./agreement { Agreement, Name, RankedPick, Team, Term }
import ./board { Draft, Forfeit }
import ./league { League }
import ./samples { trade, waiting }

const teams: List<Team> = ["A", "B", "C", "D"]

pub data SmallLeague { seed: u32, agreements: AgreementCount }
pub type AgreementCount = Int where 0 <= it <= 24

// Each pass over a league draws from the seed plus its own offset. With one seed for all, a pass
// would repeat the numbers that made the league, and its choices would follow those.
table Pass  | seed_offset: Int {
  base      | 0
  ranks     | 1
  waits     | 2
  shuffling | 3
}

fn SmallLeague.rng_for(self, pass: Pass) -> random.Rng { random.new(Int(@seed) + pass.seed_offset) }

// Changes every term and replacement, given the id of its agreement.
fn edit_terms(edit league: League, change: fn(Name, edit Term)) {
  for edit agreement in league.agreements {
    for edit term in agreement.terms { change(agreement.id, edit term) }
    for edit term in agreement.converts_to { change(agreement.id, edit term) }
  }
}

// The drafts of 2027 and 2028 are known, and terms run into 2029.
pub fn SmallLeague.league(self) -> League {
  var rng = @rng_for(:base)
  drafts = [2027, 2028].map(year => some_draft(edit rng, year))
  agreements = List.filled_by(@agreements, index => some_agreement(edit rng, index))
  League { teams, drafts, agreements }
}

// The same, but with every term in one round, so that its picks change hands again and again.
pub fn SmallLeague.in_one_round(self) -> League {
  var league = @league()
  edit_terms(edit league, (_, term) => term = Term { ..term, year: 2027, round: 1 })
  league
}

// Ranks about half of the sides in one of those leagues. There are only two groups, listed in any
// order, so that terms often repeat each other's words.
pub fn SmallLeague.with_ranks(self, take league: League) -> League {
  var rng = @rng_for(:ranks)
  groups = [0, 1].map(_ => copy shuffled_teams(edit rng)[..2 + rng.below(3)])
  edit_terms(edit league, (_, term) => rank_sides(edit rng, groups, edit term))
  league
}

fn rank_sides(edit rng: random.Rng, groups: [List<Team>], edit term: Term) {
  if rng.below(2) == 0 {
    term = Term { ..term, pick_of: none, pick_among: some_rank(edit rng, groups) }
  }

  if term.swap_for is not none and rng.below(2) == 0 {
    term = Term { ..term, swap_for: none, swap_among: some_rank(edit rng, groups) }
  }
}

fn some_rank(edit rng: random.Rng, groups: [List<Team>]) -> Frozen<RankedPick> {
  var ranked = RankedPick { teams: groups[rng.below(groups.size)] }
  rng.shuffle(edit ranked.teams)

  // A team seldom holds enough picks for a high rank.
  rank = if rng.below(2) == 0 { 1 } else { 1 + rng.below(ranked.teams.size) }
  if rng.below(2) == 0 { ranked.best = rank } else { ranked.worst = rank }
  Frozen.of(ranked)
}

// Ten times as many agreements, each with one term for the same round, and ranked as above. It
// takes that many for teams to collect several picks, and to trade again in words that they've
// used.
pub fn SmallLeague.long_ranked_round(self) -> League {
  var rng = @rng_for(:base)
  draft = some_draft(edit rng, 2027)
  agreements = List.filled_by(10 * @agreements, index => {
    agreement = some_agreement(edit rng, index)
    term = Term { ..agreement.terms[0], year: 2027, round: 1 }
    Agreement { ..agreement, terms: [term], converts_to: [] }
  })

  @with_ranks(League { teams, drafts: [draft], agreements })
}

// Lists the group of every ranked side in a fresh order.
pub fn SmallLeague.with_groups_shuffled(self, take league: League) -> League {
  var rng = @rng_for(:shuffling)
  edit_terms(edit league, (_, term) => shuffle_groups(edit rng, edit term))
  league
}

fn shuffle_groups(edit rng: random.Rng, edit term: Term) {
  if edit term.pick_among is some(side) {
    side.edit_value(ranked => rng.shuffle(edit ranked.teams))
  }

  if edit term.swap_among is some(side) {
    side.edit_value(ranked => rng.shuffle(edit ranked.teams))
  }
}

// Adds the 2029 draft to one of those leagues, and makes about half of its terms wait for a senior
// agreement. Those of 2027 seldom do, since nothing is delivered before then.
pub fn SmallLeague.with_waits(self, take league: League) -> League {
  var rng = @rng_for(:waits)
  league.drafts.push(some_draft(edit rng, 2029))
  ids = league.agreements.sorted_by(agreement => agreement.date).map(agreement => agreement.id)
  edit_terms(edit league, (id, term) => {
    seniors = ids[..ids.find(id) else panic("every agreement is among the ids")]
    add_wait(edit rng, seniors, edit term)
  })

  league
}

fn add_wait(edit rng: random.Rng, seniors: [Name], edit term: Term) {
  if rng.below(if term.year == 2027 { 8 } else { 2 }) == 0 and rng.choice(seniors) is some(id) {
    term = waiting(term, 1 + rng.below(2), id)
  }
}

// Each kind of league that spans several drafts.
pub fn SmallLeague.each_league(self) -> League {
  league = each(@league(), @with_ranks(@league()))
  each(league, @with_waits(league))
}

fn shuffled_teams(edit rng: random.Rng) -> List<Team> {
  var order = copy teams
  rng.shuffle(edit order)
  order
}

// Now and then a team has forfeited its pick.
fn some_draft(edit rng: random.Rng, year: Int) -> Draft {
  var draft = Draft { year, rounds: [] }
  for round in 1..=2 {
    var order = shuffled_teams(edit rng)
    if rng.below(8) == 0 and order.pop() is some(team) {
      draft.forfeits.push(Forfeit { team, round })
    }

    draft.rounds.push(order)
  }

  draft
}

fn some_agreement(edit rng: random.Rng, index: Int) -> Agreement {
  parties = shuffled_teams(edit rng)
  var agreement = trade("t{index}", parties[0], parties[1], date: "2026-01-0{1 + rng.below(6)}")
  var year = 2027
  for _ in 0..=rng.below(3) {
    if year < 2029 and rng.below(3) == 0 { year += 1 }
    agreement.terms.push(some_term(edit rng, agreement, year))
  }

  for _ in 0..rng.below(3) {
    later = year + rng.below(2)
    agreement.converts_to.push(some_term(edit rng, agreement, later))
  }

  agreement
}

fn some_term(edit rng: random.Rng, agreement: Agreement, year: Int) -> Term {
  var term = Term { year, round: 1 + rng.below(2) }
  if rng.below(2) == 0 { term.protected_top = rng.below(teams.size + 1) }
  if rng.below(3) == 0 { term.pick_of = teams[rng.below(teams.size)] }
  if rng.below(2) == 0 {
    offered = if rng.below(3) == 0 { teams[rng.below(teams.size)] } else { agreement.to }
    if offered != (term.pick_of else agreement.from) { term.swap_for = offered }
  }

  term
}
