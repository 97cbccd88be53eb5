// What teams promise each other, and which promise comes first.
import time

// Names are printed in reports, where a control character could forge a line.
pub type Name = Text where is_name(it), "can't be blank or hold control characters"
pub type Team = Name
pub type RoundNumber = Int where it >= 1

fn is_name(text: Str) -> Bool {
  not text.is_blank() and not text.char_list().any(char => char.is_unsafe_to_print())
}

// One chance to pay an obligation, in one round of one draft.
pub data Term {
  year: Int,
  round: RoundNumber,
  pick_of: Team? = none,    // Whose pick is promised, if it isn't the giving team's own.
  protected_top: Size = 0,  // The pick stays home if it's among this many at the top of its round.
  swap_for: Team? = none,   // Makes it a swap right: whose pick the receiving team gives back.

  // These take the place of `pick_of` and `swap_for`. They're Frozen to keep other terms small.
  pick_among: Frozen<RankedPick>? = none,
  swap_among: Frozen<RankedPick>? = none,

  after: Frozen<Wait>? = none,
}

internal const max_wait_years = 10

// A term can pay only if this agreement was delivered at least `years` before the term's draft.
pub data Wait { agreement: Name, years: Int }

// One of a group's picks, chosen by its rank. `best` counts from the earliest pick, and `worst`,
// given instead, from the latest.
pub data RankedPick { teams: List<Team>, best: Int? = none, worst: Int? = none }

// How a term says which pick a team gives.
internal type Side = named(Team) | ranked(Frozen<RankedPick>)

// The side's group and rank, if it has them.
internal fn Side.among(self) -> Frozen<RankedPick>? {
  if self is :ranked(ranked) { ranked } else { none }
}

pub spec fn Term.is_swap(self) -> Bool { @swap_for is not none or @swap_among is not none }

// Says that counting a wait back from the term's year can't overflow.
pub spec fn Term.can_count_back(self) -> Bool {
  if @after is some(wait) { @year >= 0 and wait.years >= 0 }
}

// The side that `giver` gives.
internal fn Term.promised(self, giver: Team) -> Side {
  if @pick_among is some(ranked) { :ranked(ranked) } else { :named(@pick_of else giver) }
}

// The side that's given back, if the term is a swap right.
internal fn Term.returned(self) -> Side? {
  if @swap_among is some(ranked) { :ranked(ranked) } else { :named(try @swap_for) }
}

// `from` owes `to` one pick or one swap.
pub data Agreement {
  id: Name,
  date: time.Date,
  from: Team,
  to: Team,
  terms: List<Term>,             // These are tried in order until one of them pays.
  converts_to: List<Term> = [],  // If none does, all of these are owed instead.
}

pub spec fn Agreement.all_terms(self) -> [Term] { @terms + @converts_to }

// Says that `senior` has an earlier date than `junior`, or the same date and is listed first.
pub spec fn is_senior(listed: [Agreement], senior: Agreement, junior: Agreement) -> Bool {
  senior.date < junior.date
    or (senior.date == junior.date and appears_before(listed, senior, junior))
}

// Puts the earliest agreement first. Those of the same date keep their order.
pub fn by_seniority(agreements: [Agreement]) -> List<Agreement> {
  claim is_permutation(result, agreements)
  claim every i in 1..result.size { result[i - 1].date <= result[i].date }
  claim every j, junior in result {
    every i in 0..j { is_senior(agreements, result[i], junior) }
  }

  agreements.sorted_by(agreement => agreement.date)
}
