// Follows an agreement's debt from draft to draft until it's paid or runs out of terms.
import ./agreement { Agreement, Term }
import ./board { Board }
import ./ledger { Entry }
import ./outcome { Outcome }

pub type Status = delivered | converted | expired | carried_forward
pub data Attempt { term: Term, outcome: Outcome }

// What became of a debt of one pick or one swap. `remaining` has the terms that are still to come.
pub data Obligation { status: Status, attempts: List<Attempt>, remaining: List<Term> = [] }

// What became of an agreement. If its debt was converted, it has a replacement for each term of
// `converts_to`.
pub data Settlement { agreement: Agreement, original: Obligation, replacements: List<Obligation> }

// The original debt, and then its replacements.
internal spec fn Settlement.debts(self) -> [Obligation] { [@original] + @replacements }

// Says that an obligation's record leaves none of its terms unexplained.
pub spec fn Obligation.accounts_for(self, terms: [Term]) -> Bool {
  tried = @attempts.size
  was_paid = @attempts.last() is some(attempt) and attempt.outcome.is_payment()
  tried <= terms.size
    and every i, attempt in @attempts { attempt.term == terms[i] }
    and every i, attempt in @attempts { i == tried - 1 or not attempt.outcome.is_payment() }
    and was_paid == (@status == :delivered)
    and match @status {
      :delivered => @remaining.is_empty()
      :converted | :expired => tried == terms.size and @remaining.is_empty()
      :carried_forward => tried < terms.size and @remaining == terms[tried..]
    }
}

// Says the same of a whole agreement, and that a debt converts exactly when it would have expired.
pub spec fn Settlement.is_complete(self) -> Bool {
  converts_to = @agreement.converts_to
  @original.accounts_for(@agreement.terms)
    and @original.status != (if converts_to.is_empty() { Status.converted } else { Status.expired })
    and @replacements.size == (if @original.status == :converted { converts_to.size } else { 0 })
    and every i, replacement in @replacements {
      replacement.accounts_for([converts_to[i]]) and replacement.status != :converted
    }
}

// Says that a payment really moved a pick, and that a debt only waits for a round that isn't known.
pub spec fn Obligation.agrees_with(self, board: Board, agreement: Agreement) -> Bool {
  every attempt in @attempts { board.confirms(agreement, attempt.term, attempt.outcome) }
    and if @remaining.first() is some(next) { not board.can_decide(next) }
}

pub spec fn Settlement.agrees_with(self, board: Board) -> Bool {
  @original.agrees_with(board, @agreement)
    and every replacement in @replacements { replacement.agrees_with(board, @agreement) }
}

pub spec fn entries_of(agreement: Agreement, attempts: [Attempt], is_replacement: Bool) -> [Entry] {
  attempts.map(attempt => Entry {
    agreement,
    term: attempt.term,
    outcome: attempt.outcome,
    is_replacement,
  })
}

pub spec fn entries_of_all(agreement: Agreement, replacements: [Obligation]) -> [Entry] {
  replacements.flat_map(each => entries_of(agreement, each.attempts, is_replacement: true))
}

// Every attempt that a settlement reports, in order.
internal spec fn Settlement.entries(self) -> [Entry] {
  entries_of(@agreement, @original.attempts, is_replacement: false)
    + entries_of_all(@agreement, @replacements)
}

pub proof fn settlement_stands(settlement: Settlement, earlier: Board, later: Board) {
  require settlement.agrees_with(earlier), later.continues(earlier)
  claim settlement.agrees_with(later)
}

// Takes what an agreement is owed from the board, in every draft. A debt that rolls over or
// converts keeps its seniority, so all of this comes before the next agreement's turn.
pub fn settle(edit board: Board, agreement: Agreement) -> Settlement {
  proved require every term in agreement.all_terms() { term.can_count_back() }
  claim result.agreement == agreement and result.is_complete()
  claim board.continues(old board) and result.agrees_with(board)
  claim board.ledger == (old board).ledger.plus(result.entries())

  var original = collect(edit board, agreement, agreement.terms, is_replacement: false)
  var replacements = List<Obligation>()
  if original.status == :expired and not agreement.converts_to.is_empty() {
    original.status = :converted
    replacements = collect_replacements(edit board, agreement)
  }

  Settlement { agreement, original, replacements }
}

fn collect_replacements(edit board: Board, agreement: Agreement) -> List<Obligation> {
  proved require every term in agreement.converts_to { term.can_count_back() }
  claim result.size == agreement.converts_to.size
  claim every i, replacement in result {
    replacement.accounts_for([agreement.converts_to[i]]) and replacement.status != :converted
  }

  claim board.continues(old board)
  claim every replacement in result { replacement.agrees_with(board, agreement) }
  claim board.ledger == (old board).ledger.plus(entries_of_all(agreement, result))

  var replacements = List<Obligation>()
  for term in agreement.converts_to {
    replacements.push(collect(edit board, agreement, [term], is_replacement: true))
  }

  replacements
}

fn collect(
  edit board: Board,
  agreement: Agreement,
  terms: [Term],
  is_replacement: Bool,
) -> Obligation {
  proved require every term in terms { term.can_count_back() }
  claim result.accounts_for(terms) and result.status != :converted
  claim board.continues(old board) and result.agrees_with(board, agreement)
  claim board.ledger
    == (old board).ledger.plus(entries_of(agreement, result.attempts, is_replacement))

  var attempts = List<Attempt>()
  for index, term in terms {
    outcome = board.apply(agreement, term, is_replacement)
      else return Obligation { status: :carried_forward, attempts, remaining: terms[index..] }
    attempts.push(Attempt { term, outcome })
    if outcome.is_payment() { return Obligation { status: :delivered, attempts } }
  }

  Obligation { status: :expired, attempts }
}
