// Follows an agreement's debt from draft to draft until it's paid or runs out of terms.
import ./agreement { Agreement, Term }
import ./board { Board }
import ./round { Outcome }

pub type Status = delivered | expired | carried_forward
pub data Attempt { term: Term, outcome: Outcome }

// What became of a debt of one pick or one swap. `remaining` has the terms that are still to come.
pub data Obligation { status: Status, attempts: List<Attempt>, remaining: List<Term> = [] }

// Says that an obligation's record leaves none of its terms unexplained.
pub spec fn Obligation.accounts_for(self, terms: [Term]) -> Bool {
  tried = @attempts.size
  was_paid = @attempts.last() is some(attempt) and attempt.outcome.is_payment()
  tried <= terms.size
    and every i, attempt in @attempts { attempt.term == terms[i] }
    and every i, attempt in @attempts { i == tried - 1 or not attempt.outcome.is_payment() }
    and was_paid == (@status == :delivered)
    and match @status {
      :delivered => @remaining.is_empty()
      :expired => tried == terms.size and @remaining.is_empty()
      :carried_forward => tried < terms.size and @remaining == terms[tried..]
    }
}

pub fn collect(edit board: Board, agreement: Agreement) -> Obligation {
  claim result.accounts_for(agreement.terms)

  terms = agreement.terms
  var attempts = List<Attempt>()
  for index, term in terms {
    outcome = board.apply(agreement, term)
      else return Obligation { status: :carried_forward, attempts, remaining: terms[index..] }
    attempts.push(Attempt { term, outcome })
    if outcome.is_payment() { return Obligation { status: :delivered, attempts } }
  }

  Obligation { status: :expired, attempts }
}
