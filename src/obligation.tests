import ./answers { all_owners }
import ./board { Draft }
import ./samples { first_round, trade }

// A earns the first pick of each round in 2027, and the second in 2028.
fn two_drafts() -> Board {
  Board([
    Draft { year: 2027, rounds: [["A", "B", "C"], ["A", "B", "C"]] },
    Draft { year: 2028, rounds: [["B", "A", "C"], ["B", "A", "C"]] },
  ])
}

fn Obligation.outcomes(self) -> List<Outcome> { @attempts.map(attempt => attempt.outcome) }

test "a protected pick rolls into the next year, and is paid only once" {
  var board = two_drafts()
  terms: List<Term> = [first_round(2027, 1), first_round(2028, 1), first_round(2029)]
  debt = settle(edit board, trade("t", "A", "C", terms)).original
  expect debt.status == :delivered and debt.remaining.is_empty()
  expect debt.outcomes() == [:protected(1), :conveyed(2)]
  expect all_owners(board) == "ABC ABC BCC BAC"
}

test "an unpaid debt is carried past the last known draft" {
  var board = two_drafts()
  terms: List<Term> = [first_round(2028, 2), first_round(2029, 1), first_round(2030)]
  debt = settle(edit board, trade("t", "A", "C", terms)).original
  expect debt.status == :carried_forward and debt.remaining == terms[1..]
  expect debt.outcomes() == [:protected(2)]
}

test "a debt expires after its last term" {
  var board = two_drafts()
  debt =
    settle(edit board, trade("t", "A", "C", [first_round(2027, 2), first_round(2028, 2)])).original
  expect debt.status == :expired and debt.outcomes() == [:protected(1), :protected(2)]
}

// A's first in 2027, or else its seconds of 2027, 2028 and 2029, where that of 2028 is protected.
fn convertible(protected_top: Size) -> Agreement {
  Agreement {
    ..trade("t", "A", "C", [first_round(2027, protected_top)]),
    converts_to: [
      Term { year: 2027, round: 2 },
      Term { year: 2028, round: 2, protected_top: 2 },
      Term { year: 2029, round: 2 },
    ],
  }
}

test "an unpaid debt converts, and each replacement has its own fate" {
  var board = two_drafts()
  settlement = settle(edit board, convertible(1))
  expect settlement.original.status == :converted
  expect settlement.replacements.map(each => each.status)
    == [:delivered, :expired, :carried_forward]
  expect all_owners(board) == "ABC CBC BAC BAC"
}

test "a debt that's paid doesn't convert" {
  var board = two_drafts()
  settlement = settle(edit board, convertible(0))
  expect settlement.original.status == :delivered and settlement.replacements.is_empty()
  expect all_owners(board) == "CBC ABC BAC BAC"
}
