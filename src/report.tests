import ./answers { debts_of, report_on }
import ./board { Draft }
import ./league { League }
import ./resolution { resolve }
import ./samples { first_round, own_pick, pick_of, swap_for, trade, waiting, worst }
import ./small_league { SmallLeague }

test "an empty league" {
  expect report(resolve(League { teams: [], drafts: [], agreements: [] })) == "No agreements\n"
}

test "a report with every outcome and every status" {
  text = report_on(
    ["A B C D"],
    [
      trade("t1", "A", "B", [swap_for("B")]),
      trade("t2", "A", "C", [own_pick]),
      trade("t3", "A", "D", [own_pick, pick_of("C")]),
      trade("t4", "D", "C", [swap_for("C"), first_round(2028, 1), first_round(2029)]),
      Agreement {
        ..trade("t5", "C", "D", [first_round(2027, 3)]),
        converts_to: [first_round(2028)],
      },
    ],
  )

  expect text == """
    2027 round 1
      #1  B  A -> B (t1, swap for #2)
      #2  C  B -> A (t1, swap for #1) -> C (t2)
      #3  C  own pick
      #4  D  own pick

    Agreements, most senior first
      t1 (2025-02-06), A to B: delivered
        A's 2027 round 1 in a swap for B's: took #1 for #2
      t2 (2025-02-06), A to C: delivered
        A's 2027 round 1: conveyed #2
      t3 (2025-02-06), A to D: expired
        A's 2027 round 1: A didn't hold its own pick
        C's 2027 round 1: A didn't hold C's pick
      t4 (2025-02-06), D to C: carried forward
        D's 2027 round 1 in a swap for C's: unused, as #4 is worse than #3
        D's 2028 round 1, top 1 protected: due next
        D's 2029 round 1: due if still unpaid
      t5 (2025-02-06), C to D: converted
        C's 2027 round 1, top 3 protected: stayed home at #3
        replacement 1: carried forward
          C's 2028 round 1: due next

    """
}

test "a debt that's carried forward shows what it would convert to" {
  second = Term { year: 2028, round: 2 }
  okafor_terms: List<Term> = [first_round(2027, 2), first_round(2028, 2), first_round(2029, 1)]
  agreements: List<Agreement> = [
    Agreement {
      ..trade("paid", "DEN", "MIA", [first_round(2027)], date: "2025-01-01"),
      converts_to: [second],
    },
    Agreement {
      ..trade("okafor", "ATL", "BOS", okafor_terms, date: "2025-02-01"),
      converts_to: [
        waiting(Term { year: 2030, round: 2 }, 1, "paid"),
        Term { year: 2029, round: 2, pick_among: worst(1, "ATL/CHI"), swap_for: "BOS" },
      ],
    },
    Agreement {
      ..trade("lindqvist", "CHI", "DEN", [first_round(2027, 3)], date: "2025-03-01"),
      converts_to: [second],
    },
    trade("moreau", "MIA", "CHI", [first_round(2028)], date: "2025-04-01"),
  ]

  expect report_on(["ATL BOS CHI DEN MIA"], agreements) == """
    2027 round 1
      #1  ATL  own pick
      #2  BOS  own pick
      #3  CHI  own pick
      #4  MIA  DEN -> MIA (paid)
      #5  MIA  own pick

    Agreements, most senior first
      paid (2025-01-01), DEN to MIA: delivered
        DEN's 2027 round 1: conveyed #4
      okafor (2025-02-01), ATL to BOS: carried forward
        ATL's 2027 round 1, top 2 protected: stayed home at #1
        ATL's 2028 round 1, top 2 protected: due next
        ATL's 2029 round 1, top 1 protected: due if still unpaid
        ATL's 2030 round 2, 1 year after paid: due if it converts
        the worst of ATL/CHI in 2029 round 2 in a swap for BOS's: due if it converts
      lindqvist (2025-03-01), CHI to DEN: converted
        CHI's 2027 round 1, top 3 protected: stayed home at #3
        replacement 1: carried forward
          CHI's 2028 round 2: due next
      moreau (2025-04-01), MIA to CHI: carried forward
        MIA's 2028 round 1: due next

    """
}

test "drafts are reported in the order that they're listed" {
  drafts = [2028, 2029, 2027].map(year => Draft { year, rounds: [["A"], ["A"]] })
  text = report(resolve(League { teams: ["A"], drafts, agreements: [] }))
  expect text.lines().filter(line => line.contains("round")).join(", ")
    == "2028 round 1, 2028 round 2, 2029 round 1, 2029 round 2, 2027 round 1, 2027 round 2"
}

test "a report has each pick's owner and whole chain" (small: SmallLeague) {
  resolution = resolve(small.league())
  var expected = List<Text>()
  for _, round in resolution.board.rounds {
    for index, pick in round.picks {
      var chain = if pick.chain.is_empty() { "own pick" } else { "{pick.origin}" }
      for move in pick.chain {
        chain.add(" -> {move.to} ({move.agreement}")
        if move.swapped_for is some(position) { chain.add(", swap for #{position}") }
        chain.add(")")
      }

      expected.push("  #{index + 1}  {pick.owner}  {chain}")
    }
  }

  text = report(resolution)
  expect text.lines().filter(line => line.starts_with("  #")).join("\n") == expected.join("\n")
}

test "a report has each debt's status, and a line for each of its terms" (small: SmallLeague) {
  resolution = resolve(small.league())
  text = report(resolution)
  (_, section) = text.cut_text("Agreements, most senior first\n")
  var lines = (section else "").lines()
  for settlement in resolution.settlements {
    expect lines[0].starts_with("  {settlement.agreement.id} (")
    for debt in debts_of(settlement) {
      expect lines.remove(0).ends_with(": " + debt.status.name.replace("_", " "))
      for term in debt.attempts.map(attempt => attempt.term) + debt.remaining {
        pick_of = term.pick_of else settlement.agreement.from
        expect lines.remove(0).contains(" {pick_of}'s {term.year} round {term.round}")
      }
    }

    if settlement.original.status == :carried_forward {
      for _ in settlement.agreement.converts_to {
        expect lines.remove(0).ends_with(": due if it converts")
      }
    }
  }

  expect lines.is_empty()
}

test "a report has every term and replacement of an undelivered agreement" (small: SmallLeague) {
  resolution = resolve(small.each_league())
  for settlement in resolution.settlements {
    if settlement.original.status == :delivered { continue }

    agreement = settlement.agreement
    terms = agreement.terms + agreement.converts_to
    text = describe_settlement(settlement)
    lines = text.lines().filter(line => line.contains(" round "))
    expect lines.size == terms.size
    for index, term in terms {
      expect lines[index].trim_start().starts_with("{describe_term(agreement, term)}: ")
    }
  }
}

test ordinal {
  2   => "2nd"
  3   => "3rd"
  4   => "4th"
  11  => "11th"
  12  => "12th"
  13  => "13th"
  21  => "21st"
  22  => "22nd"
  23  => "23rd"
  101 => "101st"
  111 => "111th"
}

test "a ranked pick that's swapped for a named one" {
  term = Term { ..first_round(2027), pick_among: worst(1, "B/A"), swap_for: "C" }
  expect report_on(["A B C D"], [trade("t", "A", "C", [term])])
    .ends_with("    the worst of B/A in 2027 round 1 in a swap for C's: took #1 for #3\n")
}
