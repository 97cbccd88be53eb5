// Leagues in which a term waits for another agreement to be delivered.
import ./agreement { Agreement, Term }
import ./answers { debts_of, report_on }
import ./report { report }
import ./resolution { resolve }
import ./samples { first_round, swap_for, trade, waiting, worst }
import ./small_league { SmallLeague }

const okafor = trade("okafor", "ATL", "BOS", [first_round(2027, 1), first_round(2028)])

fn tanaka(terms: List<Term>) -> Agreement { trade("tanaka", "ATL", "CHI", terms, "2026-02-05") }

fn two_years_later() -> List<Term> {
  [waiting(first_round(2029, 2), 2, "okafor"), waiting(first_round(2030), 2, "okafor")]
}

test "a debt rolls over until enough years have passed since the delivery" {
  orders = ["ATL BOS CHI", "BOS ATL CHI", "BOS CHI ATL", "CHI BOS ATL"]
  expect report_on(orders, [okafor, tanaka(two_years_later())]) == """
    2027 round 1
      #1  ATL  own pick
      #2  BOS  own pick
      #3  CHI  own pick

    2028 round 1
      #1  BOS  own pick
      #2  BOS  ATL -> BOS (okafor)
      #3  CHI  own pick

    2029 round 1
      #1  BOS  own pick
      #2  CHI  own pick
      #3  ATL  own pick

    2030 round 1
      #1  CHI  own pick
      #2  BOS  own pick
      #3  CHI  ATL -> CHI (tanaka)

    Agreements, most senior first
      okafor (2025-02-06), ATL to BOS: delivered
        ATL's 2027 round 1, top 1 protected: stayed home at #1
        ATL's 2028 round 1: conveyed #2
      tanaka (2026-02-05), ATL to CHI: delivered
        ATL's 2029 round 1, top 2 protected, 2 years after okafor: okafor wasn't delivered by 2027
        ATL's 2030 round 1, 2 years after okafor: conveyed #3

    """
}

test "a term whose wait is met is still protected" {
  orders = ["BOS ATL CHI", "BOS ATL CHI", "BOS ATL CHI", "CHI BOS ATL"]
  expect report_on(orders, [okafor, tanaka(two_years_later())]) == """
    2027 round 1
      #1  BOS  own pick
      #2  BOS  ATL -> BOS (okafor)
      #3  CHI  own pick

    2028 round 1
      #1  BOS  own pick
      #2  ATL  own pick
      #3  CHI  own pick

    2029 round 1
      #1  BOS  own pick
      #2  ATL  own pick
      #3  CHI  own pick

    2030 round 1
      #1  CHI  own pick
      #2  BOS  own pick
      #3  CHI  ATL -> CHI (tanaka)

    Agreements, most senior first
      okafor (2025-02-06), ATL to BOS: delivered
        ATL's 2027 round 1, top 1 protected: conveyed #2
      tanaka (2026-02-05), ATL to CHI: delivered
        ATL's 2029 round 1, top 2 protected, 2 years after okafor: stayed home at #2
        ATL's 2030 round 1, 2 years after okafor: conveyed #3

    """
}

test "an agreement that converted wasn't delivered, and a replacement can wait too" {
  next_year = waiting(first_round(2028), 1, "okafor")
  text = report_on(
    ["ATL BOS CHI / ATL BOS CHI", "BOS CHI ATL / BOS ATL CHI"],
    [
      Agreement {
        ..okafor,
        terms: [first_round(2027, 1)],
        converts_to: [Term { year: 2027, round: 2 }],
      },
      Agreement { ..tanaka([next_year]), converts_to: [next_year, Term { year: 2028, round: 2 }] },
    ],
  )

  expect text == """
    2027 round 1
      #1  ATL  own pick
      #2  BOS  own pick
      #3  CHI  own pick

    2027 round 2
      #1  BOS  ATL -> BOS (okafor)
      #2  BOS  own pick
      #3  CHI  own pick

    2028 round 1
      #1  BOS  own pick
      #2  CHI  own pick
      #3  ATL  own pick

    2028 round 2
      #1  BOS  own pick
      #2  CHI  ATL -> CHI (tanaka)
      #3  CHI  own pick

    Agreements, most senior first
      okafor (2025-02-06), ATL to BOS: converted
        ATL's 2027 round 1, top 1 protected: stayed home at #1
        replacement 1: delivered
          ATL's 2027 round 2: conveyed #1
      tanaka (2026-02-05), ATL to CHI: converted
        ATL's 2028 round 1, 1 year after okafor: okafor wasn't delivered by 2027
        replacement 1: expired
          ATL's 2028 round 1, 1 year after okafor: okafor wasn't delivered by 2027
        replacement 2: delivered
          ATL's 2028 round 2: conveyed #2

    """
}

test "a swap that was used is a delivery, between any teams and wherever it's listed" {
  swap_right = Term { ..first_round(2028), swap_among: worst(1, "BOS/CHI") }
  text = report_on(
    ["BOS ATL CHI", "ATL BOS CHI"],
    [
      trade("tanaka", "ATL", "BOS", [waiting(swap_right, 1, "reyes")], "2026-02-05"),
      trade("reyes", "BOS", "CHI", [swap_for("CHI")], "2025-07-01"),
    ],
  )

  expect text == """
    2027 round 1
      #1  CHI  BOS -> CHI (reyes, swap for #3)
      #2  ATL  own pick
      #3  BOS  CHI -> BOS (reyes, swap for #1)

    2028 round 1
      #1  BOS  ATL -> BOS (tanaka, swap for #2)
      #2  ATL  BOS -> ATL (tanaka, swap for #1)
      #3  CHI  own pick

    Agreements, most senior first
      reyes (2025-07-01), BOS to CHI: delivered
        BOS's 2027 round 1 in a swap for CHI's: took #1 for #3
      tanaka (2026-02-05), ATL to BOS: delivered
        ATL's 2028 round 1 in a swap for the worst of BOS/CHI, 1 year after reyes: took #1 for #2

    """
}

test "a wait is checked before the holder and the protection, and leaves the pick to a junior" {
  text = report_on(
    ["ATL BOS CHI", "BOS ATL CHI", "ATL CHI BOS"],
    [
      okafor,
      tanaka([waiting(first_round(2028), 2, "okafor"), waiting(first_round(2029, 1), 2, "okafor")]),
      trade("lindqvist", "ATL", "BOS", [first_round(2029)], "2026-07-01"),
    ],
  )

  expect text == """
    2027 round 1
      #1  ATL  own pick
      #2  BOS  own pick
      #3  CHI  own pick

    2028 round 1
      #1  BOS  own pick
      #2  BOS  ATL -> BOS (okafor)
      #3  CHI  own pick

    2029 round 1
      #1  BOS  ATL -> BOS (lindqvist)
      #2  CHI  own pick
      #3  BOS  own pick

    Agreements, most senior first
      okafor (2025-02-06), ATL to BOS: delivered
        ATL's 2027 round 1, top 1 protected: stayed home at #1
        ATL's 2028 round 1: conveyed #2
      tanaka (2026-02-05), ATL to CHI: expired
        ATL's 2028 round 1, 2 years after okafor: okafor wasn't delivered by 2026
        ATL's 2029 round 1, top 1 protected, 2 years after okafor: okafor wasn't delivered by 2027
      lindqvist (2026-07-01), ATL to BOS: delivered
        ATL's 2029 round 1: conveyed #1

    """
}

test "a term for a draft that isn't given is carried forward, whatever its wait" {
  terms = two_years_later() + [waiting(first_round(2037), 10, "okafor")]
  expect report_on(["ATL BOS CHI"], [okafor, tanaka(terms)]) == """
    2027 round 1
      #1  ATL  own pick
      #2  BOS  own pick
      #3  CHI  own pick

    Agreements, most senior first
      okafor (2025-02-06), ATL to BOS: carried forward
        ATL's 2027 round 1, top 1 protected: stayed home at #1
        ATL's 2028 round 1: due next
      tanaka (2026-02-05), ATL to CHI: carried forward
        ATL's 2029 round 1, top 2 protected, 2 years after okafor: due next
        ATL's 2030 round 1, 2 years after okafor: due if still unpaid
        ATL's 2037 round 1, 10 years after okafor: due if still unpaid

    """
}

test "a swap that wasn't used is no delivery" {
  text = report_on(
    ["CHI BOS ATL", "ATL BOS CHI"],
    [
      trade("reyes", "BOS", "CHI", [swap_for("CHI")]),
      tanaka([waiting(first_round(2028), 1, "reyes")]),
    ],
  )

  expect text.ends_with("1 year after reyes: reyes wasn't delivered by 2027\n")
}

test "the report blames a wait exactly when it isn't met, by the right year" (small: SmallLeague) {
  result = resolve(small.with_waits(small.league()))
  var delivered_in = Map<Text, Int>(), expected = List<Text>()
  for settlement in result.settlements {
    if settlement.original.status == :delivered {
      delivered_in[settlement.agreement.id] = settlement.original.attempts.last()?.term.year
        else panic("a delivered debt has a term that paid")
    }
  }

  for settlement in result.settlements {
    for debt in debts_of(settlement) {
      for attempt in debt.attempts {
        wait = attempt.term.after else continue
        by_year = attempt.term.year - wait.years
        if not (delivered_in.get(wait.agreement) is some(year) and year <= by_year) {
          expected.push("{wait.agreement} wasn't delivered by {by_year}")
        }
      }
    }
  }

  reasons = report(result).lines().filter_map(line => line.cut_text(": ").1)
  expect reasons.filter(reason => reason.contains("wasn't")).join("\n") == expected.join("\n")
}
