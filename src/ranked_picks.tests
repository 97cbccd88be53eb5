// Leagues that trade the best or worst of several picks.
import ./agreement { Agreement, Term }
import ./answers { report_on }
import ./samples { among, best, first_round, monthly, own_pick, swap_for, trade, worst }

test "a pick that's protected at home or sold by name is left out of the ranking" {
  orders = ["BOS ATL DEN CHI MIA / BOS ATL DEN CHI MIA"]
  agreements = monthly([
    trade("from-bos", "BOS", "ATL", [first_round(2027, 1)]),
    trade("from-chi", "CHI", "ATL", [own_pick]),
    trade("outright", "ATL", "MIA", [own_pick]),
    Agreement {
      ..trade("second", "ATL", "BOS", [among(best(2, "ATL/BOS/CHI"))]),
      converts_to: [Term { year: 2027, round: 2, pick_among: worst(1, "ATL/CHI") }],
    },
    trade("top", "ATL", "DEN", [among(best(1, "ATL/BOS/CHI"))]),
  ])

  expect report_on(orders, agreements) == """
    2027 round 1
      #1  BOS  own pick
      #2  MIA  ATL -> MIA (outright)
      #3  DEN  own pick
      #4  DEN  CHI -> ATL (from-chi) -> DEN (top)
      #5  MIA  own pick

    2027 round 2
      #1  BOS  own pick
      #2  BOS  ATL -> BOS (second)
      #3  DEN  own pick
      #4  CHI  own pick
      #5  MIA  own pick

    Agreements, most senior first
      from-bos (2025-01-01), BOS to ATL: expired
        BOS's 2027 round 1, top 1 protected: stayed home at #1
      from-chi (2025-02-01), CHI to ATL: delivered
        CHI's 2027 round 1: conveyed #4
      outright (2025-03-01), ATL to MIA: delivered
        ATL's 2027 round 1: conveyed #2
      second (2025-04-01), ATL to BOS: converted
        the 2nd best of ATL/BOS/CHI in 2027 round 1: ATL didn't hold the 2nd best of ATL/BOS/CHI
        replacement 1: delivered
          the worst of ATL/CHI in 2027 round 2: conveyed #2
      top (2025-05-01), ATL to DEN: delivered
        the best of ATL/BOS/CHI in 2027 round 1: conveyed #4

    """
}

test "after a swap, each team ranks only the one pick that it holds" {
  orders = ["ATL CHI BOS DEN MIA"]
  agreements = monthly([
    trade("swap", "ATL", "BOS", [swap_for("BOS")]),
    trade("counted-once", "BOS", "MIA", [among(best(2, "ATL/BOS"))]),
    trade("worse-half", "ATL", "CHI", [among(worst(1, "ATL/BOS"))]),
    trade("better-half", "BOS", "DEN", [among(best(1, "ATL/BOS"))]),
  ])

  expect report_on(orders, agreements) == """
    2027 round 1
      #1  DEN  ATL -> BOS (swap, swap for #3) -> DEN (better-half)
      #2  CHI  own pick
      #3  CHI  BOS -> ATL (swap, swap for #1) -> CHI (worse-half)
      #4  DEN  own pick
      #5  MIA  own pick

    Agreements, most senior first
      swap (2025-01-01), ATL to BOS: delivered
        ATL's 2027 round 1 in a swap for BOS's: took #1 for #3
      counted-once (2025-02-01), BOS to MIA: expired
        the 2nd best of ATL/BOS in 2027 round 1: BOS didn't hold the 2nd best of ATL/BOS
      worse-half (2025-03-01), ATL to CHI: delivered
        the worst of ATL/BOS in 2027 round 1: conveyed #3
      better-half (2025-04-01), BOS to DEN: delivered
        the best of ATL/BOS in 2027 round 1: conveyed #1

    """
}

test "a swap may rank one side or both, and each team's picks are ranked afresh after it" {
  orders = ["MIA BOS DEN ATL CHI"]
  agreements = monthly([
    trade("from-bos", "BOS", "ATL", [own_pick]),
    trade("to-den", "CHI", "DEN", [own_pick]),
    trade("swap", "ATL", "DEN", [
      Term {
        ..first_round(2027, 1),
        pick_among: best(1, "ATL/BOS"),
        swap_among: worst(1, "CHI/DEN"),
      },
    ]),
    trade("ranked-again", "ATL", "MIA", [among(best(1, "ATL/BOS"))]),
    trade("no-better", "ATL", "DEN", [
      Term { ..own_pick, pick_of: "BOS", swap_among: worst(1, "CHI/DEN") },
    ]),
    trade("nothing-back", "ATL", "BOS", [
      Term { ..own_pick, pick_of: "BOS", swap_among: best(1, "BOS/CHI") },
    ]),
  ])

  expect report_on(orders, agreements) == """
    2027 round 1
      #1  MIA  own pick
      #2  DEN  BOS -> ATL (from-bos) -> DEN (swap, swap for #5)
      #3  DEN  own pick
      #4  MIA  ATL -> MIA (ranked-again)
      #5  ATL  CHI -> DEN (to-den) -> ATL (swap, swap for #2)

    Agreements, most senior first
      from-bos (2025-01-01), BOS to ATL: delivered
        BOS's 2027 round 1: conveyed #2
      to-den (2025-02-01), CHI to DEN: delivered
        CHI's 2027 round 1: conveyed #5
      swap (2025-03-01), ATL to DEN: delivered
        the best of ATL/BOS in 2027 round 1 in a swap for the worst of CHI/DEN, top 1 protected: took #2 for #5
      ranked-again (2025-04-01), ATL to MIA: delivered
        the best of ATL/BOS in 2027 round 1: conveyed #4
      no-better (2025-05-01), ATL to DEN: expired
        BOS's 2027 round 1 in a swap for the worst of CHI/DEN: unused, as #5 is worse than #3
      nothing-back (2025-06-01), ATL to BOS: expired
        BOS's 2027 round 1 in a swap for the best of BOS/CHI: BOS didn't hold the best of BOS/CHI

    """
}

test "a ranked debt rolls over, and never falls to the next pick" {
  orders = ["BOS DEN CHI ATL MIA", "MIA DEN ATL CHI BOS"]
  agreements = monthly([
    trade("from-bos", "BOS", "ATL", [own_pick]),
    trade("from-bos-28", "BOS", "ATL", [first_round(2028)]),
    trade("guarded", "ATL", "DEN", [
      Term { ..first_round(2027, 2), pick_among: best(1, "ATL/BOS") },
      Term { ..first_round(2028, 2), pick_among: best(1, "ATL/BOS") },
      Term { ..first_round(2029, 2), pick_among: best(1, "ATL/BOS") },
    ]),
    trade("waiting", "ATL", "MIA", [
      Term { ..first_round(2028), pick_among: worst(2, "BOS/ATL") },
      Term {
        ..first_round(2029),
        pick_among: worst(3, "ATL/BOS/CHI"),
        swap_among: best(1, "MIA/DEN"),
      },
      Term { ..first_round(2030), swap_among: worst(2, "MIA/DEN") },
    ]),
  ])

  expect report_on(orders, agreements) == """
    2027 round 1
      #1  ATL  BOS -> ATL (from-bos)
      #2  DEN  own pick
      #3  CHI  own pick
      #4  ATL  own pick
      #5  MIA  own pick

    2028 round 1
      #1  MIA  own pick
      #2  DEN  own pick
      #3  DEN  ATL -> DEN (guarded)
      #4  CHI  own pick
      #5  ATL  BOS -> ATL (from-bos-28)

    Agreements, most senior first
      from-bos (2025-01-01), BOS to ATL: delivered
        BOS's 2027 round 1: conveyed #1
      from-bos-28 (2025-02-01), BOS to ATL: delivered
        BOS's 2028 round 1: conveyed #5
      guarded (2025-03-01), ATL to DEN: delivered
        the best of ATL/BOS in 2027 round 1, top 2 protected: stayed home at #1
        the best of ATL/BOS in 2028 round 1, top 2 protected: conveyed #3
      waiting (2025-04-01), ATL to MIA: carried forward
        the 2nd worst of BOS/ATL in 2028 round 1: ATL didn't hold the 2nd worst of BOS/ATL
        the 3rd worst of ATL/BOS/CHI in 2029 round 1 in a swap for the best of MIA/DEN: due next
        ATL's 2030 round 1 in a swap for the 2nd worst of MIA/DEN: due if still unpaid

    """
}

test "three picks go to three teams, and one is passed on in the same words" {
  orders = ["CHI DEN ATL MIA BOS"]
  agreements = monthly([
    trade("from-bos", "BOS", "ATL", [own_pick]),
    trade("from-chi", "CHI", "ATL", [own_pick]),
    trade("top", "ATL", "BOS", [among(best(1, "ATL/BOS/CHI"))]),
    trade("middle", "ATL", "DEN", [among(best(2, "CHI/BOS/ATL"))]),
    trade("same-pick", "ATL", "CHI", [among(worst(2, "ATL/BOS/CHI"))]),
    trade("bottom", "ATL", "CHI", [among(best(3, "ATL/BOS/CHI"))]),
    trade("passed-on", "DEN", "MIA", [among(best(2, "ATL/BOS/CHI"))]),
  ])

  expect report_on(orders, agreements) == """
    2027 round 1
      #1  BOS  CHI -> ATL (from-chi) -> BOS (top)
      #2  DEN  own pick
      #3  MIA  ATL -> DEN (middle) -> MIA (passed-on)
      #4  MIA  own pick
      #5  CHI  BOS -> ATL (from-bos) -> CHI (bottom)

    Agreements, most senior first
      from-bos (2025-01-01), BOS to ATL: delivered
        BOS's 2027 round 1: conveyed #5
      from-chi (2025-02-01), CHI to ATL: delivered
        CHI's 2027 round 1: conveyed #1
      top (2025-03-01), ATL to BOS: delivered
        the best of ATL/BOS/CHI in 2027 round 1: conveyed #1
      middle (2025-04-01), ATL to DEN: delivered
        the 2nd best of CHI/BOS/ATL in 2027 round 1: conveyed #3
      same-pick (2025-05-01), ATL to CHI: expired
        the 2nd worst of ATL/BOS/CHI in 2027 round 1: ATL didn't hold the 2nd worst of ATL/BOS/CHI
      bottom (2025-06-01), ATL to CHI: delivered
        the 3rd best of ATL/BOS/CHI in 2027 round 1: conveyed #5
      passed-on (2025-07-01), DEN to MIA: delivered
        the 2nd best of ATL/BOS/CHI in 2027 round 1: conveyed #3

    """
}

test "a rank that's promised twice pays once, even if the ranking has changed since" {
  orders = ["ATL BOS CHI DEN MIA"]
  agreements = monthly([
    trade("from-bos", "BOS", "ATL", [own_pick]),
    trade("from-chi", "CHI", "ATL", [own_pick]),
    trade("once", "ATL", "DEN", [among(best(2, "ATL/BOS/CHI"))]),
    trade("outright", "ATL", "BOS", [own_pick]),
    trade("twice", "ATL", "MIA", [among(best(2, "BOS/ATL/CHI"))]),
  ])

  expect report_on(orders, agreements) == """
    2027 round 1
      #1  BOS  ATL -> BOS (outright)
      #2  DEN  BOS -> ATL (from-bos) -> DEN (once)
      #3  ATL  CHI -> ATL (from-chi)
      #4  DEN  own pick
      #5  MIA  own pick

    Agreements, most senior first
      from-bos (2025-01-01), BOS to ATL: delivered
        BOS's 2027 round 1: conveyed #2
      from-chi (2025-02-01), CHI to ATL: delivered
        CHI's 2027 round 1: conveyed #3
      once (2025-03-01), ATL to DEN: delivered
        the 2nd best of ATL/BOS/CHI in 2027 round 1: conveyed #2
      outright (2025-04-01), ATL to BOS: delivered
        ATL's 2027 round 1: conveyed #1
      twice (2025-05-01), ATL to MIA: expired
        the 2nd best of BOS/ATL/CHI in 2027 round 1: ATL didn't hold the 2nd best of BOS/ATL/CHI

    """
}
