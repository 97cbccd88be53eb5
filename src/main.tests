// These tests run the real main on a simulated machine.
import server/scenarios { CommandResult, run_command, start_command }
import ./agreement { Agreement, Team, Term }
import ./board { Draft, Forfeit }
import ./samples {
  among, best, day, first_round, own_pick, pick_of, swap_for, trade, waiting, worst,
}

const example: Str = embed "../examples/league.json"
const example_report: Str = embed "../examples/report.txt"

fn with_tool(scene: fn()) {
  scenarios.run(main, autostart: false, files: [("league.json", example)], scene)
}

// Runs the example with one piece of its text replaced, and returns the message that refuses it.
fn refusal(right: Str, wrong: Str) -> Text {
  result = run_command("", input: example.replace(right, wrong))
  expect result.exit_code == 1 and result.stdout == ""
  result.stderr.trim_prefix("draft-picks: ").trim_end()
}

fn refused(message: Str) -> CommandResult {
  CommandResult { exit_code: 1, stderr: "draft-picks: {message}\n" }
}

fn run_on(league: League) -> CommandResult { run_command("", input: json.encode(league)) }

const four_teams: List<Team> = ["ATL", "BOS", "CHI", "DEN"]
const one_round = Draft { year: 2027, rounds: [four_teams] }

fn league_of(agreements: List<Agreement>, draft: Draft = one_round) -> League {
  League { teams: four_teams, drafts: [draft], agreements }
}

test "the example, from a file or from standard input" with scenarios {
  with_tool(() => {
    expect run_command("league.json") == CommandResult { stdout: example_report }
    expect run_command("", input: example) == CommandResult { stdout: example_report }
    expect run_command("-", input: example) == CommandResult { stdout: example_report }
  })
}

test "a mistake in the league is named, and nothing is reported" with scenarios {
  with_tool(() => {
    expect refusal(`"to": "DEN"`, `"to": "DNE"`)
      == "agreement lindqvist: DNE isn't one of the teams"
  })
}

test "JSON that doesn't describe a league is refused, with the place" with scenarios {
  with_tool(() => {
    expect refusal("protected_top", "protect_top").ends_with("Did you mean protected_top?")
    expect refusal(`top": 2`, `top": -2`).starts_with(`"agreements[0].terms[0].protected_top"`)
    expect refusal("02-06", "02-30") == `"agreements[0].date": must be a date, such as 2026-01-02`
    expect refusal(`"round": 2`, `"round": 0`)
      == `"agreements[2].converts_to[0].round": must be at least 1`
    expect refusal("okafor", `a\nb`)
      == `"agreements[0].id": can't be blank or hold control characters`
    expect refusal(`"reyes",`, `"reyes"`).contains("syntax error at line 16")
  })
}

test "a missing file, a wrong option and help" with scenarios {
  with_tool(() => {
    stderr = "draft-picks: \"missing.json\": no such file or folder\n"
    expect run_command("missing.json") == CommandResult { exit_code: 2, stderr }
    expect run_command("--nonsense").exit_code == 2
    expect run_command("--help").stdout.contains("usage")
  })
}

test "a reader that goes away ends the tool with 141" with scenarios {
  with_tool(() => {
    process = start_command("league.json")
    process.close_output()
    expect process.wait_for_exit(1m) == 141
  })
}

test "agreements take their turns by date, and then as they're listed" with scenarios {
  league = league_of([
    trade("zeta", "ATL", "BOS", [own_pick], "2026-02-05"),
    trade("alpha", "ATL", "CHI", [own_pick], "2026-02-05"),
    trade("too-soon", "BOS", "DEN", [pick_of("ATL")], "2025-07-01"),
  ])

  stdout = """
    2027 round 1
      #1  BOS  ATL -> BOS (zeta)
      #2  BOS  own pick
      #3  CHI  own pick
      #4  DEN  own pick

    Agreements, most senior first
      too-soon (2025-07-01), BOS to DEN: expired
        ATL's 2027 round 1: BOS didn't hold ATL's pick
      zeta (2026-02-05), ATL to BOS: delivered
        ATL's 2027 round 1: conveyed #1
      alpha (2026-02-05), ATL to CHI: expired
        ATL's 2027 round 1: ATL didn't hold its own pick

    """
  scenarios.run(main, autostart: false, files: [("league.json", json.encode(league))], () => {
    expect run_command("league.json") == CommandResult { stdout }
  })
}

test "columns line up, whatever the width of a position or a name" with scenarios {
  teams: List<Team> = [
    "Atlanta", "BOS", "CHI", "DEN", "LA", "MIA", "Montréal", "New York", "ORL", "PHX",
  ]
  drafts: List<Draft> = [
    Draft { year: 2028, rounds: [teams.reversed()] },
    Draft { year: 2027, rounds: [teams] },
  ]
  input = json.encode(League { teams, drafts, agreements: [] }).replace("é", `\u00e9`)
  stdout = """
    2028 round 1
       #1  PHX       own pick
       #2  ORL       own pick
       #3  New York  own pick
       #4  Montréal  own pick
       #5  MIA       own pick
       #6  LA        own pick
       #7  DEN       own pick
       #8  CHI       own pick
       #9  BOS       own pick
      #10  Atlanta   own pick

    2027 round 1
       #1  Atlanta   own pick
       #2  BOS       own pick
       #3  CHI       own pick
       #4  DEN       own pick
       #5  LA        own pick
       #6  MIA       own pick
       #7  Montréal  own pick
       #8  New York  own pick
       #9  ORL       own pick
      #10  PHX       own pick

    No agreements

    """
  with_tool(() => {
    expect run_command("", input: input) == CommandResult { stdout }
  })
}

test "a swap right with nothing to give back converts, ahead of a junior" with scenarios {
  second = Term { year: 2027, round: 2 }
  swap_right = swap_for("BOS")
  agreements: List<Agreement> = [
    trade("sold", "BOS", "CHI", [own_pick], "2025-01-01"),
    Agreement { ..trade("right", "ATL", "BOS", [swap_right], "2025-02-01"), converts_to: [second] },
    trade("junior", "ATL", "DEN", [second, Term { year: 2028, round: 2 }], "2025-03-01"),
  ]

  league = league_of(agreements, Draft { year: 2027, rounds: [four_teams, four_teams] })
  stdout = """
    2027 round 1
      #1  ATL  own pick
      #2  CHI  BOS -> CHI (sold)
      #3  CHI  own pick
      #4  DEN  own pick

    2027 round 2
      #1  BOS  ATL -> BOS (right)
      #2  BOS  own pick
      #3  CHI  own pick
      #4  DEN  own pick

    Agreements, most senior first
      sold (2025-01-01), BOS to CHI: delivered
        BOS's 2027 round 1: conveyed #2
      right (2025-02-01), ATL to BOS: converted
        ATL's 2027 round 1 in a swap for BOS's: BOS didn't hold its own pick
        replacement 1: delivered
          ATL's 2027 round 2: conveyed #1
      junior (2025-03-01), ATL to DEN: carried forward
        ATL's 2027 round 2: ATL didn't hold its own pick
        ATL's 2028 round 2: due next

    """
  with_tool(() => { expect run_on(league) == CommandResult { stdout } })
}

test "a name gives the pick in its place, and not the one bought under it" with scenarios {
  league = league_of([
    trade("swap", "ATL", "BOS", [swap_for("BOS")], "2025-01-01"),
    trade("as-atl", "BOS", "CHI", [pick_of("ATL")], "2025-02-01"),
    trade("as-bos", "ATL", "CHI", [pick_of("BOS")], "2025-03-01"),
    trade("onward", "CHI", "DEN", [pick_of("ATL")], "2025-04-01"),
  ])

  stdout = """
    2027 round 1
      #1  CHI  ATL -> BOS (swap, swap for #2) -> CHI (as-atl)
      #2  DEN  BOS -> ATL (swap, swap for #1) -> CHI (as-bos) -> DEN (onward)
      #3  CHI  own pick
      #4  DEN  own pick

    Agreements, most senior first
      swap (2025-01-01), ATL to BOS: delivered
        ATL's 2027 round 1 in a swap for BOS's: took #1 for #2
      as-atl (2025-02-01), BOS to CHI: delivered
        ATL's 2027 round 1: conveyed #1
      as-bos (2025-03-01), ATL to CHI: delivered
        BOS's 2027 round 1: conveyed #2
      onward (2025-04-01), CHI to DEN: delivered
        ATL's 2027 round 1: conveyed #2

    """
  with_tool(() => { expect run_on(league) == CommandResult { stdout } })
}

test "a wait for a junior agreement is refused" with scenarios {
  league = league_of([
    trade("okafor", "ATL", "BOS", [waiting(first_round(2029), 2, "tanaka")]),
    trade("tanaka", "ATL", "CHI", [own_pick], "2026-02-05"),
  ])

  with_tool(() => {
    expect run_on(league)
      == refused("agreement okafor: it waits for tanaka, which isn't senior to it")
  })
}

test "a replacement needs its round's order, even if it's never reached" with scenarios {
  paid = trade("okafor", "ATL", "BOS", [own_pick])
  league = league_of([Agreement { ..paid, converts_to: [Term { year: 2027, round: 2 }] }])
  with_tool(() => {
    expect run_on(league) == refused("agreement okafor: it needs the order of 2027 round 2")
  })
}

// The other tests have `json.encode` write their leagues, so they wouldn't notice a renamed field.
test "every field of a league has its name in JSON" {
  text = `
    {"teams": ["ATL", "BOS", "CHI", "DEN"],
     "drafts": [{"year": 2027, "date": "2027-06-24", "rounds": [["ATL", "CHI"]],
                 "forfeits": [{"team": "BOS", "round": 1}, {"team": "DEN"}]}],
     "agreements": [{"id": "t", "date": "2025-02-06", "from": "ATL", "to": "CHI",
       "terms": [{"year": 2027, "round": 1, "pick_of": "BOS", "swap_for": "CHI"}],
       "converts_to": [{"year": 2028, "round": 1, "protected_top": 2,
                        "pick_among": {"teams": ["BOS", "ATL"], "best": 1},
                        "swap_among": {"teams": ["CHI", "DEN"], "worst": 2},
                        "after": {"agreement": "okafor", "years": 3}}]}]}
    `
  draft = Draft {
    year: 2027,
    date: day("2027-06-24"),
    rounds: [["ATL", "CHI"]],
    forfeits: [Forfeit { team: "BOS", round: 1 }, Forfeit { team: "DEN" }],
  }

  ranked = Term {
    ..first_round(2028, 2),
    pick_among: best(1, "BOS/ATL"),
    swap_among: worst(2, "CHI/DEN"),
  }

  agreement = Agreement {
    ..trade("t", "ATL", "CHI", [Term { ..pick_of("BOS"), swap_for: "CHI" }]),
    converts_to: [waiting(ranked, 3, "okafor")],
  }

  expect json.decode_strict<League>(text) == league_of([agreement], draft)
}

const owed = trade("owed", "CHI", "DEN", [first_round(2027, 2)], "2025-01-03")

test "a team that's left out of a round doesn't move a pick into its protection" with scenarios {
  league = league_of([owed], Draft { year: 2027, rounds: [["ATL", "CHI", "DEN"]] })
  with_tool(() => {
    expect run_on(league)
      == refused("draft 2027: round 1 leaves out BOS, which hasn't forfeited it")
  })
}

fn short_first_round(forfeits: List<Forfeit>) -> Draft {
  Draft { year: 2027, rounds: [["ATL", "CHI", "DEN"], four_teams], forfeits }
}

test "a forfeit that can't be right is refused" with scenarios {
  league = league_of([owed], short_first_round([Forfeit { team: "BOS" }]))
  in_round_0 = json.encode(league).replace(`{"team":"BOS"}`, `{"team": "BOS", "round": 0}`)
  with_tool(() => {
    expect run_on(league) == refused("draft 2027: round 2 lists BOS, which has forfeited it")
    expect run_command("", input: in_round_0)
      == refused(`"drafts[0].forfeits[0].round": must be at least 1`)
  })
}

test "a forfeited pick isn't listed, and a claim on it goes unpaid" with scenarios {
  draft = short_first_round([
    Forfeit { team: "BOS", round: 1 },
    Forfeit { team: "LAC" },
    Forfeit { team: "LAC", round: 2 },
    Forfeit { team: "ATL", round: 3 },
  ])

  lost = Agreement {
    ..trade("lost", "BOS", "ATL", [own_pick], "2025-02-01"),
    converts_to: [Term { year: 2027, round: 2 }],
  }

  league = League { teams: four_teams + ["LAC"], drafts: [draft], agreements: [owed, lost] }
  stdout = """
    2027 round 1
      #1  ATL  own pick
      #2  CHI  own pick
      #3  DEN  own pick

    2027 round 2
      #1  ATL  own pick
      #2  ATL  BOS -> ATL (lost)
      #3  CHI  own pick
      #4  DEN  own pick

    Agreements, most senior first
      owed (2025-01-03), CHI to DEN: expired
        CHI's 2027 round 1, top 2 protected: stayed home at #2
      lost (2025-02-01), BOS to ATL: converted
        BOS's 2027 round 1: BOS didn't hold its own pick
        replacement 1: delivered
          BOS's 2027 round 2: conveyed #2

    """
  with_tool(() => { expect run_on(league) == CommandResult { stdout } })
}

const june_draft = Draft { ..one_round, date: day("2027-06-24") }

test "a trade in December can't take a pick that was used in June" with scenarios {
  league = league_of([trade("late", "ATL", "DEN", [own_pick], "2027-12-15")], june_draft)
  with_tool(() => {
    expect run_on(league) == refused("agreement late: it's dated after the 2027 draft")
  })
}

test "a trade can be made on draft night, or later for the next draft" with scenarios {
  agreements: List<Agreement> = [
    trade("draft-night", "ATL", "DEN", [own_pick], "2027-06-24"),
    trade("december", "BOS", "CHI", [first_round(2028)], "2027-12-15"),
  ]

  stdout = """
    2027 round 1
      #1  DEN  ATL -> DEN (draft-night)
      #2  BOS  own pick
      #3  CHI  own pick
      #4  DEN  own pick

    Agreements, most senior first
      draft-night (2027-06-24), ATL to DEN: delivered
        ATL's 2027 round 1: conveyed #1
      december (2027-12-15), BOS to CHI: carried forward
        BOS's 2028 round 1: due next

    """
  with_tool(() => {
    expect run_on(league_of(agreements, june_draft)) == CommandResult { stdout }
  })
}

test "a rank past the end of its group is refused, even if it's never reached" with scenarios {
  unreached = Term { ..first_round(2028), pick_among: worst(3, "ATL/BOS") }
  league =
    league_of([Agreement { ..trade("t", "ATL", "DEN", [own_pick]), converts_to: [unreached] }])
  with_tool(() => {
    expect run_on(league) == refused("agreement t: a group of 2 has no rank 3")
  })
}

test "a swap right can't both name and rank the pick that's given back" with scenarios {
  term = Term { ..swap_for("DEN"), swap_among: worst(1, "DEN/CHI") }
  with_tool(() => {
    expect run_on(league_of([trade("t", "ATL", "DEN", [term])]))
      == refused("agreement t: a pick can't be both named and ranked")
  })
}

test "both sides of a swap can be ranked in JSON" with scenarios {
  term = Term { ..among(best(1, "BOS/ATL")), swap_among: worst(1, "DEN/CHI") }
  with_tool(() => {
    expect run_on(league_of([trade("t", "ATL", "DEN", [term])])).stdout.ends_with(
      "the best of BOS/ATL in 2027 round 1 in a swap for the worst of DEN/CHI: took #1 for #4\n"
    )
  })
}

const okafor = trade("okafor", "ATL", "BOS", [first_round(2027, 1), first_round(2028)])
const tanaka = trade("tanaka", "ATL", "CHI", [first_round(2029)], "2026-02-05")

// The JSON of a league in which `junior` has one wait, written as `wait`. That may be misshapen, so
// it takes the place of a sound one.
fn with_wait(junior: Agreement, wait: Str) -> Text {
  json.encode(league_of([okafor, junior])).replace(`{"agreement":"okafor","years":1}`, wait)
}

fn term_after(wait: Str) -> Text {
  with_wait(Agreement { ..tanaka, terms: [waiting(first_round(2029), 1, "okafor")] }, wait)
}

fn replacement_after(wait: Str) -> Text {
  with_wait(Agreement { ..tanaka, converts_to: [waiting(first_round(2030), 1, "okafor")] }, wait)
}

test "a wait can be given in JSON" with scenarios {
  with_tool(() => {
    expect run_command("", input: term_after(`{"agreement": "okafor", "years": 2}`)).stdout
      .ends_with("    ATL's 2029 round 1, 2 years after okafor: due next\n")
  })
}

test "a wait that can't stand is refused, in the name of the agreement that has it" with scenarios {
  with_tool(() => {
    expect run_command("", input: term_after(`{"agreement": "okafer", "years": 2}`))
      == refused("agreement tanaka: it waits for okafer, which isn't one of the agreements")
    expect run_command("", input: replacement_after(`{"agreement": "okafor", "years": 0}`))
      == refused("agreement tanaka: a wait is from 1 to 10 years, not 0")
  })
}

test "a wait that can't be read is refused in that name too, with the place" with scenarios {
  (wait, reason) = each(
    (`{"agreement": "", "years": 2}`, `.agreement": can't be blank or hold control characters`),
    (`{"agreement": "okafor"}`, `.years": is needed`),
    (`{"agreement": "okafor", "years": 1.5}`, `.years": must be a whole number`),
    (`{"agreement": "okafor", "years": 99999999999999999999}`, `.years": is out of range`),
    (`"okafor"`, `": must be an object`),
  )

  with_tool(() => {
    expect run_command("", input: term_after(wait))
      == refused(`agreement tanaka: "agreements[1].terms[0].after` + reason)
    expect run_command("", input: replacement_after(wait))
      == refused(`agreement tanaka: "agreements[1].converts_to[0].after` + reason)
  })
}

test "a wait with a repeated key is refused in that name too" with scenarios {
  wait = `{"agreement": "okafor", "years": 2}`
  with_tool(() => {
    expect run_command("", input: term_after(`{"agreement": "okafor", "years": 2, "years": 3}`))
      == refused(`agreement tanaka: "agreements[1].terms[0].after.years": appears twice`)
    expect run_command("", input: term_after(wait + `, "after": ` + wait))
      == refused(`agreement tanaka: "agreements[1].terms[0].after": appears twice`)
  })
}

test "a mistyped key that begins with after is refused in that name too" with scenarios {
  with_tool(() => {
    result = run_command("", input: term_after("2").replace(`"after"`, `"after_years"`))
    expect result.exit_code == 1 and result.stdout == ""
    expect result.stderr.starts_with(`draft-picks: agreement tanaka: "agreements[1].terms[0]": `)
  })
}

test "a second after that's spelled with an escape is refused with only its place" with scenarios {
  wait = `{"agreement": "okafor", "years": 2}`
  with_tool(() => {
    expect run_command("", input: term_after(wait + `, "\u0061fter": ` + wait))
      == refused(`"agreements[1].terms[0].\x5cu0061fter": appears twice`)
  })
}

test "a refused wait names its own agreement, whatever key is repeated later" with scenarios {
  wait = each(`{"agreement": "okafor"}`, `{"years": 2, "years": 3}`, `{"yeers": 2}`, `"okafor"`)
  input = each(term_after(wait), replacement_after(wait))
  member = each(
    `"year": 2030`,
    `"after": null`,
    `"id": "okafor"`,
    `"terms": []`,
    `"teams": []`,
    `"agreements": [{"id": "okafor"}, {"id": "okafor"}]`,
  )

  // The member is repeated at the end of the term, of its agreement or of the league.
  wait_start = input.find_bytes(`"after":`) else panic("the league has a wait")
  end = each(wait_start + `"after":`.size + wait.size, input.size - "}]}".size, input.size - 1)
  expect input[end] == '}'
  with_tool(() => {
    result = run_command("", input: "{input[..end]}, {member}, {member}{input[end..]}")
    expect result.exit_code == 1 and result.stdout == ""
    expect result.stderr.starts_with(`draft-picks: agreement tanaka: "agreements[1].`)
  })
}
