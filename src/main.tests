// These tests run the real main on a simulated machine.
import server/scenarios { CommandResult, run_command, start_command }

const example: Str = embed "../examples/league.json"
const example_report: Str = embed "../examples/report.txt"

fn with_tool(scene: fn()) {
  scenarios.run(main, autostart: false, files: [("league.json", example)], scene)
}

// Runs the example with one piece of its text replaced, and returns the message that refuses it.
fn refusal(right: Str, wrong: Str) -> Text {
  result = run_command("", input: example.replace(right, wrong))
  expect result.exit_code == 1 and result.stdout == ""
  result.stderr.trim_prefix("draft-picks: ").trim_end()
}

test "the example, from a file or from standard input" with scenarios {
  with_tool(() => {
    expect run_command("league.json") == CommandResult { stdout: example_report }
    expect run_command("", input: example) == CommandResult { stdout: example_report }
    expect run_command("-", input: example) == CommandResult { stdout: example_report }
  })
}

test "a mistake in the league is named, and nothing is reported" with scenarios {
  with_tool(() => {
    expect refusal(`"to": "DEN"`, `"to": "DNE"`)
      == "agreement lindqvist: DNE isn't one of the teams"
  })
}

test "JSON that doesn't describe a league is refused, with the place" with scenarios {
  with_tool(() => {
    expect refusal("protected_top", "protect_top").ends_with("Did you mean protected_top?")
    expect refusal(`top": 2`, `top": -2`).starts_with(`"agreements[0].terms[0].protected_top"`)
    expect refusal("02-06", "02-30") == `"agreements[0].date": must be a date, such as 2026-01-02`
    expect refusal(`"round": 2`, `"round": 0`)
      == `"agreements[2].converts_to[0].round": must be at least 1`
    expect refusal("okafor", `a\nb`)
      == `"agreements[0].id": can't be blank or hold control characters`
    expect refusal(`"reyes",`, `"reyes"`).contains("syntax error at line 16")
  })
}

test "a missing file, a wrong option and help" with scenarios {
  with_tool(() => {
    expect run_command("x")
      == CommandResult { exit_code: 2, stderr: "draft-picks: \"x\": no such file or folder\n" }
    expect run_command("--nonsense").exit_code == 2
    expect run_command("--help").stdout.contains("usage")
  })
}

test "a reader that goes away ends the tool with 141" with scenarios {
  with_tool(() => {
    process = start_command("league.json")
    process.close_output()
    expect process.wait_for_exit(1m) == 141
  })
}

// CHI owes DEN its pick, top 2 protected. `draft` has the fields of the 2027 draft.
fn league_with(draft: Str) -> Text {
  `{"teams": ["ATL", "BOS", "CHI", "DEN"], "drafts": [{"year": 2027, `
    + draft
    + `}], `
    + `"agreements": [{"id": "owed", "date": "2025-01-03", "from": "CHI", "to": "DEN", `
    + `"terms": [{"year": 2027, "round": 1, "protected_top": 2}]}]}`
}

fn refused(message: Str) -> CommandResult {
  CommandResult { exit_code: 1, stderr: "draft-picks: {message}\n" }
}

test "a team that's left out of a round doesn't move a pick into its protection" with scenarios {
  with_tool(() => {
    expect run_command("", input: league_with(`"rounds": [["ATL", "CHI", "DEN"]]`))
      == refused("draft 2027: round 1 leaves out BOS, which hasn't forfeited it")
  })
}

test "a forfeit that can't be right is refused" with scenarios {
  with_tool(() => {
    rounds = `"rounds": [["ATL", "CHI", "DEN"], ["ATL", "BOS", "CHI", "DEN"]]`
    expect run_command("", input: league_with(rounds + `, "forfeits": [{"team": "BOS"}]`))
      == refused("draft 2027: round 2 lists BOS, which has forfeited it")
    expect run_command(
      "",
      input: league_with(rounds + `, "forfeits": [{"team": "BOS", "round": 0}]`),
    ) == refused(`"drafts[0].forfeits[0].round": must be at least 1`)
  })
}

test "a forfeited pick isn't listed, and a claim on it goes unpaid" with scenarios {
  input = `{"teams": ["ATL", "BOS", "CHI", "DEN", "LAC"], "drafts": [{"year": 2027, `
    + `"rounds": [["ATL", "CHI", "DEN"], ["ATL", "BOS", "CHI", "DEN"]], `
    + `"forfeits": [{"team": "BOS", "round": 1}, {"team": "LAC"}, `
    + `{"team": "LAC", "round": 2}, {"team": "ATL", "round": 3}]}], `
    + `"agreements": [{"id": "owed", "date": "2025-01-03", "from": "CHI", "to": "DEN", `
    + `"terms": [{"year": 2027, "round": 1, "protected_top": 2}]}, `
    + `{"id": "lost", "date": "2025-02-01", "from": "BOS", "to": "ATL", `
    + `"terms": [{"year": 2027, "round": 1}], "converts_to": [{"year": 2027, "round": 2}]}]}`
  stdout = """
    2027 round 1
      #1  ATL  own pick
      #2  CHI  own pick
      #3  DEN  own pick

    2027 round 2
      #1  ATL  own pick
      #2  ATL  BOS -> ATL (lost)
      #3  CHI  own pick
      #4  DEN  own pick

    Agreements, most senior first
      owed (2025-01-03), CHI to DEN: expired
        CHI's 2027 round 1, top 2 protected: stayed home at #2
      lost (2025-02-01), BOS to ATL: converted
        BOS's 2027 round 1: BOS didn't hold its own pick
        replacement 1: delivered
          BOS's 2027 round 2: conveyed #2

    """
  with_tool(() => {
    expect run_command("", input: input) == CommandResult { stdout }
  })
}

// A league whose 2027 draft is dated June 24. `agreements` has the items of that list.
fn dated_league(agreements: Str) -> Text {
  `{"teams": ["ATL", "BOS", "CHI", "DEN"], "drafts": [{"year": 2027, "date": "2027-06-24", `
    + `"rounds": [["ATL", "BOS", "CHI", "DEN"]]}], "agreements": [`
    + agreements
    + "]}"
}

test "a trade in December can't take a pick that was used in June" with scenarios {
  late = `{"id": "late", "date": "2027-12-15", "from": "ATL", "to": "DEN", `
    + `"terms": [{"year": 2027, "round": 1}]}`
  with_tool(() => {
    expect run_command("", input: dated_league(late))
      == refused("agreement late: it's dated after the 2027 draft")
  })
}

test "a trade can be made on draft night, or later for the next draft" with scenarios {
  agreements = `{"id": "draft-night", "date": "2027-06-24", "from": "ATL", "to": "DEN", `
    + `"terms": [{"year": 2027, "round": 1}]}, `
    + `{"id": "december", "date": "2027-12-15", "from": "BOS", "to": "CHI", `
    + `"terms": [{"year": 2028, "round": 1}]}`
  stdout = """
    2027 round 1
      #1  DEN  ATL -> DEN (draft-night)
      #2  BOS  own pick
      #3  CHI  own pick
      #4  DEN  own pick

    Agreements, most senior first
      draft-night (2027-06-24), ATL to DEN: delivered
        ATL's 2027 round 1: conveyed #1
      december (2027-12-15), BOS to CHI: carried forward
        BOS's 2028 round 1: due next

    """
  with_tool(() => {
    expect run_command("", input: dated_league(agreements)) == CommandResult { stdout }
  })
}

// A league in which ATL owes DEN a pick or a swap. `fields` has the rest of that agreement.
fn ranked_league(fields: Str) -> Text {
  `{"teams": ["ATL", "BOS", "CHI", "DEN", "MIA"], `
    + `"drafts": [{"year": 2027, "rounds": [["ATL", "BOS", "CHI", "DEN", "MIA"]]}], `
    + `"agreements": [{"id": "t", "date": "2025-01-01", "from": "ATL", "to": "DEN", `
    + fields
    + "}]}"
}

test "a rank past the end of its group is refused, even if it's never reached" with scenarios {
  fields = `"terms": [{"year": 2027, "round": 1}], "converts_to": [{"year": 2028, "round": 1, `
    + `"pick_among": {"teams": ["ATL", "BOS"], "worst": 3}}]`
  with_tool(() => {
    expect run_command("", input: ranked_league(fields))
      == refused("agreement t: a group of 2 has no rank 3")
  })
}

test "a swap right can't both name and rank the pick that's given back" with scenarios {
  fields = `"terms": [{"year": 2027, "round": 1, "swap_for": "DEN", `
    + `"swap_among": {"teams": ["DEN", "MIA"], "worst": 1}}]`
  with_tool(() => {
    expect run_command("", input: ranked_league(fields))
      == refused("agreement t: a pick can't be both named and ranked")
  })
}

test "both sides of a swap can be ranked in JSON" with scenarios {
  fields =
    `"terms": [{"year": 2027, "round": 1, "pick_among": {"teams": ["BOS", "ATL"], "best": 1}, `
      + `"swap_among": {"teams": ["DEN", "MIA"], "worst": 1}}]`
  with_tool(() => {
    expect run_command("", input: ranked_league(fields)).stdout.ends_with(
      "the best of BOS/ATL in 2027 round 1 in a swap for the worst of DEN/MIA: took #1 for #4\n"
    )
  })
}

// A league in which ATL owes BOS a pick, and then owes CHI one. `fields` has the rest of that debt.
fn waiting_league(fields: Str) -> Text {
  `{"teams": ["ATL", "BOS", "CHI"], "drafts": [{"year": 2027, "rounds": [["ATL", "BOS", "CHI"]]}], `
    + `"agreements": [{"id": "okafor", "date": "2025-02-06", "from": "ATL", "to": "BOS", `
    + `"terms": [{"year": 2027, "round": 1, "protected_top": 1}, {"year": 2028, "round": 1}]}, `
    + `{"id": "tanaka", "date": "2026-02-05", "from": "ATL", "to": "CHI", `
    + fields
    + "}]}"
}

fn term_after(wait: Str) -> Text {
  waiting_league(`"terms": [{"year": 2029, "round": 1, "after": ` + wait + "}]")
}

fn replacement_after(wait: Str) -> Text {
  waiting_league(
    `"terms": [{"year": 2029, "round": 1}], "converts_to": [{"year": 2030, "round": 1, "after": `
      + wait
      + "}]"
  )
}

test "a wait can be given in JSON" with scenarios {
  with_tool(() => {
    expect run_command("", input: term_after(`{"agreement": "okafor", "years": 2}`)).stdout
      .ends_with("    ATL's 2029 round 1, 2 years after okafor: due next\n")
  })
}

test "a wait that can't stand is refused, in the name of the agreement that has it" with scenarios {
  with_tool(() => {
    expect run_command("", input: term_after(`{"agreement": "okafer", "years": 2}`))
      == refused("agreement tanaka: it waits for okafer, which isn't one of the agreements")
    expect run_command("", input: replacement_after(`{"agreement": "okafor", "years": 0}`))
      == refused("agreement tanaka: a wait is from 1 to 10 years, not 0")
  })
}

test "a wait that can't be read is refused in that name too, with the place" with scenarios {
  (wait, reason) = each(
    (`{"agreement": "", "years": 2}`, `.agreement": can't be blank or hold control characters`),
    (`{"agreement": "okafor"}`, `.years": is needed`),
    (`{"agreement": "okafor", "years": 1.5}`, `.years": must be a whole number`),
    (`{"agreement": "okafor", "years": 99999999999999999999}`, `.years": is out of range`),
    (`"okafor"`, `": must be an object`),
  )

  with_tool(() => {
    expect run_command("", input: term_after(wait))
      == refused(`agreement tanaka: "agreements[1].terms[0].after` + reason)
    expect run_command("", input: replacement_after(wait))
      == refused(`agreement tanaka: "agreements[1].converts_to[0].after` + reason)
  })
}

test "a wait with a repeated key is refused in that name too" with scenarios {
  wait = `{"agreement": "okafor", "years": 2}`
  with_tool(() => {
    expect run_command("", input: term_after(`{"agreement": "okafor", "years": 2, "years": 3}`))
      == refused(`agreement tanaka: "agreements[1].terms[0].after.years": appears twice`)
    expect run_command("", input: term_after(wait + `, "after": ` + wait))
      == refused(`agreement tanaka: "agreements[1].terms[0].after": appears twice`)
  })
}

test "a refused wait names its own agreement, whatever key is repeated later" with scenarios {
  wait = each(`{"agreement": "okafor"}`, `{"years": 2, "years": 3}`, `{"yeers": 2}`, `"okafor"`)
  input = each(term_after(wait), replacement_after(wait))
  member = each(
    `"year": 2030`,
    `"after": null`,
    `"id": "okafor"`,
    `"terms": []`,
    `"teams": []`,
    `"agreements": [{"id": "okafor"}, {"id": "okafor"}]`,
  )

  // The input ends by closing the term, the agreement and the league.
  end = input.size - each("}]}]}", "}]}", "}").size
  with_tool(() => {
    result = run_command("", input: "{input[..end]}, {member}, {member}{input[end..]}")
    expect result.exit_code == 1 and result.stdout == ""
    expect result.stderr.starts_with(`draft-picks: agreement tanaka: "agreements[1].`)
  })
}
