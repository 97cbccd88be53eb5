// Writes a resolution out for people to read.
import messages
import unicode
import ./agreement { Agreement, RankedPick, Term }
import ./obligation { Obligation, Settlement, Status }
import ./outcome { Outcome }
import ./pick { Move, Pick }
import ./resolution { Resolution }
import ./round { Round }

pub fn report(resolution: Resolution) -> Text {
  var text = ""
  for id, round in resolution.board.rounds {
    text.add("{id.year} round {id.number}\n{pick_table(round)}\n")
  }

  text.add(
    if resolution.settlements.is_empty() {
      "No agreements\n"
    } else {
      "Agreements, most senior first\n"
    }
  )
  for settlement in resolution.settlements { text.add(describe_settlement(settlement)) }

  text
}

fn pick_table(round: Round) -> Text {
  var rows = List<List<Text>>()
  for index, pick in round.picks {
    rows.push(["  #{index + 1}", pick.owner, describe_chain(pick)])
  }

  unicode.format_table(rows, [:right])
}

fn describe_chain(pick: Pick) -> Text {
  if pick.chain.is_empty() {
    "own pick"
  } else {
    pick.origin + pick.chain.map(describe_move).join("")
  }
}

fn describe_move(move: Move) -> Text {
  exchange = if move.swapped_for is some(position) { ", swap for #{position}" } else { "" }
  " -> {move.to} ({move.agreement}{exchange})"
}

fn describe_settlement(settlement: Settlement) -> Text {
  Settlement { agreement, original, replacements } = settlement
  var text = "  {agreement.id} ({agreement.date}), {agreement.from} to {agreement.to}: "
  text.add(describe_obligation(agreement, original, "    "))
  if original.status == :carried_forward {
    for term in agreement.converts_to {
      text.add("    {describe_term(agreement, term)}: due if it converts\n")
    }
  }

  for index, replacement in replacements {
    text.add("    replacement {index + 1}: ")
    text.add(describe_obligation(agreement, replacement, "      "))
  }

  text
}

// Gives the status, and then a line for each term that was tried or is still to come.
fn describe_obligation(agreement: Agreement, obligation: Obligation, indent: Str) -> Text {
  var text = "{describe_status(obligation.status)}\n"
  for attempt in obligation.attempts {
    text.add(
      "{indent}{describe_term(agreement, attempt.term)}: {describe_outcome(attempt.outcome)}\n"
    )
  }

  for index, term in obligation.remaining {
    prospect = if index == 0 { "due next" } else { "due if still unpaid" }
    text.add("{indent}{describe_term(agreement, term)}: {prospect}\n")
  }

  text
}

table describe_status(status: Status) -> Str {
  :delivered       => "delivered"
  :converted       => "converted"
  :expired         => "expired"
  :carried_forward => "carried forward"
}

fn describe_term(agreement: Agreement, term: Term) -> Text {
  var text = match term.promised(agreement.from) {
    :named(team) => "{team}'s {term.year} round {term.round}"
    :ranked(ranked) => "{describe_rank(ranked)} in {term.year} round {term.round}"
  }

  match term.returned() {
    :named(team) => text.add(" in a swap for {team}'s")
    :ranked(ranked) => text.add(" in a swap for {describe_rank(ranked)}")
    none => {}
  }

  if term.protected_top > 0 { text.add(", top {term.protected_top} protected") }
  if term.after is some(wait) {
    text.add(", {wait.years.with_noun("year")} after {wait.agreement}")
  }

  text
}

fn describe_rank(ranked: RankedPick) -> Text {
  rank = ranked.best else ranked.worst else panic("an accepted league gives every rank")
  end = if ranked.best is none { "worst" } else { "best" }
  place = if rank == 1 { end } else { "{ordinal(rank)} {end}" }
  "the {place} of {ranked.teams.join("/")}"
}

fn ordinal(number: Int) -> Text {
  match messages.english_plural_form(number, is_ordinal: true) {
    "one" => "{number}st"
    "two" => "{number}nd"
    "few" => "{number}rd"
    else => "{number}th"
  }
}

fn describe_outcome(outcome: Outcome) -> Text {
  match outcome {
    :conveyed(position) => "conveyed #{position}"
    :swapped(position, offered) => "took #{position} for #{offered}"
    :protected(position) => "stayed home at #{position}"
    :not_better(position, offered) => "unused, as #{position} is worse than #{offered}"
    :not_held(team, pick_of) if team == pick_of => "{team} didn't hold its own pick"
    :not_held(team, pick_of) => "{team} didn't hold {pick_of}'s pick"
    :not_held_among(team, ranked) => "{team} didn't hold {describe_rank(ranked)}"
    :not_delivered(agreement, by_year) => "{agreement} wasn't delivered by {by_year}"
  }
}
