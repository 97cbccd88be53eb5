# Traded draft pick claims

A library, with a small command, that works out who owns each pick in a sports draft when trades
carry protections, swap rights and debts that roll into later years. Give it the draft orders and
the dated agreements. It lists each pick's owner, the chain of agreements behind it, and what became
of every obligation.

## The command

    stet build
    tmp/main examples/league.json

With no file, it reads standard input. Here's part of [the report](examples/report.txt) on
[that league](examples/league.json), in which ATL promised its 2028 first-round pick twice:

    2028 round 1
      #1  DEN  own pick
      #2  CHI  ATL -> BOS (okafor) -> CHI (tanaka)
    ...
    Agreements, most senior first
      okafor (2025-02-06), ATL to BOS: delivered
        ATL's 2027 round 1, top 2 protected: stayed home at #1
        ATL's 2028 round 1, top 1 protected: conveyed #2
    ...
      lindqvist (2026-02-05), ATL to DEN: converted
        ATL's 2028 round 1: ATL didn't hold its own pick
        replacement 1: delivered
          ATL's 2028 round 2: conveyed #2
        replacement 2: carried forward
          ATL's 2029 round 2: due next

It exits with 1 for a mistake in the league, 2 for a wrong option or a file that can't be read, and
3 if the report can't be written, or 141 if that's because its pipe was closed.

## Describing a league

```json
{
  "teams": ["ATL", "BOS"],
  "drafts": [{"year": 2027, "rounds": [["ATL", "BOS"], ["ATL", "BOS"]]}],
  "agreements": [
    {
      "id": "okafor", "date": "2025-02-06", "from": "ATL", "to": "BOS",
      "terms": [
        {"year": 2027, "round": 1, "protected_top": 1},
        {"year": 2028, "round": 1, "protected_top": 1}
      ],
      "converts_to": [{"year": 2028, "round": 2}, {"year": 2029, "round": 2}]
    }
  ]
}
```

Each round of a draft lists the teams that earned its picks, in order, before any trades. It has to
list exactly the teams that haven't forfeited it, so a draft with a short round needs a field such
as `"forfeits": [{"team": "BOS", "round": 1}]`. A forfeit with no `round` covers every round of that
draft. A forfeited pick takes no place in its round, and a claim on it goes unpaid.

A team earns at most one pick in a round, so a round with compensatory picks is refused.

A draft may have a `"date"`, the last day on which its picks can be traded, which needn't fall in
the draft's own year. An agreement that's dated after that day is refused if any of its terms or
replacements is for that draft. So is one from a later calendar year than the draft's `year`.
**An undated draft has only that check by year,** so a trade from December can still take a pick
that was used in June.

An agreement owes one pick or one swap, so a trade of several picks is several agreements with the
same date. Agreements take their turns by date, and a debt keeps its seniority when it rolls over or
converts. Its `terms` are tried in order until one pays:

| A term's field | Meaning |
|-|-|
| `year`, `round` | Where the pick is. The other fields are optional. |
| `protected_top` | The pick stays home if it's among this many at the top **of its round**. |
| `pick_of` | Whose pick is promised, if `from` is passing on one that it got by trade. |
| `swap_for` | Makes the term a swap right, and names the team whose pick `to` gives back, usually `to` itself. The swap happens only if it gets `to` an earlier pick. |
| `pick_among`, `swap_among` | A group and a rank, in place of `pick_of` or `swap_for`. |
| `after` | An agreement that has to have been delivered some years before. |

After a swap, "ATL's pick" means the one that came back for it, and a protection goes by where that
one lands. A team can also pass a pick on under any name in the term that brought it. **A team with
several picks that answer to one name gives the one in that pick's place first, whatever it bought
them as.** [NOTES.md](NOTES.md) has the finer points.

`"pick_among": {"teams": ["ATL", "BOS", "CHI"], "best": 2}` promises the second best of those teams'
picks. `best` counts from the earliest pick, and `worst`, given instead, from the latest. **Only the
picks that the giving team holds at the term's turn are ranked,** along with any that it has already
conveyed outright under the same group. So the best, second best and worst can go to three teams. If
there are too few picks, or the one at the rank is gone, the term goes unpaid. **A group's only pick
is both its best and its worst, and goes to the senior claim.** A protection goes by the chosen
pick, which moves under all of the group's names that find it, in whatever order they're listed.

Once a team gets a pick under a group and rank, or conveys one outright, those words mean that very
pick for it, or the one that comes back if it swaps that away. So it can pass the pick on in the
same words, and they go unpaid while it doesn't hold it. The report reads:

    the best of ATL/BOS in 2027 round 1 in a swap for the worst of CHI/DEN, top 1 protected: took #2 for #5
    the worst of ATL/BOS in 2028 round 1: ATL didn't hold the worst of ATL/BOS

With `"after": {"agreement": "okafor", "years": 2}`, a term or a replacement can pay only if okafor
was delivered in a draft at least 2 years before its own. `years` is from 1 to 10. A swap that was
used is a delivery, and an agreement that converted wasn't delivered, even if its replacements were.
The wait is checked before anything else, and if it isn't met, the term goes unpaid. **The agreement
that it names has to be senior:** dated earlier, or of the same date and listed first. Otherwise the
league is refused, since a later agreement never changes what an earlier one gets. The report reads:

    ATL's 2029 round 1, top 2 protected, 2 years after okafor: okafor wasn't delivered by 2027
    ATL's 2030 round 1, 2 years after okafor: conveyed #3

Every obligation ends up in one of four states:

| State | Meaning |
|-|-|
| delivered | A term paid. |
| converted | No term paid, so all of `converts_to` is owed instead. Each replacement has its own state. |
| expired | No term paid, and there's no `converts_to`. |
| carried forward | Its next term is after the last draft that was given. |

If an agreement is itself carried forward, the report follows its terms with a line for each
replacement. In the library's answer, those are only in the agreement's `converts_to`.

    ATL's 2028 round 1, top 2 protected: due next
    ATL's 2029 round 2: due if it converts

Nothing is saved between runs. When the next order is known, add it to `drafts` and run again. Keep
the earlier drafts, since a term that's already due is refused if its round isn't there.

## The library

Add it to your Stet project with `stet add THIS_FOLDER league/draft_picks`, and call `resolve`. It
does no input or output, and fails with an `Invalid` that names any mistake in the league.
[draft_picks.stet](draft_picks.stet) lists the types that it takes and returns. A term's group
and rank are written `pick_among: Frozen.of(RankedPick { teams: ["ATL", "BOS"], best: 1 })`, and its
wait `after: Frozen.of(Wait { agreement: "okafor", years: 2 })`.

```stet
import time
import league/draft_picks { Agreement, Draft, League, Term, resolve }

fn main() {
  swap_right = Agreement {
    id: "reyes",
    date: time.Date { year: 2025, month: 7, day: 1 },
    from: "ATL",
    to: "BOS",
    terms: [Term { year: 2027, round: 1, swap_for: "BOS" }],
  }

  draft = Draft { year: 2027, rounds: [["ATL", "BOS"]] }
  resolved = resolve(League { teams: ["ATL", "BOS"], drafts: [draft], agreements: [swap_right] })
  for _, round in resolved.board.rounds {
    for pick in round.picks { Console.print("{pick.owner} has {pick.origin}'s pick") }
  }

  Console.print(resolved.settlements[0].original.status.name)  // delivered
}
```

## What's proved, and what's tested

It's proved that `resolve` always finishes without a panic, and that it refuses a league exactly
when that breaks a rule of `League.is_valid`, in src/league.stet. These are proved of every answer:

- **Picks.** It has exactly the drafts' rounds, each with the picks of its order. Each pick has one
  owner, and a chain that leads there with no gap from the team that earned it.
- **No team is left out.** In each round, every team either earned a pick or forfeited it, and never
  both.
- **Seniority.** Every agreement is settled once, by date, and those of one date as they're listed.
  Each term is decided on just what the terms before it left.
- **Later agreements change nothing.** If two accepted leagues differ only by agreements that are
  junior to all the rest, the rest are settled exactly alike in both.
- **Protections and swaps.** A term pays unless its wait isn't met, the pick is protected, a team
  has no pick to give under the name that's used, or the swap is no better. If it doesn't pay, it
  gives the true reason. A swap gives its holder the earlier pick and the other team the later one.
- **Names.** When a team promises "ATL's pick", it gives the one that has taken that pick's place
  through swaps. Failing that, it gives the one that ATL earned, or else the earliest that was last
  traded as ATL's. Once it has conveyed "ATL's pick", only the first of these counts until it's paid
  that pick again. So a team can own the pick that ATL earned, and be told that it didn't hold it.
- **Waits.** A term with `after` never pays sooner than that many years after the agreement that it
  names was delivered. When a term is tried, it's held back for its wait exactly if the settlements
  show no such delivery, and the reason has the right agreement and year. A term with no `after` is
  never held back for a wait.
- **Ranks.** A rank counts through the picks that the team holds under the group's names or that
  any of its ranks has come to mean, and those that it has conveyed outright under the group. The
  term moves the pick at that rank or nothing, and never falls to the next. But once a team has got
  a pick under a group and rank, or conveyed one outright, nothing is counted: those words mean the
  pick that the latest such payment moved, or what the team has swapped it for.
- **A rank stays on its pick, whatever trades come between.** A team that got a pick under a group
  and rank gives no other in those words, except what it swapped that for, until another payment
  fixes them anew. Once it conveys a pick under them, they pay nothing more until it gets that pick
  back, or another under them.
- **A group can be listed in any order.** At any one turn, a side gives the same pick, under the
  same names, however its group is listed.
- **A team that's paid has a pick to pass on.** Right after a team is paid a pick, or gets one back
  in a swap, it has a pick to give under each name that the term used. If it got the pick under a
  group and rank, it has that very pick to give under those.
- **A promise that's repeated straight away pays once.** Right after a team conveys a pick, it has
  no other to give under any name that the term used, or under that group and rank.
- **Chains match payments.** A pick's chain has exactly the reported payments of that pick and the
  other halves of their swaps, in order. So nothing moves unreported, and no payment is undone.
- **No pick is taken without a promise.** Every move is between the teams of the agreement that it
  names, which has a term for that round that doesn't protect that position.
- **No trade comes too late.** No agreement has a term or a replacement for a draft whose date had
  passed. For a draft with no date, only the year is checked.
- **No debt is lost or paid twice.** An obligation's terms are tried in order, at most one pays, and
  it converts or expires only when all have failed. Every replacement is accounted for too. A debt
  that's carried forward keeps all its untried terms, and they're all after the last draft.

The proofs begin at the `League` that `resolve` is given, and stop at the `Resolution` that it
returns. They say nothing of time or memory. src/ledger.stet has the rules that each term is held
to, written apart from the code. Where SPEC.md is silent, those follow [NOTES.md](NOTES.md).

These are only tested:

- That a later draft changes no earlier one, and no debt but those that were carried forward, and
  that drafts may be listed in any order. Generated leagues check these, and compare the library
  with a separate model that holds one draft at a time.
- That a team which has conveyed "ATL's pick" doesn't pay under that name again until it's paid
  under that name, or gets the pick that has taken its place. With ranked terms, that's left to the
  comparison with the model.
- That listing a whole league's groups in other orders changes no owner, chain or status.
- Which mistake a refusal names.
- The command: reading the JSON, the text and order of the report, and the exit codes.
- That another project can add the library, run the example above, and give forfeits, dates, ranks
  and waits.
- Speed. The largest test has 100 seven-round drafts of 32 teams and 100,000 agreements, and
  takes under a second and 290 MB. With a ranked term in every agreement, it takes about two seconds
  and 400 MB, and no more with waits in most terms too. A ranked side costs its group's size times
  its round's. A swap costs the same however many ranks mean its picks.

These are checked at run time:

- That a name is printable and not blank, that a round is at least 1, and that a protection isn't
  negative, as each value is read or made.
- Indexes and arithmetic outside `resolve`, where they aren't proved.
