# Traded draft pick claims

This program works out who owns each pick in a sports draft, when teams have traded picks with
protections, swap rights and debts that roll into later years. You give it the draft orders and the
dated agreements. It lists each pick's owner, the chain of agreements behind it, and what became of
every debt. It's a Stet library, with a small command that drives it.

## A first league

In this league, ATL owes BOS its first-round pick, unless that's the top pick. If the pick stays
home in both 2027 and 2028, ATL owes a second-round pick instead. CHI has the right to swap its 2027
pick for BOS's. Only the order of 2027 is known so far.

Build the command with `stet build`, and then run this in the project's folder:

```sh
tmp/main <<'END'
{
  "teams": ["ATL", "BOS", "CHI"],
  "drafts": [{"year": 2027, "rounds": [["ATL", "BOS", "CHI"]]}],
  "agreements": [
    {
      "id": "okafor", "date": "2025-02-06", "from": "ATL", "to": "BOS",
      "terms": [
        {"year": 2027, "round": 1, "protected_top": 1},
        {"year": 2028, "round": 1, "protected_top": 1}
      ],
      "converts_to": [{"year": 2029, "round": 2}]
    },
    {
      "id": "reyes", "date": "2025-07-01", "from": "BOS", "to": "CHI",
      "terms": [{"year": 2027, "round": 1, "swap_for": "CHI"}]
    }
  ]
}
END
```

It prints this report:

```text
2027 round 1
  #1  ATL  own pick
  #2  CHI  BOS -> CHI (reyes, swap for #3)
  #3  BOS  CHI -> BOS (reyes, swap for #2)

Agreements, most senior first
  okafor (2025-02-06), ATL to BOS: carried forward
    ATL's 2027 round 1, top 1 protected: stayed home at #1
    ATL's 2028 round 1, top 1 protected: due next
    ATL's 2029 round 2: due if it converts
  reyes (2025-07-01), BOS to CHI: delivered
    BOS's 2027 round 1 in a swap for CHI's: took #2 for #3
```

The command also takes a file, as in `tmp/main examples/league.json`. That's
[a longer league](examples/league.json), in which ATL promises one pick twice, and
[its report](examples/report.txt) is beside it.

The command exits with 1 for a mistake in the league, and with 2 for a wrong option or a file that
can't be read. If the report can't be written, it exits with 3, or with 141 if that's because its
pipe was closed.

Nothing is saved between runs. When the next order is known, add it to `drafts` and run again. Keep
the earlier drafts, since a term that's already due is refused if its round isn't there.

## Describing a league

### Drafts

Each round of a draft lists the teams that earned its picks, in order, before any trades. It has to
list exactly the teams that haven't forfeited it, so a draft with a short round needs a field such
as `"forfeits": [{"team": "BOS", "round": 1}]`. A forfeit with no `round` covers every round of that
draft. A forfeited pick takes no place in its round, and a claim on it goes unpaid.

A team earns at most one pick in a round, so a round with compensatory picks is refused.

A draft may have a `"date"`, the last day on which its picks can be traded, which needn't fall in
the draft's own year. An agreement that's dated after that day is refused if any of its terms or
replacements is for that draft. So is one from a later calendar year than the draft's `year`.
**An undated draft has only that check by year,** so a trade from December can still take a pick
that was used in June.

### Agreements

An agreement owes one pick or one swap, so a trade of several picks is several agreements with the
same date. Agreements take their turns by seniority: the earliest date goes first, and those of one
date go as they're listed. A debt keeps its seniority when it rolls over or converts. An agreement's
`terms` are tried in order until one pays.

| A term's field | Meaning |
|-|-|
| `year`, `round` | These say where the pick is. The other fields are optional. |
| `protected_top` | The pick stays home if it's among this many at the top **of its round**. |
| `pick_of` | This says whose pick is promised, if `from` is passing on one that it got by trade. |
| `swap_for` | This makes the term a swap right, and names the team whose pick `to` gives back, usually `to` itself. The swap happens only if it gets `to` an earlier pick. |
| `pick_among`, `swap_among` | These give a group and a rank, in place of `pick_of` or `swap_for`. |
| `after` | This names an agreement that has to have been delivered some years before. |

Every debt ends up in one of four states.

| State | Meaning |
|-|-|
| delivered | A term paid. |
| converted | No term paid, so all of `converts_to` is owed instead. Each replacement has its own state. |
| expired | No term paid, and there's no `converts_to`. |
| carried forward | Its next term is after the last draft that was given. |

If an agreement is itself carried forward, the report follows its terms with a line for each
replacement, as it does for okafor above. In the library's answer, those are only in the agreement's
`converts_to`.

### Names

A term names a pick by its team, as in "ATL's pick". When a team promises that pick, or gives it
back in a swap, it gives the first of these that it holds:

1. The pick that stands in its place. That's ATL's own until a swap, in which the two picks take
   each other's place. So after a swap, "ATL's pick" means the one that came back for it, and a
   protection goes by where that one lands.
2. The pick that ATL earned.
3. The earliest in the round that was last traded as ATL's. After a swap, that goes for both picks
   under all of the term's names. So a team can pass a pick on under any name in the term that
   brought it.

**A team with several picks that answer to one name goes by this order, whatever it bought them
as.** Once it has conveyed "ATL's pick", only the first of the three counts, until it gets a pick
under that name again, outright or in a swap. So a team can own the pick that ATL earned, and be
told that it didn't hold it.

### Ranks

`"pick_among": {"teams": ["ATL", "BOS", "CHI"], "best": 2}` promises the second best of those teams'
picks. `best` counts from the earliest pick, and `worst`, given instead, from the latest. The same
teams in any order are the same group.

**Only the picks that the giving team holds at the term's turn are ranked,** along with any that it
has already conveyed outright under the same group. So the best, second best and worst can go to
three teams. A pick that the team holds is one of the group's if one of the group's names finds it,
or if one of the group's ranks is fixed on it, as below. Each pick counts once.

If there are too few picks, or the one at the rank is gone or protected, the term goes unpaid, and
never falls to the next pick. **A group's only pick is both its best and its worst, and goes to the
senior claim.** The chosen pick moves under all of the group's names that find it.

Once a team gets a pick under a group and rank, or conveys one outright under them, those words are
fixed for that team in that round, and nothing is ranked. They mean the very pick that the latest
such payment moved, or the one that comes back if the team swaps that away. So it can pass the pick
on in the same words, and they go unpaid while it doesn't hold it. The report reads:

    the best of ATL/BOS in 2027 round 1 in a swap for the worst of CHI/DEN, top 1 protected: took #2 for #5
    the worst of ATL/BOS in 2028 round 1: ATL didn't hold the worst of ATL/BOS

### Waits

With `"after": {"agreement": "okafor", "years": 2}`, a term or a replacement can pay only if okafor
was delivered in a draft at least 2 years before its own. `years` is from 1 to 10. A swap that was
used is a delivery, and an agreement that converted wasn't delivered, even if its replacements were.
The wait is checked before anything else, and if it isn't met, the term goes unpaid. **The agreement
that it names has to be senior.** Otherwise the league is refused, since a later agreement never
changes what an earlier one gets. The report reads:

    ATL's 2029 round 1, top 2 protected, 2 years after okafor: okafor wasn't delivered by 2027
    ATL's 2030 round 1, 2 years after okafor: conveyed #3

[NOTES.md](NOTES.md) has the finer points of all these rules.

## The library

Add it to your Stet project with `stet add THIS_FOLDER league/draft_picks`, and call `resolve`. It
does no input or output, and fails with an `Invalid` that names any mistake in the league.
[draft_picks.stet](draft_picks.stet) lists the types that it takes and returns. A term's group
and rank are written `pick_among: Frozen.of(RankedPick { teams: ["ATL", "BOS"], best: 1 })`, and its
wait `after: Frozen.of(Wait { agreement: "okafor", years: 2 })`.

```stet
import time
import league/draft_picks { Agreement, Draft, League, Term, resolve }

fn main() {
  swap_right = Agreement {
    id: "reyes",
    date: time.Date { year: 2025, month: 7, day: 1 },
    from: "ATL",
    to: "BOS",
    terms: [Term { year: 2027, round: 1, swap_for: "BOS" }],
  }

  draft = Draft { year: 2027, rounds: [["ATL", "BOS"]] }
  resolved = resolve(League { teams: ["ATL", "BOS"], drafts: [draft], agreements: [swap_right] })
  for _, round in resolved.board.rounds {
    for pick in round.picks { Console.print("{pick.owner} has {pick.origin}'s pick") }
  }

  Console.print(resolved.settlements[0].original.status.name)  // delivered
}
```

## What's proved, and what's tested

It's proved that `resolve` always finishes without a panic, and that it refuses a league exactly
when that breaks a rule of `League.is_valid`, in src/specs/validity.stet. The following are proved
of every answer.

- **Picks.** It has exactly the drafts' rounds, each with the picks of its order. Each pick has one
  owner, and a chain that leads there with no gap from the team that earned it.
- **No team is left out.** In each round, every team either earned a pick or forfeited it, and never
  both.
- **Seniority.** Every agreement is settled once, in order of seniority. Each term is decided on
  just what the terms before it left.
- **Later agreements change nothing.** If two accepted leagues differ only by agreements that are
  junior to all the rest, the rest are settled exactly alike in both.
- **Protections and swaps.** A term pays unless its wait isn't met, the pick is protected, a team
  has no pick to give for its side, or the swap is no better. If it doesn't pay, it gives the true
  reason. A swap gives its holder the earlier pick and the other team the later one.
- **Names and ranks.** Each side of a term means exactly the pick that the sections on
  [names](#names) and [ranks](#ranks) call for, and no other pick moves. At any one turn, a ranked
  side gives the same pick, under the same names, however its group is listed.
- **A team that's paid can pass the pick on.** Right after it's paid a pick, or gets one back in a
  swap, it has a pick to give under each name that the term used, and that very pick under the group
  and rank that it came by. Whatever trades come between, it gives no other under that group and
  rank, except what it swapped the pick for, until another payment fixes them anew.
- **A repeated promise pays once.** Right after a team conveys a pick, it has no other to give under
  any name that the term used. Whatever trades come between, the term's group and rank pay nothing
  more until the team gets that pick back, or another under them.
- **Waits.** A term with `after` never pays sooner than that many years after the agreement that it
  names was delivered. When a term is tried, it's held back for its wait exactly if the settlements
  show no such delivery, and the reason has the right agreement and year. A term with no `after` is
  never held back for a wait.
- **Chains match payments.** A pick's chain has exactly the reported payments of that pick and the
  other halves of their swaps, in order. So nothing moves unreported, and no payment is undone.
- **No pick is taken without a promise.** Every move is between the teams of the agreement that it
  names, which has a term for that round that doesn't protect that position.
- **No trade comes too late.** No agreement has a term or a replacement for a draft whose date had
  passed. For a draft with no date, only the year is checked.
- **No debt is lost or paid twice.** An obligation's terms are tried in order, at most one pays, and
  it converts or expires only when all have failed. Every replacement is accounted for too. A debt
  that's carried forward keeps all its untried terms, and they're all after the last draft.

The proofs begin at the `League` that `resolve` is given, and stop at the `Resolution` that it
returns. They say nothing of time or memory. src/ledger.stet has the rules that each term is held
to, written apart from the code. Where SPEC.md is silent, those follow this page and
[NOTES.md](NOTES.md). src/specs/ states the other rules, with a file for each subject, and
src/proofs/ has their lemmas.

The rest is only tested.

- Generated leagues check that a later draft changes no earlier one, and no debt but those that were
  carried forward. They check that drafts may be listed in any order, and that listing a whole
  league's groups in other orders changes no owner, chain or status. They also compare the library
  with a separate model that holds one draft at a time.
- Generated leagues also check that a team which has conveyed "ATL's pick" doesn't pay under that
  name again, after other trades, until it's paid under that name or gets the pick that has taken
  its place. With ranked terms, that's left to the comparison with the model.
- Tests check which mistake a refusal names, and all that the command does: reading the JSON, the
  text and order of the report, and the exit codes.
- Scripts run both examples on this page. They also check that another project can add the library,
  and give it forfeits, dates, ranks and waits.
- A script runs the largest leagues, which have 100 seven-round drafts of 32 teams and 100,000
  agreements. The plain one takes under a second and 290 MB. With a ranked term in every agreement,
  it takes about two seconds and 400 MB, and no more with waits in most terms too. A ranked side
  costs its group's size times its round's. A swap costs the same however many ranks mean its picks.

A few things are checked at run time. As each value is read or made, a name has to be printable and
not blank, a round has to be at least 1, and a protection can't be negative. Indexes and arithmetic
outside `resolve` are checked too, where they aren't proved.

To run all the proofs and tests, use `stet prove --thorough` and `stet test --thorough --scripts`.
