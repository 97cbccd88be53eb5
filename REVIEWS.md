# Reviews

## 2027-01-08, at d2cba9e

Two bugs, both where a rank meets an earlier swap. None in waits, the JSON or the report.

### What was tried
- 40,000 random leagues with swaps, ranks, waits, forfeits, conversions, tied dates and shuffled
  drafts. Each report matched a separate model of NOTES.md's rules, byte for byte.
- About 100 odd inputs: numbers and dates at their edges, misshapen `after`s, repeated and
  misspelled keys, odd names, deep nesting, and files that were cut short, doubled or linked.
- Size: one pick traded 100,000 times, a chain of 100,000 waits, 100,000 terms in one agreement, a
  group of 360 and a league of 20,000 teams. Each took under a second.
- A caller in another project, and the gaps that README.md and NOTES.md name.

### Bug 1: a team that passes on "the best" hands over the worst
After a swap, CHI buys the best and the worst of the two picks, and sells each in the same words.

```json
{"teams": ["ATL", "BOS", "CHI", "DEN", "MIA"],
 "drafts": [{"year": 2027, "rounds": [["ATL", "BOS", "CHI", "DEN", "MIA"]]}],
 "agreements": [
  {"id": "swap", "date": "2025-01-01", "from": "ATL", "to": "BOS", "terms": [
    {"year": 2027, "round": 1, "swap_for": "BOS"}]},
  {"id": "buy-best", "date": "2025-02-01", "from": "BOS", "to": "CHI", "terms": [
    {"year": 2027, "round": 1, "pick_among": {"teams": ["ATL", "BOS"], "best": 1}}]},
  {"id": "buy-worst", "date": "2025-03-01", "from": "ATL", "to": "CHI", "terms": [
    {"year": 2027, "round": 1, "pick_among": {"teams": ["ATL", "BOS"], "worst": 1}}]},
  {"id": "sell-best", "date": "2025-04-01", "from": "CHI", "to": "DEN", "terms": [
    {"year": 2027, "round": 1, "pick_among": {"teams": ["ATL", "BOS"], "best": 1}}]},
  {"id": "sell-worst", "date": "2025-05-01", "from": "CHI", "to": "MIA", "terms": [
    {"year": 2027, "round": 1, "pick_among": {"teams": ["ATL", "BOS"], "worst": 1}}]}]}
```

**Right answer:** DEN gets #1 and MIA gets #2. CHI was paid #1 as the best and #2 as the worst, and
holds both. README.md says that "a team that gets a pick under a group and rank can pass it on in
the same words", and rule 13 that a ranked side moves the pick that its rank means, or nothing.

**What it did:** DEN gets #2, MIA gets nothing, and CHI keeps #1, with exit code 0. The library
gives the same owners.

    sell-best (2025-04-01), CHI to DEN: delivered
      the best of ATL/BOS in 2027 round 1: conveyed #2
    sell-worst (2025-05-01), CHI to MIA: expired
      the worst of ATL/BOS in 2027 round 1: CHI didn't hold the worst of ATL/BOS

The owners also change with the order in which a purchase lists the group, though that's meant to be
the same group:

| buy-best lists | buy-worst lists | DEN's "best" | MIA's "worst" |
|-|-|-|-|
| ATL, BOS | ATL, BOS | #2 | nothing |
| ATL, BOS | BOS, ATL | #2 | #1 |
| BOS, ATL | ATL, BOS | #1 | #2 |
| BOS, ATL | BOS, ATL | #1 | nothing |

These answers follow the letter of NOTES.md's finer rules, so one of those has to change too.

### Bug 2: "the best", promised twice, pays twice
Take that league, date sell-best 2025-02-15 so that it comes before buy-worst, and add:

```json
{"id": "again", "date": "2025-04-01", "from": "CHI", "to": "BOS", "terms": [
  {"year": 2027, "round": 1, "pick_among": {"teams": ["ATL", "BOS"], "best": 1}}]}
```

**Right answer:** DEN gets #1, `again` expires, and MIA gets #2. Rule 14 says that a group and rank
that's promised outright twice pays once. CHI bought the best once, and never gets #1 back.

**What it did:** sell-best conveys #1 and `again` conveys #2, both as "the best of ATL/BOS". MIA is
told that CHI didn't hold the worst. If ATL buys BOS's pick in place of the swap, and sells both to
CHI, the answer is right.

### For the owner to decide
Each of these was tried, and looks deliberate or is left open, but could hurt a user.

1. **A team that buys two picks as "ATL's" can sell only one as that.** After ATL and BOS swap, CHI
   buys "ATL's pick" from each, and promises it twice. It gives #2 and keeps #1, and the second
   buyer is told "CHI didn't hold ATL's pick", beside a chain which shows that it does.
2. **A second promise of a team's own pick can take another pick.** ATL sells its #1 to BOS, which
   loses it in a swap for CHI's #3. ATL buys #3 as "CHI's pick", and a second promise of ATL's own
   takes it, since it stands in that pick's place.
3. **"The best" may not be the best that a team holds.** BOS has its own #1, and buys ATL's #3 as
   the best of ATL/BOS. Its own promise of the best of ATL/BOS then gives #3.
4. **A debt that can never be paid reads "due next".** That's so of a term which waits for an
   agreement that has already converted, and of a future term with `"round": 99`. A term with
   `"year": 20027` is accepted, and reads the same.
5. **The order of one day's agreements can void a trade, with no warning.** If BOS's sale of ATL's
   pick is listed before its purchase on the same date, the sale expires.
6. **A wait for a junior agreement refuses the league,** even if the two have one date. This is the
   open question in NOTES.md.
7. **An undated draft lets a December trade take June's pick.**
8. **A postponed draft refuses a trade that's in time.** With the 2027 draft dated 2028-02-01, an
   agreement of 2028-01-05 is refused as "dated after the 2027 draft".
