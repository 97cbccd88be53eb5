# Reviews

## 2027-01-08, at d2cba9e

Two bugs, both where a rank meets an earlier swap. None in waits, the JSON or the report.

### What was tried
- 40,000 random leagues with swaps, ranks, waits, forfeits, conversions, tied dates and shuffled
  drafts. Each report matched a separate model of NOTES.md's rules, byte for byte.
- About 100 odd inputs: numbers and dates at their edges, misshapen `after`s, repeated and
  misspelled keys, odd names, deep nesting, and files that were cut short, doubled or linked.
- Size: one pick traded 100,000 times, a chain of 100,000 waits, 100,000 terms in one agreement, a
  group of 360 and a league of 20,000 teams. Each took under a second.
- A caller in another project, and the gaps that README.md and NOTES.md name.

### Bug 1: a team that passes on "the best" hands over the worst
After a swap, CHI buys the best and the worst of the two picks, and sells each in the same words.

```json
{"teams": ["ATL", "BOS", "CHI", "DEN", "MIA"],
 "drafts": [{"year": 2027, "rounds": [["ATL", "BOS", "CHI", "DEN", "MIA"]]}],
 "agreements": [
  {"id": "swap", "date": "2025-01-01", "from": "ATL", "to": "BOS", "terms": [
    {"year": 2027, "round": 1, "swap_for": "BOS"}]},
  {"id": "buy-best", "date": "2025-02-01", "from": "BOS", "to": "CHI", "terms": [
    {"year": 2027, "round": 1, "pick_among": {"teams": ["ATL", "BOS"], "best": 1}}]},
  {"id": "buy-worst", "date": "2025-03-01", "from": "ATL", "to": "CHI", "terms": [
    {"year": 2027, "round": 1, "pick_among": {"teams": ["ATL", "BOS"], "worst": 1}}]},
  {"id": "sell-best", "date": "2025-04-01", "from": "CHI", "to": "DEN", "terms": [
    {"year": 2027, "round": 1, "pick_among": {"teams": ["ATL", "BOS"], "best": 1}}]},
  {"id": "sell-worst", "date": "2025-05-01", "from": "CHI", "to": "MIA", "terms": [
    {"year": 2027, "round": 1, "pick_among": {"teams": ["ATL", "BOS"], "worst": 1}}]}]}
```

**Right answer:** DEN gets #1 and MIA gets #2. CHI was paid #1 as the best and #2 as the worst, and
holds both. README.md says that "a team that gets a pick under a group and rank can pass it on in
the same words", and rule 13 that a ranked side moves the pick that its rank means, or nothing.

**What it did:** DEN gets #2, MIA gets nothing, and CHI keeps #1, with exit code 0. The library
gives the same owners.

    sell-best (2025-04-01), CHI to DEN: delivered
      the best of ATL/BOS in 2027 round 1: conveyed #2
    sell-worst (2025-05-01), CHI to MIA: expired
      the worst of ATL/BOS in 2027 round 1: CHI didn't hold the worst of ATL/BOS

The owners also change with the order in which a purchase lists the group, though that's meant to be
the same group:

| buy-best lists | buy-worst lists | DEN's "best" | MIA's "worst" |
|-|-|-|-|
| ATL, BOS | ATL, BOS | #2 | nothing |
| ATL, BOS | BOS, ATL | #2 | #1 |
| BOS, ATL | ATL, BOS | #1 | #2 |
| BOS, ATL | BOS, ATL | #1 | nothing |

These answers follow the letter of NOTES.md's finer rules, so one of those has to change too.

### Bug 2: "the best", promised twice, pays twice
Take that league, date sell-best 2025-02-15 so that it comes before buy-worst, and add:

```json
{"id": "again", "date": "2025-04-01", "from": "CHI", "to": "BOS", "terms": [
  {"year": 2027, "round": 1, "pick_among": {"teams": ["ATL", "BOS"], "best": 1}}]}
```

**Right answer:** DEN gets #1, `again` expires, and MIA gets #2. Rule 14 says that a group and rank
that's promised outright twice pays once. CHI bought the best once, and never gets #1 back.

**What it did:** sell-best conveys #1 and `again` conveys #2, both as "the best of ATL/BOS". MIA is
told that CHI didn't hold the worst. If ATL buys BOS's pick in place of the swap, and sells both to
CHI, the answer is right.

### For the owner to decide
Each of these was tried, and looks deliberate or is left open, but could hurt a user.

1. **A team that buys two picks as "ATL's" can sell only one as that.** After ATL and BOS swap, CHI
   buys "ATL's pick" from each, and promises it twice. It gives #2 and keeps #1, and the second
   buyer is told "CHI didn't hold ATL's pick", beside a chain which shows that it does.
2. **A second promise of a team's own pick can take another pick.** ATL sells its #1 to BOS, which
   loses it in a swap for CHI's #3. ATL buys #3 as "CHI's pick", and a second promise of ATL's own
   takes it, since it stands in that pick's place.
3. **"The best" may not be the best that a team holds.** BOS has its own #1, and buys ATL's #3 as
   the best of ATL/BOS. Its own promise of the best of ATL/BOS then gives #3.
4. **A debt that can never be paid reads "due next".** That's so of a term which waits for an
   agreement that has already converted, and of a future term with `"round": 99`. A term with
   `"year": 20027` is accepted, and reads the same.
5. **The order of one day's agreements can void a trade, with no warning.** If BOS's sale of ATL's
   pick is listed before its purchase on the same date, the sale expires.
6. **A wait for a junior agreement refuses the league,** even if the two have one date. This is the
   open question in NOTES.md.
7. **An undated draft lets a December trade take June's pick.**
8. **A postponed draft refuses a trade that's in time.** With the 2027 draft dated 2028-02-01, an
   agreement of 2028-01-05 is refused as "dated after the 2027 draft".

## 2027-01-08, at e06f45a

One new bug, a small one in a refusal's words. Bugs 1 and 2 are still there, and take less to reach
than the review above shows. I found no other wrong owner that I'd call a bug.

### What was tried
The last review compared the program with NOTES.md's rules, so this one judged the answers without
those rules.
- About 90,000 random chains of up to six paid trades in one round. After each, the team passed its
  pick on in the same words, or sold a group's best and worst in both orders. I looked for a changed
  pick, a best that's later than the worst, and a repeated promise that pays with another pick.
- About 90 odd inputs and arguments: nulls, escaped and repeated keys, two mistakes in one file,
  other date forms and encodings, and names in other scripts. Also ordinals up to 121st.
- Closed, read-only and non-blocking streams, and the report piped back in.
- Size: 100,000 replacements, 100,000 drafts, 160,000 forfeits, 100,000 random groups in one round,
  and a bad `after` behind 200,000 agreements. Each took under a second.
- A caller in another project, with waits in year 0 and in the largest year.

### Bug 3: an `after` with a repeated key is refused without naming its agreement
```json
{"teams": ["ATL", "BOS"], "drafts": [], "agreements": [
  {"id": "okafor", "date": "2025-01-01", "from": "ATL", "to": "BOS", "terms": [
    {"year": 2027, "round": 1}]},
  {"id": "tanaka", "date": "2025-02-01", "from": "ATL", "to": "BOS", "terms": [
    {"year": 2029, "round": 1, "after": {"agreement": "okafor", "years": 2, "years": 3}}]}]}
```

**Right answer:** a refusal that names tanaka. The ticket says that the refusal of an `after` "names
the agreement that has it", and NOTES.md that it "gives the agreement's id as well as the place".

**What it did:** it exits with 1, rightly, but gives only the place:

    draft-picks: "agreements[1].terms[0].after.years": appears twice

The same goes for a term with two `after`s, as someone might write to wait for two agreements. An
`after` with no `years` also loses its id if another key is repeated later in the file.

### More inputs for bugs 1 and 2
Here and below, the teams and the order are bug 1's, and the trades are listed by date. Each is for
2027 round 1 unless it says otherwise. "The swap" is bug 1's, in which BOS takes #1 for #2. These
three follow the letter of NOTES.md's finer rules too.

- **Bug 1, with one purchase.** After the swap, ATL buys the best of ATL/BOS from BOS, and is paid
  #1. It sells the best to DEN and the worst to MIA. They should get #1 and #2. DEN gets #2, MIA
  gets nothing, and ATL keeps #1.
- **Bug 1, by a swap right.** After the swap, CHI buys ATL's own pick. It then swaps its own for the
  best of ATL/BOS, from BOS, and takes #1. It sells the best of ATL/BOS to DEN, which should get #1,
  and gets #2.
- **Bug 2, with nothing bought under a rank.** After the swap, BOS sells the best of ATL/BOS to DEN,
  which gets #1. BOS buys ATL's own pick, and promises the best of ATL/BOS again, to MIA. That
  should expire, but conveys #2. It does expire if both promises list the group as BOS/ATL.

### For the owner to decide
These follow the written rules, but could hurt a user. The numbers go on from the list above.

9. **"The worst" can take #1 while the team keeps #2.** CHI swaps its own for BOS's #2, and sells
   its own pick, now #2, to BOS. BOS then swaps its own for ATL's #1, so it holds the very picks
   that ATL and BOS earned. If it sells the best of ATL/BOS and then the worst, they convey #1 and
   #2. If it sells the worst first, that conveys #1, the best expires, and BOS keeps #2. The ticket
   on ranks says that they can be sold "in any order of seniority". You settled that names are
   looked up afresh, but the question that you were asked didn't show this result.
10. **Two picks can be passed on crosswise with no rank at all.** After the swap, CHI buys "ATL's
    pick" from BOS and is paid #1, and buys "BOS's pick" from ATL and is paid #2. When it sells
    them, "ATL's" conveys #2 and "BOS's" conveys #1. "ATL's" conveys even if it's top 1 protected.
    A cure for bug 1 that changes only ranks would leave this.
11. **When a group has one pick left, "the worst" can take it from "the best".** ATL's #1 is owed to
    BOS, but is protected and stays home. BOS has promised the worst of ATL/BOS to MIA, and later
    the best to DEN. MIA gets #2, and DEN gets nothing.
12. **The report leaves out what a carried debt would convert to.** A protected 2028 first that
    converts to a 2029 second shows only the first, as "due next". It reads just like a debt that
    would expire, so the 2029 second looks free to trade.
13. **A canceled or shortened draft refuses the whole league.** If 2027 is given with no rounds, a
    debt with terms for 2027 and 2028 can't roll over: "it needs the order of 2027 round 1". If 2028
    has one round, a replacement for its second is refused too, even though the debt was delivered
    in 2027. The user has to edit old agreements, or make up an order.
