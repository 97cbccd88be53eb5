# Notes

## Open questions
SPEC.md leaves these open. Each says what the program does today.

- **Does a debt roll on by itself when an earlier agreement took the pick?** No. It rolls only into
  the years that its agreement lists. After those it converts or expires, even if it had no
  protection, and the report says why it went unpaid.
- **Which of two agreements of the same date is senior?** The one that's listed first.
- **Can an agreement claim a pick that its maker only gets by a later agreement?** No. Each
  agreement has one turn, and sees only what the earlier ones left.
- **Is an unused swap right still owed?** Yes, so it rolls over, converts or expires. That holds if
  it wasn't worth using, and even if its holder had traded away the pick that it would give back.
  The alternative is that it lapses, and the other team owes no replacement.
- **Can a team earn two picks in one round, as with compensatory picks?** No, that's refused. To
  allow it, a term would need a way to say which one it means.

## Rules that must always hold
1. Every pick in the draft order ends with exactly one owner. None is lost, added or reordered.
2. A pick's chain of agreements leads, with no gap, from the team that earned it to its owner.
3. A later agreement can claim only what earlier ones leave to the team that made it, and never
   changes what an earlier one gets.
4. A protected pick stays home if it lands early enough. Otherwise a team that holds the pick it
   promised hands it over.
5. A swap gives its holder the better of the two picks, and leaves the other team the worse one.
6. An obligation is delivered, converted, expired or carried forward, and never silently disappears.
7. No obligation is paid twice.
8. Every move in a chain is a reported payment, or the other half of its swap.
9. A pick that's promised twice pays once. A team that has conveyed "Atlanta's pick" has nothing
   more to give under that name until it gets that pick again. That covers every pick that answers
   to the name.
10. Right after a team is paid a pick, or gets one back in a swap, it has a pick to give under each
    name that the term used.
11. No league is accepted in which a round leaves out a team that hasn't forfeited it.
12. No league is accepted in which an agreement claims a draft whose date had passed.

## Other rules
- When a team promises "Atlanta's pick", or gives it back in a swap, that means the first of these
  that it holds. Once it has conveyed "Atlanta's pick", only the first counts, until it's paid that
  pick again or gets it from a swap's holder (rule 9).
  1. The pick that stands in its place. That's Atlanta's own until a swap, in which the two picks
     take each other's place.
  2. The pick that Atlanta earned.
  3. The earliest in the round that was last moved by a term which promised "Atlanta's pick". After
     a swap, both picks answer to both of the term's names.
- A round can't be empty, even if every team has forfeited it.
- A round that's empty, or that repeats a team or has an unknown one, is refused for that, and not
  for a team that it leaves out.
- A forfeit's team has to be one of the teams, and its round at least 1. One that's repeated, or is
  for a round that isn't listed, does no harm.
- Drafts may be listed in any order, and are reported in that order. No year may be listed twice.
  A draft with no rounds is accepted, and its year counts as over.
- Teams and agreement ids are unique, are matched exactly, and can't be blank or hold control
  characters.
- An agreement needs two different teams and at least one term, and can't swap a pick for itself.
- An agreement's terms may share a year, but never go back one. Its replacements may come in any
  order, but none may be for a year before its last term's.
- A protection can't be wider than the number of teams.
- A replacement has one term, and doesn't convert again.
- The command refuses JSON with a field that it doesn't know.
