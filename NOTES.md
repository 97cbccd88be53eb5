# Notes

## Open questions
- **Can a round be empty if every team has forfeited it?** Today it's refused, like any empty round.
  So such a round can only be left off the end of its draft, and then a claim on it is refused too.
  The alternative is to accept it, and have claims on it go unpaid.

## Rules that must always hold
1. Every pick in the draft order ends with exactly one owner. None is lost, added or reordered.
2. A pick's chain of agreements leads, with no gap, from the team that earned it to its owner.
3. A later agreement can claim only what earlier ones leave to the team that made it, and never
   changes what an earlier one gets.
4. A protected pick stays home if it lands early enough. Otherwise a team that holds the pick it
   promised hands it over.
5. A swap gives its holder the better of the two picks, and leaves the other team the worse one.
6. An obligation is delivered, converted, expired or carried forward, and never silently disappears.
7. No obligation is paid twice.
8. Every move in a chain is a reported payment, or the other half of its swap.
9. A pick that's promised twice pays once. A team that has conveyed "Atlanta's pick" has nothing
   more to give under that name until it gets that pick again. That covers every pick that answers
   to the name.
10. Right after a team is paid a pick, or gets one back in a swap, it has a pick to give under each
    name that the term used.
11. No league is accepted in which a round leaves out a team that hasn't forfeited it.
12. No league is accepted in which an agreement claims a draft whose date had passed.

## Other rules
- A debt rolls only into the years that its agreement lists. After those it converts or expires,
  even if it had no protection and an earlier agreement took the pick.
- Of two agreements of one date, the first listed is senior.
- An agreement can't claim a pick that its maker gets only by a later one.
- An unused swap right is still owed, so it rolls over, converts or expires. That holds if it wasn't
  worth using, and even if its holder had sold the pick to give back.
- A team earns at most one pick in a round.
- When a team promises "Atlanta's pick", or gives it back in a swap, that means the first of these
  that it holds. Once it has conveyed "Atlanta's pick", only the first counts, until it's paid that
  pick again or gets it from a swap's holder (rule 9).
  1. The pick that stands in its place. That's Atlanta's own until a swap, in which the two picks
     take each other's place.
  2. The pick that Atlanta earned.
  3. The earliest in the round that was last moved by a term which promised "Atlanta's pick". After
     a swap, both picks answer to both of the term's names.
- A round that's empty, or that repeats a team or has an unknown one, is refused for that, and not
  for a team that it leaves out.
- A forfeit's team has to be one of the teams, and its round at least 1. One that's repeated, or is
  for a round that isn't listed, does no harm.
- Drafts may be listed in any order, and are reported in that order. No year may be listed twice.
  A draft with no rounds is accepted, and its year counts as over.
- Teams and agreement ids are unique, are matched exactly, and can't be blank or hold control
  characters.
- An agreement needs two different teams and at least one term, and can't swap a pick for itself.
- An agreement's terms may share a year, but never go back one. Its replacements may come in any
  order, but none may be for a year before its last term's.
- A protection can't be wider than the number of teams.
- A replacement has one term, and doesn't convert again.
- The command refuses JSON with a field that it doesn't know.
