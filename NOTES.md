# Notes

## Open questions
None.

## Rules that must always hold
1. Every pick in the draft order ends with exactly one owner. None is lost, added or reordered.
2. A pick's chain of agreements leads, with no gap, from the team that earned it to its owner.
3. A later agreement can claim only what earlier ones leave to the team that made it, and never
   changes what an earlier one gets. So none can claim a pick that its maker gets only by a later
   one.
4. A protected pick stays home if it lands early enough. Otherwise a team that holds the pick it
   promised hands it over, unless the term's wait isn't met (rule 14).
5. A swap gives its holder the better of the two picks, and leaves the other team the worse one.
6. An obligation is delivered, converted, expired or carried forward, and never silently disappears.
7. No obligation is paid twice.
8. Every move in a chain is a reported payment, or the other half of its swap.
9. A pick that's promised twice pays once. A team that has conveyed "Atlanta's pick" has nothing
   more to give under that name, whichever picks answer to it, until it gets that pick again. Once
   it conveys a pick under a group and rank, they pay nothing more until it gets that pick back, or
   another under them.
10. A team can pass on what it got. Right after it's paid a pick, or gets one back in a swap, it has
    a pick to give under each name that the term used. If it got the pick under a group and rank, it
    has that very pick to give under those. It passes on no other in those words, except what it
    swapped that for, until another payment under them fixes them anew.
11. No league is accepted in which a round leaves out a team that hasn't forfeited it.
12. No league is accepted in which an agreement claims a draft whose date had passed.
13. A ranked side moves the pick that its rank means, or nothing. It never falls to the next because
    that one is protected or gone under the group.
14. A term with `after` never pays sooner than that many years after the agreement that it names was
    delivered.
15. The report says that an agreement wasn't delivered by a year only when that's true.
16. The order in which a group lists its teams changes no owner.

These all hold with ranked terms too. The names that a ranked side uses are given below.

## Other rules
- A debt rolls only into the years that its agreement lists. After those it converts or expires,
  even if it had no protection and an earlier agreement took the pick.
- Of two agreements of one date, the first listed is senior.
- An unused swap right is still owed, so it rolls over, converts or expires. That holds if it wasn't
  worth using, and even if its holder had sold the pick to give back.
- A team earns at most one pick in a round.
- When a team promises "Atlanta's pick", or gives it back in a swap, that means the first of these
  that it holds. Once it has conveyed "Atlanta's pick", only the first counts, until it's paid that
  pick again or gets it from a swap's holder (rule 9).
  1. The pick that stands in its place. That's Atlanta's own until a swap, in which the two picks
     take each other's place.
  2. The pick that Atlanta earned.
  3. The earliest in the round that was last moved by a term which promised "Atlanta's pick". After
     a swap, both picks answer to both of the term's names.
- A ranked side is decided at its term's turn, in that round, for the team that would give the pick.
  1. Each of the group's names finds a pick as above, afresh at each turn, or is left out. So a name
     whose pick is gone under the group may find another. A pick that the team holds is found too
     if any rank of the group has come to mean it (see below). Each pick counts once.
  2. Picks that this team has conveyed outright under the same group, at any rank, keep their
     places, each once.
  3. The term goes unpaid if there are too few picks, or step 1 didn't find the one at the rank.
- Once a team has got a pick under a group and rank, outright or in a swap, or has conveyed one
  outright under them, they're fixed: they mean that very pick, for that team in that round, and
  nothing is ranked. The latest such payment counts, and giving a pick up in a swap fixes nothing.
  If the team gives their pick up in any swap, they mean the one that comes back. While it doesn't
  hold their pick, they go unpaid.
- A ranked side uses all of its group's names that find its pick for the team that gives it. That
  may be none. The rules on names apply to each.
- The same teams in any order are the same group. A rank from the best is never the same rank as one
  from the worst, even where both would count to one pick.
- A wait counts the drafts' years, and not their dates. One that could never be met is accepted,
  and its term is carried forward until its draft is given.
- Every `after` is checked, even in a term or a replacement that's never reached. If its JSON has
  the wrong shape or is repeated, the refusal gives the agreement's id as well as the place. If the
  agreement has two ids, that's the first. But if the `after` at fault is spelled with a JSON
  escape, as in `"\u0061fter"`, the refusal gives only its place.
- A round that's empty, or that repeats a team or has an unknown one, is refused for that, and not
  for a team that it leaves out. It can't be empty even if every team has forfeited it.
- A forfeit's team has to be one of the teams, and its round at least 1. One that's repeated, or is
  for a round that isn't listed, does no harm.
- Drafts may be listed in any order, and are reported in that order. No year may be listed twice.
  A draft with no rounds is accepted, and its year counts as over.
- Teams and agreement ids are unique, are matched exactly, and can't be blank or hold control
  characters.
- An agreement needs two different teams and at least one term, and can't swap a pick for itself.
  A swap with a ranked side may share names between its sides, or even its whole group and rank.
- A group needs two or more of the league's teams, with none repeated, and exactly one of `best` and
  `worst`, from 1 to the group's size. A side can't be both named and ranked.
- An agreement's terms may share a year, but never go back one. Its replacements may come in any
  order, but none may be for a year before its last term's.
- A protection can't be wider than the number of teams.
- A replacement has one term, and doesn't convert again.
- The command refuses JSON with a field that it doesn't know.
