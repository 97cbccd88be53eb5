# Notes

## Open questions
None.

## Rules that must always hold
1. Every pick in the draft order ends with exactly one owner. None is lost, added or reordered.
2. A pick's chain of agreements leads, with no gap, from the team that earned it to its owner.
3. A later agreement can claim only what earlier ones leave to the team that made it, and never
   changes what an earlier one gets. So none can claim a pick that its maker gets only by a later
   one.
4. A protected pick stays home if it lands early enough. Otherwise a team that holds the pick it
   promised hands it over, unless the term's wait isn't met (rule 14).
5. A swap gives its holder the better of the two picks, and leaves the other team the worse one.
6. An obligation is delivered, converted, expired or carried forward, and never silently disappears.
7. No obligation is paid twice.
8. Every move in a chain is a reported payment, or the other half of its swap.
9. A pick that's promised twice pays once. A team that has conveyed "Atlanta's pick" has nothing
   more to give under that name, whichever picks answer to it, until it gets that pick again. Once
   it conveys a pick under a group and rank, they pay nothing more until it gets that pick back, or
   another under them.
10. A team can pass on what it got. Right after it's paid a pick, or gets one back in a swap, it has
    a pick to give under each name that the term used. If it got the pick under a group and rank, it
    has that very pick to give under those. It passes on no other in those words, except what it
    swapped that for, until another payment under them fixes them anew.
11. No league is accepted in which a round leaves out a team that hasn't forfeited it.
12. No league is accepted in which an agreement claims a draft whose date had passed.
13. A ranked side moves the pick that its rank means, or nothing. It never falls to the next because
    that one is protected or gone under the group.
14. A term with `after` never pays sooner than that many years after the agreement that it names was
    delivered.
15. The report says that an agreement wasn't delivered by a year only when that's true.
16. The order in which a group lists its teams changes no owner.

These all hold with ranked terms too. README.md says which pick a name or a rank means.

## Other rules
- A debt rolls only into the years that its agreement lists. After those it converts or expires,
  even if it had no protection and an earlier agreement took the pick.
- An unused swap right is still owed, so it rolls over, converts or expires. That holds if it wasn't
  worth using, and even if its holder had sold the pick to give back.
- A team that has conveyed "Atlanta's pick" gets it again in a swap (rule 9) only if the side that
  it receives uses that name, or if the pick that it receives stands in that pick's place.
- A group's names are looked up afresh at each turn, so a name whose pick is gone under the group
  may find another.
- Giving a pick up in a swap doesn't fix the group and rank that it's given under.
- If none of a group's names finds the pick that a fixed rank means, it moves under no name.
- A rank from the best is never the same rank as one from the worst, even where both would count to
  one pick.
- A wait counts the drafts' years, and not their dates. One that could never be met is accepted,
  and its term is carried forward until its draft is given.
- Every `after` is checked, even in a term or a replacement that's never reached. If its JSON has
  the wrong shape or is repeated, the refusal gives the agreement's id as well as the place. If the
  agreement has two ids, that's the first. But if the `after` at fault is spelled with a JSON
  escape, as in `"\u0061fter"`, the refusal gives only its place.
- A round that's empty, or that repeats a team or has an unknown one, is refused for that, and not
  for a team that it leaves out. It can't be empty even if every team has forfeited it.
- A forfeit's team has to be one of the teams, and its round at least 1. One that's repeated, or is
  for a round that isn't listed, does no harm.
- Drafts are reported in the order that they're listed. No year may be listed twice. A draft with no
  rounds is accepted, and its year counts as over.
- Teams and agreement ids are unique, are matched exactly, and can't be blank or hold control
  characters.
- An agreement needs two different teams and at least one term, and can't swap a pick for itself.
  A swap with a ranked side may share names between its sides, or even its whole group and rank.
- A group needs two or more of the league's teams, with none repeated, and exactly one of `best` and
  `worst`, from 1 to the group's size. A side can't be both named and ranked.
- An agreement's terms may share a year, but never go back one. Its replacements may come in any
  order, but none may be for a year before its last term's.
- A protection can't be wider than the number of teams.
- A replacement has one term, and doesn't convert again.
- The command refuses JSON with a field that it doesn't know.
