# Notes

## Open questions
SPEC.md leaves these open. Each says what the program does today.

- **Does a debt roll on by itself when an earlier agreement took the pick?** No. It rolls only into
  the years that its agreement lists. After those it converts or expires, even if it had no
  protection, and the report says why it went unpaid.
- **Which of two agreements of the same date is senior?** The one that's listed first.
- **What does "Atlanta's pick" mean once it has been swapped?** The pick that came back in its
  place, since that's what the swap left to Atlanta. A team that doesn't hold that one, but does
  hold Atlanta's original pick, hands over the original.
- **Can an agreement claim a pick that its maker only gets by a later agreement?** No. Each
  agreement has one turn, and sees only what the earlier ones left.

## Rules that must always hold
1. Every pick in the draft order ends with exactly one owner. None is lost, added or reordered.
2. A pick's chain of agreements leads, with no gap, from the team that earned it to its owner.
3. A later agreement can claim only what earlier ones leave to the team that made it, and never
   changes what an earlier one gets.
4. A protected pick stays home if it lands early enough. Otherwise a team that holds the pick it
   promised hands it over.
5. A swap gives its holder the better of the two picks, and leaves the other team the worse one.
6. An obligation is delivered, converted, expired or carried forward, and never silently disappears.
7. No obligation is paid twice.
