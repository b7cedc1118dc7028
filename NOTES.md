# Notes

## Open questions
- **Who may read a wish?** SPEC.md only says that the caterer may not. Here a wish is shown to its author and the hosts. Repairs weigh everyone's wishes, so a relative might guess at one from which repairs are offered.
- **Is a seat a numbered chair?** Here it's a place at a table, and guests pick their own chairs.
- **Can a guest be seated before they reply?** Not here. Only attending guests take seats or count as meals.

## Rules that must always hold
1. Every attending guest has exactly one seat, or is on the unseated list.
2. Nobody who has declined has a seat, however old the chart that a move was made from.
3. A suggested repair never moves a pinned guest, or separates a child from their required adult.
4. A linked group is never split between tables.
5. No table seats more guests than it has seats.
6. Nobody's move is overwritten by a relative who hadn't seen it, unless a host says so.
7. The caterer never sees a wish, and nobody outside the party sees anything of it.
