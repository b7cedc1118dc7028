# Reviews

## 2027-01-08, at 49b6472

One small bug was found. Everything below was seen through HTTP, in the built server.

### Bug: a child's new adult takes the last seat, and leaves the child waiting

**Input.** Table A has two seats, and B has eight. Mum, her child Kit, Zed and Aunt are attending.
1. Move Mum, and so Kit, to A.
2. Mum declines, and Zed is moved to A. It has one free seat, Kit needs an adult, and Aunt has no table.
3. A host sends `PUT /guests/<Kit>/adult` with `{"guest": "<Aunt>"}`.

**The right answer.** Aunt and Kit both wait for room at A, since NOTES.md says that "a group's waiting members sit down together or not at all". `GET /plan` then seats both at B. That's what happens if `DELETE /guests/<Kit>/adult` is sent before step 3.

**What it did.** Aunt got the seat, and Kit waits alone. `GET /plan` then has no moves, and leaves Kit out as `group_seated`, though B is empty. Repairs for A are still offered.

### For the owner to decide

README.md or NOTES.md allows each of these, but they could hurt a user. The worst is first.

1. **Changing a child's adult moves the old adult's whole group.** Mum, Stepdad and Kit sit at A. Dad sits at B, of three seats, and is wished apart from Mum. Making Dad Kit's adult links all four at B, and Mum, Stepdad and Kit lose their seats. The reply is 200, and shows only Kit. Should just the child move?
2. **A relative's chart can show 0 broken wishes where a host's shows some.** One relative wishes Ann apart from Bo, and both sit at A. Another relative sees 0 and 0 there, with no sign that the count is partial. This is the open question in NOTES.md.
3. **A relative can cost a pinned guest her seat.** Gran is pinned at a full table, where Zed waits. A relative sets her reply to `awaited` by mistake, and straight back. Zed now sits, and Gran waits.
4. **A party or its wishes can go with no warning when someone leaves.** When the only host closed their account (204), a relative's next request for the chart got 404. When a relative left, their broken `apart` wish went from the host's chart.
5. **An old form can undo a decline.** Ann declines. A relative then changes her meal, and sends yesterday's `"reply": "attending"` with it. She has a seat again, with no dispute. Only moves are checked for being stale.
6. **A move can unseat someone whom neither its sender nor the host saw in it.** A dispute lists only the guests that it names, so accepting Ann's move to a table of one seat also unseated Bo, who had been linked to her since. A move with no `version` does the same without a dispute, if Bo was added to her group as a new guest.
7. **The caterer can get several lines that look the same.** `דג` with and without an invisible right-to-left mark are different meals. So are `gluten free` with a space and with a no-break space, and `kid's` and `kid’s`. A meal of one zero-width space is accepted, and looks blank. No guest is miscounted.
8. **One relative can use up the party's 1,000 disputes.** Another's stale move then gets 409, "Delete some old ones", though they have none that they can see or delete.

A relative can also work out a hidden wish from a plan, which the owner has already accepted.

### What else was tried

- **A separate model.** 2,000 drawn parties had 180,000 steps: every kind of edit to a chart, fresh and stale moves, verdicts, and repairs and plans taken at once, late or (for plans) a move at a time. After each step the chart, the meals and the counts of wishes, a host's and a relative's, were right. About 8,400 plans and 8,900 replies about repairs agreed with brute force, which on the larger charts tried only two moves. Another 800 plans couldn't be bettered by one change or exchange.
- **The limits.** With up to 1,000 guests, 200 tables and 2,000 wishes, and the longest names and notes, the chart took 34 ms. Plans took at most 0.2 s and repairs 0.3 s, even with long queues or one family of 1,000. A hundred plans asked for at once were all answered.
- **Callers.** Nobody, a stranger, the caterer and another relative got only what their roles allow. Eight moves racing for one guest had one winner, 50 times of 50, and no wish outlived a race with its guest's deletion. A repeated idempotency key wrote nothing twice, even after a restart or a demotion. Odd JSON and ids got no 5xx, and 120 parties were paged through correctly.
- **Storage.** The chart was the same after each of some 80 kills, and with the data folder reached through a link. A second server on the same folder is refused. So is a data file that's cut in half after a clean stop. One that's cut after a kill opens without the later writes, and with only a line in the log, as the store's documentation says it may.

Data from older builds, an invitation's expiry and timing leaks weren't tried.
