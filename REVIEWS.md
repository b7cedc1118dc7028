# Reviews

## 2027-01-08, at 49b6472

One small bug was found. Everything below was seen through HTTP, in the built server.

### Bug: a child's new adult takes the last seat, and leaves the child waiting

**Input.** Table A has two seats, and B has eight. Mum, her child Kit, Zed and Aunt are attending.
1. Move Mum, and so Kit, to A.
2. Mum declines, and Zed is moved to A. It has one free seat, Kit needs an adult, and Aunt has no table.
3. A host sends `PUT /guests/<Kit>/adult` with `{"guest": "<Aunt>"}`.

**The right answer.** Aunt and Kit both wait for room at A, since NOTES.md says that "a group's waiting members sit down together or not at all". `GET /plan` then seats both at B. That's what happens if `DELETE /guests/<Kit>/adult` is sent before step 3.

**What it did.** Aunt got the seat, and Kit waits alone. `GET /plan` then has no moves, and leaves Kit out as `group_seated`, though B is empty. Repairs for A are still offered.

### For the owner to decide

README.md or NOTES.md allows each of these, but they could hurt a user. The worst is first.

1. **Changing a child's adult moves the old adult's whole group.** Mum, Stepdad and Kit sit at A. Dad sits at B, of three seats, and is wished apart from Mum. Making Dad Kit's adult links all four at B, and Mum, Stepdad and Kit lose their seats. The reply is 200, and shows only Kit. Should just the child move?
2. **A relative's chart can show 0 broken wishes where a host's shows some.** One relative wishes Ann apart from Bo, and both sit at A. Another relative sees 0 and 0 there, with no sign that the count is partial. This is the open question in NOTES.md.
3. **A relative can cost a pinned guest her seat.** Gran is pinned at a full table, where Zed waits. A relative sets her reply to `awaited` by mistake, and straight back. Zed now sits, and Gran waits.
4. **A party or its wishes can go with no warning when someone leaves.** When the only host closed their account (204), a relative's next request for the chart got 404. When a relative left, their broken `apart` wish went from the host's chart.
5. **An old form can undo a decline.** Ann declines. A relative then changes her meal, and sends yesterday's `"reply": "attending"` with it. She has a seat again, with no dispute. Only moves are checked for being stale.
6. **A move can unseat someone whom neither its sender nor the host saw in it.** A dispute lists only the guests that it names, so accepting Ann's move to a table of one seat also unseated Bo, who had been linked to her since. A move with no `version` does the same without a dispute, if Bo was added to her group as a new guest.
7. **The caterer can get several lines that look the same.** `דג` with and without an invisible right-to-left mark are different meals. So are `gluten free` with a space and with a no-break space, and `kid's` and `kid’s`. A meal of one zero-width space is accepted, and looks blank. No guest is miscounted.
8. **One relative can use up the party's 1,000 disputes.** Another's stale move then gets 409, "Delete some old ones", though they have none that they can see or delete.

A relative can also work out a hidden wish from a plan, which the owner has already accepted.

### What else was tried

- **A separate model.** 2,000 drawn parties had 180,000 steps: every kind of edit to a chart, fresh and stale moves, verdicts, and repairs and plans taken at once, late or (for plans) a move at a time. After each step the chart, the meals and the counts of wishes, a host's and a relative's, were right. About 8,400 plans and 8,900 replies about repairs agreed with brute force, which on the larger charts tried only two moves. Another 800 plans couldn't be bettered by one change or exchange.
- **The limits.** With up to 1,000 guests, 200 tables and 2,000 wishes, and the longest names and notes, the chart took 34 ms. Plans took at most 0.2 s and repairs 0.3 s, even with long queues or one family of 1,000. A hundred plans asked for at once were all answered.
- **Callers.** Nobody, a stranger, the caterer and another relative got only what their roles allow. Eight moves racing for one guest had one winner, 50 times of 50, and no wish outlived a race with its guest's deletion. A repeated idempotency key wrote nothing twice, even after a restart or a demotion. Odd JSON and ids got no 5xx, and 120 parties were paged through correctly.
- **Storage.** The chart was the same after each of some 80 kills, and with the data folder reached through a link. A second server on the same folder is refused. So is a data file that's cut in half after a clean stop. One that's cut after a kill opens without the later writes, and with only a line in the log, as the store's documentation says it may.

Data from older builds, an invitation's expiry and timing leaks weren't tried.

## 2027-01-08, a second review, at 55a99b0

This looked where the first didn't, and found one more small bug. The first review's bug is still there. Everything was seen through HTTP in the built server, except an invitation's expiry, which was tried in a simulation.

### Bug: two wishes that don't contradict each other are listed as a clash

**Input.** Ann, Bo, Cy and Di are attending, and are one linked family at table A. A relative wishes Ann together with Bo, and a host wishes Cy apart from Di. The host sends `GET /wishes`.

**The right answer.** The `together` wish is in no clash. README.md says that clashes are "wishes that contradict each other", and that a host settles one by deleting a wish. These two share no guest, and the first has no bearing on the second, which is broken with or without it. Once Di is unlinked and moved, both are met.

**What it did.** It listed the two as a clash. Deleting the `together` wish emptied `clashes`, as if that had settled something, though Cy and Di's wish was as broken as before. So a host is led to delete a relative's harmless wish, and its note.

### For the owner to decide

README.md or NOTES.md allows each of these, or doesn't say, but they could hurt a user. The worst is first.

1. **Yesterday's even swap can cost two guests their seats, with no dispute.** Tables A and B have two seats each. Ann sits at A, linked to Bo, who is awaited, and Cy and Di sit at B. A relative reads the chart, and then Bo accepts and sits at A. The relative swaps Ann and Cy, with the versions that they saw, and gets 200 `applied`. Ann and Bo both lose their seats, and the reply doesn't show Bo. A swap of two couples does the like if one couple was unlinked since. Should a reply or an unlinking make older moves stale?
2. **A password can't be changed or reset.** A session lasts 30 days. If the only host then can't remember theirs, nobody can ever again settle a dispute, change a table or invite a helper.
3. **`clashes` misses a contradiction among three wishes, and lists one that no longer matters.** Ann with Bo, Bo with Cy, and Ann apart from Cy can't all be met, but `clashes` is empty, and a plan just breaks one. And if Ann is linked to Bo and has declined, her pending wish to be apart from Cy still clashes with Bo's met wish to be with Cy.
4. **A plan that's taken late can break an `apart` wish that it never listed.** A relative gets a plan that puts Bo at Ann's table, and a host then wishes them apart. The plan is still `applied`, though another table is empty, and the relative's chart shows 0 broken.
5. **Parties that were handed over count against their starter.** Someone starts 20 parties, and leaves each to another host. `GET /parties` shows them none, but a new one gets 409, "You have too many parties", and they can't delete any.
6. **Timing tells a relative roughly how many wishes are hidden from them.** On the same machine, the median `GET /wishes` took 0.16 ms with none, 0.19 ms with 60 and 1.6 ms with 2,000. Whether it can also tell whom they're about wasn't tried.

### What else was tried

- **Older data.** 400 drawn parties were written by the first release (7e5b106), which was then killed. This build showed a host and a relative the same charts, meals, wishes, disputes and helpers. Old invitations and disputes still worked, and every repair and plan that was posted was applied. The old build then refused the newer data, and left it readable.
- **Repairs of three and four moves.** On 4,000 drawn charts of up to 73 guests and 7 tables, with pins, children and wishes, the first repair was as good as the best of every set of up to four moves. The best took three or four on 1,225 of them. With queues of up to 199 families, repairs and plans took at most 0.2 s.
- **Plans with a known answer.** 90 parties of 160 to 200 guests and 60 wishes were built from a perfect seating, a third of them with no spare seat. Every plan seated everyone and met every wish.
- **Writes at the limits.** With 1,000 guests, 200 tables, 2,000 wishes and 1,000 disputes of 50 moves, each write that was timed alone took under 0.05 s. 1,000 edits from 100 callers at once all succeeded, and a restart after a kill took 0.4 s. A host of 20 parties, each full of wishes and disputes, closed their account just before a kill, and the parties were gone about a second after the restart.
- **Storage faults.** When the data file couldn't grow, writes got 507, and exactly those that had been accepted were there after a restart. With the file replaced or the folder deleted while in use, writes got 503. With the folder moved aside and a copy put in its place, one more write got 201 before the 503s, and was missing after a restart on the copy.
- **Accounts and input.** An invitation works a minute before its 14 days are up, and not a minute after. Whoever takes a closed account's name gets none of its parties. Misspelled, repeated and null fields are refused, and odd cursors and very long paths got no 5xx. Ids follow the clock, so the gaps between them gave no count of hidden wishes.
