# Notes

## Open questions
None.

## Rules that must always hold
1. Every attending guest has exactly one seat, or is on the unseated list.
2. Nobody who has declined has a seat, however old the chart that a move was made from.
3. No table seats more guests than it has seats.
4. A linked group is never split between tables. Whatever the edit, its members who wait for room sit down together or not at all.
5. Replacing a child's adult never moves or unseats anyone else in the child's old group.
6. Unless a host says so, nobody's move is overwritten by a relative who hadn't seen it, and a move that gives a `version` costs nobody a seat through a change in its group that its sender hadn't seen.
7. A suggested repair never moves a pinned guest, separates a child from their required adult or costs anyone a seat, even to keep a wish. If it's posted at once, it's applied and seats someone who was waiting. However late it's posted, it costs nobody a seat.
8. Unless the reply says that it was cut short, no repair of up to four moves is better than the first, by how many of the table's waiting guests it seats, and then by guests disturbed and wishes broken. With up to 200 guests, 20 tables and 100 wishes, no repair of one or two moves is better even then.
9. A plan places only groups that have no pin and no member with a seat. It seats everyone in them who can sit, at tables that don't overflow once it's made. If it has moves and is posted at once, it's applied, and seats exactly the guests that it lists, where it lists them. However late it's posted, it never moves or unseats anyone who has a seat.
10. Unless the reply says that it was cut short, no plan is better: by guests seated, then `apart` wishes broken, then wishes met, and then overflow if every awaited guest accepted. It's never cut short with up to six groups to place and six tables, or three groups and twenty tables. Even when it is, it leaves out no group that could simply be added. With up to 200 guests, 20 tables and 100 wishes, it also can't be bettered by changing one group's place or exchanging two groups' places, where being left out is a place.
11. The same chart and wishes always give the same plan.
12. The meal counts have each attending guest once, and nobody else.
13. The chart's counts of wishes go with the seating in the same reply. No wish is counted twice at one table, or at a table where neither of its guests is.
14. Nobody outside the party sees anything of it, and the caterer never sees a wish. No reply to a relative depends on someone else's wish, except for repairs, plans and the refusal of a party's 2,001st wish.

## Other rules

**Seats and pins**
- A seat is a place at a table, and not a numbered chair.
- Guests who have just been moved get first call on free seats. Other waiting groups follow in the order of the guest list.
- A guest who declines keeps their links, their pin and their place with their group. If they accept again they go back to that table, and wait if it's full.
- A pin needs a table, but doesn't promise a seat. A table with a pinned guest can't be deleted, and any other's guests become unseated.
- When a table shrinks below its sitters, each group's sitters keep their seats if they all still fit, starting with the groups that have a pin, even a declined guest's. Those who were waiting come after them.

**Links and children**
- Linking a guest, or giving a child their first adult, joins their two groups at the other guest's table, or at the first one's if the other has none. Unlinking an adult takes their children along.
- After `DELETE /guests/:id/adult`, a child's next adult counts as their first.
- A child has one required adult, who can't be a child too, and can't be deleted while they have that job.

**Moves and disputes**
- Replies, meals and names aren't disputed: the latest edit of each field wins.
- To keep rule 6, even an up-to-date move without a `version` is disputed if its guest has been at `from` before, was linked there, or is at a table after leaving ten different ones. It isn't disputed for a new guest in the group, a link between guests who have never had a table, or a guest whose table was deleted. Moves and links from before versions were added aren't remembered.
- A group changes in who can sit only if someone in it could sit and now can't, or the reverse. So an awaited guest's decline isn't such a change, and nor is a waiting guest's sitting down. A change that was undone still counts, but one from before these were recorded doesn't.
- A host's verdict overrules another move, but not a pin or a reply. A dispute stays listed until it's deleted, even if it's settled. One that names a deleted guest can't be accepted.

**Repairs and plans**
- A repair may move a group with a child whose adult isn't attending. That child gets no seat and counts as disturbed, but doesn't make the repair `out_of_date`.
- Moving a guest to an empty seat at another table that still overflows doesn't count as a repair in rule 8. It's never offered, but is applied if it's posted.
- A repair gets no credit for meeting a wish that's broken now. A second or third repair isn't offered if one that costs no more moves just some of the same groups.
- A plan judges wishes as `GET /wishes` does. When it supposes that every awaited guest accepts, it counts a child whose adult is awaited, but not one whose adult has declined.
- A request that's marked as both a plan and a repair is a plan. Once part of a plan is taken, the whole of it is `out_of_date`, but its other moves can still be posted.

**Wishes and meals**
- Two wishes about the same guests count as two. A wish is deleted with either of its guests.
- Meals are free text, `standard` by default, and are counted in lower case, without surrounding spaces, and however their accents were typed. Direction marks and zero-width spaces are ignored, any run of spaces is one plain space, and `’` is `'`. Zero-width joiners and non-joiners are kept, since they change how a word looks. The caterer sees that text, and the chart shows what was typed.
- A meal of nothing but such marks and spaces gets 400. One that's already stored counts as `standard`, and doesn't stop other edits of its guest.

**Helpers and limits**
- An invitation works once, for 14 days, and only while whoever made it is a host. Someone who already helps with the party can't use it, or use it up.
- A helper who leaves takes their wishes and disputes along. The last host can't leave or step down, and if they close their account, the party is deleted.
- A member can have started 20 parties. A party can have 1,000 guests, 200 tables, 2,000 wishes, 1,000 disputes, 100 helpers and 100 unused invitations. A name has up to 200 bytes, and a note 1,000.
