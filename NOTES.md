# Notes

## Open questions
None.

## Rules that must always hold
1. Every attending guest has exactly one seat, or is on the unseated list.
2. Nobody who has declined has a seat, however old the chart that a move was made from.
3. A suggested repair never moves a pinned guest, separates a child from their required adult or costs anyone a seat, even to keep a wish.
4. A linked group is never split between tables.
5. No table seats more guests than it has seats.
6. Nobody's move is overwritten by a relative who hadn't seen it, unless a host says so.
7. The caterer never sees a wish, and nobody outside the party sees anything of it.
8. Unless the reply says that it was cut short, no repair of up to four moves is better than the first, by how many of the table's waiting guests it seats, and then by guests disturbed and wishes broken. With up to 200 guests, 20 tables and 100 wishes, no repair of one or two moves is better even then.
9. No reply to a relative depends on someone else's wish, except for repairs, plans and the refusal of a party's 2,001st wish.
10. The meal counts have each attending guest once, and nobody else.
11. Taking a suggested repair never costs anyone a seat, however long ago it was suggested.
12. Every repair that's offered, if posted at once, is applied and seats someone who was waiting.
13. Taking a plan never moves or unseats anyone who has a seat, however long ago it was suggested.
14. Every plan that has moves, if posted at once, is applied, and seats exactly the guests that it lists, where it lists them.
15. A plan places only groups that have no pin and no member with a seat. It seats everyone in them who can sit, at tables that don't overflow once it's made.
16. Unless the reply says that it was cut short, no plan is better: by guests seated, then `apart` wishes broken, then wishes met, and then overflow if every awaited guest accepted. It's never cut short with up to six groups to place and six tables, or three groups and twenty tables.
17. No plan leaves out a group that could simply be added. With up to 200 guests, 20 tables and 100 wishes, none is bettered by changing one group's place or exchanging two groups' places, where being left out is a place.
18. The same chart and wishes always give the same plan.
19. The chart's counts of wishes go with the seating that's shown in the same reply.
20. No wish is counted twice at one table, or at a table where neither of its guests is.
21. Whatever the edit, a group's members who wait for room sit down together or not at all.
22. Replacing a child's adult never moves or unseats anyone else in the child's old group.
23. A move that gives a `version` never costs anyone a seat through a change in its group that its sender hadn't seen, unless a host says so.

## Other rules
- A seat is a place at a table, and not a numbered chair. Only attending guests take seats or count as meals.
- Guests who have just been moved get first call on free seats. Other waiting groups follow in the order of the guest list.
- A guest who declines keeps their links, their pin and their place with their group. If they accept again they go back to that table, and wait if it's full.
- A pin needs a table, holds the guest's whole group there, and lasts until a host removes it. A table with a pinned guest can't be deleted.
- A pin doesn't promise a seat. When a table shrinks below its sitters, each group's sitters keep their seats if they all still fit, starting with the groups that have a pin, even a declined guest's. Those who were waiting come after them. A deleted table's guests become unseated.
- Linking a guest, or giving a child their first adult, joins their two groups at the other guest's table, or at the first one's if the other has none. Unlinking an adult takes their children along.
- After `DELETE /guests/:id/adult`, a child's next adult counts as their first.
- A child has one required adult, who can't be a child too, and can't be deleted while they have that job.
- Replies, meals and names aren't disputed: the latest edit of each field wins.
- `version` is optional, so that older clients still work. To keep rule 6, even an up-to-date move without one is disputed if its guest has been at `from` before, was linked there, or is at a table after leaving ten different ones. It isn't disputed for a new guest in the group, a link between guests who have never had a table, or a guest whose table was deleted. Moves and links from before versions were added aren't remembered.
- A group changes in who can sit only if someone in it could sit and now can't, or the reverse. So an awaited guest's decline isn't such a change, and nor is a waiting guest's sitting down. A change that was undone still counts, but one from before these were recorded doesn't.
- A host's verdict overrules another move, but not a pin or a reply. A settled dispute stays listed until it's deleted.
- A wish is shown only to its author and the hosts. Repairs and plans weigh everyone's, though a relative might work out from them which guests someone wants together or apart.
- Each table on the chart counts the met and the broken wishes among those that `GET /wishes` shows the same caller. A wish counts at the table of each of its guests, even one who waits for room there, and a pending wish counts nowhere. Two wishes about the same guests count as two.
- A repair may move a group with a child whose adult isn't attending. That child gets no seat and counts as disturbed, but doesn't make the repair `out_of_date`.
- No repair is offered that moves a guest to another table that still overflows, even to an empty seat there, and rule 8 doesn't count that as a repair. It's applied if it's posted.
- A repair gets no credit for meeting a wish that's broken now. A second or third repair isn't offered if one that costs no more moves just some of the same groups.
- A plan judges wishes as `GET /wishes` does. One is neither met nor broken while either guest has no table or can't sit, and a guest who waits for room counts as being at that table.
- When a plan supposes that every awaited guest accepts, it counts a child whose adult is awaited, but not one whose adult has declined.
- A request that's marked as both a plan and a repair is a plan. Once part of a plan is taken, the whole of it is `out_of_date`, but its other moves can still be posted.
- Wishes never block a move. They're deleted with either of their guests.
- Meals are free text, `standard` by default, and are counted in lower case, without surrounding spaces, and however their accents were typed. Direction marks and zero-width spaces are ignored, any run of spaces is one plain space, and `’` is `'`. Zero-width joiners and non-joiners are kept, since they change how a word looks. The caterer sees that text, and the chart shows what was typed. Unseated guests' meals are listed apart, and are in the total.
- A meal of nothing but such marks and spaces gets 400. One that's already stored counts as `standard`, and doesn't stop other edits of its guest.
- An invitation works once, for 14 days, and only while whoever made it is a host.
- A helper who leaves takes their wishes and disputes along. The last host can't leave or step down, and if they close their account, the party is deleted.
- A member can have started 20 parties. A party can have 1,000 guests, 200 tables, 2,000 wishes, 1,000 disputes, 100 helpers and 100 unused invitations. A request has up to 50 moves, or 1,000 if it's a plan, a name 200 bytes and a note 1,000.
- The limit on wishes is for the whole party, though a relative who reaches it can work out how many the others have.
