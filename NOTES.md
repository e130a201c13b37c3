# Notes

## Open questions about the spec
None.

## Rules that must always hold
After planning again, these hold from now on, with the recorded pans counted. The past isn't judged.

1. No pan stays on the line longer than the limit that the lookup gives for it, or that its entry gives. One that's already overdue comes off now.
2. During service, every menu item has a pan on the line at every minute, or the plan is refused and the first gap is named.
3. A replacement pan goes on no later than the minute its predecessor comes off.
4. The kitchen is never asked for more pans in a slot than its stated capacity.
5. Nobody is told that the kitchen can't keep up when it can, or told for certain that an item runs out when it needn't.
6. Staff who follow the run sheet do exactly what the plan says.
7. Planning again never restarts a pan's clock, counts on an empty pan, or schedules anything before now.
8. A grace period never costs a pan or a plan. The same pans go on in the same minutes as without it, and a refusal names the same item and minute.
9. In a plan, no menu item's last pan comes off before closing, or after the grace period ends, which is at closing if there's none.
10. The sheet, or a `Gap` or an `Undecided`, names every overdue or dropped pan that's still on the line.

## Other rules
These are the ones that neither SPEC.md nor README.md gives.

- A dish that's listed at two positions is two menu items, and both are kept stocked. A position may be left empty, and an empty menu gives a plan with no rotations.
- Names are compared exactly, so "Left" and "left" are two positions.
- Service includes the minute it opens and not the minute it closes. Likewise a pan with a 40-minute limit that goes on at 18:00 is off by 18:40. A pan that goes on before service uses up its limit while it waits.
- Slots count from the kitchen's own start, which needn't be a multiple of five minutes. A pan may leave in any minute of a slot. `Kitchen.steady` leaves out a last slot that would be shorter than five minutes.
- A plan isn't promised to use the fewest possible pans.
- A buffet is a `Mistake` if service doesn't close after it opens, a position is unknown, shared or named twice, or a limit is missing or under a minute.
- There's no grace period unless one is given. A last pan whose limit runs out at closing gets none of it.
- If several items could run out in a gap's minute, the menu's order decides who gets a pan, and the gap names the first that can't have one. Items after it may run out then too, so dropping the named dish may not put the gap off. If the gap isn't exact, its sentence says so, and a different item might run out first.
- The run sheet lists visits by time, and then in the menu's order. A time on a later day is written as 01:30+1.

### Planning again
- The grace period is that of the buffet that's given. It isn't service, so now has to be before closing.
- An entry belongs to a dish at a position. So a dish that's moved has left the menu at its old position, and needs a new pan at its new one.
- An entry's limit is at least a minute. It's ignored if the entry has no pan, or its item has left the menu.
- The pan that's on the line is the first of its rotation's `pans`, unless it's overdue. Earlier pans are only in the record. A rotation's `limit` is the lookup's, which its new pans have.
- A pan whose limit runs out at now isn't overdue, and nor is one whose item has left the menu. `overdue` is in the menu's order, and `dropped` in the record's. A refusal's sentence names them in that order, after its gap.
- An item that has left the menu has no rotation, and stays in the record. Its pans still use up their slot's capacity. The lookup isn't asked about that item, and its position needn't exist any more.
- A slot that the record fills or overfills takes no more pans, and a gap may be at now.
- These are each a `Mistake`, and are looked for in this order: now is outside service, an item has two entries, an entry's minutes don't strictly rise, they aren't all before now, an end has no pan, and an end isn't after the latest pan went on.
- On the run sheet, pan numbers carry on from the record, a pan that's already off isn't taken off, and the action that takes off an overdue pan ends with " (overdue)". Items that have left the menu come first, in the record's order.
- Up to now, `record_at` gives the record that the plan was given, less any pans from that minute on. An entry that loses its latest pan loses its end and its limit.
- After now, `record_at` lists the items that have left the menu, and then the menu's that have had a pan. It keeps an end that was given until that pan is replaced, and adds one for a pan that the plan has taken off without a replacement. Each menu item's entry has the limit that the plan held its latest pan to, so one that's been shortened stays short for that pan, even if the method is changed back.
