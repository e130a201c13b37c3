# Notes

## Open questions about the spec
None.

## Rules that must always hold
1. No pan stays on the line longer than the limit that the lookup gives for it.
2. During service, every menu item has a pan on the line at every minute, or the plan is refused and the first gap is named.
3. A replacement pan goes on no later than the minute its predecessor comes off.
4. The kitchen is never asked for more pans in a slot than its stated capacity.
5. Nobody is told that the kitchen can't keep up when it can, or told for certain that an item runs out when it needn't.
6. Staff who follow the run sheet do exactly what the plan says.
7. Planning again never restarts a pan's clock, counts on an empty pan or one that's past the limit that its entry gives, or schedules anything before now.
8. After planning again, rules 1 to 6 hold from now on, with the recorded pans counted. The past isn't judged, and a pan that's already overdue comes off now.
9. A grace period never costs a pan or a plan. The same pans go on in the same minutes as without it, and a refusal names the same item and minute.
10. In a plan, no menu item's last pan comes off before closing, or after the grace period ends.
11. With no grace period, each of a plan's last pans comes off at closing.
12. The sheet, or a `Gap` or an `Undecided`, names every overdue or dropped pan that's still on the line.

## Other rules
- Each menu item names one line position, and a position holds one item. A dish that's listed at two positions is two menu items, and both are kept stocked, so a gap at either refuses the plan.
- A pan goes on, and its limit starts to run, in the minute that it leaves the kitchen.
- The opening pans count against the kitchen's capacity. Its slots may start before service does, and a pan that goes on early uses up its limit while it waits.
- If the search for the latest gap is stopped, a refusal names the first gap of the best attempt so far, in a `Gap` that isn't exact. The kitchen really can't cover the whole service, but it might last longer than that, and a different item might run out first.
- A `Gap` names one item. If several could run out in its minute, the menu's order decides who gets a pan, and the gap names the first that can't have one. Items after it may run out then too, so dropping the named dish may not put the gap off.
- A kitchen that can only just keep up may be left without a plan, as `Undecided`, with its best attempt. There's only one kind of search.
- Service includes the minute it opens and not the minute it closes. Likewise a pan with a 40-minute limit that goes on at 18:00 is off by 18:40.
- Slots count from the kitchen's own start, which needn't be a multiple of five minutes. A pan may leave in any minute of a slot, and none leaves after the last slot.
- `Kitchen.steady` leaves out a last slot that would be shorter than five minutes.
- No pan that a plan puts on could go on later or be left out, with the others left as they are. That wastes little food, but a plan isn't promised to use the fewest possible.
- Each item's last pan stays out until the grace period ends, or until its limit or its recorded end if that's sooner, even if that's at closing. It isn't replaced. That goes for a refusal's `attempt` too.
- A grace period that would run past the largest `Minute` ends at that minute.
- A position may be left empty, and an empty menu gives an empty plan.
- Names are compared exactly, so "Left" and "left" are two positions.
- The run sheet lists visits by time, and then in the menu's order. A time on a later day is written as 01:30+1.
- The package returns the run sheet as text, and the caller prints it.

### Planning again
- An entry's latest pan is still on the line unless its end is before now. It may serve until its limit, counted from when it went on, or its end, whichever is sooner. Its limit is the shorter of its entry's and the one that the lookup gives now, in service and in the grace period.
- An entry's limit is at least a minute, as its type says. It's ignored if the entry has no pan, or its item has left the menu.
- That pan is overdue if its item is on the menu and its limit ran out before now. One whose limit runs out at now isn't. A plan or a refusal lists the overdue items in the menu's order, and a refusal's sentence names them.
- A `Mistake` doesn't name the overdue or dropped items, since a buffet or a record that has a mistake may not say which they are.
- Recorded pans use up their slot's capacity, even if their item has left the menu. A slot that's full or overfull takes no more.
- An entry belongs to a dish at a position. So a dish that's moved has left the menu at its old position, and needs a new pan at its new one.
- An item that has left the menu has its pan taken off now, if it's still on the line. The lookup isn't asked about it, and its position needn't exist any more. A refusal lists those items in the record's order, and its sentence ends by naming them.
- The grace period is that of the buffet that's given. It isn't service, so now has to be before closing.
- `Gap` and `Undecided` are about the schedules that keep to the record, and a gap may be at now.
- The run sheet has only the visits from now on, and its heading ends with ", planned again at 18:25". Pan numbers carry on from the record, a pan that's already off isn't taken off, and the action that takes off an overdue pan ends with " (overdue)". Items that have left the menu come first, in the record's order.
- The buffet's mistakes come first, and then these, in this order: now is outside service, an item has two entries, an entry's minutes don't strictly rise, they aren't all before now, an end has no pan, and an end isn't after the latest pan went on.
- A plan's record at a minute leaves out what's done in that minute. It keeps an end that was given until that pan is replaced, and adds one for a pan that the plan has taken off without a replacement.
- Up to now, a plan's record is the one that it was given, less any pans from that minute on. An entry that loses its latest pan loses its end and its limit. After now, it lists the items that have left the menu and then the menu's. An item gets no new entry until it has had a pan.
- After now, a plan's record gives each menu item's latest pan the limit that the plan held it to. So a limit that's been shortened stays short for that pan, even if the method is changed back.
