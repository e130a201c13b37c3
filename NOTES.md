# Notes

## Open questions about the spec
- **Who decides which dish stands where?** The planner does: each menu item names one line position, and a position holds one item. A dish that's listed at two positions is two menu items, and both are kept stocked, so a gap at either refuses the plan.
- **How long does a pan take to reach the line?** The spec gives no walking time, so a pan goes on, and its limit starts to run, in the minute that it leaves the kitchen.
- **Do the opening pans count against the kitchen's capacity?** Yes. The kitchen's slots may start before service does, and a pan that goes on early uses up its limit while it waits.
- **Which minute should a refusal name, if the search for the best one was stopped?** The first gap of the best attempt so far, in a `Gap` whose `is_exact` is false and whose sentence says that the search stopped. The kitchen really can't cover the whole service, but it might last longer than that, and a different item might run out first. The other choice is to report `Undecided`, which would hide that no plan exists.
- **Which item should a refusal name, if several could run out in its minute?** The menu's order decides who gets a pan, and the gap names the first item that can't have one. Items after it may run out then too, even one that no schedule could save, so dropping the named dish may not put the gap off. The other choice is to list them all.
- **May a kitchen that can only just keep up be left without a plan?** Yes, as `Undecided`, with its best attempt. No method is both fast and certain, and README.md says how often it happens. The other choice is a second kind of search, which rebooks the dishes while raising the price of crowded slots. A trial of one planned about a quarter of the undecided evenings that had no spare pans, and all 11 that had a tenth to spare, but it would be more code to keep proved.

## Rules that must always hold
1. No pan stays on the line longer than the limit that the lookup gives for it.
2. During service, every menu item has a pan on the line at every minute, or the plan is refused and the first gap is named.
3. A replacement pan goes on no later than the minute its predecessor comes off.
4. The kitchen is never asked for more pans in a slot than its stated capacity.
5. Nobody is told that the kitchen can't keep up when it can, or told for certain that an item runs out when it needn't.
6. Staff who follow the run sheet do exactly what the plan says.

## Other rules
- Service includes the minute it opens and not the minute it closes. Likewise a pan with a 40-minute limit that goes on at 18:00 is off by 18:40.
- Slots count from the kitchen's own start, which needn't be a multiple of five minutes. A pan may leave in any minute of a slot, and none leaves after the last slot.
- `Kitchen.steady` leaves out a last slot that would be shorter than five minutes.
- No pan could go on later with the others left as they are. That wastes little food, but a plan isn't promised to use the fewest possible. Every last pan comes off at closing.
- A position may be left empty, and an empty menu gives an empty plan.
- Names are compared exactly, so "Left" and "left" are two positions.
- The run sheet lists visits by time, and then in the menu's order. A time on a later day is written as 01:30+1.
- The package returns the run sheet as text, and the caller prints it.
