# Notes

## Open questions about the spec
- **Who decides which dish stands where?** The planner does: each menu item names one line position, and a position holds one item. A dish that's listed at two positions is two menu items, and both are kept stocked, so a gap at either refuses the plan.
- **How long does a pan take to reach the line?** The spec gives no walking time, so a pan goes on, and its limit starts to run, in the minute that it leaves the kitchen.
- **Do the opening pans count against the kitchen's capacity?** Yes. The kitchen's slots may start before service does, and a pan that goes on early uses up its limit while it waits.

## Rules that must always hold
1. No pan stays on the line longer than the limit that the lookup gives for it.
2. During service, every menu item has a pan on the line at every minute, or the plan is refused and the first gap is named.
3. A replacement pan goes on no later than the minute its predecessor comes off.
4. The kitchen is never asked for more pans in a slot than its stated capacity.
5. Nobody is told that the kitchen can't keep up when it can.
6. Staff who follow the run sheet do exactly what the plan says.
