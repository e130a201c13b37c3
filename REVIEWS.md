# Reviews

## 2027-01-07, at 7cbbe50
**No bug found.**

### What I tried
All of it went through a caller that took the package in with `stet add`.
- README.md's three examples, which print what it shows.
- 6,000 drawn buffets, and some 23,000 calls of `replan`, up to four in a row. Those had late swaps, empty pans, changed dishes, limits and hours, and grace periods of 0 to 300 minutes. A separate checker followed each sheet minute by minute, and checked limits, coverage, capacity, pan numbers, `overdue`, `record_at` and that no pan could go on later. Every call was repeated with no grace period, and gave the same pans and the same kind of answer.
- 2,000 evenings built from a known schedule, with up to twice its pans. None got a `Gap`, and none with a quarter more pans was `Undecided`. The odds are close to README.md's.
- About 1,200 kitchens with breaks, batches or an early stop, for up to 600 dishes or a week. The slowest took 7 seconds.
- Empty, wide and right-to-left names, line breaks and escape codes, a one-minute limit, minute 0, and the largest minute, limit and grace period.

### For the owner to decide
Each of these is as README.md or NOTES.md says, but could hurt a user. "The buffet" is README.md's.
1. **Changing a position's method can clear an overdue pan.** Salmon went on at 18:00 over a burner (limit 40), and its swap was missed. At 18:50, plan again with A changed to steam, where the lookup gives 120. Nothing is overdue, and the sheet leaves that pan out until 19:30. Should a pan keep the limit that it went on with, if that's shorter?
2. **A refusal doesn't mention the pan of a dish that has left the menu.** Salmon went on at 18:00 and is dropped from the menu. At 18:50, Rice is empty and the kitchen has no capacity. The whole answer is "the kitchen can't keep up: Rice at B has no pan at 18:50", and `overdue` is empty. A refusal has no sheet, so nothing tells staff to pull the salmon, which is ten minutes past its limit.
3. **With round numbers, a grace period can do nothing at all.** Serve four dishes with limits of 30, 40, 60 and 120 from 18:00 to 20:00, with four pans a slot and ten minutes' grace. All four last pans reach their limits at closing, so the whole line is still cleared at 20:00, and nothing says why. That bears on NOTES.md's open question.
4. **Easing a tight buffet can lose its plan.** Of 128 evenings that had nothing to spare and were planned, 7 became `Undecided` when one slot got one more pan, and 12 when service closed ten minutes sooner. One became `Undecided` when it was planned again from its own unchanged record.
5. **A refusal from `replan` slows down steeply on a very large menu.** Doubling the menu takes about 15 times as long, which README.md's figure for 200 dishes doesn't suggest. Take n dishes with a limit of 120, served from 17:00 to 24:00, with n/16 pans a slot until 22:00 and n/80 after. Now is 20:00, and dish i (from 0) went on 1 + i % 120 minutes ago. That took 0.14 seconds for 160 dishes, 3 for 320 and 45 for 640, where `plan` took 0.09 for the same four hours. I don't count it as a bug, since no real line has that many dishes.
