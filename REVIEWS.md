# Reviews

## 2027-01-07, at 7cbbe50
**No bug found.**

### What I tried
All of it went through a caller that took the package in with `stet add`.
- README.md's three examples, which print what it shows.
- 6,000 drawn buffets, and some 23,000 calls of `replan`, up to four in a row. Those had late swaps, empty pans, changed dishes, limits and hours, and grace periods of 0 to 300 minutes. A separate checker followed each sheet minute by minute, and checked limits, coverage, capacity, pan numbers, `overdue`, `record_at` and that no pan could go on later. Every call was repeated with no grace period, and gave the same pans and the same kind of answer.
- 2,000 evenings built from a known schedule, with up to twice its pans. None got a `Gap`, and none with a quarter more pans was `Undecided`. The odds are close to README.md's.
- About 1,200 kitchens with breaks, batches or an early stop, for up to 600 dishes or a week. The slowest took 7 seconds.
- Empty, wide and right-to-left names, line breaks and escape codes, a one-minute limit, minute 0, and the largest minute, limit and grace period.

### For the owner to decide
Each of these is as README.md or NOTES.md says, but could hurt a user. "The buffet" is README.md's.
1. **Changing a position's method can clear an overdue pan.** Salmon went on at 18:00 over a burner (limit 40), and its swap was missed. At 18:50, plan again with A changed to steam, where the lookup gives 120. Nothing is overdue, and the sheet leaves that pan out until 19:30. Should a pan keep the limit that it went on with, if that's shorter?
2. **A refusal doesn't mention the pan of a dish that has left the menu.** Salmon went on at 18:00 and is dropped from the menu. At 18:50, Rice is empty and the kitchen has no capacity. The whole answer is "the kitchen can't keep up: Rice at B has no pan at 18:50", and `overdue` is empty. A refusal has no sheet, so nothing tells staff to pull the salmon, which is ten minutes past its limit.
3. **With round numbers, a grace period can do nothing at all.** Serve four dishes with limits of 30, 40, 60 and 120 from 18:00 to 20:00, with four pans a slot and ten minutes' grace. All four last pans reach their limits at closing, so the whole line is still cleared at 20:00, and nothing says why. That bears on NOTES.md's open question.
4. **Easing a tight buffet can lose its plan.** Of 128 evenings that had nothing to spare and were planned, 7 became `Undecided` when one slot got one more pan, and 12 when service closed ten minutes sooner. One became `Undecided` when it was planned again from its own unchanged record.
5. **A refusal from `replan` slows down steeply on a very large menu.** Doubling the menu takes about 15 times as long, which README.md's figure for 200 dishes doesn't suggest. Take n dishes with a limit of 120, served from 17:00 to 24:00, with n/16 pans a slot until 22:00 and n/80 after. Now is 20:00, and dish i (from 0) went on 1 + i % 120 minutes ago. That took 0.14 seconds for 160 dishes, 3 for 320 and 45 for 640, where `plan` took 0.09 for the same four hours. I don't count it as a bug, since no real line has that many dishes.

## 2027-01-07, at 55ffd6f
**Two bugs found.** Neither is a wrong plan.

### Bugs
1. **A program that calls the package can't be released.**
   - **Input:** Make a project with `stet new DIR tool`, and remove its sample tests and src/rules.stet. Run `stet add PATH_TO_THIS_FOLDER catering/chafing`, and put README.md's first example in src/main.stet. Then run `stet accept` and `stet release`. This was with Stet 20270105-b000e3838.
   - **Right answer:** A release. SPEC.md asks for a package that other programs import, and this is how README.md says to use it.
   - **What happened:** Nothing is built, and it ends with `release: FAILED: 3 claims aren't proved (deps/catering.chafing/buffet.stet:117, deps/catering.chafing/problem.stet:122, deps/catering.chafing/proofs/reduction.stet:97)`. `stet prove` reports those proofs too. It failed in three new projects, one of them with a different caller, and also with `--fresh`, with `--thorough`, with a copy of proofs/found/, and with the package marked `trusted`.
   - **What works:** In the caller's project, `stet run`, `stet build` and `stet prove deps` pass. In a clone of the package, so do `stet prove --thorough`, `stet release` and a release of demo/main.stet, so the gate doesn't see this. I haven't established whether the package or the toolchain is at fault.
2. **A refusal from `replan` takes one or two minutes where `plan` takes a millisecond.**
   - **Input:** README.md's size, a week of 60 dishes. Dish i (from 0) is "D{i}" at "P{i}", and every limit is 30. Service is from `at(8)` to `at(180)`, and the kitchen is `Kitchen.steady(at(7), at(178), 20)`, so it has twice the pans that are needed but stops two hours early. Now is `at(12)`, and each dish has one recorded pan, which went on `1 + i % limit` minutes ago.
   - **Right answer:** The same gap, in about the time that `plan` takes with `opens: at(12)`. The ticket that added `replan` asked for that, and README.md promises it. Its one exception is a large menu, at an average of 0.4 seconds for 200 dishes, and it gives about 30 seconds for a refusal on this week.
   - **What happened:** Both say "D40 at P40 has no pan at 10:19+7", but `plan` took 0.001 seconds and `replan` took 71. The other rows change only the numbers shown, and the kitchen always stops two hours early. Each was run alone, from `stet build`. The last review's case 5 needed 640 dishes to be this slow.

     | Dishes | Hours left | Limit | Pans a slot | `plan` | `replan` |
     |-|-|-|-|-|-|
     | 60 | 168 | 20 | 30 | 1.3 ms | 128 s |
     | 60 | 168 | 30 | 20 | 1.0 ms | 71 s |
     | 60 | 72 | 30 | 20 | 0.4 ms | 13 s |
     | 60 | 24 | 30 | 20 | 0.1 ms | 1.3 s |
     | 200 | 12 | 30 | 67 | 0.3 ms | 14 s |
     | 200 | 4 | 30 | 67 | 0.2 ms | 1.9 s |

### What I tried
- Shipping a caller, as well as running one.
- Time and memory for 3,000 stretched kitchens, with 8 to 60 dishes and up to 16 hours, about half of them during service. The slowest took 4 seconds, and the largest 22 MB.
- `plan` against `replan` on 1,200 buffets with a few shared limits, for up to 200 dishes or a week.
- 1,500 evenings built from a known schedule, and planned again from that schedule's record. None got a `Gap`, and the two that were `Undecided` had nothing to spare. A separate checker passed every plan.
- Changing one argument on those evenings: the menu's order, `max_dead_ends`, and ten idle hours before the kitchen starts. No exact gap changed its minute, and a longer search never lost a plan.

### For the owner to decide
Each of these is as README.md or NOTES.md says, but could hurt a user. "The buffet" is README.md's.
1. **A forecast `end` can hide an overdue pan.** At 18:25, plan again with Salmon on at 18:00 and expected to be empty at 18:30. The swap at 18:30 is then missed. At 18:50, plan again from `record_at(at(18, 30))`, which still has that end. Nothing is overdue, and the sheet says only "Put on pan 2", though pan 1 is still out, ten minutes past its limit. Without the end, it says "take off pan 1 (overdue)". Should a forecast count as the pan having come off?
2. **Planning again can move swaps when nothing has changed.** Of 1,453 plans that were planned again from their own record, 151 changed. Ten of those used more pans, and five wanted a pan in that very minute that the old sheet didn't.
3. **The menu's order can decide whether there's a plan.** Of 47 evenings that were `Undecided`, three were planned once the menu was shuffled.
