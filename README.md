# chafing
This Stet package is for programs that help caterers run a long hot buffet. It plans when each fresh pan leaves the kitchen and when each old one comes off, so that no pan is held past its limit and every dish is on the line for the whole of service. It returns a run sheet for the line staff, or names the first dish and minute that would go uncovered. When the evening doesn't go to plan, it can plan the rest again. Before you use that, read [Keeping guests safe](#keeping-guests-safe).

## Planning a buffet
Add the package to your project with `stet add PATH_TO_THIS_FOLDER catering/chafing`. Then give `plan` the menu, the line positions, the hours, the kitchen's capacity and a lookup for holding limits.

```stet
import catering/chafing { Buffet, Kitchen, MenuItem, Position, at }

fn main() {
  // These limits are made up. Take real ones from your own food code.
  limits = Map<Text, Int>.of_pairs([("Salmon/burner", 40), ("Rice/steam", 120)])
  buffet = Buffet {
    menu: [MenuItem { dish: "Salmon", position: "A" }, MenuItem { dish: "Rice", position: "B" }],
    positions: [Position { name: "A", method: "burner" }, Position { name: "B", method: "steam" }],
    opens: at(18),
    closes: at(19, 30),
    kitchen: Kitchen.steady(at(17, 45), at(19, 30), pans_per_slot: 1),
  }

  plan = chafing.plan(buffet, (dish, method) => limits.get("{dish}/{method}"))
  Console.print(plan.run_sheet())
}
```
```text
Service from 18:00 to 19:30

Time   Position  Dish    Action                        Comes off
17:59  B         Rice    Put on pan 1                  19:30
18:00  A         Salmon  Put on pan 1                  18:40
18:40  A         Salmon  Put on pan 2, take off pan 1  19:20
19:20  A         Salmon  Put on pan 3, take off pan 2  19:30
19:30  A         Salmon  Take off pan 3
19:30  B         Rice    Take off pan 1
```
- Times are minutes since midnight, so `at(25, 30)` is 1:30 the next morning.
- The kitchen may have a different capacity in each five-minute slot, as in `Kitchen { starts: at(17, 45), capacity: [3, 3, 1, 0, 1] }`. It sends the opening pans too, so start it before service if they don't fit in one slot.
- The lookup is asked once for each menu item. It gets the dish and its position's holding method, and returns minutes, or none if it doesn't know.
- A plan has `rotations`, one for each menu item, in the menu's order. Each of a rotation's `pans` leaves the kitchen and goes on the line at `on`, and comes off at `off`.
- To give the guests who are still in line a few minutes after closing, set the buffet's `grace_minutes`. Each last pan then stays out that much longer, unless it reaches its limit first. No new pan goes on for it.

If there's no plan, the call fails with one of these, each of which prints as a sentence. demo/main.stet shows how to handle one.

| Failure | What it means |
|-|-|
| `Mistake` | The input is wrong. For example, two dishes share a position, or the lookup has no limit for one. |
| `Gap` | The kitchen can't keep up. `item` and `minute` say where the best schedule that was found first fails, and `attempt` has its pans. |
| `Undecided` | The search was stopped before it could tell whether a plan exists. `gap` says where its best attempt fails. |

## Planning again
When a pan empties early, a swap is late or the kitchen falls behind, call `replan` with the buffet as it now stands, the current minute and a record of the pans so far. `record_at` gives the record of having followed a plan up to, but not including, a minute, and you correct what differed. These lines carry on in the `main` above, after guests have emptied the salmon at 18:25:

```stet
  var record = plan.record_at(at(18, 25))
  for edit entry in record {
    if entry.item.dish == "Salmon" { entry.end = at(18, 25) }
  }

  rest = chafing.replan(buffet, (dish, method) => limits.get("{dish}/{method}"), at(18, 25), record)
  Console.print(rest.run_sheet())
```
```text
Service from 18:00 to 19:30, planned again at 18:25

Time   Position  Dish    Action                        Comes off
18:25  A         Salmon  Put on pan 2, take off pan 1  19:05
19:05  A         Salmon  Put on pan 3, take off pan 2  19:30
19:30  A         Salmon  Take off pan 3
19:30  B         Rice    Take off pan 1
```
The record has an `Entry` for each item that has had a pan. Its `pans_on` are the minutes at which those pans went on. It may also have an `end`, when the latest pan came off or will be empty, and that pan's `limit`, which `record_at` fills in.

The pan that's on the line keeps its clock. It may serve until its end or its limit, which is the shorter of its entry's and the lookup's. If its limit has already run out, it's `overdue` and comes off now. So does the pan of a dish that has left the menu. The new plan may move later swaps, even if nothing has changed.

## Keeping guests safe
- **An end that's before now means that the pan has come off, even if it began as a forecast.** If that pan is still out, remove the end, or move it to now or later. Otherwise the pan can't be overdue, and nothing will say to take it off.
- **An entry with no limit is judged by the lookup alone.** Changing its position's method could then give an old pan longer, so keep the limits that `record_at` gives. If you add a pan to an entry, set or remove its limit and its end, since they're now about that pan.
- **After a refusal, take off the pans that it names.** A refusal has no run sheet. A `Gap` lists the pans that are past their limit in `overdue`, and those of dishes that have left the menu in `dropped`. `Undecided` has both in its `gap`, and the sentence names them too. A `Mistake` names none, so correct it and ask again.

## Speed and `Undecided`
With capacity to spare, a week of 60 dishes is planned in milliseconds. A stretched kitchen takes some searches, and most refusals still come within a second. A hard case can take many seconds, or minutes with hundreds of dishes or weeks of service, and that's likelier when planning again.

Each search stops after `max_dead_ends`, an optional last argument that's 100,000 by default. A smaller one answers sooner. A stopped search may leave the answer `Undecided`, or give a `Gap` whose `is_exact` is false, which means that the kitchen can't keep up but might last longer than it says. About a third of our test evenings with no pan to spare were `Undecided`, and about one in twenty with a tenth more pans. Adding capacity helps more than a longer search does. Any change to a tight buffet can tip it either way, and so can planning again when the old plan would still work.

## What's proved
These hold for a buffet of any size. After `replan`, they're about the minutes from now on and the schedules that keep to the record.

Every plan, and every refusal's `attempt`, keeps these rules:
- No pan in a rotation stays longer than the lookup's limit, or after the grace period. None goes on at or after closing.
- A replacement pan goes on in the minute that its predecessor comes off.
- Every new pan leaves in one of the kitchen's slots, and not before now. No slot gets more new pans than the recorded ones leave room for.
- A menu item's pan that's on the line and isn't overdue keeps the minute at which it went on, and comes off by its entry's end and limit. No other recorded pan is counted on.

Each answer is true:
- In a plan, every menu item has a pan on the line in every minute of service. Its last pan stays until the grace period ends, unless it reaches its limit, its recorded end or the largest `Minute` first.
- A grace period never costs a pan or a plan. The same pans go on in the same minutes, and a refusal names the same item and minute.
- A refusal names the first gap in its `attempt`, and is only a `Gap` if no schedule could cover the service.
- If a `Gap` is exact, no schedule gets past its minute. None serves its item then without an earlier gap, or letting an item before it on the menu run out.
- If no search is stopped, a plan is found whenever one exists, and every `Gap` is exact.
- A `Mistake` is reported if the input has one, and never otherwise. What it says is true, and the buffet's come before the record's.
- `overdue` has just the menu items whose pans are overdue. A refusal's `dropped` has just the items that have left the menu and still have a pan on the line.

Every call ends, and none panics unless `at` is given an impossible time, or `Kitchen.steady` ends before it starts.

The proofs are for a lookup that reads any table of limits. One of your own could panic, never return, or change its answers. They also take Stet's own libraries to work as their claims say.

## What's only tested
- The run sheet says exactly what the plan does, and each failure's sentence says what it should. That includes telling staff to take off an overdue or dropped pan.
- `record_at` gives the record of staff who follow the sheet, and so carries a pan's limit from one plan to the next.
- `plan` takes the buffet's `opens` as the first minute of service. The proofs get that minute from the code that they check.
- The default search is long enough to be of use. The small buffets that the tests draw are all decided, and get the same answer as a model that tries every schedule.
- None of a plan's new pans could simply go on later, or be left out.
- A grace period doesn't change whether a refusal is exact or `Undecided`, and the last pans of its `attempt` stay out for it too.
- The lookup is asked once for each menu item, a record's mistakes are found in a fixed order, and `at` and `Kitchen.steady` return what they should.
- Each of 44 large refusals takes no more than five seconds. Nothing is proved about time or memory.
- A program that calls the package can be released, and the examples above print what's shown.

NOTES.md has the finer rules, and AGENTS.md says how to work on the package.
