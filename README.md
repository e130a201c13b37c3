# chafing
A Stet package that plans a buffet's dish swaps, so that no pan is held past its limit and every menu item is on the line for the whole of service. You give it the menu, the hours, the line positions, the kitchen's capacity in each five-minute slot, and a lookup for holding limits. It returns a plan with a run sheet, or names the first item and minute that would go uncovered. During service, it can plan the rest again from a record of what has happened.

Add it to a project with `stet add PATH_TO_THIS_FOLDER catering/chafing`.

```stet
import catering/chafing { Buffet, Kitchen, MenuItem, Position, at }

fn main() {
  // These limits are made up. Take real ones from your own food code.
  limits = Map<Text, Int>.of_pairs([("Salmon/burner", 40), ("Rice/steam", 120)])
  buffet = Buffet {
    menu: [MenuItem { dish: "Salmon", position: "A" }, MenuItem { dish: "Rice", position: "B" }],
    positions: [Position { name: "A", method: "burner" }, Position { name: "B", method: "steam" }],
    opens: at(18),
    closes: at(19, 30),
    kitchen: Kitchen.steady(at(17, 45), at(19, 30), pans_per_slot: 1),
  }

  plan = chafing.plan(buffet, (dish, method) => limits.get("{dish}/{method}"))
  Console.print(plan.run_sheet())
}
```
```text
Service from 18:00 to 19:30

Time   Position  Dish    Action                        Comes off
17:59  B         Rice    Put on pan 1                  19:30
18:00  A         Salmon  Put on pan 1                  18:40
18:40  A         Salmon  Put on pan 2, take off pan 1  19:20
19:20  A         Salmon  Put on pan 3, take off pan 2  19:30
19:30  A         Salmon  Take off pan 3
19:30  B         Rice    Take off pan 1
```
demo/main.stet is a longer example, with a refusal.

## Using it
- **Times** are minutes since midnight, and `at(25, 30)` is 1:30 the next morning.
- **The kitchen** may have a different capacity in each slot, as in `Kitchen { starts: at(17, 45), capacity: [3, 3, 1, 0, 1] }`. It sends the opening pans too, so start it before service if they don't fit in one slot.
- **The lookup** gets a dish and its position's holding method, and returns minutes, or none if it doesn't know. It's asked once for each menu item. It can read your tables, but can't change them.
- **A plan** has `rotations`, one for each menu item, in the menu's order. Each has its `item`, its `limit` and its `pans`. A pan leaves the kitchen and goes on the line at `on`, and comes off at `off`.

`plan` fails with one of these, each of which prints as a sentence:

| Failure | What it means |
|-|-|
| `Mistake` | Service doesn't close after it opens, a position is unknown, shared or named twice, or a limit is missing or under a minute. |
| `Gap` | No schedule covers all of service. `item` and `minute` say where the best one found first fails, and `attempt` has its pans. If `is_exact` is false, a search was stopped, and a larger `max_dead_ends` might put the gap off. Its sentence then says so. |
| `Undecided` | The search was stopped before it could tell whether a plan exists. `gap` says where its best attempt fails. Add capacity, or pass a larger `max_dead_ends` than the default of 100,000. |

With capacity to spare, a week of 60 dishes is planned in milliseconds. A refusal, or a kitchen at the edge of what it can do, takes some searches. Of 200 such weeks, whose kitchens stop, slow down or take a break, nine refusals in ten came within a quarter of a second. Four weeks took several times as long. A few searches run to `max_dead_ends`, or near it, and then a call took up to two seconds on an evening, about 30 on that week, and two minutes on four weeks.

A kitchen with nothing to spare is the hard case. Of 200 evenings of 6 to 30 dishes, each with just the pans that one known schedule needs, 69 were `Undecided`. With a tenth more pans, 11 of 200 were. Adding capacity helps more than a longer search does, since ten times the default decided only 9 of 25. Still, an easier kitchen, or another order of the menu, may change whether a tight buffet is `Undecided`, either way.

## A grace period
To give the guests who are still in line a few minutes after closing, set the buffet's `grace_minutes`, which is 0 unless it's given. Carrying on in the example above:

```stet
  relaxed = Buffet { ..buffet, grace_minutes: 10 }
  Console.print(chafing.plan(relaxed, (dish, method) => limits.get("{dish}/{method}")).run_sheet())
```
```text
Service from 18:00 to 19:30

Time   Position  Dish    Action                        Comes off
17:59  B         Rice    Put on pan 1                  19:40
18:00  A         Salmon  Put on pan 1                  18:40
18:40  A         Salmon  Put on pan 2, take off pan 1  19:20
19:20  A         Salmon  Put on pan 3, take off pan 2  19:40
19:40  A         Salmon  Take off pan 3
19:40  B         Rice    Take off pan 1
```
- **It isn't service.** No pan goes on for it, and no buffet is refused because of it. `replan` uses the grace period of the buffet that it's given, and now still has to be before closing.
- **Holding limits still apply.** A last pan whose limit runs out during the grace period comes off then, even if that's at closing, and isn't replaced. With 45 minutes, the rice above comes off at 19:59 and the salmon at 20:00. Likewise, after `replan`, a recorded pan comes off at its `end` if that's sooner.

## Planning again
When a pan empties early, a swap is late or the kitchen falls behind, call `replan` with the buffet as it now stands, the current minute and a record. Take the record from the plan that you were following, and correct what differed. Here, carrying on in the first example, guests have emptied the salmon at 18:25:

```stet
  var record = plan.record_at(at(18, 25))
  for edit entry in record {
    if entry.item.dish == "Salmon" { entry.end = at(18, 25) }
  }

  rest = chafing.replan(buffet, (dish, method) => limits.get("{dish}/{method}"), at(18, 25), record)
  Console.print(rest.run_sheet())
```
```text
Service from 18:00 to 19:30, planned again at 18:25

Time   Position  Dish    Action                        Comes off
18:25  A         Salmon  Put on pan 2, take off pan 1  19:05
19:05  A         Salmon  Put on pan 3, take off pan 2  19:30
19:30  A         Salmon  Take off pan 3
19:30  B         Rice    Take off pan 1
```
- **An `Entry`** has an `item`, the minutes at which its pans went on (`pans_on`), and optionally an `end` and a `limit` for its latest pan. The end is the minute when that pan came off, or will be empty. An item that has had no pan needs no entry.
- **An end that's before now means that the pan has come off,** even if it began as a forecast. If that pan is still out, remove the end, or move it to now or later. Otherwise the pan can't be overdue, and nothing will say to take it off.
- **`record_at`** gives the record of having followed any plan up to, but not including, a minute. Each menu item's entry has the limit that the plan held its latest pan to. Up to the minute when a plan was made, its record is the one that it was given, less any later pans, and an entry that loses its latest pan loses its limit.
- **The pan on the line** may serve until its limit, counted from when it went on, or its end, whichever is sooner. It's the first of its rotation's `pans`, and the others go on now or later. Earlier pans are only in the record.
- **That pan's limit** is the shorter of its entry's and the lookup's, so changing a position's method can't give it longer. New pans have the lookup's, which is the rotation's `limit`. **An entry with no limit is judged by the lookup alone.** If you add a pan to an entry, set or remove its limit and its end, since they're now about that pan.
- **An overdue pan** is one that's still on the line, though its limit ran out before now. It comes off now, and isn't in the rotation. A plan or a `Gap` lists those items in `overdue`, and `Undecided` has them in its `gap`. The run sheet and a refusal's sentence name them too.
- **The past isn't judged,** but recorded pans use up their slot's capacity.
- **An item that has left the menu** has its pan taken off now. It has no rotation, and stays in the record. A refusal has no sheet, so a `Gap` lists those whose pan is still on the line in `dropped`, and `Undecided` has them in its `gap`. The sentence then ends as in "take off Salmon at A, which has left the menu".

`replan` fails as `plan` does, among the schedules that keep to the record. It's also a `Mistake` if now is outside service, an item has two entries, an entry's minutes don't strictly rise or aren't all before now, or an end has no pan or isn't after the latest pan went on.

It takes about as long as planning a service of the remaining length, plus the time to read the record. On those 200 weeks, the median refusal took 0.08 seconds, against 0.06 before service. But either call may need searches where the other needs none. With a kitchen that stops two hours early, a week of 60 dishes was refused in 0.3 to 0.5 seconds, where `plan` took a millisecond. An evening of 640 dishes whose kitchen slows down took 0.2 seconds, against 0.03. bench/main.stet times those.

The slow case is again a search that runs to `max_dead_ends`, or near it. With hundreds of dishes and several limits, that's likelier during service, and each such search takes longer. About one refusal in six of that size took 3 to 20 seconds, and the worst, with 640 dishes, took minutes. A smaller `max_dead_ends` gives a quicker answer, which may not be exact.

**The new plan may move swaps, though nothing has changed.** In a kitchen with nothing to spare, it may even be `Undecided` when the old plan would still work.

## What's proved
These hold for a buffet of any size, and for both `plan` and `replan`. After `replan`, they're about the minutes from now on and the schedules that keep to the record.

Every plan, and every refusal's `attempt`, keeps these rules:
- No pan in a rotation stays on the line longer than the lookup's limit for its dish and holding method, or after the grace period ends. None goes on at or after closing.
- A replacement pan goes on in the minute that its predecessor comes off.
- Every new pan leaves in one of the kitchen's slots, and no slot gets more new pans than it has room for, once the recorded ones are counted.
- No new pan goes on before now.
- A menu item's pan that's on the line and isn't overdue is the first in its rotation. It keeps the minute at which it really went on, and comes off by its recorded end and within the limit that its entry gives. No other recorded pan is in a rotation.

Each answer is true:
- In a plan, every menu item has a pan on the line in every minute of service.
- In a plan, no menu item's last pan comes off before closing. It stays until the grace period ends, unless it reaches its limit, its recorded end or the largest `Minute` first.
- A grace period never costs a pan or a plan. The same pans go on in the same minutes as without it. A buffet is only refused if it would be without it, and the gap has the same item and minute.
- A refusal's gap is the first one in its `attempt`: the item has no pan in that minute of service, and every item had one until then.
- `Gap` is only reported if no schedule at all could cover the service.
- If a `Gap` is exact, no schedule could keep the whole menu on the line through its minute. To serve the named item in that minute, a schedule would have to have an earlier gap, or let an item before it on the menu run out.
- If no search is stopped, every `Gap` is exact and the answer is never `Undecided`, so a plan is found whenever one exists.
- `Mistake` is reported if there's one in the buffet, the record or `now`, and never otherwise. What it says is true, and a mistake in the buffet is reported first.
- After `replan`, `overdue` has just the menu items whose pans are overdue, in the menu's order. It never has a dish that has left the menu, however old its pan is.
- After `replan`, a refusal's `dropped` has just the items that have left the menu and still have a pan on the line, in the record's order.

Every call ends, and none panics unless it breaks a `require`: `at` needs a minute under 60 and a time that fits in a `Minute`, and `Kitchen.steady` can't end before it starts.

### Where the proofs stop
- After `replan`, an overdue pan and the pan of a dish that has left the menu are in no rotation. It's the run sheet or a refusal's sentence that says to take them off, and that's only tested.
- For `plan`, the proofs take the first minute of service from the code that they check (`Progress.opens`). That it's the buffet's `opens` is only tested.
- What's said of `plan` and `replan` is proved for a lookup that reads any table of limits (proved.stet). A lookup of your own could panic, never return, or answer differently when it's asked again.
- Nothing is proved about how long a call takes, how much memory it needs, or how often a search is stopped.
- The proofs take Stet's own libraries to work as their claims say.

## What's only tested
- That the run sheet says exactly what the plan does, by following it word for word, for up to 30 dishes and three days.
- The same for the sheet after `replan`, including its pan numbers, for up to four dishes with random records.
- What `record_at` returns, which is compared with the record of staff who follow that sheet. So it's only tested that a pan's limit gets from one plan to the next, on drawn services whose limits keep changing.
- That the default search is long enough to be of use, and that a larger `max_dead_ends` makes it longer. The small buffets that the tests draw are all decided, and get the same answer as a model that tries every schedule.
- That a grace period doesn't change whether a refusal is an exact `Gap`, an inexact one or `Undecided`, and that the last pans of a refusal's `attempt` stay out for it too.
- That none of a plan's new pans could simply go on later, or be left out.
- The sentence that each failure prints as, the order in which a record's mistakes are found, and that the lookup is asked once for each menu item.
- What `at` and `Kitchen.steady` return.
- That a large refusal takes no more than five seconds, for 44 services of up to a week or 640 dishes (test/refusals.sh).
- That a program which calls the package can be released, for the examples above and the demo (slow/ship.sh). That takes minutes, so `stet test --scripts` doesn't run it. Run it after changing the code or a proof.

The tests also check the proved rules against that model, and on evenings of 6 to 30 dishes whose kitchens are made to fit a known schedule. Those evenings are planned again halfway through, and the model is also given drawn records with late, empty and overdue pans.
