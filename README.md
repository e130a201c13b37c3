# chafing
A Stet package that plans a buffet's dish swaps, so that no pan is held past its limit and every menu item is on the line for the whole of service. You give it the menu, the hours, the line positions, the kitchen's capacity in each five-minute slot, and a lookup for holding limits. It returns a plan with a run sheet, or names the first item and minute that would go uncovered.

Add it to a project with `stet add PATH_TO_THIS_FOLDER catering/chafing`.

```stet
import catering/chafing { Buffet, Kitchen, MenuItem, Position, at }

fn main() {
  // These limits are made up. Take real ones from your own food code.
  limits = Map<Text, Int>.of_pairs([("Salmon/burner", 40), ("Rice/steam", 120)])
  buffet = Buffet {
    menu: [MenuItem { dish: "Salmon", position: "A" }, MenuItem { dish: "Rice", position: "B" }],
    positions: [Position { name: "A", method: "burner" }, Position { name: "B", method: "steam" }],
    opens: at(18),
    closes: at(19, 30),
    kitchen: Kitchen.steady(at(17, 45), at(19, 30), pans_per_slot: 1),
  }

  plan = chafing.plan(buffet, (dish, method) => limits.get("{dish}/{method}"))
  Console.print(plan.run_sheet())
}
```
```text
Service from 18:00 to 19:30

Time   Position  Dish    Action                        Comes off
17:59  B         Rice    Put on pan 1                  19:30
18:00  A         Salmon  Put on pan 1                  18:40
18:40  A         Salmon  Put on pan 2, take off pan 1  19:20
19:20  A         Salmon  Put on pan 3, take off pan 2  19:30
19:30  A         Salmon  Take off pan 3
19:30  B         Rice    Take off pan 1
```
demo/main.stet is a longer example, with a refusal.

## Using it
- **Times** are minutes since midnight, and `at(25, 30)` is 1:30 the next morning.
- **The kitchen** may have a different capacity in each slot, as in `Kitchen { starts: at(17, 45), capacity: [3, 3, 1, 0, 1] }`. It sends the opening pans too, so start it before service if they don't fit in one slot.
- **The lookup** gets a dish and its position's holding method, and returns minutes, or none if it doesn't know. It's asked once for each menu item. It can read your tables, but can't change them.
- **A plan** has `rotations`, one for each menu item, in the menu's order. Each has its `item`, its `limit` and its `pans`. A pan leaves the kitchen and goes on the line at `on`, and comes off at `off`.

`plan` fails with one of these, each of which prints as a sentence:

| Failure | What it means |
|-|-|
| `Mistake` | Service doesn't close after it opens, a position is unknown, shared or named twice, or a limit is missing or under a minute. |
| `Gap` | No schedule covers all of service. `item` and `minute` say where the best one found first fails, and `attempt` has its pans. |
| `Undecided` | The search was stopped before it could tell whether a plan exists. `gap` says where its best attempt fails. Add capacity, or pass a larger `max_dead_ends` than the default of 100,000. |

With capacity to spare, a week of 60 dishes is planned in milliseconds. A kitchen at the edge of what it can do takes a search, which ran for up to a second on an evening of 40 dishes, and several seconds on that week. If no search is stopped, a `Gap` is at the latest minute that any schedule could reach. Otherwise a longer search might put it off.

## What's proved
The scheduler itself isn't proved. Its answer is checked on every call, and a fault in it would end in a panic or a refusal. It's proved that every plan that's returned keeps these rules:
- No pan stays on the line longer than the lookup's limit for its dish and holding method. That's proved for a lookup that reads any table of limits (proved.stet).
- Every menu item has a pan on the line in every minute of service.
- A replacement pan goes on in the minute that its predecessor comes off.
- Every pan leaves in one of the kitchen's slots, and no slot has more pans than its capacity.

It's also proved that a refusal's gap is the first one in its `attempt`: the item has no pan in that minute of service, and every item had one until then.

## What's only tested
- That a plan is found whenever one exists, unless the answer is `Undecided`, and that no other schedule would get past a `Gap`. Small buffets are compared with a model that tries every possible schedule.
- That the run sheet says exactly what the plan does, by following it line by line.
- That no pan could simply be left out, and which `Mistake` is reported.
