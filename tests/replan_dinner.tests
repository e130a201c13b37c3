// Worked cases of planning README.md's dinner again, and the mistakes that `replan` refuses.

import chafing { Buffet, Entry, Gap, Kitchen, MenuItem, Minute, Pan, Plan, at }
import ./dinner {
  changed_dinner, dinner, dinner_limit, replan, rice, rice_entry, salmon, salmon_entry,
  without_slots,
}

// Returns the minutes at which each menu item's new pans go on.
fn new_pans(now: Minute, record: [Entry], buffet: Buffet = dinner()) -> List<List<Minute>> {
  replan(now, record, buffet).rotations
    .map(rotation => rotation.pans.map(pan => pan.on).filter(on => on >= now))
}

// A Gap's sentence says whether it's exact, and names its item, its minute and what's overdue.
fn refusal(now: Minute, record: [Entry], buffet: Buffet = dinner()) -> Text {
  _ = replan(now, record, buffet) catch e { return "{e}" }
  panic("there's a plan")
}

test "a pan that empties early is replaced at once, and the others keep their clocks" {
  plan = replan(at(18, 25), [salmon_entry([at(18)], end: at(18, 25)), rice_entry])
  expect plan.overdue == []
  expect plan.rotations.map(rotation => rotation.pans) == [
    [
      Pan { on: at(18), off: at(18, 25) },
      Pan { on: at(18, 25), off: at(19, 5) },
      Pan { on: at(19, 5), off: at(19, 30) },
    ],
    [Pan { on: at(17, 59), off: at(19, 30) }],
  ]
}

test "a party that runs on gets more pans" {
  record = chafing.plan(dinner(), dinner_limit).record_at(at(18, 41))
  expect new_pans(at(18, 41), record, dinner(closes: at(20, 10)))
    == [[at(19, 20), at(20)], [at(19, 59)]]
}

test "after a missed swap, the pan is overdue and is replaced now" {
  record = [salmon_entry([at(18)]), rice_entry]
  expect replan(at(18, 47), record).overdue == [salmon]
  expect new_pans(at(18, 47), record) == [[at(18, 47), at(19, 27)], []]
  expect refusal(at(18, 47), record, without_slots(at(18, 45), at(18, 50)))
    == "the kitchen can't keep up: Salmon at A has no pan at 18:47; Salmon at A is overdue"
}

test "a pan whose limit runs out just now isn't overdue" {
  record = [salmon_entry([at(18)]), rice_entry]
  expect replan(at(18, 40), record).overdue == []
  expect new_pans(at(18, 40), record) == [[at(18, 40), at(19, 20)], []]
}

test "a pan past its limit is overdue unless it came off before now" {
  expect replan(at(18, 47), [
    salmon_entry([at(18)], end: each(at(18, 47), at(19))),
    rice_entry,
  ]).overdue == [salmon]
  expect replan(at(18, 47), [salmon_entry([at(18)], end: at(18, 46)), rice_entry]).overdue == []
}

test "a refusal names all the overdue items, in the menu's order" {
  record = [Entry { item: rice, pans_on: [at(16)] }, salmon_entry([at(18)])]
  expect refusal(at(18, 47), record)
    == "the kitchen can't keep up: Rice at B has no pan at 18:47; Salmon at A and Rice at B are overdue"
}

test "a list of three overdue items reads as a sentence" {
  overdue = [salmon, rice, MenuItem { dish: "Peas", position: "C" }]
  expect "{Gap { item: rice, minute: at(19), attempt: [], is_exact: true, overdue }}".ends_with(
    "19:00; Salmon at A, Rice at B and Peas at C are overdue"
  )
}

test "a slot that a recorded pan has spent sends no more" {
  salmon_so_far = salmon_entry([at(18), at(18, 40)])
  expect refusal(at(18, 42), [salmon_so_far, Entry { ..rice_entry, end: at(18, 44) }])
    == "the kitchen can't keep up: Rice at B has no pan at 18:44"
  expect new_pans(at(18, 42), [salmon_so_far, Entry { ..rice_entry, end: at(18, 45) }])
    == [[at(19, 20)], [at(18, 45)]]
}

test "when an oven fails, a pan goes on early to get over the break" {
  record = [salmon_entry([at(18)]), rice_entry]
  expect new_pans(at(18, 10), record, without_slots(at(18, 30), at(19)))
    == [[at(18, 29), at(19, 9)], []]
  expect refusal(at(18, 10), record, without_slots(at(18, 30), at(19, 10)))
    == "the kitchen can't keep up: Salmon at A has no pan at 19:09"
}

test "the pans of a dish that has left the menu still count against the kitchen" {
  record = [salmon_entry([at(18), at(18, 40)]), rice_entry]
  expect refusal(at(18, 42), record, changed_dinner())
    == "the kitchen can't keep up: Chicken at A has no pan at 18:42; "
      + "take off Salmon at A, which has left the menu"
  expect new_pans(at(18, 45), record, changed_dinner()) == [[at(18, 45)], []]
}

test "a dish that has left the menu is never overdue" {
  expect replan(at(19), [salmon_entry([at(18)]), rice_entry], changed_dinner()).overdue == []
}

test "a messy past isn't judged" {
  record = [
    salmon_entry([at(18, 5), at(18, 55), at(18, 56)]),
    Entry { item: rice, pans_on: [at(17, 30)] },
  ]
  expect replan(at(18, 57), record).overdue == []
  expect new_pans(at(18, 57), record) == [[], []]
}

test "no pan goes on before now, even at opening" {
  expect refusal(at(18), []) == "the kitchen can't keep up: Rice at B has no pan at 18:00"
}

test "now has to be during service" {
  expect replan(at(17, 59), []) fails :now_outside_service(1079)
  expect replan(at(19, 30), [rice_entry]) fails :now_outside_service(1170)
}

test "each mistake in a record names its item" {
  now = at(18, 25)
  expect replan(now, [
    rice_entry,
    salmon_entry([at(18)]),
    salmon_entry([at(18, 10)]),
  ]) fails :repeated_entry(MenuItem { dish: "Salmon", .. })
  expect replan(now, [rice_entry, salmon_entry([at(18, 25)])]) fails :pan_not_before_now(MenuItem {
    dish: "Salmon",
    ..,
  })

  expect replan(now, [rice_entry, salmon_entry([at(18, 10), at(18, 10)])]) fails :pans_out_of_order(
    MenuItem { dish: "Salmon", .. }
  )
  expect replan(now, [rice_entry, salmon_entry([at(18)], end: at(18))]) fails :end_not_after_pan(
    MenuItem { dish: "Salmon", .. }
  )
  expect replan(now, [rice_entry, salmon_entry([], end: at(18, 20))]) fails :end_without_pan(
    MenuItem { dish: "Salmon", .. }
  )
}

test "a mistake in the buffet comes before one in the record" {
  expect chafing.replan(dinner(), (_, _) => none, at(17), [rice_entry, rice_entry]) fails :no_limit(
    _
  )
}
