// Worked cases of planning again, in which the menu or a method changes while the first pans are
// still on the line.

import chafing { Buffet, Entry, Gap, Kitchen, MenuItem, Minute, Pan, Position, Rotation, at }
import ./dinner { dinner, replan, rice, rice_entry, salmon, salmon_entry, with_limits, with_method }

const early_record: List<Entry> = with_limits([salmon_entry([at(18)]), rice_entry])

fn pans_on(rotation: Rotation) -> List<Minute> { rotation.pans.map(pan => pan.on) }

test "a dish that's moved comes off at its old position, and gets a new pan at its new one" {
  var buffet = Buffet { ..dinner(), menu: [rice, MenuItem { dish: "Salmon", position: "C" }] }
  buffet.positions.push(Position { name: "C", method: "steam" })
  expect replan(at(18, 20), early_record, buffet).run_sheet() == """
    Service from 18:00 to 19:30, planned again at 18:20

    Time   Position  Dish    Action          Comes off
    18:20  A         Salmon  Take off pan 1
    18:20  C         Salmon  Put on pan 1    19:30
    19:30  B         Rice    Take off pan 1
    19:30  C         Salmon  Take off pan 1

    """
}

test "a dish that comes back carries on its pans' numbers, and has nothing to take off" {
  rice_only = Buffet { ..dinner(), menu: [rice] }
  record = replan(at(18, 20), early_record, rice_only).record_at(at(18, 30))
  expect record[0] == Entry { item: salmon, pans_on: [at(18)], end: at(18, 20), limit: 40 }

  plan = replan(at(18, 50), record)
  expect plan.overdue == []
  expect plan.run_sheet().lines()[3] == "18:50  A         Salmon  Put on pan 2    19:30"
}

test "if the whole menu is dropped, the sheet only takes its pans off" {
  plan = replan(at(18, 20), early_record, Buffet { ..dinner(), menu: [] })
  expect plan.rotations == [] and plan.overdue == []
  expect plan.run_sheet().lines()[3..]
    == ["18:20  A         Salmon  Take off pan 1", "18:20  B         Rice    Take off pan 1"]
}

test "a limit that's been shortened stays short, though the method is changed back" {
  burner = with_method("B", "burner", dinner(closes: at(18, 55)))
  record = replan(at(18, 20), early_record, burner).record_at(at(18, 25))
  expect record[1] == Entry { ..rice_entry, limit: 30 }

  plan = replan(at(18, 25), record)
  expect pans_on(plan.rotations[0]) == [at(18), at(18, 40), at(19, 20)]
  expect plan.rotations[1].pans
    == [Pan { on: at(17, 59), off: at(18, 29) }, Pan { on: at(18, 29), off: at(19, 30) }]
}

test "the limit of an entry that has no pan is ignored" {
  plan = replan(at(18, 50), [Entry { item: salmon, pans_on: [], limit: 5 }, early_record[1]])
  expect plan.overdue == []
  expect plan.rotations[0].pans == [Pan { on: at(18, 50), off: at(19, 30) }]
  expect plan.run_sheet().lines()[3] == "18:50  A         Salmon  Put on pan 1    19:30"
}

test "a refusal holds a pan to its entry's limit, and names a dropped dish too" {
  kitchen = Kitchen.steady(at(17, 45), at(18, 45), 1)
  buffet = Buffet { ..with_method("A", "steam"), kitchen }
  beans = Entry { item: MenuItem { dish: "Beans", position: "C" }, pans_on: [at(17, 50)] }
  _ = replan(at(18, 50), early_record + [beans], buffet) catch Gap(gap) {
    expect gap.is_exact
    expect "{gap}"
      == "the kitchen can't keep up: Salmon at A has no pan at 18:50; Salmon at A is overdue; "
        + "take off Beans at C, which has left the menu"
    return
  }

  expect false
}
