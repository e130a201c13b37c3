// A refusal has no sheet, so it has to name the pans of dishes that have left the menu.

import chafing { Buffet, Entry, Gap, Kitchen, MenuItem, at }
import ./dinner { dinner, replan, rice, rice_entry, salmon, salmon_entry, with_method }

const beans = MenuItem { dish: "Beans", position: "C" }
const empty_rice = Entry { ..rice_entry, end: at(18, 50) }

// Rice is the whole menu, and the kitchen's last slot is the one at 18:40.
fn rice_only() -> Buffet {
  Buffet { ..dinner(), menu: [rice], kitchen: Kitchen.steady(at(17, 45), at(18, 45), 1) }
}

fn gap_for(record: [Entry], buffet: Buffet = rice_only()) -> Gap {
  _ = replan(at(18, 50), record, buffet) catch Gap(gap) { return gap }
  panic("there's a plan")
}

test "a refusal says to take off a dish that has left the menu" {
  // The pan may be old or fresh, and about to be empty.
  entry = each(
    salmon_entry([at(18)]),
    salmon_entry([at(18, 49)]),
    salmon_entry([at(18)], end: at(18, 50)),
    Entry { ..salmon_entry([at(18)]), limit: 40 },
  )
  gap = gap_for([entry, empty_rice])
  expect gap.is_exact and gap.overdue == [] and gap.dropped == [salmon]
  expect "{gap}"
    == "the kitchen can't keep up: Rice at B has no pan at 18:50; "
      + "take off Salmon at A, which has left the menu"
}

test "there's nothing to take off if the pan is off already, or there never was one" {
  gap = gap_for([each(salmon_entry([at(18)], end: at(18, 49)), salmon_entry([])), empty_rice])
  expect gap.dropped == []
  expect "{gap}" == "the kitchen can't keep up: Rice at B has no pan at 18:50"
}

test "the dropped dishes are named last, in the record's order, and aren't overdue" {
  record = [salmon_entry([at(18)]), rice_entry, Entry { item: beans, pans_on: [at(17, 50)] }]
  gap = gap_for(record, with_method("B", "burner", rice_only()))
  expect gap.overdue == [rice] and gap.dropped == [salmon, beans]
  expect "{gap}"
    == "the kitchen can't keep up: Rice at B has no pan at 18:50; Rice at B is overdue; "
      + "take off Salmon at A and Beans at C, which have left the menu"
}

test "a list of three dropped dishes reads as a sentence" {
  dropped = [salmon, beans, MenuItem { dish: "Peas", position: "D" }]
  gap = Gap { item: rice, minute: at(19), attempt: [], is_exact: each(true, false), dropped }
  expect "{gap}".ends_with(
    "19:00; take off Salmon at A, Beans at C and Peas at D, which have left the menu"
  )
}
