// The record that `Plan.record_at` gives.

import chafing { Entry, Minute, at }
import ./dinner {
  changed_dinner, chicken, dinner, dinner_limit, replan, rice_entry, salmon_entry, with_limits,
}

test "a plan's record leaves out the minute in which it's taken" {
  plan = chafing.plan(dinner(), dinner_limit)
  expect plan.record_at(at(18, 40)) == with_limits([salmon_entry([at(18)]), rice_entry])
  expect plan.record_at(at(18, 41)) == with_limits([salmon_entry([at(18), at(18, 40)]), rice_entry])
}

test "an item that has had no pan has no entry" {
  plan = chafing.plan(dinner(), dinner_limit)
  expect plan.record_at(each(0, at(17, 59))) == []
  expect plan.record_at(at(18)) == with_limits([rice_entry])
}

test "the last pans have an end once they've come off at closing" {
  plan = chafing.plan(dinner(), dinner_limit)
  pans_on = [at(18), at(18, 40), at(19, 20)]
  expect plan.record_at(at(19, 30)) == with_limits([salmon_entry(pans_on), rice_entry])
  expect plan.record_at(at(19, 31)) == with_limits([
    salmon_entry(pans_on, end: at(19, 30)),
    Entry { ..rice_entry, end: at(19, 30) },
  ])
}

test "a plan made during service has the record that it was given, and then adds to it" {
  record: List<Entry> = [salmon_entry([at(18)], end: at(18, 25)), rice_entry]
  given = each(record, record.reversed())
  plan = replan(at(18, 25), given)
  expect plan.record_at(at(18, 25)) == given
  expect plan.record_at(at(18, 26)) == with_limits([salmon_entry([at(18), at(18, 25)]), rice_entry])
}

test "before now, the record has just the pans that had gone on" {
  given = [salmon_entry([at(18), at(18, 10)], end: at(18, 20)), rice_entry]
  plan = replan(at(18, 25), given)
  expect plan.record_at(at(18, 11)) == given
  expect plan.record_at(at(18, 10)) == [salmon_entry([at(18)]), rice_entry]
  expect plan.record_at(at(18)) == [rice_entry]
}

test "a pan that will be empty keeps its end until it's replaced" {
  given = [salmon_entry([at(18)], end: at(18, 30)), rice_entry]
  plan = replan(at(18, 10), given)
  expect plan.record_at(each(at(18, 11), at(18, 30))) == with_limits(given)
  expect plan.record_at(at(18, 31)) == with_limits([salmon_entry([at(18), at(18, 30)]), rice_entry])
}

test "a dish that has left the menu stays in the record, with the minute that it came off" {
  pans_on = [at(18), at(18, 40)]
  (given_end, end) =
    each<(Minute?, Minute)>((none, at(18, 45)), (at(19), at(18, 45)), (at(18, 43), at(18, 43)))
  plan = replan(at(18, 45), [salmon_entry(pans_on, given_end), rice_entry], changed_dinner())
  expect plan.record_at(at(18, 50)) == [
    salmon_entry(pans_on, end),
    Entry { item: chicken, pans_on: [at(18, 45)], limit: 60 },
    Entry { ..rice_entry, limit: 120 },
  ]
}

test "up to now, an entry keeps the limit that it was given, unless it loses its latest pan" {
  given = [Entry { ..salmon_entry([at(18), at(18, 10)]), limit: each(20, 90) }, rice_entry]
  plan = replan(at(18, 25), given)
  expect plan.record_at(each(at(18, 11), at(18, 25))) == given
  expect plan.record_at(at(18, 10)) == [salmon_entry([at(18)]), rice_entry]
}
