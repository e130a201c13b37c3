import chafing { Entry, at }
import ./dinner { dinner, dinner_limit, rice_entry, salmon_entry }

test "a plan's record leaves out the minute in which it's taken" {
  plan = chafing.plan(dinner(), dinner_limit)
  expect plan.record_at(at(18, 40)) == [salmon_entry([at(18)]), rice_entry]
  expect plan.record_at(at(18, 41)) == [salmon_entry([at(18), at(18, 40)]), rice_entry]
}

test "an item that has had no pan has no entry" {
  plan = chafing.plan(dinner(), dinner_limit)
  expect plan.record_at(each(0, at(17, 59))) == []
  expect plan.record_at(at(18)) == [rice_entry]
}

test "the last pans have an end once they've come off at closing" {
  plan = chafing.plan(dinner(), dinner_limit)
  pans_on = [at(18), at(18, 40), at(19, 20)]
  expect plan.record_at(at(19, 30)) == [salmon_entry(pans_on), rice_entry]
  expect plan.record_at(at(19, 31))
    == [salmon_entry(pans_on, end: at(19, 30)), Entry { ..rice_entry, end: at(19, 30) }]
}
