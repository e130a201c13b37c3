// A pan keeps the limit that it was held to, when its position's method changes.

import chafing { Entry, Minute, at }
import ./dinner { dinner, dinner_limit, replan, salmon, with_method }

fn first_record(minute: Minute) -> List<Entry> {
  chafing.plan(dinner(), dinner_limit).record_at(minute)
}

test "a change of method doesn't clear a pan that's past its limit" {
  plan = replan(at(18, 50), first_record(at(18, 40)), with_method("A", "steam"))
  expect plan.overdue == [salmon]
  expect plan.run_sheet() == """
    Service from 18:00 to 19:30, planned again at 18:50

    Time   Position  Dish    Action                                  Comes off
    18:50  A         Salmon  Put on pan 2, take off pan 1 (overdue)  19:30
    19:30  A         Salmon  Take off pan 2
    19:30  B         Rice    Take off pan 1

    """
}
