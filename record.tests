// The mistakes that `Progress.check` finds in a record.

import ./buffet { Kitchen }

const soup = MenuItem { dish: "soup", position: "A" }
const rice = MenuItem { dish: "rice", position: "B" }

// Service is from minute 10 to minute 30. The record's items needn't be on the menu.
fn check_at(now: Minute, record: [Entry]) {
  kitchen = Kitchen.steady(0, 30, 1)
  Progress { now, record }.check(Buffet { menu: [], positions: [], opens: 10, closes: 30, kitchen })
}

fn soup_entry(pans_on: [Minute], end: Minute? = none) -> Entry {
  Entry { item: soup, pans_on, end }
}

test "now may be any minute of service" {
  check_at(each(10, 29), [])
  expect check_at(each(9, 30), []) fails :now_outside_service(_)
}

test "an entry may have no pans, pans a minute apart, and an end before or after now" {
  entry =
    each(soup_entry([]), soup_entry([0, 18, 19]), soup_entry([5], end: 6), soup_entry([5], end: 99))
  check_at(20, [entry])
}

test "a dish at two positions has an entry for each" {
  other = Entry { item: MenuItem { dish: "soup", position: "B" }, pans_on: [5] }
  check_at(20, [soup_entry([5]), other])
}

test "each kind of mistake is looked for in the whole record before the next" {
  no_pan = Entry { item: rice, pans_on: [], end: 15 }
  expect check_at(9, [no_pan, no_pan]) fails :now_outside_service(9)
  expect check_at(20, [soup_entry([9, 8]), no_pan, no_pan]) fails :repeated_entry(MenuItem {
    dish: "rice",
    ..,
  })

  expect check_at(20, [no_pan, soup_entry([25, 8])]) fails :pans_out_of_order(MenuItem {
    dish: "soup",
    ..,
  })

  expect check_at(20, [no_pan, soup_entry([8, 25])]) fails :pan_not_before_now(MenuItem {
    dish: "soup",
    ..,
  })

  expect check_at(20, [soup_entry([5, 8], end: 7), no_pan]) fails :end_without_pan(MenuItem {
    dish: "rice",
    ..,
  })

  expect check_at(20, [soup_entry([5, 8], end: 7)]) fails :end_not_after_pan(MenuItem {
    dish: "soup",
    ..,
  })
}
