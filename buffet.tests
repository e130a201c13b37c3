fn lunch() -> Buffet {
  Buffet {
    menu: [MenuItem { dish: "rice", position: "B" }, MenuItem { dish: "fish", position: "A" }],
    positions: [Position { name: "A", method: "burner" }, Position { name: "B", method: "steam" }],
    opens: 720,
    closes: 840,
    kitchen: Kitchen.steady(720, 840, 2),
  }
}

fn house_limit(dish: Str, method: Str) -> Int? {
  match (dish, method) {
    ("rice", "steam") => 120
    ("rice", "burner") => 60
    ("fish", "burner") => 30
    else => none
  }
}

test "an item's limit is for its dish and the method at its own position" {
  expect lunch().limits(house_limit) == [120, 30]
}

test "a dish may be served at two positions, with a limit for each" {
  var buffet = lunch()
  buffet.menu[1].dish = "rice"
  expect buffet.limits(house_limit) == [120, 60]
}

test "service has to last at least a minute" {
  expect Buffet { ..lunch(), closes: each(0, 720) }.limits(house_limit) fails :no_service_hours
  expect Buffet { ..lunch(), closes: 721 }.limits(house_limit).size == 2
}

test "two positions can't have one name" {
  var buffet = lunch()
  buffet.positions.push(Position { name: "A", method: "steam" })
  expect buffet.limits(house_limit) fails :repeated_position("A")
}

test "each item needs a position of its own" {
  var buffet = lunch()
  buffet.menu[1].position = "C"
  expect buffet.limits(house_limit) fails :unknown_position("C")
  buffet.menu[1].position = "B"
  expect buffet.limits(house_limit) fails :shared_position("B")
}

test "names are compared exactly" {
  var buffet = lunch()
  buffet.positions.push(Position { name: "a", method: "steam" })
  expect buffet.limits(house_limit) == [120, 30]
  buffet.menu[1].position = "A "
  expect buffet.limits(house_limit) fails :unknown_position("A ")
}

test "a limit that's missing, or under a minute, is refused" {
  minutes = each(0, -1, Int.min_value())
  expect lunch().limits((_, _) => none) fails :no_limit(MenuItem { dish: "rice", .. })
  expect lunch().limits((_, _) => minutes) fails :no_holding_time(MenuItem { dish: "rice", .. })
}

fn sentence(mistake: Mistake) -> Text { "{mistake}" }

test "each mistake has its own sentence" {
  rice = MenuItem { dish: "rice", position: "B" }
  expect sentence(:no_service_hours) == "service has to close after it opens"
  expect sentence(:repeated_position("A")) == "two positions are named A"
  expect sentence(:unknown_position("A")) == "the line has no position named A"
  expect sentence(:shared_position("A")) == "two menu items are at A"
  expect sentence(:no_limit(rice)) == "the lookup has no holding limit for rice at B"
  expect sentence(:no_holding_time(rice)) == "the holding limit for rice at B is less than a minute"
}

test "each mistake in a record has its own sentence" {
  rice = MenuItem { dish: "rice", position: "B" }
  expect sentence(:now_outside_service(1079)) == "now is 17:59, which is outside service"
  expect sentence(:repeated_entry(rice)) == "the record has two entries for rice at B"
  expect sentence(:pans_out_of_order(rice))
    == "the record has a pan of rice at B that isn't later than the one before it"
  expect sentence(:pan_not_before_now(rice))
    == "the record has a pan of rice at B that didn't go on before now"
  expect sentence(:end_without_pan(rice)) == "the record has an end for rice at B, but no pan"
  expect sentence(:end_not_after_pan(rice))
    == "the record's end for rice at B isn't after its latest pan went on"
}

test "a steady kitchen has only whole slots" {
  expect Kitchen.steady(600, 614, 3) == Kitchen { starts: 600, capacity: [3, 3] }
  expect Kitchen.steady(600, 600, 3).capacity.is_empty()
}

expect clock(0) == "00:00"
expect clock(1439) == "23:59"
expect clock(1530) == "01:30+1"
