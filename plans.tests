// Which rotations `Plan.new` takes for a plan, and which gap it names in the others.

import ./buffet { Kitchen, Position }

fn are_starts(starts: [Minute]) -> Bool {
  starts.all(start => start < 30)
    and every index in 1..starts.size { 0 < starts[index] - starts[index - 1] <= 10 }
}

// Soup and rice, each with a limit of 10 minutes, are served from minute 10 to minute 30.
fn plan_of(soup: [Minute], rice: [Minute]) -> Plan {
  require are_starts(soup) and are_starts(rice)

  menu = [MenuItem { dish: "soup", position: "A" }, MenuItem { dish: "rice", position: "B" }]
  buffet = Buffet {
    menu,
    positions: menu.map(item => Position { name: item.position, method: "burner" }),
    opens: 10,
    closes: 30,
    kitchen: Kitchen { starts: 0, capacity: [10; 6] },
  }

  rotations = [Rotation.new(menu[0], 10, soup, 30), Rotation.new(menu[1], 10, rice, 30)]
  Plan.new(buffet, Progress {}, rotations, is_exact: true)
}

test "rotations that last until closing make a plan" {
  expect plan_of([10, 20], [9, 19, 29]).rotations.size == 2
}

test "the last minute of service has to be covered too" {
  expect plan_of([10, 20], [9, 19]) fails Gap {
    item: MenuItem { dish: "rice", .. },
    minute: 29,
    ..,
  }
}

test "the earliest gap is named, and a tie goes to the first item on the menu" {
  expect plan_of([10], [9]) fails Gap { item: MenuItem { dish: "rice", .. }, minute: 19, .. }
  expect plan_of([10], [10]) fails Gap { item: MenuItem { dish: "soup", .. }, minute: 20, .. }
}

test "a gap says which item has no pan, and when" {
  _ = plan_of([10, 20], [11, 21]) catch gap {
    expect "{gap}" == "the kitchen can't keep up: rice at B has no pan at 00:10"
    return
  }

  expect false
}
