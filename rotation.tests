fn soup(limit: Limit, starts: [Minute]) -> Rotation {
  require every index in 1..starts.size { 0 < starts[index] - starts[index - 1] <= limit }
  require every start in starts { start < 100 }

  Rotation.new(MenuItem { dish: "soup", position: "A" }, limit, starts, 100)
}

test "a pan stays until it's replaced, or service closes" {
  expect soup(40, [10, 50, 75]).pans
    == [Pan { on: 10, off: 50 }, Pan { on: 50, off: 75 }, Pan { on: 75, off: 100 }]
}

test "a pan with no replacement still comes off at its limit" {
  expect soup(40, [10]).pans == [Pan { on: 10, off: 50 }]
}

test "a limit may be as long as an Int allows" {
  expect soup(Int.max_value(), [10]).pans == [Pan { on: 10, off: 100 }]
}

test "an item runs out when its last pan comes off" {
  expect soup(40, [10, 45]).runs_out(each(10, 20, 50)) == 85
}

test "an item runs out at opening if no pan is there" {
  expect soup(40, []).runs_out(20) == 20
  expect soup(40, [21, 50]).runs_out(20) == 20
  expect soup(5, [10]).runs_out(20) == 20
}
