import ./buffet { Kitchen, Limit }

fn problem_of(limits: [Limit], opens: Minute, closes: Minute, capacity: [Size]) -> Problem {
  Problem(limits, opens, closes, Kitchen { starts: 0, capacity })
}

test "with room to spare, each pan stays for its whole limit" {
  expect first_try(problem_of([12, 30], 3, 40, [9; 8])) == [[3, 15, 27, 39], [3, 33]]
}

test "no pan is sent for the minute that service closes" {
  expect first_try(problem_of([10], 0, 20, [1; 8])) == [[0, 10]]
}

test "when a slot is full, the item with the longer limit goes out in the one before" {
  expect first_try(problem_of([60, 20], 10, 30, [1; 6])) == [[9], [10]]
}

test "a pan goes out before the kitchen's break, and before its last slot ends" {
  expect first_try(problem_of([20], 0, 50, [1, 1, 1, 0, 0, 0, 1])) == [[0, 14, 34]]
}

test "a limit under five minutes takes several pans from one slot" {
  expect first_try(problem_of([2], 0, 10, [3, 2])) == [[0, 2, 4, 6, 8]]
}

test "an item's pans stop where no slot can help" {
  expect first_try(problem_of([10], 0, 60, [1, 0, 1, 0, 0, 0, 1])) == [[0, 10]]
  expect first_try(problem_of([10], 0, 60, [0, 1, 1])) == [[]]
}

test "tidying drops the pans that aren't needed, and moves the rest as late as it can" {
  expect tidied(problem_of([20], 7, 40, [1; 8]), [[0, 5, 10, 15, 20, 25, 30, 35]]) == [[7, 27]]
}

test "tidying keeps an early pan that's the only way over a break" {
  expect tidied(problem_of([7], 5, 23, [1, 1, 0, 1]), [[4, 9, 16]]) == [[4, 9, 16]]
}

test "tidying moves a pan into the slot that a later item leaves, and so saves one" {
  problem = problem_of([10, 15], 0, 20, [2, 1, 1, 2])
  expect tidied(problem, [[0, 5, 15], [0, 10]]) == [[0, 10], [0, 15]]
}

test "tidying takes an item past the gap if it can, so that another is named" {
  expect tidied(problem_of([20, 10], 0, 60, [2, 0, 1, 1]), [[0], [0, 10]]) == [[0, 19], [0, 10]]
}

test "a pan that's on the line is replaced when it's due, or not at all if it lasts" {
  problem = Problem([12, 40], 3, 30, Kitchen.steady(0, 30, 9), earliest: 3, held_until: [8, 30])
  expect first_try(problem) == [[8, 20], []]
  expect tidied(problem, [[3, 10, 20], [3]]) == [[8, 20], []]
}

test "taking the items in turn stops at the first that the kitchen can't serve" {
  problem = problem_of([10; 5], 0, 60, [5, 0, 3])
  var starts: Starts = [[0], [0], [0, 10], [0, 10], [0, 10]]
  expect serve_in_turn(problem, 10, 1, edit starts, 9) is :served and starts[0] == [0, 10]
  expect serve_in_turn(problem, 10, 5, edit starts, 9) is :impossible
  expect starts == [[0, 10], [0, 10], [0, 10], [0], [0]]
}

test "bisecting gives the last pans to the first items on the menu" {
  problem = problem_of([10; 5], 0, 60, [5, 0, 3])
  var starts: Starts = [[0], [0], [0, 10], [0, 10], [0, 10]]
  expect bisect_menu(problem, 10, edit starts, 9)
  expect starts == [[0, 10], [0, 10], [0, 10], [0], [0]]
}

test "bisecting changes nothing if every item can be served" {
  var starts: Starts = [[0], [0]]
  expect not bisect_menu(problem_of([10, 10], 0, 60, [2, 0, 2]), 10, edit starts, 9)
  expect starts == [[0], [0]]
}

test "bisecting changes nothing if a search is stopped" {
  problem = problem_of([10, 15, 100], 14, 300, [1; 60])
  best = propose(problem, 10_000).starts
  var starts = copy best
  expect not bisect_menu(problem, problem.reach(best), edit starts, 0) and starts == best
  expect bisect_menu(problem, problem.reach(best), edit starts, 10_000)
}
