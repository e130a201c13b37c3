import chafing { Buffet, Kitchen, MenuItem, Pan, Position, at }
import random
import ./model { Case }

fn late_supper(dish: Str) -> Buffet {
  Buffet {
    menu: [MenuItem { dish, position: "Left" }, MenuItem { dish: "Rice", position: "Right" }],
    positions: ["Left", "Right"].map(name => Position { name, method: "burner" }),
    opens: at(23),
    closes: at(24, 30),
    kitchen: Kitchen.steady(at(22, 45), at(24, 30), 1),
  }
}

fn supper_limit(dish: Str, _method: Str) -> Int? {
  if dish == "Rice" { 120 } else { 40 }
}

test "the sheet lists each visit in order, and carries on past midnight" {
  expect chafing.plan(late_supper("Crêpes"), supper_limit).run_sheet() == """
    Service from 23:00 to 00:30+1

    Time     Position  Dish    Action                        Comes off
    22:59    Right     Rice    Put on pan 1                  00:30+1
    23:00    Left      Crêpes  Put on pan 1                  23:40
    23:40    Left      Crêpes  Put on pan 2, take off pan 1  00:20+1
    00:20+1  Left      Crêpes  Put on pan 3, take off pan 2  00:30+1
    00:30+1  Left      Crêpes  Take off pan 3
    00:30+1  Right     Rice    Take off pan 1

    """
}

test "a line break in a dish's name can't add a line to the sheet" {
  sheet = chafing.plan(late_supper("Fish\n23:10  Left"), supper_limit).run_sheet()
  expect sheet.lines().size == 9
}

fn minute_of(clock: Str) -> Int {
  (clock[..2].to_int() else panic("no hour")) * 60 + (clock[3..].to_int() else panic("no minute"))
}

test "staff who follow the sheet put on and take off exactly the plan's pans" (seed: u64) {
  var rng = random.new(seed), limits = List<Int>()
  for _ in 0..=rng.below(4) { limits.push(12 + rng.below(60)) }
  case = Case { limits, opens: 10, closes: 11 + rng.below(200), starts: 0, capacity: [2; 42] }
  plan = chafing.plan(case.buffet(), (dish, _) => case.limit_of(dish))

  // `promised` is when the sheet said that each dish's current pan would come off.
  var pans = List.filled(limits.size, List<Pan>()), now = 0
  var put_on = Map<Int, Int>(), promised = Map<Int, Int>()
  for line in plan.run_sheet().lines()[3..] {
    words = line.words().list()
    expect minute_of(words[0]) >= now
    now = minute_of(words[0])
    dish = words[2].to_int() else panic("no dish")
    expect words[1] == "P{dish}"

    if line.lower_ascii().contains("take off pan {pans[dish].size + 1}") {
      expect promised.get(dish) == now
      pans[dish].push(Pan { on: put_on.swap_remove(dish) else panic("no pan is on"), off: now })
    }

    if line.contains("Put on pan {pans[dish].size + 1}") {
      expect not put_on.has(dish)
      put_on[dish] = now
      promised[dish] = minute_of(words[words.size - 1])
    }
  }

  expect put_on.is_empty()
  expect pans == plan.rotations.map(rotation => rotation.pans)
}
