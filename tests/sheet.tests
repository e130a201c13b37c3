import chafing { Buffet, Entry, Kitchen, MenuItem, Pan, Position, at }
import random
import ./answers { plan_of }
import ./dinner { changed_dinner, replan, rice, rice_entry, salmon_entry }
import ./draw
import ./model { Case }

fn late_supper(dish: Str) -> Buffet {
  Buffet {
    menu: [MenuItem { dish, position: "Left" }, MenuItem { dish: "Rice", position: "Right" }],
    positions: ["Left", "Right"].map(name => Position { name, method: "burner" }),
    opens: at(23),
    closes: at(24, 30),
    kitchen: Kitchen.steady(at(22, 45), at(24, 30), 1),
  }
}

fn supper_limit(dish: Str, _method: Str) -> Int? {
  if dish == "Rice" { 120 } else { 40 }
}

test "the sheet lists each visit in order, and carries on past midnight" {
  expect chafing.plan(late_supper("Crêpes"), supper_limit).run_sheet() == """
    Service from 23:00 to 00:30+1

    Time     Position  Dish    Action                        Comes off
    22:59    Right     Rice    Put on pan 1                  00:30+1
    23:00    Left      Crêpes  Put on pan 1                  23:40
    23:40    Left      Crêpes  Put on pan 2, take off pan 1  00:20+1
    00:20+1  Left      Crêpes  Put on pan 3, take off pan 2  00:30+1
    00:30+1  Left      Crêpes  Take off pan 3
    00:30+1  Right     Rice    Take off pan 1

    """
}

test "a line break in a dish's name can't add a line to the sheet" {
  sheet = chafing.plan(late_supper("Fish\n23:10  Left"), supper_limit).run_sheet()
  expect sheet.lines().size == 9
}

test "after planning again, the sheet starts from now and carries on the pans' numbers" {
  expect replan(at(18, 25), [salmon_entry([at(18)], end: at(18, 25)), rice_entry]).run_sheet()
    == """
      Service from 18:00 to 19:30, planned again at 18:25

      Time   Position  Dish    Action                        Comes off
      18:25  A         Salmon  Put on pan 2, take off pan 1  19:05
      19:05  A         Salmon  Put on pan 3, take off pan 2  19:30
      19:30  A         Salmon  Take off pan 3
      19:30  B         Rice    Take off pan 1

      """
}

test "the sheet doesn't take off a pan that's already off" {
  sheet = replan(at(18, 25), [salmon_entry([at(18)], end: at(18, 20)), rice_entry]).run_sheet()
  expect sheet.lines()[3] == "18:25  A         Salmon  Put on pan 2                  19:05"
}

test "only the action that takes off an overdue pan says so" {
  expect replan(at(18, 47), [salmon_entry([at(18)]), rice_entry]).run_sheet().lines()[3..5] == [
    "18:47  A         Salmon  Put on pan 2, take off pan 1 (overdue)  19:27",
    "19:27  A         Salmon  Put on pan 3, take off pan 2            19:30",
  ]
}

test "a dish that has left the menu comes off before its successor goes on" {
  record = [salmon_entry([at(18), at(18, 40)]), rice_entry]
  expect replan(at(18, 45), record, changed_dinner()).run_sheet() == """
    Service from 18:00 to 19:30, planned again at 18:45

    Time   Position  Dish     Action          Comes off
    18:45  A         Salmon   Take off pan 2
    18:45  A         Chicken  Put on pan 1    19:30
    19:30  A         Chicken  Take off pan 1
    19:30  B         Rice     Take off pan 1

    """
}

test "after a messy past, pans that can last are only taken off at closing" {
  record = [
    salmon_entry([at(18, 5), at(18, 55), at(18, 56)]),
    Entry { item: rice, pans_on: [at(17, 30)] },
  ]
  expect replan(at(18, 57), record).run_sheet().lines()[3..]
    == ["19:30  A         Salmon  Take off pan 3", "19:30  B         Rice    Take off pan 1"]
}

// Reads a time such as 17:05 or 01:30+1.
fn minute_of(clock: Str) -> Int {
  (time, days) = clock.cut('+')
  expect time.size == 5 and time[2] == ':'
  hour = time[..2].to_int() else panic("no hour")
  minute = time[3..].to_int() else panic("no minute")
  expect hour < 24 and minute < 60
  ((days else "0").to_int() else panic("no day")) * 1440 + hour * 60 + minute
}

// Does just what each line of a plan's sheet says, and checks that the plan's pans are the result.
fn follow_sheet(case: Case) {
  plan = plan_of(case)
  sheet = plan.run_sheet()
  heading = sheet.lines()[0].words().list()
  expect (minute_of(heading[2]), minute_of(heading[4])) == (case.opens, case.closes)

  // `promised` is when the sheet said that each dish's current pan would come off.
  var pans = List.filled(case.limits.size, List<Pan>()), last_visit = (-1, 0)
  var put_on = Map<Int, Int>(), promised = Map<Int, Int>()
  for line in sheet.lines()[3..] {
    words = line.words().list()
    now = minute_of(words[0])
    dish = words[2].to_int() else panic("no dish")
    expect words[1] == "P{dish}"
    expect (now, dish) > last_visit
    last_visit = (now, dish)

    if put_on.swap_remove(dish) is some(on) {
      expect promised.get(dish) == now
      pans[dish].push(Pan { on, off: now })
    }

    taken_off = pans[dish].size
    if words[3] == "Take" {
      expect words[3..].join(" ") == "Take off pan {taken_off}"
    } else {
      swap = if taken_off == 0 { "" } else { ", take off pan {taken_off}" }
      expect words[3..words.size - 1].join(" ") == "Put on pan {taken_off + 1}{swap}"
      put_on[dish] = now
      promised[dish] = minute_of(words[words.size - 1])
    }
  }

  expect put_on.is_empty()
  expect pans == plan.rotations.map(rotation => rotation.pans)
}

test "staff who follow the sheet put on and take off exactly the plan's pans" (seed: u64) {
  var rng = random.new(seed), limits = List<Int>()
  for _ in 0..=rng.below(4) { limits.push(12 + rng.below(60)) }
  follow_sheet(Case {
    limits,
    opens: 10,
    closes: 11 + rng.below(200),
    starts: 0,
    capacity: [2; 42],
    grace_minutes: each(0, 1 + rng.below(40)),
  })
}

test "the sheet for 30 dishes and three days can be followed too" {
  limits = List.filled_by(30, n => [3, 45, 60, 90, 120, 240, 20][n % 7])
  capacity = List.filled(at(62) / 5, Size(20))
  follow_sheet(Case { limits, opens: at(18), closes: at(79), starts: at(17), capacity })
}

// Does just what each line of the sheet says, keeping a record as staff would, and checks it
// against the plan's own record before every minute.
fn follow_rest_of_sheet(case: Case) {
  plan = plan_of(case)
  now = case.earliest()
  menu = case.buffet().menu
  var kept = Map.of(case.record, entry => (entry.item, entry)), overdue = List<MenuItem>()
  var on_line = Set.of(
    case.record
      .filter(entry => not entry.pans_on.is_empty() and (entry.end else now) >= now)
      .map(entry => entry.item)
  )

  departed = case.record.map(entry => entry.item).filter(item => not menu.has(item))
  lines = plan.run_sheet().lines().map(line => Text(line))
  var next_line = 3
  for minute in now..=case.closes + case.grace_minutes + 1 {
    record = plan.record_at(minute)
    expect record.size == kept.size and record.all(entry => kept.get(entry.item) == entry)

    for item in departed + menu {
      words = (lines.get(next_line) else break).words().list()
      if (minute_of(words[0]), words[1], words[2]) != (minute, item.position, item.dish) {
        continue
      }

      next_line += 1

      edit entry = kept.get_or_insert(item, Entry { item, pans_on: [] })
      number = entry.pans_on.size
      if words[3] == "Take" {
        expect words[3..].join(" ") == "Take off pan {number}" and on_line.swap_remove(item)
        if plan.rotations.first_where(rotation => rotation.item == item) is some(rotation) {
          expect minute == rotation.pans.last()?.off
          expect case.closes <= minute <= case.closes + case.grace_minutes
        } else {
          expect minute == now
        }

        entry.end = minute
        continue
      }

      var action = "Put on pan {number + 1}"
      if not on_line.add(item) { action.add(", take off pan {number}") }
      if words.has("(overdue)") {
        action.add(" (overdue)")
        overdue.push(item)
        expect minute == now
      }

      expect words[3..words.size - 1].join(" ") == action
      pan = Pan { on: minute, off: minute_of(words[words.size - 1]) }
      expect plan.rotations.any(rotation => rotation.item == item and rotation.pans.has(pan))
      entry.pans_on.push(minute)
      entry.end = none
      entry.limit = none
    }

    // From now on, each menu item's pan is held to the lookup's limit too.
    for n, limit in case.limits {
      edit entry = kept.get(model.item(n)) else continue
      entry.limit = min(entry.limit else limit, limit)
    }
  }

  expect next_line == lines.size and on_line.is_empty() and overdue == case.overdue()
  for rotation in plan.rotations {
    expect rotation.pans.all(pan => kept[rotation.item].pans_on.has(pan.on))
  }
}

test "staff who follow the rest of a sheet clear the line, and keep the plan's record" (seed: u64) {
  var rng = random.new(seed), limits = List<Int>()
  for _ in 0..=rng.below(4) { limits.push(6 + rng.below(40)) }
  case = Case { limits, opens: 10, closes: 11 + rng.below(120), starts: 0, capacity: [30; 27] }
  grace_minutes = each(0, 1 + rng.below(40))
  follow_rest_of_sheet(draw.with_messy_record(Case { ..case, grace_minutes }, edit rng))
}
