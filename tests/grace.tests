import chafing { Buffet, Entry, Gap, Kitchen, MenuItem, Minute, Pan, Plan, Rotation, at }
import random
import ./answers { checked_answer }
import ./dinner {
  changed_dinner, dinner, dinner_limit, replan, rice, rice_entry, salmon_entry, with_limits,
  without_slots,
}
import ./draw
import ./model { Case }

fn with_grace(buffet: Buffet = dinner(), grace_minutes: Size = 10) -> Buffet {
  Buffet { ..buffet, grace_minutes }
}

fn plan_dinner(buffet: Buffet) -> Plan { chafing.plan(buffet, dinner_limit) }

// Returns when each menu item's last pan comes off.
fn last_offs(plan: Plan) -> List<Minute> {
  plan.rotations.filter_map(rotation => rotation.pans.last()?.off)
}

test "the last pans stay out for the grace period" {
  plan = plan_dinner(with_grace())
  expect last_offs(plan) == [at(19, 40), at(19, 40)]
  expect plan.run_sheet() == """
    Service from 18:00 to 19:30

    Time   Position  Dish    Action                        Comes off
    17:59  B         Rice    Put on pan 1                  19:40
    18:00  A         Salmon  Put on pan 1                  18:40
    18:40  A         Salmon  Put on pan 2, take off pan 1  19:20
    19:20  A         Salmon  Put on pan 3, take off pan 2  19:40
    19:40  A         Salmon  Take off pan 3
    19:40  B         Rice    Take off pan 1

    """
}

test "with no grace period, the last pans come off at closing" {
  expect plan_dinner(each(dinner(), with_grace(grace_minutes: 0))).run_sheet() == """
    Service from 18:00 to 19:30

    Time   Position  Dish    Action                        Comes off
    17:59  B         Rice    Put on pan 1                  19:30
    18:00  A         Salmon  Put on pan 1                  18:40
    18:40  A         Salmon  Put on pan 2, take off pan 1  19:20
    19:20  A         Salmon  Put on pan 3, take off pan 2  19:30
    19:30  A         Salmon  Take off pan 3
    19:30  B         Rice    Take off pan 1

    """
}

test "a last pan comes off at its limit if that's during the grace period, and isn't replaced" {
  expect plan_dinner(with_grace(grace_minutes: 45)).run_sheet().lines()[3..] == [
    "17:59  B         Rice    Put on pan 1                  19:59",
    "18:00  A         Salmon  Put on pan 1                  18:40",
    "18:40  A         Salmon  Put on pan 2, take off pan 1  19:20",
    "19:20  A         Salmon  Put on pan 3, take off pan 2  20:00",
    "19:59  B         Rice    Take off pan 1",
    "20:00  A         Salmon  Take off pan 3",
  ]
}

test "a last pan whose limit runs out at closing gets none of the grace period" {
  expect last_offs(plan_dinner(with_grace(dinner(closes: at(19, 20))))) == [at(19, 20), at(19, 30)]
}

test "the last pans have an end once they've come off after the grace period" {
  plan = plan_dinner(with_grace())
  pans_on = [at(18), at(18, 40), at(19, 20)]
  expect plan.record_at(each(at(19, 35), at(19, 40)))
    == with_limits([salmon_entry(pans_on), rice_entry])
  expect plan.record_at(at(19, 41)) == with_limits([
    salmon_entry(pans_on, end: at(19, 40)),
    Entry { ..rice_entry, end: at(19, 40) },
  ])
}

test "planning again has the grace period too, but not for a dish that has left the menu" {
  record = [salmon_entry([at(18), at(18, 40)]), rice_entry]
  expect replan(at(18, 45), record, with_grace(changed_dinner())).run_sheet() == """
    Service from 18:00 to 19:30, planned again at 18:45

    Time   Position  Dish     Action          Comes off
    18:45  A         Salmon   Take off pan 2
    18:45  A         Chicken  Put on pan 1    19:40
    19:40  A         Chicken  Take off pan 1
    19:40  B         Rice     Take off pan 1

    """
}

test "a recorded pan keeps its clock in the grace period" {
  record = [salmon_entry([at(18, 55)]), rice_entry]
  expect last_offs(replan(at(19), record, with_grace())) == [at(19, 35), at(19, 40)]
}

test "a recorded pan isn't left out once it's empty" {
  (end, off) = each((at(19, 30), at(19, 30)), (at(19, 34), at(19, 34)), (at(19, 50), at(19, 40)))
  record = [salmon_entry([at(19, 20)]), Entry { ..rice_entry, end }]
  plan = replan(at(19, 25), record, with_grace())
  expect plan.rotations[1].pans == [Pan { on: at(17, 59), off }]
  expect plan.record_at(off + 1)[1].end == off
}

test "an empty pan's end doesn't cut its replacement's grace period short" {
  record = [salmon_entry([at(19)], end: at(19, 25)), rice_entry]
  expect last_offs(replan(at(19, 10), record, with_grace())) == [at(19, 40), at(19, 40)]
}

test "the grace period is too late to plan again" {
  record = plan_dinner(with_grace()).record_at(at(19, 35))
  expect replan(at(19, 30), record, with_grace()) fails :now_outside_service(1170)
  expect replan(at(19, 35), record, with_grace()) fails :now_outside_service(1175)
}

test "a refusal is the same with a grace period as without" {
  buffet = with_grace(without_slots(at(18, 5), at(18, 45)), each(0, 10))
  expect plan_dinner(buffet) fails Gap {
    item: MenuItem { dish: "Salmon", .. },
    minute: 1124,  // 18:44
    is_exact: true,
    ..,
  }
}

test "a grace period may run past midnight" {
  kitchen = Kitchen { starts: at(22, 30), capacity: [1] }
  buffet = Buffet { ..with_grace(), menu: [rice], opens: at(22, 30), closes: at(23, 55), kitchen }
  plan = plan_dinner(buffet)
  expect plan.rotations[0].pans == [Pan { on: at(22, 30), off: at(24, 5) }]
  expect plan.run_sheet().lines()[3..] == [
    "22:30    B         Rice  Put on pan 1    00:05+1",
    "00:05+1  B         Rice  Take off pan 1",
  ]
}

test "the longest grace period doesn't overflow, and ends at the largest minute" {
  top = 1 << 56
  buffet = with_grace(grace_minutes: top)
  expect last_offs(plan_dinner(buffet)) == [at(20), at(19, 59)]
  expect last_offs(chafing.plan(buffet, (_, _) => Int.max_value())) == [top, top]
}

// All of an answer that a grace period mustn't change. `refusal` is its sentence, if it is one.
type Outline { refusal: Text?, pans_on: List<List<Minute>> }

fn Outline.new(refusal: Text?, rotations: [Rotation]) -> Outline {
  Outline { refusal, pans_on: rotations.map(rotation => rotation.pans.map(pan => pan.on)) }
}

fn outline_of(case: Case, max_dead_ends: Size) -> Outline {
  match checked_answer(case, max_dead_ends) {
    :planned(plan) => Outline(none, plan.rotations)
    :refused(gap) => Outline("{gap}", gap.attempt)
    :undecided(stopped) => Outline("{stopped}", stopped.gap.attempt)
  }
}

test "a grace period keeps the rules, and changes no refusal and no minute that a pan goes on" {
  set_time_limit(120s)
  var rng = random.new(1), planned = 0, undecided = 0
  for round in 0..2000 {
    var case = if round % 4 == 0 {
      draw.stretched_midway(edit rng)
    } else {
      draw.small_midway(edit rng)
    }

    if rng.below(2) == 0 {
      case = Case { ..case, opens: case.earliest(), now: none, record: [] }
    }

    max_dead_ends = [0, 100_000][rng.below(2)]
    outline = outline_of(Case { ..case, grace_minutes: 1 + rng.below(30) }, max_dead_ends)
    expect outline == outline_of(case, max_dead_ends)
    if outline.refusal is none { planned += 1 }
    if outline.refusal is some(text) and text.starts_with("the search stopped") { undecided += 1 }
  }

  // Each kind of answer has to come up, or the comparison would show little.
  expect 400 <= planned <= 1600 and undecided >= 5
}
