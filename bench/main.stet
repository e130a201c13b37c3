// Times the refusals of large services that are under way, beside planning the same hours afresh.
// It fails if one takes more than five seconds, or doesn't name the right gap.
import chafing { Buffet, Entry, Gap, Kitchen, MenuItem, Minute, Position, at }
import random

// Dish i is "Di" at "Pi". Its one recorded pan went on 1 + (i modulo its limit) minutes before now.
type Service { limits: List<Int>, opens: Minute, now: Minute, closes: Minute, kitchen: Kitchen }

type Failed { why: Text }

Failed is Shown {
  fn text(self) -> Text { @why }
}

fn Service.buffet(self) -> Buffet {
  menu = List.filled_by(@limits.size, i => MenuItem { dish: "D{i}", position: "P{i}" })
  positions = menu.map(item => Position { name: item.position, method: "burner" })
  Buffet { menu, positions, opens: @opens, closes: @closes, kitchen: @kitchen }
}

fn Service.limit_of(self, dish: Str) -> Int? { @limits.get(try dish.trim_prefix("D").to_int()) }

// Returns the exact gap that planning again is refused with.
fn timed_gap(service: Service) -> Gap {
  buffet = service.buffet()
  record = List.filled_by(buffet.menu.size, i => {
    Entry { item: buffet.menu[i], pans_on: [service.now - 1 - i % service.limits[i]] }
  })

  began = Clock.monotonic()
  afresh = Buffet { ..buffet, opens: service.now }
  _ = chafing.plan(afresh, (dish, _) => service.limit_of(dish)) catch Gap(_) {}

  planned = Clock.monotonic()
  _ = chafing.replan(
    buffet,
    (dish, _) => service.limit_of(dish),
    service.now,
    record,
  ) catch Gap(gap) {
    took = Clock.monotonic() - planned
    Console.print("{buffet.menu.size} dishes: plan {planned - began}, replan {took}: {gap}")
    if took > 5s { fail Failed { why: "that took more than five seconds" } }
    if not gap.is_exact { fail Failed { why: "that gap isn't exact" } }
    return gap
  }

  fail Failed { why: "a kitchen that can't keep up got a plan" }
}

fn check_gap(service: Service, dish: Str, minute: Minute) {
  gap = timed_gap(service)
  if gap.item.dish != dish or gap.minute != minute { fail Failed { why: "that's the wrong gap" } }
}

// It's noon, and the kitchen stops two hours before closing.
fn stopping_early(limits: [Int], pans_per_slot: Size, hours: Size) -> Service {
  kitchen = Kitchen.steady(at(7), at(10 + hours), pans_per_slot)
  Service { limits, opens: at(8), now: at(12), closes: at(12 + hours), kitchen }
}

// Up to three limits, and from a tenth more pans than they need to twice as many. Somewhere in the
// second half of what's left, the kitchen stops, for good or for longer than any limit.
fn drawn_service(edit rng: random.Rng) -> Service {
  (dishes, most_hours) = [(20, 168), (60, 168), (200, 24), (640, 8)][rng.below(4)]
  shared = List.filled_by(1 + rng.below(3), _ => [20, 30, 45, 60, 90, 120][rng.below(6)])
  limits = List.filled_by(dishes, _ => shared[rng.below(shared.size)])
  pans_per_slot = limits.sum(limit => 5 * 600 / limit) * (110 + rng.below(91)) / 60_000 + 1

  hours = 6 + rng.below(most_hours - 5)
  var service = stopping_early(limits, pans_per_slot, hours)
  edit capacity = service.kitchen.capacity
  stops = capacity.size - 6 - rng.below(6 * hours - 24)
  resumes = if rng.below(2) == 0 { capacity.size } else { min(stops + 25, capacity.size) }
  for slot in stops..resumes { capacity[slot] = 0 }
  service
}

fn main() {
  var rng = random.new(1)
  for _ in 0..40 { _ = timed_gap(drawn_service(edit rng)) }

  check_gap(stopping_early([30; 200], 67, hours: 12), "D134", at(22, 19))
  check_gap(stopping_early([30; 60], 20, hours: 168), "D40", at(7 * 24 + 10, 19))
  check_gap(stopping_early([20; 60], 30, hours: 168), "D30", at(7 * 24 + 10, 14))

  slowing = Kitchen {
    starts: at(17),
    capacity: List.filled(60, Size(40)) + List.filled(24, Size(8)),
  }

  evening = Service {
    limits: [120; 640],
    opens: at(17),
    now: at(20),
    closes: at(24),
    kitchen: slowing,
  }

  check_gap(evening, "D608", at(22, 54))
}
