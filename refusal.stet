// The answers for a buffet that gets no plan: their sentences, and what they guarantee.

import ./buffet { Buffet, MenuItem, Minute, clock }
import ./record { Progress }
import ./rotation { Rotation }
import ./rules

// Where coverage would first fail. `attempt` has the rotations that got this far. If `is_exact`, no
// schedule gets any further. Otherwise a search was stopped, and a longer one might put the gap
// off. The `overdue` items have a pan that has to come off now, and so do the `dropped` ones, which
// have left the menu.
pub data Gap {
  item: MenuItem,
  minute: Minute,
  attempt: List<Rotation>,
  is_exact: Bool,
  overdue: List<MenuItem> = [],
  dropped: List<MenuItem> = [],
}

Gap is Shown {
  fn text(self) -> Text {
    if @is_exact { return "the kitchen can't keep up: {@description()}" }
    "the kitchen can't keep up, but the search for where stopped at max_dead_ends, and so far "
      + @description()
  }
}

// The search reached `max_dead_ends` before it could tell whether the kitchen can keep up. `gap` is
// where its best attempt fails.
pub data Undecided { gap: Gap, max_dead_ends: Size }

Undecided is Shown {
  fn text(self) -> Text {
    "the search stopped at max_dead_ends ({@max_dead_ends}), and so far {@gap.description()}"
  }
}

fn Gap.description(self) -> Text {
  var text = "{@item.name()} has no pan at {clock(@minute)}"
  if not @overdue.is_empty() {
    verb = if @overdue.size == 1 { "is" } else { "are" }
    text.add("; {listed(@overdue)} {verb} overdue")
  }

  if not @dropped.is_empty() {
    verb = if @dropped.size == 1 { "has" } else { "have" }
    text.add("; take off {listed(@dropped)}, which {verb} left the menu")
  }

  text
}

// Names the items with commas, and a last "and".
fn listed(items: [MenuItem]) -> Text {
  require not items.is_empty()

  names = items.map(item => item.name())
  last = names[names.size - 1]
  if names.size == 1 { last } else { "{names[..names.size - 1].join(", ")} and {last}" }
}

// This is for a caller's own claims about `plan`, since a caller can't name a Progress.
pub spec fn Gap.is_first(self, buffet: Buffet) -> Bool { @is_first_since(buffet, Progress {}) }

// The gap is during the rest of service, its item has no pan then, and every item had one until
// then. Of the items that run out in that minute, it's the first on the menu.
internal spec fn Gap.is_first_since(self, buffet: Buffet, progress: Progress) -> Bool {
  progress.opens(buffet) <= @minute < buffet.closes
    and rules.are_for_menu(@attempt, buffet.menu)
    and rules.all_served(@attempt, progress.opens(buffet), @minute)
    and any index, rotation in @attempt {
      rotation.item == @item
        and not rotation.is_served(@minute)
        and every earlier in 0..index { @attempt[earlier].is_served(@minute) }
    }
}

// The gap is the first of an attempt that keeps all the other rules, and it lists what's overdue or
// dropped.
internal spec fn Gap.matches_safe_attempt(
  self,
  buffet: Buffet,
  limit_of: readonly fn(Str, Str) -> Int?,
  progress: Progress,
) -> Bool {
  @is_first_since(buffet, progress)
    and rules.within_limits(@attempt, buffet, limit_of)
    and rules.within_capacity(@attempt, buffet.kitchen, progress)
    and rules.all_keep_to_record(@attempt, progress)
    and rules.are_overdue(@overdue, @attempt, progress)
    and rules.are_dropped(@dropped, buffet.menu, progress)
}

// No schedule that keeps to the record gets past the gap's minute, or reaches it and serves its
// item without dropping one that's before it on the menu.
internal spec fn Gap.is_latest(
  self,
  buffet: Buffet,
  limit_of: readonly fn(Str, Str) -> Int?,
  progress: Progress,
) -> Bool {
  not progress.can_serve(buffet, limit_of, @minute + 1, further: 0)
    and every index, item in buffet.menu {
      if item == @item {
        not progress.can_serve(buffet, limit_of, @minute, further: index + 1)
      }
    }
}
