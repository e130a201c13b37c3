// Decides whether some rotations make a plan. A Plan can only be made here, and the coverage and
// capacity rules are claims on its type.

import ./buffet { Buffet, Kitchen, MenuItem, Minute, clock }
import ./record { Entry, Progress }
import ./rotation { Rotation }
import ./sheet

// It has one rotation for each menu item, in the menu's order. If it was made during service, a
// rotation begins with the pan that was on the line, unless that item is `overdue`.
pub type Plan {
  pub readonly buffet: Buffet,
  internal readonly progress: Progress,
  pub readonly rotations: List<Rotation>,
  pub readonly overdue: List<MenuItem>,
}
  claim are_for_menu(@rotations, @buffet.menu)
  claim all_served(@rotations, @progress.opens(@buffet), @buffet.closes)
  claim within_capacity(@rotations, @buffet.kitchen, @progress)
  claim keep_to(@rotations, @progress)
  claim are_overdue(@overdue, @rotations, @progress)

// Returns a table of what the line staff do and when, ready to print.
pub fn Plan.run_sheet(self) -> Text { sheet.text(@buffet, @progress, @rotations) }

// Returns the record of having followed the plan up to, but not including, this minute.
pub fn Plan.record_at(self, minute: Minute) -> List<Entry> {
  now = @progress.earliest()
  if minute <= now {
    return @progress.record.filter_map(entry => entry.before(minute))
  }

  var record = @progress.departed(@buffet.menu)
  for edit entry in record {
    if entry.on_line_since(now) is not none { entry.end = now }
  }

  for rotation in @rotations {
    latest = rotation.pans.last_where(pan => pan.on < minute) else continue
    var entry = @progress.entry_for(rotation.item) else Entry { item: rotation.item, pans_on: [] }
    entry.pans_on.append(rotation.pans.map(pan => pan.on).filter(on => now <= on < minute))

    // An end or a limit that was given still holds, unless its pan has been replaced.
    if latest.on >= now {
      entry.end = none
      entry.limit = none
    }

    entry.limit = entry.pan_limit(rotation.limit)
    if latest.off < minute { entry.end = latest.off }
    record.push(entry)
  }

  record
}

// Where coverage would first fail. `attempt` has the rotations that got this far. If `is_exact`, no
// schedule gets any further. Otherwise a search was stopped, and a longer one might put the gap
// off. The `overdue` items have a pan that has to come off now, and so do the `dropped` ones, which
// have left the menu.
pub data Gap {
  item: MenuItem,
  minute: Minute,
  attempt: List<Rotation>,
  is_exact: Bool,
  overdue: List<MenuItem> = [],
  dropped: List<MenuItem> = [],
}

Gap is Shown {
  fn text(self) -> Text {
    if @is_exact { return "the kitchen can't keep up: {@description()}" }
    "the kitchen can't keep up, but the search for where stopped at max_dead_ends, and so far "
      + @description()
  }
}

internal fn Gap.description(self) -> Text {
  var text = "{@item.name()} has no pan at {clock(@minute)}"
  if not @overdue.is_empty() {
    verb = if @overdue.size == 1 { "is" } else { "are" }
    text.add("; {listed(@overdue)} {verb} overdue")
  }

  if not @dropped.is_empty() {
    verb = if @dropped.size == 1 { "has" } else { "have" }
    text.add("; take off {listed(@dropped)}, which {verb} left the menu")
  }

  text
}

// Names the items with commas, and a last "and".
fn listed(items: [MenuItem]) -> Text {
  require not items.is_empty()

  names = items.map(item => item.name())
  last = names[names.size - 1]
  if names.size == 1 { last } else { "{names[..names.size - 1].join(", ")} and {last}" }
}

pub spec fn are_for_menu(rotations: [Rotation], menu: [MenuItem]) -> Bool {
  rotations.size == menu.size and every index, item in menu { rotations[index].item == item }
}

// Every item has a pan on the line in every minute of from..until.
pub spec fn all_served(rotations: [Rotation], from: Int, until: Int) -> Bool {
  every rotation in rotations {
    every minute in from..until { rotation.is_served(minute) }
  }
}

// Each rotation's limit is the lookup's, for its dish and the method at its position. No pan stays
// longer than that, goes on once service has closed, or stays after the grace period.
pub spec fn within_limits(
  rotations: [Rotation],
  buffet: Buffet,
  limit_of: readonly fn(Str, Str) -> Int?,
) -> Bool {
  every rotation in rotations {
    buffet.method_at(rotation.item.position) is some(method)
      and limit_of(rotation.item.dish, method) is some(limit)
      and rotation.limit == limit
      and every pan in rotation.pans {
        pan.off - pan.on <= limit
          and pan.on < buffet.closes
          and pan.off <= buffet.closes + buffet.grace_minutes
      }
  }
}

// Every item's last pan comes off at closing, or during the grace period.
pub spec fn are_cleared_in_grace(rotations: [Rotation], buffet: Buffet) -> Bool {
  every rotation in rotations {
    rotation.pans.last() is some(pan)
      and buffet.closes <= pan.off <= buffet.closes + buffet.grace_minutes
  }
}

pub spec fn stay_for_grace(rotations: [Rotation], buffet: Buffet, progress: Progress) -> Bool {
  every rotation in rotations {
    stays_until(rotation, min(buffet.closes + buffet.grace_minutes, Size.largest()), progress)
  }
}

// The last pan only comes off before this minute if it's at the lookup's limit, or at the end or
// the limit that its entry gives.
pub spec fn stays_until(rotation: Rotation, minute: Int, progress: Progress) -> Bool {
  pan = rotation.pans.last() else return true
  pan.off == min(minute, pan.on + rotation.limit) or any entry in progress.record {
    entry.item == rotation.item
      and entry.pans_on.last() == pan.on
      and (entry.end == pan.off or (entry.limit is some(given) and pan.on + given == pan.off))
  }
}

// Every new pan leaves in one of the kitchen's slots, and no slot has more than the capacity that
// the recorded pans have left it.
pub spec fn within_capacity(rotations: [Rotation], kitchen: Kitchen, progress: Progress) -> Bool {
  now = progress.earliest()
  (every rotation in rotations {
    every pan in rotation.pans {
      pan.on < now or 0 <= pan.on - kitchen.starts < 5 * kitchen.capacity.size
    }
  })
    and every slot in 0..kitchen.capacity.size {
      rotations.sum(rotation => pans_sent(rotation, kitchen.starts + 5 * slot, now))
        <= progress.room(kitchen, slot)
    }
}

// How many of a rotation's pans leave in the five minutes that begin at `from`, and not before now.
pub spec fn pans_sent(rotation: Rotation, from: Int, now: Int) -> Int {
  rotation.pans.count(pan => max(from, now) <= pan.on < from + 5)
}

pub spec fn keep_to(rotations: [Rotation], progress: Progress) -> Bool {
  every rotation in rotations { keeps_to(rotation, progress) }
}

// A pan only goes on before now if it's the item's latest recorded one, with its own clock, and
// then it comes off between now and its end, and within its entry's limit. If that pan is on the
// line and isn't overdue, it's the rotation's first.
pub spec fn keeps_to(rotation: Rotation, progress: Progress) -> Bool {
  now = progress.earliest()
  (every pan in rotation.pans {
    pan.on >= now or any entry in progress.record {
      entry.item == rotation.item
        and entry.pans_on.last() == pan.on
        and now <= pan.off <= (entry.end else pan.off)
        and if entry.limit is some(given) { pan.off - pan.on <= given }
    }
  })
    and every entry in progress.record {
      if entry.item == rotation.item
          and entry.pans_on.last() is some(on)
          and now <= min(on + rotation.limit, entry.end else now)
          and now <= on + (entry.limit else rotation.limit) {
        rotation.pans.first()?.on == on
      }
    }
}

// These are just the items that are overdue, in the rotations' order.
pub spec fn are_overdue(items: [MenuItem], rotations: [Rotation], progress: Progress) -> Bool {
  items == rotations
    .filter(rotation => progress.has_overdue(rotation.item, rotation.limit))
    .map(rotation => rotation.item)
}

// These are just the items that aren't on the menu and have had a pan that didn't come off before
// now, in the record's order.
pub spec fn are_dropped(items: [MenuItem], menu: [MenuItem], progress: Progress) -> Bool {
  items
    == progress.record
      .filter(
        entry => not menu.has(entry.item)
          and entry.pans_on.size > 0
          and if entry.end is some(end) { end >= progress.earliest() }
      )
      .map(entry => entry.item)
}

pub spec fn Gap.is_first(self, buffet: Buffet) -> Bool { @is_first_since(buffet, Progress {}) }

// The gap is during the rest of service, its item has no pan then, and every item had one until
// then. Of the items that run out in that minute, it's the first on the menu.
internal spec fn Gap.is_first_since(self, buffet: Buffet, progress: Progress) -> Bool {
  progress.opens(buffet) <= @minute < buffet.closes
    and are_for_menu(@attempt, buffet.menu)
    and all_served(@attempt, progress.opens(buffet), @minute)
    and any index, rotation in @attempt {
      rotation.item == @item
        and not rotation.is_served(@minute)
        and every earlier in 0..index { @attempt[earlier].is_served(@minute) }
    }
}

// The gap is the first of an attempt that keeps all the other rules, and it lists what's overdue or
// dropped.
internal spec fn Gap.is_sound(
  self,
  buffet: Buffet,
  limit_of: readonly fn(Str, Str) -> Int?,
  progress: Progress,
) -> Bool {
  @is_first_since(buffet, progress)
    and within_limits(@attempt, buffet, limit_of)
    and within_capacity(@attempt, buffet.kitchen, progress)
    and keep_to(@attempt, progress)
    and are_overdue(@overdue, @attempt, progress)
    and are_dropped(@dropped, buffet.menu, progress)
}

// No schedule that keeps to the record gets past the gap's minute, or reaches it and serves its
// item without dropping one that's before it on the menu.
internal spec fn Gap.is_latest(
  self,
  buffet: Buffet,
  limit_of: readonly fn(Str, Str) -> Int?,
  progress: Progress,
) -> Bool {
  not progress.can_serve(buffet, limit_of, @minute + 1, further: 0)
    and every index, item in buffet.menu {
      if item == @item {
        not progress.can_serve(buffet, limit_of, @minute, further: index + 1)
      }
    }
}

// `is_exact` is for the gap, if the rotations have one.
internal fn Plan.new(
  buffet: Buffet,
  progress: Progress,
  take rotations: List<Rotation>,
  is_exact: Bool,
) -> Plan fails Gap {
  proved require are_for_menu(rotations, buffet.menu)
  proved require within_capacity(rotations, buffet.kitchen, progress)
  proved require progress.is_sound() and keep_to(rotations, progress)
  claim succeeds == all_served(old rotations, progress.opens(buffet), buffet.closes)
  claim if succeeds {
    result.buffet == buffet and result.progress == progress and result.rotations == old rotations
  }

  claim if fails gap {
    gap.attempt == old rotations
      and gap.is_first_since(buffet, progress)
      and gap.is_exact == is_exact
      and are_overdue(gap.overdue, gap.attempt, progress)
      and are_dropped(gap.dropped, buffet.menu, progress)
  }

  overdue = rotations
    .filter(rotation => progress.is_overdue(rotation.item, rotation.limit))
    .map(rotation => rotation.item)
  opens = progress.opens(buffet)
  if rotations.find_min_by(rotation => rotation.runs_out(opens)) is some(index) {
    minute = rotations[index].runs_out(opens)
    if minute < buffet.closes {
      item = rotations[index].item
      dropped = progress.dropped(buffet.menu).map(entry => entry.item)
      fail Gap { item, minute, attempt: rotations, is_exact, overdue, dropped }
    }
  }

  Plan { buffet, progress, rotations, overdue }
}
