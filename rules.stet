// The rules that a plan keeps, and a refusal's attempt too. Only claims use them. Some look like
// the code that they check, and are kept apart from it so that one slip can't change both.

import ./buffet { Buffet, Kitchen, MenuItem }
import ./record { Progress }
import ./rotation { Rotation }

pub spec fn are_for_menu(rotations: [Rotation], menu: [MenuItem]) -> Bool {
  rotations.size == menu.size and every index, item in menu { rotations[index].item == item }
}

// Every item has a pan on the line in every minute of from..until.
pub spec fn all_served(rotations: [Rotation], from: Int, until: Int) -> Bool {
  every rotation in rotations {
    every minute in from..until { rotation.is_served(minute) }
  }
}

// Each rotation's limit is the lookup's, for its dish and the method at its position. No pan stays
// longer than that, goes on once service has closed, or stays after the grace period.
pub spec fn within_limits(
  rotations: [Rotation],
  buffet: Buffet,
  limit_of: readonly fn(Str, Str) -> Int?,
) -> Bool {
  every rotation in rotations {
    buffet.method_at(rotation.item.position) is some(method)
      and limit_of(rotation.item.dish, method) is some(limit)
      and rotation.limit == limit
      and every pan in rotation.pans {
        pan.off - pan.on <= limit
          and pan.on < buffet.closes
          and pan.off <= buffet.closes + buffet.grace_minutes
      }
  }
}

// Every item has a last pan, which doesn't come off before closing.
pub spec fn all_reach_closing(rotations: [Rotation], buffet: Buffet) -> Bool {
  every rotation in rotations {
    rotation.pans.last() is some(pan) and buffet.closes <= pan.off
  }
}

// Every item's last pan stays for as much of the grace period as it safely can.
pub spec fn all_get_grace(rotations: [Rotation], buffet: Buffet, progress: Progress) -> Bool {
  every rotation in rotations {
    last_pan_stays_until(
      rotation,
      min(buffet.closes + buffet.grace_minutes, Size.largest()),
      progress,
    )
  }
}

// The last pan only comes off before this minute if it's at the lookup's limit, or at the end or
// the limit that its entry gives.
pub spec fn last_pan_stays_until(rotation: Rotation, minute: Int, progress: Progress) -> Bool {
  pan = rotation.pans.last() else return true
  pan.off == min(minute, pan.on + rotation.limit) or any entry in progress.record {
    entry.item == rotation.item
      and entry.pans_on.last() == pan.on
      and (entry.end == pan.off
        or (entry.limit is some(entry_limit) and pan.on + entry_limit == pan.off))
  }
}

// Every new pan leaves in one of the kitchen's slots, and no slot has more than the capacity that
// the recorded pans have left it.
pub spec fn within_capacity(rotations: [Rotation], kitchen: Kitchen, progress: Progress) -> Bool {
  now = progress.earliest()
  (every rotation in rotations {
    every pan in rotation.pans {
      pan.on < now or 0 <= pan.on - kitchen.starts < 5 * kitchen.capacity.size
    }
  })
    and every slot in 0..kitchen.capacity.size {
      rotations.sum(rotation => pans_sent(rotation, kitchen.starts + 5 * slot, now))
        <= progress.room(kitchen, slot)
    }
}

// How many of a rotation's pans leave in the five minutes that begin at `from`, and not before now.
pub spec fn pans_sent(rotation: Rotation, from: Int, now: Int) -> Int {
  rotation.pans.count(pan => max(from, now) <= pan.on < from + 5)
}

// Every rotation follows its item's entry in the record.
pub spec fn all_keep_to_record(rotations: [Rotation], progress: Progress) -> Bool {
  every rotation in rotations { follows_entry(rotation, progress) }
}

// A pan only goes on before now if it's the item's latest recorded one, with its own clock, and
// then it comes off between now and its end, and within its entry's limit. If that pan is on the
// line and isn't overdue, it's the rotation's first.
pub spec fn follows_entry(rotation: Rotation, progress: Progress) -> Bool {
  now = progress.earliest()
  (every pan in rotation.pans {
    pan.on >= now or any entry in progress.record {
      entry.item == rotation.item
        and entry.pans_on.last() == pan.on
        and now <= pan.off <= (entry.end else pan.off)
        and if entry.limit is some(entry_limit) { pan.off - pan.on <= entry_limit }
    }
  })
    and every entry in progress.record {
      if entry.item == rotation.item
          and entry.pans_on.last() is some(on)
          and now <= min(on + rotation.limit, entry.end else now)
          and now <= on + (entry.limit else rotation.limit) {
        rotation.pans.first()?.on == on
      }
    }
}

// These are just the items that are overdue, in the rotations' order.
pub spec fn are_overdue(items: [MenuItem], rotations: [Rotation], progress: Progress) -> Bool {
  items == rotations
    .filter(rotation => progress.has_overdue(rotation.item, rotation.limit))
    .map(rotation => rotation.item)
}

// These are just the items that aren't on the menu and have had a pan that didn't come off before
// now, in the record's order.
pub spec fn are_dropped(items: [MenuItem], menu: [MenuItem], progress: Progress) -> Bool {
  items
    == progress.record
      .filter(
        entry => not menu.has(entry.item)
          and entry.pans_on.size > 0
          and if entry.end is some(end) { end >= progress.earliest() }
      )
      .map(entry => entry.item)
}
