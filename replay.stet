// Works out the record that staff would have if they followed a plan.

import ./buffet { MenuItem, Minute }
import ./record { Entry, Progress }
import ./rotation { Rotation }

// Returns the record up to, but not including, this minute. Up to now, it's the one that the plan
// was given. After now, the items that have left the menu come first.
pub fn record_at(
  menu: [MenuItem],
  progress: Progress,
  rotations: [Rotation],
  minute: Minute,
) -> List<Entry> {
  now = progress.earliest()
  if minute <= now {
    return progress.record.filter_map(entry => entry.before(minute))
  }

  var record = taken_off(progress.off_menu(menu), now)
  for rotation in rotations {
    record.push(entry_at(rotation, progress, minute) else continue)
  }

  record
}

// Returns these entries as they are once any pan that's still on the line has come off now.
fn taken_off(take entries: List<Entry>, now: Minute) -> List<Entry> {
  for edit entry in entries {
    if entry.on_line_since(now) is not none { entry.end = now }
  }

  entries
}

// Returns a menu item's entry at a minute after now, or none if its first pan is still to come.
fn entry_at(rotation: Rotation, progress: Progress, minute: Minute) -> Entry? {
  now = progress.earliest()
  latest = try rotation.pans.last_where(pan => pan.on < minute)
  var entry = progress.entry_for(rotation.item) else Entry { item: rotation.item, pans_on: [] }
  if latest.on < now {
    entry.limit = entry.pan_limit(rotation.limit)
  } else {
    // The end and the limit that were given were about a pan that's been replaced.
    entry.pans_on.append(rotation.pans.map(pan => pan.on).filter(on => now <= on < minute))
    entry.end = none
    entry.limit = rotation.limit
  }

  if latest.off < minute { entry.end = latest.off }
  entry
}
