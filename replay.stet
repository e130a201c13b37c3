// Works out the record that staff would have if they followed a plan.

import ./buffet { MenuItem, Minute }
import ./record { Entry, Progress }
import ./rotation { Rotation }

// Returns the record up to, but not including, this minute. Up to now, it's the one that the plan
// was given. After now, the items that have left the menu come first.
pub fn record_at(
  menu: [MenuItem],
  progress: Progress,
  rotations: [Rotation],
  minute: Minute,
) -> List<Entry> {
  now = progress.earliest()
  if minute <= now {
    return progress.record.filter_map(entry => entry.before(minute))
  }

  taken_off(progress.off_menu(menu), now)
    + rotations.filter_map(rotation => entry_at(rotation, progress, minute))
}

// Returns these entries as they are once any pan that's still on the line has come off now.
fn taken_off(take entries: List<Entry>, now: Minute) -> List<Entry> {
  for edit entry in entries {
    if entry.on_line_since(now) is not none { entry.end = now }
  }

  entries
}

// Returns a menu item's entry at a minute after now, or none if its first pan is still to come.
fn entry_at(rotation: Rotation, progress: Progress, minute: Minute) -> Entry? {
  now = progress.earliest()
  latest = try rotation.pans.last_where(pan => pan.on < minute)
  given = progress.entry_for(rotation.item) else Entry { item: rotation.item, pans_on: [] }

  // The end and the limit that were given are about the recorded pan, and not its replacement.
  var entry = if latest.on < now {
    Entry { ..given, limit: given.pan_limit(rotation.limit) }
  } else {
    new_pans_on = rotation.pans.map(pan => pan.on).filter(on => now <= on < minute)
    Entry { item: rotation.item, pans_on: given.pans_on + new_pans_on, limit: rotation.limit }
  }

  if latest.off < minute { entry.end = latest.off }
  entry
}
