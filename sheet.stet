// Writes the run sheet that the line staff work from.

import unicode
import ./buffet { Buffet, MenuItem, Minute, clock }
import ./record { Progress }
import ./rotation { Rotation }

// One visit to a position. `comes_off` is for the pan that goes on, if one does.
type Visit { minute: Minute, item: read MenuItem, action: Text, comes_off: Minute? }

// Lists the visits from now on by time. In one minute, the items that have left the menu come
// first, and the rest are in the menu's order.
pub fn text(buffet: Buffet, progress: Progress, rotations: [Rotation]) -> Text {
  now = progress.earliest()
  dropped = progress.off_menu_on_line(buffet.menu)
  var visits = List<Visit>()
  for entry in dropped {
    action = "Take off pan {entry.pans_on.size}"
    visits.push(Visit { minute: now, item: entry.item, action, comes_off: none })
  }

  for rotation in rotations { visits.append(visits_for(rotation, progress)) }
  visits.sort_by_int(visit => visit.minute)

  var rows: List<List<Text>> = [["Time", "Position", "Dish", "Action", "Comes off"]]
  for visit in visits { rows.push(visit.cells()) }

  var heading = "Service from {clock(buffet.opens)} to {clock(buffet.closes)}"
  if progress.now is not none { heading.add(", planned again at {clock(now)}") }
  "{heading}\n\n{unicode.format_table(rows, [])}"
}

// A swap is one visit, since a rotation's pan comes off in the minute that the next goes on.
fn visits_for(rotation: Rotation, progress: Progress) -> List<Visit> {
  now = progress.earliest()
  entry = progress.entry_for(rotation.item)
  recorded = entry?.pans_on.size else 0
  new_pans = rotation.pans.filter(pan => pan.on >= now)

  var visits = List<Visit>()
  for index, pan in new_pans {
    var action = "Put on pan {recorded + index + 1}"
    if index > 0 or entry?.on_line_since(now) is not none {
      action.add(", take off pan {recorded + index}")
    }

    if index == 0 and progress.is_overdue(rotation.item, rotation.limit) {
      action.add(" (overdue)")
    }

    visits.push(Visit { minute: pan.on, item: rotation.item, action, comes_off: pan.off })
  }

  if rotation.pans.last() is some(pan) {
    action = "Take off pan {recorded + new_pans.size}"
    visits.push(Visit { minute: pan.off, item: rotation.item, action, comes_off: none })
  }

  visits
}

fn Visit.cells(self) -> List<Text> {
  var cells: List<Text> = [clock(@minute), @item.position, @item.dish, @action]
  if @comes_off is some(minute) { cells.push(clock(minute)) }
  cells
}
