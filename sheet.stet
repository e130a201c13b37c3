// Writes the run sheet that the line staff work from.

import unicode
import ./buffet { Buffet, Minute, clock }
import ./rotation { Rotation }

// One visit to a position. `comes_off` is for the pan that goes on, if one does.
type Visit { minute: Minute, rotation: read Rotation, action: Text, comes_off: Minute? }

// Lists the visits by time, and those in the same minute in the menu's order.
pub fn text(buffet: Buffet, rotations: [Rotation]) -> Text {
  var visits = List<Visit>()
  for rotation in rotations { visits.append(visits_for(rotation)) }
  visits.sort_by_int(visit => visit.minute)

  var rows: List<List<Text>> = [["Time", "Position", "Dish", "Action", "Comes off"]]
  for visit in visits { rows.push(visit.cells()) }

  "Service from {clock(buffet.opens)} to {clock(buffet.closes)}\n\n{unicode.format_table(rows, [])}"
}

// A swap is one visit, since a rotation's pan comes off in the minute that the next goes on.
fn visits_for(rotation: Rotation) -> List<Visit> {
  var visits = List<Visit>()
  for index, pan in rotation.pans {
    action = if index == 0 {
      "Put on pan 1"
    } else {
      "Put on pan {index + 1}, take off pan {index}"
    }

    visits.push(Visit { minute: pan.on, rotation, action, comes_off: pan.off })
  }

  if rotation.pans.last() is some(pan) {
    action = "Take off pan {rotation.pans.size}"
    visits.push(Visit { minute: pan.off, rotation, action, comes_off: none })
  }

  visits
}

fn Visit.cells(self) -> List<Text> {
  var cells: List<Text> = [clock(@minute), @rotation.item.position, @rotation.item.dish, @action]
  if @comes_off is some(minute) { cells.push(clock(minute)) }
  cells
}
