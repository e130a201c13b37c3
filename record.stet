// What has already happened in a service that's under way.
//
// Here, a `lookup_limit` is the one that the lookup gives now, and an `entry_limit` is the one that
// an entry gives. A recorded pan is held to the shorter, which is its `pan_limit`.

import ./buffet { Buffet, Kitchen, Limit, MenuItem, Minute, Mistake, are_distinct, first_repeat }
import ./rotation { Pan }

// `pans_on` has the minutes at which an item's pans went on. `end` is when the latest of them came
// off, or will be empty. That pan has the shorter of `limit` and the lookup's.
pub data Entry { item: MenuItem, pans_on: List<Minute>, end: Minute? = none, limit: Limit? = none }

// How far a service has got. Before service, there's no `now` and the record is empty.
pub data Progress { now: Minute? = none, record: List<Entry> = [] }
  where now is not none or record.is_empty()

// Now is during service, no item has two entries, and each entry is of pans that went on one after
// another before now, with any end after the latest.
pub spec fn Progress.has_no_mistake(self, buffet: Buffet) -> Bool {
  now = @now else return true
  buffet.opens <= now < buffet.closes
    and are_distinct(@record.map(entry => entry.item))
    and every entry in @record {
      (every index in 1..entry.pans_on.size { entry.pans_on[index - 1] < entry.pans_on[index] })
        and (every on in entry.pans_on { on < now })
        and if entry.end is some(end) { entry.pans_on.last() is some(on) and on < end }
    }
}

// What a mistake says is true of this record, or of now.
pub spec fn Progress.has(self, mistake: Mistake, buffet: Buffet) -> Bool {
  now = @now else return false
  match mistake {
    :now_outside_service(minute) => minute == now and (now < buffet.opens or now >= buffet.closes)
    :repeated_entry(item) => @record.map(entry => entry.item).count_of(item) > 1
    :pans_out_of_order(item) => any entry in @record {
      entry.item == item
        and any index in 1..entry.pans_on.size { entry.pans_on[index] <= entry.pans_on[index - 1] }
    }
    :pan_not_before_now(item) => any entry in @record {
      entry.item == item and any on in entry.pans_on { on >= now }
    }
    :end_without_pan(item) => any entry in @record {
      entry.item == item and entry.end is not none and entry.pans_on.is_empty()
    }
    :end_not_after_pan(item) => any entry in @record {
      entry.item == item
        and entry.end is some(end)
        and entry.pans_on.last() is some(on)
        and end <= on
    }
    else => false
  }
}

pub fn Progress.check(self, buffet: Buffet) fails Mistake {
  claim succeeds == @has_no_mistake(buffet)
  claim if fails mistake { @has(mistake, buffet) }

  now = @now else return
  if now < buffet.opens or now >= buffet.closes { fail :now_outside_service(now) }
  if first_repeat(@record.map(entry => entry.item)) is some(item) { fail :repeated_entry(item) }
  if @record.first_where(entry => not are_rising(entry.pans_on)) is some(entry) {
    fail :pans_out_of_order(entry.item)
  }

  if @record.first_where(entry => entry.pans_on.any(on => on >= now)) is some(entry) {
    fail :pan_not_before_now(entry.item)
  }

  if @record.first_where(entry => entry.end is not none and entry.pans_on.is_empty())
      is some(entry) {
    fail :end_without_pan(entry.item)
  }

  if @record.first_where(entry => entry.ends_too_soon()) is some(entry) {
    fail :end_not_after_pan(entry.item)
  }
}

fn are_rising(minutes: [Minute]) -> Bool {
  every index in 1..minutes.size { minutes[index - 1] < minutes[index] }
}

fn Entry.ends_too_soon(self) -> Bool {
  @end is some(end) and @pans_on.last() is some(on) and end <= on
}

// In this minute, the item's latest recorded pan is within both the lookup's limit and its
// entry's, and isn't off or empty.
pub spec fn Progress.serves(self, item: MenuItem, lookup_limit: Int, minute: Int) -> Bool {
  any entry in @record {
    entry.item == item
      and entry.pans_on.last() is some(on)
      and minute < on + lookup_limit
      and (if entry.limit is some(entry_limit) { minute < on + entry_limit })
      and if entry.end is some(end) { minute < end }
  }
}

// The item's latest recorded pan is still on the line, and the lookup's limit or its entry's ran
// out before now.
pub spec fn Progress.has_overdue(self, item: MenuItem, lookup_limit: Int) -> Bool {
  @now is some(now) and any entry in @record {
    entry.item == item
      and entry.pans_on.last() is some(on)
      and (on + lookup_limit < now or (entry.limit is some(entry_limit) and on + entry_limit < now))
      and if entry.end is some(end) { now <= end }
  }
}

// How many pans a slot can send besides the recorded ones.
pub spec fn Progress.room(self, kitchen: Kitchen, slot: Int) -> Int {
  max(
    (kitchen.capacity.get(slot) else 0) - @record.sum(entry => kitchen.load(entry.pans_on, slot)),
    0,
  )
}

// Every one of these new pans leaves now or later, in one of the slots, and each slot has room.
pub spec fn Progress.can_send(self, kitchen: Kitchen, starts: [List<Minute>]) -> Bool {
  (every minutes in starts {
    every minute in minutes { minute >= @earliest() and kitchen.is_working(minute) }
  })
    and every slot in 0..kitchen.capacity.size {
      kitchen.total_load(starts, slot) <= @room(kitchen, slot)
    }
}

// The kitchen can keep up from now until this minute: there's some way to send new pans, within its
// capacity, so that in every minute each menu item has one that's on the line and within its limit.
// The menu's first `further` items have one in the minute `until` as well.
pub spec fn Progress.can_serve(
  self,
  buffet: Buffet,
  limit_of: readonly fn(Str, Str) -> Int?,
  until: Int,
  further: Int,
) -> Bool {
  any starts: List<List<Minute>> {
    starts.size == buffet.menu.size
      and @can_send(buffet.kitchen, starts)
      and every index, item in buffet.menu {
        buffet.method_at(item.position) is some(method)
          and limit_of(item.dish, method) is some(lookup_limit)
          and every minute in @opens(buffet)..until + Int(index < further) {
            @serves(item, lookup_limit, minute)
              or any on in starts[index] { on <= minute < on + lookup_limit }
          }
      }
  }
}

// `left` has the kitchen's slots from now's on, each with the room that the record leaves it.
pub spec fn Progress.leaves(self, kitchen: Kitchen, left: Kitchen) -> Bool {
  past = max(@earliest() - kitchen.starts, 0) / 5
  left.starts == kitchen.starts + 5 * past
    and left.capacity.size == max(kitchen.capacity.size - past, 0)
    and every slot, capacity in left.capacity { capacity == @room(kitchen, past + slot) }
}

// Every recorded pan went on before now, and no item has two entries.
pub spec fn Progress.is_well_formed(self) -> Bool {
  are_distinct(@record.map(entry => entry.item)) and every entry in @record {
    every on in entry.pans_on { on < @earliest() }
  }
}

// Returns the first minute in which a pan may go on.
pub fn Progress.earliest(self) -> Minute { @now else 0 }

// Returns the first minute that has to be covered.
pub fn Progress.opens(self, buffet: Buffet) -> Minute { max(buffet.opens, @earliest()) }

pub fn Progress.entry_for(self, item: MenuItem) -> read Entry? {
  @record.first_where(entry => entry.item == item)
}

// Returns the entries for items that have left the menu, in the record's order.
pub fn Progress.off_menu(self, menu: [MenuItem]) -> List<Entry> {
  @record.filter(entry => not menu.has(entry.item))
}

// Returns those of them whose pan is still on the line, and so has to come off now. A refusal calls
// these `dropped`.
pub fn Progress.off_menu_on_line(self, menu: [MenuItem]) -> List<Entry> {
  claim result == @record.filter(
    entry => not menu.has(entry.item) and entry.on_line_since(@earliest()) is not none
  )

  var entries = @off_menu(menu)
  entries.retain(entry => entry.on_line_since(@earliest()) is not none)
  entries
}

// Returns when the latest pan went on, if it's still on the line.
internal fn Entry.on_line_since(self, now: Minute) -> Minute? {
  if @end is some(end) and end < now { return none }
  @pans_on.last()
}

// Returns the limit that the latest pan is held to.
internal fn Entry.pan_limit(self, lookup_limit: Limit) -> Limit {
  if @limit is some(entry_limit) { min(entry_limit, lookup_limit) } else { lookup_limit }
}

// Returns the entry as it stood before this minute, or none if its first pan was still to come.
internal fn Entry.before(self, minute: Minute) -> Entry? {
  pans_on = @pans_on.filter(on => on < minute)
  if pans_on.size == @pans_on.size { return self }
  if pans_on.is_empty() { none } else { Entry { item: @item, pans_on } }
}

pub fn Progress.is_overdue(self, item: MenuItem, lookup_limit: Limit) -> Bool {
  claim if @is_well_formed() { result == @has_overdue(item, lookup_limit) }

  now = @earliest()
  entry = @entry_for(item) else return false
  entry.on_line_since(now) is some(on) and now - on > entry.pan_limit(lookup_limit)
}

// Returns the item's pan that's on the line and isn't overdue, with the latest that it can come
// off if the line is cleared at `clears`.
pub fn Progress.held_pan(self, item: MenuItem, lookup_limit: Limit, clears: Minute) -> Pan? {
  spec now = @earliest()
  proved require @is_well_formed() and now < clears
  claim if result is some(pan) {
    pan.on < now <= pan.off <= min(pan.on + lookup_limit, clears)
  }

  claim if result is some(pan) {
    any entry in @record {
      entry.item == item
        and entry.pans_on.last() == pan.on
        and pan.off
          == min(min(pan.on + entry.pan_limit(lookup_limit), clears), entry.end else clears)
    }
  }

  claim every minute in now..clears {
    @serves(item, lookup_limit, minute) == (result is some(pan) and minute < pan.off)
  }

  entry = try @entry_for(item)
  on = try entry.on_line_since(@earliest())
  if @is_overdue(item, lookup_limit) { return none }
  Pan { on, off: min(on + min(entry.pan_limit(lookup_limit), clears - on), entry.end else clears) }
}

// Returns the kitchen from now's slot on, less the pans that have already left in that slot. The
// earlier slots are dropped, so that a search takes no longer for them.
pub fn Progress.kitchen_left(self, kitchen: Kitchen) -> Kitchen {
  proved require @is_well_formed()
  claim @leaves(kitchen, result)

  if @earliest() < kitchen.starts { return kitchen }
  slot = kitchen.slot_of(@earliest())
  starts = kitchen.first_minute(slot)
  if slot >= kitchen.capacity.size { return Kitchen { starts, capacity: [] } }

  var capacity = copy kitchen.capacity[slot..]
  for index, entry in @record {
    invariant capacity.size == kitchen.capacity.size - slot
      and capacity[1..] == kitchen.capacity[slot + 1..]
    invariant capacity[0] == max(
      kitchen.capacity[slot] - @record[..index].sum(done => kitchen.load(done.pans_on, slot)),
      0,
    )

    capacity[0] = max(capacity[0] - entry.pans_on.count(on => on >= starts), 0)
  }

  Kitchen { starts, capacity }
}
