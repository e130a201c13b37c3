// What a planner enters, and the mistakes in it that rule out any plan.

import ./record { Progress }

// Minutes since midnight. The count carries on past the next midnight, so 1500 is 1:00 a day later.
pub type Minute = Size

// Only the code uses this. The claims say 5, as SPEC.md does, so a wrong value here fails a proof.
pub const slot_minutes = 5

// A place on the line. Its holding method is any word that the caller's lookup knows.
pub data Position { name: Text, method: Text }

// A dish, and the name of the position where it's served.
pub data MenuItem { dish: Text, position: Text }

internal fn MenuItem.name(self) -> Text { "{@dish} at {@position}" }

// capacity[n] is the most pans that can leave in the nth five-minute slot, counting from `starts`.
// None can leave before the first slot or after the last.
pub data Kitchen { starts: Minute, capacity: List<Size> }

// Service includes the minute `opens`, and not the minute `closes`. For the guests who are still in
// line, each item's last pan stays out `grace_minutes` longer, if it can still be served.
pub data Buffet {
  menu: List<MenuItem>,
  positions: List<Position>,
  opens: Minute,
  closes: Minute,
  kitchen: Kitchen,
  grace_minutes: Size = 0,
}

// Returns when the grace period ends. No pan can be given a time after the largest Minute.
internal fn Buffet.clears(self) -> Minute { min(@closes + @grace_minutes, Size.largest()) }

// A holding limit in minutes.
pub type Limit = Int where it >= 1

pub type Mistake =
  | no_service_hours
  | repeated_position(Text)
  | unknown_position(Text)
  | shared_position(Text)
  | no_limit(MenuItem)
  | no_holding_time(MenuItem)
  // The rest are only found when planning again.
  | now_outside_service(Minute)
  | repeated_entry(MenuItem)
  | pans_out_of_order(MenuItem)
  | pan_not_before_now(MenuItem)
  | end_without_pan(MenuItem)
  | end_not_after_pan(MenuItem)

Mistake is Shown {
  fn text(self) -> Text {
    match self {
      :no_service_hours => "service has to close after it opens"
      :repeated_position(name) => "two positions are named {name}"
      :unknown_position(name) => "the line has no position named {name}"
      :shared_position(name) => "two menu items are at {name}"
      :no_limit(item) => "the lookup has no holding limit for {item.dish} at {item.position}"
      :no_holding_time(item) =>
        "the holding limit for {item.dish} at {item.position} is less than a minute"
      :now_outside_service(now) => "now is {clock(now)}, which is outside service"
      :repeated_entry(item) => "the record has two entries for {item.name()}"
      :pans_out_of_order(item) =>
        "the record has a pan of {item.name()} that isn't later than the one before it"
      :pan_not_before_now(item) =>
        "the record has a pan of {item.name()} that didn't go on before now"
      :end_without_pan(item) => "the record has an end for {item.name()}, but no pan"
      :end_not_after_pan(item) =>
        "the record's end for {item.name()} isn't after its latest pan went on"
    }
  }
}

// Writes a minute as 17:05, or as 01:30+1 if it's a day later.
pub fn clock(minute: Minute) -> Text {
  days = minute / 60 / 24
  time = "{(minute / 60 % 24).zero_pad(2)}:{(minute % 60).zero_pad(2)}"
  if days == 0 { time } else { "{time}+{days}" }
}

// Returns a kitchen that has the same capacity in each whole slot between two times.
pub fn Kitchen.steady(starts: Minute, ends: Minute, pans_per_slot: Size) -> Kitchen {
  require starts <= ends

  Kitchen { starts, capacity: List.filled((ends - starts) / slot_minutes, pans_per_slot) }
}

// Whether a minute is in one of the kitchen's slots.
pub spec fn Kitchen.is_working(self, minute: Int) -> Bool {
  0 <= minute - @starts < 5 * @capacity.size
}

pub spec fn Kitchen.is_in_slot(self, minute: Int, slot: Int) -> Bool {
  @starts + 5 * slot <= minute < @starts + 5 * slot + 5
}

// How many of the pans that leave at these minutes count against a slot.
pub spec fn Kitchen.load(self, minutes: [Minute], slot: Int) -> Int {
  minutes.count(minute => @is_in_slot(minute, slot))
}

pub spec fn Kitchen.total_load(self, starts: [List<Minute>], slot: Int) -> Int {
  starts.sum(minutes => @load(minutes, slot))
}

// Every pan leaves in one of the slots, and no slot has more than its capacity.
pub spec fn Kitchen.can_send(self, starts: [List<Minute>]) -> Bool {
  (every minutes in starts {
    every minute in minutes { @is_working(minute) }
  }) and every slot, capacity in @capacity { @total_load(starts, slot) <= capacity }
}

internal fn Kitchen.first_minute(self, slot: Size) -> Minute {
  proved require @starts + slot * slot_minutes <= Size.largest()

  @starts + slot * slot_minutes
}

// This is an Int, since a slot may end after the largest Minute.
internal fn Kitchen.last_minute(self, slot: Size) -> Int { @starts + (slot + 1) * slot_minutes - 1 }

// Returns the slot that a minute is in, as if the slots went on forever.
internal fn Kitchen.slot_of(self, minute: Minute) -> Size {
  require minute >= @starts

  (minute - @starts) / slot_minutes
}

// Returns how many slots start before this minute.
internal fn Kitchen.slots_before(self, minute: Int) -> Size {
  proved require minute - 1 <= Size.largest()

  if minute <= @starts { 0 } else { min(@slot_of(minute - 1) + 1, @capacity.size) }
}

// Service has some length, no position is named twice or shared, and each menu item stands at a
// position where the lookup gives it at least a minute.
pub spec fn Buffet.has_no_mistake(self, limit_of: readonly fn(Str, Str) -> Int?) -> Bool {
  @opens < @closes
    and are_distinct(@positions.map(position => position.name))
    and are_distinct(@menu.map(item => item.position))
    and every item in @menu {
      any position in @positions {
        position.name == item.position
          and limit_of(item.dish, position.method) is some(minutes)
          and minutes >= 1
      }
    }
}

// Before service, the kitchen can keep up until this minute. This is for a caller's own claims
// about `plan`, since a caller can't name a Progress.
pub spec fn Buffet.can_be_served(
  self,
  limit_of: readonly fn(Str, Str) -> Int?,
  until: Int,
  further: Int,
) -> Bool {
  Progress {}.can_serve(self, limit_of, until, further)
}

// What a mistake says is true of this buffet.
pub spec fn Buffet.has(self, mistake: Mistake, limit_of: readonly fn(Str, Str) -> Int?) -> Bool {
  match mistake {
    :no_service_hours => @closes <= @opens
    :repeated_position(name) => @positions.map(position => position.name).count_of(name) > 1
    :shared_position(name) => @menu.map(item => item.position).count_of(name) > 1
    :unknown_position(name) =>
      @menu.any(item => item.position == name) and @positions.all(position => position.name != name)
    :no_limit(item) => @menu.has(item)
      and @method_at(item.position) is some(method)
      and limit_of(item.dish, method) is none
    :no_holding_time(item) => @menu.has(item)
      and @method_at(item.position) is some(method)
      and limit_of(item.dish, method) is some(minutes)
      and minutes < 1
    else => false
  }
}

pub spec fn are_distinct<Name: Exact + Equal>(names: [Name]) -> Bool {
  every later in 0..names.size {
    every earlier in 0..later { names[earlier] != names[later] }
  }
}

// Returns each menu item's limit, in the menu's order. The lookup is asked once for each.
pub fn Buffet.limits(self, limit_of: readonly fn(Str, Str) -> Int?) -> List<Limit> fails Mistake {
  claim succeeds == @has_no_mistake(limit_of)
  claim if fails mistake { @has(mistake, limit_of) }
  claim if succeeds { @opens < @closes and result.size == @menu.size }
  claim if succeeds {
    every index, item in @menu {
      @method_at(item.position) is some(method) and limit_of(item.dish, method) == result[index]
    }
  }

  if @closes <= @opens { fail :no_service_hours }
  if first_repeat(@positions.map(position => position.name)) is some(name) {
    fail :repeated_position(name)
  }

  if first_repeat(@menu.map(item => item.position)) is some(name) { fail :shared_position(name) }

  var limits = List<Limit>()
  for item in @menu {
    method = @method_at(item.position) else fail :unknown_position(item.position)

    // Guessing a limit could serve unsafe food, so a missing one is refused.
    minutes = limit_of(item.dish, method) else fail :no_limit(item)
    limits.push(Limit.of(minutes) else fail :no_holding_time(item))
  }

  limits
}

// Returns the holding method at the position that has this name.
pub fn Buffet.method_at(self, name: Str) -> Text? {
  claim if result is some(method) {
    any position in @positions { position.name == name and position.method == method }
  }

  @positions.first_where(position => position.name == name)?.method
}

pub fn first_repeat<Name: Key + Copy>(names: [Name]) -> Name? {
  claim (result is none) == are_distinct(names)
  claim if result is some(name) { names.count_of(name) > 1 }

  var seen = Set<Name>()
  for index, name in names {
    invariant every each in seen { names[..index].has(each) }
    invariant every each in names[..index] { seen.has(each) }
    invariant are_distinct(names[..index])

    prove names[index..].has(name)
    if not seen.add(name) { return name }
  }

  none
}
