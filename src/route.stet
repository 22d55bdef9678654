// A tray's way through its recipe, which is worked out backward from serving time.
import ./event { Event, Heat }
import ./schedule { Holding }
import ./spans { Minute, Span }
import ./timeline { forever }

// Where and when a tray goes through one step, and where it waits afterward.
pub data Slot { station: Size, span: Span, held: Holding? = none }

pub fn Slot.hold(self) -> Slot? {
  Holding { station, until } = try @held
  Slot { station, span: Span { start: @span.end, end: until } }
}

// The slots that a tray has so far, which are for the last steps of its recipe.
pub type Route {
  pub readonly dish: Size,
  steps_left: Size,

  // This begins with the recipe's last step, since a list is quickest to change at its end.
  backward: List<Slot> = [],
}

pub fn Route.new(event: Event, dish: Size) -> Route {
  Route { dish, steps_left: event.dishes[dish].steps.size }
}

pub fn Route.is_empty(self) -> Bool { @backward.is_empty() }

pub fn Route.is_whole(self) -> Bool { @steps_left == 0 }

// Returns the slots in the recipe's order.
pub fn Route.slots(self) -> List<Slot> { @backward.reversed() }

// Returns the step that needs a slot next, which is the last one that has none.
pub fn Route.step_to_place(self) -> Size {
  require not @is_whole()

  @steps_left - 1
}

// Gives a slot to the step to place.
pub fn Route.prepend(edit self, slot: Slot) {
  @steps_left -= 1
  @backward.push(slot)
}

pub fn Route.preceded_by(self, slot: Slot) -> Route {
  Route { dish: @dish, steps_left: @steps_left - 1, backward: @backward + [slot] }
}

// Takes back the slot that was given last, if there is one.
pub fn Route.take_back(edit self) -> Slot? {
  slot = try @backward.pop()
  @steps_left += 1
  slot
}

// Returns when the tray stops waiting after the step to place.
pub fn Route.needed_at(self, event: Event) -> Minute {
  @backward.last()?.span.start else event.serve
}

// Returns when a tray at this heat has to be out of a station, so that the heat can change in time
// for the route's slots, which may not be booked yet.
pub fn Route.leave_by(self, event: Event, station: Size, heat: Heat?) -> Minute {
  steps = event.dishes[@dish].steps
  var changes_at = forever
  for back, slot in @backward {
    later = steps[steps.size - 1 - back]

    // A hold that stays in may follow whatever its own step may.
    if slot.held?.station == station
        and slot.station != station
        and later.heat_while(:held) != heat {
      changes_at = slot.span.end
    }

    if slot.station == station and later.heat != heat { changes_at = slot.span.start }
  }

  changes_at - event.stations[station].heat_change
}
