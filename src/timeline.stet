// What's booked on one station while a schedule is being planned, and when there's room for more.
import ./event { Event, Heat, Phase }
import ./rulings { Contact, Designation }
import ./spans { Minute, Span, Times }

// More minutes than lie between any two dates.
pub const forever = 1 << 40

// Trays of one dish that go in and come out together.
pub data Load {
  dish: Size,
  step: Size,
  phase: Phase = :cooking,
  span: Span,
  trays: Int,

  // Whether it's a hold in the station where its trays have just cooked. If that's at another
  // temperature, the station is turned down, or else it has no heat change.
  stays_in: Bool = false,
}

fn Load.heat(self, event: Event) -> Heat? { event.dishes[@dish].steps[@step].heat_while(@phase) }

fn Load.joins(self, other: Load) -> Bool {
  (@dish, @step, @phase, @span) == (other.dish, other.step, other.phase, other.span)
}

pub type Timeline {
  station: Size,

  // For each dish and each designation, the wait before that dish may follow that food here.
  waits: List<List<Int>>,
  pub readonly loads: List<Load> = [],
}

pub fn Timeline.new(event: Event, station: Size) -> Timeline {
  waits = List.filled_by(event.dishes.size, dish => {
    contact = event.contact(dish, station)
    Designation.all.map(earlier => wait_after(event, contact, earlier))
  })

  Timeline { station, waits }
}

// Returns how soon a contact may follow a food, which is `forever` if the rules don't allow it.
pub fn wait_after(event: Event, contact: Contact, earlier: Designation) -> Int {
  if earlier == contact.food { return 0 }
  if event.rules.on_changeover(contact, earlier) != :allowed { return forever }
  event.rules.changeover_wait(contact, earlier)
}

pub fn Timeline.book(edit self, load: Load) {
  if edit @loads.last_where(other => load.joins(other)) is some(joined) {
    joined.trays += load.trays
  } else {
    @loads.push(load)
  }
}

// Takes back a load that was booked, which may have joined another.
pub fn Timeline.cancel(edit self, load: Load) {
  at = @loads.find_last_where(other => load.joins(other)) else panic("that load was booked")
  @loads[at].trays -= load.trays
  if @loads[at].trays == 0 { _ = @loads.remove(at) }
}

pub fn Timeline.remove_dish(edit self, dish: Size) { @loads.retain(load => load.dish != dish) }

pub fn Timeline.clear(edit self) { @loads.clear() }

// Returns the minutes at which a tray can't start this step, because of what's booked.
pub fn Timeline.blocked_starts(self, event: Event, dish: Size, step: Size) -> Times {
  @blocked(event, dish, step, :cooking, event.dishes[dish].steps[step].length)
}

// Returns the minutes for which a tray can't be held here after this step.
pub fn Timeline.blocked_for_hold(
  self,
  event: Event,
  dish: Size,
  step: Size,
  is_turned_down: Bool,
) -> Times {
  @blocked(event, dish, step, :held, 1, is_turned_down)
}

fn Timeline.blocked(
  self,
  event: Event,
  dish: Size,
  step: Size,
  phase: Phase,
  length: Int,
  is_turned_down: Bool = false,
) -> Times {
  station = event.stations[@station]
  food = event.dishes[dish].food
  heat = event.dishes[dish].steps[step].heat_while(phase)

  // The search spends most of its time in this loop, so heat is only looked up where it matters.
  ignores_heat = not station.is_shared and station.heat_change == 0
  var taken = List<Span>(), sharers = List<Load>(), joinable = List<Span>()
  taken.reserve(@loads.size)
  for load in @loads {
    other_food = event.dishes[load.dish].food
    heat_suits = ignores_heat or load.heat(event) == heat
    if station.is_shared and other_food == food and heat_suits {
      sharers.push(load)
      continue
    }

    // A hold that's turned down needs no pause after anything that's at its own step's heat.
    heat_change = if heat_suits { 0 } else { Int(station.heat_change) }
    var before = heat_change, after = heat_change
    if load.stays_in and event.dishes[load.dish].steps[load.step].heat == heat { before = 0 }
    if is_turned_down and load.heat(event) == event.dishes[dish].steps[step].heat { after = 0 }
    taken.push(Span {
      start: load.span.start - max(before, @waits[load.dish][Int(food)]),
      end: load.span.end + max(after, @waits[dish][Int(other_food)]),
    })

    if load.dish == dish
        and load.step == step
        and load.phase == phase
        and load.trays < station.trays {
      joinable.push(Span { start: load.span.start, end: load.span.start + 1 })
    }
  }

  for (span, trays) in levels(sharers) {
    if trays >= station.trays { taken.push(span) }
  }

  Times.of(taken).later_by(1 - length, 0).without(Times.of(joinable))
}

// Returns the most trays that are in the station at any minute of the span.
pub fn Timeline.fullest(self, during: Span) -> Int {
  present = @loads.filter(load => load.span.start < during.end and during.start < load.span.end)
  levels(present).map(((_, trays)) => trays).max() else 0
}

// Returns each stretch in which no tray comes or goes, and how many are there.
fn levels(loads: [Load]) -> List<(Span, Int)> {
  var changes = List<(Minute, Int)>()
  changes.reserve(2 * loads.size)
  for load in loads {
    changes.push((load.span.start, load.trays))
    changes.push((load.span.end, -load.trays))
  }

  changes.sort_by_int(((minute, _)) => minute)
  var stretches = List<(Span, Int)>(), trays = 0
  for at, (start, change) in changes {
    trays += change
    if changes.get(at + 1) is some((end, _)) and start < end {
      stretches.push((Span { start, end }, trays))
    }
  }

  stretches
}
