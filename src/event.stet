// All that the caterer enters about one event: the kitchen, the dishes, the hours and the rules.
import ./rulings { Contact, Designation, Minutes, Rules, Ruling }
import ./spans { Minute, Times }

// A number of trays or portions. The limit only keeps sums and products of them in range.
pub type Count = Int where 1 <= it <= 1_000_000

pub type Scale = celsius | fahrenheit
pub data Heat { degrees: Int, scale: Scale }

// One piece of equipment.
pub data Station {
  name: Text,
  kind: Text,
  designation: Designation,
  trays: Count = 1,

  // Whether trays may come and go separately, as in an oven. Otherwise it takes one load of one
  // dish at a time, as a mixer does.
  is_shared: Bool = false,

  // How long it has to stand empty between two temperatures, unless it's turned down with food in.
  heat_change: Minutes = 0,
}

pub type StepLength = Minutes where it > 0

// Where a step's trays wait until their next step starts, or until they're served.
pub data Hold { kind: Text, heat: Heat? = none }

pub data Step {
  name: Text,
  kind: Text,
  length: StepLength,
  heat: Heat? = none,

  // For how long the recipe itself needs the supervisor, from the start of the step.
  supervised: Minutes = 0,

  // The longest that the food may wait after the step before this one.
  within: Minutes? = none,

  // Whether it may go on while the kitchen is closed.
  is_unattended: Bool = false,
  hold: Hold? = none,
}

// Whether trays are going through a step, or are in its hold.
pub type Phase = cooking | held

pub fn Step.heat_while(self, phase: Phase) -> Heat? {
  claim if phase == :cooking { result == @heat }
  claim if phase == :held and @hold is some(hold) { result == hold.heat }

  match phase {
    :cooking => @heat
    :held => (try @hold).heat
  }
}

// Whether the hold is at a lower temperature than the step, in the same scale.
pub fn Step.has_cooler_hold(self) -> Bool {
  cooking = @heat else return false
  held = @heat_while(:held) else return false
  held.scale == cooking.scale and held.degrees < cooking.degrees
}

pub fn Station.can_hold_after(self, step: Step) -> Bool {
  claim result == (@is_shared and step.hold is some(hold) and hold.kind == @kind)

  hold = step.hold else return false
  @is_shared and @kind == hold.kind
}

// Whether trays that cook here could stay in, and so be spared a wait for the heat to change.
pub fn Station.gains_by_turning_down(self, step: Step) -> Bool {
  @heat_change > 0 and step.has_cooler_hold() and @kind == step.kind and @can_hold_after(step)
}

pub type Steps = List<Step> where it.size > 0

pub data Dish {
  name: Text,
  food: Designation,
  portions_per_tray: Count,
  steps: Steps,

  // The portions that are ordered, which is 0 for a recipe that isn't on this menu.
  portions: Size = 0,

  // The longest that it may wait between its last step and serving time.
  keeps: Minutes? = none,
}

pub data Event {
  serve: Minute,
  cutoff: Minute?,
  open: Times,
  attendance: Times,
  stations: List<Station>,
  dishes: List<Dish>,
  rules: Rules,
}

pub fn Dish.trays(self) -> Size {
  // The trays hold every portion, and one fewer wouldn't.
  claim (result - 1) * @portions_per_tray < @portions <= result * @portions_per_tray

  @portions.ceil_div(@portions_per_tray)
}

pub fn Event.ordered_dishes(self) -> List<Size> {
  claim every dish: Size {
    result.has(dish) == (dish < @dishes.size and @dishes[dish].portions > 0)
  }

  List<Size>.filled_by(@dishes.size, at => at).filter(dish => @dishes[dish].portions > 0)
}

// Returns the event as it would be if the orders for all other dishes were left out.
pub fn Event.ordering_only(take self, kept: [Size]) -> Event {
  claim identical(result, Event { ..old self, dishes: result.dishes })
  claim result.dishes.size == (old @dishes).size
  claim every dish, recipe in old @dishes {
    result.dishes[dish] == if kept.has(dish) { recipe } else { Dish { ..recipe, portions: 0 } }
  }

  for dish in 0..@dishes.size {
    if not kept.has(dish) { @dishes[dish].portions = 0 }
  }

  self
}

pub fn Dish.has_holds(self) -> Bool { @steps.any(step => step.hold is not none) }

pub fn Event.has_holds(self) -> Bool { @dishes.any(dish => dish.portions > 0 and dish.has_holds()) }

pub fn Event.without_holds(take self) -> Event {
  for edit dish in @dishes {
    dish.steps = dish.steps.map(step => Step { ..step, hold: none })
  }

  self
}

pub fn Event.allows(self, dish: Size, station: Size) -> Bool { @ruling(dish, station) == :allowed }

// A station that the rules don't cover is neither allowed nor forbidden.
pub fn Event.forbids(self, dish: Size, station: Size) -> Bool {
  @ruling(dish, station) == :forbidden
}

fn Event.ruling(self, dish: Size, station: Size) -> Ruling {
  @rules.on_contact(@contact(dish, station))
}

fn Event.stations_where(self, suits: fn(Station) -> Bool) -> List<Size> {
  List<Size>.filled_by(@stations.size, at => at).filter(station => suits(@stations[station]))
}

// Returns the suitable stations that the rules allow a dish.
pub fn Event.allowed_where(self, dish: Size, suits: fn(Station) -> Bool) -> List<Size> {
  @stations_where(suits).filter(station => @allows(dish, station))
}

// Returns the stations of the kinds that a dish's steps call for, whatever the rules say of them.
pub fn Event.stations_for(self, dish: Size) -> List<Size> {
  claim every station: Size {
    result.has(station)
      == (station < @stations.size
        and any step in @dishes[dish].steps { step.kind == @stations[station].kind })
  }

  @stations_where(equipment => @dishes[dish].steps.any(step => step.kind == equipment.kind))
}

// Returns those of a dish's stations that the rules allow it.
pub fn Event.allowed_stations(self, dish: Size) -> List<Size> {
  @stations_for(dish).filter(station => @allows(dish, station))
}

pub fn Event.allowed_for_step(self, dish: Size, step: Size) -> List<Size> {
  kind = @dishes[dish].steps[step].kind
  @allowed_where(dish, equipment => equipment.kind == kind)
}

// Returns the stations that a dish's holds can use, whatever the rules say of them.
pub fn Event.holders_for(self, dish: Size) -> List<Size> {
  claim every station: Size {
    result.has(station)
      == (station < @stations.size
        and any step in @dishes[dish].steps { @stations[station].can_hold_after(step) })
  }

  @stations_where(equipment => @dishes[dish].steps.any(step => equipment.can_hold_after(step)))
}

pub fn Event.allowed_holders(self, dish: Size) -> List<Size> {
  @holders_for(dish).filter(station => @allows(dish, station))
}

// This is empty if the step has no hold.
pub fn Event.allowed_for_hold(self, dish: Size, step: Size) -> List<Size> {
  wanted = @dishes[dish].steps[step]
  @allowed_where(dish, equipment => equipment.can_hold_after(wanted))
}

// Returns all the stations that a dish may use, for its steps or its holds.
pub fn Event.allowed_equipment(self, dish: Size) -> Set<Size> {
  Set.of(@allowed_stations(dish) + @allowed_holders(dish))
}

// Whether a dish is ordered, and has allowed equipment of its own designation for every step and
// hold.
pub fn Event.has_own_equipment(self, dish: Size) -> Bool {
  recipe = @dishes[dish]
  own = @allowed_where(dish, equipment => equipment.designation == recipe.food)
  recipe.portions > 0 and recipe.steps.all(step => {
    own.any(station => @stations[station].kind == step.kind)
      and (step.hold is none or own.any(station => @stations[station].can_hold_after(step)))
  })
}

// Whether the station is of another designation, though the dish has equipment of its own.
pub fn Event.leaves_own(self, dish: Size, station: Size) -> Bool {
  @stations[station].designation != @dishes[dish].food and @has_own_equipment(dish)
}

// Returns the event as it would be if each dish that has its own equipment were forbidden any
// other.
pub fn Event.kept_to_own(self) -> Event {
  claim identical(result, Event {
    ..self,
    rules: Rules { ..@rules, contacts: result.rules.contacts },
  })

  claim every dish in 0..@dishes.size {
    every station in 0..@stations.size {
      result.rules.on_contact(@contact(dish, station))
        == if @leaves_own(dish, station) {
          :forbidden
        } else {
          @rules.on_contact(@contact(dish, station))
        }
    }
  }

  var kept = copy self
  for dish in 0..@dishes.size {
    invariant every contact: Contact {
      kept.rules.on_contact(contact)
        == if contact.dish < dish
            and contact.equipment != @dishes[contact.dish].food
            and @has_own_equipment(contact.dish) {
              :forbidden
            } else {
              @rules.on_contact(contact)
            }
    }

    if @has_own_equipment(dish) { kept.rules.keep_to_own(dish, @dishes[dish].food) }
  }

  kept
}

pub fn Event.contact(self, dish: Size, station: Size) -> Contact {
  claim result.dish == dish and result.food == @dishes[dish].food
  claim result.equipment == @stations[station].designation
  claim result.kind == @stations[station].kind

  equipment = @stations[station]
  Contact { dish, food: @dishes[dish].food, equipment: equipment.designation, kind: equipment.kind }
}

// Returns for how long a step needs the supervisor at this station, by the recipe or by the rules.
pub fn Event.supervised_minutes(self, dish: Size, step: Size, station: Size) -> Minutes {
  spec wanted = @dishes[dish].steps[step]
  claim min(wanted.supervised, wanted.length) <= result <= wanted.length
  claim result >= @rules.supervised_minutes(@contact(dish, station), wanted.length)

  // He's never called for longer than one of the two asks.
  claim result <= wanted.supervised
    or result == @rules.supervised_minutes(@contact(dish, station), wanted.length)

  Step { length, supervised, .. } = @dishes[dish].steps[step]
  max(min(supervised, length), @rules.supervised_minutes(@contact(dish, station), length))
}
