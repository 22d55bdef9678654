// Small events for the other tests. Their minutes count from 0, when the kitchen opens.
import ./event { Dish, Event, Heat, Station, Step }
import ./rulings { ContactRule, Designation, Rules, Scope }
import ./spans { Times }

pub fn oven(designation: Designation, trays: Int) -> Station {
  Station { name: "{designation} oven", kind: "oven", designation, trays, is_shared: true }
}

pub fn mixer(designation: Designation, trays: Int) -> Station {
  Station { name: "{designation} mixer", kind: "mixer", designation, trays }
}

pub fn bake(length: Int, degrees: Int = 180) -> Step {
  Step { name: "Bake", kind: "oven", length, heat: Heat { degrees, scale: :celsius } }
}

pub fn mix(length: Int) -> Step { Step { name: "Mix", kind: "mixer", length } }

// A dish with ten portions to a tray.
pub fn dish(food: Designation, portions: Size, steps: [Step]) -> Dish {
  Dish { name: "{food} dish", food, portions_per_tray: 10, steps: copy steps, portions }
}

pub fn allow(food: Designation, equipment: Designation) -> ContactRule {
  ContactRule { allows: true, scope: Scope { food, equipment } }
}

// The kitchen is open and supervised until serving time at 600, and each food may use its own
// equipment.
pub fn event_with(stations: [Station], dishes: [Dish]) -> Event {
  Event {
    serve: 600,
    cutoff: none,
    open: Times.between(0, 600),
    attendance: Times.between(0, 600),
    stations: copy stations,
    dishes: copy dishes,
    rules: Rules { contacts: Designation.all.map(own => allow(own, own)) },
  }
}
