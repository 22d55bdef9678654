// Places a lot, which is several trays of a dish that are placed together, one step at a time.
//
// A tray that's placed by itself leaves the pot at the last moment, too late for the trays that go
// ahead of it on a smaller bench. With a lot, a load ends in time for all the trays that it holds.
part of board

// Trays of a lot that have had the same slots so far.
data PartialBatch { trays: Int, route: Route }

// `short` has how many of the trays got through the step at which the rest were stuck.
type LotBooking = booked(List<Batch>) | short(trays: Int)

// Books a lot of two to `most` trays, or nothing.
fn Board.book_lot(
  edit self,
  event: Event,
  dish: Size,
  approach: Approach,
  choices: [Choices],
  most: Int,
) -> List<Batch>? {
  var size = most
  while size > 1 {
    match @book_exactly(event, dish, approach, choices, size) {
      :booked(batches) => return batches
      :short(trays) => size = trays
    }
  }

  none
}

// Works backward through the recipe. If any of the trays doesn't fit, it books none of them.
fn Board.book_exactly(
  edit self,
  event: Event,
  dish: Size,
  approach: Approach,
  choices: [Choices],
  size: Int,
) -> LotBooking {
  var batches: List<PartialBatch> = [PartialBatch { trays: size, route: Route.new(event, dish) }]
  var booked = List<(Size, Slot, Int)>()
  for step in reverse 0..choices.size {
    openings = choices[step].openings
    var waiting = replace(edit batches, [])
    while not waiting.is_empty() {
      vacancies = @vacancies(event, dish, step, approach.holders)
      (load, most) = @next_load(event, dish, step, approach, openings, vacancies, waiting) else {
        for (done, slot, trays) in booked { @cancel(dish, done, slot, trays) }
        return :short(batches.sum(batch => batch.trays))
      }

      // Each batch waits for its own length of time, and is split if its hold has too little room.
      var left = most
      while left > 0 {
        slot = @with_hold(event, vacancies, load, waiting[0].route) else break
        trays = @most_held(event, slot, min(left, waiting[0].trays))
        @book(dish, step, slot, trays)
        booked.push((step, slot, trays))
        batches.push(PartialBatch { trays, route: waiting[0].route.preceded_by(slot) })
        left -= trays
        waiting[0].trays -= trays
        if waiting[0].trays == 0 { _ = waiting.remove(0) }
      }

      if left == most {
        panic("a load is only offered if its first tray has somewhere to wait")
      }
    }

    batches.sort_by_int(batch => -batch.route.needed_at(event))
  }

  :booked(batches.map(batch => Batch { trays: batch.trays, slots: batch.route.slots() }))
}

// Returns the latest slot for a load of the first waiting trays, and how many it takes. The waiting
// batches begin with the one that's needed last.
fn Board.next_load(
  edit self,
  event: Event,
  dish: Size,
  step: Size,
  approach: Approach,
  openings: [Opening],
  vacancies: [Vacancy],
  waiting: [PartialBatch],
) -> (Slot, Int)? {
  var candidates = List<Opening>(), suited = Map<Size, Int>()
  for opening in openings {
    line = @timelines[opening.station]
    var starts = opening.starts.without(line.blocked_starts(event, dish, step)), trays = 0
    @effort_spent += 10 + line.loads.size

    // The load takes in batches until the station is full, or no start would suit them all.
    for batch in waiting {
      if trays >= event.stations[opening.station].trays { break }
      common = starts.intersection(window(event, approach, vacancies, opening.station, batch.route))
      if common.is_empty() { break }
      starts = common
      trays += batch.trays
    }

    if trays == 0 { continue }
    candidates.push(Opening { station: opening.station, starts })
    suited[opening.station] = trays
  }

  slot = try @take_latest(edit candidates, event.dishes[dish].steps[step].length)
  (slot, min(suited[slot.station], @room_in(event, slot)))
}
