// Places several trays of a dish together, one step at a time.
//
// A tray that's placed by itself leaves the pot at the last moment, too late for the trays that go
// ahead of it on a smaller bench. In a group, a load ends in time for all the trays that it holds.
part of board

// `short` has how many of the trays got through the step at which the rest were stuck.
type Grouping = booked(List<Batch>) | short(trays: Int)

// Books a group of two to `most` trays, or nothing.
fn Board.book_group(
  edit self,
  event: Event,
  dish: Size,
  approach: Approach,
  openings: [List<Opening>],
  most: Int,
) -> List<Batch>? {
  var size = most
  while size > 1 {
    match @book_exactly(event, dish, approach, openings, size) {
      :booked(batches) => return batches
      :short(trays) => size = trays
    }
  }

  none
}

// Works backward through the recipe. If any of the trays doesn't fit, it books none of them.
fn Board.book_exactly(
  edit self,
  event: Event,
  dish: Size,
  approach: Approach,
  openings: [List<Opening>],
  size: Int,
) -> Grouping {
  // Until it's finished, a batch has its slots in reverse order.
  var batches: List<Batch> = [Batch { trays: size, slots: [] }], loads = List<(Size, Load)>()
  for step in reverse 0..openings.size {
    var waiting = replace(edit batches, [])
    while not waiting.is_empty() {
      (slot, trays) = @next_load(event, dish, step, approach, openings, waiting) else {
        for (station, load) in loads { @timelines[station].cancel(load) }
        return :short(batches.sum(batch => batch.trays))
      }

      load = Load { dish, step, span: slot.span, trays }
      @timelines[slot.station].book(load)
      loads.push((slot.station, load))
      batches += take_trays(edit waiting, trays)
        .map(batch => { Batch { ..batch, slots: batch.slots + [slot] } })
    }

    batches.sort_by_int(batch => -batch.slots[batch.slots.size - 1].span.start)
  }

  :booked(batches.map(batch => Batch { ..batch, slots: batch.slots.reversed() }))
}

// Returns the latest slot for a load of the first waiting trays, and how many it takes. The waiting
// batches begin with the one that's needed last.
fn Board.next_load(
  edit self,
  event: Event,
  dish: Size,
  step: Size,
  approach: Approach,
  openings: [List<Opening>],
  waiting: [Batch],
) -> (Slot, Int)? {
  var candidates = List<Opening>(), suited = Map<Size, Int>()
  for opening in openings[step] {
    line = @timelines[opening.station]
    var starts = opening.starts.without(line.blocked_starts(event, dish, step)), trays = 0
    @effort += 10 + line.loads.size

    // The load takes in batches until the station is full, or no start would suit them all.
    for batch in waiting {
      if trays >= event.stations[opening.station].trays { break }
      common = starts.intersection(window(event, dish, approach, opening.station, batch.slots))
      if common.is_empty() { break }
      starts = common
      trays += batch.trays
    }

    if trays == 0 { continue }
    candidates.push(Opening { station: opening.station, starts })
    suited[opening.station] = trays
  }

  slot = try @take_latest(edit candidates, event.dishes[dish].steps[step].length)
  (slot, min(suited[slot.station], @room_in(event, slot)))
}

// Removes this many trays from the front of the batches, splitting one if it has to.
fn take_trays(edit batches: List<Batch>, trays: Int) -> List<Batch> {
  var taken = List<Batch>(), left = trays
  while left > 0 {
    some_trays = min(left, batches[0].trays)
    taken.push(Batch { ..batches[0], trays: some_trays })
    left -= some_trays
    batches[0].trays -= some_trays
    if batches[0].trays == 0 { _ = batches.remove(0) }
  }

  taken
}
