// Shares each cycle's issue width among the blocks in flight. Whoever books first is served first.

import ./isa { slot_count }
import ./timing { Cycle, PerCycle }

pub type Calendar {
  pub readonly width: PerCycle,
  // This has just those cycles that have a booking, since latencies can be long.
  spare_width: Map<Int, Room> = Map(),
  // Earlier cycles are forgotten, and so can't be booked.
  begin: Cycle = 0,
  // Nothing is booked in this cycle or any later one.
  pub readonly end: Cycle = 0,
  // Every booking of this run, including those that are forgotten.
  bookings: ProofOnly<List<Booking>> = proof_only([]),
}
  // No cycle ever starts more instructions than the width, across all blocks.
  claim every cycle: Cycle { started_in(@bookings, cycle) <= @width }
  claim every cycle: Cycle {
    cycle < @begin or started_in(@bookings, cycle) + @room(cycle) == @width
  }
  claim every cycle: Cycle { cycle < @end or not @spare_width.has(cycle) }
  claim @begin <= @end

data Booking { cycle: Cycle, count: Room }

pub type Room = Int where 0 <= it <= slot_count

pub fn Calendar.new(width: PerCycle) -> Calendar { Calendar { width } }

// How many more instructions may start in a cycle.
pub inline fn Calendar.room(self, cycle: Cycle) -> Room {
  if cycle >= @end {
    @width
  } else if cycle < @begin {
    0
  } else {
    @spare_width.get(cycle) else @width
  }
}

pub fn Calendar.first_with_room(self, from: Cycle) -> Cycle {
  claim from <= result <= max(from, @end) and @room(result) > 0

  for cycle in from..@end {
    if @room(cycle) > 0 { return cycle }
  }

  max(from, @end)
}

internal fn Calendar.book(edit self, cycle: Cycle, count: Room) {
  proved require cycle < Int.max_value(), count <= @room(cycle)
  claim @end <= max(old @end, cycle + 1)

  if count == 0 { return }
  @spare_width[cycle] = @room(cycle) - count
  @end = max(@end, cycle + 1)
  @bookings = proof_only(@bookings + [Booking { cycle, count }])
}

// Drops the bookings that no block can ask about any more.
pub fn Calendar.forget_before(edit self, cycle: Cycle) {
  @begin = max(@begin, cycle)
  @end = max(@end, cycle)
  @spare_width.retain((booked, _) => booked >= cycle)
}

spec fn started_in(bookings: [Booking], cycle: Int) -> Int {
  bookings.sum(booking => if booking.cycle == cycle { Int(booking.count) } else { 0 })
}
