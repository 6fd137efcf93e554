import ./helpers/samples { plain_pc, reservation, scanner, scanner_pc, session }

// Extends visitor 1 at minute 10, and gives each booking as (visitor, computer, start, end).
fn after(
  schedule: Schedule,
  minutes: ExtraMinutes,
  seating: Seating,
) -> List<(Int, Int, Int, Int)> {
  extended = extend(schedule, Extension { visitor: 1, minutes, seating }, 10)
  extended.bookings.map(it => (it.visitor.id, it.computer, it.start, it.end))
}

fn reserved_soon() -> Schedule {
  Schedule([plain_pc, plain_pc], 100, [
    session(1, 0, 20), reservation(2, 0, 25, 50), session(3, 1, 15),
  ])
}

test "an extension may reach a reservation, but not run into it" {
  expect after(reserved_soon(), 5, :stay) == [(1, 0, 0, 25), (2, 0, 25, 50), (3, 1, 0, 15)]
  expect after(reserved_soon(), 6, :stay) fails Obstacle.booked(Booking { start: 25, .. })
}

test "an extension may reach closing, but not pass it, even at midnight" {
  schedule = Schedule([plain_pc], 1440, [session(1, 0, 1430)])
  expect after(schedule, 10, :stay) == [(1, 0, 0, 1440)]
  expect after(schedule, 11, :stay) fails Obstacle.closing
}

test "each seat change moves just the people that it names" {
  expect after(reserved_soon(), 15, :move_reservation(2, 1))
    == [(1, 0, 0, 35), (2, 1, 25, 50), (3, 1, 0, 15)]
  expect after(reserved_soon(), 15, :continue_on(1))
    == [(1, 0, 0, 20), (2, 0, 25, 50), (3, 1, 0, 15), (1, 1, 20, 35)]
  expect after(reserved_soon(), 15, :swap_with(3)) == [(1, 1, 0, 35), (2, 0, 25, 50), (3, 0, 0, 15)]
}

test "a seat change can't take the scanner from someone who needs it" {
  bookings = [session(1, 0, 20), session(2, 1, 15, needs: scanner)]
  expect after(
    Schedule([plain_pc, scanner_pc], 100, bookings),
    5,
    :swap_with(2),
  ) fails Obstacle.unsuited
}

test "a seat change is refused once its people aren't where it expects" {
  expect after(reserved_soon(), 5, :swap_with(9)) fails Obstacle.outdated
  expect after(reserved_soon(), 5, :swap_with(2)) fails Obstacle.outdated
  expect after(reserved_soon(), 5, :move_reservation(3, 0)) fails Obstacle.outdated
}

test "a seat change can't name the asker, or take someone's extra time for a reservation" {
  expect after(reserved_soon(), 5, :swap_with(1)) fails Obstacle.outdated
  moved =
    extend(reserved_soon(), Extension { visitor: 3, minutes: 5, seating: :continue_on(1) }, 10)
  expect after(moved, 1, :stay).size == 4
  expect after(moved, 1, :move_reservation(3, 1)) fails Obstacle.outdated
}

test "a second extension is added to the end of a continuation" {
  moved =
    extend(reserved_soon(), Extension { visitor: 1, minutes: 15, seating: :continue_on(1) }, 10)
  expect after(moved, 5, :stay).last() == (1, 1, 20, 40)
}

test "seat changes are listed with the least disturbing first" {
  expect seat_changes(reserved_soon(), 1, 10)
    == [:move_reservation(2, 1), :continue_on(1), :swap_with(3)]
  expect seat_changes(reserved_soon(), 9, 10).is_empty()
}
