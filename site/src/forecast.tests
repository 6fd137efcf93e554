import ./helpers/samples {
  desk, desk_pc, plain_pc, reservation, scanner, scanner_pc, session, waiter,
}

// Each turn as (computer, start, end).
fn seats(schedule: Schedule, line: [Waiter], now: Minute = 0) -> List<(Int, Int, Int)?> {
  forecast(schedule, line, now).map(turn => turn.map(it => (it.computer, it.start, it.end)))
}

test "people take computers in the order of the line" {
  schedule = Schedule([plain_pc, plain_pc], 200, [session(1, 0, 25), session(2, 1, 10)])
  expect seats(schedule, [waiter(3), waiter(4), waiter(5)])
    == [(1, 10, 40), (0, 25, 55), (1, 40, 70)]
}

test "someone who needs the scanner waits for it, and doesn't hold up the line" {
  schedule = Schedule([plain_pc, scanner_pc], 200, [session(1, 0, 10), session(2, 1, 40)])
  expect seats(schedule, [waiter(3, needs: scanner), waiter(4)]) == [(1, 40, 70), (0, 10, 40)]
}

test "equipment is left free when a plain computer is as soon" {
  schedule = Schedule([scanner_pc, desk_pc, plain_pc], 200, [])
  expect seats(schedule, [waiter(1), waiter(2, needs: scanner)], now: 5) == [(2, 5, 35), (0, 5, 35)]
}

test "the gap before a reservation goes to someone whose session fits it" {
  schedule = Schedule([plain_pc], 200, [reservation(1, 0, 20, 50)])
  expect seats(schedule, [waiter(2, minutes: 21), waiter(3, minutes: 20)])
    == [(0, 50, 71), (0, 0, 20)]
}

test "closing cuts a session short, but not below ten minutes" {
  expect seats(Schedule([plain_pc], 100, [session(1, 0, 90)]), [waiter(2)]) == [(0, 90, 100)]
  expect seats(Schedule([plain_pc], 100, [session(1, 0, 91)]), [waiter(2)]) == [none]
}

test "there's no turn for someone whom no computer suits" {
  expect seats(Schedule([scanner_pc], 100, []), [waiter(1, needs: desk)]) == [none]
  expect seats(Schedule([], 100, []), [waiter(1)]) == [none]
}
