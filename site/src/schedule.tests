import ./helpers/samples { desk, desk_pc, plain_pc, reservation, scanner, scanner_pc, session }

test "a booking may start as another ends, but not a minute sooner" {
  var schedule = Schedule([plain_pc, plain_pc], 100, [session(1, 0, 30)])
  expect schedule.add(reservation(2, 0, 29, 60)) fails Conflict.clash(_, _)
  schedule.add(reservation(2, 0, 30, 60))
  schedule.add(reservation(3, 1, 29, 60))
  expect schedule.bookings.size == 3
}

test "a booking may end at closing, but not after" {
  var schedule = Schedule([plain_pc], 100, [])
  expect schedule.add(session(1, 0, 101)) fails Conflict.past_closing(_)
  schedule.add(session(1, 0, 100))
}

test "a computer has to exist, work, and have what's needed" {
  broken = Computer { is_in_service: false }
  var schedule = Schedule([scanner_pc, desk_pc, broken], 100, [])
  expect schedule.add(session(1, 0, 30, needs: desk)) fails Conflict.unsuited(_)
  expect schedule.add(session(1, 1, 30, needs: scanner)) fails Conflict.unsuited(_)
  expect schedule.add(session(1, 2, 30)) fails Conflict.unsuited(_)
  expect schedule.add(session(1, 3, 30)) fails Conflict.unsuited(_)
  schedule.add(session(1, 0, 30, needs: scanner))
  schedule.add(session(2, 1, 30))
}

test "a saved schedule that breaks a rule isn't read" {
  schedule = Schedule([plain_pc], 100, [session(1, 0, 30), reservation(2, 0, 40, 60)])
  saved = json.encode(schedule)
  expect json.try_decode<Schedule>(saved) == schedule
  expect json.try_decode<Schedule>(saved.replace(`"end":30`, `"end":41`)) is none
  expect json.try_decode<Schedule>(saved.replace(`"closing":100`, `"closing":59`)) is none
}
