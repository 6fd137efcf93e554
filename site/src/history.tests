import ./day { Day }
import ./helpers/mornings { am, morning }

fn morning_at(minute: Int) -> Day {
  var day = morning()
  day.advance(am(9, minute))
  day
}

// It takes the clock from that minute past 9:00 to the next.
fn tick(minute: Int) -> Step {
  Step { from: morning_at(minute), to: morning_at(minute + 1) }
}

test "steps are undone latest first, and each is redone with the minute of its own Undo" {
  var history = History()
  expect history.step_for_undo() is none and history.step_for_redo() is none
  for minute in 0..2 { history.record(tick(minute)) }
  for (minute, now) in [(1, am(9, 10)), (0, am(9, 20))] {
    expect history.step_for_undo() == tick(minute).reversed()
    history.note_undo(now)
  }

  expect history.can_redo() and not history.can_undo()
  for (minute, undone_at) in [(0, am(9, 20)), (1, am(9, 10))] {
    expect history.step_for_redo() == Step { ..tick(minute), undone_at }
    history.note_redo()
  }

  expect history.step_for_undo() == tick(1).reversed() and not history.can_redo()
}

test "a new step leaves nothing to redo" {
  var history = History()
  history.record(tick(0))
  history.note_undo(am(9, 0))
  history.record(tick(5))
  expect history.step_for_undo() == tick(5).reversed() and not history.can_redo()
}
