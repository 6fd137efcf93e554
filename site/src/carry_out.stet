// Does each command to the room, and says what came of it.
import ./command_specs {
  impact_as_shown, is_answered, is_moved, is_rehoused, keeps_bookings, keeps_counts, keeps_waiters,
  leaver, may_answer, may_correct, may_move, may_rearrange, with_any_correction,
}
import ./commands { Command, Problem }
import ./correction { Correction }
import ./delays { Delay, Unshown, check_shown, delays_between, shows_each_delay }
import ./extension { Extension, Obstacle }
import ./forecast { forecast }
import ./impact { Impact, broken_down, corrected, repaired }
import ./moves { Move }
import ./offers { try_move }
import ./promises { counts_change_no_turn, keeps_promises }
import ./quotes { delays_from_settings }
import ./room { OverLimit, Refusal, Room, changes_just_its_person, keeps_the_line }
import ./schedule { Conflict, Minute, Visitor }
import ./settings { Revision, Settings, changes_just_what_was_typed }
import ./trial { try_out }
import ./words

// Returns the sentences for the log. A command that's refused may be half done, so this has to be
// given a copy of the room.
pub fn carry_out(edit room: Room, command: Command) -> List<Text> fails Problem {
  change(edit room, command) catch failure {
    is_grant = command is :answer(_, _, _) | :grant_anyway(_, _)
    is_move = command is :move(_, _) | :move_anyway(_, _)
    message = match failure {
      Refusal(refusal) => words.refusal(refusal)
      Conflict(:unsuited(booking)) if command is :rearrange(_, _) => words.stranded(booking)
      Conflict(conflict) if command is :correct(_, _) =>
        words.not_corrected(conflict, room.schedule)
      Conflict(conflict) => words.conflict(conflict)
      Obstacle(obstacle) if is_move =>
        words.not_moved(words.obstacle(obstacle, room.schedule.closing))
      Obstacle(obstacle) => words.not_possible(obstacle, room.schedule.closing)
      OverLimit(over) if is_move => words.not_moved(words.beyond_limit(over.delay))
      OverLimit(over) => words.not_granted(words.beyond_limit(over.delay))
      Unshown(it) if is_move => words.not_moved(words.unshown(it.visitor.name))
      Unshown(it) if is_grant => words.not_granted(words.unshown(it.visitor.name))
      Unshown(it) => words.surprised(it.visitor.name)
      Problem(problem) => problem.message
    }

    fail Problem { message }
  }
}

fn change(edit room: Room, command: Command) -> List<Text> {
  spec known = if succeeds { with_any_correction(old room, command) } else { old room }
  claim if command is not :break_down(_, _) { keeps_bookings(known, room, leaver(command)) }
  claim keeps_waiters(known, room, leaver(command))
  claim room.now == old room.now
  claim if succeeds and command is :book(_, _, _, _, _, shown) | :rearrange(_, shown) {
    room.line == old room.line
      and (old room).turns() returns _
      and room.turns() returns _
      and shows_each_delay(shown, :by_id, room.line, (old room).turns(), room.turns())
  }

  match command {
    :join(name, needs, minutes) => {
      room.join_line(name, needs, minutes)
      [words.joined(name, needs)]
    }
    :book(name, needs, computer, start, minutes, shown) => {
      end = Minute.of(start + minutes) else fail Problem { message: words.past_midnight }
      told = room.turns()
      room.book(name, needs, computer, start, end)
      check_shown(delays_between(room.line, told, room.turns()), shown, :by_id)
      [words.booked(name, computer, start, end, room.now)]
    }
    :ask(visitor, minutes, reason) => {
      room.ask(visitor, minutes, reason)
      [words.asked(asker(room, visitor), minutes)]
    }
    :answer(granted, declined, shown) => answer(edit room, granted, declined, shown, [])
    :grant_anyway(extension, shown) => answer(edit room, [extension], [], shown, shown)
    :move(move, shown) => make_move(edit room, move, shown, [])
    :move_anyway(move, shown) => make_move(edit room, move, shown, shown)
    :break_down(computer, shown) => break_down(edit room, computer, shown)
    :repair(computer, shown) => repair(edit room, computer, shown)
    :correct(correction, shown) => correct(edit room, correction, shown)
    :remove(visitor) => {
      sentence = words.departure(room, still_here(room, visitor))
      room.remove(visitor.id)
      [sentence]
    }
    :rearrange(revision, shown) => rearrange(edit room, revision, shown)
  }
}

fn answer(
  edit room: Room,
  granted: [Extension],
  declined: [Visitor],
  shown: [Delay],
  accepted: [Delay],
) -> List<Text> {
  spec before = old room
  claim succeeds == may_answer(before, granted, declined, shown, accepted)
  claim if succeeds {
    is_answered(before, granted, declined, room)
      and keeps_counts(before, room, not accepted.is_empty())
  }

  claim if succeeds and accepted.is_empty() {
    before.turns() returns _
      and if room.turns() returns retold { keeps_promises(before, before.turns(), room, retold) }
  }

  claim keeps_bookings(before, room, none)
    and keeps_waiters(before, room, none)
    and room.now == before.now

  var sentences = List<Text>()
  for extension in granted {
    sentences += words.was_given(asker(room, extension.visitor), extension, room.schedule)
  }

  // If it's over the limit as well, that's the reason to give, and the grant gives it.
  trial = try_out(room, granted)
  room.grant(granted, accepted: accepted)
  check_shown(trial.delays, shown, :whole_waiter)

  spec after = room
  for done, visitor in declined {
    invariant every request in room.requests { after.requests.has(request) }
    invariant every request in after.requests {
      room.requests.has(request)
        == every index in 0..done { declined[index].id != request.visitor.id }
    }

    sentences.push(words.was_declined(asker(room, visitor.id)))
    room.withdraw_request(visitor.id)
  }

  proof counts_change_no_turn(
    room.schedule,
    before.line,
    room.line,
    room.now,
    forecast(room.schedule, before.line, room.now),
    room.turns(),
  )
  sentences
}

fn make_move(edit room: Room, move: Move, shown: [Delay], accepted: [Delay]) -> List<Text> {
  spec before = old room
  claim succeeds == may_move(before, move, shown, accepted)
  claim if succeeds {
    is_moved(before, move, room) and keeps_counts(before, room, not accepted.is_empty())
  }

  claim keeps_bookings(before, room, none)
    and keeps_waiters(before, room, none)
    and room.now == before.now

  offer = try_move(room, move)
  room.make_move(move, accepted: accepted)
  check_shown(offer.delays, shown, :whole_waiter)
  [words.was_moved(room, move)] + words.turns_that_changed(offer.gains, offer.delays)
}

fn break_down(edit room: Room, computer: Size, shown: Impact) -> List<Text> {
  claim if succeeds {
    is_rehoused(old room, room, shown) and impact_as_shown(old room, room, shown)
  }

  claim if succeeds {
    broken_down(old room, computer) returns (after, _) and room == after
  }

  claim keeps_the_line(old room, room) and room.now == old room.now
  claim room.schedule.closing == old room.schedule.closing
  claim keeps_waiters(old room, room, none) and keeps_counts(old room, room, false)

  before = copy room
  outcomes = room.break_down(computer)
  [words.out_of_order(computer)] + report_if_shown(impact.between(before, room, outcomes), shown)
}

fn repair(edit room: Room, computer: Size, shown: Impact) -> List<Text> {
  claim if succeeds { impact_as_shown(old room, room, shown) }
  claim if succeeds { repaired(old room, computer) returns after and room == after }

  before = copy room
  room.repair(computer)
  [words.working_again(computer)] + report_if_shown(impact.between(before, room, []), shown)
}

// What the log says of an impact, so long as it does nothing to anyone that wasn't shown.
fn report_if_shown(real: Impact, shown: Impact) -> List<Text> fails Unshown {
  real.check_against(shown)
  words.outcomes(real, :did) + words.turns_that_changed(real.gains, real.delays)
}

fn correct(edit room: Room, correction: Correction, shown: [Delay]) -> List<Text> {
  spec before = old room
  claim succeeds == may_correct(before, correction, shown)
  claim if succeeds {
    corrected(before, correction) returns after
      and room == after
      and changes_just_its_person(before, correction, room)
  }

  claim room.now == before.now and room.next_id == before.next_id

  was = still_here(room, correction.was)
  real = impact.of_correction(room, correction)
  check_shown(real.delays, shown, :by_id)
  room.correct(correction)
  words.was_corrected(was, correction.applied_to(was))
    + words.turns_that_changed(real.gains, real.delays)
}

fn rearrange(edit room: Room, revision: Revision, shown: [Delay]) -> List<Text> {
  claim succeeds == may_rearrange(old room, revision, shown)
  claim if succeeds {
    changes_just_what_was_typed(settings.of(old room), revision, settings.of(room))
  }

  Settings { computers, closing, limit } = revision.applied_to(settings.of(room))
    else fail Problem { message: words.other_computers }
  delays = delays_from_settings(room, computers, closing)
  check_shown(delays, shown, :by_id)
  room.rearrange(computers, closing, limit)
  [words.settings_changed] + delays.map(words.was_put_off)
}

// The person as they are now, since they may have been corrected after they were drawn.
fn still_here(room: Room, drawn: Visitor) -> Visitor fails Problem {
  room.visitor(drawn.id) else fail Problem { message: words.gone(drawn.name) }
}

fn asker(room: Room, visitor: Int) -> Text {
  request = room.request_of(visitor) else fail Refusal.not_asked
  request.visitor.name
}
