// A day at the desk: the room, the things that a librarian does to it, and a log of what happened.
import json { Json }
import ./advice { recommend, to_decline }
import ./correction { Correction }
import ./delays { Delay, Unshown, check_shown, delays_between, shows_each_delay }
import ./extension { Extension, ExtraMinutes, Obstacle, extend_all }
import ./forecast { SessionMinutes, forecast }
import ./impact { Impact, broken_down, corrected, repaired }
import ./moves { Move, moved }
import ./offers { try_move }
import ./promises {
  advanced, counts_change_no_turn, just_seats, keeps_promises, puts_off_only,
  seating_keeps_promises, seating_takes_no_time, the_clock_keeps_every_turn,
}
import ./quotes { booked, delays_from_settings }
import ./rehousing { is_in_place_of }
import ./room { OverLimit, Refusal, Room, changes_just_its_person, keeps_the_line }
import ./schedule { Conflict, Equipment, Minute, Schedule, Visitor }
import ./settings { Revision, Settings, changes_just_what_was_typed }
import ./trial { delays_from, grants_as_shown, try_out }
import ./words

pub data Entry is Json { at: Minute, text: Text }

// Only Practice has `originals`, which are people as they were before each correction.
pub data Day is Json { room: Room, log: List<Entry> = [], originals: List<Visitor> = [] }

// `shown` is what the page said that a command would do.
pub type Command =
  | join(name: Text, needs: Equipment, minutes: SessionMinutes)
  | book(
    name: Text,
    needs: Equipment,
    computer: Size,
    start: Minute,
    minutes: SessionMinutes,
    shown: List<Delay>,
  )
  | ask(visitor: Int, minutes: ExtraMinutes, reason: Text)
  | answer(granted: List<Extension>, declined: List<Visitor>, shown: List<Delay>)
  | grant_anyway(Extension, shown: List<Delay>)
  | move(Move, shown: List<Delay>)
  | move_anyway(Move, shown: List<Delay>)
  | break_down(computer: Size, shown: Impact)
  | repair(computer: Size, shown: Impact)
  | correct(Correction, shown: List<Delay>)
  | remove(Visitor)
  | rearrange(Revision, shown: List<Delay>)

// Why a command was refused, in words for the librarian.
pub data Problem { message: Text }

// It's a correction that would leave its person just as they are.
pub fn Command.changes_nothing(self, room: Room) -> Bool {
  self is :correct(correction, _)
    and room.visitor(correction.was.id) is some(visitor)
    and correction.applied_to(visitor) == visitor
}

// Returns what the log says of the command and of anyone whom it let sit down.
pub fn Day.apply(edit self, command: Command) -> Text fails Problem {
  spec before = old @room
  claim if fails { identical(self, old self) }

  // An answer is carried out just if the room allows it, and then it's carried out in full.
  claim if command is :answer(granted, declined, shown) {
    succeeds == may_answer(before, granted, declined, shown, [])
      and if succeeds { is_answered(before, granted, declined, @room) }
  }

  claim if command is :grant_anyway(extension, shown) {
    succeeds == may_answer(before, [extension], [], shown, shown)
      and if succeeds { is_answered(before, [extension], [], @room) }
  }

  // A move is made just if the room allows it. Then everyone keeps their request.
  claim if command is :move(move, shown) { succeeds == may_move(before, move, shown, []) }
  claim if command is :move_anyway(move, shown) { succeeds == may_move(before, move, shown, shown) }
  claim if succeeds and command is :move(move, _) | :move_anyway(move, _) {
    is_moved(before, move, @room)
  }

  // A breakdown loses nobody, and changes no booking, except as the librarian was shown.
  claim if succeeds and command is :break_down(_, shown) { is_rehoused(before, @room, shown) }

  // A correction is refused just if its person has gone, one of their computers would lack what
  // they need, or it would put someone off in a way that wasn't shown.
  claim if command is :correct(correction, shown) {
    succeeds == may_correct(before, correction, shown)
      and if succeeds { is_corrected(before, correction, @room) }
  }

  // Settings are refused just if they're for other computers than the room has, would strand a
  // booking, or would put someone off in a way that wasn't shown.
  claim if command is :rearrange(revision, shown) {
    succeeds == may_rearrange(before, revision, shown)
  }

  // Saving settings changes only those that were changed in the form, however old the form is.
  claim if succeeds and command is :rearrange(revision, _) {
    changes_just_what_was_typed(settings.of(before), revision, settings.of(@room))
  }

  // No new setting or reservation puts anyone off in a way that its form didn't show.
  claim if succeeds and command is :book(_, _, _, _, _, shown) | :rearrange(_, shown) {
    if @room.turns() returns retold { puts_off_only(shown, before, before.turns(), @room, retold) }
  }

  // The log's earlier lines stay as they were written.
  claim every index, entry in old @log { @log.get(index) == entry }

  // No command that carries `shown` makes anyone wait longer, except as the librarian was shown.
  claim if succeeds { was_shown(before, command) }

  // Rule 3 holds for any answer at all, so it doesn't matter when its advice was worked out.
  claim if succeeds and command is :answer(_, _, _) {
    if @room.turns() returns retold { keeps_promises(before, before.turns(), @room, retold) }
  }

  // Only granting or moving anyway can take a count of delay past the limit, and nothing takes one
  // down. This and the two below know people by name too, so `is_corrected` says it of a
  // correction.
  claim command is :correct(_, _)
    or keeps_counts(before, @room, command is :grant_anyway(_, _) | :move_anyway(_, _))

  // What new settings, a repair or a breakdown do to the line isn't counted as delay.
  claim if command is :rearrange(_, _) | :repair(_, _) {
    every waiter in @room.line { before.line.has(waiter) }
  }

  claim if command is :break_down(_, _) {
    every waiter in @room.line { before.line.has(waiter) or waiter.delay == 0 }
  }

  // No other command takes anyone's booking, and none takes a place in the line, but for the one
  // that removes them.
  claim command is :break_down(_, _) | :correct(_, _)
    or keeps_bookings(before, @room, leaver(command))
  claim command is :correct(_, _)
    or @room.now >= @room.schedule.closing
    or keeps_waiters(before, @room, leaver(command))

  // An old card can't come to name someone else.
  claim reuses_no_id(before, @room)

  var room = copy @room
  sentences = carry_out(edit room, command) catch failure {
    is_grant = command is :answer(_, _, _) | :grant_anyway(_, _)
    is_move = command is :move(_, _) | :move_anyway(_, _)
    message = match failure {
      Refusal(refusal) => words.refusal(refusal)
      Conflict(:unsuited(booking)) if command is :rearrange(_, _) => words.stranded(booking)
      Conflict(conflict) if command is :correct(_, _) =>
        words.not_corrected(conflict, room.schedule)
      Conflict(conflict) => words.conflict(conflict)
      Obstacle(obstacle) if is_move =>
        words.not_moved(words.obstacle(obstacle, room.schedule.closing))
      Obstacle(obstacle) => words.not_possible(obstacle, room.schedule.closing)
      OverLimit(over) if is_move => words.not_moved(words.beyond_limit(over.delay))
      OverLimit(over) => words.not_granted(words.beyond_limit(over.delay))
      Unshown(it) if is_move => words.not_moved(words.unshown(it.visitor.name))
      Unshown(it) if is_grant => words.not_granted(words.unshown(it.visitor.name))
      Unshown(it) => words.surprised(it.visitor.name)
      Problem(problem) => problem.message
    }

    fail Problem { message }
  }

  logged = @log.size
  @room = room
  for text in sentences { @log.push(Entry { at: @room.now, text }) }
  spec changed = @room
  prove command is :correct(_, _)
    or keeps_counts(before, changed, command is :grant_anyway(_, _) | :move_anyway(_, _))
  @advance(@room.now)
  prove every booking in changed.schedule.bookings { @room.schedule.bookings.has(booking) }
  prove @room.now >= @room.schedule.closing or keeps_waiters(changed, @room, none)
  prove if command is :correct(_, _) { just_seats(changed, @room) } by {
    seating_takes_no_time(changed, @room)
  }

  prove if command is :answer(_, _, _) and @room.turns() returns _ {
    keeps_promises(before, before.turns(), @room, @room.turns())
  } by {
    seating_keeps_promises(before, before.turns(), changed, changed.turns(), @room, @room.turns())
  }

  prove if command is :book(_, _, _, _, _, shown) | :rearrange(_, shown)
      and @room.turns() returns _ {
    puts_off_only(shown, before, before.turns(), @room, @room.turns())
  } by {
    the_clock_keeps_every_turn(changed, changed.now, @room, changed.turns(), @room.turns())
  }

  @log[logged..].map(entry => entry.text).join(" ")
}

// The grants are allowed and do what was shown, and each person who's declined has a request that
// nothing else answers.
pub spec fn may_answer(
  room: Room,
  granted: [Extension],
  declined: [Visitor],
  shown: [Delay],
  accepted: [Delay],
) -> Bool {
  room.may_grant(granted, accepted)
    and grants_as_shown(room, granted, shown)
    and every index, visitor in declined {
      (any request in room.requests { request.visitor.id == visitor.id })
        and (every it in granted { it.visitor != visitor.id })
        and every earlier in 0..index { declined[earlier].id != visitor.id }
    }
}

// Each delay that the command causes is one that it says was shown.
pub spec fn was_shown(room: Room, command: Command) -> Bool {
  match command {
    :book(name, needs, computer, start, minutes, shown) => Minute.of(start + minutes) is some(end)
      and booked(room, name, needs, computer, start, end) returns after
      and shows_each_delay(shown, :by_id, room.line, room.turns(), after.turns())
    :answer(granted, _, shown) => grants_as_shown(room, granted, shown)
    :grant_anyway(extension, shown) => grants_as_shown(room, [extension], shown)
    :move(move, shown) | :move_anyway(move, shown) => moves_as_shown(room, move, shown)
    :break_down(computer, shown) =>
      broken_down(room, computer) returns (after, _) and delays_as_shown(room, after, shown)
    :repair(computer, shown) =>
      repaired(room, computer) returns after and delays_as_shown(room, after, shown)
    :correct(correction, shown) => may_correct(room, correction, shown)
    :rearrange(revision, shown) => may_rearrange(room, revision, shown)

    // These carry no `shown`. Someone's leaving can put another off all the same.
    :join(_, _, _) | :ask(_, _, _) | :remove(_) => true
  }
}

pub spec fn may_move(room: Room, move: Move, shown: [Delay], accepted: [Delay]) -> Bool {
  moves_as_shown(room, move, shown)
    and moved(room.schedule, move, room.now) returns rearranged
    and room.allows_delays(rearranged, accepted)
}

spec fn moves_as_shown(room: Room, move: Move, shown: [Delay]) -> Bool {
  moved(room.schedule, move, room.now) returns rearranged
    and shows_each_delay(
      shown,
      :whole_waiter,
      room.line,
      room.turns(),
      forecast(rearranged, room.line, room.now),
    )
}

spec fn is_moved(before: Room, move: Move, after: Room) -> Bool {
  moved(before.schedule, move, before.now) returns rearranged
    and (every booking in rearranged.bookings { after.schedule.bookings.has(booking) })
    and after.requests == before.requests
}

pub spec fn may_correct(room: Room, correction: Correction, shown: [Delay]) -> Bool {
  room.visitor(correction.was.id) is not none
    and corrected(room, correction) returns after
    and shows_each_delay(shown, :by_id, room.line, room.turns(), after.turns())
}

spec fn may_rearrange(room: Room, revision: Revision, shown: [Delay]) -> Bool {
  revision.applied_to(settings.of(room)) is some(saved)
    and Schedule(saved.computers, saved.closing, room.schedule.bookings) returns rearranged
    and shows_each_delay(
      shown,
      :by_id,
      room.line,
      room.turns(),
      forecast(rearranged, room.line, room.now),
    )
}

// Everyone keeps their bookings, their request, their place and their count, and only the name and
// needs of the one person change. Then those whose turn is now sit down.
pub spec fn is_corrected(before: Room, correction: Correction, after: Room) -> Bool {
  corrected(before, correction) returns changed
    and changes_just_its_person(before, correction, changed)
    and just_seats(changed, after)
}

// Each booking is as it was, or its fate was shown. Its minutes are still booked, or its person
// went to the line, or it was shown as canceled.
pub spec fn is_rehoused(before: Room, after: Room, shown: Impact) -> Bool {
  every booking in before.schedule.bookings {
    (after.schedule.bookings.has(booking) or any it in shown.outcomes { it.booking == booking })
      and ((any kept in after.schedule.bookings { is_in_place_of(kept, booking, before.now) })
        or was_queued(booking.visitor, after, shown)
        or any it in shown.outcomes {
          it.fate == :canceled and is_in_place_of(it.booking, booking, before.now)
        })
  }
}

// They were shown as going to the line, and are in it, or have sat down from it at once.
spec fn was_queued(visitor: Visitor, after: Room, shown: Impact) -> Bool {
  (any it in shown.outcomes { it.booking.visitor == visitor and it.fate is :queued(_, _) })
    and ((any waiter in after.line { waiter.visitor == visitor })
      or any booking in after.schedule.bookings { booking.visitor == visitor })
}

// The extensions are in the schedule, and just the requests that were answered have left the queue.
pub spec fn is_answered(
  before: Room,
  granted: [Extension],
  declined: [Visitor],
  after: Room,
) -> Bool {
  extend_all(before.schedule, granted, before.now) returns extended
    and (every booking in extended.bookings { after.schedule.bookings.has(booking) })
    and (every request in after.requests { before.requests.has(request) })
    and every request in before.requests {
      after.requests.has(request)
        == ((every it in granted { it.visitor != request.visitor.id })
          and every it in declined { it.id != request.visitor.id })
    }
}

pub spec fn keeps_counts(before: Room, after: Room, may_pass_limit: Bool) -> Bool {
  every waiter in after.line {
    is_new = waiter.visitor.id == before.next_id
      or any booking in before.schedule.bookings { booking.visitor == waiter.visitor }
    (is_new and waiter.delay == 0) or any was in before.line {
      was.visitor == waiter.visitor
        and was.delay <= waiter.delay
        and (may_pass_limit or waiter.delay <= max(before.limit, was.delay))
    }
  }
}

spec fn leaver(command: Command) -> Int? {
  if command is :remove(visitor) { visitor.id } else { none }
}

spec fn keeps_bookings(before: Room, after: Room, leaver: Int?) -> Bool {
  every booking in before.schedule.bookings {
    booking.visitor.id == leaver or any kept in after.schedule.bookings {
      kept.visitor == booking.visitor and kept.start == booking.start and kept.end >= booking.end
    }
  }
}

// Each is still in the line, or has sat down.
spec fn keeps_waiters(before: Room, after: Room, leaver: Int?) -> Bool {
  every waiter in before.line {
    waiter.visitor.id == leaver
      or (any it in after.line { it.visitor == waiter.visitor })
      or any booking in after.schedule.bookings { booking.visitor == waiter.visitor }
  }
}

// While the room stays as it is, the advice is never refused, all at once or from any one card.
pub proof fn advice_is_accepted(room: Room, advice: [Extension]) {
  require advice == recommend(room)

  claim may_answer(room, advice, to_decline(room, advice), delays_from(room, advice), [])
  claim every extension in advice {
    may_answer(room, [extension], [], delays_from(room, [extension]), [])
  }
}

// Commands name people by id, and may come from an old card. So an id that has been given out is
// never given to a newcomer, even once its person has gone.
pub spec fn reuses_no_id(before: Room, after: Room) -> Bool { after.next_id >= before.next_id }

// Puts another day in place of this one, for Undo, Redo, starting over and a new day.
pub fn Day.replace_with(edit self, other: Day) {
  claim reuses_no_id(old @room, @room) and reuses_no_id(other.room, @room)
  claim @room.is_same_but_for_next_id(other.room) and @log == other.log

  next_id = @room.next_id
  self = other
  @room.skip_ids_below(next_id)
}

pub fn Day.advance(edit self, time: Minute) {
  claim reuses_no_id(old @room, @room)
  claim if (old @room).is_deserted() { @room.is_deserted() and @log == old @log }
  claim (old @room).turns() returns _
  claim advanced(old @room, time) returns _ and @room == advanced(old @room, time)

  for (at, happening) in @room.advance(time) {
    @log.push(Entry { at, text: words.happening(happening) })
  }
}

fn carry_out(edit room: Room, command: Command) -> List<Text> {
  claim command is :break_down(_, _) | :correct(_, _)
    or keeps_bookings(old room, room, leaver(command))
  claim command is :correct(_, _) or keeps_waiters(old room, room, leaver(command))
  claim room.now == old room.now
  claim if succeeds and command is :book(_, _, _, _, _, shown) | :rearrange(_, shown) {
    room.line == old room.line
      and (old room).turns() returns _
      and room.turns() returns _
      and shows_each_delay(shown, :by_id, room.line, (old room).turns(), room.turns())
  }

  match command {
    :join(name, needs, minutes) => {
      room.join_line(name, needs, minutes)
      [words.joined(name, needs)]
    }
    :book(name, needs, computer, start, minutes, shown) => {
      end = Minute.of(start + minutes) else fail Problem { message: words.past_midnight }
      told = room.turns()
      room.book(name, needs, computer, start, end)
      check_shown(delays_between(room.line, told, room.turns()), shown, :by_id)
      [words.booked(name, computer, start, end, room.now)]
    }
    :ask(visitor, minutes, reason) => {
      room.ask(visitor, minutes, reason)
      [words.asked(asker(room, visitor), minutes)]
    }
    :answer(granted, declined, shown) => answer(edit room, granted, declined, shown, [])
    :grant_anyway(extension, shown) => answer(edit room, [extension], [], shown, shown)
    :move(move, shown) => make_move(edit room, move, shown, [])
    :move_anyway(move, shown) => make_move(edit room, move, shown, shown)
    :break_down(computer, shown) => break_down(edit room, computer, shown)
    :repair(computer, shown) => repair(edit room, computer, shown)
    :correct(correction, shown) => correct(edit room, correction, shown)
    :remove(visitor) => {
      sentence = words.departure(room, still_here(room, visitor))
      room.remove(visitor.id)
      [sentence]
    }
    :rearrange(revision, shown) => rearrange(edit room, revision, shown)
  }
}

fn answer(
  edit room: Room,
  granted: [Extension],
  declined: [Visitor],
  shown: [Delay],
  accepted: [Delay],
) -> List<Text> {
  spec before = old room
  claim succeeds == may_answer(before, granted, declined, shown, accepted)
  claim if succeeds {
    is_answered(before, granted, declined, room)
      and keeps_counts(before, room, not accepted.is_empty())
  }

  claim if succeeds and accepted.is_empty() {
    before.turns() returns _
      and if room.turns() returns retold { keeps_promises(before, before.turns(), room, retold) }
  }

  claim keeps_bookings(before, room, none)
    and keeps_waiters(before, room, none)
    and room.now == before.now

  var sentences = List<Text>()
  for extension in granted {
    sentences += words.was_given(asker(room, extension.visitor), extension, room.schedule)
  }

  // If it's over the limit as well, that's the reason to give, and the grant gives it.
  trial = try_out(room, granted)
  room.grant(granted, accepted: accepted)
  check_shown(trial.delays, shown, :whole_waiter)

  spec after = room
  for done, visitor in declined {
    invariant every request in room.requests { after.requests.has(request) }
    invariant every request in after.requests {
      room.requests.has(request)
        == every index in 0..done { declined[index].id != request.visitor.id }
    }

    sentences.push(words.was_declined(asker(room, visitor.id)))
    room.withdraw_request(visitor.id)
  }

  proof counts_change_no_turn(
    room.schedule,
    before.line,
    room.line,
    room.now,
    forecast(room.schedule, before.line, room.now),
    room.turns(),
  )
  sentences
}

fn make_move(edit room: Room, move: Move, shown: [Delay], accepted: [Delay]) -> List<Text> {
  spec before = old room
  claim succeeds == may_move(before, move, shown, accepted)
  claim if succeeds {
    is_moved(before, move, room) and keeps_counts(before, room, not accepted.is_empty())
  }

  claim keeps_bookings(before, room, none)
    and keeps_waiters(before, room, none)
    and room.now == before.now

  offer = try_move(room, move)
  room.make_move(move, accepted: accepted)
  check_shown(offer.delays, shown, :whole_waiter)
  [words.was_moved(room, move)] + words.turns_that_changed(offer.gains, offer.delays)
}

fn break_down(edit room: Room, computer: Size, shown: Impact) -> List<Text> {
  claim if succeeds {
    is_rehoused(old room, room, shown) and delays_as_shown(old room, room, shown)
  }

  claim if succeeds {
    broken_down(old room, computer) returns (after, _) and room == after
  }

  claim keeps_the_line(old room, room) and room.now == old room.now
  claim room.schedule.closing == old room.schedule.closing
  claim keeps_waiters(old room, room, none) and keeps_counts(old room, room, false)

  before = copy room
  outcomes = room.break_down(computer)
  [words.out_of_order(computer)] + as_shown(impact.between(before, room, outcomes), shown)
}

fn repair(edit room: Room, computer: Size, shown: Impact) -> List<Text> {
  claim if succeeds { delays_as_shown(old room, room, shown) }
  claim if succeeds { repaired(old room, computer) returns after and room == after }

  before = copy room
  room.repair(computer)
  [words.working_again(computer)] + as_shown(impact.between(before, room, []), shown)
}

spec fn delays_as_shown(before: Room, after: Room, shown: Impact) -> Bool {
  newcomers = after.line.size - before.line.size
  newcomers >= 0
    and shows_each_delay(
      shown.delays,
      :whole_waiter,
      before.line,
      before.turns(),
      after.turns()[newcomers..],
    )
}

// What the log says of an impact, so long as it does nothing to anyone that wasn't shown.
fn as_shown(real: Impact, shown: Impact) -> List<Text> fails Unshown {
  real.check_against(shown)
  words.outcomes(real, :did) + words.turns_that_changed(real.gains, real.delays)
}

fn correct(edit room: Room, correction: Correction, shown: [Delay]) -> List<Text> {
  spec before = old room
  claim succeeds == may_correct(before, correction, shown)
  claim if succeeds {
    corrected(before, correction) returns after
      and room == after
      and changes_just_its_person(before, correction, room)
  }

  claim room.now == before.now and room.next_id == before.next_id

  was = still_here(room, correction.was)
  real = impact.of_correction(room, correction)
  check_shown(real.delays, shown, :by_id)
  room.correct(correction)
  words.was_corrected(was, correction.applied_to(was))
    + words.turns_that_changed(real.gains, real.delays)
}

fn rearrange(edit room: Room, revision: Revision, shown: [Delay]) -> List<Text> {
  claim succeeds == may_rearrange(old room, revision, shown)

  Settings { computers, closing, limit } = revision.applied_to(settings.of(room))
    else fail Problem { message: words.other_computers }
  delays = delays_from_settings(room, computers, closing)
  check_shown(delays, shown, :by_id)
  room.rearrange(computers, closing, limit)
  [words.settings_changed] + delays.map(words.was_put_off)
}

// The person as they are now, since they may have been corrected after they were drawn.
fn still_here(room: Room, drawn: Visitor) -> Visitor fails Problem {
  room.visitor(drawn.id) else fail Problem { message: words.gone(drawn.name) }
}

fn asker(room: Room, visitor: Int) -> Text {
  request = room.request_of(visitor) else fail Refusal.not_asked
  request.visitor.name
}
