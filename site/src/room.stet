// The computer room at one minute of the day: its schedule, its waiting line and its requests.
import json { Json }
import ./correction { Correction }
import ./delays { Delay, delay_between }
import ./extension { ExtraMinutes, Extension, Seating, extend_all, keeps_everyones_time }
import ./forecast { SessionMinutes, Waiter, are_all_apart, forecast, is_first_turn }
import ./moves { Move, changes_just_its_computers, moved }
import ./rehousing { Fate, Outcome, is_in_place_of, minutes_owed, new_place }
import ./schedule {
  Booking, Computer, Conflict, Equipment, Kind, Minute, Schedule, Visitor, are_apart, is_sound,
}

// The most that extensions and moves should add to one person's wait, in minutes.
pub type Limit = Int where 0 <= it <= 120, "The limit is from 0 to 120 minutes."

pub data Request is Json { visitor: Visitor, minutes: ExtraMinutes, reason: Text }

pub fn Request.in_full(self, seating: Seating) -> Extension {
  claim result.visitor == @visitor.id and result.minutes == @minutes and result.seating == seating

  Extension { visitor: @visitor.id, minutes: @minutes, seating }
}

pub type Refusal =
  | in_the_past
  | not_at_a_computer
  | already_asked
  | not_asked
  | closed
  | not_working
  | not_broken

// A grant or a move would cause this delay, which is beyond the limit and hasn't been accepted.
pub data OverLimit { delay: Delay }

// What the passing of time brought about.
pub type Happening = began(Booking) | ended(Booking) | lapsed(Request) | turned_away(Waiter)

pub type Room {
  pub readonly schedule: Schedule,
  pub readonly limit: Limit,
  pub readonly now: Minute,
  pub readonly line: List<Waiter> = [],
  pub readonly requests: List<Request> = [],
  pub readonly next_id: Int = 1,
}
  // Nobody is at two computers at once. Someone with several bookings has them one after another,
  // and needs the same at each.
  // allow(slow-guard): A room has a few dozen people, and they come from this browser.
  claim are_in_sequence(@schedule.bookings)
  // Nobody is in the line twice, or is both booked and in the line.
  // allow(slow-guard): As above.
  claim every later in 0..@line.size {
    every earlier in 0..later { @line[earlier].visitor.id != @line[later].visitor.id }
  }
  // allow(slow-guard): As above.
  claim every waiter in @line {
    every booking in @schedule.bookings { booking.visitor.id != waiter.visitor.id }
  }
  // Only someone at a computer has a request, and only one.
  // allow(slow-guard): As above.
  claim every request in @requests { is_seated(@schedule.bookings, request.visitor, @now) }
  // allow(slow-guard): As above.
  claim every later in 0..@requests.size {
    every earlier in 0..later { @requests[earlier].visitor.id != @requests[later].visitor.id }
  }
  // A newcomer's id is nobody else's, no booking is over, and no count of delay is in credit.
  claim every booking in @schedule.bookings { booking.visitor.id < @next_id and @now < booking.end }
  claim every waiter in @line { waiter.visitor.id < @next_id and waiter.delay >= 0 }

pub Room is Json

spec fn are_in_sequence(bookings: [Booking]) -> Bool {
  every later in 0..bookings.size {
    every earlier in 0..later {
      if bookings[earlier].visitor.id == bookings[later].visitor.id {
        bookings[earlier].visitor == bookings[later].visitor
          and bookings[earlier].end <= bookings[later].start
      }
    }
  }
}

fn is_seated(bookings: [Booking], visitor: Visitor, now: Minute) -> Bool {
  claim result == any it in bookings { it.visitor == visitor and it.start <= now and now < it.end }

  bookings.any(booking => booking.visitor == visitor and booking.start <= now < booking.end)
}

pub fn Room.new(computers: [Computer], closing: Minute, limit: Limit, now: Minute) -> Room {
  schedule = Schedule(computers, closing, []) catch _ { panic("there's nothing to conflict") }
  Room { schedule, limit, now }
}

// The clock, the limit, the computers and the closing time are the same in both.
pub spec fn Room.has_settings_of(self, other: Room) -> Bool {
  @now == other.now
    and @limit == other.limit
    and @schedule.computers == other.schedule.computers
    and @schedule.closing == other.schedule.closing
}

pub spec fn Room.is_same_but_for_next_id(self, other: Room) -> Bool {
  @has_settings_of(other)
    and @schedule == other.schedule
    and @line == other.line
    and @requests == other.requests
}

pub spec fn Room.is_deserted(self) -> Bool {
  @schedule.bookings.is_empty() and @line.is_empty() and @requests.is_empty()
}

pub fn Room.turns(self) -> List<Booking?> {
  claim result.size == @line.size
    and every place, waiter in @line { is_first_turn(@schedule, waiter, @now, result, place) }

  forecast(@schedule, @line, @now)
}

pub fn Room.is_closed(self) -> Bool { @now >= @schedule.closing }

// The person with this id, unless they have gone.
pub fn Room.visitor(self, id: Int) -> Visitor? {
  // A person has one name and one set of needs, wherever the room has them.
  claim every it in @schedule.bookings {
    if it.visitor.id == id { result == it.visitor }
  }

  claim every it in @line {
    if it.visitor.id == id { result == it.visitor }
  }

  claim every it in @requests {
    if it.visitor.id == id { result == it.visitor }
  }

  claim (result is none)
    == ((every it in @schedule.bookings { it.visitor.id != id })
      and every it in @line { it.visitor.id != id })

  if @line.first_where(it => it.visitor.id == id) is some(waiter) { return waiter.visitor }
  @schedule.bookings.first_where(it => it.visitor.id == id)?.visitor
}

pub fn Room.session_of(self, visitor: Int) -> Booking? {
  claim if result is some(session) {
    @schedule.bookings.has(session) and session.visitor.id == visitor and session.start <= @now
  }

  // Nobody has a second session beside it.
  claim every booking in @schedule.bookings {
    if booking.visitor.id == visitor and booking.start <= @now { result == booking }
  }

  @schedule.bookings.first_where(
    booking => booking.visitor.id == visitor and booking.is_running(@now)
  )
}

pub fn Room.request_of(self, visitor: Int) -> Request? {
  claim if result is some(request) { @requests.has(request) and request.visitor.id == visitor }
  claim every request in @requests {
    if request.visitor.id == visitor { result == request }
  }

  @requests.first_where(request => request.visitor.id == visitor)
}

// The sessions of those who have no request in the queue, by computer.
pub fn Room.sessions_that_may_ask(self) -> List<Booking> {
  @schedule.bookings
    .filter(booking => booking.is_running(@now) and @request_of(booking.visitor.id) is none)
    .sorted_by(booking => booking.computer)
}

pub fn Room.skip_ids_below(edit self, id: Int) { @next_id = max(@next_id, id) }

pub fn Room.join_line(edit self, name: Str, needs: Equipment, minutes: SessionMinutes) {
  spec before = old self
  claim fails == (before.now >= before.schedule.closing)
  claim if fails { identical(self, before) }
  claim @schedule == before.schedule and @requests == before.requests and @has_settings_of(before)
  claim if succeeds {
    @line
      == before.line
        + [Waiter { visitor: Visitor { id: before.next_id, name, needs }, minutes, joined: @now }]
  }

  if @is_closed() { fail Refusal.closed }
  @line.push(Waiter { visitor: Visitor { id: @next_id, name, needs }, minutes, joined: @now })
  @next_id += 1
}

// A booking that starts now seats someone at a chosen computer. A later one is a reservation.
pub fn Room.book(
  edit self,
  name: Str,
  needs: Equipment,
  computer: Size,
  start: Minute,
  end: Minute,
) {
  require start < end
  spec before = old self
  spec booking = Booking {
    visitor: Visitor { id: before.next_id, name, needs },
    kind: if start == before.now { :walk_in } else { :reservation },
    computer,
    start,
    end,
  }

  claim succeeds == (start >= before.now and before.schedule.allows(booking))
  claim if fails {
    identical(self, before)
  } else {
    @schedule.bookings == before.schedule.bookings + [booking]
  }

  claim @line == before.line and @requests == before.requests and @has_settings_of(before)

  if start < @now { fail Refusal.in_the_past }
  kind: Kind = if start == @now { :walk_in } else { :reservation }
  @schedule.add(Booking {
    visitor: Visitor { id: @next_id, name, needs },
    kind,
    computer,
    start,
    end,
  })

  @next_id += 1
}

pub fn Room.ask(edit self, visitor: Int, minutes: ExtraMinutes, reason: Str) {
  spec before = old self
  claim succeeds == (before.session_of(visitor) is not none and before.request_of(visitor) is none)
  claim if fails { identical(self, before) }
  claim if succeeds {
    before.session_of(visitor) is some(session)
      and @requests == before.requests + [Request { visitor: session.visitor, minutes, reason }]
  }

  claim @schedule == before.schedule and @line == before.line and @has_settings_of(before)

  session = @session_of(visitor) else fail Refusal.not_at_a_computer
  if @request_of(visitor) is not none { fail Refusal.already_asked }
  @requests.push(Request { visitor: session.visitor, minutes, reason })
}

// Answers requests with these extensions. Advice holds only for the room that it was worked out
// for, so the limit is checked here, on the room as it is. The librarian has the last word, and
// `accepted` has the delays that they've seen and chosen to allow anyway.
pub fn Room.grant(edit self, extensions: [Extension], accepted: [Delay] = []) {
  spec before = old self
  claim succeeds == before.may_grant(extensions, accepted)
  claim if fails { identical(self, before) }
  claim if succeeds {
    extend_all(before.schedule, extensions, before.now) returns extended and @schedule == extended
  }

  claim keeps_everyones_time(before.schedule, @schedule)
  claim if succeeds { before.is_recounted(@line, @schedule, accepted) }

  // The other requests stay in the queue.
  claim if succeeds {
    @requests
      == before.requests.filter(request => extensions.all(it => it.visitor != request.visitor.id))
  }

  claim @has_settings_of(before)

  // Both forecasts were worked out, so a caller's proof may use them.
  claim if succeeds {
    before.turns() returns _ and forecast(@schedule, before.line, @now) returns _
  }

  if extensions.any(it => @request_of(it.visitor) is none) { fail Refusal.not_asked }
  extended = extend_all(@schedule, extensions, @now)
  @line = @recounted(extended, accepted)
  @schedule = extended
  @requests.retain(request => extensions.all(it => it.visitor != request.visitor.id))
}

// A move is held to the limit just as a grant is. Whoever is moved keeps their request.
pub fn Room.make_move(edit self, move: Move, accepted: [Delay] = []) {
  spec before = old self
  claim if fails { identical(self, before) }
  claim succeeds
    == (moved(before.schedule, move, before.now) returns rearranged
      and before.allows_delays(rearranged, accepted))
  claim if succeeds {
    moved(before.schedule, move, before.now) == @schedule
      and changes_just_its_computers(before.schedule, move, @schedule)
      and before.is_recounted(@line, @schedule, accepted)
  }

  claim @requests == before.requests and @has_settings_of(before)

  rearranged = moved(@schedule, move, @now)
  @line = @recounted(rearranged, accepted)
  @schedule = rearranged
}

// The line, with what a new schedule would cost each person added to their count.
fn Room.recounted(self, schedule: Schedule, accepted: [Delay]) -> List<Waiter> fails OverLimit {
  proved require schedule.closing == @schedule.closing
  claim succeeds == @allows_delays(schedule, accepted)
  claim if succeeds { @is_recounted(result, schedule, accepted) }
  claim @turns() returns _ and forecast(schedule, @line, @now) returns _

  (was, turns) = (@turns(), forecast(schedule, @line, @now))
  var line = copy @line
  for place, waiter in @line {
    delay = delay_between(waiter, was[place], turns[place]) else continue
    if not delay.is_within(@limit) and not accepted.has(delay) { fail OverLimit { delay } }
    line[place].delay += delay.minutes(schedule.closing)
  }

  line
}

// Everyone keeps their place, and each minute that their turn is put off goes on their count. No
// count rises to beyond the limit, unless a delay to that person was accepted.
pub spec fn Room.is_recounted(self, line: [Waiter], schedule: Schedule, accepted: [Delay]) -> Bool {
  (before, after) = (@turns(), forecast(schedule, @line, @now))
  line.size == @line.size and every place, waiter in @line {
    line[place].visitor == waiter.visitor
      and line[place].minutes == waiter.minutes
      and line[place].delay
        == waiter.delay + minutes_lost(before[place], after[place], schedule.closing)
      and (line[place].delay <= max(@limit, waiter.delay)
        or any delay in accepted { delay.waiter == waiter })
  }
}

// Each of these people has asked, the extensions can all be given, and any delay that's beyond the
// limit is exactly one that was accepted.
pub spec fn Room.may_grant(self, extensions: [Extension], accepted: [Delay]) -> Bool {
  if extend_all(@schedule, extensions, @now) returns extended {
    (every it in extensions {
      any request in @requests { request.visitor.id == it.visitor }
    }) and @allows_delays(extended, accepted)
  } else {
    false
  }
}

pub spec fn Room.allows_delays(self, schedule: Schedule, accepted: [Delay]) -> Bool {
  (before, after) = (@turns(), forecast(schedule, @line, @now))
  every place, waiter in @line {
    if before[place] is some(was) {
      (after[place] is some(turn)
          and (turn.start <= was.start or waiter.delay + (turn.start - was.start) <= @limit))
        or accepted.has(Delay { waiter, from: was.start, to: after[place]?.start })
    }
  }
}

pub spec fn minutes_lost(before: Booking?, after: Booking?, closing: Int) -> Int {
  was = before else return 0
  max(0, (after?.start else closing) - was.start)
}

pub fn Room.withdraw_request(edit self, visitor: Int) {
  spec before = old self
  claim @requests == before.requests.filter(request => request.visitor.id != visitor)
  claim @schedule == before.schedule and @line == before.line and @has_settings_of(before)

  @requests.retain(request => request.visitor.id != visitor)
}

// Ends a session, cancels a reservation or takes someone out of the line.
pub fn Room.remove(edit self, visitor: Int) {
  // Everyone else keeps their booking, their place and count in the line, and their request.
  spec before = old self
  claim @schedule.bookings == before.schedule.bookings.filter(it => it.visitor.id != visitor)
  claim @line == before.line.filter(it => it.visitor.id != visitor)
  claim @requests == before.requests.filter(it => it.visitor.id != visitor)
  claim @has_settings_of(before)

  @withdraw_request(visitor)
  @schedule.remove_visitor(visitor)
  @line.retain(waiter => waiter.visitor.id != visitor)
}

// Nobody is moved, so this fails if one of the person's computers lacks what they'd need.
pub fn Room.correct(edit self, correction: Correction) fails Conflict {
  spec before = old self
  claim succeeds == before.stays_equipped(correction)
  claim if fails {
    identical(self, before)
  } else {
    changes_just_its_person(before, correction, self)
  }

  claim @has_settings_of(before) and @next_id == before.next_id

  bookings =
    @schedule.bookings.map(it => Booking { ..it, visitor: correction.applied_to(it.visitor) })
  @schedule = Schedule(@schedule.computers, @schedule.closing, bookings)
  @line = @line.map(it => Waiter { ..it, visitor: correction.applied_to(it.visitor) })
  @requests = @requests.map(it => Request { ..it, visitor: correction.applied_to(it.visitor) })
}

pub spec fn Room.stays_equipped(self, correction: Correction) -> Bool {
  every it in @schedule.bookings {
    @schedule.computers[it.computer].suits(correction.applied_to(it.visitor).needs)
  }
}

// Each booking, place in the line and request is as it was, but for its person's name and needs.
pub spec fn changes_just_its_person(before: Room, correction: Correction, after: Room) -> Bool {
  after.schedule.bookings.size == before.schedule.bookings.size
    and after.line.size == before.line.size
    and after.requests.size == before.requests.size
    and (every index, it in before.schedule.bookings {
      after.schedule.bookings[index] == Booking { ..it, visitor: correction.applied_to(it.visitor) }
    })
    and (every place, it in before.line {
      after.line[place] == Waiter { ..it, visitor: correction.applied_to(it.visitor) }
    })
    and every index, it in before.requests {
      after.requests[index] == Request { ..it, visitor: correction.applied_to(it.visitor) }
    }
}

// Fails if that would leave a booking without its equipment, or past closing.
pub fn Room.rearrange(edit self, computers: [Computer], closing: Minute, limit: Limit) {
  spec before = old self
  claim succeeds == is_sound(computers, closing, before.schedule.bookings)
  claim if fails {
    identical(self, before)
  } else {
    @schedule.computers == computers and @schedule.closing == closing and @limit == limit
  }

  claim @schedule.bookings == before.schedule.bookings and @now == before.now
  claim @line == before.line and @requests == before.requests

  @schedule = Schedule(computers, closing, @schedule.bookings)
  @limit = limit
}

// Rehouses the computer's bookings in order of start, and takes it out of service. This returns
// what became of each booking that it changed.
pub fn Room.break_down(edit self, computer: Size) -> List<Outcome> fails Refusal {
  spec before = old self
  claim never panics
  claim succeeds == (before.schedule.computers.get(computer)?.is_in_service == true)
  claim if fails { identical(self, before) }
  claim if succeeds {
    loses_nobody(before, self, result) and is_explained(before, self, result)
  }

  claim if succeeds { not @schedule.computers[computer].is_in_service }

  // Only those who were booked at that computer are disturbed.
  claim if succeeds {
    every outcome in result {
      any it in before.schedule.bookings {
        it.computer == computer and it.visitor == outcome.booking.visitor
      }
    }
  }

  claim keeps_the_line(before, self) and @now == before.now and @limit == before.limit
  claim @schedule.closing == before.schedule.closing and @next_id == before.next_id

  if @schedule.computers.get(computer)?.is_in_service != true { fail Refusal.not_working }

  var outcomes = List<Outcome>()
  while @schedule.bookings.filter(it => it.computer == computer).min_by(it => it.start)
      is some(next) {
    outcomes += @rehouse(next)
  }

  @set_in_service(computer, false)
  outcomes
}

// Each booking's minutes are all still booked, or its person is in the line, or is named as
// canceled.
pub spec fn loses_nobody(before: Room, after: Room, named: [Outcome]) -> Bool {
  every booking in before.schedule.bookings {
    (any kept in after.schedule.bookings { is_in_place_of(kept, booking, before.now) })
      or (any waiter in after.line { waiter.visitor == booking.visitor })
      or any it in named {
        it.fate == :canceled and is_in_place_of(it.booking, booking, before.now)
      }
  }
}

// No booking goes or comes, and nobody joins the line, without an outcome that says so.
pub spec fn is_explained(before: Room, after: Room, named: [Outcome]) -> Bool {
  (every booking in before.schedule.bookings {
    after.schedule.bookings.has(booking) or any it in named { it.booking == booking }
  })
    and (every booking in after.schedule.bookings {
      before.schedule.bookings.has(booking) or any it in named { it.fate == :rehoused(booking) }
    })
    and every waiter in after.line {
      before.line.has(waiter) or any it in named {
        it.booking.visitor == waiter.visitor
          and it.fate is :queued(minutes, _)
          and minutes == waiter.minutes
      }
    }
}

// Those who were waiting keep their order and their counts. Anyone who's put ahead of them was
// seated, and has a count of 0.
pub spec fn keeps_the_line(before: Room, after: Room) -> Bool {
  newcomers = after.line.size - before.line.size
  newcomers >= 0
    and after.line[newcomers..] == before.line
    and every waiter in after.line[..newcomers] {
      waiter.delay == 0 and is_seated(before.schedule.bookings, waiter.visitor, before.now)
    }
}

fn Room.rehouse(edit self, booking: Booking) -> List<Outcome> {
  proved require @schedule.bookings.has(booking)
  spec before = old self
  claim loses_nobody(before, self, result) and is_explained(before, self, result)
  claim keeps_the_line(before, self) and @has_settings_of(before) and @next_id == before.next_id
  claim every outcome in result { outcome.booking.visitor == booking.visitor }
  claim every it in @schedule.bookings {
    before.schedule.bookings.has(it)
      or (it.computer != booking.computer and is_in_place_of(it, booking, @now))
  }

  if new_place(@schedule, booking, @now) is some(rehoused) {
    bookings = @schedule.bookings.map(it => if it == booking { rehoused } else { it })
    @schedule = Schedule(@schedule.computers, @schedule.closing, bookings) catch _ {
      panic("a new place is always free")
    }

    return [Outcome { booking, fate: :rehoused(rehoused) }]
  }

  // Any extra time that would have followed goes with it.
  visitor = booking.visitor
  rest = @schedule.bookings.filter(it => it.visitor.id == visitor.id and it.start >= booking.start)
  if @now < booking.start {
    @schedule.remove_from(visitor.id, booking.start)
    return rest.map(it => Outcome { booking: it, fate: :canceled })
  }

  minutes = minutes_owed(rest, @now)
  queued = Fate.queued(minutes, @request_of(visitor.id) is not none)
  @remove(visitor.id)
  @line.insert(0, Waiter { visitor, minutes, joined: @now })
  rest.map(it => Outcome { booking: it, fate: if it == booking { queued } else { :folded_in } })
}

// Nobody is moved back.
pub fn Room.repair(edit self, computer: Size) fails Refusal {
  spec before = old self
  claim succeeds == (before.schedule.computers.get(computer)?.is_in_service == false)
  claim if fails { identical(self, before) } else { @schedule.computers[computer].is_in_service }
  claim @schedule.bookings == before.schedule.bookings and @now == before.now
  claim @line == before.line and @requests == before.requests

  if @schedule.computers.get(computer)?.is_in_service != false { fail Refusal.not_broken }
  @set_in_service(computer, true)
}

fn Room.set_in_service(edit self, computer: Size, is_in_service: Bool) {
  var computers = copy @schedule.computers
  computers[computer].is_in_service = is_in_service
  @rearrange(computers, @schedule.closing, @limit) catch _ { panic("nobody is stranded") }
}

// Moves the clock on, and returns what happened, in order. Time never goes back, so an earlier
// `time` just seats anyone whose turn is now.
pub fn Room.advance(edit self, time: Minute) -> List<(Minute, Happening)> {
  claim never panics
  claim terminates

  // Waiting doesn't wipe out the delay that someone has already had.
  claim every waiter in @line { (old @line).has(waiter) }

  spec before = old self
  claim before.turns() returns _
  claim @now == max(time, before.now) and @limit == before.limit
  claim @schedule.computers == before.schedule.computers
    and @schedule.closing == before.schedule.closing

  // Every booking lasts until it's over, and the only new ones are the turns that have come.
  spec seated = turns_by(before.turns(), max(time, before.now))
  claim @schedule.bookings == (before.schedule.bookings + seated).filter(it => it.end > @now)

  // Until closing, everyone else stays in the line, in the same order.
  claim if @now >= @schedule.closing {
    @line.is_empty()
  } else {
    @line == before.line.filter(waiter => not seated.any(it => it.visitor == waiter.visitor))
  }

  // A request lasts for as long as its person is at a computer.
  claim @requests == before.requests.filter(it => is_seated(@schedule.bookings, it.visitor, @now))

  // Nothing happens in an empty room, so a new day begins with an empty log.
  claim if before.is_deserted() { @is_deserted() and result.is_empty() }

  until = max(time, @now)
  starting = @schedule.bookings.filter(booking => @now < booking.start <= until)
  began = starting + @seat_waiters(until)
  ended = @schedule.bookings.filter(booking => booking.end <= until)
  lapsed = @end_sessions(until)

  var happenings = List<(Minute, Happening)>()
  for booking in ended {
    if starting.any(it => it.carries_on_from(booking)) { continue }
    happenings.push((booking.end, :ended(booking)))
  }

  for request in lapsed {
    last = ended.last_where(booking => booking.visitor.id == request.visitor.id)
    happenings.push((last?.end else @now, :lapsed(request)))
  }

  for booking in began { happenings.push((booking.start, :began(booking))) }
  if @is_closed() {
    for waiter in @line { happenings.push((@schedule.closing, :turned_away(waiter))) }
    @line.clear()
  }

  happenings.sorted_by(((at, _)) => at)
}

// The turns that begin by `until`.
fn turns_by(turns: [Booking?], until: Minute) -> List<Booking> {
  claim every turn in result { turn.start <= until and turns.has(turn) }
  claim every it in turns {
    if it is some(turn) and turn.start <= until { result.has(turn) }
  }

  claim if are_all_apart(turns) {
    every later in 0..result.size {
      every earlier in 0..later { are_apart(result[earlier], result[later]) }
    }
  }

  var begun = List<Booking>()
  for done, it in turns {
    invariant every turn in begun { turn.start <= until and turns[..done].has(turn) }

    if it is some(turn) and turn.start <= until { begun.push(turn) }
  }

  begun
}

// Books the turns that begin by `until`, exactly as they were forecast.
fn Room.seat_waiters(edit self, until: Minute) -> List<Booking> {
  spec before = old self
  claim never panics
  claim before.turns() returns _ and result == turns_by(before.turns(), until)
  claim @schedule.bookings == before.schedule.bookings + result
  claim @line == before.line.filter(waiter => not result.any(it => it.visitor == waiter.visitor))
  claim @requests == before.requests and @has_settings_of(before)

  seated = turns_by(@turns(), until)
  for done, turn in seated {
    invariant @schedule.bookings == before.schedule.bookings + seated[..done]

    @schedule.add(turn) catch _ { panic("a turn is always free") }
  }

  @line.retain(waiter => not seated.any(it => it.visitor == waiter.visitor))
  seated
}

// Sets the clock, and returns the requests that lapse because their person has no time left.
fn Room.end_sessions(edit self, until: Minute) -> List<Request> {
  spec before = old self
  claim @now == until and @limit == before.limit and @line == before.line
  claim @schedule.computers == before.schedule.computers
    and @schedule.closing == before.schedule.closing
  claim @schedule.bookings == before.schedule.bookings.filter(it => it.end > until)
  claim @requests == before.requests.filter(it => is_seated(@schedule.bookings, it.visitor, until))

  @schedule.remove_ended(until)
  @now = until
  lapsed = @requests.filter(it => not is_seated(@schedule.bookings, it.visitor, until))
  @requests = @requests.filter(it => is_seated(@schedule.bookings, it.visitor, until))
  lapsed
}
