// The computer room at one minute of the day: its schedule, its waiting line and its requests.
import json { Json }
import ./delays { delay_between }
import ./extension { ExtraMinutes, Extension, Seating, extend_all }
import ./forecast { SessionMinutes, Waiter, forecast }
import ./schedule { Booking, Computer, Equipment, Kind, Minute, Schedule, Visitor }

// The most that extensions should add to one person's wait, in minutes.
pub type Limit = Int where 0 <= it <= 120, "The limit is from 0 to 120 minutes."

pub data Request is Json { visitor: Visitor, minutes: ExtraMinutes, reason: Text }

pub fn Request.in_full(self, seating: Seating) -> Extension {
  Extension { visitor: @visitor.id, minutes: @minutes, seating }
}

pub type Refusal = in_the_past | not_at_a_computer | already_asked | not_asked | closed

// What the passing of time brought about.
pub type Happening = began(Booking) | ended(Booking) | lapsed(Request) | turned_away(Waiter)

pub type Room {
  pub readonly schedule: Schedule,
  pub readonly limit: Limit,
  pub readonly now: Minute,
  pub readonly line: List<Waiter> = [],
  pub readonly requests: List<Request> = [],
  pub readonly next_id: Int = 1,
}

pub Room is Json

pub fn Room.new(computers: [Computer], closing: Minute, limit: Limit, now: Minute) -> Room {
  schedule = Schedule(computers, closing, []) catch _ { panic("there's nothing to conflict") }
  Room { schedule, limit, now }
}

pub fn Room.turns(self) -> List<Booking?> { forecast(@schedule, @line, @now) }

pub fn Room.is_closed(self) -> Bool { @now >= @schedule.closing }

pub fn Room.session_of(self, visitor: Int) -> Booking? {
  @schedule.bookings.first_where(
    booking => booking.visitor.id == visitor and booking.is_running(@now)
  )
}

pub fn Room.request_of(self, visitor: Int) -> Request? {
  @requests.first_where(request => request.visitor.id == visitor)
}

// The sessions of those who have no request in the queue, by computer.
pub fn Room.sessions_that_may_ask(self) -> List<Booking> {
  @schedule.bookings
    .filter(booking => booking.is_running(@now) and @request_of(booking.visitor.id) is none)
    .sorted_by(booking => booking.computer)
}

pub fn Room.join_line(edit self, name: Str, needs: Equipment, minutes: SessionMinutes) {
  if @is_closed() { fail Refusal.closed }
  @line.push(Waiter { visitor: Visitor { id: @next_id, name, needs }, minutes, joined: @now })
  @next_id += 1
}

// A booking that starts now seats someone at a chosen computer. A later one is a reservation.
pub fn Room.book(
  edit self,
  name: Str,
  needs: Equipment,
  computer: Size,
  start: Minute,
  end: Minute,
) {
  require start < end

  if start < @now { fail Refusal.in_the_past }
  kind: Kind = if start == @now { :walk_in } else { :reservation }
  @schedule.add(Booking {
    visitor: Visitor { id: @next_id, name, needs },
    kind,
    computer,
    start,
    end,
  })

  @next_id += 1
}

pub fn Room.ask(edit self, visitor: Int, minutes: ExtraMinutes, reason: Str) {
  session = @session_of(visitor) else fail Refusal.not_at_a_computer
  if @request_of(visitor) is not none { fail Refusal.already_asked }
  @requests.push(Request { visitor: session.visitor, minutes, reason })
}

// Answers requests with these extensions. The librarian has the last word, so this doesn't refuse
// one that goes over the limit.
pub fn Room.grant(edit self, extensions: [Extension]) {
  spec before = old self
  claim if fails { identical(self, before) }
  claim if succeeds {
    extend_all(before.schedule, extensions, before.now) returns extended and @schedule == extended
  }

  // Everyone keeps their place, and each minute that their turn is put off goes on their count.
  claim @line.size == before.line.size
  claim if succeeds {
    every place in 0..@line.size {
      @line[place].visitor == before.line[place].visitor
        and @line[place].delay
          == before.line[place].delay + minutes_lost(
            before.turns()[place],
            forecast(@schedule, before.line, before.now)[place],
            @schedule.closing,
          )
    }
  }

  if extensions.any(it => @request_of(it.visitor) is none) { fail Refusal.not_asked }
  extended = extend_all(@schedule, extensions, @now)
  (was, turns) = (@turns(), forecast(extended, @line, @now))
  for place in 0..@line.size {
    if delay_between(@line[place], was[place], turns[place]) is some(delay) {
      @line[place].delay += delay.minutes(extended.closing)
    }
  }

  @schedule = extended
  @requests.retain(request => extensions.all(it => it.visitor != request.visitor.id))
}

pub spec fn minutes_lost(before: Booking?, after: Booking?, closing: Int) -> Int {
  was = before else return 0
  max(0, (after?.start else closing) - was.start)
}

pub fn Room.withdraw_request(edit self, visitor: Int) {
  @requests.retain(request => request.visitor.id != visitor)
}

// Ends a session, cancels a reservation or takes someone out of the line.
pub fn Room.remove(edit self, visitor: Int) {
  @schedule.remove_visitor(visitor)
  @line.retain(waiter => waiter.visitor.id != visitor)
  @withdraw_request(visitor)
}

// Fails if that would leave a booking without its equipment, or past closing.
pub fn Room.rearrange(edit self, computers: [Computer], closing: Minute, limit: Limit) {
  @schedule = Schedule(computers, closing, @schedule.bookings)
  @limit = limit
}

// Moves the clock on, and returns what happened, in order. Time never goes back, so an earlier
// `time` just seats anyone whose turn is now.
pub fn Room.advance(edit self, time: Minute) -> List<(Minute, Happening)> {
  // Waiting doesn't wipe out the delay that someone has already had.
  claim every waiter in @line { (old @line).has(waiter) }

  until = max(time, @now)
  starting = @schedule.bookings.filter(booking => @now < booking.start <= until)
  began = starting + @seat_waiters(until)
  ended = @schedule.bookings.filter(booking => booking.end <= until)
  @schedule.remove_ended(until)
  @now = until

  var happenings = List<(Minute, Happening)>()
  for booking in ended { happenings.push((booking.end, :ended(booking))) }
  happenings.append(@drop_lapsed_requests(ended))
  for booking in began { happenings.push((booking.start, :began(booking))) }
  if @is_closed() {
    for waiter in @line { happenings.push((@schedule.closing, :turned_away(waiter))) }
    @line.clear()
  }

  happenings.sorted_by(((at, _)) => at)
}

// Books the turns that begin by `until`, exactly as they were forecast.
fn Room.seat_waiters(edit self, until: Minute) -> List<Booking> {
  turns = @turns()
  var seated = List<Booking>(), still_waiting = List<Waiter>()
  for place, waiter in @line {
    if turns[place] is some(turn) and turn.start <= until {
      @schedule.add(turn) catch _ { panic("a turn is always free") }
      seated.push(turn)
    } else {
      still_waiting.push(waiter)
    }
  }

  @line = still_waiting
  seated
}

// A request lapses when the person who made it has no time left.
fn Room.drop_lapsed_requests(edit self, ended: [Booking]) -> List<(Minute, Happening)> {
  var lapsed = List<(Minute, Happening)>()
  for request in copy @requests {
    if @session_of(request.visitor.id) is not none { continue }
    last = ended.last_where(booking => booking.visitor.id == request.visitor.id)
    lapsed.push((last?.end else @now, :lapsed(request)))
    @withdraw_request(request.visitor.id)
  }

  lapsed
}
