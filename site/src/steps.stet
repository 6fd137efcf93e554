// A step of Undo or Redo, and whether the clock has made it too late to take.
import ./day { Day }
import ./room { Room }
import ./schedule { Booking, Minute }

// A day just before a change, and just after. On the real desk, both are at the same minute. A step
// that's to be redone has the room's time at its latest Undo.
pub data Step { from: Day, to: Day, undone_at: Minute? = none }

pub fn Step.reversed(self) -> Step { Step { from: @to, to: @from } }

pub type Act = seating | ending

// The clock seated someone at a computer, or ended their time there. They go by their id, since a
// correction leaves them the same person.
pub data Deed { act: Act, visitor: Int, computer: Size, at: Minute }

pub fn seating_of(booking: Booking) -> Deed {
  Deed { act: :seating, visitor: booking.visitor.id, computer: booking.computer, at: booking.start }
}

pub fn ending_of(booking: Booking) -> Deed {
  Deed { act: :ending, visitor: booking.visitor.id, computer: booking.computer, at: booking.end }
}

// A step can't be retraced, since that would take back a deed that `is_done`, or add one that
// isn't. The person `carries_on` if that deed only took them into extra time at the same computer.
pub data TooLate { deed: Deed, name: Text, is_done: Bool, carries_on: Bool = false }

// There are two ways to be too late. If both apply, the reason that's given is the first.
pub fn Step.check_in_time(self, until: Minute) fails TooLate {
  claim succeeds == @is_in_time(until)

  @check_seats_nobody_late(until)
  @check_clock_agrees(until)
}

pub spec fn Step.is_in_time(self, until: Minute) -> Bool {
  @seats_nobody_late(until) and @clock_agrees(until)
}

// A step that itself seated someone is redone only in the minute of its Undo, since they've waited
// from then on.
spec fn Step.seats_nobody_late(self, until: Minute) -> Bool {
  @undone_at is none or @undone_at == until or every booking in @to.room.schedule.bookings {
    @to.room.now < booking.start or any it in @from.room.schedule.bookings {
      it.visitor.id == booking.visitor.id and it.start == booking.start
    }
  }
}

// The clock, by `until`, would do just the same after the step as without it.
spec fn Step.clock_agrees(self, until: Minute) -> Bool {
  every deed: Deed {
    clock_does(@from.room, until, deed) == clock_does(@to.room, until, deed)
  }
}

fn Step.check_seats_nobody_late(self, until: Minute) fails TooLate {
  is_late_redo = @undone_at is some(undone) and undone != until
  if is_late_redo and @first_seated() is some(session) {
    fail TooLate { deed: seating_of(session), name: session.visitor.name, is_done: false }
  }
}

// It names a seating before an ending, since someone had to be called.
fn Step.check_clock_agrees(self, until: Minute) fails TooLate {
  (done, instead) = (deeds(@from.room, until), deeds(@to.room, until))
  lost = done.filter(deed => not instead.has(deed))
  added = instead.filter(deed => not done.has(deed))
  if (lost + added).min_by(deed => (deed.act == :ending, deed.at)) is some(deed) {
    visitor = @from.room.visitor(deed.visitor)
      else @to.room.visitor(deed.visitor)
      else panic("a deed is done to someone in the room")
    is_done = done.has(deed)
    carries_on = deed.is_carrying_on(if is_done { done } else { instead })
    fail TooLate { deed, name: visitor.name, is_done, carries_on }
  }
}

// Someone carries on if the clock both ends their time and seats them, at one computer and minute.
fn Deed.is_carrying_on(self, among: [Deed]) -> Bool {
  among.has(Deed { ..self, act: :ending }) and among.has(Deed { ..self, act: :seating })
}

// A session that the step itself began. One that it only moved, lengthened or corrected isn't new.
fn Step.first_seated(self) -> Booking? {
  earlier = @from.room.schedule.bookings
  @to.room.schedule.bookings.first_where(booking => {
    booking.start <= @to.room.now
      and not earlier.any(it => it.visitor.id == booking.visitor.id and it.start == booking.start)
  })
}

fn deeds(room: Room, until: Minute) -> List<Deed> {
  claim every deed: Deed { result.has(deed) == clock_does(room, until, deed) }

  to_begin = room.schedule.bookings.filter(it => it.start > room.now)
  turns = room.turns().filter_map(turn => turn)
  planned = (to_begin + turns).map(seating_of) + (room.schedule.bookings + turns).map(ending_of)
  planned.filter(deed => deed.at <= max(until, room.now))
}

// If the room is left alone until then, the clock does this. It seats each booking that's still to
// begin and each turn in the line, and it ends them all.
pub spec fn clock_does(room: Room, until: Minute, deed: Deed) -> Bool {
  deed.at <= max(until, room.now)
    and ((any booking in room.schedule.bookings {
      is_part_of(deed, booking) and room.now < deed.at
    }) or any it in room.turns() { it is some(turn) and is_part_of(deed, turn) })
}

spec fn is_part_of(deed: Deed, booking: Booking) -> Bool {
  deed.visitor == booking.visitor.id
    and deed.computer == booking.computer
    and deed.at == if deed.act == :seating { booking.start } else { booking.end }
}
