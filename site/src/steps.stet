// The steps that Undo and Redo go through, and what the clock has done since one was taken.
import ./day { Day }
import ./room { Room }
import ./schedule { Booking, Minute, Visitor }

// A day just before a change, and just after. On the real desk, both are at the same minute.
pub data Step { from: Day, to: Day }

pub fn Step.reversed(self) -> Step { Step { from: @to, to: @from } }

pub type Act = seating | ending

// The clock seated someone at a computer, or ended their time there.
pub data Deed { act: Act, visitor: Visitor, computer: Size, at: Minute }

// A step can't be retraced, since that would take back a deed that `is_done`, or add one that
// isn't.
pub data TooLate { deed: Deed, is_done: Bool }

// If the room is left alone until then, the clock does this. It seats each booking that's still to
// begin and each turn in the line, and it ends them all.
pub spec fn clock_does(room: Room, until: Minute, deed: Deed) -> Bool {
  deed.at <= max(until, room.now)
    and ((any booking in room.schedule.bookings {
      is_part_of(deed, booking) and room.now < deed.at
    }) or any it in room.turns() { it is some(turn) and is_part_of(deed, turn) })
}

spec fn is_part_of(deed: Deed, booking: Booking) -> Bool {
  deed.visitor == booking.visitor
    and deed.computer == booking.computer
    and deed.at == if deed.act == :seating { booking.start } else { booking.end }
}
