// The things that a librarian can do to the room. command_specs.stet says when each is allowed and
// what it does, and carry_out.stet does it.
import ./correction { Correction }
import ./delays { Delay }
import ./extension { Extension, ExtraMinutes }
import ./forecast { SessionMinutes }
import ./impact { Impact }
import ./moves { Move }
import ./room { Room }
import ./schedule { Equipment, Minute, Visitor }
import ./settings { Revision }

// `shown` is what the page said that a command would do.
pub type Command =
  | join(name: Text, needs: Equipment, minutes: SessionMinutes)
  | book(
    name: Text,
    needs: Equipment,
    computer: Size,
    start: Minute,
    minutes: SessionMinutes,
    shown: List<Delay>,
  )
  | ask(visitor: Int, minutes: ExtraMinutes, reason: Text)
  | answer(granted: List<Extension>, declined: List<Visitor>, shown: List<Delay>)
  | grant_anyway(Extension, shown: List<Delay>)
  | move(Move, shown: List<Delay>)
  | move_anyway(Move, shown: List<Delay>)
  | break_down(computer: Size, shown: Impact)
  | repair(computer: Size, shown: Impact)
  | correct(Correction, shown: List<Delay>)
  | remove(Visitor)
  | rearrange(Revision, shown: List<Delay>)

// Why a command was refused, in words for the librarian.
pub data Problem { message: Text }

// It's a correction that would leave its person just as they are.
pub fn Command.changes_nothing(self, room: Room) -> Bool {
  self is :correct(correction, _)
    and room.visitor(correction.was.id) is some(visitor)
    and correction.applied_to(visitor) == visitor
}
