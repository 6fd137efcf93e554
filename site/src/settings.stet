// The room's settings, and a change to them.
import ./correction { is_merged }
import ./room { Limit, Room }
import ./schedule { Computer, Minute }

pub data Settings { computers: List<Computer>, closing: Minute, limit: Limit }

pub fn of(room: Room) -> Settings {
  claim result.computers == room.schedule.computers
    and result.closing == room.schedule.closing
    and result.limit == room.limit

  Settings { computers: room.schedule.computers, closing: room.schedule.closing, limit: room.limit }
}

// `was` is the settings as the form had them, and `typed` is what its fields hold.
pub data Revision { was: Settings, typed: Settings }

// Each setting is as it was typed if it was changed in the form, and otherwise as it is now.
pub spec fn changes_just_what_was_typed(
  current: Settings,
  revision: Revision,
  saved: Settings,
) -> Bool {
  (was, typed) = (revision.was, revision.typed)
  is_merged(was.limit, typed.limit, current.limit, saved.limit)
    and is_merged(was.closing, typed.closing, current.closing, saved.closing)
    and if typed.computers == was.computers {
      saved.computers == current.computers
    } else {
      current.computers.size == was.computers.size
        and saved.computers.size == typed.computers.size
        and every index, computer in saved.computers {
          if index < was.computers.size {
            is_each_box_merged(
              was.computers[index],
              typed.computers[index],
              current.computers[index],
              computer,
            )
          } else {
            computer == typed.computers[index]
          }
        }
    }
}

spec fn is_each_box_merged(was: Computer, typed: Computer, now: Computer, saved: Computer) -> Bool {
  (had, ticked, has, gets) = (was.equipment, typed.equipment, now.equipment, saved.equipment)
  is_merged(was.is_in_service, typed.is_in_service, now.is_in_service, saved.is_in_service)
    and is_merged(had.scanner, ticked.scanner, has.scanner, gets.scanner)
    and is_merged(
      had.adjustable_desk, ticked.adjustable_desk, has.adjustable_desk, gets.adjustable_desk,
    )
}
