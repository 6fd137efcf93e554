// The room's settings, and a change to them.
import ./merge { is_equipment_merged, is_merged, merged, merged_equipment }
import ./room { Limit, Room }
import ./schedule { Computer, Minute }

pub data Settings { computers: List<Computer>, closing: Minute, limit: Limit }

pub fn of(room: Room) -> Settings {
  claim result.computers == room.schedule.computers
    and result.closing == room.schedule.closing
    and result.limit == room.limit

  Settings { computers: room.schedule.computers, closing: room.schedule.closing, limit: room.limit }
}

// `was` is the settings as the form had them, and `typed` is what its fields hold.
pub data Revision { was: Settings, typed: Settings }

// Only what was changed in the form is changed. It's none if the computers were changed here, and
// another tab has added or removed one.
pub fn Revision.applied_to(self, current: Settings) -> Settings? {
  claim (result is none)
    == (@typed.computers != @was.computers and current.computers.size != @was.computers.size)
  claim if result is some(saved) { changes_just_what_was_typed(current, self, saved) }

  var computers = copy current.computers
  if @typed.computers != @was.computers {
    if computers.size != @was.computers.size { return none }
    computers = merged_computers(@was.computers, @typed.computers, current.computers)
  }

  Settings {
    computers,
    closing: merged(@was.closing, @typed.closing, current.closing),
    limit: merged(@was.limit, @typed.limit, current.limit),
  }
}

pub fn merged_computers(was: [Computer], typed: [Computer], current: [Computer]) -> List<Computer> {
  require current.size == was.size

  var computers: List<Computer> = typed
  for index in 0..min(was.size, typed.size) {
    computers[index] = merged_computer(was[index], typed[index], current[index])
  }

  computers
}

fn merged_computer(was: Computer, typed: Computer, current: Computer) -> Computer {
  Computer {
    equipment: merged_equipment(was.equipment, typed.equipment, current.equipment),
    is_in_service: merged(was.is_in_service, typed.is_in_service, current.is_in_service),
  }
}

// Each setting is as it was typed if it was changed in the form, and otherwise as it is now.
pub spec fn changes_just_what_was_typed(
  current: Settings,
  revision: Revision,
  saved: Settings,
) -> Bool {
  (was, typed) = (revision.was, revision.typed)
  is_merged(was.limit, typed.limit, current.limit, saved.limit)
    and is_merged(was.closing, typed.closing, current.closing, saved.closing)
    and if typed.computers == was.computers {
      saved.computers == current.computers
    } else {
      current.computers.size == was.computers.size
        and saved.computers.size == typed.computers.size
        and every index, computer in saved.computers {
          if index < was.computers.size {
            is_computer_merged(
              was.computers[index],
              typed.computers[index],
              current.computers[index],
              computer,
            )
          } else {
            computer == typed.computers[index]
          }
        }
    }
}

spec fn is_computer_merged(
  was: Computer,
  typed: Computer,
  current: Computer,
  saved: Computer,
) -> Bool {
  is_merged(was.is_in_service, typed.is_in_service, current.is_in_service, saved.is_in_service)
    and is_equipment_merged(was.equipment, typed.equipment, current.equipment, saved.equipment)
}
