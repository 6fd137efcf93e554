// A form saves only what was changed in it, since another tab may have changed the rest. For each
// value, `was` is what the form had before anything was typed, `typed` is what its field holds,
// `current` is what the room has now, and `saved` is what the room gets.
import ./schedule { Equipment }

pub fn merged<T: Equal + Copy>(was: T, typed: T, current: T) -> T {
  if typed == was { current } else { typed }
}

// Each box is merged by itself.
pub fn merged_equipment(was: Equipment, typed: Equipment, current: Equipment) -> Equipment {
  Equipment {
    scanner: merged(was.scanner, typed.scanner, current.scanner),
    adjustable_desk: merged(was.adjustable_desk, typed.adjustable_desk, current.adjustable_desk),
  }
}

pub spec fn is_merged<T: Equal>(was: T, typed: T, current: T, saved: T) -> Bool {
  if typed == was { saved == current } else { saved == typed }
}

pub spec fn is_equipment_merged(
  was: Equipment,
  typed: Equipment,
  current: Equipment,
  saved: Equipment,
) -> Bool {
  is_merged(was.scanner, typed.scanner, current.scanner, saved.scanner)
    and is_merged(
      was.adjustable_desk, typed.adjustable_desk, current.adjustable_desk, saved.adjustable_desk,
    )
}
