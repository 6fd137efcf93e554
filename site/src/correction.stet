// A correction to someone's name or needs.
import ./merge { is_equipment_merged, is_merged, merged, merged_equipment }
import ./schedule { Equipment, Visitor }

// `was` is the person as the form had them, and the rest is what was typed.
pub data Correction { was: Visitor, name: Text, needs: Equipment }

// Only what was changed in the form is changed, and anyone else is left as they are.
pub fn Correction.applied_to(self, current: Visitor) -> Visitor {
  claim result.id == current.id
  claim if current.id != @was.id { result == current }
  claim if current == @was { result.name == @name and result.needs == @needs }
  claim if current.id == @was.id {
    is_merged(@was.name, @name, current.name, result.name)
      and is_equipment_merged(@was.needs, @needs, current.needs, result.needs)
  }

  if current.id != @was.id { return current }
  Visitor {
    ..current,
    name: merged(@was.name, @name, current.name),
    needs: merged_equipment(@was.needs, @needs, current.needs),
  }
}
