// A correction to someone's name or needs.
import ./schedule { Equipment, Visitor }

// `was` is the person as the form had them, and the rest is what its fields hold.
pub data Correction { was: Visitor, name: Text, needs: Equipment }

// Only what was changed in the form is changed, since another tab may have corrected the rest.
pub fn Correction.applied_to(self, visitor: Visitor) -> Visitor {
  claim result.id == visitor.id
  claim if visitor.id != @was.id { result == visitor }
  claim if visitor == @was { result.name == @name and result.needs == @needs }
  claim if visitor.id == @was.id {
    is_merged(@was.name, @name, visitor.name, result.name)
      and is_merged(@was.needs.scanner, @needs.scanner, visitor.needs.scanner, result.needs.scanner)
      and is_merged(
        @was.needs.adjustable_desk, @needs.adjustable_desk, visitor.needs.adjustable_desk,
        result.needs.adjustable_desk,
      )
  }

  if visitor.id != @was.id { return visitor }

  var corrected = copy visitor
  if @name != @was.name { corrected.name = @name }
  if @needs.scanner != @was.needs.scanner { corrected.needs.scanner = @needs.scanner }
  if @needs.adjustable_desk != @was.needs.adjustable_desk {
    corrected.needs.adjustable_desk = @needs.adjustable_desk
  }

  corrected
}

pub spec fn is_merged<T: Equal>(shown: T, typed: T, current: T, merged: T) -> Bool {
  if typed == shown { merged == current } else { merged == typed }
}
