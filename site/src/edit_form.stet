// The form that corrects someone's name and needs.
import ./commands { Command }
import ./correction { Correction }
import ./desk
import ./form_parts { CommandDialog, ImpactList, NameField, NeedsField, tidied }
import ./impact { Impact }
import ./merge { merged, merged_equipment }
import ./schedule { Visitor }
import ./words

type Prospect = possible(Impact) | refused(reason: Text)

pub view EditForm(visitor: Visitor, on.close) {
  var was = copy visitor
  var name = copy visitor.name
  var needs = visitor.needs

  live current = desk.room.visitor(visitor.id)
  live correction = Correction { was: @was, name: tidied(@name) else @was.name, needs: @needs }
  live prospect = prospect_of(@correction)

  // Another tab may correct them too, and then the fields that are untouched here follow it.
  task follow_the_room {
    restart on @current

    if @current is some(current) {
      @name = merged(@was.name, @name, current.name)
      @needs = merged_equipment(@was.needs, @needs, current.needs)
      @was = current
    }
  }

  fn command() -> Command? {
    if tidied(@name) is none { return none }
    (:possible(shown)) = @prospect else return none
    :correct(@correction, shown.delays)
  }

  // A refusal explains why the list of turns has changed, so it stays beside that list. While Save
  // isn't possible the form gives its own reason, which a refusal would only repeat.
  <CommandDialog
    title="Edit name and needs"
    action_label="Save"
    refusal_shown={if @prospect is :possible(_) { :until_closed } else { :hidden }}
    command={command()}
    on.close={on.close()}
  >
    <NameField name={edit @name}/>
    <NeedsField needs={edit @needs}/>
    match @prospect {
      :possible(it) => <ImpactList impact={it} lists_bookings={false}/>
      :refused(reason) => <p class="alert warning" role="status">{reason}</p>
    }
  </CommandDialog>
}

fn prospect_of(correction: Correction) -> Prospect {
  if desk.room.visitor(correction.was.id) is none {
    return :refused(words.gone(correction.was.name))
  }

  shown = impact.of_correction(desk.room, correction) catch conflict {
    return :refused(words.not_corrected(conflict, desk.room.schedule))
  }

  :possible(shown)
}
