// The pieces that the desk's forms share.
import unicode
import widgets/dialog
import ./commands { Command }
import ./desk
import ./impact { Impact }
import ./schedule { Equipment }
import ./words

// How long a form goes on saying why it was refused.
pub type RefusalShown = until_edited | until_closed | hidden

// The command that the room last refused, and why.
data Refused { command: Command, message: Text, has_had_input: Bool = false }

// `command` is what the form would send now.
fn Refused.is_showing(self, shown: RefusalShown, command: Command?) -> Bool {
  match shown {
    // A refusal redraws the room, which can change the command. Without any input, that's no edit.
    :until_edited => command == @command or (command is not none and not @has_had_input)
    :until_closed => true
    :hidden => false
  }
}

// A form in a dialog. It's sent as `command`, which is none while it's incomplete. If the room
// refuses it, the dialog stays open and says why.
pub view CommandDialog(
  title: Str,
  action_label: Str,
  command: Command?,
  is_risky: Bool = false,
  refusal_shown: RefusalShown = :until_edited,
  children: view(),
  on.close,
) {
  var refused: Refused? = none

  fn note_input() {
    if edit @refused is some(it) { it.has_had_input = true }
  }

  fn submit() {
    sent = command else return
    desk.attempt(sent) catch problem {
      @refused = Refused { command: sent, message: problem.message }
      return
    }

    on.close()
  }

  <dialog.AlertDialog role="dialog" aria-label={title} on.close={on.close()}>
    <form on.submit={submit()} on.input={note_input()} on.click={note_input()}>
      <h2>{title}</h2>
      children()
      if @refused is some(it) and it.is_showing(refusal_shown, command) {
        <p class="alert danger" role="alert">{it.message}</p>
      }
      <footer>
        <button type="button" on.click={on.close()}>"Cancel"</button>
        <button class={if is_risky { "danger" } else { "primary" }} disabled={command is none}>
          {action_label}
        </button>
      </footer>
    </form>
  </dialog.AlertDialog>
}

pub view NameField(edit name: Text) {
  <label>"Name" <input autofocus autocomplete="off" maxlength="24" value={edit @name}/></label>
}

pub fn tidied(name: Str) -> Text? {
  trimmed = unicode.trim(name)
  if trimmed.is_empty() { none } else { trimmed }
}

pub view NeedsField(edit needs: Equipment) {
  <fieldset class="row">
    <legend>"Needs"</legend>
    <label><input type="checkbox" checked={edit @needs.scanner}/>"The scanner"</label>
    <label>
      <input type="checkbox" checked={edit @needs.adjustable_desk}/>"The adjustable desk"
    </label>
  </fieldset>
}

pub view MinutesField(edit minutes: Int?, usual: [Int], least: Int, most: Int) {
  <div class="row minutes">
    <label>"Minutes" <input inputmode="numeric" autocomplete="off" value={edit @minutes}/></label>
    <div class="segmented" role="group" aria-label="Usual lengths">
      for length in usual {
        <button type="button" aria-pressed={@minutes == length} on.click={@minutes = length}>
          "{length}"
        </button>
      }
    </div>
  </div>
  if not (@minutes is some(typed) and least <= typed <= most) {
    <small class="danger">"Enter from {least} to {most} minutes."</small>
  }
}

// What a breakdown, a repair or a correction would do.
pub view ImpactList(impact: Impact, lists_bookings: Bool = true) {
  <div class="impact" role="status" tabindex="0">
    <ul>
      for index, text in words.outcomes(impact, :would) key index { <li>{text}</li> }
      if lists_bookings and impact.outcomes.is_empty() { <li>"No booking would change."</li> }
      for delay in impact.delays key delay.waiter.visitor.id {
        <li class="delay">{words.would_be_put_off(delay)}</li>
      }
      if impact.delays.is_empty() { <li>"Nobody who’s in the line would wait longer."</li> }
      for gain in impact.gains key gain.waiter.visitor.id {
        <li class="gain">{words.gain(gain)}</li>
      }
    </ul>
  </div>
  if not impact.delays.is_empty() { <small>"This isn’t counted toward the delay limit."</small> }
}
