// The pieces that the desk's forms share.
import unicode
import widgets/dialog
import ./commands { Command }
import ./desk
import ./impact { Impact }
import ./schedule { Equipment }
import ./words

// A form in a dialog. It's sent as `command`, which is none while it's incomplete. If the room
// refuses it, the dialog stays open and says why, until the librarian makes it another command. A
// command can also change with the very room that refused it, and that doesn't count. A form that
// `keeps_refusal` says why for as long as it's open.
pub view CommandDialog(
  title: Str,
  action_label: Str,
  command: Command?,
  is_risky: Bool = false,
  keeps_refusal: Bool = false,
  children: view(),
  on.close,
) {
  var refused: (Command, Text)? = none
  var is_touched = false

  live is_unchanged = @refused?.0 == command or (command is not none and not @is_touched)

  fn submit() {
    sent = command else return
    desk.attempt(sent) catch problem {
      @refused = (sent, problem.message)
      @is_touched = false
      return
    }

    on.close()
  }

  <dialog.AlertDialog role="dialog" aria-label={title} on.close={on.close()}>
    <form on.submit={submit()} on.input={@is_touched = true} on.click={@is_touched = true}>
      <h2>{title}</h2>
      children()
      if @refused is some((_, message)) and (keeps_refusal or @is_unchanged) {
        <p class="alert danger" role="alert">{message}</p>
      }
      <footer>
        <button type="button" on.click={on.close()}>"Cancel"</button>
        <button class={if is_risky { "danger" } else { "primary" }} disabled={command is none}>
          {action_label}
        </button>
      </footer>
    </form>
  </dialog.AlertDialog>
}

pub view NameField(edit name: Text) {
  <label>"Name" <input autofocus autocomplete="off" maxlength="24" value={edit @name}/></label>
}

pub fn tidied(name: Str) -> Text? {
  trimmed = unicode.trim(name)
  if trimmed.is_empty() { none } else { trimmed }
}

pub view NeedsField(edit needs: Equipment) {
  <fieldset class="row">
    <legend>"Needs"</legend>
    <label><input type="checkbox" checked={edit @needs.scanner}/>"The scanner"</label>
    <label>
      <input type="checkbox" checked={edit @needs.adjustable_desk}/>"The adjustable desk"
    </label>
  </fieldset>
}

pub view MinutesField(edit minutes: Int?, usual: [Int], least: Int, most: Int) {
  <div class="row minutes">
    <label>"Minutes" <input inputmode="numeric" autocomplete="off" value={edit @minutes}/></label>
    <div class="segmented" role="group" aria-label="Usual lengths">
      for length in usual {
        <button type="button" aria-pressed={@minutes == length} on.click={@minutes = length}>
          "{length}"
        </button>
      }
    </div>
  </div>
  if not (@minutes is some(typed) and least <= typed <= most) {
    <small class="danger">"Enter from {least} to {most} minutes."</small>
  }
}

pub view Consequences(impact: Impact, lists_bookings: Bool = true) {
  <div class="impact" role="status" tabindex="0">
    <ul>
      for index, text in words.outcomes(impact, :would) key index { <li>{text}</li> }
      if lists_bookings and impact.outcomes.is_empty() { <li>"No booking would change."</li> }
      for delay in impact.delays key delay.waiter.visitor.id {
        <li class="delay">{words.would_be_put_off(delay)}</li>
      }
      if impact.delays.is_empty() { <li>"Nobody who’s in the line would wait longer."</li> }
      for gain in impact.gains key gain.waiter.visitor.id {
        <li class="gain">{words.gain(gain)}</li>
      }
    </ul>
  </div>
  if not impact.delays.is_empty() { <small>"This isn’t counted toward the delay limit."</small> }
}
