// The form for someone at a computer who wants more time.
import unicode
import ./commands { Command }
import ./desk
import ./extension { ExtraMinutes, longest_extension }
import ./form_parts { CommandDialog, MinutesField }
import ./words { clock, pc }

const usual_lengths: List<Int> = [5, 10, 15, 30]

pub view RequestForm(first_choice: Int?, on.close) {
  var visitor = first_choice
  var minutes: Int? = 10
  var reason = ""

  live sessions = desk.room.sessions_that_may_ask()

  // A session can end while the form is open, and then nobody is chosen.
  live session = @sessions.first_where(it => it.visitor.id == @visitor)

  fn command() -> Command? {
    :ask(try @session?.visitor.id, try ExtraMinutes.of(try @minutes), unicode.trim(@reason))
  }

  <CommandDialog
    title="Request more time"
    action_label="Add to the queue"
    command={command()}
    on.close={on.close()}
  >
    <label>
      "Who"
      <select
        value={@session.map(it => "{it.visitor.id}") else ""}
        on.change={@visitor = value.to_int()}
      >
        <option value="">"Choose someone at a computer"</option>
        for it in @sessions key it.visitor.id {
          <option value="{it.visitor.id}">
            "{it.visitor.name}, at {pc(it.computer)} until {clock(it.end)}"
          </option>
        }
      </select>
    </label>
    <MinutesField minutes={edit @minutes} usual={usual_lengths} least={1} most={longest_extension}/>
    <label>
      "Reason (optional)" <input autocomplete="off" maxlength="80" value={edit @reason}/>
    </label>
  </CommandDialog>
}
