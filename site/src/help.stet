// The keyboard shortcuts, and the dialog that explains the page.
import widgets/dialog
import widgets/shortcuts
import ./desk
import ./words { span }

pub type Shortcut = request | join | reserve | undo | redo | help

pub const keys: List<shortcuts.Command<Shortcut>> = [
  shortcuts.Command { id: :request, label: "New request", keys: "n" },
  shortcuts.Command { id: :join, label: "Add to the line", keys: "a" },
  shortcuts.Command { id: :reserve, label: "Reserve a computer", keys: "r" },
  shortcuts.Command { id: :undo, label: "Undo", keys: "mod+z" },
  shortcuts.Command { id: :redo, label: "Redo", keys: "mod+shift+z" },
  shortcuts.Command { id: :help, label: "How it works", keys: "?" },
]

pub view Help(on.close) {
  <dialog.Dialog class="help" aria-label="How it works" on.close={on.close()}>
    <div class="stack">
      <h2>"How it works"</h2>
      <p>
        "Each request has a ruler with a notch for every minute. Slide it to see who would wait."
      </p>
      <ul>
        <li><i class="harmless"></i>"Harmless: nobody in the line sits down any later."</li>
        <li>
          <i class="within"></i>
          "Someone waits longer, but by {span(desk.room.limit)} at most, counting earlier extensions."
        </li>
        <li><i class="over"></i>"Over that limit. It’s never advised, but you may grant it."</li>
        <li><i></i>"Into a reservation or past closing. It can’t be granted."</li>
      </ul>
      <p>
        "Sessions end and the line is seated as the clock moves, and a request that isn’t answered "
        "in time lapses. If someone leaves early or doesn’t turn up, click them in the room."
      </p>
      <shortcuts.Sheet commands={keys}/>
      <footer><button autofocus class="primary" on.click={on.close()}>"Close"</button></footer>
    </div>
  </dialog.Dialog>
}
