// The keyboard shortcuts, and the dialog that explains the page.
import widgets/dialog
import widgets/shortcuts
import ./desk
import ./words { span }

pub type Shortcut = request | join | reserve | undo | redo | help

pub const keys: List<shortcuts.Command<Shortcut>> = [
  shortcuts.Command { id: :request, label: "New request", keys: "n" },
  shortcuts.Command { id: :join, label: "Add to the line", keys: "a" },
  shortcuts.Command { id: :reserve, label: "Reserve a computer", keys: "r" },
  shortcuts.Command { id: :undo, label: "Undo", keys: "mod+z" },
  shortcuts.Command { id: :redo, label: "Redo", keys: "mod+shift+z" },
  shortcuts.Command { id: :help, label: "How it works", keys: "?" },
]

pub view Help(on.close) {
  <dialog.Dialog class="help" aria-label="How it works" on.close={on.close()}>
    <div class="stack">
      // With the focus on Close, a short window would open scrolled past the beginning.
      <h2 autofocus tabindex="-1">"How it works"</h2>
      <p>
        "Each request has a ruler with a notch for every minute. Slide it to see who would wait."
      </p>
      <ul>
        <li><i class="harmless"></i>"Harmless: nobody in the line sits down any later."</li>
        <li>
          <i class="within"></i>
          "Someone waits longer, but by {span(desk.room.limit)} at most, counting earlier extensions and moves."
        </li>
        <li><i class="over"></i>"Over that limit. It’s never advised, but you may grant it."</li>
        <li><i></i>"Into a reservation or past closing. It can’t be granted."</li>
      </ul>
      <p>
        "Sessions end and the line is seated as the clock moves, and a request that isn’t answered "
        "in time lapses. If someone leaves early or doesn’t turn up, click them in the room."
      </p>
      <Topics/>
      <shortcuts.Sheet commands={keys}/>
      <footer><button class="primary" on.click={on.close()}>"Close"</button></footer>
    </div>
  </dialog.Dialog>
}

view Topics() {
  <div class="topics">
    <details name="topic">
      <summary>"Moving someone"</summary>
      <p>
        "Click a session, a reservation or extra time in the room, and choose “Move…”. Only that "
        "booking’s computer changes, and its person keeps their request. You’re offered each computer "
        "that suits them and is free, and each swap that works for both people, with everyone whose "
        "turn would change. Any delay is counted, as a grant’s is. To pass the limit or cost someone "
        "their turn, you have to choose “Move anyway”."
      </p>
    </details>
    <details name="topic">
      <summary>"The suggested move"</summary>
      <p>
        "Above the line is the one move or swap that saves the most waiting, if that’s at least 10 "
        "minutes and nobody’s turn gets later. Having no turn counts as waiting until closing. A tie "
        "goes to the fewest people leaving their seats, then the plainest computer, then the lowest "
        "numbers. Point at it to preview it, and click to make it. It never happens by itself."
      </p>
    </details>
    <details name="topic">
      <summary>"When a computer breaks"</summary>
      <p>
        "Click its name and choose “Out of order…”. Each of its bookings, earliest first, keeps its "
        "times at the plainest computer that suits and is free. If there’s none, someone seated goes "
        "to the front of the line for the minutes that they had left, from 10 to 240, and their "
        "request lapses. A reservation gets the earliest later start that fits today, or is canceled. "
        "Extra time is canceled from that point on."
      </p>
      <p>
        "You see all of that before you confirm, and it isn’t counted as delay. Once it’s mended, "
        "click its name and choose “Working again”, which moves nobody back."
      </p>
    </details>
    <details name="topic">
      <summary>"Correcting a name or needs"</summary>
      <p>
        "Choose “Edit…” on someone’s row of the line, or after clicking them in the room. Save corrects "
        "them everywhere but in the log’s earlier lines. They keep their booked times, their request, "
        "their place in the line and their count of delay. Before you save, you see everyone whose turn "
        "would be earlier, later or lost, and that isn’t counted as delay."
      </p>
      <p>
        "A correction moves nobody. So if someone now needs what their computer lacks, use “Move…” "
        "first, and then add the need."
      </p>
    </details>
    <p>
      "Each of those is logged, and is one step of Undo. If the room has just changed, so that a click "
      "would delay, move or cancel anyone in a way that you weren’t shown, it’s refused."
    </p>
  </div>
}
