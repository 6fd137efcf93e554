// Ten More Minutes: a library desk's queue of requests for extra computer time.
import icons { Icon }
import widgets/shortcuts
import widgets/tabs
import widgets/toasts
import widgets/tooltips
import ./desk
import ./forms { Form }
import ./help
import ./log { DayLog }
import ./request_list { RequestList }
import ./timeline { PreviewNotice, Timeline }
import ./today { SavedDay }
import ./top_bar { TopBar }
import ./waiting_line { WaitingLine }
import ./wall_clock { BrowserClock, DeviceClock }

with DeviceClock = BrowserClock {}

// The device may have been asleep, so every command, Undo and Redo on the real desk is given a new
// reading of the clock.
claim before SavedDay.apply(_, now, _) { wall_clock.refresh returned now }
claim before SavedDay.retrace(_, now, _) { wall_clock.refresh returned now }

view Page() {
  var listener = shortcuts.Listener()

  <div
    class="page"
    on.keydown={if @listener.press(event, help.keys) is some(shortcut) { run(shortcut) }}
  >
    <TopBar/>
    <main>
      <tabs.Panel id="desks" class="desk">
        <RequestList/>
        <div class="room" key={desk.mode}>
          <Notices/>
          <RoomPanel/>
          <LinePanel/>
          <DayLog/>
        </div>
      </tabs.Panel>
    </main>
    <forms.OpenForm/>
    <toasts.ToastList/>
    <tooltips.Tooltips/>
  </div>
}

fn run(shortcut: help.Shortcut) {
  match shortcut {
    :request => forms.open(:request(none))
    :join => forms.open(:join)
    :reserve => forms.open(:reserve)
    :undo => desk.undo_last()
    :redo => desk.redo_last()
    :help => forms.open(:help)
  }
}

view Notices() {
  if desk.mode == :practice {
    <p class="alert">
      <span>
        "You’re at the library’s desk on a made-up afternoon. Slide a request’s ruler to see who would wait. "
        <button class="link" on.click={forms.open(:help)}>"More on how it works"</button>
      </span>
    </p>
  } else if desk.is_unreadable {
    <p class="alert danger">"The saved desk couldn’t be read, so this is an empty one."</p>
  } else if desk.is_new_desk {
    <p class="alert">
      <span>
        "This is your own room, on the real clock. "
        <button class="link" on.click={forms.open(:settings)}>
          "Set up its computers and hours"
        </button>
        ", and then add people as they come."
      </span>
    </p>
  }
  if desk.room.is_closed() {
    <p class="alert warning">"The room has closed for today."</p>
  }
}

view RoomPanel() {
  <section class="panel" aria-labelledby="room-title">
    <header>
      <h2 id="room-title">"The room"</h2>
      <PreviewNotice/>
      <Opener form={:reserve}><Icon name={icons.calendar_plus}/>"Reserve a computer"</Opener>
    </header>
    <Timeline/>
  </section>
}

view LinePanel() {
  <section class="panel" aria-labelledby="line-title">
    <header>
      <h2 id="line-title">"Waiting line"</h2>
      <Opener form={:join}><Icon name={icons.user_plus}/>"Add to the line"</Opener>
    </header>
    <WaitingLine/>
  </section>
}

view Opener(form: Form, children: view()) {
  <button class="end" disabled={not forms.can_open(form)} on.click={forms.open(form)}>
    children()
  </button>
}
