// Ten More Minutes: a library desk's queue of requests for extra computer time.
import icons { Icon }
import widgets/dialog
import widgets/shortcuts
import widgets/tabs
import widgets/toasts
import widgets/tooltips
import ./desk
import ./forms { Form }
import ./help
import ./log { DayLog }
import ./queue
import ./request_list { RequestList }
import ./suggested_move { SuggestedMove }
import ./timeline { PreviewNotice, Timeline }
import ./today { SavedDay, WallTime }
import ./top_bar { TopBar }
import ./waiting_line { WaitingLine }
import ./wall_clock { BrowserClock, DeviceClock }
import ./words { full_clock, full_date }

with DeviceClock = BrowserClock {}

// The device may have been asleep, so every command, Undo and Redo on the real desk is given a new
// reading of the clock.
claim before SavedDay.apply(_, now, _) { wall_clock.refresh returned now }
claim before SavedDay.retrace(_, now, _) { wall_clock.refresh returned now }

// A day is given up only at a later date, or if the librarian has said so.
claim before SavedDay.begin_day(_, now) {
  dialog.confirm returned true or SavedDay.is_over_by(_, now.date) returned true
}

view Page() {
  var listener = shortcuts.Listener()

  <div
    class="page"
    on.keydown={if @listener.press(event, help.keys) is some(shortcut) { run(shortcut) }}
  >
    <TopBar/>
    <main>
      <tabs.Panel id="desks" class="desk">
        <RequestList/>
        <div class="room" key={desk.mode}>
          <Notices/>
          <RoomPanel/>
          <LinePanel/>
          <DayLog/>
        </div>
      </tabs.Panel>
    </main>
    <forms.OpenForm/>
    <dialog.ConfirmDialog/>
    <toasts.ToastList/>
    <tooltips.Tooltips/>
  </div>
}

fn run(shortcut: help.Shortcut) {
  match shortcut {
    :request => forms.open(:request(none))
    :join => forms.open(:join)
    :reserve => forms.open(:reserve)
    :undo => desk.undo_last()
    :redo => desk.redo_last()
    :help => forms.open(:help)
  }
}

view Notices() {
  if desk.mode == :practice {
    <p class="alert">
      <span>
        "You’re at the library’s desk on a made-up afternoon. Slide a request’s ruler to see who would wait. "
        <button class="link" on.click={forms.open(:help)}>"More on how it works"</button>
      </span>
    </p>
  } else if desk.is_unreadable {
    <p class="alert danger">
      "The saved desk couldn’t be read, so this is an empty one. The old one stays in this browser "
      "for the rest of today, in case it can be recovered, and is wiped when the page is open on a "
      "later date."
    </p>
  } else if desk.is_new_desk {
    <p class="alert">
      <span>
        "This is your own room, on the real clock. "
        <button class="link" on.click={forms.open(:settings)}>
          "Set up its computers and hours"
        </button>
        ", and then add people as they come."
      </span>
    </p>
  }
  if desk.standing_at is some(saved) { <ClockNotice device={wall_clock.now} saved={saved}/> }
  if desk.room.is_closed() {
    <p class="alert warning">"The room has closed for today."</p>
  }
}

view ClockNotice(device: WallTime, saved: WallTime) {
  fn in_words(time: WallTime) -> Text {
    if device.date == saved.date { return full_clock(time.minute) }
    "{full_clock(time.minute)} on {full_date(time.date)}"
  }

  <p class="alert warning" role="status">
    <span>
      "This device’s clock says {in_words(device)}, but the desk was last saved at {in_words(saved)}. "
      "The room’s clock stands there until the device catches up. Is the saved time the wrong one? "
      <button class="link" on.click={ask_to_start_new_day()}>"Start a new day"</button>
    </span>
  </p>
}

action ask_to_start_new_day() {
  skip if running

  is_sure = await dialog.confirm(
    "Start a new day?",
    detail: "That wipes the bookings, the line and the log, and can’t be undone. The room’s settings stay.",
    accept: "Wipe and start",
    is_destructive: true,
  )

  if is_sure { desk.start_new_day() }
}

view RoomPanel() {
  <section class="panel" aria-labelledby="room-title">
    <header>
      <h2 id="room-title">"The room"</h2>
      <PreviewNotice/>
      <Opener form={:reserve}><Icon name={icons.calendar_plus}/>"Reserve a computer"</Opener>
    </header>
    <Timeline/>
  </section>
}

view LinePanel() {
  <section class="panel" aria-labelledby="line-title" tabindex="-1">
    <header>
      <h2 id="line-title">"Waiting line"</h2>
      <Opener form={:join}><Icon name={icons.user_plus}/>"Add to the line"</Opener>
    </header>
    // With a key, the second half of a double click can't make the next suggestion.
    if queue.suggested is some(offer) { <SuggestedMove key={offer.move} offer={offer}/> }
    <WaitingLine/>
  </section>
}

view Opener(form: Form, children: view()) {
  <button class="end" disabled={not forms.can_open(form)} on.click={forms.open(form)}>
    children()
  </button>
}
