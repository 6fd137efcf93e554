// The bar along the top, with the room's clock.
import icons { Icon }
import ./desk
import ./words { full_clock }

pub view TopBar() {
  <header class="bar">
    <h1><Icon name={icons.hourglass}/>"Ten More Minutes"</h1>
    <div class="row end">
      <p class="clock">
        <b>{full_clock(desk.room.now)}</b>
        <small>"Closing at {full_clock(desk.room.schedule.closing)}"</small>
      </p>
      <PracticeClock/>
    </div>
  </header>
}

view PracticeClock() {
  <div class="row controls" role="group" aria-label="Practice clock">
    for minutes in [1, 5, 15] {
      <button disabled={desk.room.is_closed()} on.click={desk.skip_ahead(minutes)}>
        "+{minutes} min"
      </button>
    }
    <button class="ghost" on.click={desk.restart_practice()}>"Start over"</button>
  </div>
}
