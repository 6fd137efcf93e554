// The bar along the top, with the room's clock.
import icons { Icon }
import widgets/tabs
import ./desk
import ./forms
import ./queue
import ./words { full_clock }

pub view TopBar() {
  <header class="bar">
    <h1><Icon name={icons.hourglass}/>"Ten More Minutes"</h1>
    <tabs.Tabs
      id="desks"
      aria-label="Desks"
      items={desk.Mode.all}
      selected={desk.mode}
      on.select={desk.switch_to(value)}
    >
      view label(mode) { {mode.label} }
    </tabs.Tabs>
    <p class="clock">
      <b>{full_clock(desk.room.now)}</b>
      <small>"Closing at {full_clock(desk.room.schedule.closing)}"</small>
    </p>
    if desk.mode == :practice { <PracticeClock/> }
    <Tools/>
  </header>
}

view Tools() {
  <div class="row tools">
    <Tool label="Undo" disabled={not desk.history.can_undo()} on.click={desk.undo_last()}>
      <Icon name={icons.undo_2}/>
    </Tool>
    <Tool label="Redo" disabled={not desk.history.can_redo()} on.click={desk.redo_last()}>
      <Icon name={icons.redo_2}/>
    </Tool>
    <Tool label="Room settings" on.click={forms.open(:settings)}>
      <Icon name={icons.settings}/>
    </Tool>
    <Tool label="How it works" on.click={forms.open(:help)}>
      <Icon name={icons.circle_question_mark}/>
    </Tool>
  </div>
}

view Tool(label: Str, children: view(), ...button) {
  <button class="ghost icon" aria-label={label} data-tip={label} ...>children()</button>
}

view PracticeClock() {
  fn start_over() {
    desk.restart_practice()
    queue.forget_all_choices()
  }

  <div class="row practice" role="group" aria-label="Practice clock">
    for minutes in [1, 5, 15] {
      <button disabled={desk.room.is_closed()} on.click={desk.skip_ahead(minutes)}>
        "+{minutes} min"
      </button>
    }
    <button class="ghost" on.click={start_over()}>"Start over"</button>
  </div>
}
