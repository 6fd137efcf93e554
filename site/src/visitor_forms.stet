// The forms for someone who has come to the desk for a computer.
import time
import ./commands { Command }
import ./desk
import ./forecast { SessionMinutes, longest_session, shortest_session }
import ./form_parts { CommandDialog, MinutesField, NameField, NeedsField, tidied }
import ./quotes { Opening }
import ./schedule { Equipment, Minute }
import ./words { clock, full_clock, pc, span }

const usual_lengths: List<Int> = [15, 30, 45, 60]

pub view JoinForm(on.close) {
  var name = ""
  var needs = Equipment {}
  var minutes: Int? = 30

  fn command() -> Command? {
    :join(try tidied(@name), @needs, try session_length(@minutes))
  }

  <CommandDialog
    title="Add someone to the line"
    action_label="Add"
    command={command()}
    on.close={on.close()}
  >
    <NameField name={edit @name}/>
    <NeedsField needs={edit @needs}/>
    <LengthField minutes={edit @minutes}/>
    if session_length(@minutes) is some(length) {
      <p class="alert" role="status">{quote(@needs, length)}</p>
    }
  </CommandDialog>
}

fn quote(needs: Equipment, minutes: SessionMinutes) -> Text {
  turn = quotes.turn_on_joining(desk.room, needs, minutes)
    else return "As things stand, they wouldn’t get {words.needed(needs)} today."
  wait = turn.start - desk.room.now
  if wait == 0 {
    return "{pc(turn.computer)} is free now, until {clock(turn.end)}."
  }

  "They’d wait {span(wait)}, and have {pc(turn.computer)} from {clock(turn.start)} to {clock(turn.end)}."
}

pub view ReserveForm(on.close) {
  var name = ""
  var needs = Equipment {}
  var starts: time.TimeOfDay? = none
  var minutes: Int? = 60
  var wanted_computer: Int? = none

  live start: Minute = @starts.map(it => it.hour * 60 + it.minute) else desk.room.now
  live length = session_length(@minutes)
  live openings = if @length is some(length) and Minute.of(@start + length) is some(end) {
    quotes.openings(desk.room, @needs, @start, end)
  } else {
    []
  }

  live opening = @openings.get(@openings.find_where(it => it.computer == @wanted_computer) else 0)

  fn command() -> Command? {
    Opening { computer, delays } = try @opening
    :book(try tidied(@name), @needs, computer, @start, try @length, delays)
  }

  <CommandDialog
    title="Reserve a computer"
    action_label="Reserve"
    command={command()}
    on.close={on.close()}
  >
    <NameField name={edit @name}/>
    <NeedsField needs={edit @needs}/>
    <label>
      "Starts at"
      <input type="time" aria-label="Starts at" value={edit @starts}/>
      <small>"Leave this blank to seat someone now."</small>
    </label>
    <LengthField minutes={edit @minutes}/>
    if @opening is some(chosen) {
      <label>
        "Computer"
        <select value="{chosen.computer}" on.change={@wanted_computer = value.to_int()}>
          for other in @openings.sorted_by(it => it.computer) key other.computer {
            <option value="{other.computer}">{pc(other.computer)}</option>
          }
        </select>
      </label>
      <p class="alert" class.warning={not chosen.delays.is_empty()} role="status">
        {effect_on_line(chosen)}
      </p>
    } else if @length is some(length) {
      <p class="alert warning" role="status">{why_not(@needs, @start, length)}</p>
    }
  </CommandDialog>
}

fn effect_on_line(opening: Opening) -> Text {
  if opening.delays.is_empty() { return "Nobody in the line would wait longer." }
  opening.delays
    .map(delay => match delay.to {
      some(to) => "{delay.waiter.visitor.name} would wait {span(to - delay.from)} longer."
      none => "{delay.waiter.visitor.name} would get no turn today."
    })
    .join(" ")
}

fn why_not(needs: Equipment, start: Int, minutes: Int) -> Text {
  closing = desk.room.schedule.closing
  if start < desk.room.now { return "{full_clock(start)} has already passed." }
  if start + minutes > closing {
    return "That would run past closing at {full_clock(closing)}."
  }

  "They can’t have {words.needed(needs)} from {clock(start)} to {clock(start + minutes)}. Try another time."
}

view LengthField(edit minutes: Int?) {
  <MinutesField
    minutes={edit @minutes}
    usual={usual_lengths}
    least={shortest_session}
    most={longest_session}
  />
}

fn session_length(typed: Int?) -> SessionMinutes? { SessionMinutes.of(try typed) }
