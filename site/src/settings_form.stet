// The form for the library's limit, its closing time and its computers.
import icons { Icon }
import time
import ./commands { Command }
import ./desk
import ./form_parts { CommandDialog }
import ./merge { merged }
import ./quotes { delays_from_settings }
import ./room { Limit }
import ./schedule { Computer, Minute, minutes_in_day }
import ./settings { Revision, Settings, merged_computers }
import ./words { pc, would_be_put_off }

// Every request is tried at every other seat, which gets slow in a much larger room.
const most_computers = 24

pub view SettingsForm(on.close) {
  var was = settings.of(desk.room)
  var computers = copy desk.room.schedule.computers
  var closes: time.TimeOfDay? = time_of_day(desk.room.schedule.closing)
  var limit: Int? = desk.room.limit

  live valid_limit = if @limit is some(typed) { Limit.of(typed) } else { none }
  live current = settings.of(desk.room)
  live revision = Revision {
    was: @was,
    typed: Settings {
      computers: @computers,
      closing: @closes.map(closing_minute) else @was.closing,
      limit: @valid_limit else @was.limit,
    },
  }

  live delays = if @closes is not none and @revision.applied_to(@current) is some(saved) {
    delays_from_settings(desk.room, saved.computers, saved.closing)
  } else {
    []
  }

  // Another tab may change the settings too, and then the fields that are untouched here follow it.
  // The list of computers follows only while it's a list of the same ones.
  task follow_the_room {
    restart on @current

    @limit = merged<Int?>(@was.limit, @limit, @current.limit)
    @closes = merged(time_of_day(@was.closing), @closes, time_of_day(@current.closing))
    @was = Settings { ..@current, computers: @was.computers }
    if @current.computers.size == @was.computers.size {
      @computers = merged_computers(@was.computers, @computers, @current.computers)
      @was.computers = @current.computers
    }
  }

  fn command() -> Command? {
    if @closes is none or @valid_limit is none { return none }
    :rearrange(@revision, @delays)
  }

  <CommandDialog
    title="Room settings"
    action_label="Save"
    command={command()}
    on.close={on.close()}
  >
    <label>
      "Delay limit, in minutes"
      <input inputmode="numeric" aria-label="Delay limit" autocomplete="off" value={edit @limit}/>
      <small class.danger={@valid_limit is none}>
        "The most that extensions and moves may add to one person’s wait, from 0 to 120."
      </small>
    </label>
    <label>"Closing time" <input type="time" value={edit @closes}/></label>
    <ComputerList computers={edit @computers}/>
    if not @delays.is_empty() {
      <div class="alert warning put-off" role="status">
        <ul>
          for delay in @delays key delay.waiter.visitor.id { <li>{would_be_put_off(delay)}</li> }
        </ul>
      </div>
    }
  </CommandDialog>
}

view ComputerList(edit computers: List<Computer>) {
  <div class="computer-list">
    for index in 0..@computers.size {
      <div class="computer" role="group" aria-label={pc(index)}>
        <b>{pc(index)}</b>
        <Option name="Scanner" index={index} is_on={edit @computers[index].equipment.scanner}/>
        <Option
          name="Adjustable desk"
          index={index}
          is_on={edit @computers[index].equipment.adjustable_desk}
        />
        <Option name="Working" index={index} is_on={edit @computers[index].is_in_service}/>
      </div>
    }
  </div>
  <div class="row">
    <button
      type="button"
      class="small"
      disabled={@computers.size >= most_computers}
      on.click={@computers.push(Computer {})}
    >
      <Icon name={icons.plus}/>"Add a computer"
    </button>
    <button
      type="button"
      class="small"
      disabled={@computers.size <= 1}
      on.click={_ = @computers.pop()}
    >
      <Icon name={icons.minus}/>"Remove the last"
    </button>
  </div>
}

view Option(name: Str, index: Int, edit is_on: Bool) {
  <label>
    <input type="checkbox" aria-label="{pc(index)}: {name}" checked={edit @is_on}/>{name}
  </label>
}

fn time_of_day(minute: Minute) -> time.TimeOfDay? {
  time.TimeOfDay.of(minute / 60 % 24, minute % 60, 0)
}

// Closing at midnight means at the end of the day.
fn closing_minute(closes: time.TimeOfDay) -> Minute {
  minute = closes.hour * 60 + closes.minute
  if minute == 0 { minutes_in_day } else { minute }
}
