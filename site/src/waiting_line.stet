// The people who are waiting, with when and where each will sit down.
import fields
import icons { Icon }
import extra/data_table
import ./desk
import ./equipment_icons { EquipmentIcons }
import ./forecast { Waiter }
import ./forms
import ./preview
import ./schedule { Booking }
import ./words { clock, pc, span }

data Row { place: Int, waiter: Waiter, turn: Booking? }
Row is fields.Fields

fn column(field: Str, label: Str, width: data_table.Width? = none) -> data_table.Column {
  // The order of the line is who goes first, so it can't be sorted.
  data_table.column(field, label, sortable: false, width: width, has_data: false)
}

pub view WaitingLine() {
  live turns = desk.room.turns()
  live rows = List.filled_by(@turns.size, place => Row {
    place: place + 1,
    waiter: desk.room.line[place],
    turn: @turns[place],
  })

  live columns = [
    column("who", "Who"),
    column("turn", "Sits down"),
    column("wait", "Wait", width: 104),
    column("delay", "Counted delay", width: 168),
    data_table.actions_column("Actions", width: 104),
  ]
  live table = data_table.table(@rows, row => "{row.waiter.visitor.id}", @columns, is_paged: false)

  // Beside the queue the table can be narrow in a wide window, so its own width decides when the
  // rows become cards, which give a name the whole row.
  <data_table.Table
    table={@table}
    label="Waiting line"
    empty="Nobody is waiting."
    class="line in-pane"
  >
    view cell(row, field) { <Cell row={row} field={field}/> }
  </data_table.Table>
}

view Cell(row: Row, field: Str) {
  visitor = row.waiter.visitor

  match field {
    "who" => <WhoCell row={row}/>
    "turn" => <TurnCell row={row}/>
    "wait" => <span class="wait">
      if row.turn is some(turn) { {span(turn.start - desk.room.now)} } else { "–" }
    </span>
    "delay" => <Allowance used={row.waiter.delay}/>
    else => <span class="actions">
      <button
        class="ghost small"
        aria-label="Edit {visitor.name}…"
        on.click={forms.open(:correct(visitor))}
      >
        "Edit…"
      </button>
      <button
        class="ghost icon small"
        aria-label="Take {visitor.name} out of the line"
        data-tip="Take out of the line"
        on.click={desk.run(:remove(visitor))}
      >
        <Icon name={icons.x}/>
      </button>
    </span>
  }
}

view WhoCell(row: Row) {
  <span class="who">
    <small>"{row.place}. "</small>
    <b>{row.waiter.visitor.name}</b>
    " "
    <EquipmentIcons equipment={row.waiter.visitor.needs}/>
    " "
    <small class="wants muted">"for {span(row.waiter.minutes)}"</small>
  </span>
}

view TurnCell(row: Row) {
  <span class="turn" class.danger={row.turn is none}>{turn_words(row.waiter, row.turn)}</span>
  if preview.current?.turns.get(row.place - 1) is some(would) and would != row.turn {
    " "
    <b class="would">"→ {turn_words(row.waiter, would)}"</b>
  }
}

fn turn_words(waiter: Waiter, turn: Booking?) -> Text {
  booking = turn else return "No turn today"
  is_cut_short = booking.end - booking.start < waiter.minutes
  "{clock(booking.start)} at {pc(booking.computer)}{if is_cut_short { ", until closing" } else { "" }}"
}

// How much of the library's limit a waiter has used up.
view Allowance(used: Int) {
  limit = desk.room.limit

  <span class="allowance" class.over={used > limit}>
    <span class="gauge"><i style.width="{100 * used / max(used, max(limit, 1))}%"></i></span>
    "{used} of {limit} min"
  </span>
}
