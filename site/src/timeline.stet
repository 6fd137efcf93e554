// The room from now until closing, with a lane for each computer.
import browser
import widgets/menus
import ./chart { Axis, Block, Role }
import ./desk
import ./equipment_icons { EquipmentIcons }
import ./forms
import ./impact
import ./preview
import ./schedule { Computer, Equipment }
import ./words { clock, pc, span }

pub view Timeline() {
  live axis = chart.axis(desk.room)
  live blocks = preview.current?.blocks else chart.blocks(desk.room)

  <div class="timeline" style.--lanes={desk.room.schedule.computers.size}>
    <ul class="computers" aria-label="Computers">
      for index, computer in desk.room.schedule.computers key index {
        <LaneLabel index={index} computer={computer}/>
      }
    </ul>
    <div class="scroller" tabindex="0" role="group" aria-label="Timeline">
      <div class="track" style.--minutes={@axis.minutes()}>
        <Markings axis={@axis}/>
        <ul class="blocks">
          for block in @blocks { <BlockView block={block} axis={@axis}/> }
        </ul>
      </div>
    </div>
  </div>
  <ul class="legend" aria-label="Key">
    <li><i data-role="session"></i>"In use"</li>
    <li><i data-role="reservation"></i>"Reserved"</li>
    <li><i data-role="turn"></i>"Expected from the line"</li>
    <li><i data-role="continuation"></i>"Extra time"</li>
    <li><EquipmentIcons equipment={Equipment { scanner: true }}/>"Scanner"</li>
    <li><EquipmentIcons equipment={Equipment { adjustable_desk: true }}/>"Adjustable desk"</li>
  </ul>
}

view LaneLabel(index: Size, computer: Computer) {
  // That takes just one click, unless someone would be put off.
  fn repair() {
    shown = impact.of_repair(desk.room, index) catch _ { return }
    if shown.delays.is_empty() {
      desk.run(:repair(index, shown))
    } else {
      forms.open(:service(:repair, index))
    }
  }

  <li class.out-of-service={not computer.is_in_service}>
    <menus.Menu class="lane plain">
      view label() {
        <b>{pc(index)}</b>
        if computer.is_in_service {
          <span><EquipmentIcons equipment={computer.equipment}/></span>
        } else {
          <small>"Out of order"</small>
        }
      }
      if computer.is_in_service {
        <menus.MenuItem on.click={forms.open(:service(:breakdown, index))}>
          "Out of order…"
        </menus.MenuItem>
      } else {
        <menus.MenuItem on.click={repair()}>"Working again"</menus.MenuItem>
      }
    </menus.Menu>
  </li>
}

view Markings(axis: Axis) {
  for minute in axis.ticks() {
    <div class="tick" class.hour={minute % 60 == 0} style.left="{axis.percent(minute)}%">
      <TickLabel minute={minute}/>
    </div>
  }
  <div class="closed" style.left="{axis.percent(desk.room.schedule.closing)}%">"Closed"</div>
  <div class="now" style.left="{axis.percent(desk.room.now)}%"></div>
}

// The edge of the scroller can fall anywhere, and half of a time would be misread.
view TickLabel(minute: Int) {
  var is_cut = false

  fn watch(label: HTMLElement) {
    IntersectionObserver(
      entries => @is_cut = (entries.last()?.intersection_ratio else 1.0) < 0.99,
      root: label.closest(".scroller"),
      threshold: 0.99,
    ).observe(label)
  }

  <span class.cut={@is_cut} on.mount={watch(element)}>{clock(minute)}</span>
}

view BlockView(block: Block, axis: Axis) {
  left = axis.percent(block.start)

  <li
    class="slot"
    style.left="{left}%"
    style.width="{axis.percent(block.end) - left}%"
    style.--lane={block.computer}
  >
    <menus.Menu
      class="block plain"
      data-role={block.role.name}
      aria-label={summary(block)}
      data-tip={summary(block)}
    >
      view label() { <Caption block={block}/> }
      <BlockActions block={block}/>
    </menus.Menu>
  </li>
}

view BlockActions(block: Block) {
  visitor = block.visitor

  if desk.room.session_of(visitor.id) is not none {
    <menus.MenuItem
      disabled={desk.room.request_of(visitor.id) is not none}
      on.click={forms.open(:request(visitor.id))}
    >
      "{visitor.name} asks for more time…"
    </menus.MenuItem>
  }
  <menus.MenuItem on.click={forms.open(:correct(visitor))}>"Edit…"</menus.MenuItem>
  if block.role is :session | :reservation | :continuation {
    <menus.MenuItem on.click={forms.open(:move(visitor.id, block.start))}>"Move…"</menus.MenuItem>
  }
  <menus.MenuItem on.click={desk.run(:remove(visitor))}>
    match block.role {
      :reservation => "Cancel {visitor.name}’s reservation"
      :turn => "{visitor.name} has left the line"
      else => "{visitor.name} has left"
    }
  </menus.MenuItem>
}

view Caption(block: Block) {
  if block.role == :extra {
    <b>"+{block.end - block.start} {block.visitor.name}"</b>
  } else {
    <b>
      {block.visitor.name}
      <EquipmentIcons equipment={block.visitor.needs}/>
      if block.delay is some(delay) {
        <span class="late" class.over={not delay.is_within(desk.room.limit)}>
          "+{span(block.start - delay.from)}"
        </span>
      }
    </b>
  }
  <small>{times(block)}</small>
}

// Says whether the timeline shows the room as it is.
pub view PreviewNotice() {
  if preview.current is some(shown) {
    <span class="notice previewing" class.of-move={shown.subject is :move(_)}>
      "Preview: if {shown.condition}"
    </span>
  } else if not desk.room.requests.is_empty() {
    <small class="notice">"Point at a request to preview it here."</small>
  }
}

fn times(block: Block) -> Text {
  if block.role is :session | :extra { return "to {clock(block.end)}" }
  "{clock(block.start)}–{clock(block.end)}"
}

pub fn summary(block: Block) -> Text {
  "{block.visitor.name} {verb(block.role, block.carries_on)} {pc(block.computer)}, {times(block)}"
}

table verb(role: Role, carries_on: Bool) -> Str {
  :session      | _     => "is at"
  :reservation  | _     => "has reserved"
  :continuation | true  => "stays at"
  :continuation | false => "moves to"
  :turn         | _     => "is expected at"
  :extra        | _     => "would have extra time at"
}
