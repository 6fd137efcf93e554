// The forms that put a computer out of order, and back to work.
import ./commands { Command }
import ./desk
import ./form_parts { CommandDialog, Consequences }
import ./impact { Impact }
import ./words { pc }

pub view BreakdownForm(computer: Size, on.close) {
  live shown: Impact? = impact.of_breakdown(desk.room, computer) catch _ { none }

  <CommandDialog
    title="Put {pc(computer)} out of order"
    action_label="Put out of order"
    is_risky={true}
    refusal_shown={:until_closed}
    command={@shown.map(it => Command.break_down(computer, it))}
    on.close={on.close()}
  >
    match @shown {
      some(it) => <Consequences impact={it}/>
      none => <p class="alert warning" role="status">{words.refusal(:not_working)}</p>
    }
  </CommandDialog>
}

// One more computer can put someone off, by letting those ahead of them take other gaps.
pub view RepairForm(computer: Size, on.close) {
  live shown: Impact? = impact.of_repair(desk.room, computer) catch _ { none }

  <CommandDialog
    title="Put {pc(computer)} back to work"
    action_label="Put back to work"
    refusal_shown={:until_closed}
    command={@shown.map(it => Command.repair(computer, it))}
    on.close={on.close()}
  >
    match @shown {
      some(it) => <Consequences impact={it}/>
      none => <p class="alert warning" role="status">{words.refusal(:not_broken)}</p>
    }
  </CommandDialog>
}
