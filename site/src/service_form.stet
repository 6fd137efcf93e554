// The form that puts a computer out of order, or back to work.
import ./commands { Command }
import ./desk
import ./form_parts { CommandDialog, ImpactList }
import ./impact { Impact }
import ./room { Refusal }
import ./words { pc }

// Even a repair can put someone off, by letting those ahead of them take other gaps.
pub table Service | phrase: Str    | if_impossible: Refusal {
  breakdown       | "out of order" | :not_working
  repair          | "back to work" | :not_broken
}

fn Service.impact_at(self, computer: Size) -> Impact fails Refusal {
  match self {
    :breakdown => impact.of_breakdown(desk.room, computer)
    :repair => impact.of_repair(desk.room, computer)
  }
}

fn Service.command(self, computer: Size, shown: Impact) -> Command {
  match self {
    :breakdown => :break_down(computer, shown)
    :repair => :repair(computer, shown)
  }
}

pub view ServiceForm(service: Service, computer: Size, on.close) {
  live shown: Impact? = service.impact_at(computer) catch _ { none }

  // There's nothing here to edit, so a refusal stays to explain why the list has changed.
  <CommandDialog
    title="Put {pc(computer)} {service.phrase}"
    action_label="Put {service.phrase}"
    is_risky={service == :breakdown}
    refusal_shown={:until_closed}
    command={@shown.map(it => service.command(computer, it))}
    on.close={on.close()}
  >
    match @shown {
      some(it) => <ImpactList impact={it}/>
      none => <p class="alert warning" role="status">{words.refusal(service.if_impossible)}</p>
    }
  </CommandDialog>
}
