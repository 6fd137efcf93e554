// One request, with what it would do and the buttons that answer it.
import ./briefing { Briefing, most_named }
import ./chooser { Chooser }
import ./desk
import ./extension { Extension }
import ./trial { Trial, try_out }
import ./equipment_icons { EquipmentIcons }
import ./preview
import ./queue
import ./room { Request }
import ./words { span }

// A request lapses with its session, so one that's this near the end is flagged.
const urgent_minutes = 5

pub view RequestCard(briefing: Briefing) {
  live choice = queue.choice_for(briefing)

  visitor = briefing.request.visitor

  <article
    class="request"
    class.previewed={preview.current?.subject == preview.Subject.request(visitor.id)}
    aria-label="{visitor.name}’s request"
    on.pointerenter={preview.point_at(:request(visitor.id))}
    on.pointerleave={preview.point_at(none)}
    on.focusin={preview.focus(:request(visitor.id))}
    on.focusout={preview.focus(none)}
  >
    <Heading request={briefing.request}/>
    <Facts briefing={briefing}/>
    <Chooser briefing={briefing} choice={@choice}/>
    <Answers briefing={briefing} choice={@choice}/>
  </article>
}

view Heading(request: Request) {
  <header>
    <h3>{request.visitor.name} <EquipmentIcons equipment={request.visitor.needs}/></h3>
    <b class="asked">"asks for {span(request.minutes)}"</b>
    if words.booking_of(desk.room.schedule, request.visitor.id) is some(booking) {
      left = booking.end - desk.room.now
      <small class="where" class.urgent={left <= urgent_minutes}>
        "{words.whereabouts(desk.room.schedule, request.visitor.id)} · {span(left)} left"
      </small>
    }
    if not request.reason.is_empty() { <q>{request.reason}</q> }
  </header>
}

view Facts(briefing: Briefing) {
  var names_all = false

  <dl>
    <dt>"Longest harmless"</dt>
    <dd class="harmless" class.good={briefing.staying.longest_harmless > 0}>
      {briefing.harmless_words(desk.room)}
    </dd>
    <dt>"Any longer"</dt>
    <dd>
      {briefing.longer_words(desk.room, names_all: @names_all)}
      if briefing.staying.at_risk.size > most_named {
        " "
        <button class="link" aria-expanded={@names_all} on.click={@names_all = not @names_all}>
          if @names_all { "Show fewer" } else { "Show all {briefing.staying.at_risk.size}" }
        </button>
      }
    </dd>
    <dt>"Changing seats"</dt>
    <dd class.good={not briefing.is_harmless() and not briefing.solutions.is_empty()}>
      {briefing.seats_words(desk.room)}
    </dd>
    <dt>"Advice"</dt>
    <dd class="advice">{briefing.advice_words(desk.room)}</dd>
  </dl>
}

view Answers(briefing: Briefing, choice: Extension) {
  live trial: Trial? = try_out(desk.room, [choice]) catch _ { none }

  visitor = briefing.request.visitor

  <footer class="row">
    <GrantButton briefing={briefing} choice={choice} trial={@trial}/>
    <button
      class.primary={briefing.advised is none and not briefing.awaits_advice}
      aria-label="Decline {visitor.name}’s request"
      on.click={queue.decline(visitor)}
    >
      "Decline"
    </button>
    if briefing.advised is some(advised) and choice != advised {
      <button class="ghost small end" on.click={queue.forget_choice(briefing.request)}>
        "Use the advice"
      </button>
    }
  </footer>
}

// `trial` is what was drawn, so a click accepts only the delays that the librarian could see.
view GrantButton(briefing: Briefing, choice: Extension, trial: Trial?) {
  fn grant() {
    shown = trial else return
    if shown.verdict == :over_limit {
      queue.grant_anyway(choice, shown.delays)
    } else {
      queue.grant(choice, shown.delays)
    }
  }

  is_over_limit = trial?.verdict == :over_limit
  label = "Grant {span(choice.minutes)}{if is_over_limit { " anyway" } else { "" }}"

  <button
    class.primary={choice == briefing.advised}
    class.danger={is_over_limit}
    disabled={trial is none}
    aria-label="{label} to {briefing.request.visitor.name}"
    on.click={grant()}
  >
    {label}
  </button>
}
