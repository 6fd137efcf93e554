// The controls that set how long an extension is and where it's spent, and what that would do.
import ./briefing { Briefing }
import ./delays { Delay }
import ./desk
import ./extension { Extension, ExtraMinutes, longest_extension }
import ./outlook { outlook }
import ./queue
import ./trial { Verdict, try_out }
import ./words { clock, span }

pub view Chooser(briefing: Briefing, choice: Extension) {
  <SeatChoices briefing={briefing} choice={choice}/>
  <Ruler briefing={briefing} choice={choice}/>
  <ChoiceEffect choice={choice}/>
}

view SeatChoices(briefing: Briefing, choice: Extension) {
  seatings = briefing.seatings(choice.seating)

  if seatings.size > 1 {
    <div class="seatings" role="group" aria-label="Seating for {briefing.request.visitor.name}">
      for index, seating in seatings key index {
        option = Extension { ..choice, seating }
        <button
          class="small"
          aria-pressed={seating == choice.seating}
          on.click={queue.choose(briefing.request, option)}
        >
          {words.seating(desk.room.schedule, option)}
        </button>
      }
    </div>
  }
}

// A slider whose track has a notch for each minute, in the color of that minute's verdict.
view Ruler(briefing: Briefing, choice: Extension) {
  live visitor = choice.visitor
  live seating = choice.seating
  live verdicts = outlook(desk.room, @visitor, @seating).verdicts

  fn slide_to(position: Int) {
    minutes = ExtraMinutes.of(position) else return
    queue.choose(briefing.request, Extension { ..queue.choice_for(briefing), minutes })
  }

  <div class="ruler">
    <div class="notches" aria-hidden="true">
      for index, verdict in @verdicts key index {
        <i data-verdict={verdict?.name else "impossible"} class.taken={index < choice.minutes}></i>
      }
    </div>
    <input
      type="range"
      min="1"
      max={longest_extension}
      aria-label="Minutes for {briefing.request.visitor.name}"
      aria-valuetext="{span(choice.minutes)}, {verdict_words(@verdicts[choice.minutes - 1])}"
      value={Int(choice.minutes)}
      on.input={slide_to(value)}
    />
    <small class="asked" style.--minute={briefing.request.minutes} aria-hidden="true">
      "asked"
    </small>
  </div>
}

table verdict_words(verdict: Verdict?) -> Str {
  some(:harmless)     => "delays nobody"
  some(:within_limit) => "is within the limit"
  some(:over_limit)   => "goes over the limit"
  none                => "can’t be given"
}

data Effect { verdict: Verdict?, headline: Text, delays: List<Delay> = [] }

fn effect_of(choice: Extension) -> Effect {
  length = span(choice.minutes)
  trial = try_out(desk.room, [choice]) catch obstacle {
    reason = words.obstacle(obstacle, desk.room.schedule.closing)
    return Effect { verdict: none, headline: "{length} would {reason}." }
  }

  headline = "{length} {verdict_words(trial.verdict)}."
  Effect { verdict: trial.verdict, headline, delays: trial.delays }
}

view ChoiceEffect(choice: Extension) {
  live effect = effect_of(choice)

  <div class="consequences" data-verdict={@effect.verdict?.name else "impossible"}>
    <p><b>{@effect.headline}</b></p>
    for delay in @effect.delays key delay.waiter.visitor.id {
      <p class.over={not delay.is_within(desk.room.limit)}>{words.delay(delay)}</p>
    }
  </div>
}
