// The queue of requests, oldest first.
import icons { Icon }
import ./delays { Delay }
import ./desk
import ./forms
import ./practice
import ./queue
import ./request_card { RequestCard }
import ./words { clock, span }

// A second press within this time is part of the first.
const double_press = 1s

pub view RequestList() {
  <section class="stack" aria-labelledby="requests-title" tabindex="-1">
    <header>
      <h2 id="requests-title">"Requests for more time"</h2>
      <button
        class="end"
        disabled={not forms.can_open(:request(none))}
        on.click={forms.open(:request(none))}
      >
        <Icon name={icons.hand}/>"New request"
      </button>
    </header>
    if queue.briefings.size > 1 { <AnswerAll delays={queue.delays_if_all_advised}/> }
    for briefing in queue.briefings key briefing.request.visitor.id {
      <RequestCard briefing={briefing}/>
    }
    if queue.briefings.is_empty() {
      <div class="empty">
        <Icon name={icons.coffee}/>
        <p>"Nobody is asking for more time."</p>
        <small>"When someone does, choose New request, or click their session in the room."</small>
        if desk.mode == :practice and practice.next_request(desk.room.now) is some(at) {
          <button on.click={desk.skip_ahead(at - desk.room.now)}>
            "Skip ahead to {clock(at)}"
          </button>
        }
      </div>
    }
  </section>
}

view AnswerAll(delays: [Delay]) {
  // The button may stay, with new advice behind it, and it takes no presses while this waits. The
  // wait begins once that advice is drawn, which can take longer than the wait itself.
  fn answer() {
    queue.follow_all_advice(delays)
    await next_draw()
    await sleep(double_press)
  }

  advised = queue.briefings.count(it => not it.awaits_advice)
  which = if advised == queue.briefings.size { "all" } else { "the first" }

  <div class="all">
    <small>
      "Taken together, the advice below delays nobody beyond the limit of {span(desk.room.limit)}."
    </small>
    <button class="small" on.click={await answer()}>"Answer {which} {advised} as advised"</button>
    for delay in delays key delay.waiter.visitor.id {
      <small class="delay">{words.delay(delay)}</small>
    }
  </div>
}
