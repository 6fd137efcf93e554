import icons { Icon }
import ./desk
import ./queue
import ./request_card { RequestCard }
import ./words { span }

pub view RequestList() {
  <section class="stack" aria-labelledby="requests-title" tabindex="-1">
    <header>
      <h2 id="requests-title">"Requests for more time"</h2>
    </header>
    for briefing in queue.briefings key briefing.request.visitor.id {
      <RequestCard briefing={briefing}/>
    }
    if queue.briefings.is_empty() {
      <div class="empty">
        <Icon name={icons.coffee}/>
        <p>"Nobody is asking for more time."</p>
      </div>
    } else if queue.briefings.size > 1 {
      <div class="stack all">
        <button on.click={queue.follow_all_advice()}>
          "Answer all {queue.briefings.size} as advised"
        </button>
        <small>
          "Together, the advised extensions delay nobody beyond the limit of {span(desk.room.limit)}."
        </small>
      </div>
    }
  </section>
}
