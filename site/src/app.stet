// Ten More Minutes: a library desk's queue of requests for extra computer time.
import icons { Icon }
import widgets/toasts
import widgets/tooltips
import ./desk
import ./forms
import ./log { DayLog }
import ./request_list { RequestList }
import ./timeline { PreviewNotice, Timeline }
import ./top_bar { TopBar }
import ./waiting_line { WaitingLine }

view Page() {
  <div class="page">
    <TopBar/>
    <main>
      <RequestList/>
      <div class="room">
        <section class="panel" aria-labelledby="room-title">
          <header>
            <h2 id="room-title">"The room"</h2>
            <PreviewNotice/>
            <button class="end" disabled={desk.room.is_closed()} on.click={forms.open(:reserve)}>
              <Icon name={icons.calendar_plus}/>"Reserve a computer"
            </button>
          </header>
          <Timeline/>
        </section>
        <section class="panel" aria-labelledby="line-title">
          <header>
            <h2 id="line-title">"Waiting line"</h2>
            <button class="end" disabled={desk.room.is_closed()} on.click={forms.open(:join)}>
              <Icon name={icons.user_plus}/>"Add to the line"
            </button>
          </header>
          <WaitingLine/>
        </section>
        <DayLog/>
      </div>
    </main>
    <forms.OpenForm/>
    <toasts.ToastList/>
    <tooltips.Tooltips/>
  </div>
}
