// Ten More Minutes: a library desk's queue of requests for extra computer time.
import widgets/toasts
import widgets/tooltips
import ./request_list { RequestList }
import ./timeline { PreviewNotice, Timeline }
import ./top_bar { TopBar }
import ./waiting_line { WaitingLine }

view Page() {
  <div class="page">
    <TopBar/>
    <main>
      <RequestList/>
      <div class="room">
        <section class="panel" aria-labelledby="room-title">
          <header><h2 id="room-title">"The room"</h2><PreviewNotice/></header>
          <Timeline/>
        </section>
        <section class="panel" aria-labelledby="line-title">
          <header><h2 id="line-title">"Waiting line"</h2></header>
          <WaitingLine/>
        </section>
      </div>
    </main>
    <toasts.ToastList/>
    <tooltips.Tooltips/>
  </div>
}
