// Ten More Minutes: a library desk's queue of requests for extra computer time.
import widgets/tooltips
import ./timeline { Timeline }
import ./top_bar { TopBar }

view Page() {
  <div>
    <TopBar/>
    <main>
      <div class="room">
        <section class="panel" aria-labelledby="room-title">
          <header><h2 id="room-title">"The room"</h2></header>
          <Timeline/>
        </section>
      </div>
    </main>
    <tooltips.Tooltips/>
  </div>
}
