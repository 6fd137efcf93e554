// What has happened today, with the latest first.
import ./desk
import ./words { clock }

const recent_entries = 5

pub view DayLog() {
  var shows_all = false

  live entries = desk.day.log.reversed()
  live shown = if @shows_all { @entries.size } else { min(@entries.size, recent_entries) }

  <section class="panel" aria-labelledby="log-title">
    <header>
      <h2 id="log-title">"Log"</h2>
      if @entries.size > recent_entries {
        <button class="ghost small end" on.click={@shows_all = not @shows_all}>
          if @shows_all { "Show the latest" } else { "Show all {@entries.size}" }
        </button>
      }
    </header>
    if @entries.is_empty() { <p class="muted">"Nothing has happened yet."</p> }
    <ol class="log">
      for index, entry in @entries[..@shown] key index {
        <li><time>{clock(entry.at)}</time>" "<span>{entry.text}</span></li>
      }
    </ol>
  </section>
}
