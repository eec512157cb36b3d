// A study's list of events.
import browser
import ../scene
import ../studying
import ./words

pub view Logbook() {
  live events = studying.study?.events else []
  live latest = studying.study?.latest_event()

  // Where the list has its own scroll bar, it follows the study. The page itself is left alone.
  task follow {
    restart on @latest

    await next_draw()
    list = document.query_selector(".logbook ol") else return
    line = document.query_selector(".logbook [aria-current=true]") else return
    (outer, inner) = (list.get_bounding_client_rect(), line.get_bounding_client_rect())
    list.scroll_top += min(inner.top - outer.top, 0.0) + max(inner.bottom - outer.bottom, 0.0)
  }

  <section class="logbook">
    <h2>"Events"</h2>
    <ol aria-label="Events">
      if scene.performance() is some(performance) {
        for i, told in @events key i {
          <li>
            <button
              class="plain"
              aria-current={@latest == some(i)}
              on.click={studying.go_to(told.tick)}
            >
              {words.event_line(performance.run, told)}
            </button>
          </li>
        }
      }
    </ol>
    if @events.is_empty() { <p>"The take was stopped before any coin landed."</p> }
  </section>
}
