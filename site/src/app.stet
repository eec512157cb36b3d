import widgets/tabs
import widgets/tooltips
import ./views/tools { Tools }
import ./views/sheet { Sheet }
import ./audio
import ./keys
import ./progress
import ./speaker  // Nothing calls this, but its tasks have to run.
import ./studying
import ./views/coins
import ./views/desk { Desk }
import ./views/drum { Drum }
import ./views/logbook { Logbook }
import ./views/podium { Podium }
import ./views/program { Program }
import ./views/transport { Transport }

view Page() {
  <div class="hall dark" on.keydown={keys.press(event)}>
    <coins.Sheen/>
    <header class="marquee">
      <h1>"Coins on a Snare"</h1>
      <Program/>
      <Tools/>
    </header>
    <main>
      <tabs.Panel id="program" class="floor">
        <div class="spotlight">
          <Drum/>
          <div class="troubles">
            if progress.is_unreadable {
              <p role="alert">
                "Your saved coins and scores couldn't be read, so this is a fresh start."
              </p>
            }
            if audio.has_failed { <p role="alert">"The sound couldn't start."</p> }
          </div>
        </div>
        <Desk/>
        <section class="paper light" aria-label="The score">
          <Podium/>
          if studying.is_open { <Transport/> }
          <Sheet/>
        </section>
        if studying.is_open { <Logbook/> }
      </tabs.Panel>
    </main>
    <tooltips.Tooltips/>
  </div>
}
