import ./views/coins
import ./views/drum { Drum }

view Page() {
  <div class="hall dark">
    <coins.Sheen/>
    <header class="marquee"><h1>"Coins on a Snare"</h1></header>
    <main>
      <div class="spotlight"><Drum/></div>
    </main>
  </div>
}
