// How to play.
import widgets/dialog
import widgets/shortcuts
import ../keys
import ../rules/score { on_beat_ms, star_points }
import ./words

pub view Help(on.close) {
  <dialog.Dialog class="help" aria-label="How to play" on.close={on.close()}>
    <h2 tabindex="-1" autofocus>"How to play"</h2>
    <p>
      "A spinning coin whirs faster and faster, and then stops dead. "
      "Make each one stop just as a bell rings in the waltz."
    </p>
    <p>
      "Pick coins from the purse, set their spin, and drag them to where they should land. "
      "They drift toward the sagging middle, where they tire sooner, and every knock cuts them shorter still. "
      "The same throw always goes the same way, so listen, adjust and try again. "
      "Once you have it, try letting them go by hand."
    </p>
    <h3>"Reading the score"</h3>
    <p>
      "Each coin's hairpin opens from its landing to about where it will end, and you can drag either end. "
      "It has to land within the shaded opening bars. "
      "Left alone, it ends within the pale band. After a take, the real rattle is inked in, with a red dot for each knock. "
      "One that outlasts the score is marked as running on."
    </p>
    <p>
      "As a coin falls, it takes the nearest bell that's still free. "
      "It earns 100 points within {words.seconds(on_beat_ms)}, and nothing a whole beat away. "
      "An average of {star_points[0]}, {star_points[1]} or {star_points[2]} earns one, two or three stars."
    </p>
    <h3>"Studying a take"</h3>
    <p>
      "Study opens your latest take, or stops the one that's playing and opens it there. "
      "During Show me, it opens the house's. "
      "Choose a moment on the score or with the slider, and Play to listen on from it."
    </p>
    <p>
      "What's still to come is in pencil: a faint rattle and ending, a hollow dot for each knock, and the verdict in brackets. "
      "Each is inked in as the moment reaches it. "
      "If you stopped the take before its last coin fell, the pencil stops there too."
    </p>
    <p>
      "The list says who knocked whom, and how much sooner or later each coin fell than it would have alone. "
      "Press a line to go there, or step through them with Previous and Next. "
      "Studying changes no coin or score, and Study again ends it."
    </p>
    <shortcuts.Sheet commands={keys.commands}/>
    <footer><button class="primary" on.click={on.close()}>"Back to the drum"</button></footer>
  </dialog.Dialog>
}
