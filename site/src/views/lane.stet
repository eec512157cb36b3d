// One coin's line of the score. Its plan is a crescendo's hairpin, and the rattle that was really
// heard is inked in over that.
import ../rules/coin { lifetime_alone, upright, usual_lifetime }
import ../rules/matching { Ending }
import ../rules/meter { tick_of }
import ../rules/performance { Performance }
import ../rules/score
import ../rules/take { Take }
import ../rules/toss { Toss }
import ../scene
import ../setup
import ../studying
import ./coins { Token }
import ./staff { Staff }
import ./words

const ticks_per_stroke = 10

// The lane is `span` ticks long.
pub view Lane(toss: Toss, span: Int) {
  live place = scene.performance?.place_of(toss.kind)

  // A study can show a coin that has since been put back, and picking that would bring it out.
  fn select() {
    if not studying.is_open or setup.plan.toss_of(toss.kind) is not none { setup.pick(toss.kind) }
  }

  <li class="lane {toss.kind.name}" class.selected={setup.is_selected(toss.kind)}>
    <button
      id="lane-{toss.kind.name}"
      class="plain name"
      aria-label="{toss.kind.label}'s lane"
      disabled={scene.is_house}
      on.click={select()}
    >
      <Token kind={toss.kind}/>
      <span>{toss.kind.label}</span>
    </button>
    <Staff toss={toss} span={span}>
      <Hairpin toss={toss}/>
      if scene.performance is some(performance) and @place is some(coin) {
        <Heard performance={performance} coin={coin}/>
      }
    </Staff>
    if scene.performance is some(performance)
        and @place is some(coin)
        and scene.tick >= span
        and performance.run.endings[coin] > span {
      <span class="running-on">"runs on →"</span>
    }
    if scene.performance is some(performance)
        and @place is some(coin)
        and performance.ending_by(coin, scene.tick) is some(ending) {
      <Verdict ending={ending} knocks={performance.run.knocks_on(coin, scene.tick).size}/>
    }
  </li>
}

// The pale band is where the coin can end, by where it goes on the head, if nothing knocks it.
view Hairpin(toss: Toss) {
  live range = lifetime_alone(toss)
  live end = toss.landing + usual_lifetime(toss)

  <rect class="leeway" x={toss.landing + @range.0} y="-7" width={@range.1 - @range.0} height="14"/>
  <path class="hairpin" d="M {@end} -7 L {toss.landing} 0 L {@end} 7"/>
  <path class="handles" d="M {toss.landing} 0 h 0 M {@end} -7 h 0 m 0 14 h 0"/>
}

view Heard(performance: Frozen<Performance>, coin: Int) {
  <polygon class="rattle" points={outline(performance.run, coin, scene.tick)}/>
  for i, tick in performance.run.knocks_on(coin, scene.tick) key i {
    <path class="knock-halo" d="M {tick} 0 h 0"/>
    <path class="knock" d="M {tick} 0 h 0"/>
  }
  if performance.ending_by(coin, scene.tick) is some(ending) {
    if ending.beat is some(beat) { <path class="miss" d="M {ending.tick} 0 H {tick_of(beat)}"/> }
    <path class="ending" d="M {ending.tick} -9 v 18"/>
  }
}

// A rattle's shape so far, which swells as the coin leans over.
fn outline(run: Take, coin: Int, now: Int) -> Text {
  (first, last) = (run.tosses[coin].landing, min(now, run.endings[coin]))
  if last < first { return "" }
  ticks = List.filled_by(
    (last - first).ceil_div(ticks_per_stroke) + 1,
    i => min(first + i * ticks_per_stroke, last),
  )
  above = ticks.map(tick => "{tick},{(-swell(run, coin, tick)).to_fixed(1)}")
  below = ticks.reversed().map(tick => "{tick},{swell(run, coin, tick).to_fixed(1)}")
  (above + below).join(" ")
}

fn swell(run: Take, coin: Int, tick: Int) -> F64 {
  8.0 - 7.5 * (F64(run.coins_at(tick)[coin].tilt()) / F64(upright)).pow(0.35)
}

view Verdict(ending: Ending, knocks: Int) {
  <p class="verdict" class.perfect={score.points_of(ending) == 100}>
    <span class="miss-by">{words.verdict(ending)}</span>
    if knocks > 0 { <small>{knocks.with_noun("knock")}</small> }
    <b>"{score.points_of(ending)}"</b>
  </p>
}
