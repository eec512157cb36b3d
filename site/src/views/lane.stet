// One coin's line of the score. Its plan is a crescendo's hairpin, and the rattle that was really
// heard is inked in over that. In a study, what's still to come is in pencil.
import ../rules/coin { lifetime_alone, upright, usual_lifetime }
import ../rules/matching { Ending }
import ../rules/meter { tick_of }
import ../rules/performance { Performance }
import ../rules/score
import ../rules/study { Pencil }
import ../rules/take { Take }
import ../rules/toss { Toss }
import ../scene
import ../setup
import ../studying
import ./coins { Token }
import ./staff { Staff }
import ./words

const ticks_per_stroke = 10

// The lane is `span` ticks long.
pub view Lane(toss: Toss, span: Int) {
  live place = scene.performance()?.place_of(toss.kind)
  live pencil = if @place is some(coin) { studying.study?.pencil(coin, span) } else { none }

  // A study can show a coin that has since been put back, and picking that would bring it out.
  fn select() {
    if not studying.is_open or setup.plan.toss_of(toss.kind) is not none { setup.pick(toss.kind) }
  }

  <li class="lane {toss.kind.name}" class.selected={setup.is_selected(toss.kind)}>
    <button
      id="lane-{toss.kind.name}"
      class="plain name"
      aria-label="{toss.kind.label}'s lane"
      disabled={scene.is_house}
      on.click={select()}
    >
      <Token kind={toss.kind}/>
      <span>{toss.kind.label}</span>
    </button>
    <Staff toss={toss} span={span}>
      <Hairpin toss={toss}/>
      if scene.performance() is some(performance) and @place is some(coin) {
        <Heard performance={performance} coin={coin} pencil={@pencil}/>
      }
    </Staff>
    if scene.performance() is some(performance)
        and @place is some(coin)
        and performance.run.runs_on(coin, span, scene.tick) {
      <span class="running-on">"runs on →"</span>
    }
    if @pencil is some(pencil) and pencil.runs_on {
      <span class="pencil pencil-running-on">"runs on →"</span>
    }
    if scene.performance() is some(performance)
        and @place is some(coin)
        and performance.ending_by(coin, scene.tick) is some(ending) {
      <Verdict ending={ending} knocks={performance.run.knocks_on(coin, scene.tick).size}/>
    }
    if @pencil?.ending is some(ending) {
      <p class="pencil pencil-verdict">"({words.verdict(ending)})"</p>
    }
  </li>
}

// The pale band is where the coin can end, by where it goes on the head, if nothing knocks it.
view Hairpin(toss: Toss) {
  live range = lifetime_alone(toss)
  live end = toss.landing + usual_lifetime(toss)

  <rect class="leeway" x={toss.landing + @range.0} y="-7" width={@range.1 - @range.0} height="14"/>
  <path class="hairpin" d="M {@end} -7 L {toss.landing} 0 L {@end} 7"/>
  <path class="handles" d="M {toss.landing} 0 h 0 M {@end} -7 h 0 m 0 14 h 0"/>
}

// Pencil marks lie over the inked rattle, as they will in ink, but under the marks that are inked.
view Heard(performance: Frozen<Performance>, coin: Int, pencil: Pencil?) {
  live landing = performance.run.tosses[coin].landing
  live heard_until = min(scene.tick, performance.run.endings[coin])

  <polygon class="rattle" points={outline(performance.run, coin, @landing, @heard_until)}/>
  if pencil is some(coming) {
    <Coming performance={performance} coin={coin} pencil={coming}/>
  }
  for i, tick in performance.run.knocks_on(coin, scene.tick) key i {
    <path class="knock-halo" d={dot(tick)}/>
    <path class="knock" d={dot(tick)}/>
  }
  if performance.ending_by(coin, scene.tick) is some(ending) {
    if ending.beat is some(beat) { <path class="miss" d={line_to_bell(ending.tick, beat)}/> }
    <path class="ending" d={upright_mark(ending.tick)}/>
  }
}

view Coming(performance: Frozen<Performance>, coin: Int, pencil: Pencil) {
  <g class="pencil">
    if pencil.rattle is some((first, last)) {
      points = outline(performance.run, coin, first, last)

      // The hatching is one thick dashed line, since a pattern would be stretched with the lane.
      <clipPath id="to-come-{coin}"><polygon points={points}/></clipPath>
      <path class="hatching" clip-path="url(#to-come-{coin})" d="M 0 0 H {last}"/>
      <polygon class="pencil-rattle" points={points}/>
    }
    for i, tick in pencil.knocks key i {
      <path class="pencil-knock" d={dot(tick)}/>
      <path class="hollow" d={dot(tick)}/>
    }
    if pencil.ending is some(ending) {
      if ending.beat is some(beat) {
        <path class="pencil-miss" d={line_to_bell(ending.tick, beat)}/>
      }
      <path class="pencil-ending" d={upright_mark(ending.tick)}/>
    }
  </g>
}

fn dot(tick: Int) -> Text { "M {tick} 0 h 0" }

fn line_to_bell(tick: Int, beat: Int) -> Text { "M {tick} 0 H {tick_of(beat)}" }

fn upright_mark(tick: Int) -> Text { "M {tick} -9 v 18" }

// The shape of a stretch of a rattle, which swells as the coin leans over. Its strokes are counted
// from the landing, so that the pencil's are the ink's.
fn outline(run: Take, coin: Int, first: Int, last: Int) -> Text {
  if last < first { return "" }
  start = first - (first - run.tosses[coin].landing) % ticks_per_stroke
  ticks = List.filled_by(
    (last - start).ceil_div(ticks_per_stroke) + 1,
    i => (start + i * ticks_per_stroke).clamp(first, last),
  )
  above = ticks.map(tick => "{tick},{(-swell(run, coin, tick)).to_fixed(1)}")
  below = ticks.reversed().map(tick => "{tick},{swell(run, coin, tick).to_fixed(1)}")
  (above + below).join(" ")
}

fn swell(run: Take, coin: Int, tick: Int) -> F64 {
  8.0 - 7.5 * (F64(run.coins_at(tick)[coin].tilt()) / F64(upright)).pow(0.35)
}

view Verdict(ending: Ending, knocks: Int) {
  <p class="verdict" class.perfect={score.points_of(ending) == 100}>
    <span class="miss-by">{words.verdict(ending)}</span>
    if knocks > 0 { <small>{knocks.with_noun("knock")}</small> }
    <b>"{score.points_of(ending)}"</b>
  </p>
}
