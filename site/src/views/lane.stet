// One coin's line of the score. Its plan is a crescendo's hairpin, and the rattle that was really
// heard is inked in over that. In a study, what's still to come is in pencil.
import ../rules/coin { lifetime_alone, upright, usual_lifetime }
import ../rules/matching { Ending }
import ../rules/meter { tick_of }
import ../rules/mint { Kind }
import ../rules/performance { Performance }
import ../rules/score
import ../rules/study { Pencil }
import ../rules/take { Take }
import ../rules/toss { Toss }
import ../scene
import ../setup
import ../studying
import ./coins { Token }
import ./staff { Staff }
import ./words

const ticks_per_stroke = 10

// A coin's part in a performance, in which it's at the place `coin`.
data Part { performance: Frozen<Performance>, coin: Int }

fn part_of(kind: Kind) -> Part? {
  performance = try scene.performance()
  Part { performance, coin: try performance.place_of(kind) }
}

// The lane is `span` ticks long.
pub view Lane(toss: Toss, span: Int) {
  // A study can show a coin that has since been put back, and picking that would bring it out.
  fn select() {
    if not studying.is_open or setup.plan.toss_of(toss.kind) is not none { setup.pick(toss.kind) }
  }

  part = part_of(toss.kind)
  pencil = if part is some(own) { studying.study?.pencil(own.coin, span) } else { none }

  <li class="lane {toss.kind.name}" class.selected={setup.is_selected(toss.kind)}>
    <button
      id="lane-{toss.kind.name}"
      class="plain name"
      aria-label="{toss.kind.label}'s lane"
      disabled={scene.is_house}
      on.click={select()}
    >
      <Token kind={toss.kind}/>
      <span>{toss.kind.label}</span>
    </button>
    <Staff toss={toss} span={span}>
      <Hairpin toss={toss}/>
      if part is some(own) { <Trace part={own} pencil={pencil}/> }
    </Staff>
    if part is some(own) { <Outcome part={own} pencil={pencil} span={span}/> }
  </li>
}

// The pale band is where the coin can end, by where it goes on the head, if nothing knocks it.
view Hairpin(toss: Toss) {
  live range = lifetime_alone(toss)
  live end = toss.landing + usual_lifetime(toss)

  <rect class="leeway" x={toss.landing + @range.0} y="-7" width={@range.1 - @range.0} height="14"/>
  <path class="hairpin" d="M {@end} -7 L {toss.landing} 0 L {@end} 7"/>
  <path class="handles" d="M {toss.landing} 0 h 0 M {@end} -7 h 0 m 0 14 h 0"/>
}

// All that's drawn of a coin's part. The pencil lies over the inked rattle, as it will in ink, but
// under the marks that are inked.
view Trace(part: Part, pencil: Pencil?) {
  run = part.performance.run
  (landing, heard_until) = (run.tosses[part.coin].landing, min(scene.tick, run.endings[part.coin]))

  <polygon class="rattle" points={outline(run, part.coin, landing, heard_until)}/>
  if pencil is some(coming) {
    <g class="pencil">
      if coming.rattle is some((first, last)) { <Hatching part={part} first={first} last={last}/> }
      <Marks medium={:pencil} knocks={coming.knocks} ending={coming.ending}/>
    </g>
  }
  <Marks
    medium={:ink}
    knocks={run.knocks_on(part.coin, scene.tick)}
    ending={part.performance.ending_by(part.coin, scene.tick)}
  />
}

// A stretch of a rattle, in pencil. It's filled by one thick dashed line, since a pattern would be
// stretched with the lane.
view Hatching(part: Part, first: Int, last: Int) {
  points = outline(part.performance.run, part.coin, first, last)

  <clipPath id="to-come-{part.coin}"><polygon points={points}/></clipPath>
  <path class="hatching" clip-path="url(#to-come-{part.coin})" d="M 0 0 H {last}"/>
  <polygon class="pencil-rattle" points={points}/>
}

// The class of each mark. A knock is a small dot on a large one.
table Medium | large_dot: Literal | small_dot: Literal | miss: Literal | ending: Literal {
  ink        | "knock-halo"       | "knock"            | "miss"        | "ending"
  pencil     | "pencil-knock"     | "hollow"           | "pencil-miss" | "pencil-ending"
}

// A coin's knocks, its ending, and the line from there to its bell.
view Marks(medium: Medium, knocks: [Int], ending: Ending?) {
  for i, tick in knocks key i {
    <path class={medium.large_dot} d="M {tick} 0 h 0"/>
    <path class={medium.small_dot} d="M {tick} 0 h 0"/>
  }
  if ending is some(fall) {
    if fall.beat is some(beat) {
      <path class={medium.miss} d="M {fall.tick} 0 H {tick_of(beat)}"/>
    }
    <path class={medium.ending} d="M {fall.tick} -9 v 18"/>
  }
}

// The shape of a stretch of a rattle, which swells as the coin leans over. Its strokes are counted
// from the landing, so that the pencil's are the ink's.
fn outline(run: Take, coin: Int, first: Int, last: Int) -> Text {
  if last < first { return "" }
  start = first - (first - run.tosses[coin].landing) % ticks_per_stroke
  ticks = List.filled_by(
    (last - start).ceil_div(ticks_per_stroke) + 1,
    i => (start + i * ticks_per_stroke).clamp(first, last),
  )
  above = ticks.map(tick => "{tick},{(-swell(run, coin, tick)).to_fixed(1)}")
  below = ticks.reversed().map(tick => "{tick},{swell(run, coin, tick).to_fixed(1)}")
  (above + below).join(" ")
}

fn swell(run: Take, coin: Int, tick: Int) -> F64 {
  8.0 - 7.5 * (F64(run.coins_at(tick)[coin].tilt()) / F64(upright)).pow(0.35)
}

// All that's written of a coin's part, at the lane's end.
view Outcome(part: Part, pencil: Pencil?, span: Int) {
  run = part.performance.run

  if run.runs_on(part.coin, span, scene.tick) { <span class="running-on">"runs on →"</span> }
  if pencil is some(coming) and coming.runs_on {
    <span class="pencil pencil-running-on">"runs on →"</span>
  }
  if part.performance.ending_by(part.coin, scene.tick) is some(ending) {
    <Verdict ending={ending} knocks={run.knocks_on(part.coin, scene.tick).size}/>
  }
  if pencil?.ending is some(ending) {
    <p class="pencil pencil-verdict">"({words.verdict(ending)})"</p>
  }
}

view Verdict(ending: Ending, knocks: Int) {
  <p class="verdict" class.perfect={score.points_of(ending) == 100}>
    <span class="miss-by">{words.verdict(ending)}</span>
    if knocks > 0 { <small>{knocks.with_noun("knock")}</small> }
    <b>"{score.points_of(ending)}"</b>
  </p>
}
