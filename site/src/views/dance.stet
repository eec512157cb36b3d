// A performance as it looks on the drumhead at one tick.
import ../rules/coin { Coin, upright }
import ../rules/knocks { Knock }
import ../rules/matching { Ending }
import ../rules/meter { beats_per_bar, tick_of, ticks_per_beat }
import ../rules/performance { Performance }
import ../rules/score
import ../rules/take { Take }
import ./camera
import ./coins
import ./words

// A coin is held this high, and takes this many ticks to fall.
const hand_height_mm = 26.0
const fall_ticks = 40

// How many ticks each flourish lasts.
const spark_ticks = 60
const splash_ticks = 120
const callout_ticks = 320

const ticks_per_trail_point = 12

// With `held_until`, a coin that hasn't landed is drawn as if it were going to land then.
pub view Dance(performance: Frozen<Performance>, tick: Int, is_counted_in: Bool, held_until: Int?) {
  live run = performance.run
  live now = @run.coins_at(tick).list()
  live waits = @run.tosses.map(toss => if tick < toss.landing {
    (held_until else toss.landing) - tick
  } else {
    0
  })

  live poses = List.filled_by(@now.size, i => camera.pose_of(@now[i], lift_mm: lift(@waits[i])))
  live back_to_front = List
    .filled_by(@now.size, i => Int(i))
    .sorted_by(i => (not @now[i].is_flat(), @now[i].position.y))

  for coin in @now key coin.kind {
    if coin.is_spinning() and tick >= 0 { <Ripples coin={coin} tick={tick}/> }
  }
  for ending in performance.endings key ending.coin {
    if 0 <= tick - ending.tick < splash_ticks {
      <Splash coin={@now[ending.coin]} age={F64(tick - ending.tick) / F64(splash_ticks)}/>
    }
  }
  for i, pose in @poses key i { <coins.Shadow pose={pose}/> }
  for i in @back_to_front {
    <coins.Solid
      kind={@now[i].kind}
      pose={@poses[i]}
      class.held={@waits[i] > fall_ticks}
      class.fallen={@now[i].is_flat()}
    />
  }
  for i, knock in @run.knocks key i {
    if 0 <= tick - knock.tick < spark_ticks { <Spark knock={knock} tick={tick}/> }
  }

  if is_counted_in and -tick_of(beats_per_bar) <= tick < 0 {
    <text class="callout count" x={camera.center.x} y={camera.center.y + 30.0}>
      "{tick.floor_div(ticks_per_beat) + beats_per_bar + 1}"
    </text>
  }

  // Only the newest ending is called out, since two would be written over each other.
  if performance.endings.last_where(ending => ending.tick <= tick) is some(ending)
      and tick - ending.tick < callout_ticks {
    <Callout
      coin={@now[ending.coin]}
      ending={ending}
      age={F64(tick - ending.tick) / F64(callout_ticks)}
    />
  }
}

fn lift(ticks_to_landing: Int) -> F64 {
  fallen = 1.0 - F64(ticks_to_landing.clamp(0, fall_ticks)) / F64(fall_ticks)
  hand_height_mm * (1.0 - fallen * fallen)
}

// The head shivers round a coin, more strongly as its rattle builds.
view Ripples(coin: Coin, tick: Int) {
  live strength = 1.0 - (F64(coin.tilt()) / F64(upright)).sqrt()

  <g class="ripples {coin.kind.name}" transform={camera.lying_at(camera.point_of(coin.position))}>
    for wave in 0..3 {
      spread = F64((tick + wave * 25) % 75) / 75.0
      <circle
        r={F64(coin.kind.radius_mm) + spread * 16.0 * @strength}
        opacity={@strength * (1.0 - spread) * 0.7}
      />
    }
  </g>
}

// `age` runs from 0 to 1.
view Splash(coin: Coin, age: F64) {
  <circle
    class="splash {coin.kind.name}"
    transform={camera.lying_at(camera.point_of(coin.position))}
    r={F64(coin.kind.radius_mm) + 32.0 * age.sqrt()}
    opacity={1.0 - age}
  />
}

view Spark(knock: Knock, tick: Int) {
  live age = F64(tick - knock.tick) / F64(spark_ticks)
  live point = camera.point_of(knock.place)

  <g class="spark" transform="translate({@point.x} {@point.y - 8.0})" opacity={1.0 - @age}>
    for ray in 0..8 {
      <path d="M {6.0 + 30.0 * @age} 0 h 12" transform="rotate({ray * 45 + 20})"/>
    }
  </g>
}

view Callout(coin: Coin, ending: Ending, age: F64) {
  live point = camera.point_of(coin.position)

  <text
    class="callout"
    class.perfect={score.points_of(ending) == 100}
    x={@point.x}
    y={@point.y - 42.0 - 30.0 * age}
    opacity={min(4.0 * (1.0 - age), 1.0)}
  >
    {words.verdict(ending)}
  </text>
}

// Where each coin has been, and where it was knocked. These stay after the take, to plan the next
// by.
pub view Trails(performance: Frozen<Performance>, tick: Int) {
  for i, coin in performance.run.coins_at(tick) key i {
    <g class="trail {coin.kind.name}">
      <polyline points={trail(performance.run, i, tick)}/>
      if coin.is_flat() {
        <circle
          transform={camera.lying_at(camera.point_of(coin.position))}
          r={coin.kind.radius_mm}
        />
      }
    </g>
  }
  for i, knock in performance.run.knocks key i {
    if knock.tick <= tick {
      point = camera.point_of(knock.place)
      <path class="scuff" d="M {point.x - 5.0} {point.y - 4.0} l 10 8 m 0 -8 l -10 8"/>
    }
  }
}

fn trail(run: Take, coin: Int, tick: Int) -> Text {
  var points = ""
  for past in run.tosses[coin].landing..min(tick, run.endings[coin]) by ticks_per_trail_point {
    point = camera.point_of(run.coins_at(past)[coin].position)
    points.add("{point.x.to_fixed(1)},{point.y.to_fixed(1)} ")
  }

  points
}
