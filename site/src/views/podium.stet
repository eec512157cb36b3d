// The buttons that start and stop a performance, and what the audience made of it.
import icons { Icon }
import ../rules/meter { ticks_per_beat }
import ../rules/score { Points }
import ../scene
import ../setup
import ../stage
import ../studying
import ./stars { Stars }
import ./words

pub view Podium() {
  <div class="podium">
    <button
      class="primary"
      disabled={setup.plan.tosses.is_empty() and not stage.is_playing}
      on.click={if stage.is_playing { stage.stop() } else { stage.release(setup.plan) }}
    >
      if stage.is_playing {
        <Icon name={icons.square}/>"Stop"
      } else {
        <Icon name={icons.play}/>"Release"
      }
    </button>
    <HandButton/>
    <button class="ghost" on.click={stage.demonstrate(setup.piece)}>
      <Icon name={icons.eye}/>"Show me"
    </button>
    <button
      class="ghost study"
      aria-pressed={studying.is_open}
      disabled={not studying.is_open and not studying.can_open}
      on.click={studying.toggle()}
    >
      <Icon name={icons.search}/>"Study"
    </button>
    <p class="notice" role="status">
      if scene.points is some(points) { <Result points={points}/> } else { {advice()} }
    </p>
    if scene.points is some(points)
        and score.stars(points) > 0
        and setup.piece.next() is some(next) {
      <button class="next" on.click={setup.open(next)}>
        <span>"Next piece"</span><Icon name={icons.arrow_right}/>
      </button>
    }
  </div>
}

// This stays the same button while it's played with, so that it keeps the focus.
view HandButton() {
  // A click comes only as the finger lifts, which is too late for music, so a pointer acts as it's
  // pressed. A click with no count is from the keyboard or a screen reader.
  fn click(event: PointerEvent) {
    if not stage.is_by_hand {
      stage.play_by_hand(setup.plan)
    } else if event.click_count == 0 {
      stage.let_go(event.time_stamp)
    }
  }

  <button
    class="by-hand"
    class.armed={stage.next_cue is not none}
    disabled={setup.plan.tosses.is_empty()}
    on.pointerdown={if event.button == 0 { stage.let_go(event.time_stamp) }}
    on.click={click(event)}
  >
    <Icon name={icons.hand}/>
    if stage.is_by_hand { "Let go" } else { "By hand" }
  </button>
}

view Result(points: Points) {
  <Reception points={points}/>
  <strong>{Int(points).with_noun("point")}</strong>
  <Stars points={points}/>
}

// Changing a coin swaps one wording for the other, and on a narrow phone only one of them may wrap.
// The page would then change its height, and move under a drag if it's scrolled to the bottom. So
// the wording that isn't shown goes in `data-unsaid`, and podium.css keeps room for it.
view Reception(points: Points) {
  (fresh, stale) = (reception(points), "Before your changes:")
  (said, unsaid) = if scene.is_changed { (stale, fresh) } else { (fresh, stale) }

  <span class="reception" data-unsaid={unsaid}><span>{said}</span></span>
}

table reception(points: Points) -> Str {
  100     => "Bravissimo! They're on their feet."
  95..=99 => "Bravo! Only the critics noticed."
  80..=94 => "Warm applause."
  60..=79 => "Polite applause."
  else    => "Somebody coughs."
}

fn advice() -> Text {
  if scene.is_house { return "This is how the house plays it." }
  if stage.next_cue is some(cue) { return "Let go on {words.beat_name(cue / ticks_per_beat)}." }
  if stage.is_playing { return "Listen…" }
  if scene.is_changed and (studying.is_open or shows_verdict()) { return "Before your changes" }
  if studying.is_open { return "This take was stopped early, so it has no total." }
  if setup.plan.targets.is_empty() { return "Hang a bell for a coin to aim at." }
  missing = setup.plan.targets.size - setup.plan.tosses.size
  if missing > 0 { return "Each bell needs a coin, so add {missing} more." }
  if missing < 0 {
    return "There are more coins than bells, so put {-missing} back."
  }

  "Make each coin fall silent on a bell."
}

// A coin that has been put back has no lane, so its verdict doesn't show.
fn shows_verdict() -> Bool {
  performance = scene.performance() else return false
  setup.plan.tosses.any(
    toss => performance.place_of(toss.kind) is some(coin)
      and performance.ending_by(coin, scene.tick) is not none
  )
}
