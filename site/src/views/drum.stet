// The drum with the coins on it, where the player chooses their landing spots.
import browser
import ../rules/coin { Coin }
import ../rules/mint { Kind }
import ../rules/toss { Spot, Toss }
import ../scene
import ../setup
import ../stage
import ../studying
import ./camera { Point, ring_mm }
import ./coins
import ./dance { Dance, Trails }
import ./fingers
import ./snare { Snare }

// A coin that's being dragged away from the spot `home`. It's at `start` in the picture while the
// pointer is at `from` in the window, so it goes only as far as the pointer does, even if the drum
// moves.
data Hold { kind: Kind, home: Spot, start: Point, from: Point }

fn Hold.new(event: PointerEvent, toss: Toss, start: Point) -> Hold {
  Hold { kind: toss.kind, home: toss.spot, start, from: in_window(event) }
}

fn Hold.spot_for(self, event: PointerEvent) -> Spot {
  camera.spot_at(@start + (in_window(event) - @from) * (camera.width / event.width))
}

pub view Drum() {
  live drag = fingers.drag<Hold>(if_interrupted: :keep, on.undo: move_coin(value.kind, value.home))
  live tap = fingers.tap<Spot>(on.tap: bring_selected(value))

  // A press on a coin takes hold of it, and a press elsewhere on the head brings the selected one.
  fn press(event: PointerEvent) {
    @tap.forget()

    // By hand, any finger lets a coin go, even if another is resting on the screen.
    if stage.is_playing and event.button == 0 { return stage.let_go(event.time_stamp) }
    if not fingers.may_begin(event) or studying.is_open { return }
    point = point_under(event)
    if camera.toss_under(point, setup.plan.tosses) is some(toss) {
      setup.pick(toss.kind)
      @drag.begin(event, Hold(event, toss, camera.point_of_spot(toss.spot)))
    } else if camera.is_on_head(point) and setup.selected is some(toss) {
      if fingers.is_finger(event) {
        @tap.aim_at(camera.spot_at(point))
      } else {
        @drag.begin(event, Hold(event, toss, point))
        move(event)
      }
    }

    // The browser would focus whichever ring is on top, which may be another coin's.
    if @drag.hold is not none or @tap.aim is not none { event.prevent_default() }
    if @drag.hold is some(held) { focus_ring(held.kind) }
  }

  // This comes just after a finger's press, and keeps the page still if that took hold of a coin.
  // It's too late if the page is already scrolling, and then the coin is left alone.
  fn begin_touch(event: TouchEvent) {
    if @drag.hold is none { return }
    if event.cancelable { event.prevent_default() } else { @drag.end() }
  }

  fn move(event: PointerEvent) {
    held = @drag.held_by(event) else return
    if not studying.is_open { move_coin(held.kind, held.spot_for(event)) }
  }

  <div id="drum" class="drum">
    <Snare/>
    <svg
      class="head"
      viewBox="0 0 {camera.width} {camera.height}"
      role="group"
      aria-label="The drumhead"
      on.pointerdown={press(event)}
      on.pointermove={move(event)}
      on.pointerup={@drag.lift(event)}
      on.pointercancel={
        @drag.interrupt(event)
        @tap.forget()
      }
      on.mount={
        element.on_touchstart(touch => begin_touch(touch), passive: false)
        element.on_click(_ => @tap.confirm())
      }
    >
      if scene.performance() is some(performance) {
        <Trails performance={performance} tick={scene.tick}/>
        if scene.is_in_take {
          <Dance
            performance={performance}
            tick={scene.tick}
            is_counted_in={scene.is_by_hand}
            held_until={scene.held_until}
          />
        }
      }
      if not scene.is_in_take { <Arrangement/> }
    </svg>
  </div>
}

fn move_coin(kind: Kind, spot: Spot) {
  if setup.plan.toss_of(kind) is some(toss) { setup.adjust(Toss { ..toss, spot }) }
}

fn bring_selected(spot: Spot) {
  kind = setup.selected?.kind else return
  if studying.is_open { return }
  move_coin(kind, spot)
  focus_ring(kind)
}

fn focus_ring(kind: Kind) {
  ring = document.get_element_by_id("ring-{kind.name}") else return
  ring.focus(focus_visible: false, prevent_scroll: true)
}

fn point_under(event: PointerEvent) -> Point {
  Point { x: event.x, y: event.y } * (camera.width / event.width)
}

fn in_window(event: PointerEvent) -> Point { Point { x: event.client_x, y: event.client_y } }

view Arrangement() {
  live back_to_front = setup.plan.tosses.sorted_by(toss => toss.spot.y)

  // The rings keep their order, so that one doesn't lose the focus as it's moved past another.
  for toss in setup.plan.tosses key toss.kind { <Ring toss={toss}/> }
  for toss in @back_to_front key toss.kind {
    pose = camera.pose_of(Coin(toss))
    <coins.Shadow pose={pose}/>
    <coins.Solid kind={toss.kind} pose={pose} class="movable"/>
  }
}

// Marks a landing spot, with arrows for the way that the coin turns.
view Ring(toss: Toss) {
  fn nudge(event: KeyEvent) {
    (right, down) = match event.key {
      "ArrowLeft" => (-1, 0)
      "ArrowRight" => (1, 0)
      "ArrowUp" => (0, -1)
      "ArrowDown" => (0, 1)
      else => return
    }

    event.prevent_default()
    stride = if event.shift { 1 } else { 5 }
    setup.adjust(Toss {
      ..toss,
      spot: Spot.toward(toss.spot.x + right * stride, toss.spot.y + down * stride),
    })
  }

  <g
    id="ring-{toss.kind.name}"
    class="ring movable {toss.kind.name}"
    class.selected={setup.is_selected(toss.kind)}
    transform={camera.lying_at(camera.point_of_spot(toss.spot))}
    tabindex="0"
    role="application"
    aria-label="{toss.kind.label}'s landing spot"
    aria-description="{describe(toss.spot)}. The arrow keys move it."
    on.focus={setup.pick(toss.kind)}
    on.keydown={nudge(event)}
  >
    <circle r={ring_mm(toss.kind)}/>
    for degrees in [0, 120, 240] {
      <path
        d="M -2.5 -2.6 L 3 0 L -2.5 2.6 Z"
        transform="rotate({degrees}) translate(0 {ring_mm(toss.kind)}) scale({-toss.turning.sign} 1)"
      />
    }
  </g>
}

fn describe(spot: Spot) -> Text {
  across = if spot.x < 0 { "left" } else { "right" }
  along = if spot.y < 0 { "back" } else { "forward" }
  "{spot.x.abs()} mm {across} and {spot.y.abs()} mm {along}"
}
