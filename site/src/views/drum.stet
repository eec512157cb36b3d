// The drum with the coins on it, where the player chooses their landing spots.
import browser
import ../rules/coin { Coin }
import ../rules/mint { Kind }
import ../rules/toss { Spot, Toss }
import ../scene
import ../setup
import ../stage
import ../studying
import ./camera { Point, ring_mm }
import ./coins
import ./dance { Dance, Trails }
import ./fingers
import ./snare { Snare }

// A coin that's being dragged away from the spot `home`. It's at `start` in the picture while the
// pointer is at `from` in the window, so it goes only as far as the pointer does, even if the drum
// moves.
data Grip { pointer: Int, kind: Kind, home: Spot, start: Point, from: Point }

fn Grip.new(event: PointerEvent, toss: Toss, start: Point) -> Grip {
  Grip { pointer: event.id, kind: toss.kind, home: toss.spot, start, from: in_window(event) }
}

fn Grip.spot_for(self, event: PointerEvent) -> Spot {
  camera.spot_at(@start + (in_window(event) - @from) * (camera.width / event.width))
}

pub view Drum() {
  var grip: Grip? = none

  // Where a finger landed on the bare head. It may be tapping, or about to scroll the page.
  var touched: Spot? = none

  // A press on a coin takes hold of it, and a press elsewhere on the head brings the selected one.
  fn press(event: PointerEvent) {
    @touched = none
    if event.button != 0 or studying.is_open { return }
    if stage.is_playing { return stage.let_go(event.time_stamp) }
    if fingers.are_several { return }
    point = point_under(event)
    if camera.toss_under(point, setup.plan.tosses) is some(toss) {
      setup.pick(toss.kind)
      @grip = Grip(event, toss, camera.point_of_spot(toss.spot))
    } else if camera.is_on_head(point) and setup.selected is some(toss) {
      if event.touch or event.pen {
        @touched = camera.spot_at(point)
      } else {
        @grip = Grip(event, toss, point)
        drag(event)
      }
    }

    // The browser would focus whichever ring is on top, which may be another coin's.
    if @grip is not none or @touched is not none { event.prevent_default() }
    if @grip is some(held) { focus_ring(held.kind) }
  }

  // This comes just after a finger's press, and keeps the page still if that took hold of a coin.
  // It's too late if the page is already scrolling, and then the coin is left alone.
  fn begin_touch(event: TouchEvent) {
    if @grip is none { return }
    if event.cancelable { event.prevent_default() } else { @grip = none }
  }

  // A finger clicks only if it wasn't scrolling.
  fn tap() {
    spot = @touched.take() else return
    toss = setup.selected else return
    if studying.is_open { return }
    setup.adjust(Toss { ..toss, spot })
    focus_ring(toss.kind)
  }

  fn drag(event: PointerEvent) {
    held = @grip else return
    toss = setup.plan.toss_of(held.kind) else return
    if held.pointer == event.id and not studying.is_open {
      setup.adjust(Toss { ..toss, spot: held.spot_for(event) })
    }
  }

  fn let_go(event: PointerEvent) {
    if @grip?.pointer == some(event.id) { @grip = none }
  }

  task undo_for_second_finger {
    run while fingers.are_several

    @touched = none
    held = @grip.take() else return
    toss = setup.plan.toss_of(held.kind) else return
    setup.adjust(Toss { ..toss, spot: held.home })
  }

  <div id="drum" class="drum">
    <Snare/>
    <svg
      class="head"
      viewBox="0 0 {camera.width} {camera.height}"
      role="group"
      aria-label="The drumhead"
      on.pointerdown={press(event)}
      on.pointermove={drag(event)}
      on.pointerup={let_go(event)}
      on.pointercancel={
        @touched = none
        let_go(event)
      }
      on.mount={
        element.on_touchstart(touch => begin_touch(touch), passive: false)
        element.on_click(_ => tap())
      }
    >
      if scene.performance is some(performance) {
        <Trails performance={performance} tick={scene.tick}/>
        if scene.is_in_take {
          <Dance
            performance={performance}
            tick={scene.tick}
            is_counted_in={stage.is_by_hand}
            held_until={scene.held_until}
          />
        }
      }
      if not scene.is_in_take { <Arrangement/> }
    </svg>
  </div>
}

fn focus_ring(kind: Kind) {
  ring = document.get_element_by_id("ring-{kind.name}") else return
  ring.focus(focus_visible: false, prevent_scroll: true)
}

fn point_under(event: PointerEvent) -> Point {
  Point { x: event.x, y: event.y } * (camera.width / event.width)
}

fn in_window(event: PointerEvent) -> Point { Point { x: event.client_x, y: event.client_y } }

view Arrangement() {
  live back_to_front = setup.plan.tosses.sorted_by(toss => toss.spot.y)

  // The rings keep their order, so that one doesn't lose the focus as it's moved past another.
  for toss in setup.plan.tosses key toss.kind { <Ring toss={toss}/> }
  for toss in @back_to_front key toss.kind {
    pose = camera.pose_of(Coin(toss))
    <coins.Shadow pose={pose}/>
    <coins.Solid kind={toss.kind} pose={pose} class="movable"/>
  }
}

// Marks a landing spot, with arrows for the way that the coin turns.
view Ring(toss: Toss) {
  fn nudge(event: KeyEvent) {
    (right, down) = match event.key {
      "ArrowLeft" => (-1, 0)
      "ArrowRight" => (1, 0)
      "ArrowUp" => (0, -1)
      "ArrowDown" => (0, 1)
      else => return
    }

    event.prevent_default()
    stride = if event.shift { 1 } else { 5 }
    setup.adjust(Toss {
      ..toss,
      spot: Spot.toward(toss.spot.x + right * stride, toss.spot.y + down * stride),
    })
  }

  <g
    id="ring-{toss.kind.name}"
    class="ring movable {toss.kind.name}"
    class.selected={setup.is_selected(toss.kind)}
    transform={camera.lying_at(camera.point_of_spot(toss.spot))}
    tabindex="0"
    role="application"
    aria-label="{toss.kind.label}'s landing spot"
    aria-description="{describe(toss.spot)}. The arrow keys move it."
    on.focus={setup.pick(toss.kind)}
    on.keydown={nudge(event)}
  >
    <circle r={ring_mm(toss.kind)}/>
    for degrees in [0, 120, 240] {
      <path
        d="M -2.5 -2.6 L 3 0 L -2.5 2.6 Z"
        transform="rotate({degrees}) translate(0 {ring_mm(toss.kind)}) scale({-toss.turning.sign} 1)"
      />
    }
  </g>
}

fn describe(spot: Spot) -> Text {
  across = if spot.x < 0 { "left" } else { "right" }
  along = if spot.y < 0 { "back" } else { "forward" }
  "{spot.x.abs()} mm {across} and {spot.y.abs()} mm {along}"
}
