// The dials, each with a line that says what it came to in this dungeon.
import ./rules/dungeon { Dungeon }
import ./rules/work { Dial, Drag }
import ./state/desk
import ./state/dragging
import ./state/saved

pub view Dials() {
  <div class="dials">
    for dial in Dial.all { <Slider key={saved.is_exploring} dial={dial}/> }
  </div>
}

// A slider jumps to a finger that has only just landed, though that may turn out to be scrolling.
type Grip = free | landed(x: F64, y: F64) | dragging

type Gesture = tap | sideways | swipe

// How many pixels a finger may stray in a tap.
const tap_radius = 15.0

fn gesture(across: F64, down: F64) -> Gesture {
  if max(across.abs(), down.abs()) <= tap_radius { return :tap }
  if across.abs() > down.abs() { :sideways } else { :swipe }
}

// A drag lasts while the pointer is down. There's no `change` event for one that ends where it
// began.
view Slider(dial: Dial) {
  var grip = Grip.free
  var drag: Drag? = none
  var drags_dropped = 0

  fn take_hold(pointer: PointerEvent) {
    if pointer.button != 0 { return }
    is_finger = pointer.touch or pointer.pen
    @grip = if is_finger { :landed(pointer.client_x, pointer.client_y) } else { :dragging }
  }

  fn gesture_of(pointer: PointerEvent) -> Gesture? {
    :landed(x, y) = @grip else return none
    gesture(pointer.client_x - x, pointer.client_y - y)
  }

  fn follow(pointer: PointerEvent) {
    if gesture_of(pointer) != :sideways { return }
    @grip = :dragging
    dragging.show(@drag)
  }

  // The browser cancels a touch that scrolls, but on a busy page a quick flick can end first.
  fn lift(pointer: PointerEvent) {
    if gesture_of(pointer) == :swipe { drop() } else { let_go() }
  }

  fn slide_to(value: Int) {
    @drag = Drag { dial, value }
    match @grip {
      :free => let_go()
      :landed(_, _) => {}
      :dragging => dragging.show(@drag)
    }
  }

  fn let_go() {
    @grip = :free
    if @drag.take() is some(drag) { dragging.finish(drag) }
  }

  // The slider is replaced, since that's the way to put its thumb back under a finger.
  fn drop() {
    @grip = :free
    @drag = none
    @drags_dropped += 1
    dragging.show(none)
  }

  task let_go_on_leaving {
    run while @grip is not :free

    await Window.wait_for(["pagehide"])
    let_go()
  }

  reading = desk.work.reading(dial)

  <div class="dial dial-{dial.name}">
    <label for="dial-{dial.name}">{dial.label}</label>
    <b aria-hidden="true">"{reading}"</b>
    <input
      id="dial-{dial.name}"
      key={@drags_dropped}
      type="range"
      min={dial.least}
      max={dial.most}
      value={reading}
      disabled={saved.is_exploring}
      aria-describedby="outcome-{dial.name}"
      on.pointerdown={take_hold(event)}
      on.pointermove={follow(event)}
      on.input={slide_to(value)}
      on.pointerup={lift(event)}
      on.pointercancel={drop()}
      on.lostpointercapture={let_go()}
    />
    <small id="outcome-{dial.name}">
      if desk.grown is some(dungeon) { {outcome(dungeon, dial, reading)} }
    </small>
  </div>
}

fn outcome(dungeon: Dungeon, dial: Dial, asked: Int) -> Text {
  (layout, secrets) = (dungeon.layout, dungeon.secrets)
  match dial {
    :size if layout.rooms.size > asked => "{layout.rooms.size} rooms, to fit your pins"
    :size => "{layout.rooms.size} rooms on three floors"
    :branching => layout.dead_ends().with_noun("dead end", "dead ends")
    :loops if layout.loops.size < asked and dungeon.locks.size < 2 =>
      "Space for {layout.loops.size}. Try more rooms."
    :loops if layout.loops.size < asked => "Space for {layout.loops.size}. Try fewer locks."
    :loops => layout.loops.size.with_noun("extra route", "extra routes")
    :locks => dungeon.locks.size.with_noun("key to find", "keys to find")
    :secrets => {
      rooms = secrets.rooms.size.with_noun("hidden room", "hidden rooms")
      shortcuts = (secrets.passages.size - secrets.rooms.size).with_noun("shortcut", "shortcuts")
      "{rooms}, {shortcuts}"
    }
  }
}
