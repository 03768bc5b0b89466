// The dials, each with a line that says what it came to in this dungeon.
import ./desk
import ./rules/dungeon { Dungeon }
import ./rules/work { Dial, Drag }

pub view Dials() {
  <div class="dials">
    for dial in Dial.all { <Slider key={desk.is_exploring} dial={dial}/> }
  </div>
}

// A drag lasts while the pointer is down. There's no `change` event for one that ends where it
// began.
view Slider(dial: Dial) {
  var is_held = false
  var drag: Drag? = none

  fn slide_to(value: Int) {
    @drag = Drag { dial, value }
    if @is_held { desk.show_drag(@drag) } else { let_go() }
  }

  fn let_go() {
    @is_held = false
    if @drag.take() is some(drag) { desk.finish_drag(drag) }
  }

  task let_go_on_leaving {
    run while @is_held

    await Window.wait_for(["pagehide"])
    let_go()
  }

  reading = desk.current.reading(dial)

  <div class="dial dial-{dial.name}">
    <label for="dial-{dial.name}">{dial.label}</label>
    <b aria-hidden="true">"{reading}"</b>
    <input
      id="dial-{dial.name}"
      type="range"
      min={dial.least}
      max={dial.most}
      value={reading}
      disabled={desk.is_exploring}
      aria-describedby="outcome-{dial.name}"
      on.pointerdown={if event.button == 0 { @is_held = true }}
      on.input={slide_to(value)}
      on.pointerup={let_go()}
      on.lostpointercapture={let_go()}
    />
    <small id="outcome-{dial.name}">
      if desk.grown is some(dungeon) { {outcome(dungeon, dial, reading)} }
    </small>
  </div>
}

fn outcome(dungeon: Dungeon, dial: Dial, asked: Int) -> Text {
  (layout, secrets) = (dungeon.layout, dungeon.secrets)
  match dial {
    :size if layout.rooms.size > asked => "{layout.rooms.size} rooms, to fit your pins"
    :size => "{layout.rooms.size} rooms on three floors"
    :branching => layout.dead_ends().with_noun("dead end", "dead ends")
    :loops if layout.loops.size < asked and dungeon.locks.size < 2 =>
      "Space for {layout.loops.size}. Try more rooms."
    :loops if layout.loops.size < asked => "Space for {layout.loops.size}. Try fewer locks."
    :loops => layout.loops.size.with_noun("extra route", "extra routes")
    :locks => dungeon.locks.size.with_noun("key to find", "keys to find")
    :secrets => {
      rooms = secrets.rooms.size.with_noun("hidden room", "hidden rooms")
      shortcuts = (secrets.passages.size - secrets.rooms.size).with_noun("shortcut", "shortcuts")
      "{rooms}, {shortcuts}"
    }
  }
}
