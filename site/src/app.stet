import icons { Icon }
import widgets/shortcuts
import widgets/toasts
import widgets/tooltips
import ./board { Board }
import ./dials { Dials }
import ./map { Legend }
import ./printout { Printout }
import ./room_key { Margin }
import ./state/choice
import ./state/desk
import ./state/maps
import ./state/saved
import ./state/this_window
import ./take_away { TakeAway }

type Shortcut = regrow | undo | redo

const commands = [
  shortcuts.Command { id: Shortcut.regrow, label: "Regrow", keys: "r" },
  shortcuts.Command { id: Shortcut.undo, label: "Undo", keys: "mod+z" },
  shortcuts.Command { id: Shortcut.redo, label: "Redo", keys: "mod+shift+z" },
]

// A held key that made a change at each repeat would soon push her dungeon out of Undo.
fn run(shortcut: Shortcut, is_repeat: Bool) {
  match shortcut {
    :regrow => if not is_repeat { desk.regrow() }
    :undo => saved.undo()
    :redo => saved.redo()
  }
}

view Page() {
  var listener = shortcuts.Listener()

  // The table's window has none of her controls, shortcuts, notes or notices.
  live is_hers = not this_window.faces_table

  <div
    class="app light"
    class.presenting={not @is_hers}
    class.exploring={saved.is_exploring}
    on.keydown={
      if @is_hers and @listener.press(event, commands) is some(id) { run(id, event.repeat) }
    }
  >
    if @is_hers { <Controls/> }
    <Board/>
    if @is_hers {
      if desk.grown is some(dungeon) { <Margin key={choice.floor} dungeon={dungeon}/> }
      <toasts.ToastList/>
    }
    <Printout/>
    <tooltips.Tooltips/>
  </div>
}

view Controls() {
  <aside class="controls dark" aria-label="Controls">
    <h1><span>"Three "</span><span>"Floors "</span><span>"Down"</span></h1>
    <Dials/>
    if saved.is_exploring {
      <p class="why-off">
        "Regrow, R, the dials and moving keys are off while you're exploring, so that the dungeon can't change around the party."
      </p>
    }
    <RegrowButtons/>
    <PinCount/>
    <ExploreButton/>
    <TakeAway/>
    <Legend symbols={maps.symbols}/>
  </aside>
}

view RegrowButtons() {
  <div class="regrow-buttons">
    <button
      class="primary regrow"
      data-tip="New rooms, same dials"
      data-tip-keys="R"
      disabled={saved.is_exploring}
      on.click={desk.regrow()}
    >
      <Icon name={icons.dices}/>"Regrow"
    </button>
    <button
      class="ghost icon"
      aria-label="Undo"
      data-tip="Undo"
      disabled={not saved.can_undo}
      on.click={saved.undo()}
    >
      <Icon name={icons.undo_2}/>
    </button>
    <button
      class="ghost icon"
      aria-label="Redo"
      data-tip="Redo"
      disabled={not saved.can_redo}
      on.click={saved.redo()}
    >
      <Icon name={icons.redo_2}/>
    </button>
  </div>
}

view ExploreButton() {
  <button
    class="explore"
    disabled={desk.grown is none and not saved.is_exploring}
    on.click={if saved.is_exploring { desk.stop_exploring() } else { desk.start_exploring() }}
  >
    <Icon name={icons.footprints}/>
    if saved.is_exploring { "Stop exploring" } else { "Start exploring" }
  </button>
}

view PinCount() {
  (count, left_out) = (desk.work.pins.size, desk.pins_left_out.size)

  <p class="pin-count">
    <span role="status">
      if count == 0 { "No rooms pinned" } else { "{count.with_noun("room", "rooms")} pinned" }
      if left_out > 0 { ", but {left_out} couldn't be joined up" }
    </span>
    if count > 0 {
      <button class="link" on.click={desk.unpin_all()}>"Unpin all"</button>
    }
  </p>
}
